// Why a request was refused. A request that's refused changes nothing.
pub type Refusal =
  | unknown           // There's no such command, or it has the wrong number of arguments.
  | forbidden         // The command isn't for this kind of client.
  | bad(what: Text)   // An argument is malformed.
  | missing           // There's no such rule or change.
  | expired           // The change is too old to be shown.
  | too_many          // The developer's list has no room for the rule.
  | order(next: Int)  // The change doesn't have the next number.

pub fn Refusal.reply(self) -> Text {
  match self {
    :unknown => "ERR unknown\n"
    :forbidden => "ERR forbidden\n"
    :bad(what) => "ERR bad {what}\n"
    :missing => "ERR missing\n"
    :expired => "ERR expired\n"
    :too_many => "ERR too_many\n"
    :order(next) => "ERR order {next}\n"
  }
}
