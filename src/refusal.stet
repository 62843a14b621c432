// Every ERR and BYE line that the broker sends.
import server/listener

// Why a request was refused. Unless that's `unsure`, the request changed nothing.
pub type Refusal =
  | denied            // The sign-in failed.
  | unknown           // There's no such command, or it has the wrong number of arguments.
  | forbidden         // The command isn't for this kind of client.
  | bad(what: Text)   // An argument is malformed.
  | missing           // There's no such rule or change.
  | expired           // The change is too old to be shown.
  | too_many          // The developer's list has no room for the rule.
  | order(next: Int)  // The change doesn't have the next number.
  | too_large         // The change is more than the store takes at once.
  | unsaved           // The disk failed or memory is full.
  | unsure            // Saving failed partway, and may have taken effect.

pub fn Refusal.reply(self) -> Text {
  match self {
    :denied => "ERR denied\n"
    :unknown => "ERR unknown\n"
    :forbidden => "ERR forbidden\n"
    :bad(what) => "ERR bad {what}\n"
    :missing => "ERR missing\n"
    :expired => "ERR expired\n"
    :too_many => "ERR too_many\n"
    :order(next) => "ERR order {next}\n"
    :too_large => "ERR too_large\n"
    :unsaved => "ERR unsaved\n"
    :unsure => "ERR unsure\n"
  }
}

// What a client is told as its connection ends, if anything.
pub fn goodbye(reason: listener.EndReason, is_feeder: Bool) -> Literal? {
  match reason {
    // A developer may be partway through a push, but a feeder's replies are sent whole.
    :stopped(:memory) if is_feeder => "BYE full\n"
    :full => "BYE full\n"
    :draining => "BYE stopping\n"
    :idle => "BYE idle\n"
    :too_long => "BYE too_long\n"
    :stopped(_) | :closed | :aborted => none
  }
}
