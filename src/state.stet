// The saved data, and the rules that every change to it has to follow.
import server/saved_state
import server/store
import ./changes { Change, ChangeNumber, Draft }
import ./refusal { Refusal }
import ./watches { Rule }

pub type Rules = Frozen<List<Rule>>

pub type State {
  pub readonly latest: ChangeNumber = 0,
  // A change is Frozen so that all of its readers share one copy.
  log: store.Table<Int, Frozen<Change>> = store.Table(),
  // By the developer's name.
  watches: store.Table<Text, Rules> = store.Table(),
}

pub State is store.Tables

pub const database = saved_state.Database<State>.new()

pub State is saved_state.Stored {
  fn rules(before: State, after: State, edit tx: saved_state.Tx) {
    tx.guard_rule("changes are numbered in order", 0 <= after.latest - before.latest <= 1)
  }
}

pub fn State.change(self, number: Int) -> Frozen<Change>? { @log.get(number) }

// A feeder that sends a change again, because it got no reply, is refused if the first was saved.
pub fn State.publish(edit self, draft: Draft) {
  if draft.number != @latest + 1 { fail Refusal.order(@latest + 1) }
  @latest = draft.number
  @log.insert(@latest, Frozen.of(Change {
    number: @latest,
    label: draft.label,
    files: draft.files,
  }))
}

pub fn State.rules_of(self, developer: Str) -> Rules { @watches.get(developer) else Frozen.of([]) }

pub fn State.edit_rules(edit self, developer: Str, make_edit: fn(edit List<Rule>) fails Refusal) {
  var rules = copy @rules_of(developer).value
  make_edit(edit rules)
  @watches.put(developer, Frozen.of(rules))
}
