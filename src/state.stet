// The saved data, and the rules that every change to it has to follow.
import server/saved_state
import server/store
import ./carrying
import ./changes { Change, ChangeNumber }
import ./drafts { Draft }
import ./footprints
import ./inventory { Inventory }
import ./notices { Delivery }
import ./ownership { Ownership }
import ./refusal { Refusal }
import ./watches { Rule }

// The most replaced lists of rules that are kept for each developer.
const max_past_rules = 100

// A change is Frozen so that all of its readers share one copy.
data LogEntry { change: Frozen<Change>, footprint: Int }

// A developer's rules, which apply to the changes from number `since` on.
data Watch { since: Int = 1, rules: Frozen<List<Rule>> = Frozen.of([]) }

pub type State {
  pub readonly latest: ChangeNumber = 0,
  // The latest changes, by number, with no gaps.
  log: store.Table<Int, LogEntry> = store.Table(),
  log_footprint: Int = 0,
  pub readonly owners: Ownership = Ownership(),
  pub readonly inventory: Inventory = Inventory(),
  // By the developer's name.
  watches: store.Table<Text, Watch> = store.Table(),
  // The rules that were replaced, by name and `since`. With them, a developer who reads a change
  // late gets what they would have got at the time.
  past_rules: store.Table<(Text, Int), Frozen<List<Rule>>> = store.Table(),
}

pub State is store.Tables

pub fn State.new() -> State { State {} }

pub const database = saved_state.Database<State>.new()

pub State is saved_state.Stored {
  fn rules(before: State, after: State, edit tx: saved_state.Tx) {
    tx.guard_rule("changes are numbered in order", 0 <= after.latest - before.latest <= 1)

    growth = after.log.total_change(before.log, entry => entry.footprint)
    tx.guard_rule(
      "the log's footprint adds up",
      growth == i128(after.log_footprint - before.log_footprint),
    )
  }
}

// ## Changes

pub fn State.change(self, number: Int) -> Frozen<Change>? { @log.get(number)?.change }

fn State.oldest(self) -> Int { @latest - @log.size() + 1 }

// A feeder that sends a change again, because it got no reply, is refused if the first was saved.
pub fn State.check_next(self, number: ChangeNumber) {
  if number != @latest + 1 { fail Refusal.order(@latest + 1) }
}

pub fn State.publish(edit self, draft: Draft, max_log_footprint: Int) {
  claim succeeds == (draft.number == old @latest + 1)
  claim @latest == if succeeds { draft.number } else { old @latest }

  // **Logging.** The log has each of the change's files, with its owners at the time. The other
  // changes may expire, but they're never altered.
  claim if succeeds {
    @log.row(@latest) is some(entry)
      and entry.change.number == draft.number
      and draft.is_kept_in(entry.change.value)
      and drafts.records_all(entry.change.files, draft.files, old @owners, @owners)
  }

  claim every number: Int {
    number == draft.number
      or @log.row(number) is none
      or identical(@log.row(number), (old @log).row(number))
  }

  claim if fails { identical(self, old self) }

  // **Carrying.** Every developer's rules are carried, by the change that's logged.
  claim if succeeds {
    @log.row(@latest) is some(entry) and has_carried(old @watches, @watches, entry.change.value)
  }

  // **Ownership.** Each edit takes effect.
  claim if succeeds { @owners.has_applied(draft.rule_edits) }

  // **Handovers.** The log has every change of owners for the paths that stay in use where they
  // were. Each handover has the folder's new owners, and different ones that it or its place really
  // had. A folder that's gone gets none.
  claim if succeeds {
    @log.row(@latest) is some(entry)
      and draft.has_right_handovers(entry.change.value, old @inventory, old @owners, @owners)
  }

  // **Known files.** They're those that the change puts there, and the rest that it leaves alone.
  claim if succeeds {
    every path: Text {
      @inventory.has(path)
        == (draft.new_paths.has(path)
          or ((old @inventory).has(path) and not draft.old_paths.has(path)))
    }
  }

  @check_next(draft.number)
  @latest = draft.number
  change = Frozen.of(draft.apply(edit @owners, @inventory))
  @inventory.apply(draft.old_paths, draft.new_paths)
  footprint = footprints.of_change(change.value)
  @log.insert(@latest, LogEntry { change, footprint })
  @log_footprint += footprint

  // The latest change is kept however large it is.
  while @log_footprint > max_log_footprint and @oldest() < @latest {
    @log_footprint -= @log.get(@oldest())?.footprint else panic("the log has no gaps")
    @log.remove(@oldest())
  }

  // Without this step, the claim about carrying needs a long search.
  prove @log.row(@latest) is some(entry) and identical(entry.change, change)

  // This comes last, since it goes by the log to decide which past rules are still needed.
  @carry_watches(change.value)
}

// ## Watches

fn State.watch_of(self, developer: Str) -> Watch { @watches.get(developer) else Watch {} }

pub fn State.rules_of(self, developer: Str) -> Frozen<List<Rule>> { @watch_of(developer).rules }

pub fn State.edit_rules(edit self, developer: Str, make_edit: fn(edit List<Rule>) fails Refusal) {
  var rules = copy @rules_of(developer).value
  make_edit(edit rules)
  @set_rules(developer, rules)
}

// This is saved along with the change, so it covers developers who are offline.
fn State.carry_watches(edit self, change: Change) {
  claim has_carried(old @watches, @watches, change)

  if change.moves.by_source.is_empty() { return }
  spec before = @watches
  developers = @watches.all().keys()
  for done, developer in developers {
    invariant every name in developers[..done] {
      before.row(name) is some(watch)
        and @watches.row(name) is some(now)
        and is_carried(watch, now, change)
    }

    invariant every name: Text {
      developers[..done].has(name) or identical(@watches.row(name), before.row(name))
    }

    rules = @rules_of(developer)
    if carrying.carry(rules.value, change) is some(outcome) and outcome.rules != rules.value {
      @set_rules(developer, outcome.rules)
    }
  }
}

spec fn has_carried(
  before: store.Table<Text, Watch>,
  after: store.Table<Text, Watch>,
  change: Change,
) -> Bool {
  every developer: Text {
    match before.row(developer) {
      some(watch) => after.row(developer) is some(now) and is_carried(watch, now, change)
      none => after.row(developer) is none
    }
  }
}

spec fn is_carried(before: Watch, after: Watch, change: Change) -> Bool {
  after.rules.value == (carrying.carry(before.rules.value, change)?.rules else before.rules.value)
}

// The new rules apply from the next change on.
fn State.set_rules(edit self, developer: Str, take rules: List<Rule>) {
  claim @watches.row(developer) is some(watch)
    and watch.rules.value == old rules
    and watch.since == @latest + 1
  claim @watches.differs_only_at(old @watches, developer)

  replaced = @watch_of(developer)
  if replaced.since <= @latest {
    @past_rules.insert((developer, replaced.since), replaced.rules)
  }

  @watches.put(developer, Watch { since: @latest + 1, rules: Frozen.of(rules) })

  // Of the lists from the oldest change or before, only the last still applies to any.
  var unneeded = @past_rules.all().under(developer).through((developer, @oldest())).keys()
  _ = unneeded.pop()
  for key in unneeded { @past_rules.remove(key) }

  if @past_rules.count_under(developer) > max_past_rules {
    @past_rules.remove((developer, @rules_known_since(developer)))
  }
}

fn State.rules_at(self, developer: Str, number: Int) -> Frozen<List<Rule>>? {
  watch = @watch_of(developer)
  if watch.since <= number { return watch.rules }
  var earlier = @past_rules.all().under(developer).through((developer, number)).reversed()
  (try earlier.next()).value()
}

fn State.rules_known_since(self, developer: Str) -> Int {
  var past = @past_rules.all().under(developer)
  past.next()?.key().1 else @watch_of(developer).since
}

// ## Deliveries

// Every change from this number up to the latest has a delivery.
pub fn State.first_deliverable(self, developer: Str) -> Int {
  max(@oldest(), @rules_known_since(developer))
}

pub fn State.delivery(self, developer: Str, number: Int) -> Delivery? {
  claim if result is some(delivery) {
    @log.row(number) is some(entry) and identical(delivery.change, entry.change)
  }

  LogEntry { change, footprint } = try @log.get(number)
  Delivery { change, footprint, rules: try @rules_at(developer, number) }
}
