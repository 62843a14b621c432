// Carries a developer's rules along with the folders that they name. Rewriting them isn't quite
// enough: in the new place, an exclusion may meet an inclusion that it never met before. The broker
// doesn't know which files exist, so it has to allow for any. A missed change does more harm than
// an unwanted one, so the inclusion wins.
import ./changes { Change }
import ./moves { Move, Moves }
import ./patterns { Pattern }
import ./watches { Rule }

pub data CarriedRule { previous: Rule, current: Rule }

// `rules` is the whole new list, and `carried` has just the rules that were rewritten.
pub data Outcome { rules: List<Rule>, carried: List<CarriedRule> }

// A rule as it is after the change, its position in the old list, and the move that carried it, if
// any did.
data Entry { rule: Rule, index: Int, move: Move? }

// Builds the new list from the old one, which is `rules`.
type Carrier { rules: [Rule], change: read Change, entries: List<Entry> = [] }

// Returns none if the change leaves these rules as they are.
pub fn carry(rules: [Rule], change: Change) -> Outcome? {
  if change.moves.by_source.is_empty() { return none }
  taken_by = rules.map(rule => move_of(rule, change.moves))
  if taken_by.all(move => move is none) { return none }

  // The exclusions that move are left out until everything else has its place.
  var carrier = Carrier { rules, change }, used = List<Move>()
  for index, rule in rules {
    match (rule, taken_by[index]) {
      (:exclude(_), some(_)) => {}
      (:include(pattern), some(move)) => {
        carrier.entries.push(Entry { rule: :include(pattern.after(move)), index, move })
        used.push_unique(move)
      }
      else => carrier.entries.push(Entry { rule, index, move: none })
    }
  }

  for move in used { carrier.pass_exclusions(move) }
  for index, rule in rules {
    if rule is :exclude(pattern) and taken_by[index] is some(move) {
      is_carried = carrier.place(Entry { rule: :exclude(pattern.after(move)), index, move })
      if not is_carried { carrier.leave_behind(pattern, index) }
    }
  }

  carrier.outcome()
}

fn move_of(rule: Rule, moves: Moves) -> Move? {
  match rule {
    :include(pattern) | :exclude(pattern) => moves.that_takes(pattern.named_folder())
    :team(_) => none
  }
}

fn Carrier.outcome(self) -> Outcome? {
  moved = @entries.filter(entry => entry.move is not none).sorted_by(entry => entry.index)
  carried = moved.map(entry => CarriedRule { previous: @rules[entry.index], current: entry.rule })

  // Of two rules that have become the same, only the later can ever decide.
  var rules = List<Rule>()
  for entry in @entries {
    rules.retain(other => other != entry.rule)
    rules.push(entry.rule)
  }

  if carried.is_empty() and rules == @rules { none } else { Outcome { rules, carried } }
}

// ## Placing the rules
// In the new list, no exclusion comes after a rule that it harms.

// Puts the inclusions that `move` carried after any exclusion that would harm them, as
// `EXCLUDE vendor/` would if a watched folder moved in there.
fn Carrier.pass_exclusions(edit self, move: Move) {
  watches = @entries.filter(entry => entry.move == move)
  last = @entries.find_last_where(entry => {
    watches.any(watch => watch.index < entry.index and @harms(entry, watch))
  }) else return

  // The sort is stable, so both groups keep their order.
  @entries[..last + 1].sort_by(entry => entry.move == move)
}

// Adds a carried exclusion after the rules that it overrode before. Returns false if it has to be
// given up, because all that it could do there is harm.
fn Carrier.place(edit self, take exclusion: Entry) -> Bool {
  last_overridden = @entries.find_last_where(entry => @overrides(exclusion, entry)) else -1
  end = max(@position_for(exclusion.index), last_overridden + 1)
  harmed = @entries[..end].filter(entry => @harms(exclusion, entry))
  first_harmed = @entries[..end].find_where(entry => harmed.has(entry)) else {
    @entries.insert(end, exclusion)
    return true
  }

  // It has to go before the rules that it would harm, so the carried inclusions that it overrides
  // go there too, if no other exclusion is in their way.
  var ahead = copy @entries[..first_harmed], behind = List<Entry>()
  for entry in @entries[first_harmed..] {
    is_raised = entry.move is not none
      and @overrides(exclusion, entry)
      and not behind.any(other => meets(other, entry))
    if is_raised { ahead.push(entry) } else { behind.push(entry) }
  }

  has_effect = not harmed.any(entry => cancels(entry.rule, exclusion.rule))
    and (harmed.all(entry => entry.move is not none)
      or ahead.any(entry => entry.move is not none and @overrides(exclusion, entry)))
  if has_effect { @entries = ahead + [exclusion] + behind }
  has_effect
}

// An exclusion that can't be carried stays as it was, unless it would then hide the files of some
// other folder that has taken its own folder's place.
fn Carrier.leave_behind(edit self, pattern: Pattern, index: Int) {
  exclusion = Entry { rule: :exclude(pattern), index, move: none }
  position = @position_for(index)
  folder = pattern.named_folder()
  is_harmless = @change.moves.origins_of(folder).all(origin => origin.starts_with(folder))
    and not @entries[..position].any(entry => @harms(exclusion, entry))
  if is_harmless { @entries.insert(position, exclusion) }
}

// Where the rule with this position in the old list belongs, if nothing forces it elsewhere.
fn Carrier.position_for(self, index: Int) -> Int {
  @entries.find_where(entry => entry.index > index) else @entries.size
}

// ## How an exclusion affects a watch, which is an INCLUDE or a TEAM rule

// Whether these are an exclusion and a watch that may match the same path.
fn meets(exclusion: Entry, watch: Entry) -> Bool {
  :exclude(hidden) = exclusion.rule else return false
  match watch.rule {
    :include(pattern) => hidden.may_overlap(pattern)
    :team(_) => true
    :exclude(_) => false
  }
}

// Whether the exclusion came later in the old list, and should still have the last word.
fn Carrier.overrides(self, exclusion: Entry, watch: Entry) -> Bool {
  watch.index < exclusion.index and meets(exclusion, watch) and not @harms(exclusion, watch)
}

// Whether the exclusion, if it came later, might hide a file that the watch gave before the change.
fn Carrier.harms(self, exclusion: Entry, watch: Entry) -> Bool {
  :exclude(hidden) = exclusion.rule else return false
  if not meets(exclusion, watch) { return false }

  if watch.rule is :include(pattern) and watch.move is some(move) {
    back = Move { from: move.to, to: move.from }
    return not hidden.within(pattern.root).all(part => @was_excluded(part.after(back), watch))
  }

  // A watch that stays gives the files that were in the destination already.
  move = exclusion.move else return false
  if @change.moves.replaces(hidden.root) or @was_excluded(hidden, watch) { return false }

  match watch.rule {
    :team(team) => @change.resident_teams.get(move.to)?.has(team) == true
    :include(pattern) | :exclude(pattern) => not @was_excluded(pattern, watch)
  }
}

// Whether the old list kept everything that the pattern matches from this watch.
fn Carrier.was_excluded(self, pattern: Pattern, watch: Entry) -> Bool {
  @rules[watch.index + 1..].any(rule => rule is :exclude(hidden) and hidden.covers(pattern))
}

fn cancels(watch: Rule, exclusion: Rule) -> Bool {
  watch is :include(pattern) and exclusion is :exclude(hidden) and pattern.covers(hidden)
}
