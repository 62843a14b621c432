// Carries a developer's rules along with the folders that they name. Rewriting them isn't quite
// enough: in the new place, an exclusion may meet an inclusion that it never met before. A missed
// change does more harm than an unwanted one, so the inclusion wins.
import ./moves { Move, Moves }
import ./patterns { Pattern }
import ./watches { Rule }

pub data CarriedRule { previous: Rule, current: Rule }

// `rules` is the whole new list, and `carried` has just the rules that were rewritten.
pub data Outcome { rules: List<Rule>, carried: List<CarriedRule> }

// A rule as it is after the change, and the move that carried it, if any did.
data Entry { rule: Rule, move: Move? }

// Returns none if the moves leave these rules as they are.
pub fn carry(rules: [Rule], moves: Moves) -> Outcome? {
  if moves.by_source.is_empty() { return none }

  var entries = List<Entry>(), carried = List<CarriedRule>(), used = List<Move>()
  for rule in rules {
    if move_of(rule, moves) is some(move) and not would_hide_watch(rule, move, entries) {
      current = rewritten(rule, move)
      entries.push(Entry { rule: current, move })
      carried.push(CarriedRule { previous: rule, current })
      used.push_unique(move)
    } else {
      entries.push(Entry { rule, move: none })
    }
  }

  if carried.is_empty() { return none }
  for move in used.sorted_by(move => move.to[..]) { pass_exclusions(edit entries, move) }

  // Of two rules that have become the same, only the later can ever decide.
  var new_rules = List<Rule>()
  for entry in take entries {
    new_rules.retain(other => other != entry.rule)
    new_rules.push(entry.rule)
  }

  Outcome { rules: new_rules, carried }
}

// Whether this is an exclusion that would land where the developer already watches by name.
fn would_hide_watch(rule: Rule, move: Move, earlier: [Entry]) -> Bool {
  rule is :exclude(_) and earlier.any(entry => {
    entry.move is none
      and entry.rule is :include(pattern)
      and pattern.named_folder().starts_with(move.to)
  })
}

// Puts the rules that `move` carried after any exclusion that would hide their files, as
// `EXCLUDE vendor/` would if a watched folder moved in there.
fn pass_exclusions(edit entries: List<Entry>, move: Move) {
  first = entries.find_where(entry => entry.move == move and entry.rule is :include(_)) else return
  last = entries.find_last_where(entry => newly_hides(entry, move)) else return

  // The sort is stable, so both groups keep their order.
  if first < last { entries[..last + 1].sort_by(entry => entry.move == move) }
}

// Whether this is an exclusion that may match a moved file now, though it didn't before.
fn newly_hides(entry: Entry, move: Move) -> Bool {
  :exclude(pattern) = entry.rule else return false
  own_move = entry.move else return pattern.may_match_more_in(move.to, than: move.from)
  own_move != move and move.to.starts_with(own_move.to) and pattern.may_match_in(move.to)
}

fn move_of(rule: Rule, moves: Moves) -> Move? {
  match rule {
    :include(pattern) | :exclude(pattern) => moves.that_takes(pattern.named_folder())
    :team(_) => none
  }
}

fn rewritten(rule: Rule, move: Move) -> Rule {
  match rule {
    :include(pattern) => :include(pattern.after(move))
    :exclude(pattern) => :exclude(pattern.after(move))
    :team(_) => rule
  }
}
