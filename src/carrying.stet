// Carries a developer's rules along with the folders that they name.
import ./moves { Move, Moves }
import ./watches { Rule }

pub data CarriedRule { previous: Rule, current: Rule }

// `rules` is the whole new list, and `carried` has just the rules that were rewritten.
pub data Outcome { rules: List<Rule>, carried: List<CarriedRule> }

// Returns none if the moves leave these rules as they are.
pub fn carry(rules: [Rule], moves: Moves) -> Outcome? {
  if rules.all(rule => move_of(rule, moves) is none) { return none }

  var new_rules = List<Rule>(), carried = List<CarriedRule>()
  for rule in rules {
    current = if move_of(rule, moves) is some(move) { rewritten(rule, move) } else { rule }
    if current != rule { carried.push(CarriedRule { previous: rule, current }) }

    // Of two rules that have become the same, only the later can ever decide.
    new_rules.retain(other => other != current)
    new_rules.push(current)
  }

  Outcome { rules: new_rules, carried }
}

fn move_of(rule: Rule, moves: Moves) -> Move? {
  match rule {
    :include(pattern) | :exclude(pattern) => moves.that_takes(pattern.named_folder())
    :team(_) => none
  }
}

fn rewritten(rule: Rule, move: Move) -> Rule {
  match rule {
    :include(pattern) => :include(pattern.after(move))
    :exclude(pattern) => :exclude(pattern.after(move))
    :team(_) => rule
  }
}
