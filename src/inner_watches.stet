// `INCLUDE src/` leaves with `src/`, even if `src/v2/` then takes its place. So that it loses none
// of those files, the list is carried as if it also had `INCLUDE src/v2/`. That rule is an inner
// watch, and what it's carried to is the rule that README.md says the list gains.
part of carrying

// The part of the INCLUDE at `index` that gives files both before `move` and after it.
data InnerWatch { pattern: Pattern, index: Int, move: Move }

// Returns a list that gives the same files as `rules`. It's none if `carried`, which is what they
// become by themselves, loses no inner watch's files or has no room for more.
fn with_inner_watches(rules: [Rule], carried: [Rule], change: Change) -> List<Rule>? {
  claim if result is some(wider) { rules.all(rule => wider.has(rule)) }

  var inner = List<InnerWatch>(), grown = copy carried
  for index in 0..rules.size {
    for watch in inner_watches_of(rules, index, change) {
      grown.push_unique(:include(watch.pattern.after(watch.move)))
      inner.push(watch)
      if not watches.fits(grown) { return none }
    }
  }

  if inner.all(watch => watch.is_given_by(carried, rules)) { return none }
  var wider = List<Rule>()
  for index, rule in rules {
    invariant rules[..index].all(earlier => wider.has(earlier))

    push_last(edit wider, rule)
    for watch in inner {
      if watch.index == index { push_last(edit wider, :include(watch.pattern)) }
    }
  }

  wider
}

// There may be 100,000 moves to try, so this stops once it has more than any list can hold.
fn inner_watches_of(rules: [Rule], index: Int, change: Change) -> List<InnerWatch> {
  :include(watched) = rules[index] else return []
  its_move = move_of(rules[index], change.moves) else return []
  if watched.after(its_move).is_too_long() { return [] }

  var inner = List<InnerWatch>()
  later = rules[index + 1..]
  change.each_move_within(watched.named_folder(), (from, to) => {
    // These two only save time.
    if not (watched.may_match_in(from) and watched.may_match_in(to)) { return true }
    if later.any(rule => rule is :exclude(hidden) and hidden.matches(from)) { return true }

    move = Move { from, to }
    for pattern in watched.kept_by(move) {
      gives_files = move_of(:include(pattern), change.moves) == move
        and not later.any(rule => hides_all(rule, pattern))
      if gives_files and not pattern.after(move).is_too_long() {
        inner.push(InnerWatch { pattern, index, move })
      }
    }

    inner.size <= watches.max_rules
  })

  inner
}

// If this is true, the new list gives every file that this watch gave in the old one.
fn InnerWatch.is_given_by(self, new_rules: [Rule], old_rules: [Rule]) -> Bool {
  moved = @pattern.after(@move)
  last = new_rules.find_last_where(rule => rule is :include(wider) and wider.covers(moved))
    else return false

  excluded = excluded_from(old_rules, @index)
  back = @move.reversed()
  new_rules[last..].all(rule => {
    :exclude(hidden) = rule else return true
    hidden.within(moved.root).all(part => excluded.covers(part.after(back)))
  })
}
