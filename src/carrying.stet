// Carries a developer's rules along with the folders that they name. Rewriting them isn't quite
// enough: in the new place, an exclusion may meet an inclusion that it never met before. A missed
// change does more harm than an unwanted one, so the inclusion wins.
//
// A list is carried when the change is saved, and again whenever its developer reads that change.
// The answers have to agree, so this goes by the list and the saved change alone. It doesn't look
// at the known files, and allows for any file that a folder could hold.
part inner_watches

import ./changes { Change }
import ./moves { Move, Moves }
import ./paths { Folder }
import ./patterns { Cover, Pattern }
import ./residents
import ./watches { Rule, Usage }

// If more moves than this land inside an exclusion's folder, it's assumed to hide files from
// anywhere. Trying them all, for every developer, would hold up a sweeping change for minutes.
const max_moves_tried = 100

pub data CarriedRule { previous: Rule, current: Rule }

// A rule that names a moved folder, and didn't follow it. If it isn't left as it was, it's dropped.
pub data UncarriedRule { rule: Rule, is_left: Bool }

// `rules` is the whole new list, and `carried` has just the rules that were rewritten or copied.
pub data Outcome { rules: List<Rule>, carried: List<CarriedRule>, uncarried: List<UncarriedRule> }

spec fn Outcome.reports(self, rule: Rule) -> Bool {
  @carried.any(it => it.previous == rule) != @uncarried.any(it => it.rule == rule)
}

// The new list has what's said to be carried or left. It only has a dropped rule if another was
// carried to that spelling.
spec fn Outcome.agrees_with_its_list(self) -> Bool {
  @carried.all(it => @rules.has(it.current)) and @uncarried.all(it => {
    if it.is_left {
      @rules.has(it.rule)
    } else {
      not @rules.has(it.rule) or @carried.any(other => other.current == it.rule)
    }
  })
}

// One try at carrying a list. It lacks copies if there was no room for a copy of an exclusion.
data Attempt { outcome: Outcome, lacks_copies: Bool }

// A rule as it is after the change, its position in the old list, and the move that carried it, if
// any did. A copy has just the part of a rule that was in the moved folder, which is `copy_of`.
data Entry {
  rule: Rule,
  index: Int,
  move: Move?,
  copy_of: Rule? = none,
  // The folders whose files an exclusion may hide once they've moved, though it didn't before.
  newly_hidden: List<Folder> = [],
  // The positions of the old exclusions that cover all that this one hides.
  covered_by: List<Int> = [],
  // The old positions of the carried inclusions that an exclusion meets, once they've been needed.
  met: List<Int>? = none,
  // Whether a moved exclusion's new place may have files that were there already.
  may_merge: Bool = false,
}

// Builds the new list from the old one, which is `rules`.
type Carrier {
  rules: [Rule],
  change: read Change,
  // For each old rule, the move that takes it.
  taken_by: List<Move?>,
  // For each old rule that's an INCLUDE, what the later exclusions kept from it.
  excluded: List<Cover>,
  entries: List<Entry> = [],
  lacks_copies: Bool = false,
}

// Returns none if no rule names a moved folder, or something in one.
pub fn carry(rules: [Rule], change: Change) -> Outcome? {
  // **No silence.** Each rule that names a moved folder is reported in just one way, and truly.
  claim every rule in rules {
    if move_of(rule, change.moves) is not none { result is some(outcome) and outcome.reports(rule) }
  }

  claim if result is some(outcome) { outcome.agrees_with_its_list() }
  claim if change.moves.by_source.is_empty() { result is none }

  if change.moves.by_source.is_empty() { return none }
  if rules.all(rule => move_of(rule, change.moves) is none) { return none }

  plain = carry_each(rules, change).outcome

  // Only the carried list shows whether an inner watch's files were lost. If they were, the list is
  // carried again with those watches in it, so that the exclusions are placed around them too.
  wider = with_inner_watches(rules, plain.rules, change) else return plain
  Attempt { outcome, lacks_copies } = carry_each(wider, change)

  // The gains are all or nothing, since one without its exclusions would give excluded files.
  if watches.fits(outcome.rules) and not lacks_copies { outcome } else { plain }
}

fn carry_each(rules: [Rule], change: Change) -> Attempt {
  claim every rule in rules {
    if move_of(rule, change.moves) is not none { result.outcome.reports(rule) }
  }

  claim result.outcome.agrees_with_its_list()

  taken_by = rules.map(rule => move_of(rule, change.moves))
  excluded = List.filled_by(rules.size, index => excluded_from(rules, index))
  var carrier = Carrier { rules, change, taken_by, excluded }

  // The watches get their places first, and then the exclusions are fitted around them. Copies come
  // last, so they only take the room that's left.
  used = carrier.carry_watches()
  var last_passed = List<Int?>()
  for move in used { last_passed.push(carrier.pass_exclusions(move)) }
  carrier.carry_exclusions()
  for at, move in used { carrier.copy_exclusions(move, last_passed[at]) }
  Attempt { outcome: carrier.outcome(), lacks_copies: carrier.lacks_copies }
}

fn move_of(rule: Rule, moves: Moves) -> Move? {
  match rule {
    :include(pattern) | :exclude(pattern) => moves.that_takes(pattern.named_folder())
    :team(_) => none
  }
}

fn excluded_from(rules: [Rule], index: Int) -> Cover {
  :include(watched) = rules[index] else return Cover("")
  var cover = Cover(watched.root)
  for rule in rules[index + 1..] {
    if rule is :exclude(hidden) { cover.add(hidden) }
  }

  cover
}

// ## Reporting

fn Carrier.outcome(self) -> Outcome {
  claim every index, rule in @rules {
    if @taken_by[index] is not none { result.reports(rule) }
  }

  claim result.agrees_with_its_list()

  carried = @carried_rules()
  var uncarried = List<UncarriedRule>()
  for index, rule in @rules {
    invariant every it in uncarried {
      it.is_left == @has_left(it.rule) and not carried.any(other => other.previous == it.rule)
    }

    if @taken_by[index] is none or carried.any(it => it.previous == rule) { continue }
    uncarried.push(UncarriedRule { rule, is_left: @has_left(rule) })
  }

  Outcome { rules: @new_rules(carried), carried, uncarried }
}

fn Carrier.has_left(self, rule: Rule) -> Bool {
  @entries.any(entry => entry.move is none and entry.rule == rule)
}

// A copied part may be spelled like a rule in the old list. Each rule is to be reported once, so
// the copy then counts as carrying that rule.
fn Carrier.carried_rules(self) -> List<CarriedRule> {
  claim every rule: Rule {
    result.any(it => it.current == rule)
      == @entries.any(entry => entry.move is not none and entry.rule == rule)
  }

  var carried = List<CarriedRule>()
  moved = @entries.filter(entry => entry.move is not none).sorted_by(entry => entry.index)
  for done, entry in moved {
    invariant every rule: Rule {
      carried.any(it => it.current == rule) == moved[..done].any(it => it.rule == rule)
    }

    previous = entry.copy_of else @rules[entry.index]
    carried.push_unique(CarriedRule { previous, current: entry.rule })
  }

  carried
}

fn Carrier.new_rules(self, carried: [CarriedRule]) -> List<Rule> {
  claim every rule: Rule {
    result.has(rule) == @entries.any(entry => entry.rule == rule and not entry.is_replaced(carried))
  }

  var rules = List<Rule>()
  for entry in @entries {
    if not entry.is_replaced(carried) { push_last(edit rules, entry.rule) }
  }

  rules
}

// Of two rules that have become the same, only the later can ever decide.
fn push_last(edit rules: List<Rule>, take rule: Rule) {
  rules.retain(other => other != rule)
  rules.push(rule)
}

fn Entry.is_replaced(self, carried: [CarriedRule]) -> Bool {
  @move is none and carried.any(it => it.previous == @rule)
}

// ## Placing the rules
// In the new list, no exclusion comes after a rule that it harms.

// Adds every rule but the exclusions that move, in the old order. Returns the moves that carried an
// inclusion.
fn Carrier.carry_watches(edit self) -> List<Move> {
  var used = List<Move>()
  for index, rule in @rules {
    match (rule, @taken_by[index]) {
      (:exclude(_), some(_)) => {}
      (:include(pattern), some(move)) if not pattern.after(move).is_too_long() => {
        @entries.push(Entry { rule: :include(pattern.after(move)), index, move })
        used.push_unique(move)
      }
      else => @entries.push(Entry { rule, index, move: none })
    }
  }

  used
}

// Puts the inclusions that `move` carried after any exclusion that would harm them, as
// `EXCLUDE vendor/` would if a watched folder moved in there. Returns that exclusion's position in
// the old list.
fn Carrier.pass_exclusions(edit self, move: Move) -> Int? {
  carried = @entries.filter(entry => entry.move == move)
  last = try @entries.find_last_where(entry => {
    entry.rule is :exclude(pattern)
      and pattern.may_match_more_in(move.to, than: move.from)
      and carried.any(watch => watch.index < entry.index and @harms(entry, watch))
  })

  // The sort is stable, so both groups keep their order.
  index = @entries[last].index
  @entries[..last + 1].sort_by(entry => entry.move == move)
  index
}

fn Carrier.carry_exclusions(edit self) {
  for index in 0..@rules.size {
    :exclude(pattern) = @rules[index] else continue
    move = @taken_by[index] else continue
    hidden = pattern.after(move)
    is_carried = not hidden.is_too_long() and @place(@exclusion(hidden, index, move))
    if not is_carried { @leave_behind(pattern, index) }
  }
}

// Adds a carried exclusion after the rules that it overrode before. Returns false if it has to be
// given up, because all that it could do there is harm.
fn Carrier.place(edit self, take exclusion: Entry) -> Bool {
  end = @position_after_overridden(exclusion)
  first_harmed = @entries[..end].find_where(entry => @harms(exclusion, entry)) else {
    @entries.insert(end, exclusion)
    return true
  }

  // It has to go before the rules that it would harm, so the watches that it narrows go there too.
  narrowed = @raisable_watches(exclusion, first_harmed, end)
  if @is_useless_before(@entries[first_harmed..end], exclusion, narrowed) { return false }
  position = @raise(narrowed, first_harmed)
  @entries.insert(position, exclusion)
  true
}

fn Carrier.position_after_overridden(self, exclusion: Entry) -> Int {
  start = @position_for(exclusion.index)
  last = @entries[start..].find_last_where(entry => @overrides(exclusion, entry)) else return start
  start + last + 1
}

// The positions of the carried inclusions before `end` that the exclusion overrides, and that can
// go before `target` without passing another exclusion that they meet.
fn Carrier.raisable_watches(edit self, exclusion: Entry, target: Int, end: Int) -> List<Int> {
  for at in target..end { @find_met(at) }
  var positions = List<Int>()
  for at, entry in @entries[..end] {
    if entry.move is none or not @overrides(exclusion, entry) { continue }
    passed = @entries[min(target, at)..at]
    if not passed.any(other => other.met?.has(entry.index) == true) { positions.push(at) }
  }

  positions
}

// An exclusion is no use before a rule that it would harm, if that rule gives back all that it
// hides. Nor is it before one that stays, unless it has a carried watch to narrow.
fn Carrier.is_useless_before(self, later: [Entry], exclusion: Entry, narrowed: [Int]) -> Bool {
  later.any(entry => {
    ((narrowed.is_empty() and entry.move is none) or cancels(entry.rule, exclusion.rule))
      and @harms(exclusion, entry)
  })
}

// Moves the entries at these positions up to `target`, unless they're before it already. Returns
// the position just after them.
fn Carrier.raise(edit self, positions: [Int], target: Int) -> Int {
  var next = target
  for at in positions.filter(at => at > target) {
    raised = @entries.remove(at)
    @entries.insert(next, raised)
    next += 1
  }

  next
}

// This is kept, since hundreds of copies may ask about the same pairs.
fn Carrier.find_met(edit self, at: Int) {
  if @entries[at].met is not none { return }
  @entries[at].met = @entries.filter_map(watch => {
    if watch.move is not none and meets(@entries[at], watch) { some(watch.index) } else { none }
  })
}

// An exclusion that can't be carried stays as it was, unless it would then hide other files that
// have moved into its folder's place.
fn Carrier.leave_behind(edit self, pattern: Pattern, index: Int) {
  exclusion = @exclusion(pattern, index, none)
  position = @position_for(index)
  is_harmless = exclusion.newly_hidden.is_empty()
    and not @entries[..position].any(entry => @harms(exclusion, entry))
  if is_harmless { @entries.insert(position, exclusion) }
}

// An exclusion from above a moved folder, such as `**/*.md`, may no longer narrow the inclusions
// that `move` carried, because they've left its reach or passed it. Then its part of the folder is
// copied.
fn Carrier.copy_exclusions(edit self, move: Move, last_passed: Int?) {
  for index in 0..@rules.size {
    :exclude(pattern) = @rules[index] else continue
    may_need_copy = match @taken_by[index] {
      some(its_move) => not its_move.from.starts_with(move.from)
      none => index <= (last_passed else -1) or pattern.may_match_more_in(move.from, than: move.to)
    }

    if may_need_copy { @copy_exclusion(pattern, index, move) }
  }
}

fn Carrier.copy_exclusion(edit self, pattern: Pattern, index: Int, move: Move) {
  for part in pattern.within(move.from) {
    // This only saves time.
    if @lacks_copies and @entries.size >= watches.max_rules { return }

    // A rule that goes with a deeper move isn't carried by this one too.
    if @rules.has(:exclude(part)) and move_of(:exclude(part), @change.moves) != move { continue }
    hidden = part.after(move)
    exclusion = Entry { ..@exclusion(hidden, index, move), copy_of: :exclude(part) }
    watch = @entries.find_last_where(entry => {
      entry.move == move and entry.index < index and meets(exclusion, entry)
    }) else continue

    if @entries[watch..].any(entry => hides_all(entry.rule, hidden)) { continue }
    if hidden.is_too_long() { continue }
    if not @usage().has_room_for(exclusion.rule) {
      @lacks_copies = true
      return
    }

    _ = @place(exclusion)
  }
}

fn Carrier.usage(self) -> Usage {
  Usage { count: @entries.size, weight: @entries.sum(entry => entry.rule.weight()) }
}

// Where the rule with this position in the old list belongs, if nothing forces it elsewhere.
fn Carrier.position_for(self, index: Int) -> Int {
  @entries.find_where(entry => entry.index > index) else @entries.size
}

// ## How an exclusion affects a watch, which is an INCLUDE or a TEAM rule

// What the exclusion at `index` in the old list becomes, if its pattern is now `hidden`.
fn Carrier.exclusion(self, hidden: Pattern, index: Int, move: Move?) -> Entry {
  may_merge = move is some(its_move)
    and not @change.moves.is_rename(its_move)
    and not @change.moves.replaces(hidden.root)
  var entry = Entry { rule: :exclude(hidden), index, move, may_merge }
  for at, rule in @rules {
    if hides_all(rule, hidden) { entry.covered_by.push(at) }
  }

  folder = hidden.named_folder()
  inside = @change.moves_inside(folder)
  if inside.size > max_moves_tried { return Entry { ..entry, newly_hidden: [""] } }

  ways_back = @change.moves.origins_of(folder).map(origin => Move { from: folder, to: origin })
    + inside.map(moved => moved.move().reversed())
  unexcluded = ways_back.filter(back => {
    not hidden.within(back.from).all(part => hides_all(@rules[index], part.after(back)))
  })

  Entry { ..entry, newly_hidden: unexcluded.map(back => back.to) }
}

// Whether these are an exclusion and a watch that may match the same path.
fn meets(exclusion: Entry, watch: Entry) -> Bool {
  :exclude(hidden) = exclusion.rule else return false
  match watch.rule {
    :include(pattern) => hidden.may_overlap(pattern)
    :team(_) => true
    :exclude(_) => false
  }
}

// Whether the exclusion came later in the old list, and should still have the last word.
fn Carrier.overrides(self, exclusion: Entry, watch: Entry) -> Bool {
  watch.index < exclusion.index and meets(exclusion, watch) and not @harms(exclusion, watch)
}

// Whether the exclusion, if it came later, might hide a file that the watch gave before the change.
fn Carrier.harms(self, exclusion: Entry, watch: Entry) -> Bool {
  if not meets(exclusion, watch) { return false }
  match watch.move {
    some(move) => @harms_carried_watch(exclusion, watch, move)
    none => @hides_brought_files(exclusion, watch)
      or @hides_moved_files(exclusion, watch)
      or @hides_merged_files(exclusion, watch)
  }
}

// Whether it hides more of a watch that `move` carried than was excluded at the old path.
fn Carrier.harms_carried_watch(self, exclusion: Entry, watch: Entry, move: Move) -> Bool {
  // Two rules that move together meet just as they did before.
  if exclusion.move == move and watch.index < exclusion.index { return false }

  :exclude(hidden) = exclusion.rule else return false
  :include(watched) = watch.rule else return false
  back = move.reversed()
  not hidden.within(watched.root).all(part => @excluded[watch.index].covers(part.after(back)))
}

// A watch that stays may have given the files that other moves bring under the exclusion.
fn Carrier.hides_brought_files(self, exclusion: Entry, watch: Entry) -> Bool {
  is_renamed = exclusion.move is some(move) and @change.moves.is_rename(move)
  exclusion.newly_hidden.any(folder => {
    @may_have_given(watch.rule, folder)
      and not (is_renamed and @was_excluded(Pattern { root: folder, parts: [] }, watch))
  })
}

// A watch that overrode the exclusion may have given the files that move along with it.
fn Carrier.hides_moved_files(self, exclusion: Entry, watch: Entry) -> Bool {
  exclusion.move is some(move)
    and watch.index > exclusion.index
    and @may_have_given(watch.rule, move.from)
    and not @stays_excluded(exclusion, watch)
}

// In a merge, a watch may have given the files that were already where the exclusion lands.
fn Carrier.hides_merged_files(self, exclusion: Entry, watch: Entry) -> Bool {
  move = exclusion.move else return false
  if not exclusion.may_merge or exclusion.covered_by.any(at => at > watch.index) { return false }

  match watch.rule {
    :team(team) => residents.was_in_destination(@change, team, move)
    :include(pattern) | :exclude(pattern) => not @excluded[watch.index].covers(pattern)
  }
}

fn Carrier.may_have_given(self, watch: Rule, folder: Folder) -> Bool {
  match watch {
    :team(team) => residents.may_have_been_in_origin(@change, team, folder)
    :include(pattern) | :exclude(pattern) => pattern.may_match_in(folder)
  }
}

// Whether the old list kept everything that the pattern matches from this watch.
fn Carrier.was_excluded(self, pattern: Pattern, watch: Entry) -> Bool {
  @rules[watch.index + 1..].any(rule => hides_all(rule, pattern))
}

// Whether an exclusion that no move takes kept all that this one hides from the watch.
fn Carrier.stays_excluded(self, exclusion: Entry, watch: Entry) -> Bool {
  exclusion.covered_by.any(at => at > watch.index and @taken_by[at] is none)
}

fn hides_all(rule: Rule, pattern: Pattern) -> Bool {
  rule is :exclude(hidden) and hidden.covers(pattern)
}

fn cancels(watch: Rule, exclusion: Rule) -> Bool {
  watch is :include(pattern) and exclusion is :exclude(hidden) and pattern.covers(hidden)
}
