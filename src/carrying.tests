import runtime
import ./feeding
import ./notices { Delivery }
import ./ownership { Ownership }
import ./replies

// A rule is written here as "+pattern", "-pattern" or "@team".
fn parse_rules(text: Str) -> List<Rule> {
  text.words().map(word => {
    if word.starts_with("@") { return Rule.team(word[1..]) }
    pattern = patterns.parse(word[1..]) else panic("not a pattern")
    if word.starts_with("+") { Rule.include(pattern) } else { Rule.exclude(pattern) }
  })
}

// An ownership rule is written as "folder=team". A folder's first rule is the one that counts.
fn parse_owners(text: Str) -> Ownership {
  lines = text.words().map(word => "OWNERS {word.replace("=", " ")}")
  var owners = Ownership()
  _ = feeding.apply(edit owners, feeding.without_refused(lines, ["repeat"]))
  owners
}

// A move is written as "from>to", and a rename as "from=>to". One that the broker refuses as a
// repeat is left out.
fn apply_moves(moved: Str, edit owners: Ownership) -> Change {
  lines = moved.words().map(word => {
    verb = if word.contains("=>") { "RENAME" } else { "MOVE" }
    "{verb} {word.replace("=", "").replace(">", " ")}"
  })

  feeding.apply(edit owners, feeding.without_refused(lines, ["repeat"]))
}

fn after_moves(rules: Str, moved: Str, owned: Str = "") -> List<Rule> {
  var owners = parse_owners(owned)
  carry(parse_rules(rules), apply_moves(moved, edit owners))?.rules else parse_rules(rules)
}

test "a rule follows the folder that it names" {
  for (rules, moved, expected) in [
    ("+a/ -a/gen/ +a/**/*.c +a/f", "a/>x/y/", "+x/y/ -x/y/gen/ +x/y/**/*.c +x/y/f"),
    ("+src/a", "src/a/>b/", "+b/"),
    ("+src/*/ -src/gen/", "src/gen/>out/", "+src/*/ -out/"),
    ("+a/ +b/x", "a/>b/ b/>a/", "+b/ +a/x"),
    ("+a/ +a/x/", "a/>b/ a/x/>c/", "+b/ +c/"),
    ("+a/", "a/>a/inner/", "+a/inner/"),
    ("+b/ +c/ +a/", "a/>b/", "+c/ +b/"),
  ] {
    expect after_moves(rules, moved) == parse_rules(expected)
  }
}

test "a rule stays if it doesn't name the folder" {
  rules = "+/ +src/ +src/ab/ +src/*/x +**/a/ +src/a*"
  expect after_moves(rules, "src/a/>b/") == parse_rules(rules)
}

test "a watch survives a move into an excluded folder, and other exclusions stay on top of it" {
  for (rules, moved, expected) in [
    (
      "+a/ -a/gen/ -vendor/ -**/*.md",
      "a/>vendor/a/",
      "-vendor/ +vendor/a/ -vendor/a/gen/ -**/*.md",
    ),
    ("+a/ -**/old/", "a/>old/a/", "-**/old/ +old/a/ -old/a/**/old/"),
    ("+src/a/ -src/**/*.md", "src/a/>src/b/", "+src/b/ -src/**/*.md"),
    ("+a/ -b/", "a/>c/a/ b/>c/", "-c/ +c/a/"),
    ("+a/ -a/gen/", "a/>b/ a/gen/>b/gen/", "+b/ -b/gen/"),
  ] {
    expect after_moves(rules, moved) == parse_rules(expected)
  }
}

test "an exclusion isn't carried on top of a watch on the new place" {
  for (rules, moved, expected) in [
    ("+lib/ -gen/", "gen/>lib/", "+lib/ -gen/"),
    ("+src/ -src/net/gen/", "src/net/gen/>src/net/", "+src/ -src/net/gen/"),
    ("+**/*.c -gen/", "gen/>lib/", "+**/*.c -gen/"),
    ("+src/ +src/a/ -src/a/gen/", "src/a/>src/b/", "+src/ +src/b/ -src/a/gen/"),
    ("+/ -gen/", "b/>old/ c/>b/ gen/>b/x/", "+/ -gen/"),
    // These may be renames, but src/out/ and a/out/ may have had files of their own.
    ("+src/ -src/gen/", "src/gen/>src/out/", "+src/ -src/gen/"),
    ("+a/ -a/gen/", "a/>b/ a/gen/>b/out/", "+b/ -a/gen/"),
  ] {
    expect after_moves(rules, moved) == parse_rules(expected)
  }
}

test "an exclusion isn't carried on top of what a team already owns" {
  for (moved, expected) in [
    ("src/net/gen/>src/net/", "@net -src/net/gen/"),
    ("src/net/gen/>src/", "@net -src/net/gen/"),
    ("src/net/>lib/net/", "@net -lib/net/gen/"),
    ("src/>lib/", "@net -lib/net/gen/"),
  ] {
    expect after_moves("@net -src/net/gen/", moved, "src/net/=net lib/=core")
      == parse_rules(expected)
  }
}

test "an exclusion is carried where it can't hide anything that was watched" {
  for (rules, moved, expected) in [
    ("+/ -a/", "a/>b/ b/>a/", "+/ -b/"),
    ("+b/x/y/ -b/x/ -a/", "a/>b/", "+b/x/y/ -b/x/ -b/"),
    ("+/ -old/ +a/ -a/gen/", "a/>old/a/", "+/ -old/ +old/a/ -old/a/gen/"),
    ("+a/ -a/gen/ +**/*.c", "a/>b/", "+b/ -b/gen/ +**/*.c"),
    ("+**/*.c +a/ -a/gen/", "a/>b/", "+b/ -b/gen/ +**/*.c"),
    ("+**/*.c -doc/ +a/ -a/gen/", "a/>b/", "+b/ -b/gen/ +**/*.c -doc/"),
  ] {
    expect after_moves(rules, moved) == parse_rules(expected)
  }
}

test "an exclusion is carried or copied by a rename, unless another move brings watched files" {
  for (rules, moved, expected) in [
    ("+**/*.c -gen/", "gen/=>lib/", "+**/*.c -lib/"),
    ("+/ -a/b/", "a/b/=>a/", "+/ -a/"),
    ("+/ +src/a/ -src/**/*.md", "src/a/=>lib/", "+/ +lib/ -src/**/*.md -lib/**/*.md"),
    ("+/ -a/ -b/", "a/=>x/ b/>y/", "+/ -x/ -b/"),
    ("+/ -a/ -b/", "a/=>x/ b/=>x/b/", "+/ -x/ -x/b/"),
    ("+/ -next/", "app/=>app/legacy/ next/=>app/", "+/ -next/"),
    ("+a/ -a/gen/", "a/=>b/ a/gen/=>b/out/", "+b/ -a/gen/"),
  ] {
    expect after_moves(rules, moved) == parse_rules(expected)
  }
}

// The watch on b/ has to come after -b/**/*.md, and no place after it spares b/gen/x.h.
test "a rename doesn't put an exclusion on top of an INCLUDE that overrode it" {
  expect after_moves("+a/ -a/gen/ +**/*.h -b/**/*.md", "a/=>b/")
    == parse_rules("-a/gen/ +**/*.h -b/**/*.md +b/")
}

test "an exclusion that's left behind doesn't hide the folder that takes its place" {
  expect after_moves("+/ -v1/", "v1/>old/ v2/>v1/") == parse_rules("+/")
  expect after_moves("+a/ -a/v1/", "a/v1/>a/old/ unwatched/>a/v1/") == parse_rules("+a/")
  expect after_moves("+/ +v2/ -v1/", "v1/>old/ v2/>v1/x/") == parse_rules("+/ +v1/x/")
}

test "an exclusion isn't put on top of a team that overrode it" {
  for (rules, moved, owned, file) in [
    ("+a/b/ -a @blue +a/b/b -a/a/b", "a/b/>a/a/", "a/b/=blue", "a/a/file"),
    ("+a/ -a/gen/ @blue -b/old", "a/>b/", "a/gen/api/=blue", "b/gen/api/file"),
  ] {
    expect watches.covers(after_moves(rules, moved, owned), file, ["blue"])
  }
}

test "a carried exclusion may pass a later watch, where that gives nothing anyway" {
  expect not watches.covers(after_moves("+a -a/a +*/a/* -**/b", "a/>b/"), "b/a", [])
}

test "an exclusion is still carried if the other moves bring nothing watched under it" {
  for (rules, moved, expected) in [
    ("@net -src/net/gen/", "src/>lib/ src/net/>lib/network/", "@net -lib/network/gen/"),
    ("@net -src/net/gen/", "src/>lib/ src/net/tls/>lib/net/crypto/", "@net -lib/net/gen/"),
    ("@net -src/**/*.md", "src/>lib/ src/net/>lib/network/", "@net -lib/**/*.md"),
    ("@net -old/", "old/>lib/ other/>lib/other/", "@net -lib/"),
  ] {
    expect after_moves(rules, moved, "src/net/=net") == parse_rules(expected)
  }
}

test "under over 100 moves, an exclusion gives way to a watch that stays, but not to a carried one" {
  for (rules, count, expected) in [
    ("@net -src/**/*.md", 100, "@net -lib/**/*.md"),
    ("@net -src/**/*.md", 101, "@net -src/**/*.md"),
    ("+src/ -src/**/*.md", 101, "+lib/ -lib/**/*.md"),
  ] {
    inside = List.filled_by(count, i => "src/{i}/>lib/new{i}/").join(" ")
    expect after_moves(rules, "src/>lib/ {inside}", "src/=net") == parse_rules(expected)
  }
}

test "an exclusion from above is copied where it would no longer narrow a carried watch" {
  for (rules, moved, expected) in [
    (
      "+zlib/ -**/*.md -vendor/",
      "zlib/>vendor/zlib/",
      "-**/*.md -vendor/ +vendor/zlib/ -vendor/zlib/**/*.md",
    ),
    ("+src/a/ -src/**/*.md", "src/a/>lib/", "+lib/ -src/**/*.md -lib/**/*.md"),
    ("+src/a/ -src/*/gen/ +src/a/gen/f", "src/a/>b/", "+b/ -src/*/gen/ -b/gen/ +b/gen/f"),
    ("+a/ +a/x/ -a/**/*.md", "a/>b/ a/x/>c/", "+b/ +c/ -b/**/*.md -c/**/*.md"),
    ("+/ -a/* +b/ -**/b", "b/>a/", "+/ -a/* +a/ -**/b -a/"),
    // These need no copy.
    ("+a/ -**/*.md", "a/>b/", "+b/ -**/*.md"),
    ("-src/**/*.md +src/a/", "src/a/>lib/", "-src/**/*.md +lib/"),
    ("+a/ -a/gen/", "a/>b/ a/gen/>c/", "+b/ -c/"),
  ] {
    expect after_moves(rules, moved) == parse_rules(expected)
  }
}

test "copies stop at the limit on rules, and no watch is lost" {
  kept = List.filled_by(97, i => "+{i}/").join(" ")
  expect after_moves("{kept} +src/a/ -src/**/*.md", "src/a/>b/")
    == parse_rules("{kept} +b/ -src/**/*.md -b/**/*.md")
  expect after_moves("{kept} +src/a/ -src/**/*.md -src/**/*.o", "src/a/>b/")
    == parse_rules("{kept} +b/ -src/**/*.md -src/**/*.o")
}

test "copies stop at the limit on weight, and no watch is lost" {
  watched = List.filled_by(10, i => "+src/{i}/").join(" ")
  moved = List.filled_by(10, i => "src/{i}/>{i}/").join(" ")
  rules = after_moves("{watched} -src/**/{"*/".repeat(each(50, 200, 900))}x", moved)
  expect rules.sum(rule => rule.weight()) <= 2_000
  expect rules.count(rule => rule is :include(_)) == 10
}

test "a carried watch gains just the part that gives a moved folder's files in both places" {
  promoted = "a/=>old/ a/v2/=>a/"
  for (rules, moved, expected) in [
    ("+a/", promoted, "+old/ +a/"),
    ("+a", "a/>old/ a/v2/>a/new/", "+old/ +a/new/"),
    ("+a/**/*.c -**/gen/", promoted, "+old/**/*.c +a/**/*.c -**/gen/"),
    ("+a/v*/", promoted, "+old/v*/ +a/v*/"),
    ("+a/*/test/", promoted, "+old/*/test/ +a/test/test/"),
    ("+a/b/", "a/b/=>old/ a/b/c/>a/", "+old/ +a/b/"),
    ("+a/ -a/v2/gen/", promoted, "+old/ +a/ -a/gen/"),
    ("-a/v2/ +a/", promoted, "-a/ +old/ +a/"),
    ("+a/ -a/gen/", "a/=>a/old/ a/v2/=>a/", "+a/old/ +a/"),  // There may be an a/v2/old/gen/.
    // These gain nothing.
    ("+a/", "a/=>old/ a/v2/=>b/", "+old/"),
    ("+a/", "a/=>old/ b/=>a/", "+old/"),
    ("+a/*.c", promoted, "+old/*.c"),
    ("+a/ -a/v2/", promoted, "+old/ -a/"),
    ("+a/v2/ +a/", promoted, "+a/ +old/"),
    ("+/ +a/ -**/*.md", promoted, "+/ +old/ -**/*.md"),
    ("+a/", "a/=>a/old/ a/x/=>a/old/y/", "+a/old/"),
  ] {
    expect after_moves(rules, moved) == parse_rules(expected)
  }
}

test "a watch gains nothing unless there's room for it all, and for the exclusions that narrow it" {
  for (kept, rules, expected) in [
    (numbered(98, "+#/"), "+a/", "+old/ +a/"),
    (numbered(99, "+#/"), "+a/", "+old/"),
    (numbered(96, "+#/"), "+a/ -a/**/x", "+old/ +a/ -old/**/x -a/**/x"),
    (numbered(97, "+#/"), "+a/ -a/**/x", "+old/ -old/**/x"),
    (numbered(97, "+#/"), "-a/**/x +a/", "-old/**/x +old/ +a/"),
    ("+{"b/".repeat(1_998)}", "+a/", "+old/ +a/"),
    ("+{"b/".repeat(1_999)}", "+a/", "+old/"),
  ] {
    expect after_moves("{kept} {rules}", "a/=>old/ a/v2/=>a/") == parse_rules("{kept} {expected}")
  }
}

// ## The harm
// These know nothing of how the rules are rewritten. They only ask which files are watched.

table Segment | word: Str {
  a           | "a"
  b           | "b"
  star        | "*"
  any_folders | "**"
}

table Spot | folder: Str {
  a        | "a/"
  b        | "b/"
  c        | "c/"
  a_a      | "a/a/"
  a_b      | "a/b/"
  b_a      | "b/a/"
}

type Color = red | blue

// Few drawn globs name a folder, so folders have cases of their own.
type RuleSketch =
  | include(Spot, Segment?, Segment?)
  | exclude(Spot, Segment?, Segment?)
  | include_glob(Segment, Segment?, Segment?)
  | exclude_glob(Segment, Segment?, Segment?)
  | team(Color)

fn glob_of(segments: [Segment?]) -> Text { segments.filter_map(segment => segment?.word).join("/") }

fn RuleSketch.word(self) -> Text {
  match self {
    :include(spot, first, second) => "+{spot.folder}{glob_of([first, second])}"
    :exclude(spot, first, second) => "-{spot.folder}{glob_of([first, second])}"
    :include_glob(first, second, third) => "+{glob_of([first, second, third])}"
    :exclude_glob(first, second, third) => "-{glob_of([first, second, third])}"
    :team(color) => "@{color.name}"
  }
}

data Sketch {
  rules: List<RuleSketch>,
  owners: List<(Spot, Color)>,
  other_moves: List<(Spot, Spot)>,
  merged: List<Spot>,  // The destinations that no move is promised to find empty.
}

data Trial {
  story: Text,
  before: List<Rule>,
  after: List<Rule>,
  carried: List<CarriedRule>,
  change: Frozen<Change>,
  moves: List<Move>,
  old_owners: Ownership,
  new_owners: Ownership,
}

// Tries every move, both alone and along with the sketch's other moves, and then again with
// renames. Few draws move a folder to the old place of one that it's in, so those are added.
fn Sketch.trials(self) -> List<Trial> {
  rules = @rules.first_items(6).map(rule => rule.word()).join(" ")
  owned = @owners.map(((spot, color)) => "{spot.folder}={color.name}").join(" ")
  var changes = Set<Text>()
  for from in Spot.all {
    for to in Spot.all.filter(spot => spot != from) {
      for count in [0, 2] {
        moved = [(from, to)] + @other_moves.first_items(count)
        changes.add(spell_moves(moved, Spot.all))
        changes.add(spell_moves(moved, @merged.first_items(2)))
      }
    }
  }

  for outer in [Spot.b, :a_a] {
    for inner in [Spot.a, :a_a] {
      changes.add(spell_moves([(:a, outer), (:a_b, inner)], @merged.first_items(2)))
    }
  }

  changes.add("a/b/=>c/ a/b/a/=>a/")
  changes.map(moved => Trial(rules, moved, owned))
}

fn spell_moves(moved: [(Spot, Spot)], merged: [Spot]) -> Text {
  words = moved.map(((from, to)) => {
    "{from.folder}{if merged.has(to) { ">" } else { "=>" }}{to.folder}"
  })

  words.join(" ")
}

fn Trial.new(rules: Str, moved: Str, owned: Str) -> Trial {
  var new_owners = parse_owners(owned)
  old_owners = copy new_owners
  change = apply_moves(moved, edit new_owners)

  // As in the broker, a rule that's given twice moves to the end.
  var before = List<Rule>()
  for rule in parse_rules(rules) {
    watches.add(edit before, rule) catch _ { panic("too many") }
  }

  outcome = carry(before, change)
  Trial {
    story: "rules {rules}, owners {owned}, moves {moved}",
    before,
    after: outcome?.rules else before,
    carried: outcome?.carried else [],
    change: Frozen.of(change),
    moves: change.moves.by_source.values(),
    old_owners,
    new_owners,
  }
}

fn Trial.report(self, wrong: [Text]) -> Text {
  if wrong.is_empty() { "" } else { "{wrong[0]}, with {@story}" }
}

// This is deep enough that any drawn pattern which matches in the folder matches one of them.
fn files_in(folder: Str, depth: Int = 3) -> List<Text> {
  if depth == 0 { return [] }
  ["a", "b", "c"].flat_map(name => files_in("{folder}{name}/", depth - 1) + ["{folder}{name}"])
}

// The files that may have been at either end of a move. None has the name of a folder that moved,
// and every rename is true.
fn Trial.files(self) -> List<Text> {
  @moves
    .flat_map(move => files_in(move.from) + files_in(move.to))
    .filter(file => not @moves.any(move => move.from == "{file}/"))
    .filter(file => @move_of(file) is not none or not @is_promised_gone(file))
}

fn Trial.is_promised_gone(self, file: Str) -> Bool {
  @moves.any(move => @change.moves.is_rename(move) and file.starts_with(move.to))
}

fn Trial.move_of(self, path: Str) -> Move? {
  @moves.filter(move => path.starts_with(move.from)).max_by(move => move.from.size)
}

fn Trial.new_path(self, file: Str) -> Text {
  move = @move_of(file) else return file
  "{move.to}{file[move.from.size..]}"
}

fn Trial.was_watched(self, file: Str) -> Bool {
  watches.covers(@before, file, @old_owners.owners_of(file))
}

// A file may pass to another team, which is announced, so this is judged by the old owners.
test "a file that didn't move is still watched" (sketch: Sketch) {
  for trial in sketch.trials() {
    lost = trial.files().filter(file => {
      trial.move_of(file) is none
        and trial.was_watched(file)
        and not watches.covers(trial.after, file, trial.old_owners.owners_of(file))
    })

    expect trial.report(lost) == ""
  }
}

// Whether one move takes both the file and an INCLUDE that gives it, as when `a/` moves from under
// `INCLUDE a/`.
fn Trial.moves_with_its_watch(self, file: Str) -> Bool {
  move = @move_of(file) else return false
  for rule in reverse @before {
    if rule is :exclude(pattern) and pattern.matches(file) { return false }
    if rule is :include(pattern) and pattern.matches(file) {
      if @move_of(pattern.named_folder()) == move { return true }
    }
  }

  false
}

test "a file that a carried watch gave is still watched after the move" (sketch: Sketch) {
  for trial in sketch.trials() {
    lost = trial.files().filter(file => {
      trial.moves_with_its_watch(file) and not watches.covers(trial.after, trial.new_path(file), [])
    })

    expect trial.report(lost) == ""
  }
}

fn Trial.stays(self, rule: Rule) -> Bool {
  match rule {
    :include(pattern) | :exclude(pattern) => @move_of(pattern.named_folder()) is none
    :team(_) => true
  }
}

// Whether a rule that no move takes gives this file both before and after, as `INCLUDE /` does.
fn Trial.moves_within_a_rule_that_stays(self, file: Str) -> Bool {
  new_path = @new_path(file)
  for rule in reverse @before {
    if rule is :exclude(pattern) {
      if pattern.matches(file) or (@stays(rule) and pattern.matches(new_path)) { return false }
    } else if @stays(rule)
        and watches.covers([rule], file, @old_owners.owners_of(file))
        and watches.covers([rule], new_path, @new_owners.owners_of(new_path)) {
      return true
    }
  }

  false
}

test "a moved file is still watched if a rule that stays gives it in both places" (sketch: Sketch) {
  for trial in sketch.trials() {
    lost = trial.files().filter(file => {
      not trial.is_watched(trial.new_path(file)) and trial.moves_within_a_rule_that_stays(file)
    })

    expect trial.report(lost) == ""
  }
}

// Whether an INCLUDE that a move takes matches this moved file both before and after, as
// `INCLUDE a/` does when `a/` moves away and `a/b/` takes its place.
fn Trial.moves_within_a_rule_that_leaves(self, file: Str) -> Bool {
  if @move_of(file) is none { return false }
  for rule in reverse @before {
    if rule is :exclude(pattern) and pattern.matches(file) { return false }
    if rule is :include(pattern) and not @stays(rule) {
      if pattern.matches(file) and pattern.matches(@new_path(file)) { return true }
    }
  }

  false
}

test "a moved file is still watched if a rule that's carried away gave it in both places" (
  sketch: Sketch,
) {
  for trial in sketch.trials() {
    lost = trial.files().filter(file => {
      not trial.is_watched(trial.new_path(file)) and trial.moves_within_a_rule_that_leaves(file)
    })

    expect trial.report(lost) == ""
  }
}

// Whether the destination of a move is clear of anything else that the developer may be watching.
// If it isn't, an exclusion may have to give way.
fn Trial.lands_in_the_clear(self, move: Move) -> Bool {
  is_shared = @moves.any(other => {
    other != move and (other.to.starts_with(move.to) or move.to.starts_with(other.to))
  })

  if is_shared { return false }
  if @change.moves.is_rename(move) { return true }
  for rule in reverse @before {
    if rule is :exclude(pattern) and files_in(move.to).all(file => pattern.matches(file)) {
      return true
    }

    if rule is :include(pattern) and @move_of(pattern.named_folder()) is not none { continue }
    if files_in(move.to).any(file => watches.covers([rule], file, @old_owners.owners_of(file))) {
      return false
    }
  }

  true
}

// Whether a watch that stays, and gives files in the moved folder, comes after one exclusion and
// before another that matches in the destination. A carried watch may have to pass the second, and
// then the first can't narrow it without hiding those files. A TEAM always counts, and an INCLUDE
// counts in a rename.
fn Trial.has_watch_between_exclusions(self, move: Move) -> Bool {
  first = @before.find_where(rule => rule is :exclude(_)) else return false
  last = @before.find_last_where(rule => {
    rule is :exclude(pattern) and files_in(move.to).any(file => pattern.matches(file))
  }) else return false

  between = @before[first..last].filter(rule => {
    rule is :team(_) or (rule is :include(_) and @stays(rule) and @change.moves.is_rename(move))
  })

  files_in(move.from).any(file => watches.covers(between, file, @old_owners.owners_of(file)))
}

// Whether the rules that no move takes give a moved file, as `INCLUDE lib/` gives all that moves
// there. An exclusion that moves with the file still overrides those before it.
fn Trial.is_given_by_other_rules(self, file: Str) -> Bool {
  var staying = List<Rule>()
  for rule in @before {
    match rule {
      :include(pattern) | :exclude(pattern)
        if @move_of(pattern.named_folder()) is some(move) => if rule is :exclude(_)
            and pattern.matches(file)
            and @move_of(file) == move {
              staying.clear()
            }
      else => staying.push(rule)
    }
  }

  watches.covers(staying, @new_path(file), @new_owners.owners_of(@new_path(file)))
}

fn Trial.is_watched(self, file: Str) -> Bool {
  watches.covers(@after, file, @new_owners.owners_of(file))
}

test "a file that was excluded still is" (sketch: Sketch) {
  for trial in sketch.trials() {
    clear_moves = trial.moves.filter(
      move => trial.lands_in_the_clear(move) and not trial.has_watch_between_exclusions(move)
    )
    leaked = trial.files().filter(file => {
      move = trial.move_of(file) else return false
      clear_moves.has(move)
        and not trial.was_watched(file)
        and trial.is_watched(trial.new_path(file))
        and not trial.is_given_by_other_rules(file)
    })

    expect trial.report(leaked) == ""
  }
}

test "a rename by itself carries every rule that names the folder" (sketch: Sketch) {
  for trial in sketch.trials() {
    [move] = trial.moves else continue
    if not trial.change.moves.is_rename(move) or trial.has_watch_between_exclusions(move) {
      continue
    }

    stuck = trial.before.filter(rule => {
      not trial.stays(rule) and not trial.carried.any(it => it.previous == rule)
    })

    expect trial.report(lines_of(replies.rule_list(stuck))) == ""
  }
}

test "a file that's away from every move is watched just as it was" (sketch: Sketch) {
  for trial in sketch.trials() {
    changed = files_in("").filter(file => {
      not trial.moves.any(move => "{file}/".starts_with(move.from) or file.starts_with(move.to))
        and trial.is_watched(file) != trial.was_watched(file)
    })

    expect trial.report(changed) == ""
  }
}

// A name of these sizes takes some of the drawn patterns just over the limit, and some just up to
// it.
test "every rule can be dropped by its spelling, even after a move to a long path" (
  sketch: Sketch,
  from: Spot,
) {
  rules = sketch.rules.first_items(6).map(rule => rule.word()).join(" ")
  for size in 4_090..=4_096 {
    for rule in after_moves(rules, "{from.folder}>{"x".repeat(size)}/") {
      if rule is :include(pattern) | :exclude(pattern) {
        expect patterns.parse(pattern.spelling()) == pattern
      }
    }
  }
}

test "every new rule is announced, and no watch goes without a word" (sketch: Sketch) {
  for trial in sketch.trials() {
    expect trial.carried.all(rule => trial.after.has(rule.current))
    for rule in trial.after {
      expect trial.before.has(rule) or trial.carried.any(it => it.current == rule)
    }

    for rule in trial.before.filter(rule => rule is not :exclude(_)) {
      expect trial.after.has(rule) or trial.carried.any(it => it.previous == rule)
    }
  }
}

// ## What the developer is told
// These go by the lines that are sent, as a client would.

fn lines_of(listing: Str) -> List<Text> { listing.lines()[1..].map(line => "{line}") }

// The rules that get the wrong number of lines, or a line that isn't what happened to them.
fn Trial.misreported(self) -> List<Text> {
  delivery = Delivery { change: @change, footprint: 0, rules: Frozen.of(@before) }
  lines = lines_of(replies.shown(notices.notice_of(delivery, max_listed: 0)))
  listed = lines_of(replies.rule_list(@after))
  arrivals = lines.filter_map(line => {
    ["CARRIED", kind, _, target] = line.words().list() else return none
    some("{kind} {target}")
  })

  var wrong = List<Text>()
  for index, rule in lines_of(replies.rule_list(@before)) {
    about = lines.filter(line => "{line.cut(' ').1 else ""} ".starts_with("{rule} "))

    // Another rule may have been carried to the same spelling.
    is_gone = not listed.has(rule) or arrivals.has(rule)
    is_right = match about.map(line => line.cut(' ').0) {
      [] | ["LEFT"] => listed.has(rule)
      ["CARRIED"] | ["DROPPED"] => is_gone
      else => false
    }

    if not is_right or about.is_empty() != @stays(@before[index]) { wrong.push(rule) }
  }

  wrong
}

test "each rule that names a moved folder is reported once, and truly" (sketch: Sketch) {
  for trial in sketch.trials() { expect trial.report(trial.misreported()) == "" }
}

test "a rule is reported once even if a copy or another rule is spelled like it" {
  for (rules, moved) in [
    ("-a/b/**/*.md +a/b/ -a/**/*.md", "a/b/>c/"),
    ("+c/*.md -a/b/**/*.md +a/b/ -a/**/*.md", "a/b/>c/"),
    ("+a/b/ -a/b/x/ -a/*/x/", "a/b/>c/ a/b/x/>d/"),
    ("+b/ +a/", "a/>b/"),
    ("+b/a/ -a/", "a/>b/"),
    ("+/ -v1/ -v2/", "v1/>old/ v2/>v1/"),
  ] {
    trial = Trial(rules, moved, "")
    expect trial.report(trial.misreported()) == ""
  }
}

// ## The time that it takes

table Head       | text: Str {
  top            | ""
  source         | "b/"
  destination    | "d/"
  anywhere       | "**/"
  in_source      | "b/**/"
  in_destination | "d/**/"
}

table Filler  | text: Str {
  folder      | "b/"
  star        | "*/"
  any_folders | "**/b/"
}

table Length | count: Size {
  short      | 1
  medium     | 11
  long       | 33
}

fn Length.folders(self) -> Text { "b/".repeat(@count - 1) }

// Patterns that differ only in a number, and that match the same folders in many ways.
data Family { head: Head, filler: Filler, length: Length }

fn Family.words(self, sign: Str) -> Text {
  numbered(24, "{sign}{@head.text}{@filler.text.repeat(@length.count)}#")
}

fn numbered(count: Size, word: Str) -> Text {
  List.filled_by(count, i => "{word.replace("#", "{i}")} ").join("")
}

fn steps_so_far() -> Int { runtime.read(:test_steps) else panic("steps aren't counted") }

// The rules that the broker would refuse are left out.
fn steps_to_carry(offered: Str, moved: Str) -> Int {
  var rules = List<Rule>(), owners = Ownership()
  for rule in parse_rules(offered) {
    watches.add(edit rules, rule) catch _ {}
  }

  change = apply_moves(moved, edit owners)
  started = steps_so_far()
  _ = carry(rules, change)
  steps_so_far() - started
}

// In the ordinary build, this is about a quarter of a second.
const max_steps = 900_000_000

test "no list that's accepted is slow to carry" (
  families: [Family; 3],
  from: Length,
  to: Length,
  watched: Length,
  has_wider_watch: Bool,
  is_rename: Bool,
) {
  set_time_limit(120s)
  rules = (if has_wider_watch { "+d/ " } else { "" })
    + numbered(24, "+b/{watched.folders()}i#*")
    + families[0].words("-")
    + families[1].words("+")
    + families[2].words("-")

  moved = "b/{from.folders()}{if is_rename { "=>" } else { ">" }}d/{to.folders()}"
  expect steps_to_carry(rules, moved) <= max_steps
}

// Each of these is aimed at one of the ways in which rules are compared.
test "the slowest lists that are known are carried within the limit on steps" {
  set_time_limit(120s)
  bs = "b/".repeat(each(11, 40))
  stars = bs.replace("b", "*")
  (rules, moved) = each(
    (
      numbered(24, "+b/i#*")
        + numbered(24, "-**/{stars}#")
        + numbered(24, "+{bs.repeat(3)}#")
        + numbered(24, "-b/**/{bs}#"),
      "b/>d/",
    ),
    (numbered(40, "+b/{bs}i#*") + numbered(60, "-b/**/{bs}e#"), "b/>d/"),
    (numbered(33, "+b/i#/{bs}") + numbered(66, "-d/**/{bs}e#") + "-b*", "b/>d/"),
    (
      numbered(33, "+b/i#/{bs}") + numbered(33, "-d/**/{bs}e#") + numbered(33, "-b*/**/{bs}e#"),
      "b/>d/",
    ),
    (
      "+d/ "
        + numbered(32, "-*/*aaaac#a*/x")
        + numbered(33, "+b/{bs}{"a".repeat(3_900)}#/")
        + numbered(33, "-b/**/{stars}e#"),
      "b/{bs}>d/",
    ),
    (
      numbered(40, "+**/i#") + numbered(30, "-**/{bs}e#") + "-d/ " + numbered(29, "-b/{bs}e#/"),
      "b/>d/{bs}{bs}",
    ),
  )
  expect steps_to_carry(rules, moved) <= max_steps
}
