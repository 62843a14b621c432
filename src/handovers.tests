import ./drafts { Draft }
import ./inventory { Inventory }
import ./ownership { Spot, moving, owned, set_rule }
import ./repositories { folders_of, inside, new_path }

// Applies a change in which these files leave their paths if their folders move, and otherwise
// stay. Those that are `left` stay in any case.
fn Ownership.apply_to(
  edit self,
  files: [Text],
  moves: Moves,
  edits: Map<Folder, RuleEdit>,
  has_detect: Bool = false,
  left: [Text] = [],
  added: [Text] = [],
) -> List<Handover> {
  var draft = Draft(1, "label")
  if has_detect { draft.add_detect() }
  for file in files {
    if moves.that_takes(file) is none {
      draft.add_existing_file(file)
    } else {
      draft.add_file(:deleted(file))
    }
  }

  for file in left { draft.add_existing_file(file) }
  for file in added { draft.add_file(:added(file)) }
  known = Inventory()
  before = copy self
  @apply(moves, edits)
  Transition { before, after: self, moves, edits, census: Census(known, draft) }.handovers()
}

fn handover(folder: Str, previous: Str, current: Str) -> Handover {
  Handover { folder, previous: [previous], current: [current] }
}

test "a folder takes its own rules along, and inherits from its new parent" {
  var owners = owned([("a/", "red"), ("a/x/deep/", "green"), ("b/", "blue")])
  handovers = owners.apply_to([], moving([("a/x/", "b/x/")]), Map())
  expect owners.rules.all().keys() == ["a/", "b/", "b/x/deep/"]
  expect handovers == [handover("b/x/", "red", "blue"), handover("b/x/deep/", "blue", "green")]
}

test "a rename inside one team's folder is no handover" {
  var owners = owned([("a/", "red")])
  expect owners.apply_to([], moving([("a/x/", "a/y/")]), Map()) == []
}

test "a folder that leaves a moving one isn't handed over at the outer one's destination" {
  var owners = owned([("", "root"), ("a/x/", "green"), ("d/", "blue")])
  handovers = owners.apply_to([], moving([("a/", "b/"), ("a/x/", "c/"), ("d/", "b/x/")]), Map())
  expect handovers == [handover("b/x/", "root", "blue"), handover("c/", "root", "green")]
}

// Some share their first team or their last, or have just as many.
table Teams      | names: Str {
  nobody         | ""
  blue           | "blue"
  red            | "red"
  blue_green     | "blue green"
  blue_red       | "blue red"
  blue_green_red | "blue green red"
}

fn Teams.list(self) -> List<Team> {
  @names.words().map(name => Team.of(name) else panic("not a team"))
}

// This is about the harm, and knows nothing of how handovers are found.
test "no file changes owners without a handover that names both" (
  rules: List<(Spot, Teams)>,
  moved: List<(Spot, Spot)>,
  edited: List<(Spot, Teams?)>,
) {
  var owners = owned([("", "root")]), moves = Moves {}, edits = Map<Folder, RuleEdit>()
  for (spot, teams) in rules { set_rule(edit owners, spot.folder(), teams.list()) }
  for (from, to) in moved.first_items(3) {
    moves.add(Move { from: from.folder(), to: to.folder() }) catch _ {}
  }

  for (spot, teams) in edited.first_items(2) {
    edits[spot.folder()] = if teams is some(named) { :set(named.list()) } else { :inherit }
  }

  names = ["", "a/", "b/"]
  files = Set.of(names.flat_map(x => names.flat_map(y => names.map(z => "{x}{y}{z}file")))).keys()
  before = copy owners
  handovers = owners.apply_to(files, moves, edits)
  expect handovers.all(
    it => it.previous != it.current and it.current == owners.owners_of(it.folder)
  )

  for file in files {
    destination = moves.that_takes(file)?.destination_of(file) else file
    (previous, current) = (before.owners_of(file), owners.owners_of(destination))
    expect previous == current or handovers.any(it => {
      destination.starts_with(it.folder) and it.previous == previous and it.current == current
    })
  }
}

test "a rule that's too long to follow its folder isn't replaced in silence" {
  var owners = owned([("a/x/", "red"), ("b/", "blue")])
  moves = moving([("a/", "{"x".repeat(4_096)}/"), ("b/", "a/x/")])
  expect owners.apply_to([], moves, Map()).has(handover("a/x/", "red", "blue"))
}

// ## Repositories in which only some folders have files

data Sketch {
  rules: [(Spot, Teams)?; 6],
  files: [Spot?; 5],
  left: [Spot?; 2],
  added: [Spot?; 2],
  moves: [(Spot, Spot, Bool)?; 3],
  edits: [(Spot, Teams?)?; 2],
  has_detect: Bool,
}

data Trial {
  files: List<Text>,
  left: List<Text>,  // These are more files, which stay where they are even if their folders move.
  added: List<Text>,
  moves: List<(Text, Text)>,
  renamed_to: List<Text>,
  edited: List<Text>,
  inherited: List<Text>,
  has_detect: Bool,
  before: Ownership,
  after: Ownership,
  handovers: List<Handover>,
}

// Each of the moves lands under `root`.
fn Sketch.run(self, root: Str = "") -> Trial {
  var before = owned([("", "root")]), moves = Moves {}, edits = Map<Folder, RuleEdit>()
  for (spot, teams) in @rules.filter_map(it => it) {
    set_rule(edit before, spot.folder(), teams.list())
  }

  for (from, to, is_rename) in @moves.filter_map(it => it) {
    moves.add(Move { from: from.folder(), to: "{root}{to.folder()}" }, is_rename) catch _ {}
  }

  for (spot, teams) in @edits.filter_map(it => it) {
    edits[spot.folder()] = if teams is some(named) { :set(named.list()) } else { :inherit }
  }

  files = files_at(@files, "file")
  (left, added) = (files_at(@left, "left"), files_at(@added, "added"))
  var after = copy before
  handovers = after.apply_to(files, moves, edits, @has_detect, left, added)
  Trial {
    files,
    left,
    added,
    moves: moves.in_order().map(it => ("{it.from}", "{it.to}")),
    renamed_to: moves.in_order().filter(it => moves.is_rename(it)).map(it => "{it.to}"),
    edited: edits.keys().map(it => "{it}"),
    inherited: edits.keys().filter(it => edits.get(it) is some(:inherit)).map(it => "{it}"),
    has_detect: @has_detect,
    before,
    after,
    handovers,
  }
}

fn files_at(spots: [Spot?], name: Str) -> List<Text> {
  Set.of(spots.filter_map(it => it).map(spot => "{spot.folder()}{name}")).keys()
}

// The old paths at which there really was a folder.
fn Trial.real_folders(self) -> List<Text> {
  folders_of(@files + @left) + @before.rules.all().keys() + @moves.map(it => it.0)
}

fn Trial.keeps_a_file(self, folder: Str) -> Bool {
  not inside(@files.filter(file => @stays(file)) + @left, folder).is_empty()
}

fn Trial.was_already_there(self, folder: Str) -> Bool {
  (@before.rules.has(folder) and @stays(folder)) or @keeps_a_file(folder)
}

fn Trial.is_in_a_destination(self, path: Str) -> Bool { @moves.any(it => path.starts_with(it.1)) }

fn Trial.stays(self, path: Str) -> Bool { new_path(@moves, path) == path }

fn Trial.may_have_unknown_files(self, folder: Str) -> Bool {
  not @has_detect and @stays(folder) and not @renamed_to.any(to => folder.starts_with(to))
}

fn Trial.is_lost(self, path: Str) -> Bool {
  not Set.of(@after.owners_of(new_path(@moves, path))).has_all(Set.of(@before.owners_of(path)))
}

fn Trial.is_told(self, path: Str) -> Bool { @is_told_at(path, new_path(@moves, path)) }

fn Trial.is_told_at(self, path: Str, destination: Str) -> Bool {
  (previous, current) = (@before.owners_of(path), @after.owners_of(destination))
  previous == current or @handovers.any(it => {
    destination.starts_with(it.folder) and it.previous == previous and it.current == current
  })
}

// The folders that may be anywhere in a drawn repository.
fn all_folders() -> List<Text> {
  names = ["", "a/", "b/"]
  Set.of(names.flat_map(x => names.flat_map(y => names.map(z => "{x}{y}{z}")))).keys()
}

// ## The harm
// These know nothing of how handovers are found.

test "no team loses a folder that has a file or a rule, or may have, without being told" (
  sketch: Sketch,
) {
  trial = sketch.run()
  for path in trial.files + folders_of(trial.files) + trial.before.rules.all().keys() {
    is_left_empty = trial.stays(path)
      and not trial.before.rules.has(path)
      and not inside(trial.files, path).any(file => trial.stays(file))
    expect is_left_empty or trial.is_told(path)
  }

  for folder in all_folders() {
    if trial.may_have_unknown_files(folder) and trial.is_lost(folder) {
      expect trial.is_told(folder)
    }
  }
}

test "no file that's left behind changes owners without a handover that names both" (
  sketch: Sketch,
) {
  trial = sketch.run()
  for file in trial.left { expect trial.is_told_at(file, file) }
}

test "renames to new names give no handover, unless a real folder's owners change" (
  sketch: Sketch,
) {
  var renames = sketch.moves
  for edit move in renames { move = move.map(it => (it.0, it.1, true)) }
  trial = Sketch { ..sketch, moves: renames, edits: [none; 2] }.run(root: each("new/", "a/new/"))
  for Handover { folder, previous, current } in trial.handovers {
    is_still_there = not inside(trial.left + trial.added, folder).is_empty()
    expect previous != current and trial.real_folders().any(old_path => {
      (new_path(trial.moves, old_path) == folder or (old_path == folder and is_still_there))
        and trial.before.owners_of(old_path) == previous
    })
  }
}

test "a folder that stays is only handed over from those who had it, or one that moved there" (
  sketch: Sketch,
) {
  trial = sketch.run()
  for Handover { folder, previous, .. } in trial.handovers {
    if not trial.was_already_there(folder) { continue }
    merged = trial.real_folders().filter(old_path => new_path(trial.moves, old_path) == folder)
    expect (merged + [folder]).any(old_path => trial.before.owners_of(old_path) == previous)
  }
}

// A feeder that mirrors an owners file sends these lines.
test "saying what renames to new names do to the rules anyway alters no handover" (sketch: Sketch) {
  trial = Sketch { ..sketch, edits: [none; 2] }.run(root: "new/")
  var edits = Map<Folder, RuleEdit>()
  for folder in trial.before.rules.all().keys().filter(it => not trial.stays(it)) {
    destination = new_path(trial.moves, folder)
    edits[folder] = :inherit
    edits[destination] = :set(trial.after.owners_of(destination))
  }

  var plain = copy trial.before, restated = copy trial.before
  moves = moving(trial.moves.map(it => (it.0[..], it.1[..])))
  expect restated.apply_to(trial.files, moves, edits, true, trial.left, trial.added)
    == plain.apply_to(trial.files, moves, Map(), true, trial.left, trial.added)
}

// ## The model

// This is written from the words of README.md and NOTES.md. Only the owners come from the broker.
fn Trial.model_handovers(self) -> Set<Handover> {
  ruled = @before.rules.all().keys()
  real = @real_folders()
  landed = @after.rules.all().keys().filter(folder => @is_in_a_destination(folder))
  var handovers = Set<Handover>()
  for folder in @edited + @moves.map(it => it.1) + landed {
    is_gone = not @stays(folder)
      and not @is_in_a_destination(folder)
      and inside(@left + @added, folder).is_empty()
    if is_gone and @inherited.has(folder) { continue }

    possible = @moves
      .sorted_by(it => -it.1.size)
      .filter_map(((from, to)) => folder.strip_prefix(to).map(rest => "{from}{rest}"))
      .filter(old_path => new_path(@moves, old_path) == folder)
    var old_paths = possible.filter(old_path => real.has(old_path))
    if old_paths.is_empty() and not @was_already_there(folder) {
      old_paths.extend(possible.first_items(1))
    }

    is_taken = possible.is_empty()
      or @was_already_there(folder)
      or (@may_have_unknown_files(folder) and @is_lost(folder))
    if is_taken { old_paths.push(folder) }

    for old_path in old_paths { handovers.add(@handover(old_path, folder)) }
  }

  for folder in @moves.map(it => it.0) + ruled.filter(it => not @stays(it)) {
    is_refilled = not @is_in_a_destination(folder) and not inside(@added, folder).is_empty()
    if @keeps_a_file(folder) or is_refilled { handovers.add(@handover(folder, folder)) }
  }

  handovers.retain(it => it.previous != it.current)
  handovers
}

fn Trial.handover(self, old_path: Str, folder: Str) -> Handover {
  Handover { folder, previous: @before.owners_of(old_path), current: @after.owners_of(folder) }
}

test "the handovers are those of the model, once each and in order" (sketch: Sketch) {
  trial = sketch.run()
  expected = trial.model_handovers()
  expect Set.of(trial.handovers) == expected and trial.handovers.size == expected.size
  expect trial.handovers.map(it => it.folder).is_sorted()
}
