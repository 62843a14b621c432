import ./changes { Draft }
import ./inventory { Inventory }

fn owned(rules: [(Str, Str)]) -> Ownership {
  var owners = Ownership()
  for (folder, team) in rules { owners.rules.put(folder, [team]) }
  owners
}

fn moving(pairs: [(Str, Str)]) -> Moves {
  var moves = Moves {}
  for (from, to) in pairs { moves.add(Move { from, to }) }
  moves
}

// Applies a change in which these files leave their paths if their folders move, and otherwise
// stay.
fn Ownership.apply_to(
  edit self,
  files: [Text],
  moves: Moves,
  edits: Map<Folder, RuleEdit>,
) -> List<Handover> {
  var draft = Draft(1, "label")
  for file in files {
    if moves.that_takes(file) is none {
      draft.add_existing_file(file)
    } else {
      draft.add_file(:deleted(file))
    }
  }

  known = Inventory()
  @apply(moves, edits, Census(known, draft))
}

fn handover(folder: Str, previous: Str, current: Str) -> Handover {
  Handover { folder, previous: [previous], current: [current] }
}

test "a folder takes its own rules along, and inherits from its new parent" {
  var owners = owned([("a/", "red"), ("a/x/deep/", "green"), ("b/", "blue")])
  handovers = owners.apply_to([], moving([("a/x/", "b/x/")]), Map())
  expect owners.rules.all().keys() == ["a/", "b/", "b/x/deep/"]
  expect handovers == [handover("b/x/", "red", "blue"), handover("b/x/deep/", "blue", "green")]
}

test "a rename inside one team's folder is no handover" {
  var owners = owned([("a/", "red")])
  expect owners.apply_to([], moving([("a/x/", "a/y/")]), Map()) == []
}

test "a folder that leaves a moving one isn't handed over at the outer one's destination" {
  var owners = owned([("", "root"), ("a/x/", "green"), ("d/", "blue")])
  handovers = owners.apply_to([], moving([("a/", "b/"), ("a/x/", "c/"), ("d/", "b/x/")]), Map())
  expect handovers == [handover("b/x/", "root", "blue"), handover("c/", "root", "green")]
}

test "folders can swap, and one can leave another that's moving" {
  var owners = owned([("a/", "red"), ("a/x/", "green"), ("b/", "blue")])
  _ = owners.apply_to([], moving([("a/", "b/"), ("b/", "a/"), ("a/x/", "c/")]), Map())
  expect owners.rules.all().to_list() == [("a/", ["blue"]), ("b/", ["red"]), ("c/", ["green"])]
}

type Name = a | b

// Some share their first team or their last, or have just as many.
table Teams      | names: Str {
  nobody         | ""
  blue           | "blue"
  red            | "red"
  blue_green     | "blue green"
  blue_red       | "blue red"
  blue_green_red | "blue green red"
}

fn Teams.list(self) -> List<Team> {
  @names.words().map(name => Team.of(name) else panic("not a team"))
}

data Spot { first: Name, second: Name?, third: Name? }

fn Spot.folder(self) -> Folder {
  [some(@first), @second, @third].filter_map(name => name).map(name => "{name.name}/").join("")
}

// This is about the harm, and knows nothing of how handovers are found.
test "no file changes owners without a handover that names both" (
  rules: List<(Spot, Teams)>,
  moved: List<(Spot, Spot)>,
  edited: List<(Spot, Teams?)>,
) {
  var owners = owned([("", "root")]), moves = Moves {}, edits = Map<Folder, RuleEdit>()
  for (spot, teams) in rules { owners.rules.put(spot.folder(), teams.list()) }
  for (from, to) in moved.first_items(3) {
    moves.add(Move { from: from.folder(), to: to.folder() }) catch _ {}
  }

  for (spot, teams) in edited.first_items(2) {
    edits[spot.folder()] = if teams is some(named) { :set(named.list()) } else { :inherit }
  }

  names = ["", "a/", "b/"]
  files = Set.of(names.flat_map(x => names.flat_map(y => names.map(z => "{x}{y}{z}file")))).keys()
  before = copy owners
  handovers = owners.apply_to(files, moves, edits)
  expect handovers.all(
    it => it.previous != it.current and it.current == owners.owners_of(it.folder)
  )

  for file in files {
    new_path = moves.that_takes(file)?.destination_of(file) else file
    (previous, current) = (before.owners_of(file), owners.owners_of(new_path))
    expect previous == current or handovers.any(it => {
      new_path.starts_with(it.folder) and it.previous == previous and it.current == current
    })
  }
}

test "a move to a long path loses no rule, and leaves each one where INHERIT can name it" (
  spots: List<Spot>,
  from: Spot,
) {
  for size in 4_090..=4_096 {
    var owners = Ownership()
    for spot in spots { owners.rules.put(spot.folder(), ["red"]) }
    count = owners.rules.size()
    _ = owners.apply_to([], moving([(from.folder(), "{"x".repeat(size)}/")]), Map())
    expect owners.rules.size() == count
    expect owners.rules.all().keys().all(folder => paths.parse_folder(folder) is not none)
  }
}
