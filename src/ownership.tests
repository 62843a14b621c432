import ./moves { Move }

pub fn set_rule(edit owners: Ownership, folder: Str, teams: [Team]) {
  owners.rules.put(folder, teams)
}

pub fn owned(rules: [(Str, Str)]) -> Ownership {
  var owners = Ownership()
  for (folder, team) in rules { set_rule(edit owners, folder, [team]) }
  owners
}

pub fn moving(pairs: [(Str, Str)]) -> Moves {
  var moves = Moves {}
  for (from, to) in pairs { moves.add(Move { from, to }) }
  moves
}

pub type Name = a | b

pub data Spot { first: Name, second: Name?, third: Name? }

pub fn Spot.folder(self) -> Folder {
  [some(@first), @second, @third].filter_map(name => name).map(name => "{name.name}/").join("")
}

test "folders can swap, and one can leave another that's moving" {
  var owners = owned([("a/", "red"), ("a/x/", "green"), ("b/", "blue")])
  owners.apply(moving([("a/", "b/"), ("b/", "a/"), ("a/x/", "c/")]), Map())
  expect owners.rules.all().to_list() == [("a/", ["blue"]), ("b/", ["red"]), ("c/", ["green"])]
}

test "a move to a long path loses no rule, and leaves each one where INHERIT can name it" (
  spots: List<Spot>,
  from: Spot,
) {
  for size in 4_090..=4_096 {
    var owners = Ownership()
    for spot in spots { set_rule(edit owners, spot.folder(), ["red"]) }
    count = owners.rules.size()
    owners.apply(moving([(from.folder(), "{"x".repeat(size)}/")]), Map())
    expect owners.rules.size() == count
    expect owners.rules.all().keys().all(folder => paths.parse_folder(folder) is not none)
  }
}
