// Draws small repositories and changes with DETECT, and publishes them. The model is written from
// README.md's words. It looks at every file and folder, and calls none of the broker's code.
import ./changes { Change }
import ./feeding
import ./protocol
import ./state { State }
import ./watches

// "ab/" starts like "a/" and ends like "b/", and "a0/" is the very next name after all of "a/".
table Spot | folder: Str {
  a        | "a/"
  b        | "b/"
  a_a      | "a/a/"
  a_b      | "a/b/"
  b_a      | "b/a/"
  a_b_a    | "a/b/a/"
  ab       | "ab/"
  a0       | "a0/"
  top      | ""
}

type FileName = x | y | z
data File { spot: Spot, name: FileName }

fn File.path(self) -> Text { "{@spot.folder}{@name.name}" }

fn Spot.word(self) -> Str {
  if self is :top { "/" } else { @folder }
}

type Line =
  | add(File)
  | touch(File)
  | have(File)
  | delete(File)
  | move(File, File)
  | move_files(Spot, Spot)
  | delete_files(Spot)
  | move_folder(Spot, Spot)

fn Line.texts(self, files: [Text]) -> List<Text> {
  match self {
    :add(file) => ["ADD {file.path()}"]
    :touch(file) => ["EDIT {file.path()}"]
    :have(file) => ["HAVE {file.path()}"]
    :delete(file) => ["DELETE {file.path()}"]
    :move(from, to) => ["MOVE {from.path()} {to.path()}"]
    :move_files(from, to) =>
      inside(files, from.folder).map(file => "MOVE {file} {to.folder}{file[from.folder.size..]}")
    :delete_files(spot) => inside(files, spot.folder).map(file => "DELETE {file}")
    :move_folder(from, to) => ["MOVE {from.word()} {to.word()}"]
  }
}

type Color = red | blue

type RuleSketch =
  | include(Spot)
  | include_some(Spot)
  | exclude(Spot)
  | exclude_some(Spot)
  | team(Color)

fn RuleSketch.text(self) -> Text {
  match self {
    :include(spot) => "INCLUDE {spot.word()}"
    :include_some(spot) => "INCLUDE {spot.folder}**/x"
    :exclude(spot) => "EXCLUDE {spot.word()}"
    :exclude_some(spot) => "EXCLUDE {spot.folder}**/y"
    :team(color) => "TEAM {color.name}"
  }
}

pub type Sketch {
  files: [File?; 8],
  owners: [(Spot, Color)?; 3],
  rules: [RuleSketch?; 4],
  lines: [Line?; 4],
}

// `lines` is change 2, and `known` is the files that change 1 loaded. The rules are ann's.
pub data Trial { known: List<Text>, lines: List<Text>, before: State, after: State }

// Along with the sketch's lines, this tries every move of a folder's files, and of just a folder.
pub fn Sketch.try_all(self, check: fn(Trial)) {
  known = Set.of(@files.filter_map(file => file?.path())).keys()
  owners = @owners.filter_map(it => it).map(((spot, team)) => "OWNERS {spot.word()} {team.name}")
  var before = State()
  loading = known.map(file => "HAVE {file}") + feeding.without_refused(owners, ["repeat"])
  feeding.publish(edit before, loading)
  for sketch in @rules.filter_map(it => it) {
    :add_rule(rule) = protocol.parse_request(sketch.text()) else panic("not a rule")
    before.edit_rules("ann", rules => watches.add(edit rules, rule))
  }

  drawn = @lines.filter_map(it => it).flat_map(line => line.texts(known))
  for from in Spot.all {
    for to in Spot.all {
      for last in [Line.move_files(from, to), Line.move_folder(from, to)] {
        offered = drawn + ["DETECT"] + last.texts(known)
        lines = feeding.without_refused(offered, ["repeat", "folder"])  // The top can't move.
        var after = copy before
        feeding.publish(edit after, lines)
        check(Trial { known, lines, before: copy before, after })
      }
    }
  }
}

pub fn Trial.change(self) -> Frozen<Change> { @after.change(2) else panic("the change is gone") }

// ## The model

pub fn inside(files: [Text], folder: Str) -> List<Text> {
  files.filter(file => file.starts_with(folder))
}

// Outer folders come first.
pub fn folders_of(files: [Text]) -> List<Text> {
  var folders = Set<Text>()
  for file in files {
    for end in 0..file.size {
      if end == 0 or file[end - 1] == '/' { folders.add(file[..end]) }
    }
  }

  folders.keys().sorted()
}

fn Trial.paths_after(self, verbs: [Str]) -> List<Text> {
  @lines.filter_map(line => {
    [verb, path] = line.words().list() else return none
    if verbs.has(verb) { some("{path}") } else { none }
  })
}

fn Trial.moves(self) -> List<(Text, Text)> {
  @lines.filter_map(line => {
    ["MOVE", from, to] = line.words().list() else return none
    some(("{from}", "{to}"))
  })
}

fn Trial.file_moves(self) -> List<(Text, Text)> { @moves().filter(it => not it.0.ends_with("/")) }

pub fn Trial.given_moves(self) -> List<(Text, Text)> { @moves().filter(it => it.0.ends_with("/")) }

pub fn Trial.old_files(self) -> List<Text> {
  named = @paths_after(["EDIT", "HAVE", "DELETE"]) + @file_moves().map(it => it.0)
  Set.of(@known + named).keys()
}

pub fn Trial.staying_files(self) -> List<Text> {
  gone = @paths_after(["DELETE"]) + @file_moves().map(it => it.0)
  @old_files().filter(file => not gone.has(file))
}

pub fn Trial.new_files(self) -> List<Text> {
  Set.of(@staying_files() + @paths_after(["ADD"]) + @file_moves().map(it => it.1)).keys()
}

pub fn new_path(moves: [(Text, Text)], path: Str) -> Text {
  (from, to) = moves.filter(it => path.starts_with(it.0)).max_by(it => it.0.size) else return path
  "{to}{path[from.size..]}"
}

pub fn Trial.found_moves(self) -> List<(Text, Text)> {
  (old_files, staying, new_files) = (@old_files(), @staying_files(), @new_files())
  (moved, given) = (@file_moves(), @given_moves())
  var found = List<(Text, Text)>()
  for from in folders_of(old_files) {
    for to in folders_of(new_files) {
      count = moved.count(it => it.0.strip_prefix(from) is some(rest) and it.1 == "{to}{rest}")
      is_renamed = from != ""
        and to != ""
        and inside(new_files, from).is_empty()
        and inside(staying, to).is_empty()
        and count > inside(old_files, from).size / 2
        and count > moved.count(it => it.1.starts_with(to)) / 2
        and not given.any(it => it.0 == from or it.1 == to)
        and new_path(given + found, from) != to
      if is_renamed { found.push((from, to)) }
    }
  }

  found
}
