// Which teams own each part of the repository.
import server/store
import ./census { Census }
import ./moves { Move, Moves }
import ./paths { Folder }

pub const max_owners = 16

pub type Team = Text where 1 <= it.size <= 64 and it.bytes.all(c => is_team_byte(c))

fn is_team_byte(c: u8) -> Bool {
  c.is_letter() or c.is_digit() or c is '-' | '_' | '.' | '/' | '@'
}

// A rule's teams are sorted, with no repeats. A rule with none leaves its folder without owners.
pub type RuleEdit = set(List<Team>) | inherit

// A folder that has passed from one list of teams to another.
pub data Handover { folder: Folder, previous: List<Team>, current: List<Team> }

pub type Ownership { rules: store.Table<Text, List<Team>> = store.Table() }

pub Ownership is store.Tables

pub fn Ownership.new() -> Ownership { Ownership {} }

// `path` is a file or a folder.
pub fn Ownership.owners_of(self, path: Str) -> List<Team> {
  // A rule above the path gives its owners, unless there's a deeper one. With no rule, it has none.
  claim every end in 0..=path.size {
    if ends_folder(path, end) and @rules.get(path[..end]) is some(teams) {
      result == teams or any deeper in end + 1..=path.size {
        ends_folder(path, deeper) and @rules.has(path[..deeper])
      }
    }
  }

  claim result.is_empty()
    or any end in 0..=path.size { ends_folder(path, end) and @rules.has(path[..end]) }

  claim result == @owners(path)

  for end in reverse 0..path.size + 1 {
    if (end == 0 or path[end - 1] == '/') and @rules.get(path[..end]) is some(teams) {
      return teams
    }
  }

  []
}

spec fn ends_folder(path: Str, end: Int) -> Bool { end == 0 or path.get(end - 1) == '/' }

pub spec fn Ownership.owners(self, path: Str) -> [Team] { @owners_by(path, path.size) }

// The teams of the deepest rule whose folder is within the first `end` bytes of the path.
spec fn Ownership.owners_by(self, path: Str, end: Int) -> [Team] {
  if end < 0 or end > path.size { return [] }
  if ends_folder(path, end) and @rules.row(path[..end]) is some(teams) { return teams }
  @owners_by(path, end - 1)
}

// The teams that own the folder or anything in it.
pub fn Ownership.teams_in(self, folder: Folder) -> List<Team> {
  var teams = Set.of(@owners_of(folder))
  for deeper in @rules.all().with_prefix(folder).values() { teams.extend(deeper) }
  teams.keys()
}

// The moves come first, so an edit names its folder by the new path. Returns the handovers, in the
// order of their folders. There has to be a census if there are moves.
pub fn Ownership.apply(
  edit self,
  moves: Moves,
  edits: Map<Folder, RuleEdit>,
  census: Census?,
) -> List<Handover> {
  // **No silent loss.** Every change of owners is announced, for the paths that stay in use.
  claim announces_all(result, moves, census, old self, self)

  // So is a change in the owners of a moved folder itself.
  claim every _, move in moves.by_source {
    every origin in moves.origins_of(move.to) {
      if moves.by_source.has(origin) or (census is some(files) and files.count_before(origin) > 0) {
        is_reported(result, move.to, (old self).owners(origin), @owners(move.to))
      }
    }
  }

  // Each edit takes effect.
  claim @has_applied(edits)

  before = copy self
  @carry_rules(moves)
  @edit_rules(edits)
  boundaries = @boundaries(moves, edits)

  // Outside the folders that moved, the rules differ only at the boundaries, so the owners can't
  // start to differ anywhere else.
  prove every folder: Text {
    is_moved(folder, moves)
      or boundaries.has(folder)
      or @rules.row(folder) == before.rules.row(folder)
  }

  prove every path: Text {
    if not is_moved(path, moves) { is_explained(before, self, boundaries, path, path.size) }
  } by {
    owners_differ_from_a_boundary(before, self, boundaries, path, path.size)
  }

  handovers_in(boundaries, moves, census, before, self)
}

// If a path's owners differ in any way, a handover of a folder around it names all of the previous
// teams, and all of the new ones.
pub spec fn announces_all(
  handovers: [Handover],
  moves: Moves,
  census: Census?,
  before: Ownership,
  after: Ownership,
) -> Bool {
  every path: Text {
    if not is_moved(path, moves)
        and is_in_use(path, moves, census, before, after)
        and before.owners(path) != after.owners(path) {
      handovers.any(it => {
        path.starts_with(it.folder)
          and it.previous == before.owners(path)
          and it.current == after.owners(path)
      })
    }
  }
}

// A path that no move lands on or around is always taken to be in use. Any other is if a file stays
// in each folder around it, or if a team loses it and the broker can't rule out a file there.
spec fn is_in_use(
  path: Str,
  moves: Moves,
  census: Census?,
  before: Ownership,
  after: Ownership,
) -> Bool {
  around = paths.folders_around(path)
  if not around.any(folder => moves.by_destination.has(folder)) { return true }
  files = census else return true
  around.all(folder => files.keeps_a_file(folder))
    or (not files.has_every_file
      and not moves.vacates(path)
      and before.owners(path).any(team => not after.owners(path).has(team)))
}

spec fn is_moved(path: Str, moves: Moves) -> Bool {
  any _, move in moves.by_source { path.starts_with(move.from) }
}

spec fn is_reported(handovers: [Handover], folder: Str, previous: [Team], current: [Team]) -> Bool {
  previous == current
    or handovers.any(
      it => it.folder == folder and it.previous == previous and it.current == current
    )
}

pub spec fn Ownership.has_applied(self, edits: Map<Folder, RuleEdit>) -> Bool {
  every folder, rule_edit in edits {
    match rule_edit {
      :set(teams) => @rules.row(folder) == teams
      :inherit => @rules.row(folder) is none
    }
  }
}

fn Ownership.edit_rules(edit self, edits: Map<Folder, RuleEdit>) {
  claim @has_applied(edits)
  claim every folder: Text {
    (any edited, _ in edits { edited == folder }) or @rules.row(folder) == (old @rules).row(folder)
  }

  for folder, rule_edit in edits {
    match rule_edit {
      :set(teams) => @rules.put(folder, teams)
      :inherit => @rules.remove(folder)
    }
  }
}

// Owners can only start to differ at an edit, at a destination, or at a rule inside one.
fn Ownership.boundaries(self, moves: Moves, edits: Map<Folder, RuleEdit>) -> Set<Text> {
  claim every folder, _ in edits { result.has(folder) }
  claim every _, move in moves.by_source { result.has(move.to) }
  claim every folder: Text {
    if @rules.row(folder) is not none and is_arrival(folder, moves) { result.has(folder) }
  }

  var boundaries = Set<Text>()
  for folder, _ in edits { boundaries.add(folder) }
  for _, move in moves.by_source {
    boundaries.add(move.to)
    boundaries.extend(@rules.all().with_prefix(move.to).keys())
  }

  boundaries
}

spec fn is_arrival(path: Str, moves: Moves) -> Bool {
  any _, move in moves.by_source { path.starts_with(move.to) }
}

fn handovers_in(
  folders: Set<Text>,
  moves: Moves,
  census: Census?,
  before: Ownership,
  after: Ownership,
) -> List<Handover> {
  claim every folder in folders {
    every origin in before.old_paths_of(folder, after.owners(folder), moves, census) {
      is_reported(result, folder, before.owners(origin), after.owners(folder))
    }
  }

  var handovers = List<Handover>()
  sorted = folders.keys().sorted()
  for done, folder in sorted {
    invariant every earlier in sorted[..done] {
      every origin in before.old_paths_of(earlier, after.owners(earlier), moves, census) {
        is_reported(handovers, earlier, before.owners(origin), after.owners(earlier))
      }
    }

    handovers.append(handovers_at(folder, moves, census, before, after))
  }

  handovers
}

// A rule goes with its folder, as an OWNERS file would, and replaces any rule that it lands on. It
// stays if its new path would be too long, since no file can be there and no INHERIT could name it.
fn Ownership.carry_rules(edit self, moves: Moves) {
  // A rule only leaves a folder that moved, and only arrives in a destination.
  claim every folder: Text {
    @rules.row(folder) == (old @rules).row(folder)
      or is_moved(folder, moves)
      or (is_arrival(folder, moves) and @rules.row(folder) is not none)
  }

  var carried = List<(Text, List<Team>)>()
  spec original = @rules
  for move in moves.in_order() {
    invariant every key: Text { @rules.row(key) == original.row(key) or is_moved(key, moves) }
    invariant every (key, _) in carried { is_arrival(key, moves) }

    for (folder, teams) in @rules.all().with_prefix(move.from).to_list() {
      invariant every key: Text { @rules.row(key) == original.row(key) or is_moved(key, moves) }
      invariant every (key, _) in carried { is_arrival(key, moves) }

      destination = move.destination_of(folder)
      if moves.that_takes(folder) != move or paths.is_too_long(destination) { continue }
      @rules.remove(folder)
      carried.push((destination, teams))
    }
  }

  for (folder, teams) in take carried {
    invariant every key: Text {
      @rules.row(key) == original.row(key)
        or is_moved(key, moves)
        or (is_arrival(key, moves) and @rules.row(key) is not none)
    }

    @rules.put(folder, teams)
  }
}

fn handovers_at(
  folder: Folder,
  moves: Moves,
  census: Census?,
  before: Ownership,
  after: Ownership,
) -> List<Handover> {
  claim every origin in before.old_paths_of(folder, after.owners(folder), moves, census) {
    is_reported(result, folder, before.owners(origin), after.owners(folder))
  }

  current = after.owners_of(folder)
  var handovers = List<Handover>()
  for origin in before.old_paths_of(folder, current, moves, census) {
    previous = before.owners_of(origin)
    if previous != current {
      handovers.push_unique(Handover { folder, previous, current })
    }
  }

  handovers
}

// Where a folder's previous owners are found. One that moved goes by its old path, and by the new
// one too if it lands on something. `self` is from before the change, and `current` from after it.
fn Ownership.old_paths_of(
  self,
  folder: Str,
  current: [Team],
  moves: Moves,
  census: Census?,
) -> List<Text> {
  origins = moves.origins_of(folder)
  nearest = origins.first() else return [folder]
  files = census else panic("a move takes a census")

  // If one move lands inside another's destination, either might have brought the folder.
  var old_paths = origins.filter(origin => {
    moves.by_source.has(origin) or @rules.has(origin) or files.count_before(origin) > 0
  })

  if old_paths.is_empty() { old_paths.push(nearest) }
  if @is_occupied(folder, current, moves, files) { old_paths.push(folder) }
  old_paths
}

// Whether a folder that moves here meets something that stays, and whose owners have to be told.
fn Ownership.is_occupied(self, folder: Str, current: [Team], moves: Moves, census: Census) -> Bool {
  if @rules.has(folder) and not is_rule_carried(folder, moves) { return true }
  if census.keeps_a_file(folder) { return true }

  // A plain move may be a merge with files that aren't known, and no team may lose those in
  // silence.
  not census.has_every_file
    and not moves.vacates(folder)
    and @owners_of(folder).any(team => not current.has(team))
}

fn is_rule_carried(folder: Str, moves: Moves) -> Bool {
  moves.that_takes(folder) is some(move) and not paths.is_too_long(move.destination_of(folder))
}

// ## Why looking at the boundaries is enough

// Whether the first `end` bytes of the path give it the same owners as before, or else the same
// previous and new owners as a boundary around it.
spec fn is_explained(
  before: Ownership,
  after: Ownership,
  boundaries: Set<Text>,
  path: Str,
  end: Int,
) -> Bool {
  before.owners_by(path, end) == after.owners_by(path, end) or any folder in boundaries {
    path.starts_with(folder)
      and before.owners(folder) == before.owners_by(path, end)
      and after.owners(folder) == after.owners_by(path, end)
  }
}

proof fn owners_differ_from_a_boundary(
  before: Ownership,
  after: Ownership,
  boundaries: Set<Text>,
  path: Str,
  end: Int,
) {
  require -1 <= end <= path.size
  require every at in 0..=path.size {
    if ends_folder(path, at) {
      boundaries.has(path[..at]) or after.rules.row(path[..at]) == before.rules.row(path[..at])
    }
  }

  claim is_explained(before, after, boundaries, path, end)
  decreases end + 1

  if end < 0 { return }
  owners_differ_from_a_boundary(before, after, boundaries, path, end - 1)
  if ends_folder(path, end) and boundaries.has(path[..end]) {
    the_rest_is_ignored(before, path, path[..end], end)
    the_rest_is_ignored(after, path, path[..end], end)
  }
}

proof fn the_rest_is_ignored(ownership: Ownership, path: Str, folder: Str, end: Int) {
  require path.starts_with(folder) and -1 <= end <= folder.size
  claim ownership.owners_by(path, end) == ownership.owners_by(folder, end)
  decreases end + 1

  if end < 0 { return }
  the_rest_is_ignored(ownership, path, folder, end - 1)
}
