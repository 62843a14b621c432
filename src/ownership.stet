// Which teams own each part of the repository.
import server/store
import ./census { Census }
import ./moves { Move, Moves }
import ./paths { Folder }

pub const max_owners = 16

pub type Team = Text where 1 <= it.size <= 64 and it.bytes.all(c => is_team_byte(c))

fn is_team_byte(c: u8) -> Bool {
  c.is_letter() or c.is_digit() or c is '-' | '_' | '.' | '/' | '@'
}

// A rule's teams are sorted, with no repeats. A rule with none leaves its folder without owners.
pub type RuleEdit = set(List<Team>) | inherit

// A folder that has passed from one list of teams to another.
pub data Handover { folder: Folder, previous: List<Team>, current: List<Team> }

pub type Ownership { rules: store.Table<Text, List<Team>> = store.Table() }

pub Ownership is store.Tables

pub fn Ownership.new() -> Ownership { Ownership {} }

// `path` is a file or a folder.
pub fn Ownership.owners_of(self, path: Str) -> List<Team> {
  // A rule above the path gives its owners, unless there's a deeper one. With no rule, it has none.
  claim every end in 0..=path.size {
    if ends_folder(path, end) and @rules.get(path[..end]) is some(teams) {
      result == teams or any deeper in end + 1..=path.size {
        ends_folder(path, deeper) and @rules.has(path[..deeper])
      }
    }
  }

  claim result.is_empty()
    or any end in 0..=path.size { ends_folder(path, end) and @rules.has(path[..end]) }

  claim result == @owners(path)

  for end in reverse 0..path.size + 1 {
    if (end == 0 or path[end - 1] == '/') and @rules.get(path[..end]) is some(teams) {
      return teams
    }
  }

  []
}

spec fn ends_folder(path: Str, end: Int) -> Bool { end == 0 or path.get(end - 1) == '/' }

pub spec fn Ownership.owners(self, path: Str) -> [Team] { @owners_by(path, path.size) }

// The teams of the deepest rule whose folder is within the first `end` bytes of the path.
spec fn Ownership.owners_by(self, path: Str, end: Int) -> [Team] {
  if end < 0 or end > path.size { return [] }
  if ends_folder(path, end) and @rules.row(path[..end]) is some(teams) { return teams }
  @owners_by(path, end - 1)
}

// The teams that own the folder or anything in it.
pub fn Ownership.teams_in(self, folder: Folder) -> List<Team> {
  var teams = Set.of(@owners_of(folder))
  for deeper in @rules.all().with_prefix(folder).values() { teams.extend(deeper) }
  teams.keys()
}

// The moves come first, so an edit names its folder by the new path. Returns the handovers, in the
// order of their folders. There has to be a census if there are moves.
pub fn Ownership.apply(
  edit self,
  moves: Moves,
  edits: Map<Folder, RuleEdit>,
  census: Census?,
) -> List<Handover> {
  // **No silent loss.** Every change of owners is announced, for the paths that stay in use.
  claim announces_all(result, moves, census, old self, self)

  // So is a change in the owners of a moved folder itself.
  claim every destination, _ in moves.by_destination {
    reports_origins(result, destination, moves, census, old self, self)
  }

  // **No false alarm.** A folder that moves to an unused place goes by its old path.
  claim every handover in result { is_true(handover, moves, census, old self, self) }

  // Each edit takes effect.
  claim @has_applied(edits)

  before = copy self
  @carry_rules(moves)
  @edit_rules(edits)
  boundaries = boundaries_of(moves, edits, before, self)

  // The rules differ only at the boundaries, so the owners can't start to differ anywhere else.
  prove every folder: Text {
    boundaries.has(folder) or @rules.row(folder) == before.rules.row(folder)
  }

  prove every path: Text { is_explained(before, self, boundaries, path, path.size) } by {
    owners_differ_from_a_boundary(before, self, boundaries, path, path.size)
  }

  handovers = handovers_in(boundaries, moves, edits, census, before, self)
  proof the_boundaries_announce_all(handovers, boundaries, moves, census, before, self)
  handovers
}

// If the owners of a path that's in use differ in any way, a handover of a folder around it names
// all of the previous teams, and all of the new ones.
pub spec fn announces_all(
  handovers: [Handover],
  moves: Moves,
  census: Census?,
  before: Ownership,
  after: Ownership,
) -> Bool {
  every path: Text {
    if is_in_use(path, before.owners(path), after.owners(path), moves, census)
        and before.owners(path) != after.owners(path) {
      handovers.any(it => {
        path.starts_with(it.folder)
          and it.previous == before.owners(path)
          and it.current == after.owners(path)
      })
    }
  }
}

// A path that no move takes or lands around is always taken to be in use. Any other is if a file
// stays in each folder around it, or if a team loses it and the broker can't rule out a file there.
spec fn is_in_use(
  path: Str,
  previous: [Team],
  current: [Team],
  moves: Moves,
  census: Census?,
) -> Bool {
  opaque
  if not moves.lands_around(path) and not moves.starts_around(path) { return true }
  files = census else return true
  (every folder: Folder {
    if path.starts_with(folder) { files.keeps_a_file(folder) }
  })
    or (not files.has_every_file
      and not moves.is_vacated(path)
      and previous.any(team => not current.has(team)))
}

// The owners really differ from those at an old path, or at the place itself. The place doesn't
// count if a folder moves there, and it's known to have no rule and no file that stays. Nor does a
// folder that's gone, unless it has a rule afterwards. One that was there already only has an old
// path at which there really was a folder.
pub spec fn is_true(
  handover: Handover,
  moves: Moves,
  census: Census?,
  before: Ownership,
  after: Ownership,
) -> Bool {
  folder = handover.folder
  origins = moves.origins_of(folder)
  is_unused = census is some(files)
    and (files.has_every_file or moves.is_vacated(folder))
    and not files.keeps_a_file(folder)
    and not before.rules.has(folder)
  was_there = (before.rules.has(folder) and not moves.starts_around(folder))
    or (census is some(files) and files.keeps_a_file(folder))
  handover.current == after.owners(folder)
    and handover.previous != handover.current
    and (after.rules.has(folder) or not is_gone(folder, moves, census))
    and (origins.any(origin => {
      handover.previous == before.owners(origin)
        and (is_real(origin, moves, census) or before.rules.has(origin) or not was_there)
    }) or (handover.previous == before.owners(folder) and (origins.is_empty() or not is_unused)))
}

// Whether a folder moved away, and neither a file nor another folder is at its old path afterwards.
spec fn is_gone(folder: Str, moves: Moves, census: Census?) -> Bool {
  moves.starts_around(folder)
    and not moves.lands_around(folder)
    and census is some(files)
    and files.ends_empty(folder)
}

spec fn is_reported(handovers: [Handover], folder: Str, previous: [Team], current: [Team]) -> Bool {
  previous == current
    or handovers.any(
      it => it.folder == folder and it.previous == previous and it.current == current
    )
}

spec fn reports_place(
  handovers: [Handover],
  folder: Str,
  moves: Moves,
  census: Census?,
  before: Ownership,
  after: Ownership,
) -> Bool {
  if is_in_use(folder, before.owners(folder), after.owners(folder), moves, census) {
    is_reported(handovers, folder, before.owners(folder), after.owners(folder))
  }
}

spec fn reports_origins(
  handovers: [Handover],
  folder: Str,
  moves: Moves,
  census: Census?,
  before: Ownership,
  after: Ownership,
) -> Bool {
  every origin in moves.origins_of(folder) {
    if moves.by_destination.has(folder) and is_real(origin, moves, census) {
      is_reported(handovers, folder, before.owners(origin), after.owners(folder))
    }
  }
}

spec fn is_real(folder: Str, moves: Moves, census: Census?) -> Bool {
  moves.by_source.has(folder) or (census is some(files) and files.count_before(folder) > 0)
}

pub spec fn Ownership.has_applied(self, edits: Map<Folder, RuleEdit>) -> Bool {
  every folder, rule_edit in edits {
    match rule_edit {
      :set(teams) => @rules.row(folder) == teams
      :inherit => @rules.row(folder) is none
    }
  }
}

fn Ownership.edit_rules(edit self, edits: Map<Folder, RuleEdit>) {
  claim @has_applied(edits)
  claim every folder: Text {
    (any edited, _ in edits { edited == folder }) or @rules.row(folder) == (old @rules).row(folder)
  }

  for folder, rule_edit in edits {
    match rule_edit {
      :set(teams) => @rules.put(folder, teams)
      :inherit => @rules.remove(folder)
    }
  }
}

// Owners can only start to differ at an edit, at either end of a move, or at a rule inside one.
fn boundaries_of(
  moves: Moves,
  edits: Map<Folder, RuleEdit>,
  before: Ownership,
  after: Ownership,
) -> Set<Text> {
  claim every folder, _ in edits { result.has(folder) }
  claim every destination, _ in moves.by_destination { result.has(destination) }
  claim every folder: Text {
    if after.rules.row(folder) is not none and moves.lands_around(folder) { result.has(folder) }
  }

  claim every folder: Text {
    if before.rules.row(folder) is not none and moves.starts_around(folder) { result.has(folder) }
  }

  var boundaries = Set<Text>()
  for folder, _ in edits { boundaries.add(folder) }
  for source, _ in moves.by_source {
    boundaries.add(source)
    boundaries.extend(before.rules.all().with_prefix(source).keys())
  }

  for destination, _ in moves.by_destination {
    boundaries.add(destination)
    boundaries.extend(after.rules.all().with_prefix(destination).keys())
  }

  boundaries
}

fn handovers_in(
  folders: Set<Text>,
  moves: Moves,
  edits: Map<Folder, RuleEdit>,
  census: Census?,
  before: Ownership,
  after: Ownership,
) -> List<Handover> {
  claim every folder in folders { reports_place(result, folder, moves, census, before, after) }
  claim every folder in folders {
    reports_origins(result, folder, moves, census, before, after)
  }

  claim every handover in result { is_true(handover, moves, census, before, after) }

  var handovers = List<Handover>()
  sorted = folders.keys().sorted()
  for done, folder in sorted {
    invariant every earlier in sorted[..done] {
      reports_place(handovers, earlier, moves, census, before, after)
    }

    invariant every earlier in sorted[..done] {
      reports_origins(handovers, earlier, moves, census, before, after)
    }

    handovers.append(handovers_at(folder, moves, edits, census, before, after))
  }

  handovers
}

// A rule goes with its folder, as an OWNERS file would, and replaces any rule that it lands on. It
// stays if its new path would be too long, since no file can be there and no INHERIT could name it.
fn Ownership.carry_rules(edit self, moves: Moves) {
  // A rule only leaves a folder that moved, and only arrives in a destination.
  claim every folder: Text {
    @rules.row(folder) == (old @rules).row(folder)
      or (moves.starts_around(folder) and (old @rules).row(folder) is not none)
      or (moves.lands_around(folder) and @rules.row(folder) is not none)
  }

  var carried = List<(Text, List<Team>)>()
  spec original = @rules
  for move in moves.in_order() {
    invariant every key: Text {
      @rules.row(key) == original.row(key)
        or (moves.starts_around(key) and original.row(key) is not none)
    }

    invariant every (key, _) in carried { moves.lands_around(key) }

    for (folder, teams) in @rules.all().with_prefix(move.from).to_list() {
      invariant every key: Text {
        @rules.row(key) == original.row(key)
          or (moves.starts_around(key) and original.row(key) is not none)
      }

      invariant every (key, _) in carried { moves.lands_around(key) }

      destination = move.destination_of(folder)
      if moves.that_takes(folder) != move or paths.is_too_long(destination) { continue }
      @rules.remove(folder)
      carried.push((destination, teams))
    }
  }

  for (folder, teams) in take carried {
    invariant every key: Text {
      @rules.row(key) == original.row(key)
        or (moves.starts_around(key) and original.row(key) is not none)
        or (moves.lands_around(key) and @rules.row(key) is not none)
    }

    @rules.put(folder, teams)
  }
}

fn handovers_at(
  folder: Folder,
  moves: Moves,
  edits: Map<Folder, RuleEdit>,
  census: Census?,
  before: Ownership,
  after: Ownership,
) -> List<Handover> {
  claim reports_place(result, folder, moves, census, before, after)
  claim reports_origins(result, folder, moves, census, before, after)
  claim every handover in result { is_true(handover, moves, census, before, after) }

  is_old = is_only_an_old_path(folder, moves, edits, after)
  if is_old and not is_still_there(folder, moves, census) { return [] }

  current = after.owners_of(folder)
  var handovers = List<Handover>()
  old_paths: List<Text> = if is_old {
    [folder]
  } else {
    before.old_paths_of(folder, current, moves, census)
  }

  for done, origin in old_paths {
    invariant every earlier in old_paths[..done] {
      is_reported(handovers, folder, before.owners(earlier), current)
    }

    previous = before.owners_of(origin)
    if previous != current {
      handovers.push_unique(Handover { folder, previous, current })
    }
  }

  handovers
}

// Whether a folder has moved away from this path, and the change gives it no other reason for a
// handover. An INHERIT is only one in a destination, where it may name a folder that moves in.
fn is_only_an_old_path(
  folder: Folder,
  moves: Moves,
  edits: Map<Folder, RuleEdit>,
  after: Ownership,
) -> Bool {
  moves.that_takes(folder) is not none
    and not moves.by_destination.has(folder)
    and not after.rules.has(folder)
    and not (edits.has(folder) and moves.is_in_a_destination(folder))
}

// Whether a moved folder's old path still has a file. In a destination, only one that stays counts,
// since the rest belong to the folder that has taken its place.
fn is_still_there(folder: Folder, moves: Moves, census: Census?) -> Bool {
  files = census else panic("a move takes a census")
  if moves.is_in_a_destination(folder) { return files.keeps_a_file(folder) }
  not files.ends_empty(folder)
}

// Where a folder's previous owners are found. One that moved goes by its old path, and by the new
// one too if it lands on something. `self` is from before the change, and `current` from after it.
fn Ownership.old_paths_of(
  self,
  folder: Folder,
  current: [Team],
  moves: Moves,
  census: Census?,
) -> List<Text> {
  claim if is_in_use(folder, @owners(folder), current, moves, census) { result.has(folder) }
  claim every origin in moves.origins_of(folder) {
    if is_real(origin, moves, census) { result.has(origin) }
  }

  origins = moves.origins_of(folder)
  nearest = origins.first() else return [folder]
  files = census else panic("a move takes a census")

  // If one move lands inside another's destination, either might have brought the folder.
  var old_paths = origins.filter(origin => {
    moves.by_source.has(origin) or @rules.has(origin) or files.count_before(origin) > 0
  })

  // A folder that wasn't there already must have come from somewhere.
  was_there =
    (@rules.has(folder) and not is_rule_carried(folder, moves)) or files.keeps_a_file(folder)
  if old_paths.is_empty() and not was_there { old_paths.push(nearest) }
  if was_there or @may_lose_unknown_files(folder, current, moves, files) { old_paths.push(folder) }
  old_paths
}

// A plain move may be a merge with files that aren't known, and no team may lose those in silence.
fn Ownership.may_lose_unknown_files(
  self,
  folder: Str,
  current: [Team],
  moves: Moves,
  census: Census,
) -> Bool {
  not census.has_every_file
    and not moves.vacates(folder)
    and @owners_of(folder).any(team => not current.has(team))
}

fn is_rule_carried(folder: Str, moves: Moves) -> Bool {
  moves.that_takes(folder) is some(move) and not paths.is_too_long(move.destination_of(folder))
}

// ## Why looking at the boundaries is enough

// Whether the first `end` bytes of the path give it the same owners as before, or else the same
// previous and new owners as a boundary around it.
spec fn is_explained(
  before: Ownership,
  after: Ownership,
  boundaries: Set<Text>,
  path: Str,
  end: Int,
) -> Bool {
  before.owners_by(path, end) == after.owners_by(path, end) or any folder in boundaries {
    path.starts_with(folder)
      and before.owners(folder) == before.owners_by(path, end)
      and after.owners(folder) == after.owners_by(path, end)
  }
}

proof fn owners_differ_from_a_boundary(
  before: Ownership,
  after: Ownership,
  boundaries: Set<Text>,
  path: Str,
  end: Int,
) {
  require -1 <= end <= path.size
  require every at in 0..=path.size {
    if ends_folder(path, at) {
      boundaries.has(path[..at]) or after.rules.row(path[..at]) == before.rules.row(path[..at])
    }
  }

  claim is_explained(before, after, boundaries, path, end)
  decreases end + 1

  if end < 0 { return }
  owners_differ_from_a_boundary(before, after, boundaries, path, end - 1)
  if ends_folder(path, end) and boundaries.has(path[..end]) {
    the_rest_is_ignored(before, path, path[..end], end)
    the_rest_is_ignored(after, path, path[..end], end)
  }
}

proof fn the_boundaries_announce_all(
  handovers: [Handover],
  boundaries: Set<Text>,
  moves: Moves,
  census: Census?,
  before: Ownership,
  after: Ownership,
) {
  require every folder in boundaries {
    reports_place(handovers, folder, moves, census, before, after)
  }

  require every path: Text { is_explained(before, after, boundaries, path, path.size) }

  claim announces_all(handovers, moves, census, before, after)

  prove every path: Text, folder: Text {
    if is_in_use(path, before.owners(path), after.owners(path), moves, census)
        and path.starts_with(folder) {
      is_in_use(folder, before.owners(path), after.owners(path), moves, census)
    }
  }
}

proof fn the_rest_is_ignored(ownership: Ownership, path: Str, folder: Str, end: Int) {
  require path.starts_with(folder) and -1 <= end <= folder.size
  claim ownership.owners_by(path, end) == ownership.owners_by(folder, end)
  decreases end + 1

  if end < 0 { return }
  the_rest_is_ignored(ownership, path, folder, end - 1)
}
