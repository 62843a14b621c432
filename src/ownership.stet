// Which teams own each part of the repository.
import server/store
import ./moves { Move, Moves }
import ./paths { Folder }

pub const max_owners = 16

pub type Team = Text where 1 <= it.size <= 64 and it.bytes.all(c => is_team_byte(c))

fn is_team_byte(c: u8) -> Bool {
  c.is_letter() or c.is_digit() or c is '-' | '_' | '.' | '/' | '@'
}

// A rule's teams are sorted, with no repeats. A rule with none leaves its folder without owners.
pub type RuleEdit = set(List<Team>) | inherit

// A folder that has passed from one list of teams to another.
pub data Handover { folder: Folder, previous: List<Team>, current: List<Team> }

pub type Ownership { rules: store.Table<Text, List<Team>> = store.Table() }

pub Ownership is store.Tables

pub fn Ownership.new() -> Ownership { Ownership {} }

// `path` is a file or a folder.
pub fn Ownership.owners_of(self, path: Str) -> List<Team> {
  // A rule above the path gives its owners, unless there's a deeper one. With no rule, it has none.
  claim every end in 0..=path.size {
    if ends_folder(path, end) and @rules.get(path[..end]) is some(teams) {
      result == teams or any deeper in end + 1..=path.size {
        ends_folder(path, deeper) and @rules.has(path[..deeper])
      }
    }
  }

  claim result.is_empty()
    or any end in 0..=path.size { ends_folder(path, end) and @rules.has(path[..end]) }

  for end in reverse 0..path.size + 1 {
    if (end == 0 or path[end - 1] == '/') and @rules.get(path[..end]) is some(teams) {
      return teams
    }
  }

  []
}

spec fn ends_folder(path: Str, end: Int) -> Bool { end == 0 or path.get(end - 1) == '/' }

// The teams that own the folder or anything in it.
pub fn Ownership.teams_in(self, folder: Folder) -> List<Team> {
  var teams = Set.of(@owners_of(folder))
  for deeper in @rules.all().with_prefix(folder).values() { teams.extend(deeper) }
  teams.keys()
}

// The moves come first, so an edit names its folder by the new path. Returns the handovers, in the
// order of their folders.
pub fn Ownership.apply(edit self, moves: Moves, edits: Map<Folder, RuleEdit>) -> List<Handover> {
  before = copy self
  @carry_rules(moves)
  for folder, rule_edit in edits {
    match rule_edit {
      :set(teams) => @rules.put(folder, teams)
      :inherit => @rules.remove(folder)
    }
  }

  // Owners can only start to differ at an edit, at a destination, or at a rule inside one.
  var boundaries = Set<Text>()
  for folder, _ in edits { boundaries.add(folder) }
  for destination, _ in moves.by_destination {
    boundaries.add(destination)
    boundaries.extend(@rules.all().with_prefix(destination).keys())
  }

  boundaries.keys().sorted().flat_map(folder => handovers_at(folder, moves, before, self))
}

// A rule goes with its folder, as an OWNERS file would, and replaces any rule that it lands on.
fn Ownership.carry_rules(edit self, moves: Moves) {
  var carried = List<(Text, List<Team>)>()
  for move in moves.in_order() {
    for (folder, teams) in @rules.all().with_prefix(move.from).to_list() {
      if moves.that_takes(folder) != move { continue }
      @rules.remove(folder)
      carried.push((move.destination_of(folder), teams))
    }
  }

  for (folder, teams) in take carried { @rules.put(folder, teams) }
}

// A folder's previous owners are those of the files that moved into it, and those of the place
// itself, which may already have held files.
fn handovers_at(
  folder: Folder,
  moves: Moves,
  before: Ownership,
  after: Ownership,
) -> List<Handover> {
  current = after.owners_of(folder)
  var handovers = List<Handover>()
  for origin in moves.origins_of(folder) + [folder] {
    previous = before.owners_of(origin)
    if previous != current {
      handovers.push_unique(Handover { folder, previous, current })
    }
  }

  handovers
}
