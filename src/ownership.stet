// Which teams own each part of the repository.
import server/store
import ./moves { Moves }
import ./paths { Folder }

pub const max_owners = 16

pub type Team = Text where 1 <= it.size <= 64 and it.bytes.all(c => is_team_byte(c))

fn is_team_byte(c: u8) -> Bool {
  c.is_letter() or c.is_digit() or c is '-' | '_' | '.' | '/' | '@'
}

// A rule's teams are sorted, with no repeats. A rule with none leaves its folder without owners.
pub type RuleEdit = set(List<Team>) | inherit

pub type Ownership { pub readonly rules: store.Table<Text, List<Team>> = store.Table() }

pub Ownership is store.Tables

pub fn Ownership.new() -> Ownership { Ownership {} }

// `path` is a file or a folder.
pub fn Ownership.owners_of(self, path: Str) -> List<Team> {
  // A rule above the path gives its owners, unless there's a deeper one. With no rule, it has none.
  claim every end in 0..=path.size {
    if ends_folder(path, end) and @rules.get(path[..end]) is some(teams) {
      result == teams or any deeper in end + 1..=path.size {
        ends_folder(path, deeper) and @rules.has(path[..deeper])
      }
    }
  }

  claim result.is_empty()
    or any end in 0..=path.size { ends_folder(path, end) and @rules.has(path[..end]) }

  claim result == @owners(path)

  for end in reverse 0..path.size + 1 {
    if (end == 0 or path[end - 1] == '/') and @rules.get(path[..end]) is some(teams) {
      return teams
    }
  }

  []
}

pub spec fn ends_folder(path: Str, end: Int) -> Bool { end == 0 or path.get(end - 1) == '/' }

pub spec fn Ownership.owners(self, path: Str) -> [Team] { @owners_by(path, path.size) }

// The teams of the deepest rule whose folder is within the first `end` bytes of the path.
pub spec fn Ownership.owners_by(self, path: Str, end: Int) -> [Team] {
  if end < 0 or end > path.size { return [] }
  if ends_folder(path, end) and @rules.row(path[..end]) is some(teams) { return teams }
  @owners_by(path, end - 1)
}

// The teams that own the folder or anything in it.
pub fn Ownership.teams_in(self, folder: Folder) -> List<Team> {
  var teams = Set.of(@owners_of(folder))
  for deeper in @rules.all().with_prefix(folder).values() { teams.extend(deeper) }
  teams.keys()
}

// ## Changing the rules

// The moves come first, so an edit names its folder by the new path.
pub fn Ownership.apply(edit self, moves: Moves, edits: Map<Folder, RuleEdit>) {
  claim @has_applied(edits)
  claim @differs_only_by(old self, moves, edits)

  @carry_rules(moves)
  @edit_rules(edits)
}

// A rule goes with its folder, as an OWNERS file would, and replaces any rule that it lands on. It
// stays if its new path would be too long, since no file can be there and no INHERIT could name it.
fn Ownership.carry_rules(edit self, moves: Moves) {
  claim every folder: Text { @is_same_or_moved(folder, old self, moves) }

  var carried = List<(Text, List<Team>)>()
  for move in moves.in_order() {
    invariant every (key, _) in carried { moves.lands_around(key) }

    for (folder, teams) in @rules.all().with_prefix(move.from).to_list() {
      destination = move.destination_of(folder)
      if moves.that_takes(folder) != move or paths.is_too_long(destination) { continue }
      @rules.remove(folder)
      carried.push((destination, teams))
    }
  }

  for (folder, teams) in take carried { @rules.put(folder, teams) }
}

// Whether `carry_rules` would take a rule away from this folder.
pub fn is_rule_carried(folder: Str, moves: Moves) -> Bool {
  moves.that_takes(folder) is some(move) and not paths.is_too_long(move.destination_of(folder))
}

fn Ownership.edit_rules(edit self, edits: Map<Folder, RuleEdit>) {
  claim @has_applied(edits)
  claim every folder: Text {
    (any edited, _ in edits { edited == folder }) or @rules.row(folder) == (old @rules).row(folder)
  }

  for folder, rule_edit in edits {
    match rule_edit {
      :set(teams) => @rules.put(folder, teams)
      :inherit => @rules.remove(folder)
    }
  }
}

// Each edit has taken effect.
pub spec fn Ownership.has_applied(self, edits: Map<Folder, RuleEdit>) -> Bool {
  every folder, rule_edit in edits {
    match rule_edit {
      :set(teams) => @rules.row(folder) == teams
      :inherit => @rules.row(folder) is none
    }
  }
}

// A rule that isn't edited only leaves a folder that moved, and only arrives in a destination.
pub spec fn Ownership.differs_only_by(
  self,
  before: Ownership,
  moves: Moves,
  edits: Map<Folder, RuleEdit>,
) -> Bool {
  every folder: Text {
    (any edited, _ in edits { edited == folder }) or @is_same_or_moved(folder, before, moves)
  }
}

spec fn Ownership.is_same_or_moved(self, folder: Str, before: Ownership, moves: Moves) -> Bool {
  @rules.row(folder) == before.rules.row(folder)
    or (moves.starts_around(folder) and before.rules.row(folder) is not none)
    or (moves.lands_around(folder) and @rules.row(folder) is not none)
}
