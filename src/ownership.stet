// Which teams own each part of the repository.
import server/store
import ./paths { Folder }

pub const max_owners = 16

pub type Team = Text where 1 <= it.size <= 64 and it.bytes.all(c => is_team_byte(c))

fn is_team_byte(c: u8) -> Bool {
  c.is_letter() or c.is_digit() or c is '-' | '_' | '.' | '/' | '@'
}

// A rule's teams are sorted, with no repeats. A rule with none leaves its folder without owners.
pub type RuleEdit = set(List<Team>) | inherit

// A folder that has passed from one list of teams to another.
pub data Handover { folder: Folder, previous: List<Team>, current: List<Team> }

pub type Ownership { rules: store.Table<Text, List<Team>> = store.Table() }

pub Ownership is store.Tables

pub fn Ownership.new() -> Ownership { Ownership {} }

// The deepest rule overrides all those above it. `path` is a file or a folder.
pub fn Ownership.owners_of(self, path: Str) -> List<Team> {
  for folder in paths.folders_around(path) {
    if @rules.get(folder) is some(teams) { return teams }
  }

  []
}

// Returns the handovers, in the order of their folders.
pub fn Ownership.apply(edit self, edits: Map<Folder, RuleEdit>) -> List<Handover> {
  before = copy self
  for folder, rule_edit in edits {
    match rule_edit {
      :set(teams) => @rules.put(folder, teams)
      :inherit => @rules.remove(folder)
    }
  }

  var handovers = List<Handover>()
  for folder in edits.keys().sorted() {
    (previous, current) = (before.owners_of(folder), @owners_of(folder))
    if previous != current { handovers.push(Handover { folder, previous, current }) }
  }

  handovers
}
