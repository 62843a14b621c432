// Decides which folders a change hands from one list of teams to another. Each handover is an
// OWNERS line, and `Transition.paths_to_compare` says why a folder gets one.
part handover_specs, handover_proofs

import ./census { Census }
import ./moves { Move, Moves }
import ./ownership { Ownership, RuleEdit, Team, ends_folder }
import ./paths { Folder }

pub data Handover { folder: Folder, previous: List<Team>, current: List<Team> }

// What one change did to the ownership rules. There's no census if it can't have moved a folder.
pub data Transition {
  before: read Ownership,
  after: read Ownership,
  moves: read Moves,
  edits: read Map<Folder, RuleEdit>,
  census: Census?,
} where census is not none or moves.by_source.is_empty()

// What the moves do to a folder's path.
type Role =
  | unmoved                        // No move brings a folder there, and it isn't just an old path.
  | old_path                       // Its folder moved away.
  | reused_path                    // The same, but it's inside another move's destination.
  | new_path(origins: List<Text>)  // Moves bring these old paths there, the nearest first.

// These are in the order of their folders.
pub fn Transition.handovers(self) -> List<Handover> {
  proved require @after.differs_only_by(@before, @moves, @edits)

  // **No silent loss.** Every change of owners is announced, for the paths that stay in use.
  claim @announces_all(result)

  // A change in the owners of a moved folder itself is announced too.
  claim every destination, _ in @moves.by_destination { @reports_origins(result, destination) }

  // **No false alarm.** Each handover has the folder's new owners, and different ones that it or
  // its place really had. A folder that's gone gets none.
  claim every handover in result { @justifies(handover) }

  boundaries = @boundaries()
  handovers = @handovers_in(boundaries)
  proof the_boundaries_announce_all(self, handovers, boundaries)
  handovers
}

// Owners can only start to differ at an edit, at either end of a move, or at a rule inside one.
fn Transition.boundaries(self) -> Set<Text> {
  claim every folder, _ in @edits { result.has(folder) }
  claim every destination, _ in @moves.by_destination { result.has(destination) }
  claim every folder: Text {
    if @after.rules.row(folder) is not none and @moves.lands_around(folder) { result.has(folder) }
  }

  claim every folder: Text {
    if @before.rules.row(folder) is not none and @moves.starts_around(folder) { result.has(folder) }
  }

  var boundaries = Set<Text>()
  for folder, _ in @edits { boundaries.add(folder) }
  add_with_inner_rules(edit boundaries, @moves.by_source, @before)
  add_with_inner_rules(edit boundaries, @moves.by_destination, @after)
  boundaries
}

// Adds one end of each move, and every folder in it that has a rule.
fn add_with_inner_rules(edit folders: Set<Text>, by_end: Map<Text, Move>, owners: Ownership) {
  claim every folder in old folders { folders.has(folder) }
  claim every end, _ in by_end { folders.has(end) }
  claim every end: Text, folder: Text {
    if by_end.has(end) and folder.starts_with(end) and owners.rules.row(folder) is not none {
      folders.has(folder)
    }
  }

  for end, _ in by_end {
    invariant every done: Text, folder: Text {
      if by_end.has(done) and not _rest.has(done) and folder.starts_with(done) {
        owners.rules.row(folder) is none or folders.has(folder)
      }
    }

    folders.add(end)
    folders.extend(owners.rules.all().with_prefix(end).keys())
  }
}

fn Transition.handovers_in(self, folders: Set<Text>) -> List<Handover> {
  claim every folder in folders { @reports_place(result, folder) }
  claim every folder in folders { @reports_origins(result, folder) }
  claim every handover in result { @justifies(handover) }

  var handovers = List<Handover>()
  sorted = folders.keys().sorted()
  for done, folder in sorted {
    invariant every earlier in sorted[..done] { @reports_place(handovers, earlier) }
    invariant every earlier in sorted[..done] { @reports_origins(handovers, earlier) }

    handovers.append(@handovers_at(folder))
  }

  handovers
}

fn Transition.handovers_at(self, folder: Folder) -> List<Handover> {
  claim @reports_place(result, folder)
  claim @reports_origins(result, folder)
  claim every handover in result { @justifies(handover) }

  compared = @paths_to_compare(folder)
  if compared.is_empty() { return [] }

  current = @after.owners_of(folder)
  var handovers = List<Handover>()
  for done, path in compared {
    invariant every earlier in compared[..done] {
      is_reported(handovers, folder, @before.owners(earlier), current)
    }

    previous = @before.owners_of(path)
    if previous != current {
      handovers.push_unique(Handover { folder, previous, current })
    }
  }

  handovers
}

// ## Why a folder gets a line

// A folder gets a line if its new owners differ from those that one of these paths had.
fn Transition.paths_to_compare(self, folder: Folder) -> List<Text> {
  claim if @is_in_use(folder, @before.owners(folder), @after.owners(folder)) { result.has(folder) }
  claim every origin in @moves.origins_of(folder) {
    if @is_real(origin) and (@is_named_again(folder) or not @moves.starts_around(folder)) {
      result.has(origin)
    }
  }

  claim every path in result { @may_go_by(folder, path) }

  census = @census else return [folder]  // Nothing moved.
  match @role_of(folder) {
    // A folder that stays goes by its own place.
    :unmoved => [folder]

    // So does an old path, but only if it still has a file. Where the path is reused, a file has to
    // stay, since the rest belong to the folder that has taken its place.
    :old_path => if census.ends_empty(folder) { [] } else { [folder] }
    :reused_path => if census.keeps_a_file(folder) { [folder] } else { [] }

    // A folder that moved goes by its old path. If one move lands inside another's destination,
    // either might have brought it, so it goes by each path at which there really was a folder.
    :new_path(origins) => {
      var compared = origins.filter(origin => {
        @moves.by_source.has(origin) or @before.rules.has(origin) or census.count_before(origin) > 0
      })

      // If it wasn't there already, it must have come from somewhere.
      was_there = @keeps_a_rule(folder) or census.keeps_a_file(folder)
      if compared.is_empty() and not was_there { compared.push(origins[0]) }

      // It goes by its new place too, if it lands on something. A plain move may land on files that
      // aren't known, and no team may lose those in silence.
      if was_there or (not census.has_every_file and @may_be_lost_in_a_merge(folder)) {
        compared.push(folder)
      }

      compared
    }
  }
}

fn Transition.role_of(self, folder: Folder) -> Role {
  if @moves.that_takes(folder) is not none and not @is_named_again(folder) {
    return if @moves.is_in_a_destination(folder) { :reused_path } else { :old_path }
  }

  origins = @moves.origins_of(folder)
  if origins.is_empty() { :unmoved } else { :new_path(origins) }
}

// Whether a move or a rule names this path for what's there after the change. An INHERIT only does
// in a destination, where it may name a folder that moves in.
fn Transition.is_named_again(self, folder: Folder) -> Bool {
  @moves.by_destination.has(folder)
    or @after.rules.has(folder)
    or (@edits.has(folder) and @moves.is_in_a_destination(folder))
}

// Whether the folder had a rule that didn't move away.
fn Transition.keeps_a_rule(self, folder: Str) -> Bool {
  @before.rules.has(folder) and not ownership.is_rule_carried(folder, @moves)
}

// Whether a team loses this place, and the moves don't rule out that a file stays there.
fn Transition.may_be_lost_in_a_merge(self, folder: Str) -> Bool {
  if @moves.vacates(folder) { return false }
  current = @after.owners_of(folder)
  @before.owners_of(folder).any(team => not current.has(team))
}
