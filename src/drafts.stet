// A change that the feeder is still sending, and how it becomes the one that's saved.
import ./census { Census }
import ./changes { Change, ChangeNumber, FileChange, Label, MovedFolder, Place }
import ./empties
import ./handovers { Transition }
import ./inventory { Inventory }
import ./moves { Move, Moves }
import ./ownership { Ownership, RuleEdit, Team }
import ./paths { FilePath, Folder }
import ./refusal { Refusal }
import ./renames
import ./residents

pub type Draft {
  pub readonly number: ChangeNumber,
  pub readonly label: Label,
  pub readonly files: List<FileChange<FilePath>> = [],
  pub readonly moves: Moves = Moves {},
  pub readonly rule_edits: Map<Folder, RuleEdit> = Map(),
  pub readonly has_detect: Bool = false,
  pub readonly old_paths: Set<Text> = Set(),  // Where the files were before the change.
  pub readonly new_paths: Set<Text> = Set(),  // Where they are after it.
}

pub fn Draft.new(number: ChangeNumber, label: Label) -> Draft { Draft { number, label } }

// Refuses a file that's already listed, since a summary would count it twice. One file may still
// take the path that another leaves.
pub fn Draft.add_file(edit self, take file: FileChange<FilePath>) {
  claim if succeeds { @has_gained(old self, old file) }

  is_new = match file {
    :added(path) => @new_paths.add(path)
    :edited(path) => @old_paths.add(path) and @new_paths.add(path)
    :deleted(path) => @old_paths.add(path)
    :moved(from, to) => from != to and @old_paths.add(from) and @new_paths.add(to)
  }

  if not is_new { fail Refusal.bad("repeat") }
  @files.push(file)
}

// It takes both paths as an edit does, but it isn't in `files`, so it's neither logged nor sent.
pub fn Draft.add_existing_file(edit self, path: FilePath) {
  claim if succeeds { @has_gained(old self, :edited(path)) }
  claim @files == old @files

  if not (@old_paths.add(path) and @new_paths.add(path)) { fail Refusal.bad("repeat") }
}

// Whether the old and the new paths have gained just those of this file.
spec fn Draft.has_gained(self, before: Draft, file: FileChange<FilePath>) -> Bool {
  every path: Text {
    is_old = file is :edited(from) | :deleted(from) | :moved(from, _) and from == path
    is_new = file is :added(to) | :edited(to) | :moved(_, to) and to == path
    @old_paths.has(path) == (is_old or before.old_paths.has(path))
      and @new_paths.has(path) == (is_new or before.new_paths.has(path))
  }
}

pub fn Draft.add_folder_move(edit self, move: Move, is_rename: Bool) { @moves.add(move, is_rename) }

pub fn Draft.add_rule_edit(edit self, folder: Folder, take rule_edit: RuleEdit) {
  if @rule_edits.has(folder) { fail Refusal.bad("repeat") }
  @rule_edits[folder] = rule_edit
}

pub fn Draft.add_detect(edit self) {
  if @has_detect { fail Refusal.bad("repeat") }
  @has_detect = true
}

// ## Publishing

// Applies the change to the ownership rules. The result records who owned each path at the time,
// since a developer may read it much later. `known` is the files from before the change.
pub fn Draft.apply(self, edit owners: Ownership, known: Inventory) -> Change {
  claim result.number == @number and @is_kept_in(result)
  claim owners.has_applied(@rule_edits)
  claim @has_right_handovers(result, known, old owners, owners)
  claim records_all(result.files, @files, old owners, owners)

  census = @census(known)
  (moves, empty_folders) = @detect(census)
  before = copy owners
  owners.apply(moves, @rule_edits)
  handovers = Transition { before, after: owners, moves, edits: @rule_edits, census }.handovers()
  moved_folders = moves.in_order().map(move => MovedFolder {
    from: old_place(move.from, before),
    to: new_place(move.to, before, owners),
  })

  Change {
    number: @number,
    label: @label,
    moved_folders,
    handovers,
    files: @files.map(file => with_owners(file, before, owners)),
    resident_teams: residents.record(moves, before),
    moves,
    empty_folders,
  }
}

// A census sorts the change's files, so it's only taken if a folder may move.
fn Draft.census(self, known: read Inventory) -> Census? {
  from self, known

  if @has_detect or not @moves.by_source.is_empty() { Census(known, self) } else { none }
}

// Returns all of the folders' moves, given or found, and the empty folders.
fn Draft.detect(self, census: Census?) -> (Moves, Set<Text>) {
  if not @has_detect { return (@moves, Set()) }
  files = census else panic("DETECT takes a census")
  moves = renames.with_found(self, files)
  empty_folders = empties.find(files, moves)
  (moves, empty_folders)
}

// The change has all of the feeder's own moves. Without DETECT, nothing is found.
pub spec fn Draft.is_kept_in(self, change: Change) -> Bool {
  if @has_detect { return change.moves.has_all(@moves) }
  identical(change.moves, @moves) and change.empty_folders.is_empty()
}

// The change's handovers leave no loss silent, and raise no false alarm.
pub spec fn Draft.has_right_handovers(
  self,
  change: Change,
  known: Inventory,
  before: Ownership,
  after: Ownership,
) -> Bool {
  transition = Transition {
    before,
    after,
    moves: change.moves,
    edits: @rule_edits,
    census: @census(known),
  }

  transition.announces_all(change.handovers)
    and change.handovers.all(it => transition.justifies(it))
}

// Every file is there as the feeder sent it, with the owners that should hear of it.
pub spec fn records_all(
  files: [FileChange<Place>],
  sent: [FileChange<FilePath>],
  before: Ownership,
  after: Ownership,
) -> Bool {
  files.size == sent.size and every i, file in files { records(file, sent[i], before, after) }
}

spec fn records(
  file: FileChange<Place>,
  sent: FileChange<FilePath>,
  before: Ownership,
  after: Ownership,
) -> Bool {
  match (file, sent) {
    (:added(place), :added(path)) | (:edited(place), :edited(path)) =>
      is_new_place(place, path, before, after)
    (:deleted(place), :deleted(path)) => is_old_place(place, path, before)
    (:moved(from, to), :moved(old_path, new_path)) =>
      is_old_place(from, old_path, before) and is_new_place(to, new_path, before, after)
    else => false
  }
}

spec fn is_old_place(place: Place, path: Str, before: Ownership) -> Bool {
  place.path == path and place.owners == before.owners(path)
}

spec fn is_new_place(place: Place, path: Str, before: Ownership, after: Ownership) -> Bool {
  place.path == path and every team: Team {
    place.owners.has(team) == (before.owners(path).has(team) or after.owners(path).has(team))
  }
}

fn with_owners(
  file: FileChange<FilePath>,
  before: Ownership,
  after: Ownership,
) -> FileChange<Place> {
  claim records(result, file, before, after)

  match file {
    :added(path) => :added(new_place(path, before, after))
    :edited(path) => :edited(new_place(path, before, after))
    :deleted(path) => :deleted(old_place(path, before))
    :moved(from, to) => :moved(old_place(from, before), new_place(to, before, after))
  }
}

fn old_place(path: Str, before: Ownership) -> Place {
  Place { path, owners: before.owners_of(path) }
}

// The previous owners are included, so that a change can't hide an edit from a team by taking the
// folder away at the same time.
fn new_place(path: Str, before: Ownership, after: Ownership) -> Place {
  claim is_new_place(result, path, before, after)

  var owners = before.owners_of(path)
  for team in after.owners_of(path) { owners.push_unique(team) }
  Place { path, owners }
}
