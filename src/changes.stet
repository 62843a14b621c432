// A change as it's saved. A developer may read it much later, so it has all that their part depends
// on, apart from their rules.
import ./handovers { Handover }
import ./moves { Move, Moves }
import ./ownership { Team }
import ./paths { Folder }

// The feeder numbers its changes from 1. The number 0 stands for the time before the first.
pub type ChangeNumber = Int where 0 <= it <= 1_000_000_000_000_000

// The feeder's own name for a change, such as a commit's hash.
pub type Label = Text where is_word(it)

fn is_word(text: Str) -> Bool {
  1 <= text.size <= 100 and text.bytes.all(c => c is '!'..='~')
}

// P is a FilePath as the feeder sends it, and a Place once it's published.
pub type FileChange<P> = added(P) | edited(P) | deleted(P) | moved(from: P, to: P)

// A file or a folder, and the teams that should hear about a change to it.
pub data Place { path: Text, owners: List<Team> }

pub data MovedFolder { from: Place, to: Place }

pub fn MovedFolder.move(self) -> Move { Move { from: @from.path, to: @to.path } }

pub data Change {
  number: ChangeNumber,
  label: Label,
  moves: Moves,
  moved_folders: List<MovedFolder>,  // These are in the order of their destinations.
  handovers: List<Handover>,
  files: List<FileChange<Place>>,
  // The teams that owned anything in some folders before the change. residents.stet says which.
  resident_teams: Map<Text, List<Team>> = Map(),
  // With DETECT, the outermost folders that had files and now have none, by their new paths.
  empty_folders: Set<Text> = Set(),
}

// The moves that land in a folder, and not on it.
pub fn Change.moves_inside(self, folder: Folder) -> [MovedFolder] {
  later = @moved_folders[@moved_folders.partition_point(moved => moved.to.path <= folder)..]
  later[..later.partition_point(moved => moved.to.path.starts_with(folder))]
}

// Visits the moves that start inside a folder, and land in it, on it or around it, for as long as
// `visit` returns true.
pub fn Change.each_move_within(self, folder: Folder, visit: fn(Str, Str) -> Bool) {
  for around in paths.folders_around(folder) {
    move = @moves.by_destination.get(around) else continue
    if is_inside(move.from, folder) and not visit(move.from, move.to) { return }
  }

  for moved in @moves_inside(folder) {
    if is_inside(moved.from.path, folder) and not visit(moved.from.path, moved.to.path) { return }
  }
}

fn is_inside(path: Str, folder: Str) -> Bool {
  path.size > folder.size and path.starts_with(folder)
}
