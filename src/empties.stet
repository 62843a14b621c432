// Finds the folders that a change leaves without files.
import ./census { Census }
import ./moves { Move, Moves }
import ./paths

// Each folder that had files is taken at its new path. Just the outermost empty ones are returned.
pub fn find(census: Census, moves: Moves) -> Set<Text> {
  // A folder that stays can only be empty if it lost a file, but any that moves can be, since the
  // feeder may not have moved its files.
  stay = Move { from: "", to: "" }
  var found = taken_by(stay, moves, census, start => census.next_losing_folder(start))
  for _, move in moves.by_source {
    found.append(taken_by(move, moves, census, start => census.next_old_folder(start)))
  }

  var outermost = List<Text>()
  for folder in found.sorted() {
    if outermost.last() is some(outer) and folder.starts_with(outer) { continue }
    outermost.push(folder)
  }

  Set.of(outermost)
}

// The outermost empty folders among those that `move` takes, by their new paths. It tries those
// around each folder that `next_folder` gives, which is the first at or after a place in byte
// order.
fn taken_by(move: Move, moves: Moves, census: Census, next_folder: fn(Str) -> Text?) -> List<Text> {
  var found = List<Text>(), start: Text = move.from
  while next_folder(start) is some(deepest) and deepest.starts_with(move.from) {
    inward = paths.folders_around(deepest).filter(it => it.size >= move.from.size).reversed()
    taken = inward.find_where(it => it != move.from and moves.by_source.has(it)) else inward.size
    filled = inward[..taken].partition_point(it => not census.ends_empty(move.destination_of(it)))
    if filled < taken { found.push(move.destination_of(inward[filled])) }

    // There's no more to find in a folder that's empty, or that another move takes.
    start = match inward.get(filled) {
      some("") => break
      some(settled) => "{settled.trim_suffix("/")}0"  // The byte after a slash is a zero.
      none => "{deepest}\0"
    }
  }

  found
}
