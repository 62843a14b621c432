// The folders that one change moves. They all move at once, so two can swap places, and a folder
// can leave one that's moving too.
import bitset { BitSet }
import ./paths { Folder }
import ./refusal { Refusal }

pub data Move { from: Folder, to: Folder }

// Where a path that's in `from` ends up.
pub fn Move.destination_of(self, path: Str) -> Text { "{@to}{path[@from.size..]}" }

// The move that would undo this one.
pub fn Move.reversed(take self) -> Move { Move { from: @to, to: @from } }

pub data Moves {
  by_source: Map<Text, Move> = Map(),
  by_destination: Map<Text, Move> = Map(),
  // These are positions in `by_source`. A field in each Move would make the largest changes too
  // large to save.
  renames: BitSet = BitSet(),
}

pub fn Moves.add(edit self, move: Move, is_rename: Bool = false) {
  if move.from.is_empty() or move.to.is_empty() { fail Refusal.bad("folder") }
  if move.from == move.to or @shares_an_end(move) { fail Refusal.bad("repeat") }

  if is_rename { @renames.add(@by_source.size) }
  @by_source[move.from] = move
  @by_destination[move.to] = move
}

pub spec fn Moves.has_all(self, other: Moves) -> Bool {
  every source, move in other.by_source { @by_source.get(source) == move }
}

// Whether one of these starts where `move` does, or ends where it does.
pub fn Moves.shares_an_end(self, move: Move) -> Bool {
  @by_source.has(move.from) or @by_destination.has(move.to)
}

// Whether it was promised or found that no file in the move's destination stays where it was.
pub fn Moves.is_rename(self, move: Move) -> Bool {
  @by_source.position(move.from) is some(position) and @renames.has(position)
}

// A move comes before any that lands inside its destination, so the more exact one has the last
// word.
pub fn Moves.in_order(self) -> List<Move> {
  // No type says that the two maps agree, so this only holds because `to` is taken from the key.
  claim every move in result { @by_destination.has(move.to) }

  @by_destination.map((to, move) => Move { from: move.from, to }).sorted_by(move => move.to[..])
}

// The move that takes a path along, which is that of the deepest folder around it.
pub fn Moves.that_takes(self, path: Str) -> Move? {
  claim (result is not none) == @starts_around(path)

  for folder in paths.folders_around(path) {
    if @by_source.get(folder) is some(move) { return move }
  }

  none
}

// The old paths that these moves bring to a path, starting with the move that lands nearest.
pub fn Moves.origins_of(self, path: Str) -> List<Text> {
  claim result.is_empty() or @lands_around(path)

  var origins = List<Text>()
  for folder in paths.folders_around(path) {
    move = @by_destination.get(folder) else continue
    origin = move.reversed().destination_of(path)
    if @that_takes(origin) == move { origins.push(origin) }
  }

  origins
}

// Whether the moves alone say that no file in the folder stays, as it's in one that moves away or
// that a rename lands on.
pub fn Moves.vacates(self, folder: Str) -> Bool {
  claim result == @is_vacated(folder)

  paths.folders_around(folder).any(around => {
    @by_source.has(around) or (@by_destination.get(around) is some(move) and @is_rename(move))
  })
}

pub spec fn Moves.is_vacated(self, path: Str) -> Bool {
  any folder: Folder {
    path.starts_with(folder)
      and (@by_source.has(folder)
        or (@by_destination.get(folder) is some(move) and @is_rename(move)))
  }
}

pub spec fn Moves.starts_around(self, path: Str) -> Bool {
  any folder: Folder { path.starts_with(folder) and @by_source.has(folder) }
}

pub fn Moves.is_in_a_destination(self, path: Str) -> Bool {
  claim result == @lands_around(path)

  paths.folders_around(path).any(folder => @by_destination.has(folder))
}

pub spec fn Moves.lands_around(self, path: Str) -> Bool {
  any folder: Folder { path.starts_with(folder) and @by_destination.has(folder) }
}

// Whether all that was in the folder has left, and just one other has taken its place. Only then is
// a plain move known not to be a merge.
pub fn Moves.replaces(self, folder: Folder) -> Bool {
  @that_takes(folder) is not none and @origins_of(folder).size == 1
}
