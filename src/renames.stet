// Finds renamed folders from their files' moves. README.md has the five conditions.
import ./census { Census }
import ./drafts { Draft }
import ./moves { Move, Moves }
import ./paths

// Returns the feeder's moves, along with the renames that are found.
pub fn with_found(draft: Draft, census: Census) -> Moves {
  claim result.has_all(draft.moves)

  var by_route = Map<Move, List<Str>>(), arrivals = List<Str>()
  for file in draft.files {
    :moved(from, to) = file else continue
    arrivals.push(to)
    if route_of(from, to) is some(route) { by_route.get_or_insert(route, []).push(from) }
  }

  finder = Finder { census, given: draft.moves, arrivals: arrivals.sorted() }
  var candidates = List<Move>()
  for route, sources in by_route {
    candidates.append(finder.candidates(route, sources.sorted()))
  }

  // In this order, the folders around each one have been decided.
  candidates.sort_by(move => move.from[..])
  var moves = draft.moves
  for move in candidates {
    if moves.that_takes(move.from)?.destination_of(move.from) == move.to { continue }
    moves.add(move, is_rename: true) catch _ { panic("a folder has only one majority") }
  }

  moves
}

// A file's route is the move of the outermost folder that would take it to its new path, and that
// doesn't end at the top. All of the files that count toward one rename have the same route.
fn route_of(from: Str, to: Str) -> Move? {
  folders = paths.folders_around(from)
  count = folders.partition_point(folder => {
    to.strip_suffix(from[folder.size..]) is some(rest) and rest.ends_with("/")
  })

  outermost = try folders[..count].last()
  Move { from: outermost, to: to.trim_suffix(from[outermost.size..]) }
}

// `arrivals` is where each moved file ends, in order.
type Finder { census: read Census, given: read Moves, arrivals: List<Str> }

// The folders' moves along a route that meet the first four conditions, leaving out most of those
// that an outer one implies. `sources` is the files that took the route, in order.
//
// A path may have 2,000 folders, so they're taken in runs that hold the same moved files. If the
// files suggest one folder of a run, they suggest all of the deeper ones.
fn Finder.candidates(self, route: Move, sources: [Str]) -> List<Move> {
  var found = List<Move>()
  for at, source in sources {
    folders = paths.folders_around(source)
    var unseen = folders[
      ..folders.partition_point(folder => {
        folder.size >= route.from.size and not (at > 0 and sources[at - 1].starts_with(folder))
      })
    ]

    while unseen.first() is some(deepest) {
      count = paths.count_in(sources[at..], deepest)
      run = unseen[..unseen.partition_point(it => paths.count_in(sources[at..], it) == count)]
      unseen = unseen[run.size..]
      suggested = run[..run.partition_point(folder => @is_suggested(along(route, folder), count))]
      for free in suggested.split_where(folder => @given.shares_an_end(along(route, folder))) {
        if free.last() is some(outermost) { found.push(along(route, outermost)) }
      }
    }
  }

  found
}

fn along(route: Move, folder: Str) -> Move {
  Move { from: folder, to: route.destination_of(folder) }
}

// `count` files went from one folder to the same paths in the other, so the top doesn't end empty.
fn Finder.is_suggested(self, move: Move, count: Int) -> Bool {
  2 * count > paths.count_in(@arrivals, move.to)
    and 2 * count > @census.count_before(move.from)
    and @census.ends_empty(move.from)
    and not @census.keeps_a_file(move.to)
}
