// A folder's residents are the teams that owned it, or anything in it, before a change. Carrying
// needs them to keep an exclusion off a team's files. The old ownership rules are gone by the time
// that a developer reads the change, so it saves the residents of two kinds of folder:
//
// - A destination, whose files a merge may put under an exclusion.
// - An origin, which is an old path whose files a move brings to a destination.
//
// Each kind has its writer and its reader below. They're saved in one map, `Change.resident_teams`,
// where an entry of either kind is just its folder's residents. What differs is what it means for a
// folder to have no entry.
import ./changes { Change }
import ./moves { Move, Moves }
import ./ownership { Ownership, Team }
import ./paths { Folder }

type ByFolder = Map<Text, List<Team>>

pub fn record(moves: Moves, before: Ownership) -> Map<Text, List<Team>> {
  var residents = ByFolder()
  add_destinations(edit residents, moves, before)
  add_origins(edit residents, moves, before)
  residents
}

// ## Destinations
// One with no entry had no residents.

fn add_destinations(edit residents: ByFolder, moves: Moves, before: Ownership) {
  for destination, move in moves.by_destination {
    teams = before.teams_in(move.to)
    if not teams.is_empty() { residents[destination] = teams }
  }
}

pub fn was_in_destination(change: Change, team: Team, move: Move) -> Bool {
  change.resident_teams.get(move.to)?.has(team) == true
}

// ## Origins
// One with no entry goes by the nearest folder around it that has one, or that moves. Most folders
// that move have no residents but their owners, which `Change.moved_folders` already gives. Listing
// those again would make the largest changes too large to save.

fn add_origins(edit residents: ByFolder, moves: Moves, before: Ownership) {
  var mixed = Set<Text>()  // The moved folders that have more residents than owners.
  for source, move in moves.by_source {
    if before.teams_in(move.from).size > before.owners_of(source).size { mixed.add(source) }
  }

  for destination, _ in moves.by_destination {
    for origin in moves.origins_of(destination) {
      if moves.that_takes(origin) is some(move) and mixed.has(move.from) {
        residents[origin] = before.teams_in(origin)
      }
    }
  }
}

// If this is false, the team owned nothing in this folder, which the change moves.
pub fn may_have_been_in_origin(change: Change, team: Team, folder: Folder) -> Bool {
  for around in paths.folders_around(folder) {
    if change.resident_teams.get(around) is some(teams) { return teams.has(team) }
    if change.moves.by_source.get(around) is some(move) {
      at = change.moved_folders.partition_point(moved => moved.to.path < move.to)
      return change.moved_folders[at].from.owners.has(team)
    }
  }

  true
}
