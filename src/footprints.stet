// About how many bytes of memory a saved change takes, which is what the history is measured in.
import ./changes { Change, Place }
import ./handovers { Handover }
import ./ownership { Team }

pub fn of_change(change: Change) -> Int {
  files = change.files.sum(file => match file {
    :added(place) | :edited(place) | :deleted(place) => of_place(place)
    :moved(from, to) => of_place(from) + of_place(to)
  })

  // A moved folder's paths are also in both of the maps in `moves`.
  folders = change.moved_folders.sum(moved => 4 * (of_place(moved.from) + of_place(moved.to)))
  handovers = change.handovers.sum(handover => of_handover(handover))
  residents = change.resident_teams.map((folder, teams) => of_path(folder, teams)).sum()
  empty = change.empty_folders.map(folder => of_path(folder, [])).sum()
  512 + files + folders + handovers + residents + empty
}

pub fn of_place(place: Place) -> Int { of_path(place.path, place.owners) }

fn of_handover(handover: Handover) -> Int {
  of_path(handover.folder, handover.previous + handover.current)
}

pub fn of_path(path: Str, teams: [Team]) -> Int {
  128 + path.size + teams.sum(team => 48 + team.size)
}
