// Works out one developer's part of a change. It's done for each developer as they read, so a large
// change or a slow pattern holds up neither the feeder nor anyone else.
import ./carrying { CarriedRule }
import ./changes { Change, FileChange, MovedFolder, Place }
import ./ownership { Handover }
import ./watches { Rule }

// A change, and the rules that the developer had when it was published.
pub data Delivery { change: Frozen<Change>, rules: Frozen<List<Rule>> }

pub data Notice {
  moved_folders: List<MovedFolder>,
  carried: List<CarriedRule>,
  handovers: List<Handover>,
  files: List<FileChange<Place>>,
}

pub fn Notice.is_empty(self) -> Bool {
  @moved_folders.is_empty() and @carried.is_empty() and @handovers.is_empty() and @files.is_empty()
}

pub fn full_notice(delivery: Delivery) -> Notice {
  change = delivery.change
  outcome = carrying.carry(delivery.rules.value, change.moves)
  watcher = Watcher { rules: delivery.rules.value, carried_rules: outcome?.rules else [] }
  Notice {
    moved_folders: change.moved_folders.filter(moved => watcher.sees_move(moved.from, moved.to)),
    carried: outcome?.carried else [],
    handovers: change.handovers.filter(handover => watcher.sees_handover(handover)),
    files: change.files.filter(file => watcher.sees_file(file)),
  }
}

// A developer's rules before a change, and after it if it carried any of them.
type Watcher { rules: [Rule], carried_rules: List<Rule> }

fn Watcher.watches_old(self, place: Place) -> Bool {
  watches.covers(@rules, place.path, place.owners)
}

fn Watcher.watches_new(self, place: Place) -> Bool {
  @watches_old(place) or watches.covers(@carried_rules, place.path, place.owners)
}

fn Watcher.sees_move(self, from: Place, to: Place) -> Bool {
  @watches_old(from) or @watches_new(to)
}

fn Watcher.sees_file(self, file: FileChange<Place>) -> Bool {
  match file {
    :added(place) | :edited(place) => @watches_new(place)
    :deleted(place) => @watches_old(place)
    :moved(from, to) => @sees_move(from, to)
  }
}

// No exclusion hides a team's loss or gain from those who follow it.
fn Watcher.sees_handover(self, handover: Handover) -> Bool {
  watches.follows_any(@rules, handover.previous)
    or watches.follows_any(@rules, handover.current)
    or @watches_new(Place { path: handover.folder, owners: [] })
}
