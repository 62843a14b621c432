// Works out one developer's part of a change. It's done for each developer as they read, so a large
// change or a slow pattern holds up neither the feeder nor anyone else.
import ./changes { Change, FileChange, MovedFolder, Place }
import ./ownership { Handover }
import ./watches { Rule }

// A change, and the rules that the developer had when it was published.
pub data Delivery { change: Frozen<Change>, rules: Frozen<List<Rule>> }

pub data Notice {
  moved_folders: List<MovedFolder>,
  handovers: List<Handover>,
  files: List<FileChange<Place>>,
}

pub fn Notice.is_empty(self) -> Bool {
  @moved_folders.is_empty() and @handovers.is_empty() and @files.is_empty()
}

pub fn full_notice(delivery: Delivery) -> Notice {
  (change, rules) = (delivery.change, delivery.rules)
  Notice {
    moved_folders: change.moved_folders.filter(
      moved => is_watched(rules.value, moved.from) or is_watched(rules.value, moved.to)
    ),
    handovers: change.handovers.filter(handover => hears_of_handover(rules.value, handover)),
    files: change.files.filter(file => is_concerned(rules.value, file)),
  }
}

// No exclusion hides a team's loss or gain from those who follow it.
fn hears_of_handover(rules: [Rule], handover: Handover) -> Bool {
  watches.follows_any(rules, handover.previous)
    or watches.follows_any(rules, handover.current)
    or watches.covers(rules, handover.folder, [])
}

fn is_concerned(rules: [Rule], file: FileChange<Place>) -> Bool {
  match file {
    :added(place) | :edited(place) | :deleted(place) => is_watched(rules, place)
    :moved(from, to) => is_watched(rules, from) or is_watched(rules, to)
  }
}

fn is_watched(rules: [Rule], place: Place) -> Bool {
  watches.covers(rules, place.path, place.owners)
}
