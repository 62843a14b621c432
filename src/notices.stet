// Works out one developer's part of a change. It's done for each developer as they read, so a large
// change or a slow pattern holds up neither the feeder nor anyone else.
import ./changes { Change, FileChange, Place }
import ./watches { Rule }

// A change, and the rules that the developer had when it was published.
pub data Delivery { change: Frozen<Change>, rules: Frozen<List<Rule>> }

pub data Notice { files: List<FileChange<Place>> }

pub fn Notice.is_empty(self) -> Bool { @files.is_empty() }

pub fn full_notice(delivery: Delivery) -> Notice {
  Notice { files: delivery.change.files.filter(file => is_concerned(delivery.rules.value, file)) }
}

fn is_concerned(rules: [Rule], file: FileChange<Place>) -> Bool {
  match file {
    :added(place) | :edited(place) | :deleted(place) => is_watched(rules, place)
    :moved(from, to) => is_watched(rules, from) or is_watched(rules, to)
  }
}

fn is_watched(rules: [Rule], place: Place) -> Bool {
  watches.covers(rules, place.path, place.owners)
}
