// Works out one developer's part of a change. It's done for each developer as they read, so a large
// change or a slow pattern holds up neither the feeder nor anyone else.
import ./carrying { CarriedRule, Outcome, UncarriedRule }
import ./changes { Change, FileChange, MovedFolder, Place }
import ./footprints
import ./handovers { Handover }
import ./ownership { Team }
import ./paths { Folder }
import ./summaries { Kind, Match, Tally }
import ./watches { Rule }

// A push summarizes any more files than this.
pub const max_pushed_files = 50

// A change, and the rules that the developer had when it was published.
pub data Delivery { change: Frozen<Change>, footprint: Int, rules: Frozen<List<Rule>> }

pub data Notice {
  moved_folders: List<MovedFolder>,
  carried: List<CarriedRule>,
  uncarried: List<UncarriedRule>,
  empty_folders: List<Text>,
  handovers: List<Handover>,
  files: Files,
}

pub type Files = listed(List<FileChange<Place>>) | summarized(List<Tally>)

pub fn Files.count(self) -> Int {
  match self {
    :listed(files) => files.size
    :summarized(tallies) => tallies.sum(tally => tally.total())
  }
}

pub fn Notice.is_empty(self) -> Bool {
  @moved_folders.is_empty()
    and @carried.is_empty()
    and @uncarried.is_empty()
    and @empty_folders.is_empty()
    and @handovers.is_empty()
    and @files.count() == 0
}

pub fn notice_of(delivery: Delivery, max_listed: Size) -> Notice {
  spec rules = delivery.rules.value
  spec carried = carrying.carry(rules, delivery.change.value)?.rules else []
  spec part = delivery.change.files.filter(file => concerns(file, rules, carried))

  // **Just their part.** A list has exactly the developer's files, and a summary counts exactly
  // those.
  claim if result.files is :listed(files) { files == part and part.size <= max_listed }
  claim if result.files is :summarized(tallies) {
    tallies.sum(tally => tally.total()) == part.size and part.size > max_listed
  }

  // **Kinds.** A summary's counts of added, edited, deleted and moved files are each exact too.
  claim if result.files is :summarized(tallies) { has_same_kinds(tallies, part) }

  // **Moves.** Nobody who watched either end of a move is left out.
  claim every file in delivery.change.files {
    if file is :moved(from, to) and (is_covered(rules, from) or is_covered(rules, to)) {
      result.files.count() > 0 and if result.files is :listed(files) { files.has(file) }
    }
  }

  // **Carrying.** The developer is told of every rule that was carried, left or dropped.
  claim result.carried == (carrying.carry(rules, delivery.change.value)?.carried else [])
  claim result.uncarried == (carrying.carry(rules, delivery.change.value)?.uncarried else [])

  // **Dead watches.** They're told of just the empty folders that their rules name after carrying.
  claim every folder: Folder {
    result.empty_folders.has(folder)
      == (delivery.change.empty_folders.has(folder)
        and watches.names(carrying.carry(rules, delivery.change.value)?.rules else rules, folder))
  }

  // **Handovers.** Whatever else is in their rules, those who follow a team hear what it lost.
  claim every handover in delivery.change.handovers {
    if handover.previous.any(team => rules.has(:team(team))) { result.handovers.has(handover) }
  }

  change = delivery.change
  (watcher, outcome) = watcher_of(delivery)
  Notice {
    moved_folders: change.moved_folders.filter(moved => watcher.sees_move(moved.from, moved.to)),
    carried: outcome?.carried else [],
    uncarried: outcome?.uncarried else [],
    empty_folders: watches.named_among(outcome?.rules[..] else watcher.rules, change.empty_folders),
    handovers: change.handovers.filter(handover => watcher.sees_handover(handover)),
    files: watcher.part_of(change.files, max_listed),
  }
}

// About how much memory it takes to send the developer's part, which is built from a copy of each
// item, and then a line for each.
pub fn memory_to_send(delivery: Delivery, lists_files: Bool) -> Int {
  change = delivery.change
  (watcher, _) = watcher_of(delivery)
  var bytes = 0
  for moved in change.moved_folders {
    if watcher.sees_move(moved.from, moved.to) {
      bytes += memory_for_place(moved.from) + memory_for_place(moved.to)
    }
  }

  for handover in change.handovers {
    if watcher.sees_handover(handover) {
      teams = handover.previous + handover.current
      bytes += footprints.of_path(handover.folder, teams) + memory_for_words(handover.folder, teams)
    }
  }

  if not lists_files { return bytes }
  for file in change.files {
    if not watcher.sees_file(file) { continue }
    bytes += match file {
      :added(place) | :edited(place) | :deleted(place) => memory_for_place(place)
      :moved(from, to) => memory_for_place(from) + memory_for_place(to)
    }
  }

  bytes
}

// A place's owners are copied, but aren't in its line.
fn memory_for_place(place: Place) -> Int {
  footprints.of_place(place) + memory_for_words(place.path, [])
}

// Each word is held up to four times over, as its line is joined to the rest of the reply.
fn memory_for_words(path: Str, teams: [Team]) -> Int {
  4 * (16 + paths.escaped_size(path) + teams.sum(team => team.size + 1))
}

// A file's old place is judged by the rules before the change, and its new place by those before or
// after it.
spec fn concerns(file: FileChange<Place>, before: [Rule], after: [Rule]) -> Bool {
  match file {
    :added(place) | :edited(place) => is_covered(before, place) or is_covered(after, place)
    :deleted(place) => is_covered(before, place)
    :moved(from, to) => is_covered(before, from) or is_covered(before, to) or is_covered(after, to)
  }
}

spec fn has_same_kinds(tallies: [Tally], files: [FileChange<Place>]) -> Bool {
  every kind: Kind {
    tallies.sum(tally => tally.count_of(kind)) == files.count(file => kind_of(file) == kind)
  }
}

spec fn kind_of(file: FileChange<Place>) -> Kind {
  match file {
    :added(_) => :added
    :edited(_) => :edited
    :deleted(_) => :deleted
    :moved(_, _) => :moved
  }
}

spec fn is_covered(rules: [Rule], place: Place) -> Bool {
  watches.covers(rules, place.path, place.owners)
}

// A developer's rules before a change, and after it if it moved a folder that they name.
type Watcher { rules: [Rule], carried_rules: List<Rule> }

// Also returns what carrying did to the developer's rules.
fn watcher_of(delivery: Delivery) -> (Watcher, Outcome?) {
  outcome = carrying.carry(delivery.rules.value, delivery.change.value)
  (Watcher { rules: delivery.rules.value, carried_rules: outcome?.rules else [] }, outcome)
}

fn Watcher.watches_old(self, place: Place) -> Bool {
  watches.covers(@rules, place.path, place.owners)
}

fn Watcher.watches_new(self, place: Place) -> Bool {
  @watches_old(place) or watches.covers(@carried_rules, place.path, place.owners)
}

fn Watcher.sees_move(self, from: Place, to: Place) -> Bool {
  @watches_old(from) or @watches_new(to)
}

fn Watcher.sees_file(self, file: FileChange<Place>) -> Bool {
  claim result == concerns(file, @rules, @carried_rules)

  match file {
    :added(place) | :edited(place) => @watches_new(place)
    :deleted(place) => @watches_old(place)
    :moved(from, to) => @sees_move(from, to)
  }
}

fn Watcher.part_of(self, files: [FileChange<Place>], max_listed: Size) -> Files {
  spec part = files.filter(file => concerns(file, @rules, @carried_rules))
  claim if result is :listed(listed) { listed == part and part.size <= max_listed }
  claim if result is :summarized(tallies) {
    tallies.sum(tally => tally.total()) == part.size and part.size > max_listed
  }

  claim if result is :summarized(tallies) { has_same_kinds(tallies, part) }

  matches = @matches_in(files)
  if matches.is_empty() { return :listed([]) }
  if matches.size > max_listed { return :summarized(summaries.summarize(matches)) }
  :listed(files.filter(file => @sees_file(file)))
}

fn Watcher.matches_in(self, files: [FileChange<Place>]) -> List<Match> {
  from files
  spec part = files.filter(file => concerns(file, @rules, @carried_rules))
  claim result.size == part.size
  claim every kind: Kind {
    result.count(it => it.kind == kind) == part.count(file => kind_of(file) == kind)
  }

  var matches = List<Match>()
  for done, file in files {
    invariant matches.map(it => it.kind)
      == files[..done]
        .filter(each => concerns(each, @rules, @carried_rules))
        .map(each => kind_of(each))

    if @sees_file(file) { matches.push(@match_for(file)) }
  }

  matches
}

// A moved file is counted once: where it went, or if that isn't watched, where it was.
fn Watcher.match_for(self, file: FileChange<Place>) -> Match {
  from file
  claim result.kind == kind_of(file)

  match file {
    :added(place) => Match { kind: :added, path: place.path }
    :edited(place) => Match { kind: :edited, path: place.path }
    :deleted(place) => Match { kind: :deleted, path: place.path }
    :moved(_, to) if @watches_new(to) => Match { kind: :moved, path: to.path }
    :moved(source, _) => Match { kind: :moved, path: source.path }
  }
}

// No exclusion hides a team's loss or gain from those who follow it.
fn Watcher.sees_handover(self, handover: Handover) -> Bool {
  watches.follows_any(@rules, handover.previous)
    or watches.follows_any(@rules, handover.current)
    or @watches_new(Place { path: handover.folder, owners: [] })
}
