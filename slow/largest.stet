// Checks the memory that README.md advises. With a full history, it saves two of each kind of
// change that takes the most memory, and reads them. This takes minutes, so the gate doesn't run
// it.
import net
import settings
import ../test/broker { Client, save_tokens, with_broker }

const advised_memory: Literal = "8G"

// For the room that they take on disk, the shortest names take the most memory.
const old_teams = "a b c d e f g h i j k l m n o p"
const new_teams = "A B C D E F G H I J K L M N O P"

// `count` is as many as the limits allow, or within 2% of that. Each gives `pushed` lines by
// FOLLOW, and `shown` by SHOW.
table Kind      | count: Size | pushed: Int | shown: Int {
  renames       | 100_000     | 2           | 2
  found_renames | 99_997      | 2           | 3
  escaped_files | 100_000     | 0           | 1
  escaped_rules | 16_200      | 1           | 1
  shared_rules  | 905_000     | 1           | 1
}

// These come in earlier changes. One move then hands over any number of rules.
fn Kind.rules(self) -> List<Text> {
  match self {
    :renames | :found_renames | :escaped_files => ["OWNERS a/ {old_teams}", "OWNERS b/ {new_teams}"]
    :escaped_rules =>
      List.filled_by(@count, i => "OWNERS a/{"*".repeat(4_080)}{i}/ a") + ["OWNERS / b"]
    :shared_rules => List.filled_by(@count, i => "OWNERS a/{i.to_radix(36, 1)}/ {old_teams}")
      + ["OWNERS / {new_teams}"]
  }
}

fn Kind.change(self, from: Str, to: Str) -> List<Text> {
  match self {
    :renames => List.filled_by(@count, i => "RENAME {from}{i}/ {to}{i}/")
    :found_renames =>
      List.filled_by(@count, i => "MOVE {from}{i}/f {to}{i}/f") + ["DETECT", "HAVE a/k", "HAVE b/k"]
    :escaped_files => {
      name = "*".repeat(73)
      List.filled_by(@count, i => "MOVE {from}{name}{i} {to}{name}{i}")
    }
    :escaped_rules | :shared_rules => ["MOVE {from} {to}"]
  }
}

fn latest_number(edit client: Client) -> Int {
  client.send("LATEST")
  client.read().words().get(1)?.to_int() else panic("LATEST gave no number")
}

fn publish_next(edit feeder: Client, lines: [Text]) {
  number = latest_number(edit feeder) + 1
  _ = feeder.publish(number, lines)
}

fn fill_history(edit feeder: Client, edit developer: Client) {
  first = latest_number(edit feeder) + 1
  lines = List.filled_by(2_000, i => "EDIT {"x".repeat(4_000)}{i}")
  loop {
    publish_next(edit feeder, lines)
    developer.send("SHOW {first}")
    if developer.read() == "ERR expired" { return }
  }
}

// A move of rules has one line of its own.
fn read_latest(port: net.Port, kind: Kind) {
  own = if kind is :escaped_rules | :shared_rules { 1 } else { 0 }
  var ann = Client(port, "ann")
  latest = latest_number(edit ann)
  ann.send("SHOW {latest}")
  ann.receive("OK {kind.count * kind.shown + own}")
  for _ in 0..kind.count * kind.shown + own { _ = ann.read() }

  ann.send("FOLLOW {latest - 1}")
  ann.receive("OK {latest}")
  ann.receive("CHANGE {latest} c{latest} {kind.count * (kind.shown - kind.pushed)}")
  var count = 0
  loop {
    line = ann.read()
    if line == "END" { break }
    if not line.starts_with("FOLDER ") { count += 1 }
  }

  if count != kind.count * kind.pushed + own { panic("the push has {count} lines") }
}

fn save_and_read(port: net.Port, kind: Kind) {
  var feeder = Client(port, "ci"), ann = Client(port, "ann")
  for lines in kind.rules().chunks(4_000) { publish_next(edit feeder, lines) }
  fill_history(edit feeder, edit ann)
  ann.send("INCLUDE /")
  ann.receive("OK")

  // The first may be larger than the whole history, and is still held while the second is saved.
  for (from, to) in [("a/", "b/"), ("b/", "a/")] {
    publish_next(edit feeder, kind.change(from, to))
    read_latest(port, kind)
  }
}

fn main() {
  port = settings.port("PORT") else panic("PORT isn't set")
  save_tokens(["ann"])
  for kind in Kind.all {
    with_broker(port, kind.name, advised_memory, () => save_and_read(port, kind))
    with_broker(port, kind.name, advised_memory, () => read_latest(port, kind))
    Log.line("{kind.name} fit")
  }
}
