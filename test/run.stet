// Runs the built broker at its real size: thousands of developers on real sockets, a stream of
// small changes, and then the largest change that's allowed. Tests of behavior go in
// src/scenes/.
import net
import settings
import ./broker { Client, change_text, save_tokens, with_broker }

const developer_count = 2_000
const module_count = 500
const files_per_module = 200  // Together that's 100,000 files, which is the most lines in a change.

// Reads a summary, and checks that its folders add up to the number of files.
fn receive_summary(edit client: Client, header: Str, handover: Str, file_count: Int) {
  client.receive("{header} {file_count}")
  var total = 0, has_handover = false
  loop {
    line = client.read()
    match line.words().list() {
      ["FOLDER", _, count, ..] => total += count.to_int() else panic("bad count in {line}")
      ["MOVE", "src/", "lib/"] | ["CARRIED", ..] => {}
      ["OWNERS", ..] if line == handover and not has_handover => has_handover = true
      ["END"] if has_handover => break
      else => panic("unexpected {line}")
    }
  }

  if total != file_count { panic("the summary has {total} files, and not {file_count}") }
}

// Each developer watches one module, by its folder or its team. One in twenty also watches a kind
// of file that's in the largest change, but not in the small ones.
fn watches_everything(developer: Int) -> Bool { developer % 20 == 0 }

fn subscribe(port: net.Port) -> List<Client> {
  var clients = List<Client>()
  for developer in 0..developer_count {
    module = developer % module_count
    own = if developer < developer_count / 2 { "INCLUDE src/m{module}/" } else { "TEAM t{module}" }
    wide = if watches_everything(developer) { "INCLUDE **/*.c" } else { "INCLUDE **/*.rs" }
    var client = Client(port, "dev{developer}")
    client.send("{own}\n{wide}\nEXCLUDE **/*.md\nFOLLOW")
    clients.push(client)
  }

  for edit client in clients {
    for expected in ["OK", "OK", "OK", "OK 1"] { client.receive(expected) }
  }

  clients
}

fn small_changes(edit feeder: Client, edit developers: List<Client>) {
  for module in 0..module_count {
    _ = feeder.publish(module + 2, ["EDIT src/m{module}/a.h", "EDIT src/m{module}/a.md"])
  }

  for developer in 0..developer_count {
    module = developer % module_count
    for expected in ["CHANGE {module + 2} c{module + 2} 1", "EDIT src/m{module}/a.h", "END"] {
      developers[developer].receive(expected)
    }
  }
}

// The largest change leaves the small changes' files behind, so they lose their owners.
fn handover_for(developer: Int) -> Text {
  module = developer % module_count
  "OWNERS src/m{module}/ was=t{module} now="
}

// This moves the whole tree, in nearly 16 MiB. The files aren't in order, and each has its own
// folder.
fn largest_change(edit feeder: Client, edit developers: List<Client>) {
  number = module_count + 2
  var lines: List<Text> = ["MOVE src/ lib/"]
  for file in 0..files_per_module {
    for module in 0..module_count {
      if file == 0 and module == 0 { continue }  // The folder's move has taken a line.
      path = "m{module}/{"long-name/".repeat(6)}d{file}/f.c"
      lines.push("MOVE src/{path} lib/{path}")
    }
  }

  _ = feeder.publish(number, lines)

  all_files = module_count * files_per_module - 1
  for developer in 0..developer_count {
    file_count = if watches_everything(developer) { all_files } else { files_per_module }
    handover = handover_for(developer)
    receive_summary(edit developers[developer], "CHANGE {number} c{number}", handover, file_count)
  }

  // The last developer who watches everything follows a team, and so has no CARRIED line.
  edit reader = developers[developer_count - 20]
  reader.send("SHOW {number}")
  reader.receive("OK {all_files + 1}")
  reader.receive(handover_for(developer_count - 20))
  for _ in 0..all_files {
    if not reader.read().starts_with("MOVE src/") { panic("SHOW left out a file") }
  }
}

// Every developer now watches their module in its new place, and no longer in the old one.
fn change_after_move(edit feeder: Client, edit developers: List<Client>) {
  number = module_count + 3
  edits = List.filled_by(module_count, i => "EDIT lib/m{i}/a.h")
  additions = List.filled_by(module_count, i => "ADD src/m{i}/a.h")
  _ = feeder.publish(number, edits + additions)
  for developer in 0..developer_count {
    for expected in [
      "CHANGE {number} c{number} 1",
      "EDIT lib/m{developer % module_count}/a.h",
      "END",
    ] {
      developers[developer].receive(expected)
    }
  }
}

fn too_large_changes(port: net.Port) {
  for (count, path_size) in [(100_001, 1), (4_097, 4_092)] {
    var feeder = Client(port, "ci")
    feeder.send(change_text(module_count + 4, List.filled(count, "ADD {"a".repeat(path_size)}")))
    feeder.receive("BYE too_long")
  }

  // These lines are within the limits, but not once the owners are added to each path.
  var feeder = Client(port, "ci")
  teams = List.filled_by(16, i => "{i}".pad_end(64, 'x')).join(" ")
  edits = List.filled_by(70_000, i => "EDIT new/{i}")
  feeder.send("{change_text(module_count + 4, edits + ["OWNERS new/ {teams}"])}\nWHO new/")
  feeder.receive("ERR too_large")
  feeder.receive("OK 0")
}

// Rules are carried while a change is saved, so everyone waits for the slowest list. These have
// deep folders, and exclusions that match them in many ways. The broker may refuse any of them.
fn tangled_rules(port: net.Port, edit feeder: Client) {
  longest = List.filled_by(
    50,
    i => "INCLUDE a/{"a/".repeat(100)}i{i}*\nEXCLUDE a/{"**/*/".repeat(50)}e{i}\n",
  )
  offer_rules(Client(port, "tangled-a"), longest.join(""))

  // Of the lists that fit, this is among the slowest that are known. Each ending is part of the
  // folders' name, so no quick search rules a pattern out.
  name = "abcdefghijklmnopqrstuvwxyz0123456789"
  folders = "{name}/".repeat(11)
  slowest = List.filled_by(33, i => "INCLUDE b/i{i}/{folders}\n")
    + List.filled_by(33, i => "EXCLUDE d/**/{folders}{name[i..]}\n")
    + List.filled_by(33, i => "EXCLUDE b*/**/{folders}{name[i..]}\n")
  offer_rules(Client(port, "tangled-b"), slowest.join(""))

  taken = feeder.publish(module_count + 4, ["MOVE a/ c/", "MOVE b/ d/"])
  Log.line("carried the tangled rules in {taken}")

  // This takes about 0.2 s in a release, and longer in the quick build that scripts may get.
  if taken > 5s { panic("two developers' rules held up a change") }
}

// Five developers offer a few deep patterns each, and a sixth has a long but ordinary list.
fn several_slow_lists(port: net.Port) {
  exclusions = List.filled_by(2, i => "EXCLUDE b/**/{"b/".repeat(496)}e{i}\n").join("")
  for i in 0..5 {
    offer_rules(Client(port, "dev{i}"), "INCLUDE {"b/".repeat(999)}i*\n{exclusions}")
  }

  var sixth = Client(port, "dev5"), carried = List<Text>()
  for i in 0..100 {
    kind = if i < 50 { "INCLUDE" } else { "EXCLUDE" }
    rest = "{"b/".repeat(13)}m{i}/**/test/*.go"
    sixth.send("{kind} b/{rest}")
    sixth.receive("OK")
    carried.push("CARRIED {kind} b/{rest} d/{rest}")
  }

  var feeder = Client(port, "ci")
  taken = feeder.publish(1, ["MOVE b/ d/"])
  if taken > 2s { panic("six developers' rules held up a move") }

  sixth.send("SHOW 1")
  for expected in ["OK 100"] + carried { sixth.receive(expected) }
}

fn offer_rules(take developer: Client, rules: Str) {
  for rule in rules.lines() {
    developer.send(rule)
    if developer.read() is not "OK" | "ERR too_many" { panic("a rule couldn't be added") }
  }
}

fn full_load(port: net.Port) {
  var feeder = Client(port, "ci")
  _ = feeder.publish(1, List.filled_by(module_count, i => "OWNERS src/m{i}/ t{i}"))

  started = Clock.monotonic()
  var developers = subscribe(port)
  Log.line("subscribed after {Clock.monotonic() - started}")
  small_changes(edit feeder, edit developers)
  Log.line("delivered the small changes after {Clock.monotonic() - started}")
  largest_change(edit feeder, edit developers)
  Log.line("delivered the largest change after {Clock.monotonic() - started}")
  change_after_move(edit feeder, edit developers)
  too_large_changes(port)
  tangled_rules(port, edit feeder)
}

fn main() {
  port = settings.port("PORT") else panic("PORT isn't set")
  save_tokens(List.filled_by(developer_count, i => "dev{i}") + ["tangled-a", "tangled-b"])
  with_broker(port, "slow", "768M", () => several_slow_lists(port))
  with_broker(port, "load", "4G", () => full_load(port))
}
