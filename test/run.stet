// Runs the built broker at its real size: thousands of developers on real sockets, a stream of
// small changes, and then the largest change that's allowed. Tests of behavior go in
// src/main.tests.
import exec
import io
import net
import settings
import tasks
import unix
import server/listener

const developer_count = 2_000
const module_count = 500
const files_per_module = 200  // Together that's 100,000 files, which is the most lines in a change.

type Client { socket: net.Conn, connection: listener.Connection }

fn token_of(name: Str) -> Text { "a-long-enough-token-for-{name}" }

fn Client.new(port: net.Port, name: Str) -> Client {
  socket = net.connect("127.0.0.1", port)
  connection = listener.wrap_outgoing(socket.id(), 120s)
  var client = Client { socket, connection }
  client.send("LOGIN {token_of(name)}")
  if not client.read().ends_with(" {name}") { panic("{name} couldn't sign in") }
  client
}

fn Client.send(edit self, lines: Str) {
  @connection.send("{lines}\n")
  @connection.flush()
}

fn Client.read(edit self) -> Text { @connection.read_line(1 << 16).utf8_lossy() }

fn Client.receive(edit self, expected: Str) {
  line = @read()
  if line != expected { panic("expected {expected}, but got {line}") }
}

// Reads a summary, and checks that its folders add up to the number of files.
fn Client.receive_summary(edit self, header: Str, file_count: Int) {
  @receive("{header} {file_count}")
  var total = 0
  loop {
    line = @read()
    match line.words().list() {
      ["FOLDER", _, count, ..] => total += count.to_int() else panic("bad count in {line}")
      ["MOVE", "src/", "lib/"] | ["CARRIED", ..] | ["OWNERS", ..] => {}
      ["END"] => break
      else => panic("unexpected {line}")
    }
  }

  if total != file_count { panic("the summary has {total} files, and not {file_count}") }
}

// Each developer watches one module, by its folder or its team. One in twenty also watches a kind
// of file that's in the largest change, but not in the small ones.
fn watches_everything(developer: Int) -> Bool { developer % 20 == 0 }

fn subscribe(port: net.Port) -> List<Client> {
  var clients = List<Client>()
  for developer in 0..developer_count {
    module = developer % module_count
    own = if developer < developer_count / 2 { "INCLUDE src/m{module}/" } else { "TEAM t{module}" }
    wide = if watches_everything(developer) { "INCLUDE **/*.c" } else { "INCLUDE **/*.rs" }
    var client = Client(port, "dev{developer}")
    client.send("{own}\n{wide}\nEXCLUDE **/*.md\nFOLLOW")
    clients.push(client)
  }

  for edit client in clients {
    for expected in ["OK", "OK", "OK", "OK 1"] { client.receive(expected) }
  }

  clients
}

fn small_changes(edit feeder: Client, edit developers: List<Client>) {
  for module in 0..module_count {
    feeder.send("PUBLISH {module + 2} small\nEDIT src/m{module}/a.h\nEDIT src/m{module}/a.md\nEND")
    feeder.receive("OK {module + 2}")
  }

  for developer in 0..developer_count {
    module = developer % module_count
    for expected in ["CHANGE {module + 2} small 1", "EDIT src/m{module}/a.h", "END"] {
      developers[developer].receive(expected)
    }
  }
}

// This moves the whole tree, in nearly 16 MiB. The files aren't in order, and each has its own
// folder.
fn largest_change(edit feeder: Client, edit developers: List<Client>) {
  number = module_count + 2
  var lines = "PUBLISH {number} huge\nMOVE src/ lib/\n"
  for file in 0..files_per_module {
    for module in 0..module_count {
      if file == 0 and module == 0 { continue }  // The folder's move has taken a line.
      path = "m{module}/{"long-name/".repeat(6)}d{file}/f.c"
      lines.add("MOVE src/{path} lib/{path}\n")
    }
  }

  feeder.send("{lines}END")
  feeder.receive("OK {number}")

  all_files = module_count * files_per_module - 1
  for developer in 0..developer_count {
    file_count = if watches_everything(developer) { all_files } else { files_per_module }
    developers[developer].receive_summary("CHANGE {number} huge", file_count)
  }

  // The last developer who watches everything follows a team, and so has no CARRIED line.
  edit reader = developers[developer_count - 20]
  reader.send("SHOW {number}")
  reader.receive("OK {all_files + 1}")
  reader.receive("OWNERS lib/m480/ was= now=t480")
  for _ in 0..all_files {
    if not reader.read().starts_with("MOVE src/") { panic("SHOW left out a file") }
  }
}

// Every developer now watches their module in its new place, and no longer in the old one.
fn change_after_move(edit feeder: Client, edit developers: List<Client>) {
  number = module_count + 3
  edits = List.filled_by(module_count, i => "EDIT lib/m{i}/a.h\nADD src/m{i}/a.h\n")
  feeder.send("PUBLISH {number} after\n{edits.join("")}END")
  feeder.receive("OK {number}")
  for developer in 0..developer_count {
    for expected in ["CHANGE {number} after 1", "EDIT lib/m{developer % module_count}/a.h", "END"] {
      developers[developer].receive(expected)
    }
  }
}

fn too_large_changes(port: net.Port) {
  for body in ["ADD a\n".repeat(100_001), "ADD {"a".repeat(4_092)}\n".repeat(4_097)] {
    var feeder = Client(port, "ci")
    feeder.send("PUBLISH {module_count + 4} over\n{body}END")
    feeder.receive("BYE too_long")
  }

  // These lines are within the limits, but not once the owners are added to each path.
  var feeder = Client(port, "ci")
  teams = List.filled_by(16, i => "{i}".pad_end(64, 'x')).join(" ")
  edits = List.filled_by(70_000, i => "EDIT new/{i}\n").join("")
  feeder.send("PUBLISH {module_count + 4} over\nOWNERS new/ {teams}\n{edits}END\nWHO new/")
  feeder.receive("ERR too_large")
  feeder.receive("OK 0")
}

// Rules are carried while a change is saved, so everyone waits for the slowest list. These have
// deep folders, and exclusions that match them in many ways. The broker may refuse any of them.
fn tangled_rules(port: net.Port, edit feeder: Client) {
  longest = List.filled_by(
    50,
    i => "INCLUDE a/{"a/".repeat(100)}i{i}*\nEXCLUDE a/{"**/*/".repeat(50)}e{i}\n",
  )
  offer_rules(Client(port, "tangled-a"), longest.join(""))

  // Of the lists that fit, this is among the slowest that a search found.
  exclusions = List.filled_by(2, i => "EXCLUDE b/**/{"b/".repeat(496)}e{i}\n")
  offer_rules(Client(port, "tangled-b"), "INCLUDE b/{"b/".repeat(998)}i*\n{exclusions.join("")}")

  number = module_count + 4
  started = Clock.monotonic()
  feeder.send("PUBLISH {number} tangled\nMOVE a/ c/\nMOVE b/ d/\nEND")
  feeder.receive("OK {number}")
  taken = Clock.monotonic() - started
  Log.line("carried the tangled rules in {taken}")

  // This takes about 3 s in a release, and 9 s in the quick build that scripts may get.
  if taken > 40s { panic("two developers' rules held up a change") }
}

fn offer_rules(take developer: Client, rules: Str) {
  for rule in rules.lines() {
    developer.send(rule)
    if developer.read() is not "OK" | "ERR too_many" { panic("a rule couldn't be added") }
  }
}

// Moved folders aren't summarized, so each of these followers gets 8 MB, which together is far more
// than the broker has. They're a little slow to start reading.
fn sweeping_folder_moves(port: net.Port) {
  var followers = List.filled_by(100, i => Client(port, "dev{i}"))
  for edit follower in followers {
    follower.send("INCLUDE /\nFOLLOW")
    for expected in ["OK", "OK 0"] { follower.receive(expected) }
  }

  name = "x".repeat(1_000)
  moves = List.filled_by(4_000, i => "MOVE a/{name}{i.zero_pad(4)}/ b/{name}{i.zero_pad(4)}/")
  var feeder = Client(port, "ci")
  feeder.send("PUBLISH 1 sweep\n{moves.join("\n")}\nEND")
  feeder.receive("OK 1")

  _ = tasks.sleep(500ms)
  tasks.each(edit followers, (_, edit follower) => {
    follower.receive("CHANGE 1 sweep 0")
    for move in moves { follower.receive(move) }
    follower.receive("END")
  })
}

// These come to nearly 16 MiB, and each path is saved several times over.
fn most_folder_moves(verb: Str) -> Text {
  name = "x".repeat(72)
  moves = List.filled_by(100_000, i => "{verb} a{name}{i.zero_pad(5)}/ b{name}{i.zero_pad(5)}/\n")
  "PUBLISH 1 folders\n{moves.join("")}END"
}

fn enough_memory(port: net.Port, change: Str) {
  var feeder = Client(port, "ci")
  feeder.send(change)
  feeder.receive("OK 1")
}

fn too_little_memory(port: net.Port) {
  var feeder = Client(port, "ci")
  feeder.send(most_folder_moves("MOVE"))
  reply = feeder.read()
  if reply is not "ERR unsaved" | "ERR unsure" | "BYE full" { panic("unexpected {reply}") }

  var next = Client(port, "ci")
  next.send("LATEST\nPUBLISH 1 small\nADD a\nEND")
  for expected in ["OK 0", "OK 1"] { next.receive(expected) }
}

// It takes about a second, as it might on a real network.
fn send_slowly(port: net.Port, change: Str) -> Text {
  var feeder = Client(port, "ci")
  for lines in change.lines().chunks(5_000) {
    _ = tasks.sleep(50ms)
    feeder.send(lines.join("\n"))
  }

  feeder.read()
}

// Whether memory runs out in reading, parsing or saving, each feeder gets a reply, and it's true.
fn any_memory(port: net.Port) {
  change = most_folder_moves("MOVE")
  replies = tasks.map_index(2, _ => send_slowly(port, change))
  for reply in replies {
    if reply is not "OK 1" | "ERR order 2" | "ERR unsaved" | "ERR unsure" | "BYE full" {
      panic("unexpected {reply}")
    }
  }

  var next = Client(port, "ci")
  next.send("PUBLISH 1 small\nADD a\nEND")
  is_true = match next.read() {
    "OK 1" => not replies.has("OK 1") and not replies.has("ERR order 2")
    "ERR order 2" => replies.has("OK 1") or replies.has("ERR unsure") or replies.has("BYE full")
    else => false
  }

  if not is_true { panic("the feeders were wrongly told {replies}") }

  // By now, a change 1 has been saved.
  again = send_slowly(port, change)
  if again is not "ERR order 2" | "BYE full" { panic("a saved change got {again}") }
}

fn with_broker<E>(port: net.Port, data: Str, limit: Literal, scenario: fn() fails E) {
  program = Env.get("PROGRAM") else panic("PROGRAM isn't set")
  words: List<Text> = ["--listen", "127.0.0.1:{port}", "--tokens", "tokens", "--data", data]
  memory = exec.EnvVar { name: "STET_MEMORY", value: "{limit}" }
  start = exec.Start { output: :pipe, error: :inherit, settings: [memory] }
  :started(server) =
    exec.start(exec.any_program(program, words), start) else panic("the broker didn't start")
  if Exec.stream(server, :output)?.next() is none { panic("the broker didn't start") }

  scenario()

  // On Windows, :term is a kill.
  stopped = exec.stop(server, :term, 10s)
  if stopped is not :exited(0) and Process.system() is not :windows {
    panic("the broker didn't stop cleanly")
  }
}

fn full_load(port: net.Port) {
  var feeder = Client(port, "ci")
  owners = List.filled_by(module_count, i => "OWNERS src/m{i}/ t{i}\n")
  feeder.send("PUBLISH 1 owners\n{owners.join("")}END")
  feeder.receive("OK 1")

  started = Clock.monotonic()
  var developers = subscribe(port)
  Log.line("subscribed after {Clock.monotonic() - started}")
  small_changes(edit feeder, edit developers)
  Log.line("delivered the small changes after {Clock.monotonic() - started}")
  largest_change(edit feeder, edit developers)
  Log.line("delivered the largest change after {Clock.monotonic() - started}")
  change_after_move(edit feeder, edit developers)
  too_large_changes(port)
  tangled_rules(port, edit feeder)
}

fn main() {
  port = settings.port("PORT") else panic("PORT isn't set")
  names = List.filled_by(developer_count, i => "dev{i}") + ["tangled-a", "tangled-b"]
  accounts = names.map(name => "{name} 1 {token_of(name)}\n")
  io.save("tokens", "ci 2 {token_of("ci")}\n{accounts.join("")}")

  with_broker(port, "sweep", "512M", () => sweeping_folder_moves(port))
  for verb in ["MOVE", "RENAME"] {
    with_broker(port, verb, "768M", () => enough_memory(port, most_folder_moves(verb)))
  }

  with_broker(port, "short", "256M", () => too_little_memory(port))
  limits: List<Literal> = ["16M", "32M", "64M", "128M", "450M", "700M"]
  for limit in limits { with_broker(port, limit, limit, () => any_memory(port)) }

  with_broker(port, "load", "4G", () => full_load(port))
}
