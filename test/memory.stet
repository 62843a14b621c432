// Runs the built broker under limits on memory, which a scene doesn't have.
import net
import settings
import tasks
import ./broker { Client, change_text, save_tokens, with_broker }

// Moved folders aren't summarized, so each of these followers gets 8 MB, which together is far more
// than the broker has. They're a little slow to start reading.
fn sweeping_folder_moves(port: net.Port) {
  var followers = List.filled_by(100, i => Client(port, "dev{i}"))
  for edit follower in followers {
    follower.send("INCLUDE /\nFOLLOW")
    for expected in ["OK", "OK 0"] { follower.receive(expected) }
  }

  name = "x".repeat(1_000)
  moves = List.filled_by(4_000, i => "MOVE a/{name}{i.zero_pad(4)}/ b/{name}{i.zero_pad(4)}/")
  var feeder = Client(port, "ci")
  _ = feeder.publish(1, moves)

  _ = tasks.sleep(500ms)
  tasks.each(edit followers, (_, edit follower) => {
    follower.receive("CHANGE 1 c1 0")
    for move in moves { follower.receive(move) }
    follower.receive("END")
  })
}

// These come to nearly 16 MiB, and each path is saved several times over.
fn most_folder_moves(verb: Str) -> List<Text> {
  name = "x".repeat(72)
  List.filled_by(100_000, i => "{verb} a{name}{i.zero_pad(5)}/ b{name}{i.zero_pad(5)}/")
}

fn enough_memory(port: net.Port, lines: [Text]) {
  var feeder = Client(port, "ci")
  _ = feeder.publish(1, lines)
}

fn too_little_memory(port: net.Port) {
  var feeder = Client(port, "ci")
  feeder.send(change_text(1, most_folder_moves("MOVE")))
  reply = feeder.read()
  if reply is not "ERR unsaved" | "ERR unsure" | "BYE full" { panic("unexpected {reply}") }

  var next = Client(port, "ci")
  next.send("LATEST\n{change_text(1, ["ADD a"])}")
  for expected in ["OK 0", "OK 1"] { next.receive(expected) }
}

// It takes about a second, as it might on a real network.
fn send_slowly(port: net.Port, change: Str) -> Text {
  var feeder = Client(port, "ci")
  for lines in change.lines().chunks(5_000) {
    _ = tasks.sleep(50ms)
    feeder.send(lines.join("\n"))
  }

  feeder.read()
}

// Whether memory runs out in reading, parsing or saving, each feeder gets a reply, and it's true.
fn any_memory(port: net.Port) {
  change = change_text(1, most_folder_moves("MOVE"))
  replies = tasks.map_index(2, _ => send_slowly(port, change))
  for reply in replies {
    if reply is not "OK 1" | "ERR order 2" | "ERR unsaved" | "ERR unsure" | "BYE full" {
      panic("unexpected {reply}")
    }
  }

  var next = Client(port, "ci")
  next.send(change_text(1, ["ADD a"]))
  is_true = match next.read() {
    "OK 1" => not replies.has("OK 1") and not replies.has("ERR order 2")
    "ERR order 2" => replies.has("OK 1") or replies.has("ERR unsure") or replies.has("BYE full")
    else => false
  }

  if not is_true { panic("the feeders were wrongly told {replies}") }

  // By now, a change 1 has been saved.
  again = send_slowly(port, change)
  if again is not "ERR order 2" | "BYE full" { panic("a saved change got {again}") }
}

const rename_count = 100_000

fn six(name: Str) -> List<Text> { List.filled_by(6, i => "{name}{i}") }

fn publish_handovers(port: net.Port) {
  for index, rule in ["INCLUDE /", "TEAM team0", "INCLUDE src/m1/"] {
    var developer = Client(port, "dev{index}")
    developer.send(rule)
    developer.receive("OK")
  }

  var feeder = Client(port, "ci")
  owners = ["OWNERS src/ {six("team").join(" ")}", "OWNERS lib/ {six("crew").join(" ")}"]
  renames = List.filled_by(rename_count, i => "RENAME src/m{i}/ lib/m{i}/")
  feeder.send("{change_text(1, owners)}\n{change_text(2, renames)}")
  for expected in ["OK 1", "OK 2"] { feeder.receive(expected) }
}

fn read_handovers(port: net.Port) {
  owners = "was={six("team").join(",")} now={six("crew").join(",")}"
  folders = List.filled_by(rename_count, i => "m{i}/").sorted()
  whole =
    folders.map(it => "MOVE src/{it} lib/{it}") + folders.map(it => "OWNERS lib/{it} {owners}")
  for name in ["dev0", "dev1"] { read_part(Client(port, name), whole) }
  read_part(Client(port, "dev2"), [
    "MOVE src/m1/ lib/m1/",
    "CARRIED INCLUDE src/m1/ lib/m1/",
    "OWNERS lib/m1/ {owners}",
  ])
}

fn read_part(take developer: Client, lines: [Text]) {
  developer.send("SHOW 2")
  developer.receive("OK {lines.size}")
  for line in lines { developer.receive(line) }

  developer.send("FOLLOW 1")
  for expected in ["OK 2", "CHANGE 2 c2 0"] { developer.receive(expected) }
  for line in lines { developer.receive(line) }
  developer.receive("END")
}

fn main() {
  port = settings.port("PORT") else panic("PORT isn't set")
  save_tokens(List.filled_by(100, i => "dev{i}"))
  with_broker(port, "sweep", "512M", () => sweeping_folder_moves(port))
  for verb in ["MOVE", "RENAME"] {
    with_broker(port, verb, "768M", () => enough_memory(port, most_folder_moves(verb)))
  }

  with_broker(port, "handovers", "1G", () => {
    publish_handovers(port)
    read_handovers(port)
  })

  with_broker(port, "handovers", "1G", () => read_handovers(port))
  with_broker(port, "short", "256M", () => too_little_memory(port))
  limits: List<Literal> = ["16M", "32M", "64M", "128M", "450M", "700M"]
  for limit in limits { with_broker(port, limit, limit, () => any_memory(port)) }
}
