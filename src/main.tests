// These tests run the real main on a simulated network, disk and clock.
import tasks
import server/scenarios {
  checkpoint, close, day, power_loss, send_sigterm, set_disk_fault, start, wait, write_bytes,
}

with scenarios

const arguments: List<Text> = ["--listen", "127.0.0.1:8090", "--tokens", "tokens"]

fn token_of(name: Str) -> Text { "a-long-enough-token-for-{name}" }

fn with_broker(scenario: fn()) { with_developers(["ann", "bob", "cy"], scenario) }

// The scenario starts with a feeder signed in on the connection "ci".
fn with_developers(developers: [Str], scenario: fn()) {
  accounts = [("ci", 2)] + developers.map(name => (name, 1))
  tokens = accounts.map(((name, role)) => "{name} {role} {token_of(name)}\n").join("")
  scenarios.run(
    main,
    settings: arguments.map(word => word[..]),
    files: [("tokens", tokens.bytes)],
    () => {
      sign_in("ci")
      scenario()
    },
  )
}

// Opens a connection. One that's named "ann" or "ann-again" signs in as ann.
fn sign_in(connection: Str) {
  (name, _) = connection.cut('-')
  role = if name == "ci" { "feeder" } else { "developer" }
  expect send(connection, "LOGIN {token_of(name)}") == ["OK {role} {name}"]
}

fn reconnect(connection: Str) {
  close(connection)
  sign_in(connection)
}

// Cuts the power, starts the broker on what's left on the disk, and opens these connections again.
fn restart(connections: [Str]) {
  power_loss()
  start([])
  for connection in connections { reconnect(connection) }
}

// Sends a line on the named connection, which stays open, and returns the lines that come back.
fn send(connection: Str, line: Str) -> List<Text> { exchange(connection, "{line}\n") }

fn receive(connection: Str) -> List<Text> { exchange(connection, "") }

fn exchange(connection: Str, text: Str) -> List<Text> {
  write_bytes(connection, text, 2s).bytes().utf8_lossy().lines().map(line => "{line}")
}

fn subscribe(developer: Str, rules: [Str]) {
  sign_in(developer)
  for rule in rules { expect send(developer, rule) == ["OK"] }
}

fn publish(number: Int, lines: [Str]) {
  body = lines.map(line => "{line}\n").join("")
  expect send("ci", "PUBLISH {number} c{number}\n{body}END") == ["OK {number}"]
}

// Publishes the first change, with a HAVE for each word.
fn load(files: Str, other_lines: [Str] = []) {
  lines = files.words().map(file => "HAVE {file}")
  publish(1, lines.map(line => line[..]) + other_lines)
}

// The lines of a developer's part of a change.
fn shown_to(developer: Str, number: Int) -> List<Text> { send(developer, "SHOW {number}")[1..] }

fn texts(lines: [Str]) -> List<Text> { lines.map(line => "{line}") }

test "a client without a good token is turned away before it can do anything" {
  with_broker(() => {
    first_line = each("LOGIN wrong", "LOGIN", "LATEST", "LOGIN ci")
    reply = write_bytes("stranger", "{first_line}\nPUBLISH 1 a\nEND\n", 2s)
    expect reply.bytes() == "ERR denied\n" and reply.is_closed()
    expect send("ci", "LATEST") == ["OK 0"]
  })
}

test "a developer can't publish" {
  with_broker(() => {
    sign_in("ann")
    reply = write_bytes("ann", "PUBLISH 1 a\nEND\n", 2s)
    expect reply.bytes() == "ERR forbidden\n" and reply.is_closed()
    expect send("ci", "LATEST") == ["OK 0"]
  })
}

test "the broker doesn't start unless each name has one known role" {
  tokens = each("ann 3 {token_of("a")}\n", "ann 1 {token_of("a")}\nann 2 {token_of("b")}\n")
  scenarios.run(main, autostart: false, files: [("tokens", tokens.bytes)], () => {
    since = checkpoint()
    start(arguments.map(word => word[..]))
    expect since.exit_codes() == [2]
  })
}

test "changes are taken only in order, and survive a power failure" {
  with_broker(() => {
    expect send("ci", "LATEST") == ["OK 0"]
    expect send("ci", "PUBLISH 2 early\nEND") == ["ERR order 1"]
    expect send("ci", "PUBLISH 1 abc\nEND") == ["OK 1"]
    expect send("ci", "PUBLISH 1 abc\nEND") == ["ERR order 2"]

    restart(["ci"])
    expect send("ci", "LATEST") == ["OK 1 abc"]
  })
}

test "a change with a bad line gets one reply, and nothing of it is kept" {
  with_broker(() => {
    expect send("ci", "PUBLISH 1 a\nADD x\nADD ../y\nLATEST\nEND") == ["ERR bad path in line 2"]
    expect send("ci", "PUBLISH one a\nADD x\nEND") == ["ERR bad number"]
    expect send("ci", "LATEST") == ["OK 0"]
  })
}

test "a change that's cut off before its END isn't kept" {
  with_broker(() => {
    expect send("ci", "PUBLISH 1 a\nADD x") == []
    reconnect("ci")
    expect send("ci", "LATEST") == ["OK 0"]
  })
}

test "when two feeders publish the same number at once, only one succeeds" {
  with_broker(() => {
    for i in 0..2 { sign_in("ci-{i}") }
    replies = simulate(only: [], () => tasks.map_index(2, i => send("ci-{i}", "PUBLISH 1 a\nEND")))
    expect replies.sorted() == [["ERR order 2"], ["OK 1"]]
  })
}

test "a developer's rules are their own, keep their order, and survive a power failure" {
  with_broker(() => {
    for name in ["ann", "bob"] { sign_in(name) }
    for line in ["INCLUDE a/", "EXCLUDE **/*.md", "INCLUDE b%20c", "INCLUDE /a/**", "INCLUDE d"] {
      expect send("ann", line) == ["OK"]
    }

    expect send("ann", "DROP INCLUDE d") == ["OK"]
    expect send("ann", "DROP EXCLUDE a/") == ["ERR missing"]
    expect send("ann", "INCLUDE ../a") == ["ERR bad pattern"]
    expect send("ann", "WATCH a/") == ["ERR unknown"]
    expect send("bob", "RULES") == ["OK 0"]
    expect send("ci", "INCLUDE a/") == ["ERR forbidden"]

    restart(["ann"])
    expect send("ann", "RULES") == ["OK 3", "EXCLUDE **/*.md", "INCLUDE b%20c", "INCLUDE a/"]
  })
}

test "rules that are added on two connections at once are both kept" {
  with_broker(() => {
    for i in 0..2 { sign_in("ann-{i}") }
    _ = simulate(only: [], () => tasks.map_index(2, i => send("ann-{i}", "INCLUDE {i}/")))
    expect send("ann-0", "RULES").sorted() == ["INCLUDE 0/", "INCLUDE 1/", "OK 2"]
  })
}

test "each developer is shown just their part, and the last rule that matches decides" {
  with_broker(() => {
    subscribe("ann", ["INCLUDE src/", "EXCLUDE src/gen/", "INCLUDE **/*.proto"])
    subscribe("bob", ["EXCLUDE src/gen/", "INCLUDE src/gen/a.c"])
    subscribe("cy", [])
    publish(1, ["EDIT src/a%20b.c", "ADD src/gen/a.c", "DELETE src/gen/a.proto", "EDIT docs/a"])
    expect send("ann", "SHOW 1") == ["OK 2", "EDIT src/a%20b.c", "DELETE src/gen/a.proto"]
    expect send("bob", "SHOW 1") == ["OK 1", "ADD src/gen/a.c"]
    expect send("cy", "SHOW 1") == ["OK 0"]
    for number in [0, 2] { expect send("ann", "SHOW {number}") == ["ERR missing"] }
  })
}

test "a move reaches the watchers of both places, once each" {
  with_broker(() => {
    subscribe("ann", ["INCLUDE old/"])
    subscribe("bob", ["INCLUDE new/"])
    subscribe("cy", ["INCLUDE /"])
    publish(1, ["MOVE old/a new/a"])
    for name in ["ann", "bob", "cy"] { expect send(name, "SHOW 1") == ["OK 1", "MOVE old/a new/a"] }
  })
}

test "a change is shown by the rules that the developer had when it was published" {
  with_broker(() => {
    publish(1, ["EDIT a", "EDIT b"])
    subscribe("ann", ["INCLUDE a"])
    publish(2, ["EDIT a", "EDIT b"])
    subscribe("ann-again", ["INCLUDE b", "DROP INCLUDE a"])
    publish(3, ["EDIT a", "EDIT b"])
    expect send("ann", "SHOW 1") == ["OK 0"]
    expect send("ann", "SHOW 2") == ["OK 1", "EDIT a"]
    expect send("ann", "SHOW 3") == ["OK 1", "EDIT b"]
  })
}

test "a follower is pushed the new changes that concern them, and can still send commands" {
  with_broker(() => {
    subscribe("ann", ["INCLUDE a/"])
    publish(1, ["ADD a/old"])
    expect send("ann", "FOLLOW 2") == ["ERR missing"]
    expect send("ann", "FOLLOW") == ["OK 1"]
    publish(2, ["ADD b/x"])
    expect receive("ann") == []

    wait(day * 3)
    publish(3, ["ADD a/x", "EDIT b/x"])
    expect receive("ann") == ["CHANGE 3 c3 1", "ADD a/x", "END"]
    expect send("ann", "INCLUDE b/") == ["OK"]
    publish(4, ["DELETE b/x"])
    expect receive("ann") == ["CHANGE 4 c4 1", "DELETE b/x", "END"]
  })
}

fn pushed_numbers(lines: [Text]) -> List<Int> {
  lines.filter_map(line => line.strip_prefix("CHANGE ")?.cut(' ').0.to_int())
}

test "developers who join while changes are published get each one once, in order" {
  with_broker(() => {
    for name in ["ann", "bob"] { subscribe(name, ["INCLUDE /"]) }
    (_, first_lines) = simulate(
      only: [],
      () => tasks.all(
        () => send(
          "ci",
          "PUBLISH 1 a\nADD a\nEND\nPUBLISH 2 b\nADD b\nEND\nPUBLISH 3 c\nADD c\nEND",
        ),
        () => tasks.map(["ann", "bob"], name => send(name, "FOLLOW 0")),
      ),
    )
    expect pushed_numbers(first_lines[0] + receive("ann")) == [1, 2, 3]
    expect pushed_numbers(first_lines[1] + receive("bob")) == [1, 2, 3]
  })
}

test "a follower who stops reading holds up nobody, and then catches up" {
  with_broker(() => {
    for name in ["ann", "bob"] {
      subscribe(name, ["INCLUDE /"])
      expect send(name, "FOLLOW") == ["OK 0"]
    }

    // Together, these are far more than ann's socket holds.
    lines = List.filled_by(10, i => "EDIT {i}{"x".repeat(4_000)}")
    for number in 1..=6 {
      publish(number, lines.map(line => line[..]))
      expect pushed_numbers(receive("bob")) == [number]
    }

    expect pushed_numbers(receive("ann")) == [1, 2, 3, 4, 5, 6]
  })
}

test "a follower who is several batches behind gets each change once, in order" {
  with_broker(() => {
    subscribe("ann", ["INCLUDE a"])

    // About three of these fill a batch.
    unwatched = List.filled_by(25, i => "EDIT {i}{"x".repeat(4_000)}")
    for number in 1..=8 {
      publish(number, unwatched.map(line => line[..]) + ["EDIT a"])
    }

    expect pushed_numbers(send("ann", "FOLLOW 1")) == [2, 3, 4, 5, 6, 7, 8]
  })
}

test "a follower who is many small changes behind gets them all" {
  with_broker(() => {
    subscribe("ann", ["INCLUDE a"])
    numbers = List.filled_by(40, i => i + 1)
    _ = exchange("ci", numbers.map(number => "PUBLISH {number} c\nEDIT a\nEND\n").join(""))
    expect pushed_numbers(send("ann", "FOLLOW 0")) == numbers
  })
}

test "a change that can't be saved reaches nobody, and moves no watch" {
  with_broker(() => {
    subscribe("ann", ["INCLUDE a/"])
    expect send("ann", "FOLLOW") == ["OK 0"]
    set_disk_fault(:full)
    expect send("ci", "PUBLISH 1 c1\nMOVE a/ b/\nEND") == ["ERR unsaved"]
    expect send("ann", "RULES") == ["OK 1", "INCLUDE a/"]

    set_disk_fault(:ok)
    publish(1, ["EDIT a/f"])
    expect receive("ann") == ["CHANGE 1 c1 1", "EDIT a/f", "END"]
  })
}

// This runs many times, each with a different crash, power loss or disk fault.
test "whatever fails, a confirmed change is kept, and one that's sent again arrives once" {
  with_broker(() => {
    subscribe("ann", ["INCLUDE a/"])
    change = "PUBLISH 1 c1\nMOVE a/ a/b/\nEND"
    reply = simulate(() => send("ci", change))

    for name in ["ci-again", "ann-again"] { sign_in(name) }
    retry = send("ci-again", change)
    expect retry == ["ERR order 2"] or (retry == ["OK 1"] and reply != ["OK 1"])
    expect send("ann-again", "FOLLOW 0")
      == ["OK 1", "CHANGE 1 c1 0", "MOVE a/ a/b/", "CARRIED INCLUDE a/ a/b/", "END"]
    expect send("ann-again", "RULES") == ["OK 1", "INCLUDE a/b/"]
  })
}

// As well as failing the disk, this may stop a save at any point, as running out of memory would.
test "whatever fails, a feeder isn't told that a saved change is unsaved, even if it's sent again" {
  with_broker(() => {
    change = "PUBLISH 1 c1\nADD a\nEND"
    replies = simulate(() => send("ci", "{change}\n{change}"))

    sign_in("ci-again")
    if replies is [_, "ERR unsaved"] { expect send("ci-again", "LATEST") == ["OK 0"] }
    if replies is [_, "ERR order 2"] { expect send("ci-again", "LATEST") == ["OK 1 c1"] }
    expect replies != ["ERR unsaved", "ERR order 2"]
  })
}

test "a saved change that's sent again is out of order, even while the disk is failing" {
  with_broker(() => {
    publish(1, ["ADD a"])
    set_disk_fault(:full)
    expect send("ci", "PUBLISH 2 c2\nEND") == ["ERR unsaved"]
    expect send("ci", "PUBLISH 1 c1\nADD a\nEND") == ["ERR order 2"]
    set_disk_fault(:ok)
  })
}

test "a deeper ownership rule overrides the ones above it, until it's removed" {
  with_broker(() => {
    subscribe("ann", ["TEAM core", "EXCLUDE **/*.md"])
    subscribe("bob", ["TEAM net"])
    publish(1, ["OWNERS / core", "OWNERS src/net/ net tls", "OWNERS src/net/vendor/"])
    expect send("ci", "WHO src/net/") == ["OK 2", "TEAM net", "TEAM tls"]
    expect send("ann", "WHO src/net") == ["OK 1", "TEAM core"]

    publish(2, ["EDIT src/net2/a", "EDIT a.md", "EDIT src/net/x/a", "EDIT src/net/vendor/a"])
    publish(3, ["INHERIT src/net/"])
    publish(4, ["EDIT src/net/x/a"])
    expect send("ann", "SHOW 2") == ["OK 1", "EDIT src/net2/a"]
    expect send("bob", "SHOW 2") == ["OK 1", "EDIT src/net/x/a"]
    expect send("ann", "SHOW 4") == ["OK 1", "EDIT src/net/x/a"]
    expect send("bob", "SHOW 4") == ["OK 0"]
  })
}

test "a change of ownership reaches the previous owners, whatever they exclude" {
  with_broker(() => {
    publish(1, ["OWNERS / core"])
    subscribe("ann", ["TEAM core", "EXCLUDE net/"])
    subscribe("bob", ["TEAM net"])
    subscribe("cy", ["TEAM docs"])
    publish(2, ["OWNERS net/ net tls", "OWNERS lib/ core"])
    publish(3, ["OWNERS net/"])

    taken = "OWNERS net/ was=core now=net,tls"
    abandoned = "OWNERS net/ was=net,tls now="
    expect send("ann", "FOLLOW 1") == ["OK 3", "CHANGE 2 c2 0", taken, "END"]
    expect send("bob", "FOLLOW 1")
      == ["OK 3", "CHANGE 2 c2 0", taken, "END", "CHANGE 3 c3 0", abandoned, "END"]
    expect send("cy", "FOLLOW 1") == ["OK 3"]
  })
}

test "a team that shares a folder hears when it's left out, and then no more" {
  with_broker(() => {
    publish(1, ["OWNERS a/ blue red"])
    subscribe("ann", ["TEAM red"])
    publish(2, ["EDIT a/x"])
    publish(3, ["OWNERS a/ blue"])
    publish(4, ["EDIT a/x"])
    expect send("ann", "SHOW 2") == ["OK 1", "EDIT a/x"]
    expect send("ann", "SHOW 3") == ["OK 1", "OWNERS a/ was=blue,red now=blue"]
    expect send("ann", "SHOW 4") == ["OK 0"]
  })
}

test "all 16 of a folder's teams are listed, and the last hears of its loss" {
  with_broker(() => {
    teams = List.filled_by(16, i => "t{i.zero_pad(2)}")
    publish(1, ["OWNERS a/ {teams.join(" ")}"])
    expect send("ci", "WHO a/x")[1..] == teams.map(team => "TEAM {team}")

    subscribe("ann", ["TEAM t15"])
    publish(2, ["OWNERS a/ {teams[..15].join(" ")}"])
    expect send("ann", "SHOW 2")
      == ["OK 1", "OWNERS a/ was={teams.join(",")} now={teams[..15].join(",")}"]
  })
}

test "both teams see an edit that comes with a change of ownership" {
  with_broker(() => {
    publish(1, ["OWNERS a/ red"])
    subscribe("ann", ["TEAM red"])
    subscribe("bob", ["TEAM blue"])
    publish(2, ["OWNERS a/ blue", "EDIT a/x"])
    for name in ["ann", "bob"] {
      expect send(name, "SHOW 2") == ["OK 2", "OWNERS a/ was=red now=blue", "EDIT a/x"]
    }
  })
}

test "a folder that moves to another team's folder is announced to both teams" {
  with_broker(() => {
    publish(1, ["OWNERS a/ red", "OWNERS b/ blue", "OWNERS c/ green"])
    subscribe("ann", ["TEAM red"])
    subscribe("bob", ["TEAM blue"])
    subscribe("cy", ["TEAM green"])
    publish(2, ["MOVE a/x/ b/x/", "MOVE a/x/f b/x/f"])
    for name in ["ann", "bob"] {
      expect send(name, "SHOW 2")
        == ["OK 3", "MOVE a/x/ b/x/", "OWNERS b/x/ was=red now=blue", "MOVE a/x/f b/x/f"]
    }

    expect send("cy", "SHOW 2") == ["OK 0"]
  })
}

test "a watch follows its folder while the developer is offline" {
  with_broker(() => {
    subscribe("ann", ["INCLUDE a/", "EXCLUDE a/*.md"])
    close("ann")
    publish(1, ["MOVE a/ b/", "MOVE a/f b/f", "MOVE a/f.md b/f.md", "ADD b/new"])
    publish(2, ["ADD a/unrelated", "EDIT b/f", "EDIT b/f.md"])

    restart([])
    sign_in("ann")
    expect send("ann", "RULES") == ["OK 2", "INCLUDE b/", "EXCLUDE b/*.md"]
    expect send("ann", "FOLLOW 0") == [
      "OK 2",
      "CHANGE 1 c1 2",
      "MOVE a/ b/",
      "CARRIED INCLUDE a/ b/",
      "CARRIED EXCLUDE a/*.md b/*.md",
      "MOVE a/f b/f",
      "ADD b/new",
      "END",
      "CHANGE 2 c2 1",
      "EDIT b/f",
      "END",
    ]
  })
}

test "a move carries every rule of every developer, and tells them of each" {
  with_broker(() => {
    subscribe("ann", ["INCLUDE a/", "EXCLUDE a/gen/", "INCLUDE a/gen/keep", "INCLUDE x/"])
    subscribe("bob", ["INCLUDE other/"])
    subscribe("cy", ["INCLUDE a/"])
    publish(1, ["MOVE a/ b/", "MOVE x/ y/"])
    expect send("ann", "SHOW 1") == [
      "OK 6",
      "MOVE a/ b/",
      "MOVE x/ y/",
      "CARRIED INCLUDE a/ b/",
      "CARRIED EXCLUDE a/gen/ b/gen/",
      "CARRIED INCLUDE a/gen/keep b/gen/keep",
      "CARRIED INCLUDE x/ y/",
    ]
    expect send("ann", "RULES")
      == ["OK 4", "INCLUDE b/", "EXCLUDE b/gen/", "INCLUDE b/gen/keep", "INCLUDE y/"]
    expect send("bob", "RULES") == ["OK 1", "INCLUDE other/"]
    expect send("cy", "RULES") == ["OK 1", "INCLUDE b/"]
  })
}

test "an excluded folder that's merged into a watched one hides none of its files" {
  with_broker(() => {
    publish(1, ["OWNERS src/net/ net"])
    subscribe("ann", ["TEAM net", "EXCLUDE src/net/gen/"])
    subscribe("bob", ["INCLUDE src/", "EXCLUDE src/net/gen/"])
    publish(2, ["MOVE src/net/gen/ src/net/"])
    publish(3, ["EDIT src/net/tcp.c"])
    for name in ["ann", "bob"] {
      expect send(name, "SHOW 2")
        == ["OK 2", "MOVE src/net/gen/ src/net/", "LEFT EXCLUDE src/net/gen/"]
      expect send(name, "SHOW 3") == ["OK 1", "EDIT src/net/tcp.c"]
    }
  })
}

test "an exclusion hides none of the watched files that another move brings to its place" {
  with_broker(() => {
    publish(1, ["OWNERS net/ net"])
    subscribe("ann", ["TEAM net", "EXCLUDE old/"])
    subscribe("bob", ["INCLUDE app*/", "EXCLUDE next/"])
    subscribe("cy", ["INCLUDE v*/", "EXCLUDE v1/"])
    publish(2, ["MOVE old/ lib/", "MOVE net/ lib/net/"])
    publish(3, ["MOVE app/ app/legacy/", "MOVE next/ app/"])
    publish(4, ["MOVE v1/ v0/", "MOVE v2/ v1/core/"])
    publish(5, ["EDIT lib/net/a", "EDIT app/legacy/a", "EDIT v1/core/a"])
    expect ["ann", "bob", "cy"].flat_map(name => shown_to(name, 5))
      == ["EDIT lib/net/a", "EDIT app/legacy/a", "EDIT v1/core/a"]
  })
}

test "a watch that passes one exclusion is still narrowed by the others" {
  with_broker(() => {
    subscribe("ann", ["INCLUDE zlib/", "EXCLUDE **/*.md", "EXCLUDE vendor/"])
    publish(1, ["MOVE zlib/ vendor/zlib/", "MOVE zlib/README.md vendor/zlib/README.md"])
    publish(2, ["EDIT vendor/zlib/README.md", "EDIT vendor/zlib/zip.c", "EDIT vendor/png/png.c"])
    expect send("ann", "SHOW 1") == [
      "OK 3",
      "MOVE zlib/ vendor/zlib/",
      "CARRIED INCLUDE zlib/ vendor/zlib/",
      "CARRIED EXCLUDE zlib/**/*.md vendor/zlib/**/*.md",
    ]
    expect send("ann", "SHOW 2") == ["OK 1", "EDIT vendor/zlib/zip.c"]
    expect send("ann", "DROP EXCLUDE vendor/zlib/**/*.md") == ["OK"]
  })
}

test "an exclusion that doesn't follow its folder is reported as left" {
  with_broker(() => {
    subscribe("ann", ["INCLUDE src/", "EXCLUDE src/gen/"])
    publish(1, ["MOVE src/gen/ src/generated/", "MOVE src/gen/a src/generated/a"])
    publish(2, ["EDIT src/generated/a", "EDIT src/b"])
    expect send("ann", "SHOW 1") == [
      "OK 3",
      "MOVE src/gen/ src/generated/",
      "LEFT EXCLUDE src/gen/",
      "MOVE src/gen/a src/generated/a",
    ]
    expect send("ann", "RULES") == ["OK 2", "INCLUDE src/", "EXCLUDE src/gen/"]
    expect send("ann", "SHOW 2") == ["OK 2", "EDIT src/generated/a", "EDIT src/b"]
  })
}

test "a rule that's left comes after those that are carried, and before the handovers" {
  with_broker(() => {
    subscribe("ann", ["INCLUDE src/", "EXCLUDE src/net/gen/", "INCLUDE src/net/tls/"])
    publish(1, ["MOVE src/net/ src/network/", "OWNERS src/network/ net"])
    expect send("ann", "SHOW 1") == [
      "OK 4",
      "MOVE src/net/ src/network/",
      "CARRIED INCLUDE src/net/tls/ src/network/tls/",
      "LEFT EXCLUDE src/net/gen/",
      "OWNERS src/network/ was= now=net",
    ]
  })
}

test "an exclusion that's removed is reported as dropped, even after a restart" {
  with_broker(() => {
    subscribe("ann", ["INCLUDE /", "EXCLUDE v1/"])
    publish(1, ["MOVE v1/ old/", "MOVE v2/ v1/"])
    shown = send("ann", "SHOW 1")
    expect shown == ["OK 3", "MOVE v1/ old/", "MOVE v2/ v1/", "DROPPED EXCLUDE v1/"]
    expect send("ann", "RULES") == ["OK 1", "INCLUDE /"]

    restart(["ann"])
    expect send("ann", "SHOW 1") == shown
  })
}

test "one rule that's left is enough for a push, even if it's left for being too long" {
  with_broker(() => {
    long = "INCLUDE a/{"x".repeat(4_000)}"
    subscribe("ann", ["INCLUDE **/*.c", "EXCLUDE src/gen/"])
    subscribe("bob", [long])
    for name in ["ann", "bob"] { expect send(name, "FOLLOW") == ["OK 0"] }
    expect send("ci", "PUBLISH 1 x\nMOVE src/gen/ src/out/\nEND") == ["OK 1"]
    publish(2, ["MOVE a/ {"b".repeat(200)}/"])
    expect receive("ann") == ["CHANGE 1 x 0", "LEFT EXCLUDE src/gen/", "END"]
    expect receive("bob") == ["CHANGE 2 c2 0", "LEFT {long}", "END"]
  })
}

test "rules that are left or dropped keep their order, and are never summarized" {
  with_broker(() => {
    rules = List.filled_by(60, i => "EXCLUDE v{i % 2}/{60 - i}")
    subscribe("ann", ["INCLUDE **/*.c"] + rules.map(rule => rule[..]))
    publish(1, ["MOVE v0/ attic/", "MOVE v1/ old/", "MOVE v2/ v1/"])
    lines = rules.map(rule => if rule.contains("v0/") { "LEFT {rule}" } else { "DROPPED {rule}" })
    expect send("ann", "FOLLOW 0") == ["OK 1", "CHANGE 1 c1 0"] + lines + ["END"]
  })
}

test "an exclusion follows a rename inside a watched folder" {
  with_broker(() => {
    subscribe("ann", ["INCLUDE src/", "EXCLUDE src/gen/"])
    publish(1, ["RENAME src/gen/ src/generated/", "MOVE src/gen/a src/generated/a"])
    publish(2, ["EDIT src/generated/a", "EDIT src/b"])
    expect send("ann", "SHOW 1") == [
      "OK 3",
      "MOVE src/gen/ src/generated/",
      "CARRIED EXCLUDE src/gen/ src/generated/",
      "MOVE src/gen/a src/generated/a",
    ]
    expect send("ann", "SHOW 2") == ["OK 1", "EDIT src/b"]
  })
}

test "an exclusion follows the rename of a folder above it" {
  with_broker(() => {
    subscribe("ann", ["INCLUDE src/", "EXCLUDE src/net/gen/", "INCLUDE src/net/tls/"])
    publish(1, ["RENAME src/net/ src/network/", "OWNERS src/network/ net"])
    expect send("ann", "SHOW 1") == [
      "OK 4",
      "MOVE src/net/ src/network/",
      "CARRIED EXCLUDE src/net/gen/ src/network/gen/",
      "CARRIED INCLUDE src/net/tls/ src/network/tls/",
      "OWNERS src/network/ was= now=net",
    ]
  })
}

test "an exclusion follows a rename while another folder takes its place, even after a restart" {
  with_broker(() => {
    subscribe("ann", ["INCLUDE /", "EXCLUDE v1/"])
    publish(1, ["RENAME v1/ old/", "RENAME v2/ v1/"])
    shown = send("ann", "SHOW 1")
    expect shown == ["OK 3", "MOVE v1/ old/", "MOVE v2/ v1/", "CARRIED EXCLUDE v1/ old/"]
    expect send("ann", "RULES") == ["OK 2", "INCLUDE /", "EXCLUDE old/"]

    restart(["ann"])
    expect send("ann", "SHOW 1") == shown
  })
}

test "a carried watch keeps the files that move from inside its folder to its old place" {
  with_broker(() => {
    subscribe("ann", ["INCLUDE src/"])
    subscribe("bob", ["INCLUDE src/", "EXCLUDE src/v2/"])
    subscribe("cy", ["INCLUDE src/", "EXCLUDE src/**/*.md"])
    load("src/old.c src/v2/new.c src/v2/new.md")
    publish(2, [
      "DETECT",
      "RENAME src/ legacy/",
      "RENAME src/v2/ src/",
      "MOVE src/old.c legacy/old.c",
      "MOVE src/v2/new.c src/new.c",
      "MOVE src/v2/new.md src/new.md",
    ])

    if each(false, true) { restart(["ci", "ann", "bob", "cy"]) }

    edits = ["EDIT legacy/old.c", "EDIT src/new.c", "EDIT src/new.md"]
    publish(3, edits)
    for (name, count) in [("ann", 3), ("bob", 1), ("cy", 2)] {
      expect shown_to(name, 3) == texts(edits[..count])
    }

    expect shown_to("cy", 2).filter(line => line.starts_with("CARRIED ")) == [
      "CARRIED INCLUDE src/ legacy/",
      "CARRIED INCLUDE src/v2/ src/",
      "CARRIED EXCLUDE src/**/*.md legacy/**/*.md",
      "CARRIED EXCLUDE src/v2/**/*.md src/**/*.md",
    ]
  })
}

test "a renamed exclusion gives way to the watched files that another move brings" {
  with_broker(() => {
    subscribe("ann", ["TEAM net", "EXCLUDE old/"])
    publish(1, ["OWNERS net/ net"])
    publish(2, ["RENAME old/ lib/", "MOVE net/ lib/net/"])
    publish(3, ["EDIT lib/net/a.c"])
    expect send("ann", "SHOW 2") == ["OK 2", "MOVE net/ lib/net/", "LEFT EXCLUDE old/"]
    expect send("ann", "SHOW 3") == ["OK 1", "EDIT lib/net/a.c"]
  })
}

test "a rename takes ownership along, and a single file that's put there is excluded" {
  with_broker(() => {
    publish(1, ["OWNERS / core", "OWNERS gen/ core tools"])
    subscribe("ann", ["TEAM core", "EXCLUDE gen/"])
    publish(2, ["RENAME gen/ out/", "MOVE a out/a", "ADD out/b"])
    publish(3, ["EDIT out/a", "EDIT out/b", "EDIT c"])
    expect send("ci", "WHO out/") == ["OK 2", "TEAM core", "TEAM tools"]
    expect send("ann", "SHOW 3") == ["OK 1", "EDIT c"]
  })
}

test "a rename is refused wherever a folder's move would be" {
  with_broker(() => {
    for line in ["RENAME a b", "RENAME a/ b", "RENAME a b/", "RENAME / a/"] {
      expect send("ci", "PUBLISH 1 x\n{line}\nEND") == ["ERR bad folder in line 1"]
    }

    for line in ["RENAME a/ c/", "RENAME c/ b/", "RENAME c/ c/"] {
      expect send("ci", "PUBLISH 1 x\nMOVE a/ b/\n{line}\nEND") == ["ERR bad repeat in line 2"]
    }

    expect send("ci", "LATEST") == ["OK 0"]
  })
}

test "a rule can still be removed after a move to a place where it would be too long to name" {
  with_broker(() => {
    (long, longer) = ("x".repeat(4_000), "y".repeat(4_000))
    subscribe("ann", ["INCLUDE a/{long}/"])
    publish(1, ["OWNERS a/{long}/ red"])
    publish(2, ["MOVE a/ a/{longer}/"])
    expect send("ann", "DROP {send("ann", "RULES")[1]}") == ["OK"]
  })
}

test "an ownership rule that would grow too long doesn't stop the feeder" {
  with_broker(() => {
    (long, longer) = ("x".repeat(4_000), "y".repeat(4_000))
    publish(1, ["OWNERS a/{long}/ red"])
    for number in 2..=4 { publish(number, ["MOVE a/ a/{longer}/"]) }
  })
}

test "a rule that's added as a folder moves is kept, and so is the carried one" {
  with_broker(() => {
    subscribe("ann", ["INCLUDE a/"])
    _ = simulate(
      only: [],
      () => tasks.all(() => publish(1, ["MOVE a/ b/"]), () => send("ann", "TEAM red")),
    )
    expect send("ann", "RULES") == ["OK 2", "INCLUDE b/", "TEAM red"]
  })
}

test "over 50 files are pushed as a summary of just that developer's part" {
  with_broker(() => {
    subscribe("ann", ["INCLUDE src/"])
    subscribe("bob", ["INCLUDE src/net/", "INCLUDE src/ui/", "EXCLUDE src/ui/new"])
    edits = List.filled_by(48, i => "EDIT src/net/{i}")
    others = ["MOVE src/net/a src/ui/a", "MOVE src/ui/b attic/b", "ADD src/ui/new", "DELETE docs/a"]
    publish(1, edits.map(line => line[..]) + others)

    expect send("ann", "FOLLOW 0") == [
      "OK 1",
      "CHANGE 1 c1 51",
      "FOLDER src/net/ 48 added=0 edited=48 deleted=0 moved=0",
      "FOLDER src/ui/ 3 added=1 edited=0 deleted=0 moved=2",
      "END",
    ]
    expect send("ann", "SHOW 1")[1..49] == edits
    expect send("bob", "FOLLOW 0")[1..3] == ["CHANGE 1 c1 50", "EDIT src/net/0"]
  })
}

test "a summary counts each kind of change, and a move where it went if that's watched" {
  with_broker(() => {
    subscribe("ann", ["INCLUDE a/", "INCLUDE b/"])
    lines = List.filled_by(45, i => "ADD a/new{i}")
      + List.filled_by(4, i => "EDIT a/{i}")
      + List.filled_by(3, i => "DELETE a/old{i}")
      + ["MOVE a/x b/x", "MOVE attic/y b/y", "MOVE a/z attic/z", "DELETE b/old"]
    publish(1, lines.map(line => line[..]))
    expect send("ann", "FOLLOW 0") == [
      "OK 1",
      "CHANGE 1 c1 56",
      "FOLDER a/ 53 added=45 edited=4 deleted=3 moved=1",
      "FOLDER b/ 3 added=0 edited=0 deleted=1 moved=2",
      "END",
    ]
  })
}

test "a follower is told which changes were too old to keep" {
  with_broker(() => {
    send_sigterm()
    start(arguments.map(word => word[..]) + ["--history-mb", "0"])
    reconnect("ci")
    subscribe("ann", ["INCLUDE a/"])
    publish(1, ["ADD a/f"])
    publish(2, ["MOVE a/ b/", "MOVE a/f b/f"])
    publish(3, ["EDIT b/f"])
    expect send("ann", "SHOW 2") == ["ERR expired"]
    expect send("ann", "FOLLOW 0") == ["OK 3", "MISSED 1 2", "CHANGE 3 c3 1", "EDIT b/f", "END"]
    expect send("ann", "FOLLOW 2") == ["OK 3", "CHANGE 3 c3 1", "EDIT b/f", "END"]
    expect send("ci", "PUBLISH 1 c1\nEND") == ["ERR order 4"]
  })
}

test "a shutdown says goodbye to idle clients, and doesn't wait for them" {
  with_broker(() => {
    sign_in("ann")
    expect send("ann", "FOLLOW") == ["OK 0"]
    since = checkpoint()
    send_sigterm()
    expect since.exit_codes() == [0]
    expect checkpoint().at - since.at < 1000
    for name in ["ci", "ann"] { expect receive(name) == ["BYE stopping"] }
  })
}

// ## Known files

fn file_counts(connection: Str, folders: [Str]) -> List<Text> {
  folders.flat_map(folder => send(connection, "FILES {folder}"))
}

test "anyone can count a folder's files, even after some swap places or are replaced" {
  with_broker(() => {
    sign_in("ann")
    publish(1, ["ADD a/x", "ADD a/b/y", "EDIT ab/z", "ADD top"])
    publish(2, ["MOVE a/x ab/z", "MOVE ab/z a/x", "ADD a/b/y", "DELETE a/b/y", "DELETE top"])
    for name in ["ci", "ann"] {
      expect file_counts(name, ["/", "a/", "a/b/", "a/x/"]) == ["OK 3", "OK 2", "OK 1", "OK 0"]
    }
  })
}

test "the longest paths are known, whatever bytes they have" {
  with_broker(() => {
    byte = each("x", "%00", "%01")
    folder = "{byte.repeat(4_094)}/"
    publish(1, ["ADD {byte.repeat(4_096)}", "ADD {folder}{byte}", "ADD é/{byte}"])
    expect file_counts("ci", ["/", folder, "é/"]) == ["OK 3", "OK 1", "OK 1"]
  })
}

test "a change that's refused or can't be saved alters no known file" {
  with_broker(() => {
    publish(1, ["ADD a/x"])
    expect send("ci", "PUBLISH 3 c\nMOVE a/x b/x\nEND") == ["ERR order 2"]
    expect send("ci", "PUBLISH 2 c\nMOVE a/x b/x\nADD /\nEND") == ["ERR bad path in line 2"]
    set_disk_fault(:full)
    expect send("ci", "PUBLISH 2 c\nMOVE a/x b/x\nEND") == ["ERR unsaved"]
    set_disk_fault(:ok)
    expect file_counts("ci", ["a/", "b/"]) == ["OK 1", "OK 0"]
  })
}

test "whatever fails, the known files are what the saved changes leave" {
  with_broker(() => {
    publish(1, ["ADD a/x"])
    _ = simulate(() => send("ci", "PUBLISH 2 c2\nMOVE a/x b/x\nADD b/y\nEND"))

    sign_in("ci-again")
    replies = send("ci-again", "LATEST") + file_counts("ci-again", ["a/", "b/"])
    expect replies == ["OK 1 c1", "OK 1", "OK 0"] or replies == ["OK 2 c2", "OK 0", "OK 2"]
  })
}

// A change of this size is followed by an empty write, which may fail too.
test "whatever fails, a feeder isn't told that a large change is unsaved if its files are known" {
  with_broker(() => {
    body = List.filled_by(50, i => "HAVE {i}\n").join("")
    reply = simulate(() => send("ci", "PUBLISH 1 c1\n{body}END"))

    sign_in("ci-again")
    if reply == ["ERR unsaved"] { expect send("ci-again", "FILES /") == ["OK 0"] }
    if reply == ["OK 1"] { expect send("ci-again", "FILES /") == ["OK 50"] }
  })
}

test "when two feeders publish at once, just the saved change's files are known" {
  with_broker(() => {
    for i in 0..2 { sign_in("ci-{i}") }
    replies = simulate(
      only: [],
      () => tasks.map_index(2, i => send("ci-{i}", "PUBLISH 1 a\nADD {i}/x\nEND\nFILES {i}/")),
    )
    expect replies.sorted() == [["ERR order 2", "OK 0"], ["OK 1", "OK 1"]]
  })
}

test "files are loaded in silence, and only files' lines change them" {
  with_broker(() => {
    subscribe("ann", ["INCLUDE /"])
    expect send("ann", "FOLLOW") == ["OK 0"]
    load("a/x a/b/y ab/z")
    expect receive("ann") == [] and send("ann", "SHOW 1") == ["OK 0"]
    expect file_counts("ann", ["a/", "/"]) == ["OK 2", "OK 3"]

    publish(2, [
      "DELETE a/x", "DELETE a/nope", "EDIT a/new", "ADD ab/z", "MOVE a/b/y c/y", "MOVE ab/ d/",
    ])
    expect send("ci", "PUBLISH 3 c\nHAVE q\nEDIT q\nEND") == ["ERR bad repeat in line 2"]
    expect send("ci", "PUBLISH 3 c\nDETECT\nDETECT\nEND") == ["ERR bad repeat in line 2"]
    expect send("ci", "PUBLISH 3 c\nHAVE q/\nEND") == ["ERR bad path in line 1"]

    restart(["ci"])
    expect file_counts("ci", ["a/", "ab/", "c/", "d/", "/", "a/new"])
      == ["OK 1", "OK 1", "OK 1", "OK 0", "OK 3", "ERR bad folder"]
  })
}

// ## Finding renames

const net_moves: List<Str> = [
  "MOVE src/net/a lib/net/a",
  "MOVE src/net/gen/g lib/net/gen/g",
  "DELETE src/net/b",
  "ADD lib/net/b",
]

fn watch_and_load_net() {
  subscribe("ann", ["INCLUDE src/net/", "EXCLUDE src/net/gen/"])
  load("src/main.c lib/util.c src/net/a src/net/b src/net/gen/g", ["OWNERS src/net/ net"])
}

test "a rename that's found carries watches and ownership" {
  with_broker(() => {
    watch_and_load_net()
    publish(2, net_moves + ["DETECT"])
    expect shown_to("ann", 2) == [
      "MOVE src/net/ lib/net/",
      "CARRIED INCLUDE src/net/ lib/net/",
      "CARRIED EXCLUDE src/net/gen/ lib/net/gen/",
      "MOVE src/net/a lib/net/a",
      "DELETE src/net/b",
      "ADD lib/net/b",
    ]
    expect send("ann", "WHO lib/net/a") == ["OK 1", "TEAM net"]
  })
}

test "nothing is found without DETECT" {
  with_broker(() => {
    watch_and_load_net()
    publish(2, net_moves)
    expect shown_to("ann", 2) == ["MOVE src/net/a lib/net/a", "DELETE src/net/b"]
    expect send("ann", "RULES") == ["OK 2", "INCLUDE src/net/", "EXCLUDE src/net/gen/"]
  })
}

test "a folder that still has a file isn't renamed" {
  with_broker(() => {
    subscribe("ann", ["INCLUDE a/"])
    load("a/x a/y a/z")
    lines = ["MOVE a/x b/x", "MOVE a/y b/y", "MOVE a/z b/z", "ADD a/README"][..each(2, 4)]
    publish(2, ["DETECT"] + lines)
    expect shown_to("ann", 2) == texts(lines)
    expect send("ann", "RULES") == ["OK 1", "INCLUDE a/"]
  })
}

// ## Empty folders

test "a folder that's split is empty, and its watch stays" {
  with_broker(() => {
    subscribe("ann", ["INCLUDE a/"])
    load("a/x a/y")
    publish(2, ["DETECT", "MOVE a/x b/x", "MOVE a/y c/y"])
    expect shown_to("ann", 2) == ["EMPTY a/", "MOVE a/x b/x", "MOVE a/y c/y"]
    expect send("ann", "RULES") == ["OK 1", "INCLUDE a/"]
  })
}

test "a folder that's merged is empty, though one inside it is renamed" {
  with_broker(() => {
    subscribe("ann", ["INCLUDE old/"])
    subscribe("bob", ["INCLUDE old/tls/"])
    load("old/a old/tls/t src/main.c", ["OWNERS old/ lab", "OWNERS src/ core"])
    publish(2, ["DETECT", "MOVE old/a src/a", "MOVE old/tls/t src/tls/t"])
    expect shown_to("ann", 2)
      == ["MOVE old/tls/ src/tls/", "EMPTY old/", "MOVE old/a src/a", "MOVE old/tls/t src/tls/t"]
    expect shown_to("bob", 2) == [
      "MOVE old/tls/ src/tls/",
      "CARRIED INCLUDE old/tls/ src/tls/",
      "OWNERS src/tls/ was=lab now=core",
      "MOVE old/tls/t src/tls/t",
    ]
    expect send("ci", "WHO src/main.c") == ["OK 1", "TEAM core"]
  })
}

test "of two folders that go to one place, the larger is renamed, unless the feeder names the other" {
  with_broker(() => {
    subscribe("ann", ["INCLUDE a/", "INCLUDE b/"])
    load("a/x a/y b/z")
    moves = ["MOVE a/x c/x", "MOVE a/y c/y", "MOVE b/z c/z"]
    (extra, moved, empty) = each(("DETECT", "a/", "b/"), ("DETECT\nMOVE b/ c/", "b/", "a/"))
    publish(2, moves + [extra])
    expect shown_to("ann", 2)
      == texts(["MOVE {moved} c/", "CARRIED INCLUDE {moved} c/", "EMPTY {empty}"]) + texts(moves)
  })
}

test "a folder is empty at its new path, and is shown so after it's filled and a restart" {
  with_broker(() => {
    subscribe("ann", ["INCLUDE /"])
    subscribe("bob", ["INCLUDE a/doc/api/*.md"])
    load("a/x a/y a/s/z a/t/u a/doc/api/d")
    files = [
      "MOVE a/x b/x", "MOVE a/y b/y", "MOVE a/s/z b/s/z", "MOVE a/t/u tests/u",
      "DELETE a/doc/api/d",
    ]
    publish(2, ["DETECT"] + files)
    shown = [shown_to("ann", 2), shown_to("bob", 2)]
    expect shown[0] == texts(["MOVE a/ b/", "MOVE a/t/ tests/"] + files)
    expect shown[1] == ["CARRIED INCLUDE a/doc/api/*.md b/doc/api/*.md", "EMPTY b/doc/"]

    publish(3, ["ADD b/doc/new"])
    restart(["ann", "bob"])
    expect [shown_to("ann", 2), shown_to("bob", 2)] == shown
  })
}

test "nothing is renamed to the top, and one empty folder is enough for a push" {
  with_broker(() => {
    subscribe("ann", ["INCLUDE p/", "INCLUDE p/src/"])
    subscribe("bob", ["INCLUDE p/*.go"])
    expect send("bob", "FOLLOW") == ["OK 0"]
    load("p/README p/src/a")
    moves = ["MOVE p/README README", "MOVE p/src/a src/a"]
    publish(2, ["DETECT"] + moves)
    expect shown_to("ann", 2)
      == texts(["MOVE p/src/ src/", "CARRIED INCLUDE p/src/ src/", "EMPTY p/"] + moves)
    expect receive("bob") == ["CHANGE 2 c2 0", "EMPTY p/", "END"]
  })
}

test "empty folders are in byte order, between LEFT and OWNERS, and are never summarized" {
  with_broker(() => {
    // A space comes before "!", though its escape comes after.
    folders = List.filled_by(60, i => "{if i < 30 { "%20" } else { "!" }}{i.zero_pad(2)}/")
    rules = folders.reversed().map(folder => "INCLUDE {folder}")
    subscribe("ann", rules.map(rule => rule[..]) + ["INCLUDE out/", "EXCLUDE gen/"])
    deletions = folders.reversed().map(folder => "DELETE {folder}x").join("\n")
    publish(1, ["DETECT", "HAVE kept", "MOVE gen/ out/", "OWNERS out/ red", deletions])

    pushed = send("ann", "FOLLOW 0")
    expect pushed[..4] == ["OK 1", "CHANGE 1 c1 60", "MOVE gen/ out/", "LEFT EXCLUDE gen/"]
    expect pushed[4..64] == folders.map(folder => "EMPTY {folder}")
    expect pushed[64] == "OWNERS out/ was= now=red" and pushed[65].starts_with("FOLDER ")
  })
}

test "an empty folder is told once, and just to those who include it by name" {
  with_broker(() => {
    subscribe("ann", ["INCLUDE a", "INCLUDE a/never/", "EXCLUDE /"])
    subscribe("bob", ["INCLUDE a*/", "INCLUDE ab/", "EXCLUDE a/"])
    subscribe("cy", ["TEAM red"])
    load("a/x b", ["OWNERS a/ red"])
    publish(2, ["DETECT", "DELETE a/x"])
    expect shown_to("ann", 2) == ["EMPTY a/"]
    expect shown_to("bob", 2) == [] and shown_to("cy", 2) == ["DELETE a/x"]

    publish(3, ["DETECT", "DELETE b"])
    for name in ["ann", "bob"] { expect send(name, "SHOW 3") == ["OK 1", "EMPTY /"] }
    expect send("cy", "SHOW 3") == ["OK 0"]
  })
}

test "a folder that's moved without its files is empty at its new path" {
  with_broker(() => {
    subscribe("ann", ["INCLUDE a/doc/*.md", "INCLUDE a/new/*.md", "INCLUDE a/src/*.md"])
    load("a/x a/doc/y a/src/z b/src/z")
    publish(2, ["DETECT", "MOVE a/ b/", "HAVE a/new/x"])
    expect shown_to("ann", 2)[3..] == ["EMPTY b/doc/", "EMPTY b/new/"]
  })
}

test "a watch that's too long to follow a found rename is reported as left" {
  with_broker(() => {
    long = "%00".repeat(4_090)
    subscribe("ann", ["INCLUDE a/{long}/"])
    load("a/x a/y a/{long}/z")
    publish(2, ["DETECT", "MOVE a/x {long}/x", "MOVE a/y {long}/y", "DELETE a/{long}/z"])
    expect shown_to("ann", 2) == ["LEFT INCLUDE a/{long}/", "DELETE a/{long}/z"]
  })
}

test "whatever fails, a found rename and its empty folders arrive once" {
  with_broker(() => {
    subscribe("ann", ["INCLUDE a/doc/*.md"])
    load("a/x a/y a/doc/z")
    change = "PUBLISH 2 c2\nDETECT\nMOVE a/x b/x\nMOVE a/y b/y\nDELETE a/doc/z\nEND"
    _ = simulate(() => send("ci", change))

    for name in ["ci-again", "ann-again"] { sign_in(name) }
    _ = send("ci-again", change)
    expect send("ann-again", "FOLLOW 0")
      == ["OK 2", "CHANGE 2 c2 0", "CARRIED INCLUDE a/doc/*.md b/doc/*.md", "EMPTY b/doc/", "END"]
  })
}

// ## Handovers of moved folders

const team_names: List<Str> = ["core", "net", "crypto", "qa", "base", "infra"]

fn with_teams(scenario: fn()) { with_teams_and([], scenario) }

// The developers include ann, bob and one for each team, and they all follow from change 1.
fn with_teams_and(other_lines: [Str], scenario: fn()) {
  with_developers(["ann", "bob"] + team_names, () => {
    load(
      "src/main.c src/net/a src/net/tls/t src/ui/u src/ui/test/v lib/util.c",
      other_lines + [
        "OWNERS / root",
        "OWNERS src/ core",
        "OWNERS src/net/ net",
        "OWNERS src/net/tls/ crypto",
        "OWNERS src/ui/test/ qa",
        "OWNERS lib/ base",
      ],
    )
    subscribe("ann", ["INCLUDE /"])
    subscribe("bob", ["TEAM base", "EXCLUDE lib/"])
    for team in team_names { subscribe(team, ["TEAM {team}"]) }
    for name in ["ann", "bob"] + team_names { expect send(name, "FOLLOW") == ["OK 1"] }
    scenario()
  })
}

// Each developer is pushed just these lines of change 2, or nothing at all, and SHOW agrees.
fn expect_part(developers: [Str], lines: [Str]) {
  file_count = lines.count(line => line.starts_with("MOVE ") and not line.ends_with("/"))
  push = texts(["CHANGE 2 c2 {file_count}"] + lines + ["END"])
  for name in developers {
    expect receive(name) == if lines.is_empty() { [] } else { push }
    expect send(name, "SHOW 2") == texts(["OK {lines.size}"] + lines)
  }
}

const net_to_lib = "MOVE src/net/ lib/net/"
const a_to_lib = "MOVE src/net/a lib/net/a"
const t_to_lib = "MOVE src/net/tls/t lib/net/tls/t"
const ui_to_lib = "MOVE src/ui/ lib/ui/"
const u_to_lib = "MOVE src/ui/u lib/ui/u"
const v_to_lib = "MOVE src/ui/test/v lib/ui/test/v"

test "a renamed folder that keeps its owners is no handover, and nor is one inside it" {
  with_teams(() => {
    (a, t) = ("MOVE src/net/a src/network/a", "MOVE src/net/tls/t src/network/tls/t")
    publish(2, ["RENAME src/net/ src/network/", a, t])
    expect_part(["ann", "core"], ["MOVE src/net/ src/network/", a, t])
    expect_part(["net"], ["MOVE src/net/ src/network/", a])
    expect_part(["crypto"], [t])
    expect send("ci", "WHO src/network/a") == ["OK 1", "TEAM net"]
    expect send("ci", "WHO src/network/tls/t") == ["OK 1", "TEAM crypto"]
  })
}

test "with DETECT, a found or a plain move to a new place is no handover, even after a restart" {
  with_teams(() => {
    publish(2, ["DETECT", a_to_lib, t_to_lib, net_to_lib][..each(3, 4)])
    expect_part(["ann", "base"], [net_to_lib, a_to_lib, t_to_lib])
    expect_part(["bob"], [])

    restart(["ann", "base", "bob"])
    for name in ["ann", "base"] {
      expect shown_to(name, 2) == texts([net_to_lib, a_to_lib, t_to_lib])
    }

    expect send("bob", "SHOW 2\nFOLLOW 1") == ["OK 0", "OK 2"]
  })
}

test "a renamed folder that inherits new owners is handed over, but not one with its own rule" {
  with_teams(() => {
    publish(2, ["RENAME src/ui/ lib/ui/", u_to_lib, v_to_lib])
    handover = "OWNERS lib/ui/ was=core now=base"
    expect_part(["ann", "base"], [ui_to_lib, handover, u_to_lib, v_to_lib])
    expect_part(["core"], [ui_to_lib, handover, u_to_lib])
    expect_part(["qa"], [v_to_lib])
    expect_part(["bob"], [handover])
  })
}

test "a renamed folder that's given new owners is handed over from those at its old path" {
  with_teams(() => {
    publish(2, ["RENAME src/net/ lib/net/", "OWNERS lib/net/ infra", a_to_lib, t_to_lib])
    handover = "OWNERS lib/net/ was=net now=infra"
    expect_part(["ann"], [net_to_lib, handover, a_to_lib, t_to_lib])
    expect_part(["net"], [net_to_lib, handover, a_to_lib])
    expect_part(["base"], [net_to_lib, a_to_lib, t_to_lib])
    expect_part(["bob"], [])
  })
}

test "a renamed folder that's given the owners that it had is no handover" {
  with_teams(() => {
    publish(2, ["RENAME src/ui/ lib/ui/", "OWNERS lib/ui/ core", u_to_lib, v_to_lib])
    expect_part(["ann"], [ui_to_lib, u_to_lib, v_to_lib])
    expect_part(["core"], [ui_to_lib, u_to_lib])
    expect send("ci", "WHO lib/ui/u") == ["OK 1", "TEAM core"]
  })
}

test "a folder that doesn't move is handed over from the owners of its place" {
  with_teams(() => {
    publish(2, ["OWNERS src/ui/ design", "INHERIT src/net/tls/"])
    (tls, ui) = ("OWNERS src/net/tls/ was=crypto now=net", "OWNERS src/ui/ was=core now=design")
    expect_part(["ann"], [tls, ui])
    expect_part(["crypto", "net"], [tls])
    expect_part(["core"], [ui])
  })
}

test "a team is told when a move takes a folder where its file stays, even if it's called a rename" {
  with_teams(() => {
    verb = each("DETECT\nMOVE", "RENAME")
    publish(2, [each("HAVE lib/net/b", "HAVE lib/net/a")])  // A move lands on the second.
    publish(3, ["{verb} src/net/ lib/net/", a_to_lib, t_to_lib])
    expect receive("bob") == ["CHANGE 3 c3 0", "OWNERS lib/net/ was=base now=net", "END"]
  })
}

test "a team is told when a rename replaces its rule, though it has no file left there" {
  with_teams(() => {
    files = ["DELETE lib/util.c", "MOVE src/net/a lib/a", "MOVE src/net/tls/t lib/tls/t"]
    publish(2, [each("RENAME src/net/ lib/", "DETECT")] + files)
    expect_part(["bob"], ["OWNERS lib/ was=base now=net"])
  })
}

test "without DETECT, a team is told when a plain move may take files that the broker doesn't know" {
  with_teams(() => {
    publish(2, [net_to_lib, a_to_lib, t_to_lib])
    expect_part(
      ["bob"],
      ["OWNERS lib/net/ was=base now=net", "OWNERS lib/net/tls/ was=base now=crypto"],
    )
  })
}

test "two teams' folders can swap without a handover" {
  with_teams(() => {
    lines = [
      "MOVE src/net/ lib/",
      "MOVE lib/ src/net/",
      "MOVE src/net/a lib/a",
      "MOVE src/net/tls/t lib/tls/t",
      "MOVE lib/util.c src/net/util.c",
    ]
    publish(2, lines)
    expect_part(["ann"], lines)
  })
}

test "a folder that's renamed along with the one around it is no handover" {
  with_teams(() => {
    folders = ["MOVE src/ app/", "MOVE src/net/ app/network/"]
    files = [
      "MOVE src/main.c app/main.c",
      "MOVE src/net/a app/network/a",
      "MOVE src/net/tls/t app/network/tls/t",
      "MOVE src/ui/u app/ui/u",
      "MOVE src/ui/test/v app/ui/test/v",
    ]
    publish(2, [each("DETECT", "RENAME src/ app/\nRENAME src/net/ app/network/")] + files)
    expect_part(["ann"], folders[..] + files)
  })
}

test "a team is told when another move lands on its folder as it moves" {
  with_teams(() => {
    publish(2, ["RENAME src/ app/", "RENAME src/net/ app/ui/"])
    left = "OWNERS src/ was=core now=root"  // The change moves none of the files.
    expect_part(["core"], ["MOVE src/ app/", "OWNERS app/ui/ was=core now=net", left])
  })
}

// ## Handovers at a moved folder's old path

// These are all of change 2's handovers.
fn expect_handovers(lines: [Str]) {
  expect receive("ann").filter(line => line.starts_with("OWNERS ")) == texts(lines)
}

const net_renamed: List<Str> = ["RENAME src/net/ lib/net/", a_to_lib, t_to_lib]
const net_to_core = "OWNERS src/net/ was=net now=core"

test "both teams are told when a moved folder leaves a file behind" {
  with_teams_and(["HAVE src/net/b"], () => {
    publish(2, net_renamed + each("", "DETECT", "INHERIT src/net/").lines())
    expect_handovers([net_to_core])
    expect_part(["net"], [net_to_lib, net_to_core, a_to_lib])
    expect_part(["core"], [net_to_core])
  })
}

test "a file that's left behind is no handover if its folder is given the owners that it had" {
  with_teams_and(["HAVE src/net/b"], () => {
    publish(2, net_renamed + ["OWNERS src/net/ net"])
    expect_handovers([])
  })
}

test "each folder that had a rule is handed over if a file is left in it, at any depth" {
  with_teams_and(["HAVE src/net/tls/b"], () => {
    publish(2, net_renamed)
    expect_handovers([net_to_core, "OWNERS src/net/tls/ was=crypto now=core"])
  })
}

test "an old path is handed over if a file is added there" {
  with_teams(() => {
    publish(2, net_renamed + ["ADD src/net/b"])
    expect_handovers([net_to_core])
  })
}

test "an old path is handed over if its folder moves inside it" {
  with_teams(() => {
    publish(2, [
      "RENAME src/net/ src/net/v1/",
      "MOVE src/net/a src/net/v1/a",
      "MOVE src/net/tls/t src/net/v1/tls/t",
    ])
    expect_handovers([net_to_core])
  })
}

test "an old path isn't handed over for the files of a folder that takes its place" {
  with_teams(() => {
    publish(2, [
      "RENAME src/net/ lib/",
      "RENAME lib/ src/net/",
      "MOVE src/net/a lib/a",
      "MOVE src/net/tls/t lib/tls/t",
      "MOVE lib/util.c src/net/util.c",
    ])
    expect_handovers([])
  })
}

const files_to_network: List<Str> = [
  "MOVE src/net/a src/network/a",
  "MOVE src/net/tls/t src/network/tls/t",
]

test "a rename is no handover if the feeder also removes the old path's rules" {
  with_teams(() => {
    edits = [
      "INHERIT src/net/",
      "INHERIT src/net/tls/",
      "OWNERS src/network/ net",
      "OWNERS src/network/tls/ crypto",
    ]
    publish(2, files_to_network + edits + [each("RENAME src/net/ src/network/", "DETECT")])
    expect_handovers([])
  })
}

test "an old path that's given new owners is handed over, though nothing is there" {
  with_teams(() => {
    publish(2, files_to_network + ["RENAME src/net/ src/network/", "OWNERS src/net/ infra"])
    expect_handovers(["OWNERS src/net/ was=net now=infra"])
  })
}

// ## Handovers of folders that are already in a destination

const ui_merged: List<Str> = [
  "DETECT",
  "MOVE src/ui/ lib/",
  "MOVE src/ui/u lib/u",
  "MOVE src/ui/test/v lib/test/v",
]

test "a folder in a merge's destination isn't handed over from a path that was never there" {
  with_teams_and(["HAVE lib/x/f", "OWNERS lib/x/ infra"], () => {
    publish(2, ui_merged)
    expect_handovers(["OWNERS lib/ was=core now=base"])
    expect_part(["infra"], [])
  })
}

test "a folder in a merge's destination is handed over from a path that had a listed file" {
  with_teams_and(["HAVE lib/x/f", "OWNERS lib/x/ infra"], () => {
    publish(2, ui_merged + ["MOVE src/ui/x/g lib/x/g"])
    expect_handovers(["OWNERS lib/ was=core now=base", "OWNERS lib/x/ was=core now=infra"])
  })
}

test "an old rule under a renamed folder's new name is no handover, though a new rule is" {
  with_teams_and(["OWNERS src/network/old/ infra"], () => {
    (rules, handovers) =
      each(("", ""), ("OWNERS src/network/new/ infra", "OWNERS src/network/new/ was=net now=infra"))
    publish(2, files_to_network + [each("RENAME src/net/ src/network/", "DETECT")] + rules.lines())
    expect_handovers(handovers.lines())
  })
}
