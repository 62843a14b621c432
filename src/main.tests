// A scene runs the real main on a simulated network, disk and clock. This file has what all scenes
// share, and those about connections. The rest are in scenes/, by subject.
import server/scenarios { checkpoint, close, power_loss, send_sigterm, start, write_bytes }

with scenarios

pub const arguments: List<Text> = ["--listen", "127.0.0.1:8090", "--tokens", "tokens"]

fn token_of(name: Str) -> Text { "a-long-enough-token-for-{name}" }

pub fn with_broker(scenario: fn()) { with_developers(["ann", "bob", "cy"], scenario) }

// The scenario starts with a feeder signed in on the connection "ci".
pub fn with_developers(developers: [Str], scenario: fn()) {
  accounts = [("ci", 2)] + developers.map(name => (name, 1))
  tokens = accounts.map(((name, role)) => "{name} {role} {token_of(name)}\n").join("")
  scenarios.run(
    main,
    settings: arguments.map(word => word[..]),
    files: [("tokens", tokens.bytes)],
    () => {
      sign_in("ci")
      scenario()
    },
  )
}

// Opens a connection. One that's named "ann" or "ann-again" signs in as ann.
pub fn sign_in(connection: Str) {
  (name, _) = connection.cut('-')
  role = if name == "ci" { "feeder" } else { "developer" }
  expect send(connection, "LOGIN {token_of(name)}") == ["OK {role} {name}"]
}

pub fn reconnect(connection: Str) {
  close(connection)
  sign_in(connection)
}

// Cuts the power, starts the broker on what's left on the disk, and opens these connections again.
pub fn restart(connections: [Str]) {
  power_loss()
  start([])
  for connection in connections { reconnect(connection) }
}

// Sends a line on the named connection, which stays open, and returns the lines that come back.
pub fn send(connection: Str, line: Str) -> List<Text> { exchange(connection, "{line}\n") }

pub fn receive(connection: Str) -> List<Text> { exchange(connection, "") }

pub fn exchange(connection: Str, text: Str) -> List<Text> {
  write_bytes(connection, text, 2s).bytes().utf8_lossy().lines().map(line => "{line}")
}

pub fn subscribe(developer: Str, rules: [Str]) {
  sign_in(developer)
  for rule in rules { expect send(developer, rule) == ["OK"] }
}

pub fn publish(number: Int, lines: [Str]) {
  body = lines.map(line => "{line}\n").join("")
  expect send("ci", "PUBLISH {number} c{number}\n{body}END") == ["OK {number}"]
}

// Publishes the first change, with a HAVE for each word.
pub fn load(files: Str, other_lines: [Str] = []) {
  lines = files.words().map(file => "HAVE {file}")
  publish(1, lines.map(line => line[..]) + other_lines)
}

// The lines of a developer's part of a change.
pub fn shown_to(developer: Str, number: Int) -> List<Text> { send(developer, "SHOW {number}")[1..] }

pub fn texts(lines: [Str]) -> List<Text> { lines.map(line => "{line}") }

// ## Connections

test "a client without a good token is turned away before it can do anything" {
  with_broker(() => {
    first_line = each("LOGIN wrong", "LOGIN", "LATEST", "LOGIN ci")
    reply = write_bytes("stranger", "{first_line}\nPUBLISH 1 a\nEND\n", 2s)
    expect reply.bytes() == "ERR denied\n" and reply.is_closed()
    expect send("ci", "LATEST") == ["OK 0"]
  })
}

test "a developer can't publish" {
  with_broker(() => {
    sign_in("ann")
    reply = write_bytes("ann", "PUBLISH 1 a\nEND\n", 2s)
    expect reply.bytes() == "ERR forbidden\n" and reply.is_closed()
    expect send("ci", "LATEST") == ["OK 0"]
  })
}

test "the broker doesn't start unless each name has one known role" {
  tokens = each("ann 3 {token_of("a")}\n", "ann 1 {token_of("a")}\nann 2 {token_of("b")}\n")
  scenarios.run(main, autostart: false, files: [("tokens", tokens.bytes)], () => {
    since = checkpoint()
    start(arguments.map(word => word[..]))
    expect since.exit_codes() == [2]
  })
}

test "a line may end with a carriage return and a line feed" {
  with_broker(() => {
    subscribe("ann", ["INCLUDE /"])
    expect exchange("ci", "PUBLISH 1 c1\r\nEDIT a\r\nEND\r\n") == ["OK 1"]
    expect write_bytes("ci", "LATEST\n", 2s).bytes() == "OK 1 c1\n"
    expect write_bytes("ann", "SHOW 1\n", 2s).bytes() == "OK 1\nEDIT a\n"
  })
}

test "a line that's too long ends the connection" {
  with_broker(() => {
    sign_in("ann")
    reply = write_bytes("ann", "{"x".repeat(40_000)}\n", 2s)
    expect reply.bytes() == "BYE too_long\n" and reply.is_closed()
  })
}

test "a shutdown says goodbye to idle clients, and doesn't wait for them" {
  with_broker(() => {
    sign_in("ann")
    expect send("ann", "FOLLOW") == ["OK 0"]
    since = checkpoint()
    send_sigterm()
    expect since.exit_codes() == [0]
    expect checkpoint().at - since.at < 1000
    for name in ["ci", "ann"] { expect receive(name) == ["BYE stopping"] }
  })
}
