// These tests run the real main on a simulated network, disk and clock.
import tasks
import server/scenarios { checkpoint, close, power_loss, send_sigterm, start, write_bytes }

with scenarios

fn with_broker(scenario: fn()) {
  scenarios.run(main, settings: ["--listen", "127.0.0.1:8090"], scenario)
}

// Sends a line on the named connection, which stays open, and returns the lines that come back.
fn send(connection: Str, line: Str) -> List<Text> { exchange(connection, "{line}\n") }

fn receive(connection: Str) -> List<Text> { exchange(connection, "") }

fn exchange(connection: Str, text: Str) -> List<Text> {
  write_bytes(connection, text, 2s).bytes().utf8_lossy().lines().map(line => "{line}")
}

test "changes are taken only in order, and survive a power failure" {
  with_broker(() => {
    expect send("ci", "LATEST") == ["OK 0"]
    expect send("ci", "PUBLISH 2 early\nEND") == ["ERR order 1"]
    expect send("ci", "PUBLISH 1 abc\nEND") == ["OK 1"]
    expect send("ci", "PUBLISH 1 abc\nEND") == ["ERR order 2"]

    power_loss()
    start([])
    expect send("ci-again", "LATEST") == ["OK 1 abc"]
  })
}

test "a change with a bad line gets one reply, and nothing of it is kept" {
  with_broker(() => {
    expect send("ci", "PUBLISH 1 a\nADD x\nADD ../y\nLATEST\nEND") == ["ERR bad path in line 2"]
    expect send("ci", "PUBLISH one a\nADD x\nEND") == ["ERR bad number"]
    expect send("ci", "LATEST") == ["OK 0"]
  })
}

test "a change that's cut off before its END isn't kept" {
  with_broker(() => {
    expect send("ci", "PUBLISH 1 a\nADD x") == []
    close("ci")
    expect send("ci-again", "LATEST") == ["OK 0"]
  })
}

test "when two feeders publish the same number at once, only one succeeds" {
  with_broker(() => {
    replies = simulate(only: [], () => tasks.map_index(2, i => send("ci-{i}", "PUBLISH 1 a\nEND")))
    expect replies.sorted() == [["ERR order 2"], ["OK 1"]]
  })
}

test "a shutdown says goodbye to an idle client, and doesn't wait for it" {
  with_broker(() => {
    expect send("ci", "LATEST") == ["OK 0"]
    since = checkpoint()
    send_sigterm()
    expect since.exit_codes() == [0]
    expect checkpoint().at - since.at < 1000
    expect receive("ci") == ["BYE stopping"]
  })
}
