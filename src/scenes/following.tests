// Pushing changes to followers, whether they keep up or fall behind.
import tasks
import server/scenarios { day, send_sigterm, start, wait }
import ../main { arguments, exchange, publish, receive, reconnect, send, subscribe, with_broker }

with scenarios

fn pushed_numbers(lines: [Text]) -> List<Int> {
  lines.filter_map(line => line.strip_prefix("CHANGE ")?.cut(' ').0.to_int())
}

test "a follower is pushed the new changes that concern them, and can still send commands" {
  with_broker(() => {
    subscribe("ann", ["INCLUDE a/"])
    publish(1, ["ADD a/old"])
    expect send("ann", "FOLLOW 2") == ["ERR missing"]
    expect send("ann", "FOLLOW") == ["OK 1"]
    publish(2, ["ADD b/x"])
    expect receive("ann") == []

    wait(day * 3)
    publish(3, ["ADD a/x", "EDIT b/x"])
    expect receive("ann") == ["CHANGE 3 c3 1", "ADD a/x", "END"]
    expect send("ann", "INCLUDE b/") == ["OK"]
    publish(4, ["DELETE b/x"])
    expect receive("ann") == ["CHANGE 4 c4 1", "DELETE b/x", "END"]
  })
}

test "a second FOLLOW on the same connection starts again from its own number" {
  with_broker(() => {
    subscribe("ann", ["INCLUDE /"])
    publish(1, ["EDIT a"])
    publish(2, ["EDIT b"])
    expect send("ann", "FOLLOW 1") == ["OK 2", "CHANGE 2 c2 1", "EDIT b", "END"]
    expect send("ann", "FOLLOW 0")
      == ["OK 2", "CHANGE 1 c1 1", "EDIT a", "END", "CHANGE 2 c2 1", "EDIT b", "END"]
  })
}

test "developers who join while changes are published get each one once, in order" {
  with_broker(() => {
    for name in ["ann", "bob"] { subscribe(name, ["INCLUDE /"]) }
    (_, first_lines) = simulate(
      only: [],
      () => tasks.all(
        () => send(
          "ci",
          "PUBLISH 1 a\nADD a\nEND\nPUBLISH 2 b\nADD b\nEND\nPUBLISH 3 c\nADD c\nEND",
        ),
        () => tasks.map(["ann", "bob"], name => send(name, "FOLLOW 0")),
      ),
    )
    expect pushed_numbers(first_lines[0] + receive("ann")) == [1, 2, 3]
    expect pushed_numbers(first_lines[1] + receive("bob")) == [1, 2, 3]
  })
}

test "a follower who stops reading holds up nobody, and then catches up" {
  with_broker(() => {
    for name in ["ann", "bob"] {
      subscribe(name, ["INCLUDE /"])
      expect send(name, "FOLLOW") == ["OK 0"]
    }

    // Together, these are far more than ann's socket holds.
    lines = List.filled_by(10, i => "EDIT {i}{"x".repeat(4_000)}")
    for number in 1..=6 {
      publish(number, lines.map(line => line[..]))
      expect pushed_numbers(receive("bob")) == [number]
    }

    expect pushed_numbers(receive("ann")) == [1, 2, 3, 4, 5, 6]
  })
}

test "a follower who is several batches behind gets each change once, in order" {
  with_broker(() => {
    subscribe("ann", ["INCLUDE a"])

    // About three of these fill a batch.
    unwatched = List.filled_by(25, i => "EDIT {i}{"x".repeat(4_000)}")
    for number in 1..=8 {
      publish(number, unwatched.map(line => line[..]) + ["EDIT a"])
    }

    expect pushed_numbers(send("ann", "FOLLOW 1")) == [2, 3, 4, 5, 6, 7, 8]
  })
}

test "a follower who is many small changes behind gets them all" {
  with_broker(() => {
    subscribe("ann", ["INCLUDE a"])
    numbers = List.filled_by(40, i => i + 1)
    _ = exchange("ci", numbers.map(number => "PUBLISH {number} c\nEDIT a\nEND\n").join(""))
    expect pushed_numbers(send("ann", "FOLLOW 0")) == numbers
  })
}

test "a follower is told which changes were too old to keep" {
  with_broker(() => {
    send_sigterm()
    start(arguments.map(word => word[..]) + ["--history-mb", "0"])
    reconnect("ci")
    subscribe("ann", ["INCLUDE a/"])
    publish(1, ["ADD a/f"])
    publish(2, ["MOVE a/ b/", "MOVE a/f b/f"])
    publish(3, ["EDIT b/f"])
    expect send("ann", "SHOW 2") == ["ERR expired"]
    expect send("ann", "FOLLOW 0") == ["OK 3", "MISSED 1 2", "CHANGE 3 c3 1", "EDIT b/f", "END"]
    expect send("ann", "FOLLOW 2") == ["OK 3", "CHANGE 3 c3 1", "EDIT b/f", "END"]
    expect send("ci", "PUBLISH 1 c1\nEND") == ["ERR order 4"]
  })
}
