// Which changes are accepted, and what a feeder is told when saving fails.
import tasks
import server/scenarios { set_disk_fault }
import ../main { publish, receive, reconnect, restart, send, sign_in, subscribe, with_broker }

with scenarios

test "changes are taken only in order, and survive a power failure" {
  with_broker(() => {
    expect send("ci", "LATEST") == ["OK 0"]
    expect send("ci", "PUBLISH 2 early\nEND") == ["ERR order 1"]
    expect send("ci", "PUBLISH 1 abc\nEND") == ["OK 1"]
    expect send("ci", "PUBLISH 1 abc\nEND") == ["ERR order 2"]

    restart(["ci"])
    expect send("ci", "LATEST") == ["OK 1 abc"]
  })
}

test "a change with a bad line gets one reply, and nothing of it is kept" {
  with_broker(() => {
    expect send("ci", "PUBLISH 1 a\nADD x\nADD ../y\nLATEST\nEND") == ["ERR bad path in line 2"]
    expect send("ci", "PUBLISH one a\nADD x\nEND") == ["ERR bad number"]
    expect send("ci", "LATEST") == ["OK 0"]
  })
}

test "a change that's cut off before its END isn't kept" {
  with_broker(() => {
    expect send("ci", "PUBLISH 1 a\nADD x") == []
    reconnect("ci")
    expect send("ci", "LATEST") == ["OK 0"]
  })
}

test "when two feeders publish the same number at once, only one succeeds" {
  with_broker(() => {
    for i in 0..2 { sign_in("ci-{i}") }
    replies = simulate(only: [], () => tasks.map_index(2, i => send("ci-{i}", "PUBLISH 1 a\nEND")))
    expect replies.sorted() == [["ERR order 2"], ["OK 1"]]
  })
}

test "a rename is refused wherever a folder's move would be" {
  with_broker(() => {
    for line in ["RENAME a b", "RENAME a/ b", "RENAME a b/", "RENAME / a/"] {
      expect send("ci", "PUBLISH 1 x\n{line}\nEND") == ["ERR bad folder in line 1"]
    }

    for line in ["RENAME a/ c/", "RENAME c/ b/", "RENAME c/ c/"] {
      expect send("ci", "PUBLISH 1 x\nMOVE a/ b/\n{line}\nEND") == ["ERR bad repeat in line 2"]
    }

    expect send("ci", "LATEST") == ["OK 0"]
  })
}

// ## Failures

test "a change that can't be saved reaches nobody, and moves no watch" {
  with_broker(() => {
    subscribe("ann", ["INCLUDE a/"])
    expect send("ann", "FOLLOW") == ["OK 0"]
    set_disk_fault(:full)
    expect send("ci", "PUBLISH 1 c1\nMOVE a/ b/\nEND") == ["ERR unsaved"]
    expect send("ann", "RULES") == ["OK 1", "INCLUDE a/"]

    set_disk_fault(:ok)
    publish(1, ["EDIT a/f"])
    expect receive("ann") == ["CHANGE 1 c1 1", "EDIT a/f", "END"]
  })
}

// This runs many times, each with a different crash, power loss or disk fault.
test "whatever fails, a confirmed change is kept, and one that's sent again arrives once" {
  with_broker(() => {
    subscribe("ann", ["INCLUDE a/"])
    change = "PUBLISH 1 c1\nMOVE a/ a/b/\nEND"
    reply = simulate(() => send("ci", change))

    for name in ["ci-again", "ann-again"] { sign_in(name) }
    retry = send("ci-again", change)
    expect retry == ["ERR order 2"] or (retry == ["OK 1"] and reply != ["OK 1"])
    expect send("ann-again", "FOLLOW 0")
      == ["OK 1", "CHANGE 1 c1 0", "MOVE a/ a/b/", "CARRIED INCLUDE a/ a/b/", "END"]
    expect send("ann-again", "RULES") == ["OK 1", "INCLUDE a/b/"]
  })
}

// As well as failing the disk, this may stop a save at any point, as running out of memory would.
test "whatever fails, a feeder isn't told that a saved change is unsaved, even if it's sent again" {
  with_broker(() => {
    change = "PUBLISH 1 c1\nADD a\nEND"
    replies = simulate(() => send("ci", "{change}\n{change}"))

    sign_in("ci-again")
    if replies is [_, "ERR unsaved"] { expect send("ci-again", "LATEST") == ["OK 0"] }
    if replies is [_, "ERR order 2"] { expect send("ci-again", "LATEST") == ["OK 1 c1"] }
    expect replies != ["ERR unsaved", "ERR order 2"]
  })
}

test "a saved change that's sent again is out of order, even while the disk is failing" {
  with_broker(() => {
    publish(1, ["ADD a"])
    set_disk_fault(:full)
    expect send("ci", "PUBLISH 2 c2\nEND") == ["ERR unsaved"]
    expect send("ci", "PUBLISH 1 c1\nADD a\nEND") == ["ERR order 2"]
    set_disk_fault(:ok)
  })
}
