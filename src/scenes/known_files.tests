// Which files the broker knows to be in the repository.
import tasks
import server/scenarios { set_disk_fault }
import ../main { load, publish, receive, restart, send, sign_in, subscribe, with_broker }

with scenarios

fn file_counts(connection: Str, folders: [Str]) -> List<Text> {
  folders.flat_map(folder => send(connection, "FILES {folder}"))
}

test "anyone can count a folder's files, even after some swap places or are replaced" {
  with_broker(() => {
    sign_in("ann")
    publish(1, ["ADD a/x", "ADD a/b/y", "EDIT ab/z", "ADD top"])
    publish(2, ["MOVE a/x ab/z", "MOVE ab/z a/x", "ADD a/b/y", "DELETE a/b/y", "DELETE top"])
    for name in ["ci", "ann"] {
      expect file_counts(name, ["/", "a/", "a/b/", "a/x/"]) == ["OK 3", "OK 2", "OK 1", "OK 0"]
    }
  })
}

test "the longest paths are known, whatever bytes they have" {
  with_broker(() => {
    byte = each("x", "%00", "%01")
    folder = "{byte.repeat(4_094)}/"
    publish(1, ["ADD {byte.repeat(4_096)}", "ADD {folder}{byte}", "ADD é/{byte}"])
    expect file_counts("ci", ["/", folder, "é/"]) == ["OK 3", "OK 1", "OK 1"]
  })
}

test "a change that's refused or can't be saved alters no known file" {
  with_broker(() => {
    publish(1, ["ADD a/x"])
    expect send("ci", "PUBLISH 3 c\nMOVE a/x b/x\nEND") == ["ERR order 2"]
    expect send("ci", "PUBLISH 2 c\nMOVE a/x b/x\nADD /\nEND") == ["ERR bad path in line 2"]
    set_disk_fault(:full)
    expect send("ci", "PUBLISH 2 c\nMOVE a/x b/x\nEND") == ["ERR unsaved"]
    set_disk_fault(:ok)
    expect file_counts("ci", ["a/", "b/"]) == ["OK 1", "OK 0"]
  })
}

test "whatever fails, the known files are what the saved changes leave" {
  with_broker(() => {
    publish(1, ["ADD a/x"])
    _ = simulate(() => send("ci", "PUBLISH 2 c2\nMOVE a/x b/x\nADD b/y\nEND"))

    sign_in("ci-again")
    replies = send("ci-again", "LATEST") + file_counts("ci-again", ["a/", "b/"])
    expect replies == ["OK 1 c1", "OK 1", "OK 0"] or replies == ["OK 2 c2", "OK 0", "OK 2"]
  })
}

// A change of this size is followed by an empty write, which may fail too.
test "whatever fails, a feeder isn't told that a large change is unsaved if its files are known" {
  with_broker(() => {
    body = List.filled_by(50, i => "HAVE {i}\n").join("")
    reply = simulate(() => send("ci", "PUBLISH 1 c1\n{body}END"))

    sign_in("ci-again")
    if reply == ["ERR unsaved"] { expect send("ci-again", "FILES /") == ["OK 0"] }
    if reply == ["OK 1"] { expect send("ci-again", "FILES /") == ["OK 50"] }
  })
}

test "when two feeders publish at once, just the saved change's files are known" {
  with_broker(() => {
    for i in 0..2 { sign_in("ci-{i}") }
    replies = simulate(
      only: [],
      () => tasks.map_index(2, i => send("ci-{i}", "PUBLISH 1 a\nADD {i}/x\nEND\nFILES {i}/")),
    )
    expect replies.sorted() == [["ERR order 2", "OK 0"], ["OK 1", "OK 1"]]
  })
}

test "files are loaded in silence, and only files' lines change them" {
  with_broker(() => {
    subscribe("ann", ["INCLUDE /"])
    expect send("ann", "FOLLOW") == ["OK 0"]
    load("a/x a/b/y ab/z")
    expect receive("ann") == [] and send("ann", "SHOW 1") == ["OK 0"]
    expect file_counts("ann", ["a/", "/"]) == ["OK 2", "OK 3"]

    publish(2, [
      "DELETE a/x", "DELETE a/nope", "EDIT a/new", "ADD ab/z", "MOVE a/b/y c/y", "MOVE ab/ d/",
    ])
    expect send("ci", "PUBLISH 3 c\nHAVE q\nEDIT q\nEND") == ["ERR bad repeat in line 2"]
    expect send("ci", "PUBLISH 3 c\nDETECT\nDETECT\nEND") == ["ERR bad repeat in line 2"]
    expect send("ci", "PUBLISH 3 c\nHAVE q/\nEND") == ["ERR bad path in line 1"]

    restart(["ci"])
    expect file_counts("ci", ["a/", "ab/", "c/", "d/", "/", "a/new"])
      == ["OK 1", "OK 1", "OK 1", "OK 0", "OK 3", "ERR bad folder"]
  })
}
