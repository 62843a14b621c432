// A developer's rules, and the part of a change that they give.
import tasks
import server/scenarios
import ../main { publish, restart, send, shown_to, sign_in, subscribe, with_broker }

with scenarios

test "a developer's rules are their own, keep their order, and survive a power failure" {
  with_broker(() => {
    for name in ["ann", "bob"] { sign_in(name) }
    for line in ["INCLUDE a/", "EXCLUDE **/*.md", "INCLUDE b%20c", "INCLUDE /a/**", "INCLUDE d"] {
      expect send("ann", line) == ["OK"]
    }

    expect send("ann", "DROP INCLUDE d") == ["OK"]
    expect send("ann", "DROP EXCLUDE a/") == ["ERR missing"]
    expect send("ann", "INCLUDE ../a") == ["ERR bad pattern"]
    expect send("ann", "WATCH a/") == ["ERR unknown"]
    expect send("bob", "RULES") == ["OK 0"]
    expect send("ci", "INCLUDE a/") == ["ERR forbidden"]

    restart(["ann"])
    expect send("ann", "RULES") == ["OK 3", "EXCLUDE **/*.md", "INCLUDE b%20c", "INCLUDE a/"]
  })
}

test "rules that are added on two connections at once are both kept" {
  with_broker(() => {
    for i in 0..2 { sign_in("ann-{i}") }
    _ = simulate(only: [], () => tasks.map_index(2, i => send("ann-{i}", "INCLUDE {i}/")))
    expect send("ann-0", "RULES").sorted() == ["INCLUDE 0/", "INCLUDE 1/", "OK 2"]
  })
}

test "each developer is shown just their part, and the last rule that matches decides" {
  with_broker(() => {
    subscribe("ann", ["INCLUDE src/", "EXCLUDE src/gen/", "INCLUDE **/*.proto"])
    subscribe("bob", ["EXCLUDE src/gen/", "INCLUDE src/gen/a.c"])
    subscribe("cy", [])
    publish(1, ["EDIT src/a%20b.c", "ADD src/gen/a.c", "DELETE src/gen/a.proto", "EDIT docs/a"])
    expect send("ann", "SHOW 1") == ["OK 2", "EDIT src/a%20b.c", "DELETE src/gen/a.proto"]
    expect send("bob", "SHOW 1") == ["OK 1", "ADD src/gen/a.c"]
    expect send("cy", "SHOW 1") == ["OK 0"]
    for number in [0, 2] { expect send("ann", "SHOW {number}") == ["ERR missing"] }
  })
}

test "braces and question marks aren't wildcards, and case matters" {
  with_broker(() => {
    subscribe("ann", [`INCLUDE *.{c,h}`, "INCLUDE a?"])
    publish(1, ["ADD a.c", "ADD ab", "ADD a?", `ADD x.{c,h}`, "ADD A?"])
    expect shown_to("ann", 1) == ["ADD a?", `ADD x.{c,h}`]
  })
}

test "a move reaches the watchers of both places, once each" {
  with_broker(() => {
    subscribe("ann", ["INCLUDE old/"])
    subscribe("bob", ["INCLUDE new/"])
    subscribe("cy", ["INCLUDE /"])
    publish(1, ["MOVE old/a new/a"])
    for name in ["ann", "bob", "cy"] { expect send(name, "SHOW 1") == ["OK 1", "MOVE old/a new/a"] }
  })
}

test "a change is shown by the rules that the developer had when it was published" {
  with_broker(() => {
    publish(1, ["EDIT a", "EDIT b"])
    subscribe("ann", ["INCLUDE a"])
    publish(2, ["EDIT a", "EDIT b"])
    subscribe("ann-again", ["INCLUDE b", "DROP INCLUDE a"])
    publish(3, ["EDIT a", "EDIT b"])
    expect send("ann", "SHOW 1") == ["OK 0"]
    expect send("ann", "SHOW 2") == ["OK 1", "EDIT a"]
    expect send("ann", "SHOW 3") == ["OK 1", "EDIT b"]
  })
}

// ## Summaries

test "over 50 files are pushed as a summary of just that developer's part" {
  with_broker(() => {
    subscribe("ann", ["INCLUDE src/"])
    subscribe("bob", ["INCLUDE src/net/", "INCLUDE src/ui/", "EXCLUDE src/ui/new"])
    edits = List.filled_by(48, i => "EDIT src/net/{i}")
    others = ["MOVE src/net/a src/ui/a", "MOVE src/ui/b attic/b", "ADD src/ui/new", "DELETE docs/a"]
    publish(1, edits.map(line => line[..]) + others)

    expect send("ann", "FOLLOW 0") == [
      "OK 1",
      "CHANGE 1 c1 51",
      "FOLDER src/net/ 48 added=0 edited=48 deleted=0 moved=0",
      "FOLDER src/ui/ 3 added=1 edited=0 deleted=0 moved=2",
      "END",
    ]
    expect send("ann", "SHOW 1")[1..49] == edits
    expect send("bob", "FOLLOW 0")[1..3] == ["CHANGE 1 c1 50", "EDIT src/net/0"]
  })
}

test "a summary counts each kind of change, and a move where it went if that's watched" {
  with_broker(() => {
    subscribe("ann", ["INCLUDE a/", "INCLUDE b/"])
    lines = List.filled_by(45, i => "ADD a/new{i}")
      + List.filled_by(4, i => "EDIT a/{i}")
      + List.filled_by(3, i => "DELETE a/old{i}")
      + ["MOVE a/x b/x", "MOVE attic/y b/y", "MOVE a/z attic/z", "DELETE b/old"]
    publish(1, lines.map(line => line[..]))
    expect send("ann", "FOLLOW 0") == [
      "OK 1",
      "CHANGE 1 c1 56",
      "FOLDER a/ 53 added=45 edited=4 deleted=3 moved=1",
      "FOLDER b/ 3 added=0 edited=0 deleted=1 moved=2",
      "END",
    ]
  })
}
