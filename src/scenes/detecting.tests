// The renames and the empty folders that DETECT finds.
import server/scenarios
import ../main {
  load, publish, receive, restart, send, shown_to, sign_in, subscribe, texts, with_broker,
}

with scenarios

// ## Finding renames

const net_moves: List<Str> = [
  "MOVE src/net/a lib/net/a",
  "MOVE src/net/gen/g lib/net/gen/g",
  "DELETE src/net/b",
  "ADD lib/net/b",
]

fn watch_and_load_net() {
  subscribe("ann", ["INCLUDE src/net/", "EXCLUDE src/net/gen/"])
  load("src/main.c lib/util.c src/net/a src/net/b src/net/gen/g", ["OWNERS src/net/ net"])
}

test "a rename that's found carries watches and ownership" {
  with_broker(() => {
    watch_and_load_net()
    publish(2, net_moves + ["DETECT"])
    expect shown_to("ann", 2) == [
      "MOVE src/net/ lib/net/",
      "CARRIED INCLUDE src/net/ lib/net/",
      "CARRIED EXCLUDE src/net/gen/ lib/net/gen/",
      "MOVE src/net/a lib/net/a",
      "DELETE src/net/b",
      "ADD lib/net/b",
    ]
    expect send("ann", "WHO lib/net/a") == ["OK 1", "TEAM net"]
  })
}

test "nothing is found without DETECT" {
  with_broker(() => {
    watch_and_load_net()
    publish(2, net_moves)
    expect shown_to("ann", 2) == ["MOVE src/net/a lib/net/a", "DELETE src/net/b"]
    expect send("ann", "RULES") == ["OK 2", "INCLUDE src/net/", "EXCLUDE src/net/gen/"]
  })
}

test "a folder that still has a file isn't renamed" {
  with_broker(() => {
    subscribe("ann", ["INCLUDE a/"])
    load("a/x a/y a/z")
    lines = ["MOVE a/x b/x", "MOVE a/y b/y", "MOVE a/z b/z", "ADD a/README"][..each(2, 4)]
    publish(2, ["DETECT"] + lines)
    expect shown_to("ann", 2) == texts(lines)
    expect send("ann", "RULES") == ["OK 1", "INCLUDE a/"]
  })
}

// ## Empty folders

test "a folder that's split is empty, and its watch stays" {
  with_broker(() => {
    subscribe("ann", ["INCLUDE a/"])
    load("a/x a/y")
    publish(2, ["DETECT", "MOVE a/x b/x", "MOVE a/y c/y"])
    expect shown_to("ann", 2) == ["EMPTY a/", "MOVE a/x b/x", "MOVE a/y c/y"]
    expect send("ann", "RULES") == ["OK 1", "INCLUDE a/"]
  })
}

test "a folder that's merged is empty, though one inside it is renamed" {
  with_broker(() => {
    subscribe("ann", ["INCLUDE old/"])
    subscribe("bob", ["INCLUDE old/tls/"])
    load("old/a old/tls/t src/main.c", ["OWNERS old/ lab", "OWNERS src/ core"])
    publish(2, ["DETECT", "MOVE old/a src/a", "MOVE old/tls/t src/tls/t"])
    expect shown_to("ann", 2)
      == ["MOVE old/tls/ src/tls/", "EMPTY old/", "MOVE old/a src/a", "MOVE old/tls/t src/tls/t"]
    expect shown_to("bob", 2) == [
      "MOVE old/tls/ src/tls/",
      "CARRIED INCLUDE old/tls/ src/tls/",
      "OWNERS src/tls/ was=lab now=core",
      "MOVE old/tls/t src/tls/t",
    ]
    expect send("ci", "WHO src/main.c") == ["OK 1", "TEAM core"]
  })
}

test "of two folders that go to one place, the larger is renamed, unless the feeder names the other" {
  with_broker(() => {
    subscribe("ann", ["INCLUDE a/", "INCLUDE b/"])
    load("a/x a/y b/z")
    moves = ["MOVE a/x c/x", "MOVE a/y c/y", "MOVE b/z c/z"]
    (extra, moved, empty) = each(("DETECT", "a/", "b/"), ("DETECT\nMOVE b/ c/", "b/", "a/"))
    publish(2, moves + [extra])
    expect shown_to("ann", 2)
      == texts(["MOVE {moved} c/", "CARRIED INCLUDE {moved} c/", "EMPTY {empty}"]) + texts(moves)
  })
}

test "a folder is empty at its new path, and is shown so after it's filled and a restart" {
  with_broker(() => {
    subscribe("ann", ["INCLUDE /"])
    subscribe("bob", ["INCLUDE a/doc/api/*.md"])
    load("a/x a/y a/s/z a/t/u a/doc/api/d")
    files = [
      "MOVE a/x b/x", "MOVE a/y b/y", "MOVE a/s/z b/s/z", "MOVE a/t/u tests/u",
      "DELETE a/doc/api/d",
    ]
    publish(2, ["DETECT"] + files)
    shown = [shown_to("ann", 2), shown_to("bob", 2)]
    expect shown[0] == texts(["MOVE a/ b/", "MOVE a/t/ tests/"] + files)
    expect shown[1] == ["CARRIED INCLUDE a/doc/api/*.md b/doc/api/*.md", "EMPTY b/doc/"]

    publish(3, ["ADD b/doc/new"])
    restart(["ann", "bob"])
    expect [shown_to("ann", 2), shown_to("bob", 2)] == shown
  })
}

test "nothing is renamed to the top, and one empty folder is enough for a push" {
  with_broker(() => {
    subscribe("ann", ["INCLUDE p/", "INCLUDE p/src/"])
    subscribe("bob", ["INCLUDE p/*.go"])
    expect send("bob", "FOLLOW") == ["OK 0"]
    load("p/README p/src/a")
    moves = ["MOVE p/README README", "MOVE p/src/a src/a"]
    publish(2, ["DETECT"] + moves)
    expect shown_to("ann", 2)
      == texts(["MOVE p/src/ src/", "CARRIED INCLUDE p/src/ src/", "EMPTY p/"] + moves)
    expect receive("bob") == ["CHANGE 2 c2 0", "EMPTY p/", "END"]
  })
}

test "empty folders are in byte order, between LEFT and OWNERS, and are never summarized" {
  with_broker(() => {
    // A space comes before "!", though its escape comes after.
    folders = List.filled_by(60, i => "{if i < 30 { "%20" } else { "!" }}{i.zero_pad(2)}/")
    rules = folders.reversed().map(folder => "INCLUDE {folder}")
    subscribe("ann", rules.map(rule => rule[..]) + ["INCLUDE out/", "EXCLUDE gen/"])
    deletions = folders.reversed().map(folder => "DELETE {folder}x").join("\n")
    publish(1, ["DETECT", "HAVE kept", "MOVE gen/ out/", "OWNERS out/ red", deletions])

    pushed = send("ann", "FOLLOW 0")
    expect pushed[..4] == ["OK 1", "CHANGE 1 c1 60", "MOVE gen/ out/", "LEFT EXCLUDE gen/"]
    expect pushed[4..64] == folders.map(folder => "EMPTY {folder}")
    expect pushed[64] == "OWNERS out/ was= now=red" and pushed[65].starts_with("FOLDER ")
  })
}

test "an empty folder is told once, and just to those who include it by name" {
  with_broker(() => {
    subscribe("ann", ["INCLUDE a", "INCLUDE a/never/", "EXCLUDE /"])
    subscribe("bob", ["INCLUDE a*/", "INCLUDE ab/", "EXCLUDE a/"])
    subscribe("cy", ["TEAM red"])
    load("a/x b", ["OWNERS a/ red"])
    publish(2, ["DETECT", "DELETE a/x"])
    expect shown_to("ann", 2) == ["EMPTY a/"]
    expect shown_to("bob", 2) == [] and shown_to("cy", 2) == ["DELETE a/x"]

    publish(3, ["DETECT", "DELETE b"])
    for name in ["ann", "bob"] { expect send(name, "SHOW 3") == ["OK 1", "EMPTY /"] }
    expect send("cy", "SHOW 3") == ["OK 0"]
  })
}

test "a folder that's moved without its files is empty at its new path" {
  with_broker(() => {
    subscribe("ann", ["INCLUDE a/doc/*.md", "INCLUDE a/new/*.md", "INCLUDE a/src/*.md"])
    load("a/x a/doc/y a/src/z b/src/z")
    publish(2, ["DETECT", "MOVE a/ b/", "HAVE a/new/x"])
    expect shown_to("ann", 2)[3..] == ["EMPTY b/doc/", "EMPTY b/new/"]
  })
}

test "a watch that's too long to follow a found rename is reported as left" {
  with_broker(() => {
    long = "%00".repeat(4_090)
    subscribe("ann", ["INCLUDE a/{long}/"])
    load("a/x a/y a/{long}/z")
    publish(2, ["DETECT", "MOVE a/x {long}/x", "MOVE a/y {long}/y", "DELETE a/{long}/z"])
    expect shown_to("ann", 2) == ["LEFT INCLUDE a/{long}/", "DELETE a/{long}/z"]
  })
}

test "whatever fails, a found rename and its empty folders arrive once" {
  with_broker(() => {
    subscribe("ann", ["INCLUDE a/doc/*.md"])
    load("a/x a/y a/doc/z")
    change = "PUBLISH 2 c2\nDETECT\nMOVE a/x b/x\nMOVE a/y b/y\nDELETE a/doc/z\nEND"
    _ = simulate(() => send("ci", change))

    for name in ["ci-again", "ann-again"] { sign_in(name) }
    _ = send("ci-again", change)
    expect send("ann-again", "FOLLOW 0")
      == ["OK 2", "CHANGE 2 c2 0", "CARRIED INCLUDE a/doc/*.md b/doc/*.md", "EMPTY b/doc/", "END"]
  })
}
