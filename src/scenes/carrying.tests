// What a move does to a developer's rules, and what they're told of it.
import tasks
import server/scenarios { close }
import ../main {
  load, publish, receive, restart, send, shown_to, sign_in, subscribe, texts, with_broker,
}

with scenarios

test "a watch follows its folder while the developer is offline" {
  with_broker(() => {
    subscribe("ann", ["INCLUDE a/", "EXCLUDE a/*.md"])
    close("ann")
    publish(1, ["MOVE a/ b/", "MOVE a/f b/f", "MOVE a/f.md b/f.md", "ADD b/new"])
    publish(2, ["ADD a/unrelated", "EDIT b/f", "EDIT b/f.md"])

    restart([])
    sign_in("ann")
    expect send("ann", "RULES") == ["OK 2", "INCLUDE b/", "EXCLUDE b/*.md"]
    expect send("ann", "FOLLOW 0") == [
      "OK 2",
      "CHANGE 1 c1 2",
      "MOVE a/ b/",
      "CARRIED INCLUDE a/ b/",
      "CARRIED EXCLUDE a/*.md b/*.md",
      "MOVE a/f b/f",
      "ADD b/new",
      "END",
      "CHANGE 2 c2 1",
      "EDIT b/f",
      "END",
    ]
  })
}

test "a watch on one file doesn't follow that file" {
  with_broker(() => {
    subscribe("ann", ["INCLUDE src/main.c"])
    load("src/main.c")
    publish(2, ["DETECT", "MOVE src/main.c src/app.c"])
    publish(3, ["EDIT src/app.c"])
    expect shown_to("ann", 2) == ["MOVE src/main.c src/app.c"]
    expect send("ann", "SHOW 3") == ["OK 0"]
    expect send("ann", "RULES") == ["OK 1", "INCLUDE src/main.c"]
  })
}

test "a move carries every rule of every developer, and tells them of each" {
  with_broker(() => {
    subscribe("ann", ["INCLUDE a/", "EXCLUDE a/gen/", "INCLUDE a/gen/keep", "INCLUDE x/"])
    subscribe("bob", ["INCLUDE other/"])
    subscribe("cy", ["INCLUDE a/"])
    publish(1, ["MOVE a/ b/", "MOVE x/ y/"])
    expect send("ann", "SHOW 1") == [
      "OK 6",
      "MOVE a/ b/",
      "MOVE x/ y/",
      "CARRIED INCLUDE a/ b/",
      "CARRIED EXCLUDE a/gen/ b/gen/",
      "CARRIED INCLUDE a/gen/keep b/gen/keep",
      "CARRIED INCLUDE x/ y/",
    ]
    expect send("ann", "RULES")
      == ["OK 4", "INCLUDE b/", "EXCLUDE b/gen/", "INCLUDE b/gen/keep", "INCLUDE y/"]
    expect send("bob", "RULES") == ["OK 1", "INCLUDE other/"]
    expect send("cy", "RULES") == ["OK 1", "INCLUDE b/"]
  })
}

test "an excluded folder that's merged into a watched one hides none of its files" {
  with_broker(() => {
    publish(1, ["OWNERS src/net/ net"])
    subscribe("ann", ["TEAM net", "EXCLUDE src/net/gen/"])
    subscribe("bob", ["INCLUDE src/", "EXCLUDE src/net/gen/"])
    publish(2, ["MOVE src/net/gen/ src/net/"])
    publish(3, ["EDIT src/net/tcp.c"])
    for name in ["ann", "bob"] {
      expect send(name, "SHOW 2")
        == ["OK 2", "MOVE src/net/gen/ src/net/", "LEFT EXCLUDE src/net/gen/"]
      expect send(name, "SHOW 3") == ["OK 1", "EDIT src/net/tcp.c"]
    }
  })
}

test "an exclusion hides none of the watched files that another move brings to its place" {
  with_broker(() => {
    publish(1, ["OWNERS net/ net"])
    subscribe("ann", ["TEAM net", "EXCLUDE old/"])
    subscribe("bob", ["INCLUDE app*/", "EXCLUDE next/"])
    subscribe("cy", ["INCLUDE v*/", "EXCLUDE v1/"])
    publish(2, ["MOVE old/ lib/", "MOVE net/ lib/net/"])
    publish(3, ["MOVE app/ app/legacy/", "MOVE next/ app/"])
    publish(4, ["MOVE v1/ v0/", "MOVE v2/ v1/core/"])
    publish(5, ["EDIT lib/net/a", "EDIT app/legacy/a", "EDIT v1/core/a"])
    expect ["ann", "bob", "cy"].flat_map(name => shown_to(name, 5))
      == ["EDIT lib/net/a", "EDIT app/legacy/a", "EDIT v1/core/a"]
  })
}

test "a watch that passes one exclusion is still narrowed by the others" {
  with_broker(() => {
    subscribe("ann", ["INCLUDE zlib/", "EXCLUDE **/*.md", "EXCLUDE vendor/"])
    publish(1, ["MOVE zlib/ vendor/zlib/", "MOVE zlib/README.md vendor/zlib/README.md"])
    publish(2, ["EDIT vendor/zlib/README.md", "EDIT vendor/zlib/zip.c", "EDIT vendor/png/png.c"])
    expect send("ann", "SHOW 1") == [
      "OK 3",
      "MOVE zlib/ vendor/zlib/",
      "CARRIED INCLUDE zlib/ vendor/zlib/",
      "CARRIED EXCLUDE zlib/**/*.md vendor/zlib/**/*.md",
    ]
    expect send("ann", "SHOW 2") == ["OK 1", "EDIT vendor/zlib/zip.c"]
    expect send("ann", "DROP EXCLUDE vendor/zlib/**/*.md") == ["OK"]
  })
}

test "an exclusion that doesn't follow its folder is reported as left" {
  with_broker(() => {
    subscribe("ann", ["INCLUDE src/", "EXCLUDE src/gen/"])
    publish(1, ["MOVE src/gen/ src/generated/", "MOVE src/gen/a src/generated/a"])
    publish(2, ["EDIT src/generated/a", "EDIT src/b"])
    expect send("ann", "SHOW 1") == [
      "OK 3",
      "MOVE src/gen/ src/generated/",
      "LEFT EXCLUDE src/gen/",
      "MOVE src/gen/a src/generated/a",
    ]
    expect send("ann", "RULES") == ["OK 2", "INCLUDE src/", "EXCLUDE src/gen/"]
    expect send("ann", "SHOW 2") == ["OK 2", "EDIT src/generated/a", "EDIT src/b"]
  })
}

test "a rule that's left comes after those that are carried, and before the handovers" {
  with_broker(() => {
    subscribe("ann", ["INCLUDE src/", "EXCLUDE src/net/gen/", "INCLUDE src/net/tls/"])
    publish(1, ["MOVE src/net/ src/network/", "OWNERS src/network/ net"])
    expect send("ann", "SHOW 1") == [
      "OK 4",
      "MOVE src/net/ src/network/",
      "CARRIED INCLUDE src/net/tls/ src/network/tls/",
      "LEFT EXCLUDE src/net/gen/",
      "OWNERS src/network/ was= now=net",
    ]
  })
}

test "an exclusion that's removed is reported as dropped, even after a restart" {
  with_broker(() => {
    subscribe("ann", ["INCLUDE /", "EXCLUDE v1/"])
    publish(1, ["MOVE v1/ old/", "MOVE v2/ v1/"])
    shown = send("ann", "SHOW 1")
    expect shown == ["OK 3", "MOVE v1/ old/", "MOVE v2/ v1/", "DROPPED EXCLUDE v1/"]
    expect send("ann", "RULES") == ["OK 1", "INCLUDE /"]

    restart(["ann"])
    expect send("ann", "SHOW 1") == shown
  })
}

test "one rule that's left is enough for a push, even if it's left for being too long" {
  with_broker(() => {
    long = "INCLUDE a/{"x".repeat(4_000)}"
    subscribe("ann", ["INCLUDE **/*.c", "EXCLUDE src/gen/"])
    subscribe("bob", [long])
    for name in ["ann", "bob"] { expect send(name, "FOLLOW") == ["OK 0"] }
    expect send("ci", "PUBLISH 1 x\nMOVE src/gen/ src/out/\nEND") == ["OK 1"]
    publish(2, ["MOVE a/ {"b".repeat(200)}/"])
    expect receive("ann") == ["CHANGE 1 x 0", "LEFT EXCLUDE src/gen/", "END"]
    expect receive("bob") == ["CHANGE 2 c2 0", "LEFT {long}", "END"]
  })
}

test "rules that are left or dropped keep their order, and are never summarized" {
  with_broker(() => {
    rules = List.filled_by(60, i => "EXCLUDE v{i % 2}/{60 - i}")
    subscribe("ann", ["INCLUDE **/*.c"] + rules.map(rule => rule[..]))
    publish(1, ["MOVE v0/ attic/", "MOVE v1/ old/", "MOVE v2/ v1/"])
    lines = rules.map(rule => if rule.contains("v0/") { "LEFT {rule}" } else { "DROPPED {rule}" })
    expect send("ann", "FOLLOW 0") == ["OK 1", "CHANGE 1 c1 0"] + lines + ["END"]
  })
}

test "an exclusion follows a rename inside a watched folder" {
  with_broker(() => {
    subscribe("ann", ["INCLUDE src/", "EXCLUDE src/gen/"])
    publish(1, ["RENAME src/gen/ src/generated/", "MOVE src/gen/a src/generated/a"])
    publish(2, ["EDIT src/generated/a", "EDIT src/b"])
    expect send("ann", "SHOW 1") == [
      "OK 3",
      "MOVE src/gen/ src/generated/",
      "CARRIED EXCLUDE src/gen/ src/generated/",
      "MOVE src/gen/a src/generated/a",
    ]
    expect send("ann", "SHOW 2") == ["OK 1", "EDIT src/b"]
  })
}

test "an exclusion follows the rename of a folder above it" {
  with_broker(() => {
    subscribe("ann", ["INCLUDE src/", "EXCLUDE src/net/gen/", "INCLUDE src/net/tls/"])
    publish(1, ["RENAME src/net/ src/network/", "OWNERS src/network/ net"])
    expect send("ann", "SHOW 1") == [
      "OK 4",
      "MOVE src/net/ src/network/",
      "CARRIED EXCLUDE src/net/gen/ src/network/gen/",
      "CARRIED INCLUDE src/net/tls/ src/network/tls/",
      "OWNERS src/network/ was= now=net",
    ]
  })
}

test "an exclusion follows a rename while another folder takes its place, even after a restart" {
  with_broker(() => {
    subscribe("ann", ["INCLUDE /", "EXCLUDE v1/"])
    publish(1, ["RENAME v1/ old/", "RENAME v2/ v1/"])
    shown = send("ann", "SHOW 1")
    expect shown == ["OK 3", "MOVE v1/ old/", "MOVE v2/ v1/", "CARRIED EXCLUDE v1/ old/"]
    expect send("ann", "RULES") == ["OK 2", "INCLUDE /", "EXCLUDE old/"]

    restart(["ann"])
    expect send("ann", "SHOW 1") == shown
  })
}

test "a carried watch keeps the files that move from inside its folder to its old place" {
  with_broker(() => {
    subscribe("ann", ["INCLUDE src/"])
    subscribe("bob", ["INCLUDE src/", "EXCLUDE src/v2/"])
    subscribe("cy", ["INCLUDE src/", "EXCLUDE src/**/*.md"])
    load("src/old.c src/v2/new.c src/v2/new.md")
    publish(2, [
      "DETECT",
      "RENAME src/ legacy/",
      "RENAME src/v2/ src/",
      "MOVE src/old.c legacy/old.c",
      "MOVE src/v2/new.c src/new.c",
      "MOVE src/v2/new.md src/new.md",
    ])

    if each(false, true) { restart(["ci", "ann", "bob", "cy"]) }

    edits = ["EDIT legacy/old.c", "EDIT src/new.c", "EDIT src/new.md"]
    publish(3, edits)
    for (name, count) in [("ann", 3), ("bob", 1), ("cy", 2)] {
      expect shown_to(name, 3) == texts(edits[..count])
    }

    expect shown_to("cy", 2).filter(line => line.starts_with("CARRIED ")) == [
      "CARRIED INCLUDE src/ legacy/",
      "CARRIED INCLUDE src/v2/ src/",
      "CARRIED EXCLUDE src/**/*.md legacy/**/*.md",
      "CARRIED EXCLUDE src/v2/**/*.md src/**/*.md",
    ]
  })
}

test "a carried watch gains a rule for each move inside its folder" {
  with_broker(() => {
    subscribe("ann", ["INCLUDE src/"])
    publish(1, ["RENAME src/ legacy/", "RENAME src/v2/ src/", "RENAME src/tools/ src/bin/"])
    expect shown_to("ann", 1) == [
      "MOVE src/ legacy/",
      "MOVE src/v2/ src/",
      "MOVE src/tools/ src/bin/",
      "CARRIED INCLUDE src/ legacy/",
      "CARRIED INCLUDE src/v2/ src/",
      "CARRIED INCLUDE src/tools/ src/bin/",
    ]
    expect send("ann", "RULES") == ["OK 3", "INCLUDE legacy/", "INCLUDE src/", "INCLUDE src/bin/"]
  })
}

test "a renamed exclusion gives way to the watched files that another move brings" {
  with_broker(() => {
    subscribe("ann", ["TEAM net", "EXCLUDE old/"])
    publish(1, ["OWNERS net/ net"])
    publish(2, ["RENAME old/ lib/", "MOVE net/ lib/net/"])
    publish(3, ["EDIT lib/net/a.c"])
    expect send("ann", "SHOW 2") == ["OK 2", "MOVE net/ lib/net/", "LEFT EXCLUDE old/"]
    expect send("ann", "SHOW 3") == ["OK 1", "EDIT lib/net/a.c"]
  })
}

test "a rename takes ownership along, and a single file that's put there is excluded" {
  with_broker(() => {
    publish(1, ["OWNERS / core", "OWNERS gen/ core tools"])
    subscribe("ann", ["TEAM core", "EXCLUDE gen/"])
    publish(2, ["RENAME gen/ out/", "MOVE a out/a", "ADD out/b"])
    publish(3, ["EDIT out/a", "EDIT out/b", "EDIT c"])
    expect send("ci", "WHO out/") == ["OK 2", "TEAM core", "TEAM tools"]
    expect send("ann", "SHOW 3") == ["OK 1", "EDIT c"]
  })
}

test "a rule can still be removed after a move to a place where it would be too long to name" {
  with_broker(() => {
    (long, longer) = ("x".repeat(4_000), "y".repeat(4_000))
    subscribe("ann", ["INCLUDE a/{long}/"])
    publish(1, ["OWNERS a/{long}/ red"])
    publish(2, ["MOVE a/ a/{longer}/"])
    expect send("ann", "DROP {send("ann", "RULES")[1]}") == ["OK"]
  })
}

test "a rule that's added as a folder moves is kept, and so is the carried one" {
  with_broker(() => {
    subscribe("ann", ["INCLUDE a/"])
    _ = simulate(
      only: [],
      () => tasks.all(() => publish(1, ["MOVE a/ b/"]), () => send("ann", "TEAM red")),
    )
    expect send("ann", "RULES") == ["OK 2", "INCLUDE b/", "TEAM red"]
  })
}
