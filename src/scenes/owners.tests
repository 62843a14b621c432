// Who owns a path, and who is told when it changes hands.
import server/scenarios
import ../main {
  load, publish, receive, restart, send, shown_to, subscribe, texts, with_broker, with_developers,
}

with scenarios

const team_names: List<Str> = ["core", "net", "crypto", "qa", "base", "infra"]

fn with_teams(scenario: fn()) { with_teams_and([], scenario) }

// The developers include ann, bob and one for each team, and they all follow from change 1.
fn with_teams_and(other_lines: [Str], scenario: fn()) {
  with_developers(["ann", "bob"] + team_names, () => {
    load(
      "src/main.c src/net/a src/net/tls/t src/ui/u src/ui/test/v lib/util.c",
      other_lines + [
        "OWNERS / root",
        "OWNERS src/ core",
        "OWNERS src/net/ net",
        "OWNERS src/net/tls/ crypto",
        "OWNERS src/ui/test/ qa",
        "OWNERS lib/ base",
      ],
    )
    subscribe("ann", ["INCLUDE /"])
    subscribe("bob", ["TEAM base", "EXCLUDE lib/"])
    for team in team_names { subscribe(team, ["TEAM {team}"]) }
    for name in ["ann", "bob"] + team_names { expect send(name, "FOLLOW") == ["OK 1"] }
    scenario()
  })
}

// Each developer is pushed just these lines of change 2, or nothing at all, and SHOW agrees.
fn expect_part(developers: [Str], lines: [Str]) {
  file_count = lines.count(line => line.starts_with("MOVE ") and not line.ends_with("/"))
  push = texts(["CHANGE 2 c2 {file_count}"] + lines + ["END"])
  for name in developers {
    expect receive(name) == if lines.is_empty() { [] } else { push }
    expect send(name, "SHOW 2") == texts(["OK {lines.size}"] + lines)
  }
}

// These are all of change 2's handovers.
fn expect_handovers(lines: [Str]) {
  expect receive("ann").filter(line => line.starts_with("OWNERS ")) == texts(lines)
}

// ## Folders that stay where they are

test "a deeper ownership rule overrides the ones above it, until it's removed" {
  with_broker(() => {
    subscribe("ann", ["TEAM core", "EXCLUDE **/*.md"])
    subscribe("bob", ["TEAM net"])
    publish(1, ["OWNERS / core", "OWNERS src/net/ net tls", "OWNERS src/net/vendor/"])
    expect send("ci", "WHO src/net/") == ["OK 2", "TEAM net", "TEAM tls"]
    expect send("ann", "WHO src/net") == ["OK 1", "TEAM core"]

    publish(2, ["EDIT src/net2/a", "EDIT a.md", "EDIT src/net/x/a", "EDIT src/net/vendor/a"])
    publish(3, ["INHERIT src/net/"])
    publish(4, ["EDIT src/net/x/a"])
    expect send("ann", "SHOW 2") == ["OK 1", "EDIT src/net2/a"]
    expect send("bob", "SHOW 2") == ["OK 1", "EDIT src/net/x/a"]
    expect send("ann", "SHOW 4") == ["OK 1", "EDIT src/net/x/a"]
    expect send("bob", "SHOW 4") == ["OK 0"]
  })
}

test "a change of ownership reaches the previous owners, whatever they exclude" {
  with_broker(() => {
    publish(1, ["OWNERS / core"])
    subscribe("ann", ["TEAM core", "EXCLUDE net/"])
    subscribe("bob", ["TEAM net"])
    subscribe("cy", ["TEAM docs"])
    publish(2, ["OWNERS net/ net tls", "OWNERS lib/ core"])
    publish(3, ["OWNERS net/"])

    taken = "OWNERS net/ was=core now=net,tls"
    abandoned = "OWNERS net/ was=net,tls now="
    expect send("ann", "FOLLOW 1") == ["OK 3", "CHANGE 2 c2 0", taken, "END"]
    expect send("bob", "FOLLOW 1")
      == ["OK 3", "CHANGE 2 c2 0", taken, "END", "CHANGE 3 c3 0", abandoned, "END"]
    expect send("cy", "FOLLOW 1") == ["OK 3"]
  })
}

test "a team that shares a folder hears when it's left out, and then no more" {
  with_broker(() => {
    publish(1, ["OWNERS a/ blue red"])
    subscribe("ann", ["TEAM red"])
    publish(2, ["EDIT a/x"])
    publish(3, ["OWNERS a/ blue"])
    publish(4, ["EDIT a/x"])
    expect send("ann", "SHOW 2") == ["OK 1", "EDIT a/x"]
    expect send("ann", "SHOW 3") == ["OK 1", "OWNERS a/ was=blue,red now=blue"]
    expect send("ann", "SHOW 4") == ["OK 0"]
  })
}

test "all 16 of a folder's teams are listed, and the last hears of its loss" {
  with_broker(() => {
    teams = List.filled_by(16, i => "t{i.zero_pad(2)}")
    publish(1, ["OWNERS a/ {teams.join(" ")}"])
    expect send("ci", "WHO a/x")[1..] == teams.map(team => "TEAM {team}")

    subscribe("ann", ["TEAM t15"])
    publish(2, ["OWNERS a/ {teams[..15].join(" ")}"])
    expect send("ann", "SHOW 2")
      == ["OK 1", "OWNERS a/ was={teams.join(",")} now={teams[..15].join(",")}"]
  })
}

test "both teams see an edit that comes with a change of ownership" {
  with_broker(() => {
    publish(1, ["OWNERS a/ red"])
    subscribe("ann", ["TEAM red"])
    subscribe("bob", ["TEAM blue"])
    publish(2, ["OWNERS a/ blue", "EDIT a/x"])
    for name in ["ann", "bob"] {
      expect send(name, "SHOW 2") == ["OK 2", "OWNERS a/ was=red now=blue", "EDIT a/x"]
    }
  })
}

test "a folder that doesn't move is handed over from the owners of its place" {
  with_teams(() => {
    publish(2, ["OWNERS src/ui/ design", "INHERIT src/net/tls/"])
    (tls, ui) = ("OWNERS src/net/tls/ was=crypto now=net", "OWNERS src/ui/ was=core now=design")
    expect_part(["ann"], [tls, ui])
    expect_part(["crypto", "net"], [tls])
    expect_part(["core"], [ui])
  })
}

test "a team whose files leave by files' moves alone gets those moves, and no handover" {
  with_teams(() => {
    publish(2, ["MOVE src/net/a lib/a"])
    expect_handovers([])
    expect_part(["net"], ["MOVE src/net/a lib/a"])
  })
}

// ## Moved folders

const net_to_lib = "MOVE src/net/ lib/net/"
const a_to_lib = "MOVE src/net/a lib/net/a"
const t_to_lib = "MOVE src/net/tls/t lib/net/tls/t"
const ui_to_lib = "MOVE src/ui/ lib/ui/"
const u_to_lib = "MOVE src/ui/u lib/ui/u"
const v_to_lib = "MOVE src/ui/test/v lib/ui/test/v"

test "a folder that moves to another team's folder is announced to both teams" {
  with_broker(() => {
    publish(1, ["OWNERS a/ red", "OWNERS b/ blue", "OWNERS c/ green"])
    subscribe("ann", ["TEAM red"])
    subscribe("bob", ["TEAM blue"])
    subscribe("cy", ["TEAM green"])
    publish(2, ["MOVE a/x/ b/x/", "MOVE a/x/f b/x/f"])
    for name in ["ann", "bob"] {
      expect send(name, "SHOW 2")
        == ["OK 3", "MOVE a/x/ b/x/", "OWNERS b/x/ was=red now=blue", "MOVE a/x/f b/x/f"]
    }

    expect send("cy", "SHOW 2") == ["OK 0"]
  })
}

test "a renamed folder that keeps its owners is no handover, and nor is one inside it" {
  with_teams(() => {
    (a, t) = ("MOVE src/net/a src/network/a", "MOVE src/net/tls/t src/network/tls/t")
    publish(2, ["RENAME src/net/ src/network/", a, t])
    expect_part(["ann", "core"], ["MOVE src/net/ src/network/", a, t])
    expect_part(["net"], ["MOVE src/net/ src/network/", a])
    expect_part(["crypto"], [t])
    expect send("ci", "WHO src/network/a") == ["OK 1", "TEAM net"]
    expect send("ci", "WHO src/network/tls/t") == ["OK 1", "TEAM crypto"]
  })
}

test "with DETECT, a found or a plain move to a new place is no handover, even after a restart" {
  with_teams(() => {
    publish(2, ["DETECT", a_to_lib, t_to_lib, net_to_lib][..each(3, 4)])
    expect_part(["ann", "base"], [net_to_lib, a_to_lib, t_to_lib])
    expect_part(["bob"], [])

    restart(["ann", "base", "bob"])
    for name in ["ann", "base"] {
      expect shown_to(name, 2) == texts([net_to_lib, a_to_lib, t_to_lib])
    }

    expect send("bob", "SHOW 2\nFOLLOW 1") == ["OK 0", "OK 2"]
  })
}

test "a renamed folder that inherits new owners is handed over, but not one with its own rule" {
  with_teams(() => {
    publish(2, ["RENAME src/ui/ lib/ui/", u_to_lib, v_to_lib])
    handover = "OWNERS lib/ui/ was=core now=base"
    expect_part(["ann", "base"], [ui_to_lib, handover, u_to_lib, v_to_lib])
    expect_part(["core"], [ui_to_lib, handover, u_to_lib])
    expect_part(["qa"], [v_to_lib])
    expect_part(["bob"], [handover])
  })
}

test "a renamed folder that's given new owners is handed over from those at its old path" {
  with_teams(() => {
    publish(2, ["RENAME src/net/ lib/net/", "OWNERS lib/net/ infra", a_to_lib, t_to_lib])
    handover = "OWNERS lib/net/ was=net now=infra"
    expect_part(["ann"], [net_to_lib, handover, a_to_lib, t_to_lib])
    expect_part(["net"], [net_to_lib, handover, a_to_lib])
    expect_part(["base"], [net_to_lib, a_to_lib, t_to_lib])
    expect_part(["bob"], [])
  })
}

test "a renamed folder that's given the owners that it had is no handover" {
  with_teams(() => {
    publish(2, ["RENAME src/ui/ lib/ui/", "OWNERS lib/ui/ core", u_to_lib, v_to_lib])
    expect_part(["ann"], [ui_to_lib, u_to_lib, v_to_lib])
    expect_part(["core"], [ui_to_lib, u_to_lib])
    expect send("ci", "WHO lib/ui/u") == ["OK 1", "TEAM core"]
  })
}

test "a team is told when a move takes a folder where its file stays, even if it's called a rename" {
  with_teams(() => {
    verb = each("DETECT\nMOVE", "RENAME")
    publish(2, [each("HAVE lib/net/b", "HAVE lib/net/a")])  // A move lands on the second.
    publish(3, ["{verb} src/net/ lib/net/", a_to_lib, t_to_lib])
    expect receive("bob") == ["CHANGE 3 c3 0", "OWNERS lib/net/ was=base now=net", "END"]
  })
}

test "a team is told when a rename replaces its rule, though it has no file left there" {
  with_teams(() => {
    files = ["DELETE lib/util.c", "MOVE src/net/a lib/a", "MOVE src/net/tls/t lib/tls/t"]
    publish(2, [each("RENAME src/net/ lib/", "DETECT")] + files)
    expect_part(["bob"], ["OWNERS lib/ was=base now=net"])
  })
}

test "without DETECT, a team is told when a plain move may take files that the broker doesn't know" {
  with_teams(() => {
    publish(2, [net_to_lib, a_to_lib, t_to_lib])
    expect_part(
      ["bob"],
      ["OWNERS lib/net/ was=base now=net", "OWNERS lib/net/tls/ was=base now=crypto"],
    )
  })
}

test "two teams' folders can swap without a handover" {
  with_teams(() => {
    lines = [
      "MOVE src/net/ lib/",
      "MOVE lib/ src/net/",
      "MOVE src/net/a lib/a",
      "MOVE src/net/tls/t lib/tls/t",
      "MOVE lib/util.c src/net/util.c",
    ]
    publish(2, lines)
    expect_part(["ann"], lines)
  })
}

test "a folder that's renamed along with the one around it is no handover" {
  with_teams(() => {
    folders = ["MOVE src/ app/", "MOVE src/net/ app/network/"]
    files = [
      "MOVE src/main.c app/main.c",
      "MOVE src/net/a app/network/a",
      "MOVE src/net/tls/t app/network/tls/t",
      "MOVE src/ui/u app/ui/u",
      "MOVE src/ui/test/v app/ui/test/v",
    ]
    publish(2, [each("DETECT", "RENAME src/ app/\nRENAME src/net/ app/network/")] + files)
    expect_part(["ann"], folders[..] + files)
  })
}

test "a team is told when another move lands on its folder as it moves" {
  with_teams(() => {
    publish(2, ["RENAME src/ app/", "RENAME src/net/ app/ui/"])
    left = "OWNERS src/ was=core now=root"  // The change moves none of the files.
    expect_part(["core"], ["MOVE src/ app/", "OWNERS app/ui/ was=core now=net", left])
  })
}

test "an ownership rule that would grow too long doesn't stop the feeder" {
  with_broker(() => {
    (long, longer) = ("x".repeat(4_000), "y".repeat(4_000))
    publish(1, ["OWNERS a/{long}/ red"])
    for number in 2..=4 { publish(number, ["MOVE a/ a/{longer}/"]) }
  })
}

// ## A moved folder's old path

const net_renamed: List<Str> = ["RENAME src/net/ lib/net/", a_to_lib, t_to_lib]
const net_to_core = "OWNERS src/net/ was=net now=core"

test "both teams are told when a moved folder leaves a file behind" {
  with_teams_and(["HAVE src/net/b"], () => {
    publish(2, net_renamed + each("", "DETECT", "INHERIT src/net/").lines())
    expect_handovers([net_to_core])
    expect_part(["net"], [net_to_lib, net_to_core, a_to_lib])
    expect_part(["core"], [net_to_core])
  })
}

test "a file that's left behind is no handover if its folder is given the owners that it had" {
  with_teams_and(["HAVE src/net/b"], () => {
    publish(2, net_renamed + ["OWNERS src/net/ net"])
    expect_handovers([])
  })
}

test "each folder that had a rule is handed over if a file is left in it, at any depth" {
  with_teams_and(["HAVE src/net/tls/b"], () => {
    publish(2, net_renamed)
    expect_handovers([net_to_core, "OWNERS src/net/tls/ was=crypto now=core"])
  })
}

test "an old path is handed over if a file is added there" {
  with_teams(() => {
    publish(2, net_renamed + ["ADD src/net/b"])
    expect_handovers([net_to_core])
  })
}

test "an old path is handed over if its folder moves inside it" {
  with_teams(() => {
    publish(2, [
      "RENAME src/net/ src/net/v1/",
      "MOVE src/net/a src/net/v1/a",
      "MOVE src/net/tls/t src/net/v1/tls/t",
    ])
    expect_handovers([net_to_core])
  })
}

test "an old path isn't handed over for the files of a folder that takes its place" {
  with_teams(() => {
    publish(2, [
      "RENAME src/net/ lib/",
      "RENAME lib/ src/net/",
      "MOVE src/net/a lib/a",
      "MOVE src/net/tls/t lib/tls/t",
      "MOVE lib/util.c src/net/util.c",
    ])
    expect_handovers([])
  })
}

const files_to_network: List<Str> = [
  "MOVE src/net/a src/network/a",
  "MOVE src/net/tls/t src/network/tls/t",
]

test "a rename is no handover if the feeder also removes the old path's rules" {
  with_teams(() => {
    edits = [
      "INHERIT src/net/",
      "INHERIT src/net/tls/",
      "OWNERS src/network/ net",
      "OWNERS src/network/tls/ crypto",
    ]
    publish(2, files_to_network + edits + [each("RENAME src/net/ src/network/", "DETECT")])
    expect_handovers([])
  })
}

test "an old path that's given new owners is handed over, though nothing is there" {
  with_teams(() => {
    publish(2, files_to_network + ["RENAME src/net/ src/network/", "OWNERS src/net/ infra"])
    expect_handovers(["OWNERS src/net/ was=net now=infra"])
  })
}

// ## Folders that are already in a destination

const ui_merged: List<Str> = [
  "DETECT",
  "MOVE src/ui/ lib/",
  "MOVE src/ui/u lib/u",
  "MOVE src/ui/test/v lib/test/v",
]

test "a folder in a merge's destination isn't handed over from a path that was never there" {
  with_teams_and(["HAVE lib/x/f", "OWNERS lib/x/ infra"], () => {
    publish(2, ui_merged)
    expect_handovers(["OWNERS lib/ was=core now=base"])
    expect_part(["infra"], [])
  })
}

test "a folder in a merge's destination is handed over from a path that had a listed file" {
  with_teams_and(["HAVE lib/x/f", "OWNERS lib/x/ infra"], () => {
    publish(2, ui_merged + ["MOVE src/ui/x/g lib/x/g"])
    expect_handovers(["OWNERS lib/ was=core now=base", "OWNERS lib/x/ was=core now=infra"])
  })
}

test "an old rule under a renamed folder's new name is no handover, though a new rule is" {
  with_teams_and(["OWNERS src/network/old/ infra"], () => {
    (rules, handovers) =
      each(("", ""), ("OWNERS src/network/new/ infra", "OWNERS src/network/new/ was=net now=infra"))
    publish(2, files_to_network + [each("RENAME src/net/ src/network/", "DETECT")] + rules.lines())
    expect_handovers(handovers.lines())
  })
}

// ## A rename that's split over several changes

// README.md tells a feeder to do it this way.
test "a split rename loses no file, and is no handover if its old path keeps its owners" {
  with_developers(["ann", "net", "all"], () => {
    load("src/m src/net/a src/net/b", ["OWNERS src/ core", "OWNERS src/net/ net"])
    subscribe("ann", ["INCLUDE src/net/"])
    subscribe("net", ["TEAM net"])
    subscribe("all", ["INCLUDE /"])

    detect = each("", "DETECT").lines()
    (kept, handover) = each(("OWNERS src/net/ net", ""), ("", net_to_core))
    (a, b) = ("MOVE src/net/a src/network/a", "MOVE src/net/b src/network/b")
    edits = ["EDIT src/network/a", "EDIT src/network/b"]
    publish(2, detect + ["RENAME src/net/ src/network/", a] + kept.lines())
    publish(3, detect + [b])
    publish(4, edits)

    renamed: List<Str> = ["MOVE src/net/ src/network/"]
    carried = "CARRIED INCLUDE src/net/ src/network/"
    expect shown_to("ann", 2) == texts(renamed + [carried] + handover.lines() + [a])
    for name in ["net", "all"] {
      expect shown_to(name, 2) == texts(renamed + handover.lines() + [a])
    }

    for name in ["ann", "net", "all"] {
      expect shown_to(name, 3) == texts([b]) and shown_to(name, 4) == texts(edits)
    }
  })
}
