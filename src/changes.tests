import ./protocol

fn publish(edit owners: Ownership, lines: [Str]) -> Change {
  protocol.parse_change("PUBLISH 1 label", lines.map(line => copy line.bytes)).apply(edit owners)
}

test "a change records which teams owned anything at either end of a move before it" {
  var owners = Ownership()
  _ = publish(edit owners, [
    "OWNERS a/ red",
    "OWNERS b/ blue",
    "OWNERS b/x/deep/ blue green",
    "OWNERS b/xy/ pink",
  ])

  change = publish(edit owners, ["MOVE a/ b/x/", "MOVE c/ d/", "OWNERS d/ red"])
  expect change.resident_teams.keys() == ["b/x/", "a/", "c/"]
  expect change.resident_teams.get("a/") == ["red"] and change.resident_teams.get("c/") == []
  expect change.resident_teams.get("b/x/") == ["blue", "green"]
}
