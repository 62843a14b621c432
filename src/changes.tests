import ./protocol

fn publish(edit owners: Ownership, lines: [Str]) -> Change {
  protocol.parse_change("PUBLISH 1 label", lines.map(line => copy line.bytes)).apply(edit owners)
}

test "a change records which teams owned anything in a destination before it" {
  var owners = Ownership()
  _ = publish(edit owners, [
    "OWNERS a/ red",
    "OWNERS b/ blue",
    "OWNERS b/x/deep/ blue green",
    "OWNERS b/xy/ pink",
  ])

  change = publish(edit owners, ["MOVE a/ b/x/", "MOVE c/ d/", "OWNERS d/ red"])
  expect change.resident_teams.keys() == ["b/x/"]
  expect change.resident_teams.get("b/x/") == ["blue", "green"]
}
