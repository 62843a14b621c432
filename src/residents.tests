import ./feeding

test "a change records which teams owned anything in a destination before it" {
  var owners = Ownership()
  _ = feeding.apply(edit owners, [
    "OWNERS a/ red",
    "OWNERS b/ blue",
    "OWNERS b/x/deep/ blue green",
    "OWNERS b/xy/ pink",
  ])

  change = feeding.apply(edit owners, ["MOVE a/ b/x/", "MOVE c/ d/", "OWNERS d/ red"])
  expect change.resident_teams.keys() == ["b/x/"]
  expect change.resident_teams.get("b/x/") == ["blue", "green"]
}

test "a change can tell which teams owned anything in the folders that it moves" {
  var owners = Ownership()
  _ = feeding.apply(edit owners, ["OWNERS a/ red", "OWNERS b/ blue", "OWNERS b/x/ green"])
  change = feeding.apply(edit owners, ["MOVE a/ z/", "MOVE b/ y/", "MOVE c/ y/new/"])
  teams: List<Team> = ["blue", "green", "red"]
  for (folder, expected) in [("a/", "red"), ("b/", "blue green"), ("b/new/", "blue"), ("c/", "")] {
    expect teams.filter(team => may_have_been_in_origin(change, team, folder)).join(" ") == expected
  }
}
