import ./feeding { draft_of }

test "a change lists added, edited, deleted and moved files" {
  draft = draft_of(["ADD a", "EDIT b%20c", " DELETE  d/e", "MOVE f g"])
  expect draft.files == [:added("a"), :edited("b c"), :deleted("d/e"), :moved("f", "g")]
}

test "a file can't be listed twice" {
  second = each("MOVE a c", "MOVE c b", "EDIT a", "EDIT b", "DELETE a", "ADD b", "MOVE c c")
  expect draft_of(["MOVE a b", second]) fails :bad("repeat in line 2")
}

test "a file can take the path that another leaves" {
  second = each("MOVE b a", "ADD a", "DELETE b")
  expect draft_of(["MOVE a b", second]).files.size == 2
}

test "HAVE is refused wherever EDIT would be" {
  other = each("HAVE a", "EDIT a", "ADD a", "DELETE a", "MOVE a b", "MOVE b a")
  expect draft_of(["HAVE a", other]) fails :bad("repeat in line 2")
  expect draft_of([other, "HAVE a"]) fails :bad("repeat in line 2")
  expect draft_of(["HAVE a/"]) fails :bad("path in line 1")
  expect draft_of(["HAVE a b"]) fails :bad("action in line 1")
}

test "a line that isn't an action is refused" {
  expect draft_of([each("", "ADD", "ADD a b", "add a", "DETECT a")]) fails :bad("action in line 1")
}

test "a change gives a folder one rule at most, whose teams are sorted" {
  expect draft_of(["OWNERS a/ red blue red"]).rule_edits.get("a/") == :set(["blue", "red"])
  expect draft_of(["OWNERS a/ red", "INHERIT a/"]) fails :bad("repeat in line 2")
  expect draft_of(["OWNERS a red"]) fails :bad("folder in line 1")
  expect draft_of(["OWNERS a/ red,blue"]) fails :bad("team in line 1")
  expect draft_of(["OWNERS a/" + " t".repeat(17)]) fails :bad("team_count in line 1")
}

test "a folder moves to one other folder, and the top one can't move" {
  expect draft_of([each("MOVE a/ b", "MOVE / a/", "MOVE a/ /")]) fails :bad("folder in line 1")
  expect draft_of(["MOVE a b/"]) fails :bad("path in line 1")
  second = each("MOVE a/ c/", "MOVE c/ b/", "MOVE c/ c/")
  expect draft_of(["MOVE a/ b/", second]) fails :bad("repeat in line 2")
}

test "a change needs a number that's in range, and a label" {
  expect parse_change(each("PUBLISH", "PUBLISH 1", "PUBLISH 1 a b"), []) fails :unknown
  expect parse_change("PUBLISH {each("-1", "1000000000000001")} a", []) fails :bad("number")
  expect parse_change("PUBLISH 1 {each("é", "a".repeat(101))}", []) fails :bad("label")
  expect parse_change("PUBLISH 1 a", [[0xff]]) fails :bad("text in line 1")
}
