fn parse_body(lines: [Str]) -> Draft {
  parse_change("PUBLISH 1 label", lines.map(line => copy line.bytes))
}

test "a change lists added, edited, deleted and moved files" {
  draft = parse_body(["ADD a", "EDIT b%20c", " DELETE  d/e", "MOVE f g"])
  expect draft.files == [:added("a"), :edited("b c"), :deleted("d/e"), :moved("f", "g")]
}

test "a file can't be listed twice" {
  second = each("MOVE a c", "MOVE c b", "EDIT a", "EDIT b", "DELETE a", "ADD b", "MOVE c c")
  expect parse_body(["MOVE a b", second]) fails :bad("repeat in line 2")
}

test "a file can take the path that another leaves" {
  second = each("MOVE b a", "ADD a", "DELETE b")
  expect parse_body(["MOVE a b", second]).files.size == 2
}

test "HAVE is refused wherever EDIT would be" {
  other = each("HAVE a", "EDIT a", "ADD a", "DELETE a", "MOVE a b", "MOVE b a")
  expect parse_body(["HAVE a", other]) fails :bad("repeat in line 2")
  expect parse_body([other, "HAVE a"]) fails :bad("repeat in line 2")
  expect parse_body(["HAVE a/"]) fails :bad("path in line 1")
  expect parse_body(["HAVE a b"]) fails :bad("action in line 1")
}

test "a line that isn't an action is refused" {
  expect parse_body([each("", "ADD", "ADD a b", "add a", "DETECT a")]) fails :bad(
    "action in line 1"
  )
}

test "a change gives a folder one rule at most, whose teams are sorted" {
  expect parse_body(["OWNERS a/ red blue red"]).rule_edits.get("a/") == :set(["blue", "red"])
  expect parse_body(["OWNERS a/ red", "INHERIT a/"]) fails :bad("repeat in line 2")
  expect parse_body(["OWNERS a red"]) fails :bad("folder in line 1")
  expect parse_body(["OWNERS a/ red,blue"]) fails :bad("team in line 1")
  expect parse_body(["OWNERS a/" + " t".repeat(17)]) fails :bad("team_count in line 1")
}

test "a folder moves to one other folder, and the top one can't move" {
  expect parse_body([each("MOVE a/ b", "MOVE / a/", "MOVE a/ /")]) fails :bad("folder in line 1")
  expect parse_body(["MOVE a b/"]) fails :bad("path in line 1")
  second = each("MOVE a/ c/", "MOVE c/ b/", "MOVE c/ c/")
  expect parse_body(["MOVE a/ b/", second]) fails :bad("repeat in line 2")
}

test "a change needs a number that's in range, and a label" {
  expect parse_change(each("PUBLISH", "PUBLISH 1", "PUBLISH 1 a b"), []) fails :unknown
  expect parse_change("PUBLISH {each("-1", "1000000000000001")} a", []) fails :bad("number")
  expect parse_change("PUBLISH 1 {each("é", "a".repeat(101))}", []) fails :bad("label")
  expect parse_change("PUBLISH 1 a", [[0xff]]) fails :bad("text in line 1")
}
