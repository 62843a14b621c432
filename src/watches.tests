fn include(word: Str) -> Rule { :include(patterns.parse(word) else panic("not a pattern")) }

test "a full list takes no new rule, but can still be reordered" {
  var rules = List<Rule>()
  for index in 0..100 { add(edit rules, include("{index}/")) }
  expect add(edit rules, include("new/")) fails :too_many

  add(edit rules, include("0/"))
  expect rules.size == 100 and rules.last() == include("0/")
}
