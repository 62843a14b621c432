fn include(word: Str) -> Rule { :include(patterns.parse(word) else panic("not a pattern")) }

test "a full list takes no new rule, but can still be reordered" {
  var rules = List<Rule>()
  for index in 0..100 { add(edit rules, include("{index}/")) }
  expect add(edit rules, include("new/")) fails :too_many

  add(edit rules, include("0/"))
  expect rules.size == 100 and rules.last() == include("0/")
}

test "there's room for 100 long patterns, with 2,000 slashes and stars in all" {
  var rules = List<Rule>()
  folder = "products/payments/services/ledger/src/main/java/com/example/payments/ledger/api"
  for index in 0..100 { add(edit rules, include("{folder}/{index}/**/*Test*.java")) }
  expect rules.sum(rule => rule.weight()) == 1_800

  _ = rules.pop()
  expect add(edit rules, include("a/".repeat(219))) fails :too_many
  add(edit rules, include("a/".repeat(218)))
}

test "a pattern may have 12 slashes after its first **" {
  var rules = List<Rule>()
  start = "{"a/".repeat(20)}*/**/{each("b/", "*/", "**/").repeat(11)}"
  add(edit rules, include("{start}c"))
  expect add(edit rules, include("{start}c/")) fails :too_many
}

test "a saved list with a pattern that's too deep takes no new rule until that's dropped" {
  deep = include("**/{"b/".repeat(12)}")
  var rules: List<Rule> = [deep]
  expect add(edit rules, include("a/")) fails :too_many
  drop(edit rules, deep)
  add(edit rules, include("a/"))
}
