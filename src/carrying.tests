import ./patterns

// A rule is written here as "+pattern" or "-pattern".
fn parse_rules(text: Str) -> List<Rule> {
  text.words().map(word => {
    pattern = patterns.parse(word[1..]) else panic("not a pattern")
    if word.starts_with("+") { Rule.include(pattern) } else { Rule.exclude(pattern) }
  })
}

// A move is written as "from>to".
fn after_moves(rules: Str, moved: Str) -> List<Rule> {
  var moves = Moves {}
  for word in moved.words() {
    (from, to) = word.cut('>')
    moves.add(Move { from, to: to else panic("not a move") })
  }

  carry(parse_rules(rules), moves)?.rules else parse_rules(rules)
}

test "a rule follows the folder that it names" {
  for (rules, moved, expected) in [
    ("+a/ -a/gen/ +a/**/*.c +a/f", "a/>x/y/", "+x/y/ -x/y/gen/ +x/y/**/*.c +x/y/f"),
    ("+src/a", "src/a/>b/", "+b/"),
    ("+src/ -src/gen/", "src/gen/>src/out/", "+src/ -src/out/"),
    ("+a/ +b/x", "a/>b/ b/>a/", "+b/ +a/x"),
    ("+a/ +a/x/", "a/>b/ a/x/>c/", "+b/ +c/"),
    ("+a/", "a/>a/inner/", "+a/inner/"),
    ("+b/ +c/ +a/", "a/>b/", "+c/ +b/"),
  ] {
    expect after_moves(rules, moved) == parse_rules(expected)
  }
}

test "a rule stays if it doesn't name the folder" {
  rules = "+/ +src/ +src/ab/ +src/*/x +**/a/ +src/a*"
  expect after_moves(rules, "src/a/>b/") == parse_rules(rules)
}
