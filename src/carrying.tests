// A rule is written here as "+pattern" or "-pattern".
fn parse_rules(text: Str) -> List<Rule> {
  text.words().map(word => {
    pattern = patterns.parse(word[1..]) else panic("not a pattern")
    if word.starts_with("+") { Rule.include(pattern) } else { Rule.exclude(pattern) }
  })
}

// A move is written as "from>to".
fn after_moves(rules: Str, moved: Str) -> List<Rule> {
  var moves = Moves {}
  for word in moved.words() {
    (from, to) = word.cut('>')
    moves.add(Move { from, to: to else panic("not a move") })
  }

  carry(parse_rules(rules), moves)?.rules else parse_rules(rules)
}

test "a rule follows the folder that it names" {
  for (rules, moved, expected) in [
    ("+a/ -a/gen/ +a/**/*.c +a/f", "a/>x/y/", "+x/y/ -x/y/gen/ +x/y/**/*.c +x/y/f"),
    ("+src/a", "src/a/>b/", "+b/"),
    ("+src/ -src/gen/", "src/gen/>src/out/", "+src/ -src/out/"),
    ("+a/ +b/x", "a/>b/ b/>a/", "+b/ +a/x"),
    ("+a/ +a/x/", "a/>b/ a/x/>c/", "+b/ +c/"),
    ("+a/", "a/>a/inner/", "+a/inner/"),
    ("+b/ +c/ +a/", "a/>b/", "+c/ +b/"),
  ] {
    expect after_moves(rules, moved) == parse_rules(expected)
  }
}

test "a rule stays if it doesn't name the folder" {
  rules = "+/ +src/ +src/ab/ +src/*/x +**/a/ +src/a*"
  expect after_moves(rules, "src/a/>b/") == parse_rules(rules)
}

test "a watch survives a move into an excluded folder, and other exclusions stay on top of it" {
  for (rules, moved, expected) in [
    (
      "+a/ -a/gen/ -vendor/ -**/*.md",
      "a/>vendor/a/",
      "-vendor/ +vendor/a/ -vendor/a/gen/ -**/*.md",
    ),
    ("+a/ -**/old/", "a/>old/a/", "-**/old/ +old/a/"),
    ("+src/a/ -src/**/*.md", "src/a/>src/b/", "+src/b/ -src/**/*.md"),
    ("+a/ -b/", "a/>c/a/ b/>c/", "-c/ +c/a/"),
    ("+a/ -a/gen/", "a/>b/ a/gen/>b/out/", "+b/ -b/out/"),
  ] {
    expect after_moves(rules, moved) == parse_rules(expected)
  }
}

test "an exclusion isn't carried on top of a watch on the new place" {
  expect after_moves("+lib/ -gen/", "gen/>lib/") == parse_rules("+lib/ -gen/")
}

table Segment | word: Str {
  a           | "a"
  b           | "b"
  star        | "*"
  any_folders | "**"
}

data RuleSketch { is_include: Bool, first: Segment, second: Segment?, third: Segment? }

fn RuleSketch.word(self) -> Text {
  segments = [some(@first), @second, @third].filter_map(segment => segment?.word)
  "{if @is_include { "+" } else { "-" }}{segments.join("/")}"
}

// This is about the harm, and knows nothing of how the rules are reordered.
test "a file that a carried watch gave is still watched after the move" (
  sketches: List<RuleSketch>,
) {
  rules = parse_rules(sketches.first_items(6).map(sketch => sketch.word()).join(" "))
  folders = ["a/", "b/", "a/a/", "a/b/", "b/a/"]
  for from in folders {
    for to in folders.filter(folder => folder != from) {
      var moves = Moves {}
      moves.add(Move { from, to })
      after = carry(rules, moves)?.rules else rules
      for rest in ["a", "b", "c", "a/b", "b/a", "c/a/c"] {
        decider = rules.last_where(rule => matches(rule, "{from}{rest}"))
        if decider is some(:include(pattern)) and pattern.named_folder().starts_with(from) {
          expect watches.covers(after, "{to}{rest}", [])
        }
      }
    }
  }
}

fn matches(rule: Rule, path: Str) -> Bool {
  rule is :include(pattern) | :exclude(pattern) and pattern.matches(path)
}
