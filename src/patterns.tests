import glob

fn pattern(word: Str) -> Pattern { parse(word) else panic("not a pattern") }

test "what a pattern matches" {
  for (word, path, expected) in [
    ("/", "a", true),
    ("src/", "src/net/a.c", true),
    ("src/", "src/", true),
    ("src/", "src", false),
    ("src/", "src2/a.c", false),
    ("src/", "lib/src/a.c", false),
    ("src", "src", true),
    ("src", "src/a.c", true),
    ("src", "src2", false),
    ("*.md", "a.md", true),
    ("*.md", "docs/a.md", false),
    ("**/*.md", "a.md", true),
    ("**/*.md", "docs/x/a.md", true),
    ("**/build/", "a/build/x", true),
    ("**/build/", "a/build", false),
    ("apps/*/api/", "apps/x/api/a", true),
    ("apps/*/api/", "apps/x/y/api/a", false),
    ("*/**", "a", false),
    ("**/a/b", "a/a/b", true),
    ("a*a", "a", false),
    ("a%2A", "a*", true),
    ("a%2A", "ab", false),
    ("*20", "a ", false),
  ] {
    expect pattern(word).matches(path) == expected
  }
}

expect parse(each("", "//", "a//b", "../a", "a/./b", "a%2Fb", "%2*A", "a%")) is none
expect pattern(each("/src/", "src/**", "s%72c/")).spelling() == "src/"

test "a pattern that backtracks a lot is still quick" {
  expect not pattern("**/a/".repeat(500) + "b").matches("a/".repeat(2_000) + "c")
}

table Segment | word: Str {
  a           | "a"
  ab          | "ab"
  star        | "*"
  ends_in_b   | "*b"
  two_as      | "*a*a*"
  any_folders | "**"
}

type Name = a | b | ab | aba

test "a pattern agrees with the glob library, and reads back from its spelling" (
  segments: List<Segment>,
  last: Segment,
  folders: List<Name>,
  file: Name,
) {
  word = (segments.first_items(3).map(segment => segment.word) + [last.word]).join("/")
  names = folders.first_items(4).map(name => name.name) + [file.name]

  // Here, matching a folder above the file is enough.
  expected = any count in 1..=names.size {
    glob.fnmatch(word, names[..count].join("/"), glob.Options { is_path: true })
  }

  expect pattern(word).matches(names.join("/")) == expected
  expect parse(pattern(word).spelling()) == pattern(word)
}
