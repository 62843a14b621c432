import glob

fn pattern(word: Str) -> Pattern { parse(word) else panic("not a pattern") }

test "what a pattern matches" {
  for (word, path, expected) in [
    ("/", "a", true),
    ("src/", "src/net/a.c", true),
    ("src/", "src/", true),
    ("src/", "src", false),
    ("src/", "src2/a.c", false),
    ("src/", "lib/src/a.c", false),
    ("src", "src", true),
    ("src", "src/a.c", true),
    ("src", "src2", false),
    ("*.md", "a.md", true),
    ("*.md", "docs/a.md", false),
    ("**/*.md", "a.md", true),
    ("**/*.md", "docs/x/a.md", true),
    ("**/build/", "a/build/x", true),
    ("**/build/", "a/build", false),
    ("apps/*/api/", "apps/x/api/a", true),
    ("apps/*/api/", "apps/x/y/api/a", false),
    ("*/**", "a", false),
    ("**/a/b", "a/a/b", true),
    ("a*a", "a", false),
    ("a*", "ba", false),
    ("a%2A", "a*", true),
    ("a%2A", "ab", false),
    ("*20", "a ", false),
  ] {
    expect pattern(word).matches(path) == expected
  }
}

expect parse(each("", "//", "a//b", "../a", "a/./b", "a%2Fb", "%2*A", "a%")) is none
expect pattern(each("/src/", "src/**", "s%72c/")).spelling() == "src/"

test "a pattern that backtracks a lot is still quick" {
  expect not pattern("**/a/".repeat(500) + "b").matches("a/".repeat(2_000) + "c")
}

table Segment | word: Str {
  a           | "a"
  ab          | "ab"
  star        | "*"
  ends_in_b   | "*b"
  two_as      | "*a*a*"
  any_folders | "**"
}

type Name = a | b | ab | aba

test "a pattern agrees with the glob library, and reads back from its spelling" (
  segments: List<Segment>,
  last: Segment,
  folders: List<Name>,
  file: Name,
) {
  word = (segments.first_items(3).map(segment => segment.word) + [last.word]).join("/")
  names = folders.first_items(4).map(name => name.name) + [file.name]

  // Here, matching a folder above the file is enough.
  expected = any count in 1..=names.size {
    glob.fnmatch(word, names[..count].join("/"), glob.Options { is_path: true })
  }

  expect pattern(word).matches(names.join("/")) == expected
  expect parse(pattern(word).spelling()) == pattern(word)
}

// Every file that's up to `depth` folders down, where each name is `a` or `ab`.
fn small_files(depth: Int) -> List<Text> {
  if depth == 0 { return ["a", "ab"] }
  small_files(0) + small_files(depth - 1).flat_map(file => ["a/{file}", "ab/{file}"])
}

// Every pattern of up to `size` segments, with and without a final slash.
fn small_patterns(size: Int) -> List<Pattern> {
  var words: List<Text> = [""], all: List<Pattern> = [pattern("/")]
  for _ in 0..size {
    words = words.flat_map(start => ["a", "ab", "*", "*b", "**"].map(word => "{start}/{word}"))
    all.append(words.flat_map(word => [pattern(word), pattern("{word}/")]))
  }

  all
}

test "a pattern's weight is its slashes and stars" {
  for it in small_patterns(3) {
    expect it.weight() == it.spelling().bytes.count(c => c is '/' | '*')
  }
}

test "a pattern's floating depth is the slashes after its first **" {
  for it in small_patterns(3) {
    expect it.floating_depth() == (it.spelling().cut_text("**").1?.count("/") else 0)
  }
}

test "the patterns within a folder match just what the whole one does there" {
  files = small_files(4)
  for whole in small_patterns(3) {
    for folder in ["a/", "ab/", "a/a/", "a/ab/", "ab/a/ab/"] {
      parts = whole.within(folder)

      // A developer has to be able to drop a rule by the spelling that they're shown.
      expect parts.all(part => parse(part.spelling()) == part)
      for file in files {
        expect parts.any(part => part.matches(file))
          == (file.starts_with(folder) and whole.matches(file))
      }
    }
  }
}

test "what a move keeps of a pattern has all that it matches in both places, and nothing new" {
  files = small_files(3)
  (from, to) = each(("a/ab/", "a/"), ("a/a/", "a/ab/"), ("a/a/", "a/a/ab/"), ("a/ab/a/", "a/"))
  for whole in small_patterns(3).map(it => pattern("a/{it.spelling().trim_prefix("/")}")) {
    parts = whole.kept_by(Move { from, to })
    expect parts.all(part => parse(part.spelling()) == part)
    expect parts.all(part => part.floating_depth() <= whole.floating_depth())
    for file in files {
      (was, is_now) = (whole.matches("{from}{file}"), whole.matches("{to}{file}"))
      is_kept = parts.any(part => part.matches("{from}{file}"))
      expect is_kept == (was and is_now) or (is_kept and was and whole.parts.has(:any_folders))
    }
  }
}

test "two patterns are never wrongly said to cover or to miss each other" {
  files = small_files(4)
  matched = small_patterns(3).map(it => (it, Set.of(files.filter(file => it.matches(file)))))
  for (one, its_files) in matched {
    expect one.covers(one)
    for (other, other_files) in matched {
      if one.covers(other) { expect its_files.has_all(other_files) }
      if its_files.has_any(other_files) { expect one.may_overlap(other) }
    }
  }
}

test "the quick ways to compare patterns agree with going through every folder" {
  all = small_patterns(3)
  for one in all {
    for other in all {
      reached = one.progress_in(other.root)
      expect one.covers(other)
        == reached.any(at => one.is_done(at) or one.parts[at..] == other.parts)
      expect one.may_match_in(other.root) == not one.within(other.root).is_empty()
    }
  }
}

test "a cover of a folder covers just what its patterns do" {
  all = small_patterns(3)
  folder = each("", "a/", "a/ab/")
  inside = all.filter(it => it.root.starts_with(folder))
  for pair in all.chunks(2) {
    var cover = Cover(folder)
    for one in pair { cover.add(one) }
    for other in inside {
      expect cover.covers(other) == pair.any(one => one.covers(other))
    }
  }
}

test "a pattern is never wrongly said to match no more in one folder than in another" {
  folders = ["a/", "ab/", "a/a/", "a/ab/", "ab/a/ab/"]
  files = small_files(2)
  for whole in small_patterns(3) {
    for folder in folders {
      here = files.filter(file => whole.matches("{folder}{file}"))
      for than in folders.filter(than => not whole.may_match_more_in(folder, than)) {
        expect here.all(file => whole.matches("{than}{file}"))
      }
    }
  }
}

expect pattern("**/*.md").within("lib/") == [pattern("lib/**/*.md")]
expect pattern("**/*.md").covers(pattern(each("lib/**/*.md", "lib/doc/*.md")))
expect pattern(each("a/*", "a/**/*", "*/")).covers(pattern("a/"))
expect not pattern("a/f").may_overlap(pattern(each("a/g", "b/", "*.md")))
