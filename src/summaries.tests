fn totals(files: [Text]) -> List<(Text, Int)> {
  summarize(files.map(path => Match { kind: :edited, path }))
    .map(tally => ("{tally.folder}", tally.total()))
}

test "a summary names the deepest folders that tell its files apart" {
  files: List<Text> = [
    "src/net/tls/b", "README", "src/net/tls/a", "src/ui/a", "src/main", "doc/x/y/a",
  ]
  expect totals(files)
    == [("", 1), ("doc/x/y/", 1), ("src/", 1), ("src/net/tls/", 2), ("src/ui/", 1)]
}

test "with too many folders, the largest are named, and the rest are counted in their parent" {
  files = List.filled_by(100, i => "lib/{i}/a") + List.filled_by(7, i => "lib/zip/{i}")
  summary = totals(files)
  expect summary.size == 19 and summary.has(("lib/zip/", 7)) and summary.has(("lib/", 83))
}

type Name = a | ab | b | c

test "each file is counted in the deepest folder that's listed" (
  sketches: List<(Kind, List<Name>)>,
) {
  files =
    sketches.map(((_, names)) => names.first_items(4).map(name => "{name.name}/").join("") + "f")
  var matches = List<Match>()
  for index, file in files { matches.push(Match { kind: sketches[index].0, path: file }) }

  summary = summarize(matches)
  expect summary.size <= 20 and summary.sum(tally => tally.total()) == files.size
  for tally in summary {
    deeper = summary.filter(other => other.folder.size > tally.folder.size)
    own = matches.filter(file => {
      file.path.starts_with(tally.folder)
        and not deeper.any(other => file.path.starts_with(other.folder))
    })

    expect not own.is_empty()
    expect [tally.added, tally.edited, tally.deleted, tally.moved][..]
      == Kind.all.map(kind => own.count(file => file.kind == kind))
  }
}
