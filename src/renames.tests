import ./feeding
import ./inventory { Inventory }
import ./repositories { Sketch }
import ./watches

// No file is known beforehand. A move is written as "from>to".
fn renames_in(lines: [Text]) -> Text {
  draft = feeding.draft_of(lines)
  known = Inventory()
  moves = with_found(draft, Census(known, draft))
  found = moves.in_order().filter(move => moves.is_rename(move))
  found.map(move => "{move.from}>{move.to}").join(" ")
}

test "exactly half isn't enough, at either end" {
  expect renames_in(["MOVE a/x b/x", "DELETE a/y"]) == ""
  expect renames_in(["MOVE a/x b/x", "MOVE a/y b/z"]) == ""
  expect renames_in(["MOVE a/x b/x", "MOVE y b/z"]) == ""
  expect renames_in(["MOVE a/x b/x", "ADD b/y", "ADD b/z"]) == "a/>b/"
}

test "a folder can be renamed to one that's vacated, but two can't swap" {
  expect renames_in(["MOVE a/x b/x", "MOVE b/y c/y"]) == "a/>b/"
  expect renames_in(["MOVE a/x b/x", "DELETE b/x"]) == "a/>b/"
  expect renames_in(["MOVE a/b/x a/x"]) == "a/b/>a/"
  expect renames_in(["MOVE a/x a/b/x"]) == ""
  expect renames_in(["MOVE a/x b/x", "MOVE b/y a/y"]) == ""
}

test "only the nearest moved folder can imply a rename" {
  expect renames_in(["MOVE a/s/t/x b/s/t/x"]) == "a/>b/"
  expect renames_in(["MOVE a/s/t/x s/t/x"]) == "a/s/>s/"
  expect renames_in(["MOVE a/s/t/x b/s/t/x", "MOVE a/s/ c/"]) == "a/>b/ a/s/t/>b/s/t/"
  expect renames_in([
    "MOVE a/x b/x",
    "MOVE a/y b/y",
    "MOVE a/s/x c/x",
    "MOVE a/s/y c/y",
    "MOVE a/s/t/x b/s/t/x",
  ]) == "a/>b/ a/s/t/>b/s/t/ a/s/>c/"
}

test "the renames and the known files are those of the model" (sketch: Sketch) {
  sketch.try_all(trial => {
    (moves, found) = (trial.change().moves, trial.found_moves())
    expected =
      trial.given_moves().map(it => (it.0, it.1, false)) + found.map(it => (it.0, it.1, true))
    logged = moves.in_order().map(it => ("{it.from}", "{it.to}", moves.is_rename(it)))
    expect (trial.lines, logged.sorted()) == (trial.lines, expected.sorted())

    files = trial.new_files()
    expect files.all(file => trial.after.inventory.has(file))
    for folder in repositories.folders_of(trial.old_files() + files) {
      expect trial.after.inventory.count_in(folder) == repositories.inside(files, folder).size
    }
  })
}

// This is about the harm, and knows nothing of how renames are found. The feeder answers for the
// files in a folder that it says has moved, and for the owners in one that it merges into.
test "a file that stayed is still watched, and has the same owners" (sketch: Sketch) {
  sketch.try_all(trial => {
    given = trial.given_moves()
    for file in trial.staying_files() {
      if given.any(it => file.starts_with(it.0)) { continue }
      owners = trial.before.owners.owners_of(file)
      if watches.covers(trial.before.rules_of("ann").value, file, owners) {
        expect watches.covers(trial.after.rules_of("ann").value, file, owners)
      }

      if given.any(it => file.starts_with(it.1)) { continue }
      expect trial.after.owners.owners_of(file) == owners
    }
  })
}
