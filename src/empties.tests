import ./repositories { Sketch, Trial, folders_of, inside, new_path }

fn model_empties(trial: Trial) -> List<Text> {
  (moves, files) = (trial.given_moves() + trial.found_moves(), trial.new_files())
  folders = Set.of(folders_of(trial.old_files()).map(folder => new_path(moves, folder))).keys()
  empty = folders.filter(folder => inside(files, folder).is_empty())
  empty.filter(folder => empty.count(outer => folder.starts_with(outer)) == 1).sorted()
}

test "the empty folders are those of the model" (sketch: Sketch) {
  sketch.try_all(trial => {
    logged = trial.change().empty_folders.keys().sorted()
    expect (trial.lines, logged) == (trial.lines, model_empties(trial))
  })
}
