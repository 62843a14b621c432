import ./notices
import ./paths
import ./replies
import ./repositories { Sketch, Trial, folders_of, inside, new_path }

fn model_empties(trial: Trial) -> List<Text> {
  (moves, files) = (trial.given_moves() + trial.found_moves(), trial.new_files())
  folders = Set.of(folders_of(trial.old_files()).map(folder => new_path(moves, folder))).keys()
  empty = folders.filter(folder => inside(files, folder).is_empty())
  empty.filter(folder => empty.count(outer => folder.starts_with(outer)) == 1).sorted()
}

test "the empty folders are those of the model" (sketch: Sketch) {
  sketch.try_all(trial => {
    logged = trial.change().empty_folders.keys().sorted()
    expect (trial.lines, logged) == (trial.lines, model_empties(trial))
  })
}

// This is about the harm, and goes by the lines that are sent, as a client would.
test "a folder that's watched by name never loses its last file in silence" (sketch: Sketch) {
  sketch.try_all(trial => {
    (old_files, new_files) = (trial.old_files(), trial.new_files())
    delivery = trial.after.delivery("ann", 2) else panic("the change is gone")
    shown = replies.shown(notices.notice_of(delivery, max_listed: 0))
    for rule in delivery.rules.value {
      :include(pattern) = rule else continue
      folder = pattern.root
      if inside(old_files, folder).is_empty() or not inside(new_files, folder).is_empty() {
        continue
      }

      carried =
        shown.lines().filter_map(it => it.strip_prefix("CARRIED INCLUDE {pattern.spelling()} "))
      now = carried.first()?.trim_suffix("**/x") else folder
      empty = shown.lines().filter_map(it => paths.parse_folder(try it.strip_prefix("EMPTY ")))
      expect not inside(new_files, now).is_empty() or empty.any(it => now.starts_with(it))
    }
  })
}
