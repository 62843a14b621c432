// Writes to the store. Each write returns only once it's on disk.
import error
import tasks
import server/rules
import ./access { Developer, Feeder }
import ./changes { ChangeNumber }
import ./protocol
import ./refusal { Refusal }
import ./state { database }
import ./watches { Rule }

pub fn edit_rules(developer: Developer, make_edit: fn(edit List<Rule>) fails Refusal) {
  database.change(rules.no_caller(), (state, _) => state.edit_rules(developer.name, make_edit))
}

// Parsing and saving are isolated, so that running out of memory doesn't end the feeder's session.
pub fn publish(
  _feeder: Feeder,
  header: [u8],
  body: [List<u8>],
  max_log_footprint: Int,
) -> ChangeNumber {
  number = protocol.parse_change(header, []).number
  path_count = tasks.isolated(() => {
    draft = protocol.parse_change(header, body)
    database.change(rules.no_caller(), (state, _) => state.publish(draft, max_log_footprint))
    draft.old_paths.size + draft.new_paths.size
  }) catch tasks.StopReport(report) {
    Log.line("can't save: {report}")
    if report.had_side_effect { fail Refusal.unsure }

    // An earlier try may have been saved. Unlike a read, this waits for any that's under way.
    database.change(rules.no_caller(), (state, _) => state.check_next(number))
    fail Refusal.unsaved
  }

  let_store_catch_up(path_count)
  number
}

// What a client is told when the store fails a write.
pub fn refusal_for(failure: error.Error) -> Refusal {
  if not failure.had_no_effect() { return :unsure }

  // The store takes 64 MiB in a row, which a change can pass once each path has its owners. Sending
  // that change again would never help.
  if failure.status == 413 { :too_large } else { :unsaved }
}

// ## Keeping small changes quick after a large one
// This rests on how the store was measured to behave, and not on anything that it promises. It
// compacts its journal only as it's written to, and by at most a megabyte each time. Left alone, a
// large change slowed the small ones after it up to about tenfold, so empty writes do that work
// before it's confirmed. `compare_small_changes` in test/files.stet checks the effect. If that
// passes without these writes after an upgrade of Stet, they can go.

// A hundred of the longest paths are 400 KB, so this is enough writes whatever the paths are. For
// short ones, a tenth as many writes did as well.
const paths_per_empty_write = 100

// The feeder is waiting for its reply, and leftover work only costs speed. This is a backstop for a
// slow machine, since a change of 100,000 files took about a third of it, empty writes and all.
const max_catch_up_time = 1s

fn let_store_catch_up(path_count: Int) {
  write_count = path_count / paths_per_empty_write
  if write_count == 0 { return }
  deadline = Clock.monotonic() + max_catch_up_time
  tasks.isolated(() => {
    for _ in 0..write_count {
      if Clock.monotonic() > deadline { break }
      database.change(rules.no_caller(), (_, _) => {})
    }
  }) catch _ {}  // The change is already saved, so no failure here may alter its reply.
}
