// Runs the built broker with a million known files, and on the largest changes with DETECT.
import net
import settings
import ./broker { Client, change_text, save_tokens, with_broker }

// The rest of a file's path, after its first letter.
fn path_of(file: Int) -> Text { "{file / 10_000}/m{file / 100 % 100}/f{file % 100}.c" }

fn small_change(edit feeder: Client, number: Int, file: Int) -> Duration {
  feeder.publish(number, ["DETECT", "MOVE p9/m0/f{file}.c q0/m0/g{file}.c"])
}

fn million_files(port: net.Port, empty_port: net.Port) {
  var feeder = Client(port, "ci"), ann = Client(port, "ann")
  ann.send("INCLUDE p7/m3/")
  ann.receive("OK")
  _ = feeder.publish(1, ["EDIT p7/m3/f0.c"])
  for batch in 0..10 {
    lines = List.filled_by(100_000, i => "HAVE p{path_of(100_000 * batch + i)}")
    _ = feeder.publish(batch + 2, lines)
  }

  ann.send("FILES /\nSHOW 1")
  for expected in ["OK 1000000", "OK 1", "EDIT p7/m3/f0.c"] { ann.receive(expected) }

  moves = List.filled_by(90_000, i => "MOVE p{path_of(i)} q{path_of(i)}")
  taken = feeder.publish(12, moves + ["DETECT"])
  Log.line("found the renames of 90,000 files in {taken}")
  if taken > 10s { panic("finding the renames was slow") }
  ann.send("RULES")
  for expected in ["OK 1", "INCLUDE q7/m3/"] { ann.receive(expected) }

  compare_small_changes(edit feeder, Client(empty_port, "ci"))
}

// Other scripts run beside this one, and can stall any one change for longer than all 100 take. So
// the brokers take turns, and each one's five slowest changes are left out.
fn compare_small_changes(edit loaded: Client, take empty: Client) {
  var loaded_times = List<Int>(), empty_times = List<Int>()
  for file in 0..100 {
    loaded_times.push(small_change(edit loaded, 13 + file, file).micros())
    empty_times.push(small_change(edit empty, 1 + file, file).micros())
  }

  (with_files, without) = (loaded_times.sorted()[..95].sum(), empty_times.sorted()[..95].sum())
  Log.line("small changes took {with_files} us with a million files, and {without} us with none")
  if with_files > 2 * without { panic("known files slowed the small changes") }
}

fn after_restart(port: net.Port) {
  var ann = Client(port, "ann")
  ann.send("FILES q7/\nFILES /")
  for expected in ["OK 10000", "OK 1000000"] { ann.receive(expected) }
}

fn largest_changes(port: net.Port) {
  var feeder = Client(port, "ci"), ann = Client(port, "ann")
  ann.send("INCLUDE a99998/\nINCLUDE c/")
  for expected in ["OK", "OK"] { ann.receive(expected) }

  // Each file has a folder of its own, and with these names the renames are too much to save.
  name = "x".repeat(72)
  long = List.filled_by(99_999, i => "MOVE a{name}{i}/f b{name}{i}/f")
  feeder.send("{change_text(1, long + ["DETECT"])}\nFILES /")
  for expected in ["ERR too_large", "OK 0"] { feeder.receive(expected) }

  // The renames don't count as lines.
  _ = feeder.publish(1, List.filled_by(99_999, i => "MOVE a{i}/f b{i}/f") + ["DETECT"])

  // These 16 MiB have two million folders that might have been renamed.
  half = "d/".repeat(1_020)
  deep = List.filled_by(2_040, i => "MOVE c/{half}{i}/{half}f e/{half}{i}/{half}f")
  Log.line("the deepest paths took {feeder.publish(2, deep + ["DETECT"])}")
  ann.send("RULES")
  for expected in ["OK 2", "INCLUDE b99998/", "INCLUDE e/"] { ann.receive(expected) }
}

fn main() {
  port = settings.port("PORT") else panic("PORT isn't set")
  empty_port = net.Port.of(port.number() + 1) else panic("there's no next port")
  save_tokens(["ann"])
  flags: List<Text> = ["--history-mb", "1"]
  with_broker(empty_port, "empty", "1G", () => {
    with_broker(port, "million", "1G", () => million_files(port, empty_port), flags)
  })

  with_broker(port, "million", "1G", () => after_restart(port), flags)
  with_broker(port, "largest", "1G", () => largest_changes(port))
}
