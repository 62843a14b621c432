// Compares the notices that come out of a whole history with a slow model, which works on the
// protocol's words and calls none of the broker's code.
import glob
import ./feeding
import ./protocol
import ./replies
import ./state { State }

table Spot | folder: Str {
  a        | "a/"
  b        | "b/"
  a_a      | "a/a/"
  a_b      | "a/b/"
  b_a      | "b/a/"
}

type FileName = x | y
type Color = red | blue
type Person = ann | bob
data File { spot: Spot, name: FileName }

type RuleSketch =
  | include(Spot)
  | exclude(Spot)
  | include_all(FileName)
  | exclude_all(FileName)
  | team(Color)

type Line =
  | add(File)
  | touch(File)
  | delete(File)
  | move(File, File)
  | owners(Spot, Color?, Color?)
  | inherit(Spot)

// The developers add some rules, and then a change is published.
data Step { rules: List<(Person, RuleSketch)>, lines: List<Line>, folder_moves: List<(Spot, Spot)> }

fn teams_of(first: Color?, second: Color?) -> List<Text> {
  Color.all.filter(color => color == first or color == second).map(color => "{color.name}").sorted()
}

fn File.path(self) -> Text { "{@spot.folder}{@name.name}" }

fn RuleSketch.text(self) -> Text {
  match self {
    :include(spot) => "INCLUDE {spot.folder}"
    :exclude(spot) => "EXCLUDE {spot.folder}"
    :include_all(name) => "INCLUDE **/{name.name}"
    :exclude_all(name) => "EXCLUDE **/{name.name}"
    :team(color) => "TEAM {color.name}"
  }
}

fn Line.text(self) -> Text {
  match self {
    :add(file) => "ADD {file.path()}"
    :touch(file) => "EDIT {file.path()}"
    :delete(file) => "DELETE {file.path()}"
    :move(from, to) => "MOVE {from.path()} {to.path()}"
    :owners(spot, first, second) => "OWNERS {spot.folder} {teams_of(first, second).join(" ")}"
    :inherit(spot) => "INHERIT {spot.folder}"
  }
}

// ## The model

// The teams of each folder that has a rule.
type Owners = Map<Text, List<Text>>

fn owners_in(owners: Owners, path: Str) -> List<Text> {
  deepest = owners.keys().filter(folder => path.starts_with(folder)).max_by(folder => folder.size)
    else return []
  owners.get(deepest) else []
}

fn Step.move_of(self, path: Str) -> (Spot, Spot)? {
  @folder_moves.filter(move => path.starts_with(move.0.folder)).max_by(move => move.0.folder.size)
}

fn Step.new_path(self, path: Str) -> Text {
  (from, to) = @move_of(path) else return path
  "{to.folder}{path[from.folder.size..]}"
}

fn owners_after(before: Owners, step: Step) -> Owners {
  // Of the rules that end up on one folder, the one whose move has the deepest destination wins.
  var after = Owners()
  for folder in before.keys().sorted_by(folder => step.move_of(folder)?.1.folder.size else 0) {
    after[step.new_path(folder)] = owners_in(before, folder)
  }

  for line in step.lines {
    if line is :owners(spot, first, second) { after[spot.folder] = teams_of(first, second) }
    if line is :inherit(spot) { after.swap_remove(spot.folder) }
  }

  after
}

fn model_watches(rules: [Text], path: Str, owners: [Text]) -> Bool {
  var is_watched = false
  for rule in rules {
    [kind, target] = rule.words().list() else panic("not a rule")
    applies = if kind == "TEAM" {
      owners.any(owner => owner == target)
    } else {
      pattern: Text = if target.ends_with("/") { "{target}**" } else { target }
      glob.fnmatch(pattern, path, glob.Options { is_path: true })
    }

    if applies { is_watched = kind != "EXCLUDE" }
  }

  is_watched
}

data World { rules: List<Text>, owners: Owners }

fn model_part(lines: [Line], before: World, after: World) -> List<Text> {
  part = lines.filter(line => match line {
    :add(file) | :touch(file) => sees_arrive(file.path(), before, after)
    :delete(file) => sees_leave(file.path(), before)
    :move(from, to) => sees_leave(from.path(), before) or sees_arrive(to.path(), before, after)
    :owners(_, _, _) | :inherit(_) => false
  })

  part.map(line => line.text())
}

fn sees_leave(path: Str, before: World) -> Bool {
  model_watches(before.rules, path, owners_in(before.owners, path))
}

fn sees_arrive(path: Str, before: World, after: World) -> Bool {
  owners = owners_in(before.owners, path) + owners_in(after.owners, path)
  model_watches(before.rules, path, owners) or model_watches(after.rules, path, owners)
}

fn model_folder_moves(step: Step, before: World, after: World) -> List<Text> {
  step.folder_moves
    .filter(
      ((from, to)) => sees_leave(from.folder, before) or sees_arrive(to.folder, before, after)
    )
    .sorted_by(move => move.1.folder)
    .map(((from, to)) => "MOVE {from.folder} {to.folder}")
}

fn model_handovers(handovers: [Handover], before: World, after: World) -> List<Text> {
  seen = handovers.filter(it => {
    (it.previous + it.current).any(team => before.rules.has("TEAM {team}"))
      or model_watches(before.rules, it.folder, [])
      or model_watches(after.rules, it.folder, [])
  })

  seen.map(it => "OWNERS {it.folder} was={it.previous.join(",")} now={it.current.join(",")}")
}

// The files that the developer watched, and that the change must not take from them: those that
// didn't move, and those that moved with a folder that they include by name.
fn lost_files(step: Step, before: World, after: World) -> List<Text> {
  files = Spot.all.flat_map(spot => FileName.all.map(name => File { spot, name }.path()))
  files.filter(file => {
    owners = owners_in(before.owners, file)
    move = step.move_of(file)
      else return sees_leave(file, before) and not model_watches(after.rules, file, owners)
    relevant = before.rules.filter(rule => {
      rule.starts_with("EXCLUDE") or step.move_of(rule.trim_prefix("INCLUDE ")) == move
    })

    model_watches(relevant, file, []) and not model_watches(after.rules, step.new_path(file), [])
  })
}

// ## The broker

// There's more than one right way to carry a list of rules. So the model takes the list from the
// broker, and checks it by `lost_files`. carrying.tests checks more.
fn listed_rules(broker: State, person: Person) -> List<Text> {
  replies.rule_list(broker.rules_of(person.name).value).lines()[1..].map(line => "{line}")
}

fn Step.texts(self) -> List<Text> {
  @lines.map(line => line.text())
    + @folder_moves.map(((from, to)) => "MOVE {from.folder} {to.folder}")
}

// Leaves out the lines that the broker refuses as repeats.
fn without_repeats(step: Step) -> Step {
  var kept = Step { ..step, lines: [], folder_moves: [] }
  for move in step.folder_moves.first_items(3) {
    kept.folder_moves.push(move)
    if feeding.refusal_of(kept.texts()) is not none { _ = kept.folder_moves.pop() }
  }

  for line in step.lines.first_items(8) {
    kept.lines.push(line)
    if feeding.refusal_of(kept.texts()) is not none { _ = kept.lines.pop() }
  }

  kept
}

data Expected { person: Person, number: Int, lines: List<Text>, file_count: Int }

test "read at the end, every change gives each developer what the model gave at the time" (
  steps: List<Step>,
) {
  var broker = State.new(), owners = Owners(), expected = List<Expected>()
  for index, sketch in steps.first_items(6) {
    step = without_repeats(sketch)
    for (person, rule_sketch) in step.rules.first_items(6) {
      :add_rule(rule) = protocol.parse_request(rule_sketch.text()) else panic("not a rule")
      broker.edit_rules(person.name, rules => watches.add(edit rules, rule))
    }

    number = index + 1
    worlds = Person.all.map(person => World { rules: listed_rules(broker, person), owners })
    feeding.publish(edit broker, step.texts())
    change = broker.change(number) else panic("the change is gone")
    owners = owners_after(owners, step)
    for spot in Spot.all {
      expect broker.owners.owners_of(spot.folder).join(",")
        == owners_in(owners, spot.folder).join(",")
    }

    for person in Person.all {
      (before, after) = (worlds[Int(person)], World { rules: listed_rules(broker, person), owners })
      expect lost_files(step, before, after) == []

      files = model_part(step.lines, before, after)
      lines = model_folder_moves(step, before, after)
        + model_handovers(change.handovers, before, after)
        + files
      expected.push(Expected { person, number, lines, file_count: files.size })
    }
  }

  for Expected { person, number, lines, file_count } in expected {
    delivery = broker.delivery(person.name, number) else panic("the change is gone")
    notice = notice_of(delivery, max_listed: 100)
    shown = replies.shown(Notice { ..notice, carried: [], uncarried: [] })
    expect shown == "OK {lines.size}\n{lines.map(line => "{line}\n").join("")}"
    reserved = memory_to_send(delivery, lists_files: true)
    expect reserved >= 4 * lines.sum(line => line.size + 1) and reserved <= 1_000 * lines.size
    expect notice_of(delivery, max_listed: 0).files.count() == file_count
  }
}
