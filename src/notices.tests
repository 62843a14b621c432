// Compares the notices that come out of a whole history with a slow model, which works on the
// protocol's words and calls none of the broker's code.
import glob
import ./protocol
import ./replies
import ./state { State }

table Spot | folder: Str {
  a        | "a/"
  b        | "b/"
  a_a      | "a/a/"
  a_b      | "a/b/"
  b_a      | "b/a/"
}

type FileName = x | y
type Color = red | blue
data File { spot: Spot, name: FileName }

type RuleSketch =
  | include(Spot)
  | exclude(Spot)
  | include_all(FileName)
  | exclude_all(FileName)
  | team(Color)

type Line =
  | add(File)
  | touch(File)
  | delete(File)
  | move(File, File)
  | owners(Spot, Color?)
  | inherit(Spot)

// A developer adds some rules, and then a change is published.
data Step { rules: List<RuleSketch>, lines: List<Line>, folder_move: (Spot, Spot)? }

fn File.path(self) -> Text { "{@spot.folder}{@name.name}" }

fn RuleSketch.text(self) -> Text {
  match self {
    :include(spot) => "INCLUDE {spot.folder}"
    :exclude(spot) => "EXCLUDE {spot.folder}"
    :include_all(name) => "INCLUDE **/{name.name}"
    :exclude_all(name) => "EXCLUDE **/{name.name}"
    :team(color) => "TEAM {color.name}"
  }
}

fn Line.text(self) -> Text {
  match self {
    :add(file) => "ADD {file.path()}"
    :touch(file) => "EDIT {file.path()}"
    :delete(file) => "DELETE {file.path()}"
    :move(from, to) => "MOVE {from.path()} {to.path()}"
    :owners(spot, color) => "OWNERS {spot.folder} {color?.name else ""}"
    :inherit(spot) => "INHERIT {spot.folder}"
  }
}

// ## The model

// The owner of each folder that has a rule, or "" for nobody.
type Owners = Map<Text, Text>

fn owner_in(owners: Owners, path: Str) -> Text {
  deepest = owners.keys().filter(folder => path.starts_with(folder)).max_by(folder => folder.size)
    else return ""
  owners.get(deepest) else ""
}

fn owners_after(before: Owners, step: Step) -> Owners {
  var after = copy before
  if step.folder_move is some((from, to)) {
    after.retain((folder, _) => not folder.starts_with(from.folder))
    for folder, owner in before {
      if folder.strip_prefix(from.folder) is some(rest) { after["{to.folder}{rest}"] = owner }
    }
  }

  for line in step.lines {
    if line is :owners(spot, color) { after[spot.folder] = color?.name else "" }
    if line is :inherit(spot) { after.swap_remove(spot.folder) }
  }

  after
}

fn model_watches(rules: [Text], path: Str, owners: [Text]) -> Bool {
  var is_watched = false
  for rule in rules {
    [kind, target] = rule.words().list() else panic("not a rule")
    applies = if kind == "TEAM" {
      owners.any(owner => owner == target)
    } else {
      pattern: Text = if target.ends_with("/") { "{target}**" } else { target }
      glob.fnmatch(pattern, path, glob.Options { is_path: true })
    }

    if applies { is_watched = kind != "EXCLUDE" }
  }

  is_watched
}

data World { rules: List<Text>, owners: Owners }

fn model_part(lines: [Line], before: World, after: World) -> List<Text> {
  part = lines.filter(line => match line {
    :add(file) | :touch(file) => sees_arrive(file.path(), before, after)
    :delete(file) => sees_leave(file.path(), before)
    :move(from, to) => sees_leave(from.path(), before) or sees_arrive(to.path(), before, after)
    :owners(_, _) | :inherit(_) => false
  })

  part.map(line => line.text())
}

fn sees_leave(path: Str, before: World) -> Bool {
  model_watches(before.rules, path, [owner_in(before.owners, path)])
}

fn sees_arrive(path: Str, before: World, after: World) -> Bool {
  owners = [owner_in(before.owners, path), owner_in(after.owners, path)]
  model_watches(before.rules, path, owners) or model_watches(after.rules, path, owners)
}

// ## The broker

// The model takes the rules from the broker, since carrying.tests checks how they're carried.
fn listed_rules(broker: State) -> List<Text> {
  replies.rule_list(broker.rules_of("ann").value).lines()[1..].map(line => "{line}")
}

fn draft_of(number: Int, step: Step) -> changes.Draft? {
  var body = step.lines.map(line => line.text().into_bytes())
  if step.folder_move is some((from, to)) {
    body.push("MOVE {from.folder} {to.folder}".into_bytes())
  }

  some(protocol.parse_change("PUBLISH {number} label", body)) catch _ { none }
}

// Leaves out the lines that the broker refuses as repeats.
fn without_repeats(step: Step) -> Step {
  var kept = Step { ..step, lines: [] }
  if draft_of(1, kept) is none { kept.folder_move = none }
  for line in step.lines.first_items(8) {
    kept.lines.push(line)
    if draft_of(1, kept) is none { _ = kept.lines.pop() }
  }

  kept
}

test "read at the end, every change gives the files that the model gave at the time" (
  steps: List<Step>,
) {
  var broker = State.new(), owners = Owners(), expected = List<List<Text>>()
  for index, sketch in steps.first_items(6) {
    step = without_repeats(sketch)
    for rule_sketch in step.rules.first_items(3) {
      :add_rule(rule) = protocol.parse_request(rule_sketch.text()) else panic("not a rule")
      broker.edit_rules("ann", rules => watches.add(edit rules, rule))
    }

    before = World { rules: listed_rules(broker), owners }
    broker.publish(draft_of(index + 1, step) else panic("it has no repeats"), 1 << 20)
    owners = owners_after(owners, step)
    expected.push(model_part(step.lines, before, World { rules: listed_rules(broker), owners }))
  }

  for index, part in expected {
    delivery = broker.delivery("ann", index + 1) else panic("the change is gone")
    files = notice_of(delivery, max_listed: 100).files
    shown = replies.shown(Notice { moved_folders: [], carried: [], handovers: [], files })
    expect shown == "OK {part.size}\n{part.map(line => "{line}\n").join("")}"
    expect notice_of(delivery, max_listed: 0).files.count() == part.size
  }
}
