// Parses what clients send. README.md lists the commands.
import ./changes { ChangeNumber, Label }
import ./drafts { Draft }
import ./moves { Move }
import ./ownership { Team }
import ./paths { FilePath, Folder }
import ./patterns { Pattern }
import ./refusal { Refusal }
import ./watches { Rule }

// A client that goes over one of these limits is disconnected. The sizes are in bytes.
pub const max_login_size = 1_024
pub const max_line_size = 32 << 10  // A move between two of the longest paths fits, fully escaped.
pub const max_change_lines = 100_000
pub const max_change_size = 16 << 20

// Any client may ask a query. The other requests are a developer's.
pub type Request =
  | query(Query)
  | list_rules
  | add_rule(Rule)
  | drop_rule(Rule)
  | show(ChangeNumber)
  | follow(after: ChangeNumber?)

pub type Query = latest | owners_of(path: Text) | file_count(Folder)

// Returns the token.
pub fn parse_login(line: [u8]) -> Str? {
  ["LOGIN", token] = (try line.utf8()).words().list() else return none
  token
}

pub fn parse_request(line: [u8]) -> Request {
  match words_of(line) {
    ["LATEST"] => :query(:latest)
    ["WHO", folder] if folder.ends_with("/") => :query(:owners_of(parse_folder(folder)))
    ["WHO", file] => :query(:owners_of(parse_file(file)))
    ["FILES", folder] => :query(:file_count(parse_folder(folder)))
    ["RULES"] => :list_rules
    ["SHOW", number] => :show(parse_number(number))
    ["FOLLOW"] => :follow(none)
    ["FOLLOW", after] => :follow(parse_number(after))
    ["DROP", kind, target] => :drop_rule(parse_rule(kind, target))
    [kind, target] => :add_rule(parse_rule(kind, target))
    else => fail Refusal.unknown
  }
}

fn parse_rule(kind: Str, target: Str) -> Rule {
  match kind {
    "INCLUDE" => :include(parse_pattern(target))
    "EXCLUDE" => :exclude(parse_pattern(target))
    "TEAM" => :team(parse_team(target))
    else => fail Refusal.unknown
  }
}

// Even if the rest of such a line is malformed, the lines up to END belong to it.
pub fn begins_change(line: [u8]) -> Bool { line.words().first() == "PUBLISH".bytes }

pub fn ends_change(line: [u8]) -> Bool { line.trim() == "END" }

// Parses the lines from PUBLISH up to END, which is left out.
pub fn parse_change(header: [u8], body: [List<u8>]) -> Draft {
  ["PUBLISH", number, label] = words_of(header) else fail Refusal.unknown
  var draft = Draft(parse_number(number), parse_label(label))
  for index, line in body {
    add_line(edit draft, line) catch refusal {
      if refusal is :bad(what) { fail Refusal.bad("{what} in line {index + 1}") }
      fail refusal
    }
  }

  draft
}

fn add_line(edit draft: Draft, line: [u8]) {
  words = words_of(line)
  match words {
    ["ADD", path] => draft.add_file(:added(parse_file(path)))
    ["EDIT", path] => draft.add_file(:edited(parse_file(path)))
    ["HAVE", path] => draft.add_existing_file(parse_file(path))
    ["DELETE", path] => draft.add_file(:deleted(parse_file(path)))
    ["MOVE", from, to] if from.ends_with("/") =>
      draft.add_folder_move(parse_move(from, to), is_rename: false)
    ["RENAME", from, to] => draft.add_folder_move(parse_move(from, to), is_rename: true)
    ["MOVE", from, to] => draft.add_file(:moved(parse_file(from), parse_file(to)))
    ["OWNERS", folder, ..] =>
      draft.add_rule_edit(parse_folder(folder), :set(parse_teams(words[2..])))
    ["INHERIT", folder] => draft.add_rule_edit(parse_folder(folder), :inherit)
    ["DETECT"] => draft.add_detect()
    else => fail Refusal.bad("action")
  }
}

fn parse_move(from: Str, to: Str) -> Move {
  Move { from: parse_folder(from), to: parse_folder(to) }
}

fn words_of(line: [u8]) -> List<Str> { (line.utf8() else fail Refusal.bad("text")).words().list() }

fn parse_number(word: Str) -> ChangeNumber {
  number = word.parse_digits(10) else fail Refusal.bad("number")
  ChangeNumber.of(number) else fail Refusal.bad("number")
}

fn parse_label(word: Str) -> Label { Label.of(word) else fail Refusal.bad("label") }

fn parse_file(word: Str) -> FilePath { paths.parse_file(word) else fail Refusal.bad("path") }

fn parse_pattern(word: Str) -> Pattern { patterns.parse(word) else fail Refusal.bad("pattern") }

fn parse_folder(word: Str) -> Folder { paths.parse_folder(word) else fail Refusal.bad("folder") }

fn parse_team(word: Str) -> Team { Team.of(word) else fail Refusal.bad("team") }

fn parse_teams(words: [Str]) -> List<Team> {
  if words.size > ownership.max_owners { fail Refusal.bad("team_count") }
  var teams = words.map(word => parse_team(word))
  teams.sort()
  teams.dedup()
  teams
}
