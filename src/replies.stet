// Writes the lines that the broker sends.
import ./carrying { UncarriedRule }
import ./changes { Change, FileChange, Place }
import ./handovers { Handover }
import ./notices { Files, Notice }
import ./ownership { Team }
import ./paths { escape, spell_folder }
import ./summaries { Tally }
import ./watches { Rule }

fn joined(lines: [Text]) -> Text {
  var text = ""
  for line in lines { text.add("{line}\n") }
  text
}

fn listing(lines: [Text]) -> Text { "OK {lines.size}\n{joined(lines)}" }

pub fn rule_list(rules: [Rule]) -> Text { listing(rules.map(rule => rule_line(rule))) }

pub fn team_list(teams: [Team]) -> Text { listing(teams.map(team => "TEAM {team}")) }

pub fn shown(notice: Notice) -> Text { listing(notice_lines(notice)) }

pub fn pushed(change: Change, notice: Notice) -> Text {
  "CHANGE {change.number} {change.label} {notice.files.count()}\n{joined(notice_lines(notice))}END\n"
}

pub fn missed(first: Int, last: Int) -> Text { "MISSED {first} {last}\n" }

fn notice_lines(notice: Notice) -> List<Text> {
  // Nothing in a notice is left without a line.
  claim result.size
    == notice.moved_folders.size
      + notice.carried.size
      + notice.uncarried.size
      + notice.empty_folders.size
      + notice.handovers.size
      + match notice.files {
        :listed(files) => files.size
        :summarized(tallies) => tallies.size
      }

  notice.moved_folders.map(moved => move_line(moved.from, moved.to))
    + notice.carried.map(rule => "CARRIED {rule_line(rule.previous)} {target_of(rule.current)}")
    + notice.uncarried.map(rule => uncarried_line(rule))
    + notice.empty_folders.map(folder => "EMPTY {spell_folder(folder)}")
    + notice.handovers.map(handover => handover_line(handover))
    + file_lines(notice.files)
}

fn uncarried_line(uncarried: UncarriedRule) -> Text {
  "{if uncarried.is_left { "LEFT" } else { "DROPPED" }} {rule_line(uncarried.rule)}"
}

fn file_lines(files: Files) -> List<Text> {
  match files {
    :listed(list) => list.map(file => file_line(file))
    :summarized(tallies) => tallies.map(tally => tally_line(tally))
  }
}

fn tally_line(tally: Tally) -> Text {
  Tally { folder, added, edited, deleted, moved } = tally
  kinds = "added={added} edited={edited} deleted={deleted} moved={moved}"
  "FOLDER {spell_folder(folder)} {tally.total()} {kinds}"
}

fn handover_line(handover: Handover) -> Text {
  (previous, current) = (handover.previous.join(","), handover.current.join(","))
  "OWNERS {spell_folder(handover.folder)} was={previous} now={current}"
}

// A rule is written as the command that adds it.
fn rule_line(rule: Rule) -> Text {
  match rule {
    :include(_) => "INCLUDE {target_of(rule)}"
    :exclude(_) => "EXCLUDE {target_of(rule)}"
    :team(_) => "TEAM {target_of(rule)}"
  }
}

fn target_of(rule: Rule) -> Text {
  match rule {
    :include(pattern) | :exclude(pattern) => pattern.spelling()
    :team(team) => team
  }
}

fn file_line(file: FileChange<Place>) -> Text {
  match file {
    :added(place) => "ADD {escape(place.path)}"
    :edited(place) => "EDIT {escape(place.path)}"
    :deleted(place) => "DELETE {escape(place.path)}"
    :moved(from, to) => move_line(from, to)
  }
}

fn move_line(from: Place, to: Place) -> Text { "MOVE {escape(from.path)} {escape(to.path)}" }
