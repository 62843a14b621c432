// Writes the lines that the broker sends.
import ./changes { Change, FileChange }
import ./notices { Notice }
import ./paths { escape }
import ./watches { Rule }

fn joined(lines: [Text]) -> Text {
  var text = ""
  for line in lines { text.add("{line}\n") }
  text
}

fn listing(lines: [Text]) -> Text { "OK {lines.size}\n{joined(lines)}" }

pub fn rule_list(rules: [Rule]) -> Text { listing(rules.map(rule => rule_line(rule))) }

pub fn shown(notice: Notice) -> Text { listing(notice_lines(notice)) }

pub fn pushed(change: Change, notice: Notice) -> Text {
  "CHANGE {change.number} {change.label} {notice.files.size}\n{joined(notice_lines(notice))}END\n"
}

fn notice_lines(notice: Notice) -> List<Text> { notice.files.map(file => file_line(file)) }

// A rule is written as the command that adds it.
fn rule_line(rule: Rule) -> Text {
  match rule {
    :include(pattern) => "INCLUDE {pattern.spelling()}"
    :exclude(pattern) => "EXCLUDE {pattern.spelling()}"
  }
}

fn file_line(file: FileChange) -> Text {
  match file {
    :added(path) => "ADD {escape(path)}"
    :edited(path) => "EDIT {escape(path)}"
    :deleted(path) => "DELETE {escape(path)}"
    :moved(from, to) => "MOVE {escape(from)} {escape(to)}"
  }
}
