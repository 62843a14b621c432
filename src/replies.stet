// Writes the lines that the broker sends.
import ./changes { FileChange }
import ./notices { Notice }
import ./paths { escape }
import ./watches { Rule }

fn listing(lines: [Text]) -> Text {
  var reply = "OK {lines.size}\n"
  for line in lines { reply.add("{line}\n") }
  reply
}

pub fn rule_list(rules: [Rule]) -> Text { listing(rules.map(rule => rule_line(rule))) }

pub fn shown(notice: Notice) -> Text { listing(notice.files.map(file => file_line(file))) }

// A rule is written as the command that adds it.
fn rule_line(rule: Rule) -> Text {
  match rule {
    :include(pattern) => "INCLUDE {pattern.spelling()}"
    :exclude(pattern) => "EXCLUDE {pattern.spelling()}"
  }
}

fn file_line(file: FileChange) -> Text {
  match file {
    :added(path) => "ADD {escape(path)}"
    :edited(path) => "EDIT {escape(path)}"
    :deleted(path) => "DELETE {escape(path)}"
    :moved(from, to) => "MOVE {escape(from)} {escape(to)}"
  }
}
