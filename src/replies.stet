// Writes the lines that the broker sends.
import ./watches { Rule }

// Each rule is written as the command that adds it.
pub fn rule_list(rules: [Rule]) -> Text {
  var reply = "OK {rules.size}\n"
  for rule in rules {
    reply.add(match rule {
      :include(pattern) => "INCLUDE {pattern.spelling()}\n"
      :exclude(pattern) => "EXCLUDE {pattern.spelling()}\n"
    })
  }

  reply
}
