// A developer's ordered list of rules, which says what they watch.
import ./ownership { Team }
import ./paths { Folder }
import ./patterns { Pattern }
import ./refusal { Refusal }

pub const max_rules = 100

// Everyone waits while a list is carried. That takes longer the more that its patterns weigh in
// all, and much longer the more ways that one of them can match a folder.
const max_weight = 2_000
const max_floating_depth = 12

pub type Rule = include(Pattern) | exclude(Pattern) | team(Team)

pub fn Rule.weight(self) -> Int {
  match self {
    :include(pattern) | :exclude(pattern) => pattern.weight()
    :team(_) => 0
  }
}

fn Rule.is_too_deep(self) -> Bool {
  self is :include(pattern) | :exclude(pattern) and pattern.floating_depth() > max_floating_depth
}

fn Rule.matches(self, path: Str, owners: [Team]) -> Bool {
  // A team has a path if it's any one of the owners.
  claim if self is :team(team) {
    result == any owner in owners { owner == team }
  }

  match self {
    :include(pattern) | :exclude(pattern) => pattern.matches(path)
    :team(team) => owners.has(team)
  }
}

// The last rule that matches decides, and a path that none matches isn't watched.
pub fn covers(rules: [Rule], path: Str, owners: [Team]) -> Bool {
  claim result
    == (rules.last_where(rule => rule.matches(path, owners)) is some(last)
      and last is not :exclude(_))

  // Most paths aren't included at all, so the exclusions are tried only for those that are.
  included = rules.find_last_where(rule => rule is not :exclude(_) and rule.matches(path, owners))
    else return false
  not rules[included + 1..].any(rule => rule is :exclude(_) and rule.matches(path, owners))
}

pub fn follows_any(rules: [Rule], teams: [Team]) -> Bool {
  rules.any(rule => rule is :team(team) and teams.has(team))
}

// The folders that an INCLUDE names, or names something in, in byte order. There may be 100,000 to
// choose from, so it goes through the rules instead.
pub fn named_among(rules: [Rule], folders: Set<Text>) -> List<Text> {
  claim every folder: Folder {
    result.has(folder) == (folders.has(folder) and names(rules, folder))
  }

  claim result.is_sorted()

  if folders.is_empty() { return [] }
  var named = List<Text>()
  for rule in rules {
    :include(pattern) = rule else continue
    deepest = pattern.named_folder()
    around = paths.folders_around(deepest)
    spec before = named
    for at, folder in around {
      invariant every other: Folder {
        named.has(other) == (before.has(other) or (folders.has(other) and around[..at].has(other)))
      }

      if folders.has(folder) { named.push_unique(folder) }
    }
  }

  named.sorted()
}

pub spec fn names(rules: [Rule], folder: Str) -> Bool {
  any rule in rules {
    rule is :include(pattern) and pattern.named_folder().starts_with(folder)
  }
}

// What a list counts toward its limits.
pub data Usage { count: Int, weight: Int }

fn usage_of(rules: [Rule]) -> Usage {
  Usage { count: rules.size, weight: rules.sum(rule => rule.weight()) }
}

fn Usage.fits(self) -> Bool { @count <= max_rules and @weight <= max_weight }

pub fn Usage.has_room_for(self, rule: Rule) -> Bool {
  Usage { count: @count + 1, weight: @weight + rule.weight() }.fits()
}

pub fn fits(rules: [Rule]) -> Bool { usage_of(rules).fits() }

// A rule that's already in the list moves to the end, where it overrides the others.
pub fn add(edit rules: List<Rule>, take rule: Rule) {
  claim if succeeds {
    rules.size <= max_rules and rules.sum(it => it.weight()) <= max_weight
  }

  claim if succeeds { rules.all(it => not it.is_too_deep()) }

  rules.retain(other => other != rule)
  if not usage_of(rules).has_room_for(rule) { fail Refusal.too_many }
  if rule.is_too_deep() or rules.any(it => it.is_too_deep()) { fail Refusal.too_many }
  rules.push(rule)
}

pub fn drop(edit rules: List<Rule>, rule: Rule) {
  _ = rules.remove(rules.find(rule) else fail Refusal.missing)
}
