import ./feeding { publish }
import ./patterns

test "the log keeps as many of the latest changes as fit" {
  var state = State {}
  publish(edit state, ["EDIT a"], max_log_footprint: 0)
  room = 3 * state.log_footprint
  for _ in 0..4 { publish(edit state, ["EDIT a"], max_log_footprint: room) }
  expect state.log.all().keys() == [3, 4, 5] and state.first_deliverable("ann") == 3
}

test "a change isn't delivered by the wrong rules once the right ones are forgotten" {
  var state = State {}
  for number in 1..=103 {
    state.set_rules("ann", [:team("team-{number}")])
    publish(edit state, ["EDIT a"])
  }

  expect state.first_deliverable("ann") == 3 and state.first_deliverable("an") == 1
  expect state.delivery("ann", 2) is none
  for number in 3..=103 {
    expect state.delivery("ann", number)?.rules.value == [:team("team-{number}")]
  }
}

test "replaced rules don't pile up once their changes have expired" {
  var state = State {}
  for number in 1..=50 {
    state.set_rules("ann", [:team("team-{number}")])
    publish(edit state, ["EDIT a"], max_log_footprint: 0)
  }

  expect state.past_rules.size() == 1
}

test "a move that only leaves a rule uses up none of the past lists" {
  var state = State {}
  [all, gen] = ["/", "gen/"].filter_map(word => patterns.parse(word)) else panic("not patterns")
  state.set_rules("ann", [:include(all), :exclude(gen)])
  publish(edit state, ["MOVE gen/ out/"])
  expect state.past_rules.size() == 0
}

test "known files outlive the changes that named them" {
  var state = State {}
  publish(edit state, ["ADD b/x"], max_log_footprint: 0)
  publish(edit state, ["EDIT a"], max_log_footprint: 0)
  expect state.change(1) is none and state.inventory.count_in("b/") == 1
}

test "loading files takes no room in the log" {
  var loaded = State {}, empty = State {}
  publish(edit loaded, List.filled_by(100, i => "HAVE {i}"), max_log_footprint: 0)
  publish(edit empty, [], max_log_footprint: 0)
  expect loaded.log_footprint == empty.log_footprint and loaded.inventory.count_in("") == 100
}

type Event = edit_rules | publish_edit | publish_move

test "the lists that are kept are just those that the log's changes need" (events: List<Event>) {
  var state = State {}, rules_then = List<List<Rule>>()
  state.set_rules("ann", [:include(patterns.parse("a/") else panic("not a pattern"))])
  room = each(0, 3_000, 8_000)
  for index, event in events {
    if event is :edit_rules {
      state.edit_rules("ann", rules => watches.add(edit rules, :team("team-{index % 3}")))
    } else {
      rules_then.push(state.rules_of("ann").value)
      lines: List<Text> = if event is :publish_move {
        ["MOVE a/ b/", "MOVE b/ a/"]
      } else {
        ["EDIT a"]
      }

      publish(edit state, lines, max_log_footprint: room)
    }

    numbers = state.log.all().keys()
    for number in numbers {
      expect state.delivery("ann", number)?.rules.value == rules_then[number - 1]
    }

    // Lists are only forgotten when another is replaced.
    if event is :publish_edit { continue }
    starts = state.past_rules.all().keys().map(key => key.1)
    for since in starts {
      expect numbers.any(number => starts.last_where(start => start <= number) == since)
    }
  }
}
