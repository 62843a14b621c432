import ./patterns
import ./protocol

fn State.publish_edit(edit self, max_log_footprint: Int) {
  draft = protocol.parse_change("PUBLISH {@latest + 1} label", [copy "EDIT a".bytes])
  @publish(draft, max_log_footprint)
}

test "the log keeps as many of the latest changes as fit" {
  var state = State {}
  state.publish_edit(0)
  room = 3 * state.log_footprint
  for _ in 0..4 { state.publish_edit(room) }
  expect state.log.all().keys() == [3, 4, 5] and state.first_deliverable("ann") == 3
}

test "a change isn't delivered by the wrong rules once the right ones are forgotten" {
  var state = State {}
  for number in 1..=103 {
    state.set_rules("ann", [:team("team-{number}")])
    state.publish_edit(1 << 20)
  }

  expect state.first_deliverable("ann") == 3 and state.first_deliverable("an") == 1
  expect state.delivery("ann", 2) is none
  for number in 3..=103 {
    expect state.delivery("ann", number)?.rules.value == [:team("team-{number}")]
  }
}

test "replaced rules don't pile up once their changes have expired" {
  var state = State {}
  for number in 1..=50 {
    state.set_rules("ann", [:team("team-{number}")])
    state.publish_edit(0)
  }

  expect state.past_rules.size() == 1
}

test "a move that only leaves a rule uses up none of the past lists" {
  var state = State {}
  [all, gen] = ["/", "gen/"].filter_map(word => patterns.parse(word)) else panic("not patterns")
  state.set_rules("ann", [:include(all), :exclude(gen)])
  state.publish(protocol.parse_change("PUBLISH 1 label", [copy "MOVE gen/ out/".bytes]), 1 << 20)
  expect state.past_rules.size() == 0
}

test "known files outlive the changes that named them" {
  var state = State {}
  state.publish(protocol.parse_change("PUBLISH 1 label", [copy "ADD b/x".bytes]), 0)
  state.publish_edit(0)
  expect state.change(1) is none and state.inventory.count_in("b/") == 1
}

test "loading files takes no room in the log" {
  var loaded = State {}, empty = State {}
  body = List.filled_by(100, i => "HAVE {i}".into_bytes())
  loaded.publish(protocol.parse_change("PUBLISH 1 label", body), 0)
  empty.publish(protocol.parse_change("PUBLISH 1 label", []), 0)
  expect loaded.log_footprint == empty.log_footprint and loaded.inventory.count_in("") == 100
}

type Event = edit_rules | publish_edit | publish_move

test "the lists that are kept are just those that the log's changes need" (events: List<Event>) {
  var state = State {}, rules_then = List<List<Rule>>()
  state.set_rules("ann", [:include(patterns.parse("a/") else panic("not a pattern"))])
  room = each(0, 3_000, 8_000)
  for index, event in events {
    if event is :edit_rules {
      state.edit_rules("ann", rules => watches.add(edit rules, :team("team-{index % 3}")))
    } else {
      rules_then.push(state.rules_of("ann").value)
      lines = if event is :publish_move { "MOVE a/ b/\nMOVE b/ a/" } else { "EDIT a" }
      body = lines.lines().map(line => copy line.bytes)
      state.publish(protocol.parse_change("PUBLISH {state.latest + 1} label", body), room)
    }

    numbers = state.log.all().keys()
    for number in numbers {
      expect state.delivery("ann", number)?.rules.value == rules_then[number - 1]
    }

    // Lists are only forgotten when another is replaced.
    if event is :publish_edit { continue }
    starts = state.past_rules.all().keys().map(key => key.1)
    for since in starts {
      expect numbers.any(number => starts.last_where(start => start <= number) == since)
    }
  }
}
