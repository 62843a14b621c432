import ./protocol

fn State.publish_edit(edit self, max_log_footprint: Int) {
  draft = protocol.parse_change("PUBLISH {@latest + 1} label", [copy "EDIT a".bytes])
  @publish(draft, max_log_footprint)
}

test "the log keeps as many of the latest changes as fit" {
  var state = State {}
  state.publish_edit(0)
  room = 3 * state.log_footprint
  for _ in 0..4 { state.publish_edit(room) }
  expect state.log.all().keys() == [3, 4, 5] and state.first_deliverable("ann") == 3
}

test "a change isn't delivered by the wrong rules once the right ones are forgotten" {
  var state = State {}
  for number in 1..=103 {
    state.set_rules("ann", [:team("team-{number}")])
    state.publish_edit(1 << 20)
  }

  expect state.first_deliverable("ann") == 3 and state.first_deliverable("an") == 1
  expect state.delivery("ann", 2) is none
  for number in 3..=103 {
    expect state.delivery("ann", number)?.rules.value == [:team("team-{number}")]
  }
}

test "replaced rules don't pile up once their changes have expired" {
  var state = State {}
  for number in 1..=50 {
    state.set_rules("ann", [:team("team-{number}")])
    state.publish_edit(0)
  }

  expect state.past_rules.size() == 1
}
