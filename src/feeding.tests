// How a test turns a feeder's lines into a change, if it has no connection. The lines are those
// between PUBLISH and END.
import ./changes { Change }
import ./drafts { Draft }
import ./inventory { Inventory }
import ./ownership { Ownership }
import ./protocol
import ./refusal { Refusal }
import ./state { State }

pub fn draft_of(lines: [Text], number: Int = 1) -> Draft {
  protocol.parse_change("PUBLISH {number} label", lines.map(line => copy line.bytes))
}

// No file is known beforehand.
pub fn apply(edit owners: Ownership, lines: [Text]) -> Change {
  draft_of(lines).apply(edit owners, Inventory())
}

pub fn publish(edit state: State, lines: [Text], max_log_footprint: Int = 1 << 20) {
  state.publish(draft_of(lines, state.latest + 1), max_log_footprint)
}

pub fn refusal_of(lines: [Text]) -> Refusal? {
  _ = draft_of(lines) catch refusal { return refusal }
  none
}

// Drawn lines may clash. This leaves out those that the broker refuses, which it may only do for
// one of these reasons.
pub fn without_refused(lines: [Text], reasons: [Str]) -> List<Text> {
  var kept = List<Text>()
  for line in lines {
    kept.push(line)
    refusal = refusal_of(kept) else continue
    expect reasons.any(reason => refusal == :bad("{reason} in line {kept.size}"))
    _ = kept.pop()
  }

  kept
}
