// Pushes changes to a developer. A follower is only a position in the log, so one who is slow holds
// just one batch, and catching up is the same as keeping up.
import cores
import server/listener
import ./access { Developer }
import ./memory
import ./notices { Delivery }
import ./protocol
import ./replies
import ./state { database, State }

// A follower who is behind takes changes in batches of about this many bytes.
const batch_footprint = 256 << 10

// `position` is the number of the last change that has been dealt with.
pub type Follower { position: Int }

// `missed` is the first and the last of the changes that were too old to deliver.
data Batch { missed: (Int, Int)? = none, deliveries: List<Delivery> = [] }

pub fn Follower.new(after: Int) -> Follower { Follower { position: after } }

// Pushes changes as they're published, until the developer sends a line, and returns that line.
pub fn Follower.push_until_line(
  edit self,
  edit connection: listener.Connection,
  developer: Developer,
) -> List<u8> {
  loop {
    batch = @next_batch(database.state().value, developer)
    if batch.missed is not none or not batch.deliveries.is_empty() {
      memory.reserve(edit connection, batch.deliveries, :pushed)
      connection.send(cores.compute(() => pushes(batch)) else fail listener.EndReason.aborted)
    }

    position = @position
    news = database.watch(state => state.latest > position) catch _ {
      fail listener.EndReason.aborted
    }

    connection.mark_idle()
    return connection.read_line_or(protocol.max_line_size, news.key, () => news.is_due())
      else continue
  }
}

fn Follower.next_batch(edit self, state: State, developer: Developer) -> Batch {
  // **No gaps.** Each number that the follower passes is reported as missed, or else delivered,
  // just once and in order.
  spec start = result.missed?.1 else (old @position)
  claim if result.missed is some((first, last)) { first == old @position + 1 and first <= last }
  claim @position == start + result.deliveries.size
  claim every i, delivery in result.deliveries {
    state.delivery(developer.name, start + 1 + i) is some(wanted) and identical(delivery, wanted)
  }

  // Only what's too old is missed, and a follower who's behind always moves on.
  claim if result.missed is some((_, last)) { last < state.first_deliverable(developer.name) }
  claim if old @position < state.latest { @position > old @position }

  var batch = Batch {}, footprint = 0
  first = state.first_deliverable(developer.name)
  if @position + 1 < first {
    batch.missed = (@position + 1, first - 1)
    @position = first - 1
  }

  while @position < state.latest and footprint < batch_footprint {
    @position += 1
    delivery = state.delivery(developer.name, @position) else panic("it's a deliverable change")
    footprint += delivery.footprint
    batch.deliveries.push(delivery)
  }

  batch
}

fn pushes(batch: Batch) -> Text {
  var text = ""
  if batch.missed is some((first, last)) { text.add(replies.missed(first, last)) }
  for delivery in batch.deliveries {
    notice = notices.notice_of(delivery, notices.max_pushed_files)
    if not notice.is_empty() { text.add(replies.pushed(delivery.change.value, notice)) }
  }

  text
}
