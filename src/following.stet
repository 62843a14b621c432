// Pushes changes to a developer. A follower is only a position in the log, so one who is slow or
// offline costs no memory, and catching up is the same as keeping up.
import cores
import server/listener
import ./access { Developer }
import ./notices { Delivery }
import ./replies
import ./state { database, State }

// A follower who is behind takes changes in batches of about this many files.
const batch_size = 1_000

// `position` is the number of the last change that has been dealt with.
pub type Follower { position: Int }

pub fn Follower.new(after: Int) -> Follower { Follower { position: after } }

// Pushes changes as they're published, until the developer sends a line, and returns that line.
pub fn Follower.push_until_line(
  edit self,
  edit connection: listener.Connection,
  developer: Developer,
  max_line_size: Int,
) -> List<u8> {
  loop {
    batch = @next_batch(database.state().value, developer)
    if not batch.is_empty() {
      connection.send(cores.compute(() => pushes(batch)) else fail listener.EndReason.aborted)
    }

    position = @position
    news = database.watch(state => state.latest > position) catch _ {
      fail listener.EndReason.aborted
    }

    connection.mark_idle()
    return connection.read_line_or(max_line_size, news.key, () => news.is_due()) else continue
  }
}

fn Follower.next_batch(edit self, state: State, developer: Developer) -> List<Delivery> {
  var batch = List<Delivery>(), size = 0
  while @position < state.latest and size < batch_size {
    @position += 1
    delivery = state.delivery(developer.name, @position) else panic("every change is kept")
    size += 1 + delivery.change.files.size
    batch.push(delivery)
  }

  batch
}

fn pushes(batch: [Delivery]) -> Text {
  var text = ""
  for delivery in batch {
    notice = notices.notice_of(delivery, notices.max_pushed_files)
    if not notice.is_empty() { text.add(replies.pushed(delivery.change.value, notice)) }
  }

  text
}
