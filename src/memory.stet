// Keeps a connection from taking more memory than the process can spare.
import cores
import runtime
import serving
import server/listener
import ./notices { Delivery }

// Sizing a part takes a second pass over its change, for every reader. That's skipped for a change
// within these limits.
const max_unreserved_footprint = 16 << 10
const max_unreserved_folders = 50

const memory_per_line = 64  // A feeder's line takes this on top of its bytes.

// How a part is sent. SHOW lists every file, but a push summarizes them if there are many.
pub type Sending = shown | pushed

// Waits until there's memory to build the developer's parts of these changes, and holds it until
// the next send.
pub fn reserve(edit connection: listener.Connection, deliveries: [Delivery], sending: Sending) {
  large = deliveries.filter(delivery => may_be_large(delivery, sending))
  if large.is_empty() { return }

  lists_files = sending is :shown
  bytes = cores.compute(() => large.sum(delivery => notices.memory_to_send(delivery, lists_files)))
    else fail listener.EndReason.aborted
  connection.reserve_memory(bytes)
}

fn may_be_large(delivery: Delivery, sending: Sending) -> Bool {
  change = delivery.change
  match sending {
    :shown => delivery.footprint > max_unreserved_footprint
    // Moved folders and handovers aren't summarized, so they may take megabytes.
    :pushed => change.moved_folders.size + change.handovers.size > max_unreserved_folders
  }
}

// Whether a feeder's session that holds these lines may take as much again, as saving them would.
// The runtime lets any session have 64 KB.
pub fn has_room_to_save(line_count: Int, size: Int) -> Bool {
  bytes = size + memory_per_line * line_count
  if 2 * bytes <= 64 << 10 { return true }
  limit = runtime.read(:memory_limit) else return true
  used = runtime.read(:memory) else return true
  2 * bytes <= serving.may_hold(used + bytes, limit)
}
