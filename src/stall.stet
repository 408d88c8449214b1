// Tells a viewer who has stopped reading from one who is only slow. While memory is short, the
// first kind isn't given the usual minute.
import net
import tasks
import ./memory

const patience = 10s
const check_interval = 500ms

// Anyone who reads this many bytes a second counts as reading.
const slowest_pace = 100_000

// Returns when the slowest reader will have read `size` more bytes, if they'll have read the
// earlier ones by `earlier`. A client's system may take megabytes at once, and then show no
// progress for longer than `patience` while they're read.
pub fn read_by(earlier: MonotonicTime, now: MonotonicTime, size: Size) -> MonotonicTime {
  max(earlier, now) + 1s * size / slowest_pace
}

// Returns once the client should be hung up on. Run it beside a write.
pub fn wait_for(socket: net.ConnId, all_read_by: MonotonicTime) {
  var unread = Net.unacked_bytes(socket), last_read = Clock.monotonic()
  while tasks.sleep(check_interval) is :woke {
    now = Clock.monotonic()
    if replace(edit unread, Net.unacked_bytes(socket)) != unread { last_read = now }
    if now >= max(last_read + patience, all_read_by) and memory.is_short() { return }
  }
}
