// Shares out the server's memory. Once three quarters of its limit is in use, the runtime stops any
// task that needs much of it, as saving a large board does. At seven eighths, it stops even the
// work that viewers need to catch up, and so to let go of what they hold.
import runtime
import tasks
import server/config
import server/listener

// Room for the program's code, for viewers, and for changing and saving the largest board. If data
// could fill this too, no card on that board could be moved, or even removed to make room.
const working_memory = 12 << 20

// A save writes its board out and reads it back, and holds both until it's on disk.
const save_size_per_card = 4 << 10

// One version of the largest board.
const version_size = 2 << 20

const retry_delay = 100ms

pub fn has_room_for_data() -> Bool { config.has_memory_for_growth(working_memory) }

// What slow viewers hold is given back, so nobody is turned away for it.
pub fn has_room_for_viewer() -> Bool { Crowd.is_reading() or long_lived() < limit() / 4 * 3 }

// A change can leave slow viewers holding the cards as they were, so changes have to stop well
// short of seven eighths.
pub fn has_room_for_change() -> Bool {
  not Crowd.is_reading() or in_use() + version_size < limit() / 16 * 13
}

pub fn is_short() -> Bool { in_use() > limit() / 2 or not has_room_for_data() }

pub fn save_size(card_count: Size) -> Size { (card_count + 1) * save_size_per_card }

// What the saves in progress may hold between them. It's the gap between the 70% that data may
// come near, and three quarters. However much memory there is, only so many may be on their way to
// the disk, or a crowd's saves would outgrow the data folder before it was next measured.
pub fn room_for_saves() -> Size { Size(min(limit() / 20, 64 << 20)) }

// Runs work that changes nothing, and tries again later if memory runs out. The work has a heap of
// its own, since a connection's keeps about 100 KB for good once it has handled 2,000 cards. So
// that the connection doesn't handle them after all, they should come back inside a Frozen.
pub fn run_when_it_fits<R: Copy + Owned, E: Copy>(work: concurrent fn() -> R fails E) -> R {
  loop {
    return tasks.isolated(work) catch tasks.StopReport(stop) {
      if stop.reason is not :memory { fail listener.EndReason.stopped(stop.reason) }
      if tasks.sleep(retry_delay) is not :woke { fail listener.EndReason.aborted }
      continue
    }
  }
}

// What boards and views hold.
pub fn long_lived() -> Int { runtime.read(:memory_long_lived) else 0 }

fn in_use() -> Int { runtime.read(:memory) else 0 }

fn limit() -> Int { runtime.read(:memory_limit) else Size.largest() }

// ## The viewers who are being sent something

pub shared port Crowd = Readers { join, leave, is_reading }
default Crowd = Readers {}

pub type Readers { count: Int = 0 }
pub unique type Reader {} cleanup Crowd.leave()

fn Readers.join(edit self) -> Reader {
  @count += 1
  Reader {}
}

fn Readers.leave(edit self) { @count -= 1 }

fn Readers.is_reading(self) -> Bool { @count > 0 }
