// Shares out the server's memory. As it fills, things stop in the order of the levels below, so
// that viewers still have room to catch up, and so to let go of what they hold.
import runtime
import tasks
import server/config
import server/listener

// Each level is a fraction of the memory limit. Only `short` and `no_changes` are ours to choose.
// The others record where server/config and the runtime act.
table Level      | numerator: Int | denominator: Int {
  // Memory is short, so a viewer who has stopped reading is hung up on sooner.
  short          | 1              | 2

  // Requests that add data stop, `working_memory` before this.
  no_data        | 7              | 10

  // The runtime stops any task that needs much memory, as saving a large board does. New viewers
  // are turned away here too.
  no_large_tasks | 3              | 4

  // All changes stop, `version_size` before this, if a viewer is being sent something. A change can
  // leave slow viewers holding the cards as they were, so it has to be well short of the next
  // level.
  no_changes     | 13             | 16

  // The runtime stops even the work that viewers need to catch up.
  no_work        | 7              | 8
}

expect Level.all.map(level => F64(level.numerator) / F64(level.denominator)).is_sorted()

fn Level.size(self) -> Int { limit() / @denominator * @numerator }

// Room for the program's code, for viewers, and for changing and saving the largest board. If data
// could fill this too, no card on that board could be moved, or even removed to make room.
const working_memory = 12 << 20

// One version of the largest board.
const version_size = 2 << 20

// ## What stops at each level

// With a small limit, data stops first.
pub fn is_short() -> Bool { in_use() > Level.short.size() or not has_room_for_data() }

// This is `Level.no_data`, and counts only long-lived memory.
pub fn has_room_for_data() -> Bool { config.has_memory_for_growth(working_memory) }

// What slow viewers hold is given back, so nobody is turned away for it.
pub fn has_room_for_viewer() -> Bool {
  Sends.is_any_under_way() or long_lived() < Level.no_large_tasks.size()
}

pub fn has_room_for_change() -> Bool {
  not Sends.is_any_under_way() or in_use() + version_size < Level.no_changes.size()
}

// ## Room for work

// A save writes its board out and reads it back, and holds both until it's on disk.
const save_size_per_card = 4 << 10

// However much memory there is, only this much may be on its way to the disk, or a crowd's saves
// would outgrow the data folder before it was next measured.
const max_room_for_saves = 64 << 20

const retry_delay = 100ms

pub fn save_size(card_count: Size) -> Size { (card_count + 1) * save_size_per_card }

// What the saves in progress may hold between them, so that they aren't stopped even if data has
// taken all that it may.
pub fn room_for_saves() -> Size {
  Size(min(Level.no_large_tasks.size() - Level.no_data.size(), max_room_for_saves))
}

// Runs work that changes nothing, and tries again later if memory runs out. The work has a heap of
// its own, since a connection's keeps about 100 KB for good once it has handled 2,000 cards. So
// that the connection doesn't handle them after all, they should come back inside a Frozen.
pub fn run_when_it_fits<R: Copy + Owned, E: Copy>(work: concurrent fn() -> R fails E) -> R {
  loop {
    return tasks.isolated(work) catch tasks.StopReport(stop) {
      if stop.reason is not :memory { fail listener.EndReason.stopped(stop.reason) }
      if tasks.sleep(retry_delay) is not :woke { fail listener.EndReason.aborted }
      continue
    }
  }
}

// ## Readings

// What boards and views hold.
pub fn long_lived() -> Int { runtime.read(:memory_long_lived) else 0 }

fn in_use() -> Int { runtime.read(:memory) else 0 }

fn limit() -> Int { runtime.read(:memory_limit) else Size.largest() }

// ## Sends to viewers

// A send is under way until its viewer's connection has taken all of it, even if it's one line. So
// while there's none, no viewer is slow, and no memory is held up by one.
pub shared port Sends = SendCount { begin, end, is_any_under_way }
default Sends = SendCount {}

pub type SendCount { under_way: Int = 0 }
pub unique type Send {} cleanup Sends.end()

fn SendCount.begin(edit self) -> Send {
  @under_way += 1
  Send {}
}

fn SendCount.end(edit self) { @under_way -= 1 }

fn SendCount.is_any_under_way(self) -> Bool { @under_way > 0 }
