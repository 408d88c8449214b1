// As test/long_drag.stet, but with more memory, and at the pace of a meeting.
import /test/helpers/folder { drag_with_memory_full }

fn main() {
  drag_with_memory_full("64M", 0s)
  for memory in ["32M", "64M"] { drag_with_memory_full(memory, 200ms) }
}
