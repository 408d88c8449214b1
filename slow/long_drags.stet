// As test/long_drag.stet, but with more memory, and at the pace of a meeting.
import settings
import /test/folder { drag_with_memory_full }

fn main() {
  port = settings.port("PORT") else panic("PORT isn't set")
  drag_with_memory_full(port, "64M", 0s)
  for memory in ["32M", "64M"] { drag_with_memory_full(port, memory, 200ms) }
}
