// Drags the largest board's cards without a pause, on a built server whose memory is full.
import settings
import ./attendee { least_memory }
import ./folder { drag_with_memory_full }

fn main() {
  port = settings.port("PORT") else panic("PORT isn't set")
  drag_with_memory_full(port, least_memory, 0s)
}
