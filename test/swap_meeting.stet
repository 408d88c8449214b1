// Has a crowd swap the largest board's cards, on a built server whose memory is full.
import exec
import net
import settings
import tasks
import ./attendee { add_largest_board, crowd_size, hold_meeting, least_memory }
import ./harness { ensure, fill_memory, start_server }

// They all want the card that starts at the bottom.
fn swap_at_once(port: net.Port) {
  confirmed = hold_meeting(port, crowd_size, people => {
    for edit person in people { person.watch() }
    tasks.each(edit people, (i, person) => person.swap(i + 1, 2_000))
  })

  ensure(confirmed == crowd_size, "swaps work when memory is full")
}

fn main() {
  port = settings.port("PORT") else panic("PORT isn't set")
  server = start_server(port, memory: least_memory)
  add_largest_board(port)
  fill_memory(port)
  swap_at_once(port)
  ensure(exec.stop(server, :term, 10s) is :exited(0), "the server stops cleanly")
}
