// Has a crowd swap the largest board's cards, on a built server whose memory is full.
import tasks
import ./helpers/attendee { add_largest_board, crowd_size, hold_meeting, least_memory }
import ./helpers/server { ensure, fill_memory, start_server, stop_server }

// They all want the card that starts at the bottom.
fn swap_at_once() {
  confirmed = hold_meeting(crowd_size, people => {
    for edit person in people { person.watch() }
    tasks.each(edit people, (i, person) => person.swap(i + 1, 2_000))
  })

  ensure(confirmed == crowd_size, "swaps work when memory is full")
}

fn main() {
  server = start_server(memory: least_memory)
  add_largest_board()
  fill_memory()
  swap_at_once()
  stop_server(server)
}
