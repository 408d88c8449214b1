// Holds meetings on the largest board, on a built server whose memory is full.
import tasks
import ./helpers/boards { add_largest_board, fill_memory }
import ./helpers/meetings { crowd_size, hold_meeting }
import ./helpers/server { ensure, least_memory, start_server, stop_server }

fn drag_at_once() {
  confirmed = hold_meeting(crowd_size, people => tasks.each(edit people, (i, person) => {
    person.watch()
    if person.is_in { person.drag(i + 1) }
  }))

  ensure(confirmed > 0, "drags work when memory is full")
}

// Once everyone has read the board, they queue up with each of them showing a different revision.
fn keep_dragging() {
  confirmed = hold_meeting(crowd_size, people => {
    for edit person in people { person.watch() }
    tasks.each(edit people, (i, person) => {
      for _ in 0..2 { person.drag(i + 1) }
    })
  })

  ensure(confirmed == 2 * crowd_size, "a queue of viewers leaves room to save their drags")
}

fn main() {
  small = start_server(memory: least_memory)
  add_largest_board()
  drag_at_once()
  fill_memory()
  keep_dragging()
  stop_server(small)

  larger = start_server(memory: "64M")
  fill_memory()
  drag_at_once()
  stop_server(larger)
}
