// Holds meetings on the largest board, on a built server whose memory is full.
import exec
import net
import settings
import tasks
import ./attendee { add_largest_board, crowd_size, hold_meeting, least_memory }
import ./harness { ensure, fill_memory, start_server }

fn drag_at_once(port: net.Port) {
  confirmed = hold_meeting(port, crowd_size, people => tasks.each(edit people, (i, person) => {
    person.watch()
    if person.is_in { person.drag(i + 1) }
  }))

  ensure(confirmed > 0, "drags work when memory is full")
}

// Once everyone has read the board, they queue up with each of them showing a different revision.
fn keep_dragging(port: net.Port) {
  confirmed = hold_meeting(port, crowd_size, people => {
    for edit person in people { person.watch() }
    tasks.each(edit people, (i, person) => {
      for _ in 0..2 { person.drag(i + 1) }
    })
  })

  ensure(confirmed == 2 * crowd_size, "a queue of viewers leaves room to save their drags")
}

fn main() {
  port = settings.port("PORT") else panic("PORT isn't set")
  small = start_server(port, memory: least_memory)
  add_largest_board(port)
  drag_at_once(port)
  fill_memory(port)
  keep_dragging(port)
  ensure(exec.stop(small, :term, 10s) is :exited(0), "the server stops cleanly")

  larger = start_server(port, memory: "64M")
  fill_memory(port)
  drag_at_once(port)
  ensure(exec.stop(larger, :term, 10s) is :exited(0), "the server stops cleanly")
}
