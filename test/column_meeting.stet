// Reorders the largest board's columns during a meeting, on a built server whose memory is full.
import exec
import net
import settings
import tasks
import ./attendee { add_largest_board, crowd_size, hold_meeting, least_memory, together }
import ./harness { ensure, fill_memory, start_server }

// Each of these changes renumbers the column of every card.
fn reorder_while_everyone_drags(port: net.Port) {
  reorders = ["MOVECOLUMN t doing before=todo", "MOVECOLUMN t todo before=doing"]
  confirmed = hold_meeting(port, crowd_size, people => {
    for edit person in people { person.watch() }
    together(edit people, (i, person) => {
      if i % 11 == 0 { person.change_columns(reorders[i % 2]) } else { person.drag(i) }
    })
  })

  ensure(confirmed > 0, "changes work when memory is full")
}

fn main() {
  port = settings.port("PORT") else panic("PORT isn't set")
  server = start_server(port, memory: least_memory)
  add_largest_board(port)
  fill_memory(port)
  reorder_while_everyone_drags(port)
  ensure(exec.stop(server, :term, 10s) is :exited(0), "the server stops cleanly")
}
