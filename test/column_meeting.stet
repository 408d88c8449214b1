// Reorders the largest board's columns during a meeting, on a built server whose memory is full.
import ./helpers/attendee { add_largest_board, crowd_size, hold_meeting, least_memory, together }
import ./helpers/server { ensure, fill_memory, start_server, stop_server }

// Each of these changes renumbers the column of every card.
fn reorder_while_everyone_drags() {
  reorders = ["MOVECOLUMN t doing before=todo", "MOVECOLUMN t todo before=doing"]
  confirmed = hold_meeting(crowd_size, people => {
    for edit person in people { person.watch() }
    together(edit people, (i, person) => {
      if i % 11 == 0 { person.change_columns(reorders[i % 2]) } else { person.drag(i) }
    })
  })

  ensure(confirmed > 0, "changes work when memory is full")
}

fn main() {
  server = start_server(memory: least_memory)
  add_largest_board()
  fill_memory()
  reorder_while_everyone_drags()
  stop_server(server)
}
