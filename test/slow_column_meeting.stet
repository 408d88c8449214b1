// Moves a column in a meeting of people who read about 1 MB a second, with no other boards.
import ./helpers/boards { add_largest_board }
import ./helpers/meetings { crowd_size, hold_meeting, together }
import ./helpers/server { ensure, least_memory, start_empty_server, stop_server }

fn move_a_column_while_everyone_drags() {
  confirmed = hold_meeting(crowd_size, people => {
    for edit person in people {
      person.watch()
      person.pause = 50ms
    }

    together(edit people, (i, person) => {
      for other in ["todo", "done"] {
        if i == 0 {
          person.change_columns("MOVECOLUMN t doing before={other}")
        } else {
          person.drag(i)
        }
      }
    })
  })

  ensure(confirmed == 2 * crowd_size, "every change is confirmed: {confirmed} were")
}

fn main() {
  for memory in [least_memory, "64M"] {
    server = start_empty_server(memory)
    add_largest_board()
    move_a_column_while_everyone_drags()
    stop_server(server)
  }
}
