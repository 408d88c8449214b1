// Reorders the largest board's columns during a meeting, on a built server whose memory is full.
import ./helpers/meetings { crowd_size, hold_meeting, on_full_server, together }
import ./helpers/server { ensure }

// Each of these changes renumbers the column of every card.
fn reorder_while_everyone_drags() {
  reorders = ["MOVECOLUMN t doing before=todo", "MOVECOLUMN t todo before=doing"]
  confirmed = hold_meeting(crowd_size, people => {
    for edit person in people { person.watch() }
    together(edit people, (i, person) => {
      if i % 11 == 0 { person.change_columns(reorders[i % 2]) } else { person.drag(i) }
    })
  })

  ensure(confirmed > 0, "changes work when memory is full")
}

fn main() { on_full_server(reorder_while_everyone_drags) }
