// Has a crowd swap the largest board's cards, on a built server whose memory is full.
import tasks
import ./helpers/meetings { crowd_size, hold_meeting, on_full_server }
import ./helpers/server { ensure }

// They all want the card that starts at the bottom.
fn swap_at_once() {
  confirmed = hold_meeting(crowd_size, people => {
    for edit person in people { person.watch() }
    tasks.each(edit people, (i, person) => person.swap(i + 1, 2_000))
  })

  ensure(confirmed == crowd_size, "swaps work when memory is full")
}

fn main() { on_full_server(swap_at_once) }
