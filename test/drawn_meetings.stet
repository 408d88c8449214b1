// Holds meetings of many shapes, on a built server that has the least memory and has filled it.
import random
import tasks
import ./helpers/meetings { hold_meeting, on_full_server, together }

data Plan { arrival: Duration, reading: Duration, drags: List<Int> }

// Draws a crowd that may be more than there's room for. They come and drag at different times, and
// some are slow to read the board.
fn hold_drawn_meeting(seed: Int) {
  var rng = random.new(seed)
  (size, spread_ms) = (30 + rng.below(50), 1 + rng.below(1_500))
  plans = List.filled_by(size, _ => Plan {
    arrival: Duration.from_ms(rng.below(spread_ms)),
    reading: Duration.from_ms(rng.below(2) * rng.below(spread_ms)),
    drags: List.filled_by(rng.below(3), _ => 1 + rng.below(2_000)),
  })

  Console.print("meeting {seed}: {size} people come over {spread_ms} ms")
  _ = hold_meeting(size, people => together(edit people, (i, person) => {
    _ = tasks.sleep(plans[i].arrival)
    person.watch(plans[i].reading)
    if not person.is_in { return }
    for card in plans[i].drags { person.drag(card) }
  }))
}

fn main() {
  on_full_server(() => {
    for seed in 1..=4 { hold_drawn_meeting(seed) }
  })
}
