// Holds meetings on the largest board, on a built server whose memory is full.
import exec
import net
import random
import settings
import tasks
import ./attendee { Attendee }
import ./harness { add_largest_card, converse, count, ensure, fill_memory, start_server }

const crowd_size = 55
const least_memory = "32M"

data Plan { arrival: Duration, reading: Duration, drags: List<Int> }

fn add_largest_board(port: net.Port) {
  requests = ["CREATE t todo done"] + List.filled(2_000, add_largest_card("t"))
  ensure(count(converse(port, requests), "OK") == requests.size, "the board fits")
}

fn newcomer(port: net.Port) -> Attendee {
  var person = Attendee(port)
  person.watch()
  ensure(person.is_in, "there's room between meetings")
  person
}

// Returns how many drags were confirmed.
fn hold_meeting(port: net.Port, size: Int, run: fn(edit List<Attendee>)) -> Int {
  first_revision = newcomer(port).revision
  var people = List.filled_by(size, _ => Attendee(port))
  run(edit people)

  people.retain(person => person.is_in)
  for edit person in people { person.catch_up() }
  screens = people.map(person => person.screen)
  confirmed = people.sum(person => person.confirmed)
  people.clear()
  _ = tasks.sleep(200ms)

  late = newcomer(port)
  ensure(late.revision == first_revision + confirmed, "just the confirmed drags were saved")
  ensure(screens.all(screen => screen == late.screen), "everyone keeps their view")
  confirmed
}

fn drag_at_once(port: net.Port) {
  confirmed = hold_meeting(port, crowd_size, people => tasks.each(edit people, (i, person) => {
    person.watch()
    if person.is_in { person.drag(i + 1) }
  }))

  ensure(confirmed > 0, "drags work when memory is full")
}

// Once everyone has read the board, they queue up with each of them showing a different revision.
fn keep_dragging(port: net.Port) {
  confirmed = hold_meeting(port, crowd_size, people => {
    for edit person in people { person.watch() }
    tasks.each(edit people, (i, person) => {
      for _ in 0..2 { person.drag(i + 1) }
    })
  })

  ensure(confirmed == 2 * crowd_size, "a queue of viewers leaves room to save their drags")
}

// Draws a crowd that may be more than there's room for. They come and drag at different times, and
// some are slow to read the board.
fn hold_drawn_meeting(port: net.Port, seed: Int) {
  var rng = random.new(seed)
  (size, spread_ms) = (30 + rng.below(50), 1 + rng.below(1_500))
  plans = List.filled_by(size, _ => Plan {
    arrival: Duration.from_ms(rng.below(spread_ms)),
    reading: Duration.from_ms(rng.below(2) * rng.below(spread_ms)),
    drags: List.filled_by(rng.below(3), _ => 1 + rng.below(2_000)),
  })

  Console.print("meeting {seed}: {size} people come over {spread_ms} ms")
  _ = hold_meeting(port, size, people => tasks.each(edit people, (i, person) => {
    _ = tasks.sleep(plans[i].arrival)
    person.watch(plans[i].reading)
    if not person.is_in { return }
    for card in plans[i].drags { person.drag(card) }
  }))
}

fn main() {
  port = settings.port("PORT") else panic("PORT isn't set")
  small = start_server(port, memory: least_memory)
  add_largest_board(port)
  drag_at_once(port)
  fill_memory(port)
  keep_dragging(port)
  for seed in 1..=4 { hold_drawn_meeting(port, seed) }
  ensure(exec.stop(small, :term, 10s) is :exited(0), "the server stops cleanly")

  larger = start_server(port, memory: "64M")
  fill_memory(port)
  drag_at_once(port)
  ensure(exec.stop(larger, :term, 10s) is :exited(0), "the server stops cleanly")
}
