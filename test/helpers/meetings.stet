// Holds a meeting on board t, and checks that everyone ends up with the board that was saved.
import tasks
import ./attendee { Attendee }
import ./boards { add_largest_board, fill_memory }
import ./server { ensure, least_memory, start_server, stop_server }

pub const crowd_size = 55  // README.md says that the least memory is enough for this many.

// Runs `meet` on a server that has the least memory, and has filled it beside the largest board.
pub fn on_full_server<E>(meet: fn() fails E) {
  server = start_server(memory: least_memory)
  add_largest_board()
  fill_memory()
  meet()
  stop_server(server)
}

fn newcomer() -> Attendee {
  var person = Attendee()
  person.watch()
  ensure(person.is_in, "there's room between meetings")
  person
}

shared port Busy = Countdown { finish, is_anyone }
type Countdown { left: Int }

fn Countdown.finish(edit self) { @left -= 1 }

fn Countdown.is_anyone(self) -> Bool { @left > 0 }

// Everyone acts at once, and then keeps reading until the others are done.
pub fn together(edit people: List<Attendee>, act: concurrent fn(Int, edit Attendee)) {
  with Busy = Countdown { left: people.size } {
    tasks.each(edit people, (i, person) => {
      act(i, edit person)
      Busy.finish()
      while person.is_in and Busy.is_anyone() and tasks.sleep(200ms) is :woke { person.catch_up() }
    })
  }
}

// Returns how many changes were confirmed.
pub fn hold_meeting(size: Int, run: fn(edit List<Attendee>)) -> Int {
  first_revision = newcomer().revision
  var people = List.filled_by(size, _ => Attendee())
  run(edit people)

  people.retain(person => person.is_in)
  for edit person in people { person.catch_up() }
  screens = people.map(person => person.screen)
  confirmed = people.sum(person => person.confirmed)
  people.clear()
  _ = tasks.sleep(200ms)

  late = newcomer()
  ensure(late.revision == first_revision + confirmed, "just the confirmed changes were saved")
  ensure(screens.all(screen => screen == late.screen), "everyone keeps their view")
  confirmed
}
