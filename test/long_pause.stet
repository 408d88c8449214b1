// With memory to spare, someone may pause for longer than a shortage would allow.
import settings
import ./attendee { Attendee, add_largest_board }
import ./harness { ensure, start_empty_server, stop_server }

fn main() {
  port = settings.port("PORT") else panic("PORT isn't set")
  server = start_empty_server(port, "256M")
  add_largest_board(port)
  var person = Attendee(port)
  person.watch(pause_before_reading: 20s)
  ensure(
    person.is_in and person.revision == 2_000 and person.screen.size == 2_000,
    "the view is whole",
  )
  stop_server(server)
}
