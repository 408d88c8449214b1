// With memory to spare, someone may pause for longer than a shortage would allow.
import ./helpers/attendee { Attendee }
import ./helpers/boards { add_largest_board }
import ./helpers/server { ensure, start_empty_server, stop_server }

fn main() {
  server = start_empty_server("256M")
  add_largest_board()
  var person = Attendee()
  person.watch(pause_before_reading: 20s)
  ensure(
    person.is_in and person.revision == 2_000 and person.screen.size == 2_000,
    "the view is whole",
  )
  stop_server(server)
}
