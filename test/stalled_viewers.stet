// Viewers of the largest board stop reading, on a built server whose memory isn't full of cards.
import settings
import tasks
import ./attendee { Attendee, least_memory }
import ./harness { converse, ensure, start_empty_server, stop_server }
import ./slow_viewers { add_boards_t_and_o }

fn main() {
  port = settings.port("PORT") else panic("PORT isn't set")
  server = start_empty_server(port, least_memory)
  add_boards_t_and_o(port)
  var stalled = List.filled_by(11, _ => Attendee(port)), mover = Attendee(port)
  for i, edit person in stalled {
    person.send("WATCH t")
    _ = tasks.sleep(150ms)
    mover.drag(i + 1)
  }

  _ = tasks.sleep(15s - 150ms)
  [moved, added] =
    converse(port, ["MOVE t 50 todo", "ADD o todo - a"]) else panic("two requests get two replies")
  ensure(moved.starts_with("OK card=50 column=todo position=1999 "), "a move works: {moved}")
  ensure(added == "OK card=4 column=todo position=3 revision=4", "so does an ADD: {added}")
  stalled.clear()
  stop_server(server)
}
