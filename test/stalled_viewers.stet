// Viewers of the largest board stop reading, on a built server whose memory isn't full of cards.
import tasks
import ./helpers/attendee { Attendee }
import ./helpers/boards { add_largest_and_small_boards }
import ./helpers/server { converse, ensure, least_memory, start_empty_server, stop_server }

fn main() {
  server = start_empty_server(least_memory)
  add_largest_and_small_boards()
  var stalled = List.filled_by(11, _ => Attendee()), mover = Attendee()
  for i, edit person in stalled {
    person.send("WATCH t")
    _ = tasks.sleep(150ms)
    mover.drag(i + 1)
  }

  _ = tasks.sleep(15s - 150ms)
  [moved, added] =
    converse(["MOVE t 50 todo", "ADD o todo - a"]) else panic("two requests get two replies")
  ensure(moved.starts_with("OK card=50 column=todo position=1999 "), "a move works: {moved}")
  ensure(added == "OK card=4 column=todo position=3 revision=4", "so does an ADD: {added}")
  stalled.clear()
  stop_server(server)
}
