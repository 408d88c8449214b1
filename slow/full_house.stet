// With memory full, nearly every client that the server takes stalls on the largest board.
import tasks
import /test/helpers/attendee { Attendee, slowest_pause }
import /test/helpers/boards { add_largest_and_small_boards, fill_memory }
import /test/helpers/server { converse, ensure, start_empty_server, stop_server }
import /test/helpers/slow_viewers { ensure_recovery, ensure_view }

const client_count = 500
const views_to_read = 10

// This person's system takes megabytes at a time, so the server sees long gaps in their reading.
fn read_steadily(edit person: Attendee) {
  person.pause = slowest_pause
  for _ in 0..views_to_read { ensure_view(person.read_reply()) }
  person.catch_up()
}

fn stall_everyone() {
  var crowd = List.filled_by(client_count, _ => Attendee.with_buffer(4_096))
  for edit client in crowd { client.send(List.filled(1_000, "WATCH t").join("\n")) }

  _ = tasks.sleep(5s)
  ensure_view(converse(["WATCH t"]).last() else "")
  _ = tasks.sleep(10s)
  [moved] = converse(["MOVE t 50 todo"]) else panic("a request gets one reply")
  ensure(moved.starts_with("OK card=50 "), "changes work again within 15 seconds: {moved}")
  crowd.clear()
}

fn main() {
  server = start_empty_server("256M")
  add_largest_and_small_boards()
  fill_memory(cards_each: 40)
  var steady = Attendee.with_buffer(4 << 20)
  steady.send(List.filled(views_to_read, "WATCH t").join("\n"))
  _ = tasks.all(() => read_steadily(edit steady), () => stall_everyone())
  ensure_recovery()
  stop_server(server)
}
