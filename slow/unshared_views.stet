// Removing a card that blocks all the others changes every card, so slow viewers can't share theirs
// with the newest version. They fill the memory, which has to come back once they've caught up.
import tasks
import /test/helpers/attendee { Attendee }
import /test/helpers/boards { add_board, add_largest_and_small_boards, fill_memory }
import /test/helpers/server { converse, ensure, ensure_accepted, start_empty_server, stop_server }
import /test/helpers/slow_viewers { ensure_recovery, ensure_view }

const card_count = 1_100
const blocker_count = 32

fn add_blocked_board() {
  add_board("u", card_count)
  for blocker in 1..=blocker_count {
    blocks = List.filled_by(card_count - blocker_count, i => "BLOCK u {card_count - i} {blocker}")
    ensure_accepted(blocks, "the blockers fit")
  }
}

fn main() {
  server = start_empty_server("128M")
  add_largest_and_small_boards()
  add_blocked_board()
  fill_memory()

  var people = List.filled_by(blocker_count, _ => Attendee.with_buffer(4_096)), refusals = 0
  for i, edit person in people {
    person.send("WATCH u")
    _ = tasks.sleep(50ms)
    [reply] = converse(["REMOVE u {i + 1}"]) else panic("a request gets one reply")
    ensure(reply.starts_with("OK ") or reply == "ERR unsaved", "a removal gets its reply: {reply}")
    if reply == "ERR unsaved" { refusals += 1 }
  }

  ensure(refusals > 0, "the crowd fills the memory")
  tasks.each(edit people, (_, person) => ensure_view(person.read_reply()))
  people.clear()
  ensure_recovery()
  stop_server(server)
}
