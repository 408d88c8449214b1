// Clients ask for view after view and read none, on a built server whose memory is full.
import tasks
import ./helpers/attendee { Attendee }
import ./helpers/boards { add_board, add_largest_and_small_boards, fill_memory }
import ./helpers/server { ensure, least_memory, start_empty_server, stop_server }

fn watch_o(take person: Attendee) -> Attendee {
  ensure(person.ask("WATCH o").starts_with("OK "), "everyone is let in")
  person
}

fn ensure_answered(reply: Str) {
  ensure(
    reply.starts_with("OK card=") or reply.starts_with("ERR unsaved card="),
    "someone who keeps reading is told where their card is: {reply}",
  )
}

fn main() {
  server = start_empty_server(least_memory)
  add_largest_and_small_boards()
  add_board("u", 150)
  fill_memory()

  var team = List.filled_by(3, _ => watch_o(Attendee())), mover = Attendee()
  var deaf = List.filled_by(56, _ => watch_o(Attendee.with_buffer(4_096)))
  for i, edit client in deaf {
    board = if i < 6 { "t" } else { "u" }
    client.send(List.filled(100, "WATCH {board}").join("\n"))
    _ = tasks.sleep(150ms)
    ensure_answered(mover.ask("MOVE {board} {i + 1} todo"))
    ensure_answered(team[i % 3].ask("MOVE o 1 todo"))
  }

  mover.catch_up()
  for edit person in team { person.catch_up() }
  deaf.clear()
  stop_server(server)
}
