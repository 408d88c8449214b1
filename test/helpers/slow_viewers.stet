// People who are slow to read the largest board, or never do, while its cards move.
import tasks
import ./attendee { Attendee, slowest_pause }
import ./boards { add_largest_and_small_boards, fill_memory }
import ./meetings { crowd_size }
import ./server { converse, ensure, start_empty_server, stop_server }

// These people are let in with an empty view, so nothing can turn them away from a larger one.
fn watch_bugs(size: Size) -> List<Attendee> {
  var people = List.filled_by(size, _ => Attendee())
  for edit person in people {
    ensure(person.ask("WATCH t bug").starts_with("OK "), "everyone is let in")
  }

  people
}

pub fn ensure_view(reply: Str) {
  ensure(reply.starts_with("OK "), "a view ends with OK: {reply}")
}

// Call it once the slow viewers have left.
pub fn ensure_recovery() {
  _ = tasks.sleep(5s)
  [moved, removed] =
    converse(["MOVE t 1 todo", "REMOVE t 2000"]) else panic("two requests get two replies")
  ensure(moved.starts_with("OK card=1 column=todo position=1999 "), "a move works again: {moved}")
  ensure(removed.starts_with("OK "), "a removal works again: {removed}")

  view = converse(["WATCH o"]) catch _ { [] }
  ensure(
    view.size == 8 and view[0] == "VIEW revision=3 lines=6" and view[7] == "OK revision=3",
    "a new viewer is let in again",
  )
}

pub fn stall_briefly(memory: Str) {
  server = start_empty_server(memory)
  add_largest_and_small_boards()
  fill_memory(cards_each: 40)
  var people = watch_bugs(25), mover = Attendee()
  for i, edit person in people {
    person.send("WATCH t")
    _ = tasks.sleep(100ms)
    mover.drag(i + 1)
  }

  tasks.limit_waits(30s, () => {
    tasks.each(edit people, (_, person) => ensure_view(person.read_reply()))
  })

  people.clear()
  ensure_recovery()
  stop_server(server)
}

pub fn read_over_slow_links(memory: Str) {
  server = start_empty_server(memory)
  add_largest_and_small_boards()
  fill_memory(cards_each: 40)
  var people = watch_bugs(crowd_size)
  _ = tasks.all(
    () => tasks.each(edit people, (i, person) => {
      _ = tasks.sleep(10s * i / crowd_size)
      person.pause = slowest_pause
      ensure_view(person.ask("WATCH t"))
    }),
    () => {
      var mover = Attendee()
      for card in 1..=100 {
        mover.drag(card)
        _ = tasks.sleep(250ms)
      }
    },
  )

  people.clear()
  ensure_recovery()
  stop_server(server)
}
