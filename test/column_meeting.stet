// Changes the columns of the largest board during a meeting, on a built server whose memory is
// full.
import exec
import net
import settings
import tasks
import server/listener
import ./attendee { add_largest_board, crowd_size, hold_meeting, least_memory }
import ./harness { converse, ensure, fill_memory, start_server }

fn read_lines(edit connection: listener.Connection, count: Size) -> List<Text> {
  List.filled_by(count, _ => connection.read_line(4_096).utf8_lossy())
}

// Nobody reads their new view until the merge is confirmed, and then they read one at a time.
fn merge_while_everyone_watches(port: net.Port) {
  sockets = List.filled_by(crowd_size, _ => net.connect("127.0.0.1", port))
  var viewers = sockets.map(socket => listener.wrap_outgoing(socket.id(), 60s))
  for edit viewer in viewers {
    viewer.send("WATCH t\n")
    ensure(read_lines(edit viewer, 2_005).last() == "OK revision=2000", "everyone is let in")
  }

  fill_memory(port)
  ensure(converse(port, ["ADDCOLUMN t qa before=done"]) == ["ERR unsaved"], "memory is full")
  ensure(converse(port, ["REMOVECOLUMN t todo into=doing"]) == ["OK revision=2001"], "a merge fits")
  for edit viewer in viewers {
    lines = read_lines(edit viewer, 2_003)
    ensure(
      lines[..3] == ["VIEW revision=2001 lines=2002", "COLUMN doing -", "COLUMN done -"],
      "everyone gets a fresh view",
    )
    for at, line in lines[3..] {
      ensure(line.starts_with("ENTER {at + 1} doing {at} "), "the cards keep their order")
    }

    viewer.send("WATCH nowhere\n")
    ensure(read_lines(edit viewer, 1) == ["ERR no_board"], "everyone keeps their connection")
  }
}

// Each of these changes renumbers the column of every card.
fn reorder_while_everyone_drags(port: net.Port) {
  reorders = ["MOVECOLUMN t doing before=todo", "MOVECOLUMN t todo before=doing"]
  confirmed = hold_meeting(port, crowd_size, people => {
    for edit person in people { person.watch() }
    tasks.each(edit people, (i, person) => {
      if i % 11 == 0 { person.change_columns(reorders[i % 2]) } else { person.drag(i) }
    })
  })

  ensure(confirmed > 0, "changes work when memory is full")
}

fn main() {
  port = settings.port("PORT") else panic("PORT isn't set")
  first = start_server(port, memory: least_memory)
  add_largest_board(port)
  merge_while_everyone_watches(port)
  ensure(exec.stop(first, :term, 10s) is :exited(0), "the server stops cleanly")

  roomy = start_server(port)
  replies = converse(port, ["RENAMECOLUMN t doing todo", "ADDCOLUMN t doing before=done"])
  ensure(replies == ["OK revision=2002", "OK revision=2003"], "the columns can be put back")
  ensure(exec.stop(roomy, :term, 10s) is :exited(0), "the server stops cleanly")

  last = start_server(port, memory: least_memory)
  fill_memory(port)
  reorder_while_everyone_drags(port)
  ensure(exec.stop(last, :term, 10s) is :exited(0), "the server stops cleanly")
}
