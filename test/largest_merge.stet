// Merges the largest column into another while a crowd watches, on a built server with memory full.
import server/listener
import ./helpers/boards { add_largest_board, fill_memory }
import ./helpers/meetings { crowd_size }
import ./helpers/server { connect, converse, ensure, least_memory, start_server, stop_server }

fn read_lines(edit connection: listener.Connection, count: Size) -> List<Text> {
  List.filled_by(count, _ => connection.read_line(4_096).utf8_lossy())
}

// Nobody reads their new view until the merge is confirmed, and then they read one at a time.
fn merge_while_everyone_watches() {
  sockets = List.filled_by(crowd_size, _ => connect())
  var viewers = sockets.map(socket => listener.wrap_outgoing(socket.id(), 60s))
  for edit viewer in viewers {
    viewer.send("WATCH t\n")
    ensure(read_lines(edit viewer, 2_005).last() == "OK revision=2000", "everyone is let in")
  }

  fill_memory()
  ensure(converse(["ADDCOLUMN t qa before=done"]) == ["ERR unsaved"], "memory is full")
  ensure(converse(["REMOVECOLUMN t todo into=doing"]) == ["OK revision=2001"], "a merge fits")
  for edit viewer in viewers {
    lines = read_lines(edit viewer, 2_003)
    ensure(
      lines[..3] == ["VIEW revision=2001 lines=2002", "COLUMN doing -", "COLUMN done -"],
      "everyone gets a fresh view",
    )
    for at, line in lines[3..] {
      ensure(line.starts_with("ENTER {at + 1} doing {at} "), "the cards keep their order")
    }

    viewer.send("WATCH nowhere\n")
    ensure(read_lines(edit viewer, 1) == ["ERR no_board"], "everyone keeps their connection")
  }
}

fn main() {
  server = start_server(memory: least_memory)
  add_largest_board()
  merge_while_everyone_watches()
  stop_server(server)
}
