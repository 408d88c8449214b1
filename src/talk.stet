// Handles one connection.
import net
import server/listener
import ./memory
import ./protocol
import ./refusal { Refusal }
import ./replies
import ./saving
import ./viewer { Viewer }

const max_line_size = 4_096

pub const options: listener.Options = listener.Options {
  idle_timeout: 10m,
  request_read_timeout: 30s,
  shutdown_timeout: 4s,
  files_per_connection: 0,
  memory_per_connection: 256 << 10,  // A view of the largest board, and an update to it.
}

pub fn handle_connection(edit connection: listener.Connection) {
  var watching: Viewer? = none
  loop {
    line = read_request(edit connection, edit watching)
    reply = respond(edit connection, edit watching, line) catch e {
      match e {
        // The client may be speaking another protocol, so its later lines mustn't run as commands.
        Refusal(:unknown) =>
          return send(edit connection, edit watching, "{replies.refused(:unknown)}\n")
        Refusal(reason) => replies.refused(reason)
        listener.EndReason(reason) => fail reason
      }
    }

    // The view goes first, so that it's never older than the reply.
    if edit watching is some(current) { current.catch_up(edit connection) }
    send(edit connection, edit watching, "{reply}\n")
  }
}

// Nothing is held back, so a client that doesn't read has no backlog in the server's memory, and a
// reply doesn't wait for the next request's save.
fn send(edit connection: listener.Connection, edit watching: Viewer?, text: Str) {
  if edit watching is some(current) { return current.send(edit connection, text) }

  connection.send(text)
  connection.flush()
}

fn read_request(edit connection: listener.Connection, edit watching: Viewer?) -> List<u8> {
  if edit watching is some(current) { return current.read_line(edit connection, max_line_size) }

  connection.mark_idle()  // A shutdown doesn't wait for a connection that is between requests.
  connection.read_line(max_line_size)
}

fn respond(edit connection: listener.Connection, edit watching: Viewer?, line: [u8]) -> Text {
  match protocol.parse(line) {
    :watch(board, label) => {
      if watching is none and not memory.has_room_for_viewer() { fail listener.EndReason.full }
      revision = viewer.start(edit connection, edit watching, board, label)

      // A viewer may only listen. TCP keepalive drops a dead one.
      connection.idle_timeout = forever
      replies.ok(revision)
    }
    :change(board, command) => {
      if edit watching is some(current) {
        return current.wait_for_save(() => saving.save(board, command))
      }

      saving.save(board, command)
    }
  }
}

pub fn send_goodbye(socket: net.Conn, reason: listener.EndReason) {
  if replies.goodbye(reason) is some(line) { _ = Net.write(socket, "{line}\n") }
}
