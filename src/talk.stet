// Handles one connection. Its client is a viewer from their first WATCH on, and from then on all
// that they're sent goes through their Viewer.
import net
import server/listener
import ./memory
import ./protocol
import ./refusal { Refusal }
import ./replies
import ./saving
import ./viewer { Viewer }
import ./words { Name }

const max_line_size = 4_096

pub const options: listener.Options = listener.Options {
  idle_timeout: 10m,
  request_read_timeout: 30s,
  shutdown_timeout: 4s,
  files_per_connection: 0,
  memory_per_connection: 256 << 10,  // A view of the largest board, and an update to it.
}

pub fn handle_connection(edit connection: listener.Connection) {
  var viewer = serve_until_watch(edit connection) else return
  serve_viewer(edit connection, edit viewer)
}

// Returns none if the connection should be closed.
fn serve_until_watch(edit connection: listener.Connection) -> Viewer? {
  loop {
    connection.mark_idle()  // A shutdown doesn't wait for a connection that is between requests.
    line = connection.read_line(max_line_size)
    reply = match protocol.parse(line) {
      :watch(board, label) => return admit_viewer(edit connection, board, label)
      :change(board, command) => saving.save(board, command)
    } catch Refusal(reason) {
      if closes_connection(reason) {
        send_reply(edit connection, replies.refused(reason))
        return none
      }

      replies.refused(reason)
    }

    send_reply(edit connection, reply)
  }
}

// Answers a connection's first WATCH.
fn admit_viewer(edit connection: listener.Connection, board: Name, label: Name?) -> Viewer {
  if not memory.has_room_for_viewer() { fail listener.EndReason.full }
  var viewer = Viewer(board, label)
  revision = viewer.send_update(edit connection)
  connection.idle_timeout = forever  // A viewer may only listen. TCP keepalive drops a dead one.
  viewer.send_reply(edit connection, replies.ok(revision))
  viewer
}

fn serve_viewer(edit connection: listener.Connection, edit viewer: Viewer) {
  loop {
    line = viewer.read_line(edit connection, max_line_size)
    reply = match protocol.parse(line) {
      :watch(board, label) => {
        viewer.switch_to(board, label)
        replies.ok(viewer.send_update(edit connection))
      }
      :change(board, command) => viewer.wait_for_save(() => saving.save(board, command))
    } catch Refusal(reason) {
      if closes_connection(reason) {
        return viewer.send(edit connection, "{replies.refused(reason)}\n")
      }

      replies.refused(reason)
    }

    viewer.send_reply(edit connection, reply)
  }
}

// The client may be speaking another protocol, so its later lines mustn't run as commands.
fn closes_connection(reason: Refusal) -> Bool { reason is :unknown }

// Nothing is held back, so a client that doesn't read has no backlog in the server's memory, and a
// reply doesn't wait for the next request's save.
fn send_reply(edit connection: listener.Connection, reply: Str) {
  connection.send("{reply}\n")
  connection.flush()
}

pub fn send_goodbye(socket: net.Conn, reason: listener.EndReason) {
  if replies.goodbye(reason) is some(line) { _ = Net.write(socket, "{line}\n") }
}
