// Handles one connection. A change gets its reply only once it's safely on disk.
import error
import net
import tasks
import server/listener
import server/rules
import server/slots
import ./commands
import ./disk
import ./memory
import ./protocol { Command }
import ./refusal { Refusal }
import ./replies
import ./state { database }
import ./viewer { Viewer }
import ./words { Name }

const max_line_size = 4_096

pub const options: listener.Options = listener.Options {
  idle_timeout: 10m,
  request_read_timeout: 30s,
  shutdown_timeout: 4s,
  files_per_connection: 0,
  memory_per_connection: 256 << 10,  // A view of the largest board, and an update to it.
}

pub fn handle_connection(edit connection: listener.Connection) {
  var watching: Viewer? = none
  loop {
    line = read_request(edit connection, edit watching)
    reply = respond(edit connection, edit watching, line) catch e {
      match e {
        // The client may be speaking another protocol, so its later lines mustn't run as commands.
        Refusal(:unknown) => return send(edit connection, edit watching, "ERR unknown\n")
        Refusal(reason) => replies.refused(reason)
        replies.RefusedMove(move) => replies.refused_move(move)
        listener.EndReason(reason) => fail reason
      }
    }

    // The view goes first, so that it's never older than the reply.
    if edit watching is some(current) { current.catch_up(edit connection) }
    send(edit connection, edit watching, "{reply}\n")
  }
}

// Nothing is held back, so a client that doesn't read has no backlog in the server's memory, and a
// reply doesn't wait for the next request's save.
fn send(edit connection: listener.Connection, edit watching: Viewer?, text: Str) {
  if edit watching is some(current) { return current.send(edit connection, text) }

  connection.send(text)
  connection.flush()
}

fn read_request(edit connection: listener.Connection, edit watching: Viewer?) -> List<u8> {
  if edit watching is some(current) { return current.read_line(edit connection, max_line_size) }

  connection.mark_idle()  // A shutdown doesn't wait for a connection that is between requests.
  connection.read_line(max_line_size)
}

fn respond(edit connection: listener.Connection, edit watching: Viewer?, line: [u8]) -> Text {
  match protocol.parse(line) {
    :watch(board, label) => {
      if watching is none and not memory.has_room_for_viewer() { fail listener.EndReason.full }
      revision = viewer.start(edit connection, edit watching, board, label)

      // A viewer may only listen. TCP keepalive drops a dead one.
      connection.idle_timeout = forever
      replies.ok(revision)
    }
    :change(board, command) => {
      if edit watching is some(current) {
        return current.sit_out(() => save_in_turn(board, command))
      }

      save_in_turn(board, command)
    }
  }
}

// Only as many changes are saved together as there's memory for, and the others wait.
fn save_in_turn(board: Name, command: Command) -> Text {
  size = memory.save_size(database.state().card_count(board))
  slots.run_when_free_by_size("saves", size, memory.room_for_saves(), forever, () => {
    disk.run_with_room(size, () => save_isolated(board, command))
      else commands.refuse_unsaved(database.state(), board, command)
  }) else commands.refuse_unsaved(database.state(), board, command)
}

// If memory runs out all the same, that stops the save and not its connection.
fn save_isolated(board: Name, command: Command) -> Text {
  tasks.isolated(() => save_change(board, command)) catch tasks.StopReport(stop) {
    if stop.reason is :panic | :cpu { fail listener.EndReason.stopped(stop.reason) }
    if stop.had_side_effect { return "ERR unsure" }
    commands.refuse_unsaved(database.state(), board, command)
  }
}

fn save_change(board: Name, command: Command) -> Text {
  if not memory.has_room_for_change()
      or (command.may_add_data() and not memory.has_room_for_data()) {
    Log.line("can't save a change: memory is full")
    return commands.refuse_unsaved(database.state(), board, command)
  }

  database.change(rules.no_caller(), (state, _) => {
    commands.run(edit state, board, command)
  }) catch error.Error(failure) {
    Log.line("can't save a change: {failure}")
    if not failure.had_no_effect() { return "ERR unsure" }
    commands.refuse_unsaved(database.state(), board, command)
  }
}

pub fn send_goodbye(socket: net.Conn, reason: listener.EndReason) {
  match reason {
    :full => _ = Net.write(socket, "BYE busy\n")
    :draining => _ = Net.write(socket, "BYE stopping\n")
    :idle => _ = Net.write(socket, "BYE idle\n")
    :too_long => _ = Net.write(socket, "BYE too_long\n")
    :stopped(_) | :closed | :aborted => {}
  }
}
