// Saves a change, and returns its reply only once it's safely on disk. The change waits its turn,
// then runs in a task of its own, and there it's committed to the store.
import error
import tasks
import server/listener
import server/rules
import server/slots
import ./commands
import ./disk
import ./memory
import ./protocol { Command }
import ./refusal { Refusal }
import ./replies
import ./state { database }
import ./words { Name }

pub fn save(board: Name, command: Command) -> Text {
  save_in_turn(board, command) catch e {
    match e {
      Refusal(reason) => replies.refused(reason)
      replies.LocatedRefusal(refusal) => replies.refused_at(refusal)
      listener.EndReason(reason) => fail reason
    }
  }
}

// Only as many changes are saved together as there's memory for, and the others wait.
fn save_in_turn(board: Name, command: Command) -> Text {
  size = memory.save_size(database.state().card_count(board))
  slots.run_when_free_by_size("saves", size, memory.room_for_saves(), forever, () => {
    disk.run_with_room(size, () => save_isolated(board, command)) else unsaved(board, command)
  }) else unsaved(board, command)
}

// If memory runs out all the same, that stops the save and not its connection.
fn save_isolated(board: Name, command: Command) -> Text {
  tasks.isolated(() => commit(board, command)) catch tasks.StopReport(stop) {
    if stop.reason is :panic | :cpu { fail listener.EndReason.stopped(stop.reason) }
    if stop.had_side_effect { replies.unsure() } else { unsaved(board, command) }
  }
}

fn commit(board: Name, command: Command) -> Text {
  if not memory.has_room_for_change()
      or (command.may_add_data() and not memory.has_room_for_data()) {
    Log.line("can't save a change: memory is full")
    return unsaved(board, command)
  }

  database.change(rules.no_caller(), (state, _) => {
    commands.run(edit state, board, command)
  }) catch error.Error(failure) {
    Log.line("can't save a change: {failure}")
    if failure.had_no_effect() { unsaved(board, command) } else { replies.unsure() }
  }
}

fn unsaved(board: Name, command: Command) -> Text {
  commands.refuse_unsaved(database.state(), board, command)
}
