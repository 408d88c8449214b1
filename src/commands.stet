// Carries out the commands that change a board. Nothing here waits. Each edits a draft of the
// State, which is discarded if the command is refused.
import ./board { Board }
import ./protocol { Command }
import ./refusal { Refusal }
import ./replies { RefusedMove }
import ./state { State }
import ./words { Name }

// Returns the reply.
pub fn run(edit state: State, name: Name, command: Command) -> Text {
  match command {
    :create(columns) => {
      state.add_board(name, Board(columns))
      replies.ok(0)
    }
    :add(column, labels, title) => {
      edit board = state.board_to_edit(name)
      id = board.add(column, title, labels)
      replies.placed(board.locate(id))
    }
    :move(id, column, gap) => {
      edit board = state.board_to_edit(name)
      board.move(id, column, gap) catch reason {
        fail RefusedMove { reason, location: board.locate(id) }
      }

      replies.placed(board.locate(id))
    }
    :set_limit(column, limit) => update(edit state, name, board => board.set_limit(column, limit))
    :remove(id) => update(edit state, name, board => board.remove(id))
    :set_title(id, title) => update(edit state, name, board => board.set_title(id, title))
    :label(id, label) => update(edit state, name, board => board.label(id, label))
    :unlabel(id, label) => update(edit state, name, board => board.unlabel(id, label))
    :block(id, blocker) => update(edit state, name, board => board.block(id, blocker))
    :unblock(id, blocker) => update(edit state, name, board => board.unblock(id, blocker))
  }
}

fn update(edit state: State, name: Name, make_edit: fn(edit Board) fails Refusal) -> Text {
  edit board = state.board_to_edit(name)
  make_edit(edit board)
  replies.ok(board.revision)
}
