// The stored data.
import server/saved_state
import server/store
import ./board { Board }
import ./refusal { Refusal }
import ./words { Name }

const max_boards = 10_000

// A board is one row, so that its claims cover all of its cards together.
pub type State { boards: store.Table<Name, Board> = store.Table(max_rows: max_boards) }

pub State is store.Tables

pub const database = saved_state.Database<State>.new()

pub State is saved_state.Stored {
  fn rules(_before: State, _after: State, edit _tx: saved_state.Tx) {}
}

pub fn State.new() -> State { State {} }

pub fn State.board(self, name: Name) -> Board { @boards.get(name) else fail Refusal.no_board }

pub fn State.board_to_edit(edit self, name: Name) -> edit Board fails Refusal {
  edit board = @boards.get_to_edit(name) else fail Refusal.no_board
  board
}

pub fn State.add_board(edit self, name: Name, take board: Board) {
  if @boards.has(name) { fail Refusal.exists }
  if @boards.size() >= max_boards { fail Refusal.quota }
  @boards.insert(name, board)
}
