// The stored data.
import server/saved_state
import server/store
import ./blockers
import ./board { Board, Location }
import ./card { CardId }
import ./refusal { Refusal }
import ./view { View }
import ./words { Name }

const max_boards = 10_000

// A board is one row, so that its claims cover all of its cards together.
pub type State { boards: store.Table<Name, Board> = store.Table(max_rows: max_boards) }

pub State is store.Tables

pub const database = saved_state.Database<State>.new()

pub State is saved_state.Stored {
  // This runs after every change, and nothing is saved if the rule is broken. It's also proved of
  // every change that the server can make.
  fn rules(before: State, after: State, edit tx: saved_state.Tx) {
    // Viewers only look at a board again when its revision changes, and `seen` counts on it too.
    is_counted = after.boards.all_changes(before.boards, (_, was, now) => match (was, now) {
      (none, some(created)) => created.revision == 0
      (_, none) => false
      (some(earlier), some(later)) => later.revision - 1 == earlier.revision
    })

    kept = tx.keeps_rule(
      "a board is never removed, and each change adds one to its revision",
      is_counted,
    )
    proved require kept

    // **Cycles.** This is only proved, and never runs.
    if not tx.skips_proof {
      proved require if before.has_no_cycle() { after.has_no_cycle() }
    }
  }
}

spec fn State.has_no_cycle(self) -> Bool {
  every name: Name {
    if @row(name) is some(board) { blockers.have_no_cycle(board.cards) }
  }
}

pub proof fn new_state_has_no_cycle() { claim State.new().has_no_cycle() }

pub fn State.new() -> State { State {} }

// The board with this name, for claims.
pub spec fn State.row(self, name: Name) -> Board? { @boards.row(name) }

pub spec fn State.board_count(self) -> Int { @boards.size() }

pub fn State.board(self, name: Name) -> Board { @boards.get(name) else fail Refusal.no_board }

pub fn State.revision(self, name: Name) -> Int? {
  claim result == @row(name)?.revision

  @boards.read(name, board => board.revision)
}

pub fn State.card_count(self, name: Name) -> Size {
  @boards.read(name, board => board.cards.size) else 0
}

// It doesn't copy the board, so it works when memory has run out.
pub fn State.locate(self, name: Name, id: CardId) -> Location {
  @boards.read(name, board => board.locate(id)) else fail Refusal.no_board
}

pub fn State.view(self, name: Name, label: Name?) -> View {
  claim if @row(name) is some(board) {
    succeeds and result == View.of_board(board, label)
  } else {
    fails
  }

  @boards.read(name, board => View.of_board(board, label)) else fail Refusal.no_board
}

pub fn State.replace_board(edit self, name: Name, take board: Board) { @boards.put(name, board) }

pub fn State.add_board(edit self, name: Name, take board: Board) {
  if @boards.has(name) { fail Refusal.exists }
  if @boards.size() >= max_boards { fail Refusal.quota }
  @boards.insert(name, board)
}
