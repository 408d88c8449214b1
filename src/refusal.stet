// Why a request was refused. The client gets "ERR" and the case's name.
pub type Refusal =
  | unknown    // There's no such command.
  | bad        // An argument is missing, extra or malformed.
  | exists     // A board, or a column of this board, already has that name.
  | no_board   // There's no such board.
  | no_column  // The board has no such column.
  | no_card    // The board has no such card.
  | stale      // The card was moved, or the column named, after the revision that the caller saw.
  | full       // The column would be over its limit.
  | blocked    // A finished card would have an unfinished blocker.
  | needed     // The card can't be reopened, because it blocks a finished one.
  | cycle      // The card would block itself, so it could never be finished.
  | last       // The column for finished cards has to stay last.
  | not_empty  // The column has cards, and there's nowhere for them to go.
  | quota      // The server or the board has no room for more, or would be left with one column.
  | unsaved    // The change couldn't be saved.
