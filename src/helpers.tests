// Runs requests as talk.stet does, but with no connection and no disk.
import ./commands
import ./protocol
import ./refusal { Refusal }
import ./replies
import ./state { State }

// Returns the reply. A refused request's draft is discarded.
pub fn send(edit state: State, line: Str) -> Text {
  var draft = copy state
  reply = respond(edit draft, line) catch e {
    return match e {
      Refusal(reason) => replies.refused(reason)
      replies.RefusedMove(move) => replies.refused_move(move)
    }
  }

  state = draft
  reply
}

fn respond(edit state: State, line: Str) -> Text {
  :change(board, command) = protocol.parse(line) else panic("only a connection can watch")
  commands.run(edit state, board, command)
}

pub fn state_after(lines: [Str]) -> State {
  var state = State.new()
  for line in lines { expect send(edit state, line).starts_with("OK") }
  state
}

// Draws board t's card numbers, as in "2 1 | | 3".
pub fn layout(state: State) -> Text {
  board = state.board("t")
  var words = List<Text>()
  for column in 0..board.columns.size {
    if column > 0 { words.push("|") }
    for card in board.cards {
      if card.column == column { words.push("{Int(card.id)}") }
    }
  }

  words.join(" ")
}

// Its layout is "1 2 | 3 4 | 5", at revision 5. Cards 1 and 3 are bugs.
pub const team_board: List<Str> = [
  "CREATE t todo doing:3 done",
  "ADD t todo bug a",
  "ADD t todo - b",
  "ADD t doing bug c",
  "ADD t doing - d",
  "ADD t done - e",
]

// Its layout is "1 2 3 | 4 5 | 6 | 7", at revision 7, and both middle columns are full. Cards 1, 3,
// 5 and 6 are bugs.
pub const busy_board: List<Str> = [
  "CREATE t todo doing:2 review:1 done",
  "ADD t todo bug a",
  "ADD t todo - b",
  "ADD t todo bug c",
  "ADD t doing - d",
  "ADD t doing bug e",
  "ADD t review bug f",
  "ADD t done - g",
]
