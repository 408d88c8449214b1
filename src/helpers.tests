// Runs requests as the server does, but with no connection and no disk.
import ./commands
import ./protocol
import ./refusal { Refusal }
import ./replies
import ./state { State }

// Returns the reply. A refused request's draft is discarded.
pub fn send(edit state: State, line: Str) -> Text {
  var draft = copy state
  reply = respond(edit draft, line) catch e {
    return match e {
      Refusal(reason) => replies.refused(reason)
      replies.LocatedRefusal(refusal) => replies.refused_at(refusal)
    }
  }

  state = draft
  reply
}

fn respond(edit state: State, line: Str) -> Text {
  :change(board, command) = protocol.parse(line) else panic("only a connection can watch")
  commands.run(edit state, board, command)
}

pub fn expect_accepted(edit state: State, lines: [Str]) {
  for line in lines { expect send(edit state, line).starts_with("OK") }
}

pub fn state_after(lines: [Str]) -> State {
  var state = State.new()
  expect_accepted(edit state, lines)
  state
}

// It's "todo 1 2 | doing:3 3 4 | done 5", at revision 5. Cards 1 and 3 are bugs.
pub const team_board: List<Str> = [
  "CREATE t todo doing:3 done",
  "ADD t todo bug a",
  "ADD t todo - b",
  "ADD t doing bug c",
  "ADD t doing - d",
  "ADD t done - e",
]

// It's "todo 1 2 3 | doing:2 4 5 | review:1 6 | done 7", at revision 7, so both middle columns are
// full. Cards 1, 3, 5 and 6 are bugs.
pub const busy_board: List<Str> = [
  "CREATE t todo doing:2 review:1 done",
  "ADD t todo bug a",
  "ADD t todo - b",
  "ADD t todo bug c",
  "ADD t doing - d",
  "ADD t doing bug e",
  "ADD t review bug f",
  "ADD t done - g",
]

// It's "todo 1 2 3 | doing:1 | done", at revision 3. Cards 1 and 3 are bugs, and 2 and 3 are ui.
pub const bug_board: List<Str> = [
  "CREATE t todo doing:1 done",
  "ADD t todo bug Fix login",
  "ADD t todo ui Pick colors",
  "ADD t todo ui,bug Fix menu",
]
