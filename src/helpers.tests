// Runs requests as talk.stet does, but with no connection and no disk.
import ./commands
import ./protocol
import ./replies
import ./state { State }

// Returns the reply. A refused request's draft is discarded.
pub fn send(edit state: State, line: Str) -> Text {
  var draft = copy state
  reply = respond(edit draft, line) catch reason { return replies.refused(reason) }
  state = draft
  reply
}

fn respond(edit state: State, line: Str) -> Text {
  :change(board, command) = protocol.parse(line)
  commands.run(edit state, board, command)
}

pub fn state_after(lines: [Str]) -> State {
  var state = State.new()
  for line in lines { expect send(edit state, line).starts_with("OK") }
  state
}
