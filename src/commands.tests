import ./board { Column }
import ./helpers { send, state_after }
import ./refusal { Refusal }

test "a new card goes to the bottom of its column, if there's room" {
  var state = state_after(["CREATE t todo doing:1 done"])
  expect send(edit state, "ADD t todo - Plan") == "OK card=1 column=todo position=0 revision=1"
  expect send(edit state, "ADD t doing ui Draw") == "OK card=2 column=doing position=0 revision=2"
  expect send(edit state, "ADD t doing - Paint") == "ERR full"
  expect send(edit state, "ADD t todo a,b Café ☕") == "OK card=3 column=todo position=1 revision=3"
}

test "a card that can't be added is told why" {
  var state = state_after(["CREATE t todo done"])
  for (line, reason) in [
    ("ADD", "bad"),
    ("ADD t todo -", "bad"),
    ("ADD t todo -  ", "bad"),
    ("ADD t todo a,,b Plan", "bad"),
    ("ADD t todo - Plan\rOK", "bad"),
    ("ADD t todo - {"x".repeat(257)}", "bad"),
    ("ADD t todo a,b,c,d,e,f,g,h,i Plan", "quota"),
    ("ADD t later - Plan", "no_column"),
    ("ADD u todo - Plan", "no_board"),
  ] {
    expect send(edit state, line) == "ERR {reason}"
  }
}

test "a board holds 2,000 cards" {
  var board = Board([Column { name: "todo", limit: none }, Column { name: "done", limit: none }])
  for _ in 0..2_000 { _ = board.add("todo", "Plan", []) }
  expect board.add("done", "Plan", []) fails Refusal.quota
}
