import ./helpers { send, state_after }

// Returns whether the store's rule allows this edit.
fn is_allowed(make_edit: fn(edit State) fails Refusal) -> Bool {
  before = state_after(["CREATE t todo done", "ADD t todo - A"])
  var after = copy before, tx = saved_state.fake_tx("", Moment.epoch())
  make_edit(edit after)
  saved_state.run_rules(before, after, edit tx)
  tx.broken_rule is none
}

test "a board can't change without its viewers noticing" {
  expect is_allowed(state => { _ = send(edit state, "LIMIT t todo 1") })
  expect not is_allowed(state => state.boards.remove("t"))

  other = state_after(["CREATE t todo done", "ADD t todo - B"]).board("t")
  expect not is_allowed(state => state.boards.put("t", other))
}

test "a board's revision starts at 0, and skips no number" {
  expect is_allowed(state => { _ = send(edit state, "CREATE u todo done") })
  expect not is_allowed(state => state.boards.put("u", state.board("t")))
  expect not is_allowed(state => {
    for title in ["B", "C"] { _ = send(edit state, "TITLE t 1 {title}") }
  })
}

test "the server holds 10,000 boards" {
  var state = state_after(["CREATE t todo done"])
  board = state.board("t")
  for number in 1..10_000 { state.add_board("{number}", board) }
  expect state.add_board("u", board) fails Refusal.quota
}
