// Tries every kind of request on a built server whose memory is full, before and after a restart.
import ./helpers/boards { add_largest_board, fill_memory, max_cards }
import ./helpers/server { converse, count, ensure, ensure_accepted, start_server, stop_server }

// Each round of `work_with_full_memory` uses up one of these cards, and a column of its own.
const spare_cards = [110, 111]

fn set_up_boards() {
  add_largest_board()
  blocks = List.filled_by(32, i => "BLOCK t 100 {101 + i}")
  columns = spare_cards.map(card => "ADDCOLUMN t spare-{card} before=todo")
  ensure_accepted(blocks + columns + ["MOVE t {max_cards} done"], "the largest board is set up")
}

// Tries each kind of request that adds nothing, on this card of the largest board.
fn work_with_full_memory(card: Int) {
  for request in [
    "WATCH t",
    "MOVE t {card} todo",
    "SWAP t {card} {max_cards}",
    "LIMIT t doing {card}",
    "UNLABEL t {card} {"0".repeat(32)}",
    "UNBLOCK t 100 {card}",
    "REMOVE t {card}",
    "MOVECOLUMN t spare-{card} before=done",
    "REMOVECOLUMN t spare-{card}",
  ] {
    lines = converse([request]) catch _ { [] }
    ensure(count(lines, "OK") == 1, "`{request}` works when memory is full")
  }
}

// Tries each of the other kinds. Any that got through could use up the room that the rest need.
fn add_with_full_memory() {
  for request in [
    "CREATE more todo done",
    "ADD t todo - More",
    "TITLE t 103 A longer title",
    "LABEL late 1 bug",
    "BLOCK t 300 301",
    "ADDCOLUMN t qa before=done",
    "RENAMECOLUMN t done live",
  ] {
    lines = converse([request]) catch _ { [] }
    ensure(lines == ["ERR unsaved"], "`{request}` is refused when memory is full")
  }
}

fn main() {
  filling = start_server(memory: "48M")
  set_up_boards()
  ensure_accepted(["CREATE late todo done", "ADD late todo - Plan"], "there's memory at first")
  fill_memory()
  work_with_full_memory(spare_cards[0])
  stop_server(filling)

  // With a little less, memory stays full however much the restart has freed.
  restarted = start_server(memory: "45M")
  add_with_full_memory()
  work_with_full_memory(spare_cards[1])
  stop_server(restarted)
}
