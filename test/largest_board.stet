// Fills a board to its last card, has a crowd race on it, edits it, and kills the built server.
import tasks
import ./helpers/boards { add_largest_card, max_cards }
import ./helpers/meetings { crowd_size }
import ./helpers/server {
  converse, count, ensure, ensure_accepted, kill_server, start_server, stop_server,
}

const doing_limit = 5

fn fill_board() {
  _ = converse(["CREATE t todo doing:{doing_limit} done"])
  replies = converse(List.filled(max_cards + 1, add_largest_card("t")))
  ensure(count(replies, "OK") == max_cards and count(replies, "ERR quota") == 1, "the board fills")
}

// Everyone watches, drags a card of their own to the limited column, and drags the same last card.
fn race_for_places() {
  lines = tasks
    .map_index(crowd_size, i => {
      converse(["WATCH t", "MOVE t {i + 1} doing", "MOVE t {max_cards} done seen={max_cards}"])
    })
    .flat_map(each => each)

  ensure(count(lines, "ENTER") == crowd_size * max_cards, "everyone sees every card")
  ensure(count(lines, "ERR full") == crowd_size - doing_limit, "the column fills to its limit")
  ensure(count(lines, "ERR stale") == crowd_size - 1, "one person gets the last card")
}

fn edit_board() {
  blocks = List.filled_by(32, i => "BLOCK t 100 {101 + i}")
  others: List<Text> = [
    "UNBLOCK t 100 101",
    "REMOVE t 102",
    "TITLE t 103 Short",
    "UNLABEL t 104 {"0".repeat(32)}",
    "LABEL t 104 bug",
    "LIMIT t done 1",
    "ADDCOLUMN t qa before=todo",
    "RENAMECOLUMN t qa later",
    "ADDCOLUMN t ideas before=todo",
  ]
  ensure_accepted(blocks + others, "a full board can be edited")
}

fn main() {
  killed = start_server()
  fill_board()
  race_for_places()
  edit_board()
  board = converse(["WATCH t"])
  kill_server(killed)

  restarted = start_server()
  ensure(converse(["WATCH t"]) == board, "the board survives a kill")
  stop_server(restarted)
}
