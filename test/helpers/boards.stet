// Sets up the boards that the scripts use. The largest is always named t.
import tasks
import ./server { converse, ensure_accepted }

pub const max_cards = 2_000

pub fn add_largest_card(board: Str) -> Text {
  labels = List.filled_by(8, i => "{i}".repeat(32)).join(",")
  "ADD {board} todo {labels} {"x".repeat(256)}"
}

// Its cards are the largest that there can be, and are all in todo.
pub fn add_board(board: Str, card_count: Size) {
  requests = ["CREATE {board} todo doing done"] + List.filled(card_count, add_largest_card(board))
  ensure_accepted(requests, "the board fits")
}

pub fn add_largest_board() { add_board("t", max_cards) }

// Another team's board, o, shows whether what happens on t gets in their way.
pub fn add_largest_and_small_boards() {
  add_largest_board()
  add_board("o", 3)
}

// Other teams add small boards, until there's no memory for more.
pub fn fill_memory(cards_each: Size = 20) {
  _ = tasks.map_index(8, team => {
    for number in 0..1_000 {
      board = "m{team}-{number}"
      requests = ["CREATE {board} todo done"] + List.filled(cards_each, add_largest_card(board))
      if converse(requests).has("ERR unsaved") { return }
    }

    panic("the memory never filled")
  })
}
