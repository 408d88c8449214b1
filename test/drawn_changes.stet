// However the boards are shaped, and whoever changes them, the data folder stays in proportion.
import random
import tasks
import ./helpers/boards { add_board, add_largest_board, add_largest_card, max_cards }
import ./helpers/folder { peak_size_during }
import ./helpers/server { converse, count, ensure, start_empty_server, stop_server }

const change_count = 320

// None of these adds to its board.
fn draw_change(edit rng: random.Rng) -> Text {
  card = 1 + rng.below(max_cards - 1)
  match rng.below(6) {
    0 => "MOVE t {card} doing"
    1 => "SWAP t {card} {card + 1}"
    2 => "TITLE t {card} {"y".repeat(256)}"
    3 => "LIMIT t done {card}"
    4 => "UNBLOCK t {card} {card + 1}"
    else => "MOVECOLUMN t doing before=todo"
  }
}

// Adds some boards beside t, and returns how many cards they have.
fn add_other_boards(edit rng: random.Rng, round: Int) -> Int {
  sizes = List.filled_by(1 + rng.below(4.pow(round + 1)), _ => Size(rng.below(20)))
  for number, size in sizes { add_board("b{round}-{number}", size) }
  sizes.sum()
}

fn main() {
  server = start_empty_server("8G")
  add_largest_board()
  var rng = random.new(1), all_cards = max_cards
  for round, clients in [1, 8, 160, 2] {
    all_cards += add_other_boards(edit rng, round)
    changes = List.filled_by(clients, _ => {
      List.filled_by(change_count / clients, _ => draw_change(edit rng))
    })

    peak = peak_size_during(() => {
      replies = tasks.map(changes, requests => converse(requests)).flat_map(each => each)
      ensure(count(replies, "OK") == change_count, "every change is confirmed")
    })

    most = 100_000_000 + 5 * all_cards * add_largest_card("t").size
    ensure(peak <= most, "{clients} clients keep the folder within {most} bytes: it reached {peak}")
  }

  stop_server(server)
}
