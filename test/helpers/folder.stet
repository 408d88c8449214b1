// Measures the data folder while boards change.
import io
import tasks
import ./boards { add_largest_board, fill_memory }
import ./server { converse, ensure, kill_server, start_empty_server, start_server, stop_server }

// Returns the most bytes that the folder held while `work` ran.
pub fn peak_size_during<E>(work: fn() fails E) -> Int {
  var peak = 0
  tasks.cancel_when_with(edit peak, work, most => {
    while tasks.sleep(10ms) is :woke {
      entries = io.walk("data", _ => true) catch _ { panic("the folder can't be read") }
      most = max(most, entries.sum(entry => entry.stat.size))
    }
  })

  peak
}

pub fn drag_with_memory_full(memory: Str, pause: Duration) {
  first = start_empty_server(memory)
  add_largest_board()
  fill_memory()
  peak = peak_size_during(() => {
    for card in 1..=900 {
      reply = "OK card={card} column=todo position=1999 revision={2_000 + card}"
      ensure(converse(["MOVE t {card} todo"]) == [reply], "card {card} is moved")
      _ = tasks.sleep(pause)
    }
  })

  ensure(peak <= 200_000_000, "the folder stays within 200 MB: it reached {peak} bytes")
  kill_server(first)

  second = start_server(memory: memory)
  cards = converse(["WATCH t"])[4..2_004]
  for at, line in cards {
    ensure(line.starts_with("ENTER {(900 + at) % 2_000 + 1} todo {at} "), "the moves are kept")
  }

  stop_server(second)
}
