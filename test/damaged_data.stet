// Starts the built server on a data file that has been cut short.
import io
import ./helpers/attendee { Attendee }
import ./helpers/server {
  ensure, ensure_accepted, exit_code, kill_server, port, start_empty_server, start_server,
  stop_server,
}

const card_count = 20

// The zero bytes at its end are only room for later changes.
fn cut_file_in_half() {
  contents = io.read("data/state.1")
  last = contents.find_last_where(byte => byte != 0) else panic("the file is empty")
  io.save("data/state.1", contents[..(last + 1) / 2])
}

fn add_cards() {
  adds = List.filled_by(card_count, i => "ADD t todo - Card {i}")
  ensure_accepted(["CREATE t todo done"] + adds, "the cards are added")
}

fn cut_after_clean_stop() {
  server = start_empty_server("1G")
  add_cards()
  stop_server(server)
  cut_file_in_half()
  ensure(exit_code(["--listen", "127.0.0.1:{port()}"]) == 4, "damaged data gets exit code 4")
}

fn cut_after_kill() {
  killed = start_empty_server("1G")
  add_cards()
  kill_server(killed)
  cut_file_in_half()

  restarted = start_server()
  var viewer = Attendee()
  viewer.watch()
  ensure(viewer.is_in and viewer.revision < card_count, "the board opens at an earlier revision")
  stop_server(restarted)
}

fn main() {
  cut_after_clean_stop()
  cut_after_kill()
}
