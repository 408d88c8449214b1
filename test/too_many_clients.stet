// Connects more clients than the built server has files for.
import tasks
import ./helpers/attendee { Attendee }
import ./helpers/server { converse, ensure, start_server, stop_server }

const max_files = 64

// Clients connect, create a board each and stay, until one is turned away. Returns the others.
fn fill_server() -> List<Attendee> {
  var admitted = List<Attendee>()
  loop {
    ensure(admitted.size < max_files, "the server fills")
    var client = Attendee()
    reply = client.ask("CREATE b{admitted.size} todo done")
    if reply == "BYE busy" { return admitted }
    ensure(reply == "OK revision=0", "a client is served or told that the server is busy")
    admitted.push(client)
  }
}

fn main() {
  server = start_server(max_files)
  var admitted = fill_server()
  turned_away = admitted.size
  ensure(turned_away >= max_files / 2, "most of the files are for clients")
  for edit client in admitted {
    reply = client.ask("WATCH b{turned_away}")
    ensure(reply == "ERR no_board", "earlier clients stay, and the last one's request wasn't run")
  }

  admitted.clear()
  _ = tasks.sleep(1s)
  ensure(converse(["CREATE late todo done"]) == ["OK revision=0"], "there's room again")
  stop_server(server)
}
