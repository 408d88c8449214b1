// Runs the built server with the largest board, a crowd on real sockets, a kill, and more clients
// and cards than it has room for. Tests of behavior, races and failures are in src/main.tests.
import net
import tasks
import server/listener
import ./helpers/boards { add_largest_card, fill_memory }
import ./helpers/server { connect, converse, count, ensure, kill_server, start_server, stop_server }

const card_count = 2_000
const crowd_size = 40
const doing_limit = 5
const few_files = 64
const little_memory = "48M"
const less_memory = "45M"

fn fill_board() {
  adds = List.filled(card_count + 1, add_largest_card("t"))
  _ = converse(["CREATE t todo doing:{doing_limit} done"])
  replies = converse(adds)
  ensure(count(replies, "OK") == card_count and count(replies, "ERR quota") == 1, "the board fills")
}

// Everyone watches, drags a card of their own to the limited column, and drags the same last card.
fn hold_meeting() {
  lines = tasks
    .map_index(crowd_size, i => {
      converse(["WATCH t", "MOVE t {i + 1} doing", "MOVE t {card_count} done seen={card_count}"])
    })
    .flat_map(each => each)

  ensure(count(lines, "ENTER") == crowd_size * card_count, "everyone sees every card")
  ensure(count(lines, "ERR full") == crowd_size - doing_limit, "the column fills to its limit")
  ensure(count(lines, "ERR stale") == crowd_size - 1, "one person gets the last card")
}

fn edit_board() {
  blocks = List.filled_by(32, i => "BLOCK t 100 {101 + i}")
  others: List<Text> = [
    "UNBLOCK t 100 101",
    "REMOVE t 102",
    "TITLE t 103 Short",
    "UNLABEL t 104 {"0".repeat(32)}",
    "LABEL t 104 bug",
    "LIMIT t done 1",
    "ADDCOLUMN t qa before=todo",
    "RENAMECOLUMN t qa spare-110",
    "ADDCOLUMN t spare-111 before=todo",
  ]
  ensure(count(converse(blocks + others), "ERR") == 0, "a full board can be edited")
}

fn ask(socket: net.Conn, request: Str) -> Text {
  var connection = listener.wrap_outgoing(socket.id(), 60s)
  connection.send("{request}\n")
  connection.read_line(4_096).utf8_lossy()
}

// Clients connect and stay, until one is turned away.
fn fill_server() {
  var admitted = List<net.Conn>()
  loop {
    ensure(admitted.size < few_files, "the server fills")
    socket = connect()
    reply = ask(socket, "CREATE b{admitted.size} todo done")
    if reply == "BYE busy" { break }
    ensure(reply == "OK revision=0", "a client is served or told that the server is busy")
    admitted.push(socket)
  }

  turned_away = admitted.size
  ensure(turned_away >= few_files / 2, "most of the files are for clients")
  for socket in admitted {
    reply = ask(socket, "WATCH b{turned_away}")
    ensure(reply == "ERR no_board", "earlier clients stay, and the last one's request wasn't run")
  }

  admitted.clear()
  _ = tasks.sleep(1s)
  ensure(converse(["CREATE late todo done"]) == ["OK revision=0"], "there's room again")
}

// Tries each kind of request that adds nothing, on this card of the largest board.
fn work_with_full_memory(card: Int) {
  for request in [
    "WATCH t",
    "MOVE t {card} todo",
    "SWAP t {card} {card_count}",
    "LIMIT t doing {card}",
    "UNLABEL t {card} {"0".repeat(32)}",
    "UNBLOCK t 100 {card}",
    "REMOVE t {card}",
    "MOVECOLUMN t spare-{card} before=done",
    "REMOVECOLUMN t spare-{card}",
  ] {
    lines = converse([request]) catch _ { [] }
    ensure(count(lines, "OK") == 1, "`{request}` works when memory is full")
  }
}

// Tries each of the other kinds. Any that got through could use up the room that the rest need.
fn add_with_full_memory() {
  for request in [
    "CREATE more todo done",
    "ADD t todo - More",
    "TITLE t 103 A longer title",
    "LABEL late 1 bug",
    "BLOCK t 300 301",
    "ADDCOLUMN t qa before=done",
    "RENAMECOLUMN t done live",
  ] {
    lines = converse([request]) catch _ { [] }
    ensure(lines == ["ERR unsaved"], "`{request}` is refused when memory is full")
  }
}

fn main() {
  first = start_server()
  fill_board()
  hold_meeting()
  edit_board()
  board = converse(["WATCH t"])
  kill_server(first)

  second = start_server()
  ensure(converse(["WATCH t"]) == board, "the board survives a kill")
  stop_server(second)

  third = start_server(max_files: few_files)
  fill_server()
  stop_server(third)

  fourth = start_server(memory: little_memory)
  ensure(count(converse(["ADD late todo - Plan"]), "OK") == 1, "there's memory at first")
  fill_memory()
  work_with_full_memory(110)
  stop_server(fourth)

  // With a little less, memory stays full however much the restart has freed.
  fifth = start_server(memory: less_memory)
  add_with_full_memory()
  work_with_full_memory(111)
  stop_server(fifth)
}
