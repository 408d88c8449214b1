// People who watch board t on real sockets, and drag or swap cards within its column todo.
import net
import tasks
import server/listener
import ./harness { add_board, ensure }

pub const crowd_size = 55
pub const least_memory = "32M"  // README.md gives this.

pub type Attendee {
  socket: net.Conn,
  connection: listener.Connection,
  screen: List<Int> = [],  // The cards' numbers, from the top.
  revision: Int = 0,       // The one that the screen shows.
  pub readonly is_in: Bool = false,
  confirmed: Int = 0,  // How many of their changes got OK.
}

fn Attendee.new(port: net.Port) -> Attendee {
  socket = net.connect("127.0.0.1", port)
  connection = listener.wrap_outgoing(socket.id(), 60s)
  Attendee { socket, connection }
}

pub fn Attendee.watch(edit self, pause_before_reading: Duration = 0s) {
  reply = @ask("WATCH t", pause_before_reading)
  @is_in = reply.starts_with("OK ")
  ensure(@is_in or reply == "BYE busy", "someone who arrives is let in or turned away: {reply}")
}

pub fn Attendee.drag(edit self, card: Int) { @move(card, "MOVE t {card} todo") }

pub fn Attendee.swap(edit self, card: Int, other: Int) { @move(card, "SWAP t {card} {other}") }

fn Attendee.move(edit self, card: Int, request: Str) {
  reply = @ask(request)
  (outcome, place) = reply.cut_text(" card={card} column=todo ")
  ensure(outcome is "OK" | "ERR unsaved", "a drag is confirmed, or told where its card is: {reply}")
  if outcome == "OK" { @confirmed += 1 }

  // The screen may already be newer than the reply.
  if reply.ends_with(" revision={@revision}") {
    ensure(place == "position={@position_of(card)} revision={@revision}", "the position is true")
  }
}

pub fn Attendee.change_columns(edit self, request: Str) {
  reply = @ask(request)
  ensure(reply.starts_with("OK ") or reply == "ERR unsaved", "`{request}` is answered: {reply}")
  if reply.starts_with("OK ") { @confirmed += 1 }
}

// A view is brought up to date before each reply.
fn Attendee.catch_up(edit self) {
  ensure(@ask("WATCH nowhere") == "ERR no_board", "everyone keeps their connection")
}

fn Attendee.position_of(self, card: Int) -> Size { @screen.find(card) else panic("no such card") }

// Returns the reply, and follows the updates that come before it.
fn Attendee.ask(edit self, request: Str, pause: Duration = 0s) -> Text {
  {
    @connection.send("{request}\n")
    _ = tasks.sleep(pause)
    loop {
      line = @read_line()
      ["VIEW" | "UPDATE", revision, size] = line.split(' ').list() else return line
      if line.starts_with("VIEW") { @screen.clear() }
      @follow(number(size))
      @revision = number(revision)
    }
  } catch reason {
    "the connection ended ({reason})"
  }
}

fn Attendee.follow(edit self, line_count: Int) {
  var placed = List<(Int, Int)>()
  for _ in 0..line_count {
    line = @read_line()
    [kind, card, _, position, ..] = line.split(' ').list() else continue
    if kind != "ENTER" { _ = @screen.remove(@position_of(number(card))) }
    placed.push((number(position), number(card)))
  }

  for (position, card) in placed { @screen.insert(position, card) }
}

fn Attendee.read_line(edit self) -> Text { @connection.read_line(4_096).utf8_lossy() }

// Reads "3" or "name=3".
fn number(word: Str) -> Int {
  (first, second) = word.cut('=')
  (second else first).to_int() else panic("not a number")
}

// ## Meetings

pub fn add_largest_board(port: net.Port) { add_board(port, "t", 2_000) }

fn newcomer(port: net.Port) -> Attendee {
  var person = Attendee(port)
  person.watch()
  ensure(person.is_in, "there's room between meetings")
  person
}

// Returns how many changes were confirmed.
pub fn hold_meeting(port: net.Port, size: Int, run: fn(edit List<Attendee>)) -> Int {
  first_revision = newcomer(port).revision
  var people = List.filled_by(size, _ => Attendee(port))
  run(edit people)

  people.retain(person => person.is_in)
  for edit person in people { person.catch_up() }
  screens = people.map(person => person.screen)
  confirmed = people.sum(person => person.confirmed)
  people.clear()
  _ = tasks.sleep(200ms)

  late = newcomer(port)
  ensure(late.revision == first_revision + confirmed, "just the confirmed changes were saved")
  ensure(screens.all(screen => screen == late.screen), "everyone keeps their view")
  confirmed
}
