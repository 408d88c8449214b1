// People who watch board t on real sockets, and drag or swap cards within its column todo.
import net
import sockets { Sockets }
import tasks
import server/listener
import ./server { connect, ensure, port }

pub const slowest_pause = 548ms  // With the largest cards, that's reading at 100 KB a second.

pub type Attendee {
  socket: net.Conn,
  connection: listener.Connection,
  pub readonly screen: List<Int> = [],  // The cards' numbers, from the top.
  pub readonly revision: Int = 0,       // The one that the screen shows.
  pub readonly is_in: Bool = false,
  pub readonly confirmed: Int = 0,  // How many of their changes got OK.
  pub pause: Duration = 0s,         // How long they rest after every 100 lines of an update.
}

pub fn Attendee.new() -> Attendee { Attendee.on(connect()) }

// Their system takes about this many bytes that they haven't read.
pub fn Attendee.with_buffer(size: Size) -> Attendee {
  :ok(socket) = Sockets.open(:ipv4) else panic("there's no socket")
  ensure(Sockets.set_option(socket, :receive_buffer, :number(size)) is :done, "the size is set")
  ensure(Sockets.connect(socket, "127.0.0.1", port()) is :connected, "the server is listening")
  Attendee.on(socket)
}

fn Attendee.on(take socket: net.Conn) -> Attendee {
  connection = listener.wrap_outgoing(socket.id(), 60s)
  Attendee { socket, connection }
}

pub fn Attendee.watch(edit self, pause_before_reading: Duration = 0s) {
  @send("WATCH t")
  _ = tasks.sleep(pause_before_reading)
  reply = @read_reply()
  @is_in = reply.starts_with("OK ")
  ensure(@is_in or reply == "BYE busy", "someone who arrives is let in or turned away: {reply}")
}

pub fn Attendee.drag(edit self, card: Int) { @move(card, "MOVE t {card} todo") }

pub fn Attendee.swap(edit self, card: Int, other: Int) { @move(card, "SWAP t {card} {other}") }

fn Attendee.move(edit self, card: Int, request: Str) {
  reply = @ask(request)
  (outcome, place) = reply.cut_text(" card={card} column=todo ")
  ensure(outcome is "OK" | "ERR unsaved", "a drag is confirmed, or told where its card is: {reply}")
  if outcome == "OK" { @confirmed += 1 }

  // The screen may already be newer than the reply.
  if reply.ends_with(" revision={@revision}") {
    ensure(place == "position={@position_of(card)} revision={@revision}", "the position is true")
  }
}

pub fn Attendee.change_columns(edit self, request: Str) {
  reply = @ask(request)
  ensure(reply.starts_with("OK ") or reply == "ERR unsaved", "`{request}` is answered: {reply}")
  if reply.starts_with("OK ") { @confirmed += 1 }
}

// A view is brought up to date before each reply.
pub fn Attendee.catch_up(edit self) {
  ensure(@ask("WATCH nowhere") == "ERR no_board", "everyone keeps their connection")
}

fn Attendee.position_of(self, card: Int) -> Size { @screen.find(card) else panic("no such card") }

pub fn Attendee.ask(edit self, request: Str) -> Text {
  @send(request)
  @read_reply()
}

// If the connection has ended, `read_reply` says so.
pub fn Attendee.send(edit self, request: Str) {
  {
    @connection.send("{request}\n")
    @connection.flush()
  } catch _ {}
}

// Follows the updates that come before the reply.
pub fn Attendee.read_reply(edit self) -> Text {
  {
    loop {
      line = @read_line()
      ["VIEW" | "UPDATE", revision, size] = line.split(' ').list() else return line
      if line.starts_with("VIEW") { @screen.clear() }
      @follow(number(size))
      @revision = number(revision)
    }
  } catch reason {
    "the connection ended ({reason})"
  }
}

fn Attendee.follow(edit self, line_count: Int) {
  var placed = List<(Int, Int)>()
  for number_read in 1..=line_count {
    if number_read % 100 == 0 { _ = tasks.sleep(@pause) }
    line = @read_line()
    [kind, card, _, position, ..] = line.split(' ').list() else continue
    if kind != "ENTER" { _ = @screen.remove(@position_of(number(card))) }
    placed.push((number(position), number(card)))
  }

  for (position, card) in placed { @screen.insert(position, card) }
}

fn Attendee.read_line(edit self) -> Text { @connection.read_line(4_096).utf8_lossy() }

// Reads "3" or "name=3".
fn number(word: Str) -> Int {
  (first, second) = word.cut('=')
  (second else first).to_int() else panic("not a number")
}
