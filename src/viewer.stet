// Keeps one connection's view current. It reads only what's been saved.
import tasks
import server/listener
import ./memory
import ./refusal { Refusal }
import ./replies
import ./state { database }
import ./view { Update, View }
import ./words { Name }

// A large update is sent in pieces, so that a slow reader doesn't hold all of its text in memory.
const piece_size = 32 << 10

// `shown` is what the client has once it has read all that was sent, or blank if that's of no more
// use.
pub type Viewer { board: Name, label: Name?, shown: Frozen<View> }

// Sends the whole view, which replaces any that the client had.
pub fn start(edit connection: listener.Connection, board: Name, label: Name?) -> Viewer {
  (current, update) = compare(View.blank(), board, label)
  send_update(edit connection, current.value, update.value)
  Viewer { board, label, shown: current }
}

pub fn Viewer.revision(self) -> Int { @shown.revision }

// Sends whatever has changed in the view, if anything has.
pub fn Viewer.catch_up(edit self, edit connection: listener.Connection) {
  if database.state().revision(@board) == @revision() { return }

  (current, update) = compare(@shown.value, @board, @label) catch Refusal(_) {
    panic("a board is never removed")
  }

  @shown = current
  if update.size() > 0 { send_update(edit connection, @shown.value, update.value) }
}

// Sends updates as the board changes, until the client sends a line.
pub fn Viewer.read_line(
  edit self,
  edit connection: listener.Connection,
  max_size: Int,
) -> List<u8> {
  loop {
    news = database.watch(state => state.revision(@board) != @revision()) catch _ {
      fail listener.EndReason.aborted
    }

    connection.mark_idle()
    if connection.read_line_or(max_size, news.key, () => news.is_due()) is some(line) {
      return line
    }

    @catch_up(edit connection)
  }
}

// Runs `wait`, during which no update is sent. If a queue of viewers each held on to the version of
// the board that they last saw, there'd be no memory left to save their changes.
pub fn Viewer.sit_out<R: Any, E>(edit self, wait: fn() -> R fails E) -> R {
  if not memory.is_short() { return wait() }

  tasks.cancel_when_with(edit self, wait, waiting => {
    // Ending would cancel `wait`.
    waiting.release_old_versions() catch _ { _ = tasks.sleep(forever) }
  })
}

fn Viewer.release_old_versions(edit self) {
  var revision = database.state().revision(@board)
  loop {
    news = database.watch(state => state.revision(@board) != revision)
    if not news.key.wait_until(() => news.is_due()) { return }

    revision = database.state().revision(@board)
    @shown = memory.run_when_it_fits(() => {
      current = database.state().view(@board, @label)

      // Once the columns have changed, the next update starts afresh and needs none of it.
      if not @shown.can_be_updated_to(current) { return Frozen.of(View.blank()) }
      Frozen.of(@shown.sharing_cards_with(current))
    })
  }
}

// Returns the current view, and the update that leads to it from `shown`.
fn compare(shown: View, board: Name, label: Name?) -> (Frozen<View>, Frozen<Update>) {
  memory.run_when_it_fits(() => {
    current = database.state().view(board, label)
    update = view.update_between(shown, current)
    (Frozen.of(current), Frozen.of(update))
  })
}

fn send_update(edit connection: listener.Connection, current: View, update: Update) {
  heading = if update.is_fresh { "VIEW" } else { "UPDATE" }
  var text = "{heading} revision={current.revision} lines={update.size()}\n"
  for column in update.columns { text.add("{replies.column(column)}\n") }
  for id in update.left { text.add("{replies.leave(id)}\n") }
  for placement in update.placed {
    if text.size >= piece_size {
      connection.send(text)
      text.clear()
    }

    text.add("{replies.placement(placement, current.columns)}\n")
  }

  connection.send(text)
}
