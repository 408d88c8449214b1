// Keeps one connection's view current. It reads only what's been saved.
//
// Each saved version of a board has its own copies of the cards. So a viewer must hold cards only
// in its own fields, and exchange them for the newest copies while it waits. Otherwise a few slow
// viewers would fill the memory with a version each.
import tasks
import server/listener
import ./board { Column }
import ./memory
import ./refusal { Refusal }
import ./replies
import ./stall
import ./state { State, database }
import ./view { Update, View }
import ./words { Name }

// A large update is sent in pieces, so that a slow reader doesn't hold all of its text in memory.
const piece_size = 8 << 10

pub type Viewer {
  board: Name,
  label: Name?,

  // What the client has once it has read all that's being sent. It's none if they're due a whole
  // view, because they've just begun to watch or the columns have changed.
  shown: Frozen<View>? = none,
  sending: Frozen<Update> = Frozen.of(Update.empty()),
  copies_from: Int = 0,  // The revision of the board whose copies of the cards those two hold.
  all_read_by: MonotonicTime,  // When the slowest reader would have read all that's been sent.
}

// They've been sent nothing yet.
pub fn Viewer.new(board: Name, label: Name?) -> Viewer {
  if database.state().revision(board) is none { fail Refusal.no_board }
  Viewer { board, label, all_read_by: Clock.monotonic() }
}

// Drops their view, so that they're due a whole one of this board. A refusal changes nothing.
pub fn Viewer.switch_to(edit self, board: Name, label: Name?) {
  self = Viewer { ..Viewer(board, label), all_read_by: @all_read_by }
}

fn Viewer.is_due_an_update(self, state: State) -> Bool {
  if @shown is some(shown) { state.revision(@board) != shown.revision } else { true }
}

// Sends whatever has changed in the view, if anything has.
fn Viewer.catch_up(edit self, edit connection: listener.Connection) {
  if @is_due_an_update(database.state()) { _ = @send_update(edit connection) }
}

// The view goes first, so that it's never older than the reply.
pub fn Viewer.send_reply(edit self, edit connection: listener.Connection, reply: Str) {
  @catch_up(edit connection)
  @send(edit connection, "{reply}\n")
}

// Sends updates as the board changes, until the client sends a line.
pub fn Viewer.read_line(
  edit self,
  edit connection: listener.Connection,
  max_size: Int,
) -> List<u8> {
  loop {
    news = database.watch(state => @is_due_an_update(state)) catch _ {
      fail listener.EndReason.aborted
    }

    connection.mark_idle()
    if connection.read_line_or(max_size, news.key, () => news.is_due()) is some(line) {
      return line
    }

    @catch_up(edit connection)
  }
}

// Sends the update or the whole view that they're due, and returns the revision that it leads to.
pub fn Viewer.send_update(edit self, edit connection: listener.Connection) -> Int {
  (revision, columns) = @work_out_update()
  size = @sending.size()
  if size == 0 { return revision }

  var text = "{replies.update_heading(@sending.value, revision)}\n"
  for at in 0..size {
    if text.size >= piece_size {
      @send(edit connection, text)
      text.clear()
    }

    text.add("{replies.update_line(@sending.value, at, columns)}\n")
  }

  @sending = Frozen.of(Update.empty())
  @send(edit connection, text)
  revision
}

// Returns the revision and the columns of the view that it leads to, since `shown` may be dropped
// while the update is still being sent.
fn Viewer.work_out_update(edit self) -> (Int, List<Column>) {
  (shown, sending) = memory.run_when_it_fits(() => {
    current = database.state().view(@board, @label)
    update = if @shown is some(earlier) {
      view.update_between(earlier.value, current)
    } else {
      view.update_between(View.blank(), current)
    }

    (Frozen.of(current), Frozen.of(update))
  }) catch Refusal(_) {
    panic("a board is never removed")
  }

  @copies_from = shown.revision
  @shown = shown
  @sending = sending
  (shown.revision, shown.columns)
}

// ## Waiting

// Everything that a viewer is sent has to go through this. It holds nothing back, or a later read
// would be left to wait for the client.
pub fn Viewer.send(edit self, edit connection: listener.Connection, text: Str) {
  _under_way = memory.Sends.begin()
  @all_read_by = stall.read_by(@all_read_by, Clock.monotonic(), text.size)
  (socket, all_read_by) = (connection.socket, @all_read_by)
  @release_old_copies_during(
    () => tasks.cancel_when(
      () => {
        connection.send(text)
        connection.flush()
      },
      () => stall.wait_for(socket, all_read_by),
    )
  )
}

// Runs `save`, which waits for the viewer's own change to be saved. No update is sent meanwhile.
// That wait is brief, so releasing old copies is only worth its time if memory is short.
pub fn Viewer.wait_for_save<R: Any, E>(edit self, save: fn() -> R fails E) -> R {
  if memory.is_short() { @release_old_copies_during(save) } else { save() }
}

// Runs `wait`, and each time that the board changes meanwhile, lets go of its earlier version.
fn Viewer.release_old_copies_during<R: Any, E>(edit self, wait: fn() -> R fails E) -> R {
  tasks.cancel_when_with(edit self, wait, waiting => {
    {
      while waiting.wait_for_newer_copies() { waiting.take_newest_copies() }
    } catch _ {
      _ = tasks.sleep(forever)  // Ending would cancel `wait`.
    }
  })
}

// Returns false if it's canceled first.
fn Viewer.wait_for_newer_copies(self) -> Bool {
  news = database.watch(state => state.revision(@board) != @copies_from)
  news.key.wait_until(() => news.is_due())
}

fn Viewer.take_newest_copies(edit self) {
  (revision, shown, sending) = memory.run_when_it_fits(() => {
    current = database.state().view(@board, @label)

    // Once the columns have changed, the client is due a whole view, and this one is of no use.
    kept: Frozen<View>? = if @shown is some(earlier) and earlier.can_be_updated_to(current) {
      Frozen.of(earlier.sharing_cards_with(current))
    } else {
      none
    }

    (current.revision, kept, Frozen.of(@sending.sharing_cards_with(current)))
  })

  @copies_from = revision
  @shown = shown
  @sending = sending
}
