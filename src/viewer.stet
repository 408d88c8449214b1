// Keeps one connection's view current. It reads only what's been saved.
//
// Each saved version of a board has its own copies of the cards. So a viewer must hold cards only
// in its own fields, and exchange them for the newest copies while it waits. Otherwise a few slow
// viewers would fill the memory with a version each.
import tasks
import server/listener
import ./memory
import ./refusal { Refusal }
import ./replies
import ./stall
import ./state { database }
import ./view { Update, View }
import ./words { Name }

// A large update is sent in pieces, so that a slow reader doesn't hold all of its text in memory.
const piece_size = 8 << 10

pub type Viewer {
  board: Name,
  label: Name?,

  // What the client has once it has read all that's due, or blank if that's of no more use.
  shown: Frozen<View> = Frozen.of(View.blank()),
  sending: Frozen<Update> = Frozen.of(Update.empty()),
  version: Int = 0,  // The revision of the board whose copies of the cards those two share.
  all_read_by: MonotonicTime,  // When the slowest reader would have read all that's been sent.
}

// Sends the whole view, which replaces any that the client had, and returns its revision.
pub fn start(
  edit connection: listener.Connection,
  edit watching: Viewer?,
  board: Name,
  label: Name?,
) -> Int {
  if database.state().revision(board) is none { fail Refusal.no_board }

  var started = Viewer { board, label, all_read_by: watching?.all_read_by else Clock.monotonic() }
  watching = none  // The earlier view mustn't be held while this one is read.
  revision = started.send_update(edit connection)
  watching = started
  revision
}

fn Viewer.revision(self) -> Int { @shown.revision }

// Sends whatever has changed in the view, if anything has.
pub fn Viewer.catch_up(edit self, edit connection: listener.Connection) {
  if database.state().revision(@board) != @revision() { _ = @send_update(edit connection) }
}

// Sends updates as the board changes, until the client sends a line.
pub fn Viewer.read_line(
  edit self,
  edit connection: listener.Connection,
  max_size: Int,
) -> List<u8> {
  loop {
    news = database.watch(state => state.revision(@board) != @revision()) catch _ {
      fail listener.EndReason.aborted
    }

    connection.mark_idle()
    if connection.read_line_or(max_size, news.key, () => news.is_due()) is some(line) {
      return line
    }

    @catch_up(edit connection)
  }
}

// Returns the revision that the update leads to.
fn Viewer.send_update(edit self, edit connection: listener.Connection) -> Int {
  @work_out_update()
  (revision, size) = (@revision(), @sending.size())
  if size == 0 { return revision }

  columns = copy @shown.columns
  var text = "{replies.update_heading(@sending.value, revision)}\n"
  for at in 0..size {
    if text.size >= piece_size {
      @send(edit connection, text)
      text.clear()
    }

    text.add("{replies.update_line(@sending.value, at, columns)}\n")
  }

  @sending = Frozen.of(Update.empty())
  @send(edit connection, text)
  revision
}

fn Viewer.work_out_update(edit self) {
  (shown, sending) = memory.run_when_it_fits(() => {
    current = database.state().view(@board, @label)
    update = view.update_between(@shown.value, current)
    (Frozen.of(current), Frozen.of(update))
  }) catch Refusal(_) {
    panic("a board is never removed")
  }

  @version = shown.revision
  @shown = shown
  @sending = sending
}

// ## Waiting

// Everything that a viewer is sent has to go through this. It holds nothing back, or a later read
// would be left to wait for the client.
pub fn Viewer.send(edit self, edit connection: listener.Connection, text: Str) {
  _reader = memory.Crowd.join()
  @all_read_by = stall.read_by(@all_read_by, Clock.monotonic(), text.size)
  (socket, all_read_by) = (connection.socket, @all_read_by)
  @keep_sharing_during(
    () => tasks.cancel_when(
      () => {
        connection.send(text)
        connection.flush()
      },
      () => stall.wait_for(socket, all_read_by),
    )
  )
}

// Runs `wait`, during which no update is sent. It's for a wait in the queue of changes, which is
// brief, so sharing is only worth its time if memory is short.
pub fn Viewer.sit_out<R: Any, E>(edit self, wait: fn() -> R fails E) -> R {
  if memory.is_short() { @keep_sharing_during(wait) } else { wait() }
}

fn Viewer.keep_sharing_during<R: Any, E>(edit self, wait: fn() -> R fails E) -> R {
  tasks.cancel_when_with(edit self, wait, waiting => {
    // Ending would cancel `wait`.
    waiting.release_old_versions() catch _ { _ = tasks.sleep(forever) }
  })
}

fn Viewer.release_old_versions(edit self) {
  loop {
    news = database.watch(state => state.revision(@board) != @version)
    if not news.key.wait_until(() => news.is_due()) { return }

    (version, shown, sending) = memory.run_when_it_fits(() => {
      current = database.state().view(@board, @label)

      // Once the columns have changed, the next update starts afresh and needs none of it.
      kept = if @shown.can_be_updated_to(current) {
        @shown.sharing_cards_with(current)
      } else {
        View.blank()
      }

      (current.revision, Frozen.of(kept), Frozen.of(@sending.sharing_cards_with(current)))
    })

    @version = version
    @shown = shown
    @sending = sending
  }
}
