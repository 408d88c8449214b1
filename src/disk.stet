// Keeps the data folder in proportion to the boards. Each change adds its whole board to the
// store's log. The store rewrites that log a little at a time, and meanwhile writes each change
// twice, so changes to a large board can keep it from ever finishing.
import io
import tasks
import server/slots
import ./memory
import ./state { database }

// The folder is measured each time that saves add up to this much of `memory.save_size`. They take
// less than that on the disk.
const measuring_interval = 16 << 20

// Each save holds one share of the log, and a rewrite holds them all.
const log_shares = 1 << 30

pub shared port Folder = DataFolder {
  path,
  allowance,
  set_allowance,
  count_save,
  is_due_to_be_measured,
  note_measured,
}

pub type DataFolder {
  path: Path,
  allowance: Int,  // How large it may grow before the log is rewritten.
  unmeasured: Int = measuring_interval,
}

// Call it once the boards are loaded. Until the first rewrite, their size in memory stands in for
// their size on the disk, which is a little over half of that at most.
pub fn DataFolder.new(path: Path) -> DataFolder {
  DataFolder { path, allowance: allowance_for(memory.long_lived() / 2) }
}

fn DataFolder.path(self) -> Path { @path }

fn DataFolder.allowance(self) -> Int { @allowance }

fn DataFolder.set_allowance(edit self, allowance: Int) { @allowance = allowance }

fn DataFolder.count_save(edit self, size: Size) { @unmeasured += size }

fn DataFolder.is_due_to_be_measured(self) -> Bool { @unmeasured >= measuring_interval }

fn DataFolder.note_measured(edit self) { @unmeasured = 0 }

// It's enough for the store to finish its own rewrites when changes are small, since those hold
// nobody up.
fn allowance_for(boards_size: Int) -> Int { 4 * boards_size + (64 << 20) }

// Runs a save, or returns none if it's canceled first. If the folder has outgrown the boards, it
// waits for a whole rewrite.
pub fn run_with_room<R, E>(save_size: Size, save: fn() -> R fails E) -> R? {
  // Every save goes through the one slot, so that none overtakes those that had to wait.
  _ = slots.run_when_free("folder", () => 1, forever, () => {
    if Folder.is_due_to_be_measured() {
      rewrite_log_if_outgrown() catch failure {
        Log.line("can't shrink the data folder: {failure}")
      }

      Folder.note_measured()
    }

    Folder.count_save(save_size)
  })

  slots.run_when_free_by_size("log", 1, log_shares, forever, save)
}

fn rewrite_log_if_outgrown() {
  if folder_size() <= Folder.allowance() { return }

  // The saves under way go first. If they landed afterwards, they'd be taken for boards.
  _ = slots.run_when_free_by_size("log", log_shares, log_shares, forever, () => {
    tasks.isolated(() => database.erase_removed_data())
    Folder.set_allowance(allowance_for(folder_size()))
  })
}

fn folder_size() -> Int { io.list(Folder.path()).sum(entry => entry.stat.size) }
