// Keeps the data folder in proportion to the boards. Each change adds its whole board to the
// store's log. The store rewrites that log a little at a time, and meanwhile writes each change
// twice, so changes to a large board can keep it from ever finishing.
import io
import tasks
import server/slots
import ./memory
import ./state { database }

// The folder is measured each time that saves add up to this much of `memory.save_size`. They take
// less than that on the disk.
const measuring_interval = 16 << 20

// Each save holds one share of the log, and a rewrite holds them all.
const log_shares = 1 << 30

pub shared port Folder = DataFolder { path, allowance, count_save, is_due, note_measured }
pub type DataFolder { folder: Path, most: Int, unmeasured: Int = measuring_interval }

// Call it once the boards are loaded. Until the first rewrite, their size in memory stands in for
// their size on the disk, which is a little over half of that at most.
pub fn DataFolder.new(folder: Path) -> DataFolder {
  DataFolder { folder, most: allowance_for(memory.long_lived() / 2) }
}

fn DataFolder.path(self) -> Path { @folder }

fn DataFolder.allowance(self) -> Int { @most }

fn DataFolder.count_save(edit self, size: Size) { @unmeasured += size }

fn DataFolder.is_due(self) -> Bool { @unmeasured >= measuring_interval }

fn DataFolder.note_measured(edit self, allowance: Int) {
  @most = allowance
  @unmeasured = 0
}

// It's enough for the store to finish its own rewrites when changes are small, since those hold
// nobody up.
fn allowance_for(boards_size: Int) -> Int { 4 * boards_size + (64 << 20) }

// Runs a save, or returns none if it's canceled first. If the folder has outgrown the boards, it
// waits for a whole rewrite.
pub fn run_with_room<R, E>(save_size: Size, save: fn() -> R fails E) -> R? {
  // Every save goes through the one slot, so that none overtakes those that had to wait.
  _ = slots.run_when_free("folder", () => 1, forever, () => {
    if Folder.is_due() { measure() }
    Folder.count_save(save_size)
  })

  slots.run_when_free_by_size("log", 1, log_shares, forever, save)
}

fn measure() {
  allowance = shrink_to(Folder.allowance()) catch failure {
    Log.line("can't shrink the data folder: {failure}")
    Folder.allowance()
  }

  Folder.note_measured(allowance)
}

// Returns the next allowance.
fn shrink_to(allowance: Int) -> Int {
  if folder_size() <= allowance { return allowance }

  // The saves under way go first. If they landed afterwards, they'd be taken for boards.
  slots.run_when_free_by_size("log", log_shares, log_shares, forever, () => {
    tasks.isolated(() => database.erase_removed_data())
    allowance_for(folder_size())
  }) else allowance
}

fn folder_size() -> Int { io.list(Folder.path()).sum(entry => entry.stat.size) }
