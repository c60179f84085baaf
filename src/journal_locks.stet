// The locks on a journal. Readers share the one on the whole file, which a run takes to change the
// record. Those on single bytes are only signals, and don't cover what's there.
part of journal

// Held by the command that runs a job or drops it. The lock on the array can't stand in for this,
// since another file may take the array's name.
pub const owner_byte = 0

// Held by a run that wants to change the record. The system lets new readers in ahead of it, so
// they look at this first. They never take it, so they can't keep it from the run.
const waiting_byte = 1

// How long a reader stands back for a run. That may be waiting for a read which has stalled.
const patience = 1s

fn lock_byte(file: io.File, at: Size, mode: system.Lock) {
  if Disk.lock(file.handle, at, 1, mode) is :failed(reason) { fail file.error(reason) }
}

// Returns false if another command owns this journal or draft.
fn try_own(file: io.File) -> Bool {
  lock_byte(file, owner_byte, :exclusive) catch io.Error { reason: :busy, .. } { return false }
  true
}

// Waits for the reads that are under way, and for no new ones.
fn lock_record(file: io.File) {
  lock_byte(file, waiting_byte, :exclusive)
  file.lock()
}

fn unlock_record(file: io.File) {
  file.unlock()
  lock_byte(file, waiting_byte, :unlock)
}

// Lets a run that's waiting go first. Returns false if it's still waiting after all that.
fn give_way(file: io.File) -> Bool {
  deadline = Clock.monotonic() + patience
  loop {
    match Disk.is_locked(file.handle, waiting_byte, 1) {
      :unlocked => return true
      :locked => if Clock.monotonic() >= deadline or Timer.sleep(1ms) is not :woke { return false }
      :failed(reason) => fail file.error(reason)
    }
  }
}
