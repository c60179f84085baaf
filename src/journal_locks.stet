// The locks on a journal. Those on single bytes are only signals, and don't cover what's there.
part of journal

// Held by the command that runs a job or drops it. The lock on the array can't stand in for this,
// since another file may take the array's name.
pub const owner_byte = 0

fn lock_byte(file: io.File, at: Size, mode: system.Lock) {
  if Disk.lock(file.handle, at, 1, mode) is :failed(reason) { fail file.error(reason) }
}

// Returns false if another command owns this journal or draft.
fn try_own(file: io.File) -> Bool {
  lock_byte(file, owner_byte, :exclusive) catch io.Error { reason: :busy, .. } { return false }
  true
}
