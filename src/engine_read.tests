import system { FakeDisk }
import tasks
import ./tests/helpers/disk { journal_to_read, journal_to_write, matrix, put_original }

with Fs, Disk, FileInfo, FileControl = FakeDisk.new()

test "a read that doesn't hold up the run is made again if that gets ahead of it" {
  put_original(matrix.array)
  _ = run("a", matrix, 0)
  var owned = journal_to_write()
  stalled = journal.open_to_read("a")
  expect tasks.limit_waits(1s, () => owned.commit(owned.record)) fails io.Error {
    reason: :busy,
    ..,
  }

  existing = journal_to_read()
  expect existing.may_move_on
  _ = take owned
  _ = take stalled

  // If the run gets ahead before the samples are read, the file looks changed.
  if each(false, true) { _ = resume("a", none) }
  expect read_job("a", io.open("a"), existing, _ => {
    expect resume("a", none) succeeds
    true
  }) is :try_again
}
