// A header that isn't .npy is never written or compared, in a job of any tiling.
import system { FakeDisk }
import /src/engine { resume }
import /src/model { SmallLength }
import ./helpers/disk { store_to_write }
import ./helpers/jobs { Job, Stop }

with Fs, Disk, FileInfo, FileControl = FakeDisk.new()

test "a header that's edited between any batches stays as it was left" (
  job: Job,
  stop: Stop,
  header_size: SmallLength,
) {
  headed = Job { ..job, heading: :other(header_size) }
  headed.start(stop)
  var edits = 0
  {
    var opened = store_to_write()
    while not opened.journal.is_finished() {
      edits += 1
      Fs.files["a"][..header_size].fill(u8.wrap(edits))
      opened.work("a", false, 1)
      expect Fs.files["a"][..header_size].all(byte => byte == u8.wrap(edits))
    }
  }

  Fs.files["a"][..header_size].fill('#')
  expect resume("a", none) succeeds
  expect Fs.files["a"] == headed.reordered()
}
