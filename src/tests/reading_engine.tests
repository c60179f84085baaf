// Readers and a run take turns, so that neither holds up the other for long.
import clock { FakeRandom }
import system { FakeDisk }
import tasks
import /src/cost
import /src/engine { read_cells, resume, run, status }
import /src/journal
import ./helpers/disk { expect_reordered, journal_to_read, matrix, put_original }

with Fs, Disk, FileInfo, FileControl = FakeDisk.new()

// A program that reads again and again, and how many milliseconds each read and each rest take.
data Reader { reading: Millis, resting: u8 }

type Millis = Int where 1 <= it <= 3000

type Readers = List<Reader> where it.size <= 5

test "however readers overlap, a run only waits for the reads that are under way" (readers: Readers)
    with Random = FakeRandom.new() {
  set_time_limit(120s)
  put_original(matrix.array)
  batches = cost.of(run("a", matrix, 0).plan).batches

  // A batch saves four copies of its record, and the run saves one as it starts.
  longest = 100 + (readers.map(reader => reader.reading).max() else 0)
  deadline = Clock.monotonic() + Duration.from_ms(longest) * Int(4 * batches + 1)
  _ = tasks.map_index(readers.size + 1, at => {
    reader = readers.get(at) else {
      _ = resume("a", none)
      expect Clock.monotonic() <= deadline
      return
    }

    while Clock.monotonic() <= deadline {
      opened = journal_to_read()
      if opened.is_finished() { return }
      _ = tasks.sleep(Duration.from_ms(reader.reading))
      _ = take opened
      _ = tasks.sleep(Duration.from_ms(reader.resting))
    }
  })

  expect_reordered(matrix)
}

test "get and status answer while a run waits for a read that has stalled" {
  put_original(matrix.array)
  started = run("a", matrix, 1)
  _ = tasks.map_index(3, at => {
    _ = tasks.sleep(1s * at)
    asked = Clock.monotonic()
    if at == 0 {
      _stalled = journal.open_to_read("a")
      _ = tasks.sleep(10s)
    } else if at == 1 {
      _ = resume("a", none)
    } else {
      expect status("a").record == started.record and read_cells("a", none, [[0, 1]]) == [[1, 3, 5]]
      expect Clock.monotonic() - asked < 3s
    }
  })

  expect_reordered(matrix)
}
