// Links to a file or its journal, and the journal that a renamed file leaves behind.
import file_details
import io
import system { FakeDisk }
import /src/engine { forget, read_cells, resume, run, status }
import /src/journal
import /src/model
import /src/refusal { Refusal }
import /src/request { Array, Request }
import ./helpers/disk { expect_reordered, expect_untouched, matrix, put_original }

with Fs, Disk, FileInfo, FileControl = FakeDisk.new()

test "a file with a second name is refused" {
  put_original(matrix.array)
  file_details.make_symlink("a", "soft")
  expect_untouched(() => { expect run("soft", matrix, none) fails Refusal.symbolic_link })
  file_details.make_hard_link("a", "hard")
  expect_untouched(() => { expect run("a", matrix, none) fails Refusal.hard_link })
}

test "a journal that's moved to another disk and linked to is waited for while that's away" {
  put_original(matrix.array)
  _ = run("a", matrix, 1)
  io.make_folders("disk")
  io.rename("a.transpose", "disk/journal")
  file_details.make_symlink("disk/journal", "a.transpose")

  io.rename("disk", "away")
  expect_untouched(() => {
    expect run("a", matrix, none) fails Refusal.broken_link
    expect resume("a", none, accepts_changes: true) fails Refusal.broken_link
    expect forget("a") fails Refusal.broken_link
    expect status("a") fails Refusal.broken_link
    expect read_cells("a", matrix.array, [[0, 1]]) fails Refusal.broken_link
  })

  io.rename("away", "disk")
  _ = run("a", matrix, none)
  expect_reordered(matrix)
}

// How something in the folder differs from the journal of a job that a renamed file left behind.
type Difference =
  | finished
  | other_size
  | file_is_there
  | folder_has_name
  | link_has_name
  | damaged
  | forbidden
  | text
  | folder
  | pipe
  | broken_link

// A journal may be a link to another folder, and another program may hold its lock.
data Neighbor { difference: Difference? = none, is_linked: Bool = false, is_locked: Bool = false }

// Returns the journal's open file, which holds any lock.
fn Neighbor.put(self, path: Path) -> io.File {
  array = Array { shape: if @difference == :other_size { [7, 4] } else { [7, 15] }, cell_size: 1 }
  io.make_folders("disk")
  io.save("disk/new", List.filled(array.bytes(), u8(1)))
  _ = run("disk/new", Request { ..matrix, array }, if @difference == :finished { none } else { 0 })
  opened = io.open_to_write("disk/new.transpose")
  if @is_locked { opened.lock() }

  name = journal.path_for(path)
  kept: Path = if @is_linked { system.any_path("/here/disk/{Fs.changes_tried}") } else { name }
  io.rename("disk/new.transpose", kept)
  if @is_linked { file_details.make_symlink(kept, name) }

  difference = @difference else return opened
  if difference is :text | :folder | :pipe | :broken_link { io.remove(kept) }
  match difference {
    :finished | :other_size => {}
    :file_is_there => io.rename("disk/new", path)
    :folder_has_name => io.make_folders(path)
    :link_has_name => file_details.make_symlink("nowhere", path)
    :damaged => opened.write_at(40, "damage")
    :forbidden => file_details.chmod(kept, 0)
    :text => io.save(kept, "This isn't a journal.\n")
    :folder => io.make_folders(kept)
    :pipe => file_details.make_pipe(kept, 0o600)
    :broken_link => file_details.make_symlink("nowhere", kept)
  }

  opened
}

test "a file with no job is refused for the first journal that may be its own, and for nothing else" (
  neighbors: [Neighbor?; 5],
  is_in_subfolder: Bool,
) {
  // Their journals are in byte order. The names themselves aren't, and nor is their text.
  names: List<Text> = ["Z", "c-d", "c", system.decode_file_name([0x80]), "é"]
  folder = if is_in_subfolder { "results/" } else { "" }
  io.make_folders("results")
  var locks = List<io.File>()
  for at in [2, 4, 0, 3, 1] {
    neighbor = neighbors[at] else continue
    locks.push(neighbor.put(system.any_path("{folder}{names[at]}")))
  }

  path = system.any_path("{folder}a")
  io.save(path, model.cell_bytes(model.numbers(35), 3))
  first = neighbors.find_where(it => it is some(neighbor) and neighbor.difference is none) else {
    expect read_cells(path, none, [[0, 1]]) fails Refusal.npy(:not_npy)
    expect read_cells(path, matrix.array, [[0, 1]]) == [[1, 3, 5]]
    expect run(path, matrix, none) succeeds
    return
  }

  expect_untouched(
    () => for command in 0..3 {
      message = {
        if command == 0 { _ = run(path, matrix, none) }
        if command == 1 { _ = read_cells(path, none, [[0, 1]]) }
        if command == 2 { _ = read_cells(path, matrix.array, [[0, 1]]) }
        ""
      } catch Refusal(refusal) {
        refusal.message()
      }

      expect message.starts_with("{folder}{names[first]}.transpose is ")
    }
  )
}

test "a stranded journal doesn't hold up a file that has a job, or whose folder can't be listed" {
  put_original(matrix.array)
  has_job = each(false, true)
  if has_job { _ = run("a", matrix, 1) }
  _ = Neighbor {}.put("c")
  if not has_job { file_details.chmod(".", 0o300) }
  expect read_cells("a", matrix.array, [[0, 1]]) == [[1, 3, 5]]
  _ = run("a", matrix, none)
  expect_reordered(matrix)
}
