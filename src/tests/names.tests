// A journal is found by its file's name, and no job is harmed when that name changes.
import file_details
import sim
import system
import server/scenarios { CommandResult, main_host, read_file_bytes, run_command, write_file }
import /src/journal
import /src/main { with_tool }
import ./helpers/tool {
  Intrusion, both_files, expect_refused, files_of, job, name_lost, npy_job, original, original_npy,
  refused, rename, small_job, stranded, transposed, transposed_npy,
}

test "a file that's renamed without its journal is refused until that's renamed too"
    with scenarios {
  with_tool(() => {
    expect run_command("run a {job} --batches 1").exit_code == 0
    rename("a", "b")
    before = (read_file_bytes("b"), read_file_bytes("a.transpose"))
    for command in ["run b {job}", "get b 0,1 --shape 5,7 --cell 3", "get b 0,1"] {
      expect run_command(command) == stranded("a.transpose")
    }

    expect (read_file_bytes("b"), read_file_bytes("a.transpose")) == before
    expect read_file_bytes("b.transpose") is none

    rename("a.transpose", "b.transpose")
    expect run_command("run b {job}").exit_code == 0
    expect read_file_bytes("b") == transposed()
  })
}

test "a job on another file that's still there holds nothing up" with scenarios {
  with_tool(() => {
    write_file("a", "abcdef")
    write_file("b", "uvwxyz")
    write_file("notes.transpose", "This isn't a journal.\n")
    heading = "array    2 x 3 cells of 1 B, 6 B in all\nbecomes  3 x 2\n"
    expect run_command("run a --shape 2,3 --cell 1 --order 1,0 --batches 0") == CommandResult {
      stdout: heading
        + "state    unfinished, in pass 1 of 1\n"
        + "pass 1   shuffle 1 tile of 6 B\n"
        + "batches  0 done, of at most 1\n",
    }

    expect run_command("get b 0,1 1,0 --shape 2,3 --cell 1") == CommandResult { stdout: "76\n78\n" }
    for command in ["run b --shape 2,3 --cell 1 --order 1,0", "resume a"] {
      expect run_command(command) == CommandResult { stdout: "{heading}state    finished\n" }
    }
  })
}

test "a renamed file with a header is known by its whole size" with scenarios {
  with_tool(() => {
    write_file("a", "HEAD\nabcdef")
    write_file("c", "abcdef")
    expect run_command("run a {small_job} --header 5 --batches 0").exit_code == 0
    rename("a", "b")
    expect run_command("run b {small_job} --header 5") == stranded("a.transpose")
    expect run_command("run c {small_job}").exit_code == 0
  })
}

fn make_symlink(target: Path, at: Path) {
  main_host().edit_disk(disk => {
    with Fs, Disk, FileInfo, FileControl = edit disk { file_details.make_symlink(target, at) }
  })
}

fn point_latest_at(folder: Path) {
  make_symlink(folder, "link")
  rename("link", "latest")
}

// Returns what a command gives if `change` comes just before one of its file operations.
fn run_with_change(command: Str, operation: Int, change: concurrent fn()) -> CommandResult {
  sim.pause_at_file_operation(operation, 1m, () => run_command(command), _ => change()).0
}

// A file operation by which a run has begun to read its cells, and has written nothing.
const first_read = 25

test "a run stops if its folder's link is repointed during its first read" with scenarios {
  with_tool(() => {
    write_file("run1/a", original())
    write_file("run2/a", "abcdef")
    point_latest_at("run1")
    if each(false, true) {
      expect run_command("run run2/a {small_job} --batches 0").exit_code == 0
    }

    other_journal = read_file_bytes("run2/a.transpose")

    command = "run latest/a {job} --batches 1"
    expect run_with_change(command, first_read, () => point_latest_at("run2")) == name_lost()
    expect read_file_bytes("run1/a") == original() and read_file_bytes("run1/a.transpose") is none
    expect read_file_bytes("run2/a.transpose") == other_journal
  })
}

test "a file that's renamed during its first read leaves no journal under its old name"
    with scenarios {
  with_tool(() => {
    command = "run a {job} --batches 1"
    expect run_with_change(command, first_read, () => rename("a", "b")) == name_lost()
    expect read_file_bytes("b") == original() and both_files() == (none, none)
  })
}

test "a running job isn't dropped once another file has its name" with scenarios {
  with_tool(() => {
    expect run_command("run a {job} --batches 0").exit_code == 0
    _ = run_with_change("resume a", first_read, () => {
      Intrusion.replace_and_keep.make()
      expect_refused("forget a", refused(4, "another run is working on the file"))
    })
  })
}

// The ways in which latest/a can stop leading to run1/a, and where that file and run2/a end up.
table Renaming | own: Str | other: Str {
  repoint_link | "run1/a" | "run2/a"
  swap_folders | "old/a"  | "run1/a"
  move_file    | "run1/b" | "run2/a"
  link_to_file | "run1/b" | "run2/a"
  swap_files   | "run1/b" | "run1/a"
}

fn rename_with_journal(from: Path, to: Path) {
  rename(from, to)
  if read_file_bytes("{from.display()}.transpose") is not none {
    rename(journal.path_for(from), journal.path_for(to))
  }
}

fn Renaming.make(self) {
  match self {
    :repoint_link => point_latest_at("run2")
    :swap_folders => {
      rename("run1", "old")
      rename("run2", "run1")
    }
    :move_file => rename_with_journal("run1/a", "run1/b")
    :link_to_file => {
      rename_with_journal("run1/a", "run1/b")
      make_symlink("b", "run1/a")
    }
    :swap_files => {
      rename_with_journal("run1/a", "run1/b")
      rename_with_journal("run2/a", "run1/a")
    }
  }
}

// The other file differs from run1/a only in a cell that's never sampled.
fn put_two_folders(own: [u8], options: Str, other_has_job: Bool) {
  write_file("run1/a", own)
  write_file("run2/a", concat([own[..own.size - 1], "?"]))
  point_latest_at("run1")
  if other_has_job {
    expect run_command("run run2/a {options} --batches 0").exit_code == 0
  }
}

// The first file operation by which a command has opened its file.
const after_opening = 3

test "whenever a new job's name changes, its file is untouched or has its own journal"
    with scenarios {
  set_time_limit(240s)
  with_tool(() => {
    renaming = each(Renaming.all)
    put_two_folders(original(), job, each(false, true))
    main_host().edit_disk(disk => {
      with Fs, Disk, FileInfo, FileControl = edit disk { file_details.chmod("run1/a", 0o660) }
    })

    operation = each(after_opening..=150)
    (got, found) = sim.pause_at_file_operation(
      operation,
      1s,
      () => run_command("run latest/a {job} --batches 1"),
      _ => {
        renaming.make()
        (files_of(renaming.own).1 is not none, files_of(renaming.other))
      },
    )

    if operation == 150 { expect found is none }  // So no operation was left out.
    (had_journal, others) = found else return
    expect files_of(renaming.other) == others
    for folder in ["run1", "run2", "old"] {
      expect read_file_bytes("{folder}/a.transpose-draft") is none
    }

    (cells, saved) = files_of(renaming.own)
    if not had_journal { expect got == name_lost() and saved is none }
    expect (got == name_lost() and cells == original())
      or (got.exit_code == 0 and saved is not none)
    if saved is not none {
      main_host().edit_disk(disk => {
        with Fs, Disk, FileInfo, FileControl = edit disk {
          path = journal.path_for(system.any_path(renaming.own))
          expect file_details.metadata(path, false)?.mode == 0o660
        }
      })
    }

    expect run_command("run {renaming.own} {job}").exit_code == 0
    expect read_file_bytes(renaming.own) == transposed()
  })
}

// The file operation by which `forget` removes a marked file's journal. It comes straight after the
// last check of what has that name, so a change that's made just before it can't be seen.
const journal_removal = 60

test "whenever a stopped job's name changes, a command on it leaves the other job alone"
    with scenarios {
  set_time_limit(240s)
  with_tool(() => {
    renaming = each(Renaming.all)
    put_two_folders(original_npy(), npy_job, true)
    expect run_command("run latest/a {npy_job} --batches 0").exit_code == 0
    command = each("forget latest/a", "resume latest/a --accept-changes --batches 0")
    operation = each(after_opening..=100)
    (_, found) = sim.pause_at_file_operation(
      operation,
      1s,
      () => run_command(command),
      _ => {
        renaming.make()
        files_of(renaming.other)
      },
    )

    if operation == 100 { expect found is none }  // So no operation was left out.
    (other_cells, other_journal) = found else return

    // No system call removes a name only if it leads to a given file. README.md gives this limit.
    is_too_late =
      renaming is :swap_files and command == "forget latest/a" and operation == journal_removal
    expect files_of(renaming.other) == (other_cells, if is_too_late { none } else { other_journal })
    expect run_command("run {renaming.own} {npy_job}").exit_code == 0
    expect read_file_bytes(renaming.own) == transposed_npy()
  })
}

test "whenever a name changes during a read, it gives its own file's cells or none" with scenarios {
  set_time_limit(120s)
  with_tool(() => {
    renaming = each(Renaming.all)
    put_two_folders(original(), job, each(false, true))
    expect run_command("run latest/a {job} --batches 1").exit_code == 0
    get = "get latest/a --shape 5,7 --cell 3 0,1 1,3 3,2 4,6"
    before = run_command(get)
    operation = each(after_opening..=60)
    got = run_with_change(get, operation, () => renaming.make())
    expect got == before or (operation < 60 and got.exit_code == 4 and got.stdout == "")
  })
}

test "whenever another file takes a running job's name, commands on it leave that job's journal"
    with scenarios {
  set_time_limit(240s)
  with_tool(() => {
    command = each("forget a", "resume a --accept-changes", "run a {job} --batches 1")
    operation = each(after_opening..=150)
    (got, found) = sim.pause_at_file_operation(
      operation,
      1m,
      () => run_command("run a {job} --batches 1"),
      _ => {
        Intrusion.replace_and_keep.make()
        has_journal = read_file_bytes("a.transpose") is not none
        if has_journal {
          expect_refused(command, refused(4, "another run is working on the file"))
        } else {
          _ = run_command(command)
        }

        (has_journal, both_files())
      },
    )

    if operation == 150 { expect found is none }  // So no operation was left out.
    if found is some((false, others)) {
      expect got == name_lost() and read_file_bytes("backup") == original()
      expect both_files() == others
    }
  })
}
