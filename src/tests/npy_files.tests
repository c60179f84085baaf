// A .npy file gets its new shape, and can't be loaded while its cells are half moved.
import sim
import tasks
import server/scenarios {
  CommandResult, main_host, power_loss, read_file_bytes, run_command, write_file,
}
import /src/main { with_tool }
import /src/model
import ./helpers/tool {
  both_files, changed, changed_during_run, expect_every_cell, expect_refused, marked, no_job,
  npy_job, original_npy, refused, rename, small_job, small_npy, stranded, transposed_npy,
}

test "a .npy file's cells are named by its header's shape, whichever way they're stored"
    with scenarios {
  with_tool(() => {
    (is_fortran, stdout) = each((false, "62\n64\n66\n"), (true, "63\n62\n66\n"))
    write_file("a", small_npy(is_fortran, [2, 3], "abcdef"))
    expect run_command("get a 0,1 1,0 1,2") == CommandResult { stdout }
    expect run_command("get a 2,1") == refused(4, "an index is outside the array's original shape")
  })
}

test "with no job, --header is refused on a .npy file" with scenarios {
  with_tool(() => {
    write_file("a", small_npy(false, [2, 3], "abcdef"))
    expect_refused(
      "{each("get a 0,1", "run a --order 1,0")} --shape 2,3 --cell 1 --header {each(128, 1)}",
      refused(4, "it's a .npy file, so leave out --shape, --cell and --header"),
    )
  })
}

test "a .npy job that can't be done is refused at the start" with scenarios {
  with_tool(() => {
    command = each("plan a", "run a")
    write_file("a", small_npy(each(false, true), [2, 3], "abcdef"))
    expect_refused(
      "{command} --order {each("0", "1,1", "1,2", "2,1,0")}",
      refused(2, "--order has to name each axis once, counting from 0"),
    )
    write_file("a", small_npy(false, [2, 3], "abcdef"))
    expect_refused(
      "{command} --order 1,0 --scratch 12K",
      refused(3, "no plan fits: it takes at least --memory 4194820 --scratch 12290"),
    )
    write_file("a", small_npy(false, [2, 3], "abcde"))
    expect_refused(
      "{command} --order 1,0",
      refused(4, "the file's size disagrees with its .npy header"),
    )

    tight = `{'descr':'|u1','fortran_order':True,'shape':(2,3)}`
    write_file("a", concat([model.npy_header(tight, size: 11 + tight.size), "abcdef"]))
    expect_refused(
      "{command} --order 1,0",
      refused(4, "the .npy header is too short to hold the new shape and fortran_order"),
    )
    expect run_command("get a 0,1") == CommandResult { stdout: "63\n" }
  })
}

test "a .npy file gets its new shape, and has its last axis varying fastest" with scenarios {
  with_tool(() => {
    (is_fortran, order, rows, cells) = each(
      (false, "1,0", 3, "adbecf"),
      (false, "0,1", 2, "abcdef"),
      (true, "1,0", 3, "abcdef"),
      (true, "0,1", 2, "acebdf"),
    )
    write_file("a", small_npy(is_fortran, [2, 3], "abcdef"))
    stdout = "array    2 x 3 cells of 1 B, 6 B in all\nbecomes  {rows} x {6 / rows}\n"
      + "header   128 B\nstate    finished\n"
    stated = "--shape 2,3 --cell 1 --header 128"
    for options in ["", "", stated] {
      expect run_command("run a --order {order} {options}") == CommandResult { stdout }
      expect read_file_bytes("a") == small_npy(false, [rows, 6 / rows], cells)
      expect run_command("get a 0,1 {options}").stdout == if is_fortran { "63\n" } else { "62\n" }
    }

    expect_refused(
      "run a --order {order.bytes.reversed().utf8_lossy()} {each("", stated)}",
      refused(4, "a different job has reordered the file, so forget that first"),
    )
  })
}

const lost_journal =
  "the file begins with MOVING, so its cells may be half moved, and its journal is missing"

test "a marked file with no job is refused whenever its header would be read" with scenarios {
  with_tool(() => {
    write_file("a", "MOVINGabcdef")
    command = each(
      "get a 0,0",
      "plan a --order 1,0",
      "run a --order 1,0",
      "get a 0,0 --shape 2,3 --cell 1 --header 6",
      "run a {small_job} --header 6",
      "run a --shape 2,5 --cell 1 --order 1,0 --header 2",
      "status a",
      "resume a",
      "resume a --accept-changes",
    )
    expect_refused(command, refused(4, lost_journal))
    expect run_command("run a --shape 2,6 --cell 1 --order 1,0").exit_code == 0
    expect read_file_bytes("a") == "MaObVcIdNeGf".bytes
  })
}

test "a file with no job and no mark isn't said to have lost its journal" with scenarios {
  with_tool(() => {
    write_file("a", each("", "MOVIN", "MOVINgabcdef", " MOVING"))
    expect_refused("{each("status", "resume")} a", no_job())
  })
}

test "an unfinished .npy job's file is marked, wherever it's moved" with scenarios {
  with_tool(() => {
    write_file("a", original_npy())
    expect run_command("run a {npy_job} --batches 0").exit_code == 0
    expect read_file_bytes("a") == marked(original_npy())
    expect run_command("resume a --batches 1").exit_code == 0

    write_file("elsewhere/other", "")
    rename("a", "elsewhere/b")
    expect run_command("run elsewhere/b {npy_job}") == refused(4, lost_journal)
    rename("elsewhere/b", "b")
    hint = stranded("a.transpose").stderr.trim_prefix("transpose: ").trim_end()
    for command in ["get b 0,1", "status b", "resume b"] {
      expect run_command(command) == refused(4, "{lost_journal}. {hint}")
    }

    rename("b", "a")
    expect run_command("resume a --batches 1").stdout.ends_with("state    finished\n")
    expect read_file_bytes("a") == transposed_npy()
  })
}

test "a change to a .npy job's header is refused, and is undone if changes are accepted"
    with scenarios {
  with_tool(() => {
    write_file("a", original_npy())
    expect run_command("run a {npy_job} --batches {each(0, 1)}").exit_code == 0
    left = read_file_bytes("a") else panic("it's there")
    (at, written) = each((0, "m"), (5, "X"), (6, "2"), (23, "V"), (127, " "), (0, "#".repeat(128)))
    write_file("a", concat([left[..at], written, left[at + written.size..]]))
    for command in ["run a {npy_job}", "resume a", "status a", "get a 0,1", "plan a {npy_job}"] {
      expect_refused(command, changed())
    }

    expect run_command("resume a --accept-changes --batches 0").exit_code == 0
    expect read_file_bytes("a") == left
    expect run_command("resume a").exit_code == 0
    expect read_file_bytes("a") == transposed_npy()

    write_file("a", transposed_npy().replace("|S3", "|V3"))
    expect_refused("resume a {each("", "--accept-changes")}", changed())
  })
}

test "whenever another program changes a .npy header in a run, that's reported or does no harm"
    with scenarios {
  set_time_limit(120s)
  with_tool(() => {
    write_file("a", original_npy())
    at = each(2, 22)  // in the magic string, and in the kind of cell
    operation = each(1..=320)
    (got, found) = sim.pause_at_file_operation(
      operation,
      1s,
      () => run_command("run a {npy_job}"),
      _ => {
        main_host().edit_disk(disk => disk.files["a"][at] = '?')
        both_files()
      },
    )

    if operation == 320 { expect found is none }  // So no operation was left out.
    (some(left), _) = found else return
    if got.exit_code == 4 {
      expect both_files() == found and got.stdout == ""
    } else if got.exit_code != 0 {
      expect got == changed_during_run()
      expect run_command("resume a --accept-changes").exit_code == 0
      expect read_file_bytes("a") == transposed_npy()
    } else if read_file_bytes("a") != transposed_npy() {
      // It came after the last read, and so after the job's last write to the file.
      expect read_file_bytes("a") == left
      expect_refused("resume a", changed())
    }
  })
}

test "whatever fails, a .npy file is whole or can't be loaded, and the same command finishes it"
    with scenarios {
  with_tool(() => {
    write_file("a", original_npy())
    first = simulate(() => run_command("run a {npy_job}"))
    power_loss()
    left = read_file_bytes("a") else panic("it's there")
    if first.exit_code == 0 { expect left == transposed_npy() }
    if left[1..6] == "NUMPY".bytes and left[0] == 0x93 {
      expect left == original_npy() or left == transposed_npy()
    }

    expect_every_cell("")

    expect run_command("run a {npy_job}").exit_code == 0
    power_loss()
    expect read_file_bytes("a") == transposed_npy()
  })
}

test "runs and reads that overlap reorder a .npy file once, and read its cells" with scenarios {
  with_tool(() => {
    write_file("a", original_npy())
    _ = simulate(only: [], () => tasks.map_index(4, at => {
      if at >= 2 { return expect_every_cell("") }
      result = run_command("run a {npy_job}")
      expect result.exit_code == 0 or result == refused(4, "another run is working on the file")
    }))

    expect read_file_bytes("a") == transposed_npy()
  })
}

test "a .npy job that begins partway through a read or a preview doesn't change its answer"
    with scenarios {
  set_time_limit(120s)
  with_tool(() => {
    write_file("a", original_npy())
    command = each("get a 0,1 4,5", "plan a {npy_job}")
    before = run_command(command)
    pace = each("", "--batches 1")
    operation = each(1..=30)
    (got, run) = sim.pause_at_file_operation(
      operation,
      1s,
      () => run_command(command),
      _ => run_command("run a {npy_job} {pace}"),
    )
    if operation == 30 { expect run is none }  // So no operation was left out.
    expect got == before and got.exit_code == 0
  })
}

test "a .npy job that begins partway through a status isn't said to have lost its journal"
    with scenarios {
  with_tool(() => {
    write_file("a", original_npy())
    operation = each(1..=15)
    (got, run) = sim.pause_at_file_operation(
      operation,
      1s,
      () => run_command("status a"),
      _ => run_command("run a {npy_job} --batches 0"),
    )
    if operation == 15 { expect run is none }  // So no operation was left out.
    expect got == no_job() or got == run
  })
}

test "a .npy file's cells read back at each step of its job" with scenarios {
  set_time_limit(120s)
  with_tool(() => {
    write_file("a", original_npy())
    operation = each(1..=320)
    (got, read) = sim.pause_at_file_operation(
      operation,
      1s,
      () => run_command("run a {npy_job}"),
      _ => {
        expect_every_cell("")
        true
      },
    )
    if operation == 320 { expect read is none }  // So no operation was left out.
    expect got.exit_code == 0
  })
}
