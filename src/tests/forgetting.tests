// `forget` drops a job that's finished or has moved nothing, and refuses any other.
import sim
import server/scenarios {
  CommandResult, check_concurrent, power_loss, read_file_bytes, run_command, write_file,
}
import /src/main { with_tool }
import /src/model
import ./helpers/tool {
  both_files, expect_every_cell, expect_refused, job, marked, no_job, npy_job, original,
  original_npy, plume_job, plume_moving, refused, small_heading, small_job, small_npy, unfinished,
}

test "a job that has moved a cell is only forgotten once it's finished, and can then be undone"
    with scenarios {
  with_tool(() => {
    expect run_command("run a {job} --batches 1").exit_code == 0
    expect run_command("forget a") == unfinished()
    expect run_command("resume a").exit_code == 0

    back = "run a --shape 7,5 --cell 3 --order 1,0"
    expect run_command(back)
      == refused(4, "a different job has reordered the file, so forget that first")
    expect run_command("forget a") == CommandResult {}
    expect read_file_bytes("a.transpose") is none
    expect run_command(back).exit_code == 0
    expect read_file_bytes("a") == original()
  })
}

test "a job that has moved nothing is dropped, and another can be started" with scenarios {
  with_tool(() => {
    write_file("a", "abcdef")
    expect run_command("run a {small_job} --batches 0") == CommandResult {
      stdout: small_heading
        + "state    unfinished, in pass 1 of 1\n"
        + "pass 1   shuffle 1 tile of 6 B\n"
        + "batches  0 done, of at most 1\n",
    }

    expect run_command("forget a") == CommandResult {}
    expect both_files() == (copy "abcdef".bytes, none)
    expect run_command("status a") == no_job()
    expect run_command("run a --shape 3,2 --cell 1 --order 1,0") == CommandResult {
      stdout: "array    3 x 2 cells of 1 B, 6 B in all\nbecomes  2 x 3\nstate    finished\n",
    }

    expect read_file_bytes("a") == "acebdf".bytes
    expect run_command("get a 0,1 1,0 2,1") == CommandResult { stdout: "62\n63\n66\n" }
  })
}

test "a job isn't dropped after one batch, or if its journal is damaged" with scenarios {
  with_tool(() => {
    write_file("a", "abcdefghijklmnopqrstuvwx")
    expect run_command("run a {plume_job} --scratch 12292 --batches 0").exit_code == 0
    journal = read_file_bytes("a.transpose") else panic("the job began")
    for damaged in [concat([journal[..40], "?", journal[41..]]), copy journal[..journal.size - 1]] {
      write_file("a.transpose", damaged)
      expect_refused("forget a", refused(4, "the journal is damaged"))
    }

    write_file("a.transpose", journal)
    expect run_command("run a {plume_job} --scratch 12292 --batches 1") == plume_moving(1)

    expect_refused("forget a", unfinished())
  })
}

test "new results don't keep a job from being dropped, and stay as they were written"
    with scenarios {
  with_tool(() => {
    array = each("--shape 2,6", "--shape 2,3 --header 6")
    write_file("a", "HEADERabcdef")
    expect run_command("run a {array} --cell 1 --order 1,0 --batches 0").exit_code == 0
    results = each("", "HEADERuvwxyz", "MOVINGabcdef", "more than there was before")
    write_file("a", results)
    expect run_command("forget a") == CommandResult {}
    expect both_files() == (copy results.bytes, none)
  })
}

test "a plain file's job is dropped even if its changed cells begin with MOVING" with scenarios {
  with_tool(() => {
    write_file("b", "MOVINGabcdef")
    expect run_command("run b --shape 3,4 --cell 1 --order 1,0 --batches 0") == CommandResult {
      stdout: "array    3 x 4 cells of 1 B, 12 B in all\nbecomes  4 x 3\n"
        + "state    unfinished, in pass 1 of 1\n"
        + "pass 1   shuffle 1 tile of 12 B\n"
        + "batches  0 done, of at most 1\n",
    }

    write_file("b", "MOVINGuvwxyz")
    expect run_command("forget b") == CommandResult {}
    expect run_command("get b 0,0 1,2 --shape 3,4 --cell 1") == CommandResult { stdout: "4d\n75\n" }
  })
}

test "a dropped .npy job's file has its own header back, and takes any other job" with scenarios {
  with_tool(() => {
    text = `{"shape":(2,3),"fortran_order":True,"descr":"|u1"}`
    saved = concat([model.npy_header(text, each(1, 2, 3), 128), "abcdef"])
    write_file("a", saved)
    expect run_command("run a --order 0,1 --batches 0").exit_code == 0
    expect read_file_bytes("a") == marked(saved)

    expect run_command("forget a") == CommandResult {}
    expect both_files() == (saved, none)
    expect run_command("resume a") == no_job()
    expect run_command("get a 0,1") == CommandResult { stdout: "63\n" }
    expect run_command("run a --order 1,0").stdout.ends_with("state    finished\n")
  })
}

fn changed_behind_mark() -> CommandResult {
  refused(
    4,
    "the file changed and may be half moved, so it keeps its MOVING: put its latest journal beside "
      + "it, or if you changed cells on purpose, resume with --accept-changes --batches 0 first",
  )
}

test "an older copy of its journal doesn't let forget make a half-moved file loadable"
    with scenarios {
  with_tool(() => {
    header = model.npy_header(model.npy_text("<f8", false, [50, 70]))
    write_file("a", header + model.cell_bytes(model.numbers(3500), 8))
    expect run_command("run a --order 1,0 --scratch 16K --batches 0").exit_code == 0
    backup = read_file_bytes("a.transpose") else panic("the job began")
    expect run_command("resume a --batches 3").exit_code == 0
    write_file("a.transpose", backup)
    expect_refused("forget a", changed_behind_mark())
  })
}

test "whatever fails as a .npy job is dropped, the same command drops it" with scenarios {
  with_tool(() => {
    write_file("a", original_npy())
    expect run_command("run a {npy_job} --batches 0").exit_code == 0
    first = simulate(() => run_command("forget a"))
    expect_every_cell("")
    if first.exit_code != 0 { expect run_command("forget a") == CommandResult {} }
    power_loss()
    expect both_files() == (original_npy(), none)
  })
}

test "a forget and another command at once act as if one ran after the other" with scenarios {
  with_tool(() => {
    write_file("a", small_npy(false, [2, 3], "abcdef"))
    expect run_command("run a --order 1,0 --batches 0").exit_code == 0
    other = each("forget a", "resume a", "run a --order 1,0", "run a --order 0,1")
    check_concurrent("forget a", other, busy: ["another run is working"])
  })
}

fn overtaken() -> CommandResult {
  refused(4, "the file changed, or its job was forgotten, while the cells were being read")
}

test "a forget that's under way doesn't make a .npy file look changed, or its journal missing"
    with scenarios {
  with_tool(() => {
    write_file("a", original_npy())
    expect run_command("run a {npy_job} --batches 0").exit_code == 0
    command = each("status a", "get a 0,1 4,5")
    before = run_command(command)
    operation = each(1..=70)
    (got, seen) = sim.pause_at_file_operation(
      operation,
      1s,
      () => run_command("forget a"),
      _ => run_command(command),
    )

    if operation == 70 { expect seen is none }  // So no operation was left out.
    expect got == CommandResult {}
    answer = seen else return
    expect answer == before or answer == if command == "status a" { no_job() } else { overtaken() }
  })
}
