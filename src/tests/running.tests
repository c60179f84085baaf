// A job is finished whatever stops it, and reorders its file only once.
import tasks
import server/scenarios {
  CommandResult, check_concurrent, power_loss, read_file_bytes, run_command, write_file,
}
import /src/main { with_tool }
import ./helpers/tool { expect_every_cell, expect_refused, job, refused, transposed }

test "a job is started, looked at and resumed" with scenarios {
  with_tool(() => {
    expect run_command("status a") == refused(4, "no job has been started on the file")
    started = run_command("run a {job} --batches 1")
    expect started.stdout.lines() == [
      "array    5 x 7 cells of 3 B, 105 B in all",
      "becomes  7 x 5",
      "state    unfinished, in pass 1 of 1",
      "pass 1   move 35 pages of 3 B around cycles",
      "batches  1 done, of at most 3",
    ]
    expect run_command("status a") == started

    expect run_command("resume a").stdout.ends_with("state    finished\n")
    expect read_file_bytes("a") == transposed()
    expect run_command("resume b") == refused(1, "b: no such file or folder")
  })
}

test "a job on three axes changes no cell until it's resumed, whatever is refused first"
    with scenarios {
  with_tool(() => {
    letters = "abcdefghijklmnopqrstuvwx"
    write_file("a", letters)
    run = "run a --shape 2,3,4 --cell 1"
    expect_refused(
      "{run} --order 1,2,0 --scratch 12K",
      refused(3, "no plan fits: it takes at least --memory 4195076 --scratch 12290"),
    )
    expect_refused(
      "{run} --order 1,1,0",
      refused(2, "--order has to name each axis once, counting from 0"),
    )

    heading = "array    2 x 3 x 4 cells of 1 B, 24 B in all\nbecomes  3 x 4 x 2\n"
    expect run_command("{run} --order 1,2,0 --batches 0") == CommandResult {
      stdout: heading
        + "state    unfinished, in pass 1 of 1\n"
        + "pass 1   shuffle 1 tile of 24 B\n"
        + "batches  0 done, of at most 1\n",
    }

    expect_refused(
      "{run} --order 1,2,0 --scratch 12290",
      refused(4, "the job was started with higher limits, and its plan doesn't fit these"),
    )
    expect read_file_bytes("a") == letters.bytes

    expect run_command("resume a") == CommandResult { stdout: "{heading}state    finished\n" }
    expect_refused("get a 2,0,0", refused(4, "an index is outside the array's original shape"))
    expect read_file_bytes("a") == "ambncodpeqfrgshtiujvkwlx".bytes
  })
}

test "whatever fails, every cell reads back, and the same command finishes the job" with scenarios {
  with_tool(() => {
    first = simulate(() => run_command("run a {job}"))
    expect_every_cell()
    if first.exit_code == 0 {
      power_loss()
      expect read_file_bytes("a") == transposed()
    }

    expect run_command("run a {job}").exit_code == 0
    power_loss()
    expect read_file_bytes("a") == transposed()
    expect read_file_bytes("a.transpose")?.size == 3 * 4096
    expect read_file_bytes("a.transpose-draft") is none
  })
}

test "runs that overlap reorder the file once" with scenarios {
  with_tool(() => {
    results = simulate(only: [], () => tasks.map_index(3, _ => run_command("run a {job}")))
    busy = refused(4, "another run is working on the file")
    expect results.all(result => result.exit_code == 0 or result == busy)
    expect read_file_bytes("a") == transposed()
  })
}

table Concurrent | arguments: Str {
  run            | "run a --shape 5,7 --cell 3 --order 1,0"
  other_run      | "run a --shape 7,5 --cell 3 --order 1,0"
  resume         | "resume a"
  accept         | "resume a --accept-changes"
  forget         | "forget a"
}

test "two commands at once act as if one ran after the other" (
  first: Concurrent,
  second: Concurrent,
) with scenarios {
  with_tool(() => check_concurrent(first.arguments, second.arguments, busy: [
    "another run is working",
  ]))
}
