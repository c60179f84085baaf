// `get` prints each cell's own bytes, at any stage and whichever commands overtake it.
import codec
import sim
import splitmix
import tasks
import server/scenarios { CommandResult, read_file_bytes, run_command, write_file }
import /src/main { with_tool }
import /src/model
import ./helpers/tool {
  expect_every_cell, job, not_npy, npy_job, original_npy, plume_job, plume_moving, refused,
  transposed, unfinished,
}

test "a cell has the same index before, during and after its job" with scenarios {
  with_tool(() => {
    expect run_command("get a 0,1") == not_npy()
    expect run_command("get a 0,1 --shape 5,7").exit_code == 2
    expect run_command("get a 0,1 --shape 5,7 --cell 2")
      == refused(4, "the file's size isn't the product of --shape and --cell")
    for _ in 0..5 {
      expect_every_cell()
      expect run_command("run a {job} --batches 1").exit_code == 0
      expect run_command("get a 0,1 4,6") == CommandResult { stdout: "010305\n224568\n" }
    }

    for index in ["5,0", "0,7", "0", "0,0,0"] {
      expect run_command("get a {index}")
        == refused(4, "an index is outside the array's original shape")
    }

    expect run_command("get a 0,1 --shape 7,5 --cell 3")
      == refused(4, "the file's job was started with a different --shape or --cell")
  })
}

test "a long cell is printed to its end, before and after its job" with scenarios {
  with_tool(() => {
    cells = List.filled_by(6, at => "abcdef"[at..=at].repeat(64) + "<end{at}>")
    write_file("a", cells.join(""))
    expect run_command("get a 0,1 1,0 --shape 2,3 --cell 70")
      == CommandResult { stdout: "{"62".repeat(64)}3c656e64313e\n{"64".repeat(64)}3c656e64333e\n" }

    expect run_command("run a --shape 2,3 --cell 70 --order 1,0") == CommandResult {
      stdout: "array    2 x 3 cells of 70 B, 420 B in all\nbecomes  3 x 2\nstate    finished\n",
    }

    expect run_command("get a 1,1 0,2 0,1") == CommandResult {
      stdout: "{"65".repeat(64)}3c656e64343e\n"
        + "{"63".repeat(64)}3c656e64323e\n"
        + "{"62".repeat(64)}3c656e64313e\n",
    }
  })
}

type Bits = Int where 0 <= it <= 13

type CellNumber = Int where 0 <= it < 6

type Picks = List<CellNumber> where it.size > 0

test "get prints every byte of each cell that's named, in order, at any stage" (
  bits: Bits,
  extra: u8,
  picks: Picks,
  seed: u64,
) with scenarios {
  with_tool(() => {
    size = (1 << bits) + Int(extra)
    contents = List.filled_by(6 * size, at => u8.wrap(splitmix.mix(seed +% u64(at))))
    write_file("a", contents)
    array = "a --shape 2,3 --cell {size}"
    indexes = picks.map(cell => "{cell / 3},{cell % 3}").join(" ")
    stdout = picks.map(cell => "{codec.hex(contents[cell * size..][..size])}\n").join("")
    for batches in [0, 1, 100] {
      expect run_command("get {array} {indexes}") == CommandResult { stdout }
      limits = "--scratch {3 * 4096 + 2 * size} --batches {batches}"
      expect run_command("run {array} --order 1,0 {limits}").exit_code == 0
    }

    expect run_command("get a {indexes}") == CommandResult { stdout }
  })
}

test "cells that share a cycle are read in any order, and any number of times" with scenarios {
  with_tool(() => {
    letters = "ABCDEFGHIJKLMNOPQRSTUVWX"
    write_file("a", letters)
    expect run_command("run a {plume_job} --scratch 12292 --batches 2") == plume_moving(2)
    expect run_command("get a 3,1 0,1 2,1 1,1 0,1 3,5 0,4 2,4 3,0 0,0 3,1")
      == CommandResult { stdout: "54\n42\n4e\n48\n42\n58\n45\n51\n53\n41\n54\n" }

    expect run_command("forget a") == unfinished()
    expect run_command("resume a --batches 3") == plume_moving(5)
    indexes = model.indexes([4, 6]).map(index => "{index[0]},{index[1]}").join(" ")
    expect run_command("get a {indexes}")
      == CommandResult { stdout: letters.bytes.map(letter => "{codec.hex([letter])}\n").join("") }
  })
}

test "cells read back while a run is moving them" with scenarios {
  with_tool(() => {
    _ = simulate(only: [], () => tasks.map_index(3, at => {
      if at == 0 { expect run_command("run a {job}").exit_code == 0 } else { expect_every_cell() }
    }))

    expect read_file_bytes("a") == transposed()
  })
}

test "a run that begins partway through a read doesn't change what it reads" with scenarios {
  with_tool(() => {
    if each(false, true) { expect run_command("run a {job} --batches 1").exit_code == 0 }
    operation = each(1..=80)
    (_, run) = sim.pause_at_file_operation(
      operation,
      1s,
      () => expect_every_cell(),
      _ => run_command("run a {job}"),
    )
    if operation == 80 { expect run is none }  // So no operation was left out.
    if run is some(result) {
      expect result.exit_code == 0 and read_file_bytes("a") == transposed()
    }
  })
}

test "a read that's held up while a whole job comes and goes prints no wrong cell" with scenarios {
  with_tool(() => {
    _ = tasks.sleep(1s)  // The file was written some time ago.
    (got, _) = sim.pause_at_file_operation(
      9,
      1s,
      () => run_command("get a --shape 5,7 --cell 3 0,1 0,1 0,1 0,1 0,1 0,1 0,1 0,1"),
      _ => {
        expect run_command("run a {job}").exit_code == 0
        expect run_command("forget a").exit_code == 0
      },
    )
    expect got.stdout.lines().all(line => line == "010305")
  })
}

// These take a file through one job after another.
fn life_step(step: Int) -> Text {
  if step % 3 == 0 {
    "run a {job} --batches 1"
  } else if step % 3 == 1 {
    "resume a"
  } else {
    "forget a"
  }
}

test "a read gives the cells of one moment, whichever commands overtake it" with scenarios {
  set_time_limit(120s)
  with_tool(() => {
    get = "get a --shape 5,7 --cell 3 0,1 1,3 3,2 4,5"
    start = each(0..3)
    end = start + each(1..=4)
    operation = each(1..=50)
    for step in 0..start { expect run_command(life_step(step)).exit_code == 0 }
    _ = tasks.sleep(1s)

    before = run_command(get)
    (got, later) = sim.pause_at_file_operation(
      operation,
      1s,
      () => run_command(get),
      _ => {
        var answers = List<CommandResult>()
        for step in start..end {
          expect run_command(life_step(step)).exit_code == 0
          answers.push(run_command(get))
        }

        answers
      },
    )

    if operation == 50 { expect later is none }  // So no operation was left out.
    is_forgotten = end > 2
    expect got == before
      or (later is some(answers) and answers.has(got))
      or (is_forgotten and got.exit_code == 4 and got.stdout == "")
  })
}

test "a read that's overtaken by a forget and another job prints no wrong cell" with scenarios {
  set_time_limit(120s)
  with_tool(() => {
    write_file("a", original_npy())
    expect run_command("run a {npy_job} --batches 0").exit_code == 0
    before = run_command("get a 0,1 1,3 4,5")
    operation = each(1..=60)
    (got, later) = sim.pause_at_file_operation(
      operation,
      1s,
      () => run_command("get a 0,1 1,3 4,5"),
      _ => [run_command("forget a"), run_command("run a {npy_job} --batches 1")],
    )

    if operation == 60 { expect later is none }  // So no operation was left out.
    if later is some(results) { expect results.all(result => result.exit_code == 0) }
    expect got == before or (later is not none and got.exit_code == 4 and got.stdout == "")
  })
}
