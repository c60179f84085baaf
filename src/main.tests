// These tests run the real main on a simulated machine.
import server/scenarios { CommandResult, run_command }

fn with_tool(scene: fn()) { scenarios.run(main, autostart: false, scene) }

fn refused(exit_code: Int, message: Str) -> CommandResult {
  CommandResult { exit_code, stderr: "transpose: {message}\n" }
}

test "a preview lists the passes and the cost" with scenarios {
  with_tool(() => {
    expect run_command("plan --shape 100003,99991 --cell 8 --order 1,0").stdout.lines() == [
      "array    100003 x 99991 cells of 8 B, 74.5 GiB in all",
      "becomes  99991 x 100003",
      "pass 1   pad 100004 rows from 99991 to 99992 cells",
      "pass 2   move 2,900,116 pages of 26.9 KiB around cycles",
      "pass 3   shuffle 667 tiles of 114.4 MiB",
      "pass 4   move 2,299,816 pages of 34.0 KiB around cycles",
      "pass 5   trim 99992 rows from 100004 to 100003 cells",
      "memory   232.8 MiB of 256.0 MiB",
      "scratch  115.9 MiB of 128.0 MiB",
      "reads    at most 372.6 GiB",
      "writes   at most 745.3 GiB",
      "batches  at most 3337, with 23367 syncs",
      "time     about 58 minutes on a modest SSD",
    ]
  })
}

test "a job that makes no sense, or doesn't fit, is refused" with scenarios {
  with_tool(() => {
    expect run_command("plan --shape 3,0 --cell 8 --order 1,0")
      == refused(2, "an axis can't have a length of 0")
    expect run_command("plan --shape 4000000000,4000000000 --cell 8 --order 1,0")
      == refused(2, "the array can't be larger than 64 PiB")
    for order in ["0", "1,1", "1,2", "2,1,0"] {
      expect run_command("plan --shape 3,4 --cell 8 --order {order}")
        == refused(2, "--order has to name each axis once, counting from 0")
    }

    expect run_command("plan --shape 3,4 --cell 0 --order 1,0").exit_code == 2
    for limit in ["--memory 1M", "--scratch 12K"] {
      expect run_command("plan --shape 3,4 --cell 8 --order 1,0 {limit}")
        == refused(3, "no plan fits: it takes at least --memory 4194336 --scratch 12304")
    }
  })
}
