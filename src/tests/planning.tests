// What a preview says, and which jobs are refused before they start.
import server/scenarios { CommandResult, read_file_bytes, run_command, write_file }
import /src/main { with_tool }
import ./helpers/tool {
  both_files, expect_refused, job, not_npy, original, refused, small_job, small_npy,
}

test "a preview lists the passes and the cost" with scenarios {
  with_tool(() => {
    expect run_command("plan --shape 100003,99991 --cell 8 --order 1,0").stdout.lines() == [
      "array    100003 x 99991 cells of 8 B, 74.5 GiB in all",
      "becomes  99991 x 100003",
      "pass 1   pad 100004 rows from 99991 to 99992 cells",
      "pass 2   move 2,900,116 pages of 26.9 KiB around cycles",
      "pass 3   shuffle 667 tiles of 114.4 MiB",
      "pass 4   move 2,299,816 pages of 34.0 KiB around cycles",
      "pass 5   trim 99992 rows from 100004 to 100003 cells",
      "memory   232.8 MiB of 256.0 MiB",
      "scratch  115.9 MiB of 128.0 MiB",
      "reads    at most 521.6 GiB",
      "writes   at most 745.3 GiB",
      "batches  at most 3337, with 23367 syncs",
      "time     about 63 minutes on a modest SSD",
    ]
  })
}

test "a job of one batch, or of none, has a preview too" with scenarios {
  with_tool(() => {
    expect run_command("plan --shape 2,3,4 --cell 1 --order 1,2,0") == CommandResult {
      stdout: "array    2 x 3 x 4 cells of 1 B, 24 B in all\n"
        + "becomes  3 x 4 x 2\n"
        + "pass 1   shuffle 1 tile of 24 B\n"
        + "memory   4.0 MiB of 256.0 MiB\n"
        + "scratch  12.0 KiB of 128.0 MiB\n"
        + "reads    at most 12.1 KiB\n"
        + "writes   at most 32.1 KiB\n"
        + "batches  at most 1, with 15 syncs\n"
        + "time     about 0.0 s on a modest SSD\n",
    }

    expect run_command("plan --shape 1,6,1 --cell 2 --order 2,1,0") == CommandResult {
      stdout: "array    1 x 6 x 1 cells of 2 B, 12 B in all\n"
        + "becomes  1 x 6 x 1\n"
        + "passes   none, as the cells are in that order already\n"
        + "memory   4.0 MiB of 256.0 MiB\n"
        + "scratch  12.0 KiB of 128.0 MiB\n"
        + "reads    at most 12.1 KiB\n"
        + "writes   at most 16.0 KiB\n"
        + "batches  at most 0, with 8 syncs\n"
        + "time     about 0.0 s on a modest SSD\n",
    }
  })
}

test "a job that makes no sense, or doesn't fit, is refused" with scenarios {
  with_tool(() => {
    expect run_command("plan --shape 3,0 --cell 8 --order 1,0")
      == refused(2, "an axis can't have a length of 0")
    expect run_command("plan --shape 4000000000,4000000000 --cell 8 --order 1,0")
      == refused(2, "the array can't be larger than 64 PiB")
    for order in ["0", "1,1", "1,2", "2,1,0"] {
      expect run_command("plan --shape 3,4 --cell 8 --order {order}")
        == refused(2, "--order has to name each axis once, counting from 0")
    }

    expect run_command("plan --shape 3,4 --cell 0 --order 1,0").exit_code == 2
    for limit in ["--memory 1M", "--scratch 12K"] {
      expect run_command("plan --shape 3,4 --cell 8 --order 1,0 {limit}")
        == refused(3, "no plan fits: it takes at least --memory 4194848 --scratch 12304")
    }
  })
}

test "if no plan fits, the file is left untouched" with scenarios {
  with_tool(() => {
    expect run_command("run a {job} --memory 1K").exit_code == 3
    expect read_file_bytes("a") == original() and read_file_bytes("a.transpose") is none
  })
}

test "a file's preview goes by its .npy header, and changes nothing" with scenarios {
  with_tool(() => {
    (is_fortran, order, becomes, passes) = each(
      (false, "1,0", "3 x 2", "pass 1   shuffle 1 tile of 6 B"),
      (false, "0,1", "2 x 3", "passes   none, as the cells are in that order already"),
      (true, "0,1", "2 x 3", "pass 1   shuffle 1 tile of 6 B"),
      (true, "1,0", "3 x 2", "passes   none, as the cells are in that order already"),
    )
    write_file("a", small_npy(is_fortran, [2, 3], "abcdef"))
    expect run_command("plan a --order {order}").stdout.lines()[..4]
      == ["array    2 x 3 cells of 1 B, 6 B in all", "becomes  {becomes}", "header   128 B", passes]
    expect both_files() == (small_npy(is_fortran, [2, 3], "abcdef"), none)
  })
}

test "a file's preview goes by its job, if it has one" with scenarios {
  with_tool(() => {
    write_file("a", "HEAD\nabcdef")
    expect_refused("{each("plan", "run")} a --order 1,0", not_npy())
    expect run_command("run a {small_job} --header 5 --batches {each(0, 1)}").exit_code == 0
    expect run_command("plan a --order 1,0") == run_command("plan {small_job} --header 5")
  })
}

test "a preview takes a file or a shape, and not both" with scenarios {
  with_tool(() => {
    expect run_command(each("plan a {small_job}", "plan --order 1,0"))
      == refused(2, "plan takes either a file, or --shape and --cell")
    expect run_command(
      "plan a --order 1,0 {each("--shape 2,3", "--cell 1", "--header 0")}"
    ).exit_code == 2
  })
}
