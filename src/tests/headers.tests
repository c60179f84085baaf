// The bytes that --header passes over are left alone, and their size is part of the job.
import server/scenarios { CommandResult, read_file_bytes, run_command, write_file }
import /src/main { with_tool }
import ./helpers/tool { expect_refused, job, refused, small_heading, small_job }

test "a header is passed over, and can be edited while its job is unfinished" with scenarios {
  with_tool(() => {
    write_file("a", "HEAD\nabcdef")
    heading = "{small_heading}header   5 B\n"
    expect run_command("plan {small_job} --header 5").stdout.starts_with("{heading}pass 1 ")
    expect run_command("run a {small_job} --header 5 --batches 0") == CommandResult {
      stdout: heading
        + "state    unfinished, in pass 1 of 1\n"
        + "pass 1   shuffle 1 tile of 6 B\n"
        + "batches  0 done, of at most 1\n",
    }

    write_file("a", "head\nabcdef")
    expect run_command(each("run a --order 1,0", "run a {small_job} --header 5"))
      == CommandResult { stdout: "{heading}state    finished\n" }
    expect read_file_bytes("a") == "head\nadbecf".bytes
    expect run_command("get a 0,1 1,0 1,2") == CommandResult { stdout: "62\n64\n66\n" }
  })
}

test "a job remembers its header's size" with scenarios {
  with_tool(() => {
    write_file("a", "HEAD\nabcdef")
    other = each("--header 4", "--header 0", "")
    expect run_command("run a {small_job} --header 5 --batches 0").exit_code == 0
    expect_refused(
      "run a {small_job} {other}",
      refused(4, "a different job is unfinished, so resume that first"),
    )
    expect run_command("resume a").exit_code == 0
    expect_refused(
      "run a {small_job} {other}",
      refused(4, "a different job has reordered the file, so forget that first"),
    )
    expect_refused(
      "get a 0,1 --shape 2,3 --cell 1 {other}",
      refused(4, "the file's job was started with a different --header"),
    )
  })
}

test "with no job, a header has to make up the file's size" with scenarios {
  with_tool(() => {
    write_file("a", "hi\naAbBcCdDeEfF")
    expect run_command("get a 0,1 1,2 --shape 2,3 --cell 2 --header 3")
      == CommandResult { stdout: "6242\n6646\n" }
    for command in ["get a 0,1", "run a --order 1,0"] {
      expect_refused(
        "{command} --shape 2,3 --cell 2 --header {each("2", "1K", "64P")}",
        refused(4, "the file's size isn't --header plus the product of --shape and --cell"),
      )
      expect run_command("{command} --header 3").exit_code == 2
    }
  })
}

test "a header of 0 bytes is no header" with scenarios {
  with_tool(() => {
    expect run_command("plan {job} --header 0") == run_command("plan {job}")
    expect run_command("run a {job} --header 0 --batches 1")
      == run_command("run a {job} --batches 0")
  })
}
