// A file that another program has changed is reported, unless its changes are accepted.
import sim
import server/scenarios {
  CommandResult, main_host, power_loss, read_file_bytes, run_command, write_file,
}
import /src/main { with_tool }
import /src/model
import ./helpers/tool {
  Intrusion, both_files, changed, changed_during_run, expect_refused, job, name_lost, original,
  plume_heading, plume_job, plume_moving, refused, transposed,
}

const plume = ".........12.....3......."

fn plume_finished() -> CommandResult {
  CommandResult { stdout: "{plume_heading}state    finished\n" }
}

test "new results in an old file aren't mistaken for a finished job" with scenarios {
  with_tool(() => {
    expect run_command("run a {job}").exit_code == 0
    write_file("a", original())
    expect run_command("run a {job}") == changed()
    expect run_command("forget a") == CommandResult {}
    expect run_command("run a {job}").exit_code == 0
    expect read_file_bytes("a") == transposed()
  })
}

test "new results that are mostly the same aren't mistaken for a finished job" with scenarios {
  with_tool(() => {
    write_file("a", plume)
    expect run_command("run a {plume_job}") == plume_finished()
    write_file("a", ".........45.....6.......")
    expect_refused("run a {plume_job}", changed())
    expect_refused("resume a --accept-changes", changed())
  })
}

test "a backup that's mostly the same isn't mistaken for an unfinished job" with scenarios {
  with_tool(() => {
    write_file("a", plume)
    expect run_command("run a {plume_job} --scratch 12292 --batches 1") == plume_moving(1)

    write_file("a", plume)
    expect_refused("resume a", changed())
  })
}

test "an unfinished job's changed cells can be accepted" with scenarios {
  with_tool(() => {
    write_file("a", plume)
    expect run_command("run a {plume_job} --batches 0") == CommandResult {
      stdout: plume_heading
        + "state    unfinished, in pass 1 of 1\n"
        + "pass 1   shuffle 1 tile of 24 B\n"
        + "batches  0 done, of at most 1\n",
    }

    write_file("a", ".........19.....3.......")
    expect_refused("resume a", changed())
    expect run_command("resume a --accept-changes") == plume_finished()
    expect run_command("get a 1,3 1,4 2,4 0,0") == CommandResult { stdout: "31\n39\n33\n2e\n" }
    expect run_command("resume a {each("", "--accept-changes")}") == plume_finished()
  })
}

test "accepting changes excuses no other refusal" with scenarios {
  with_tool(() => {
    accept = "resume a --accept-changes"
    expect_refused(accept, refused(4, "no job has been started on the file"))
    expect run_command("run a {job} --batches 1").exit_code == 0
    write_file("a", original() + [0])
    expect_refused(accept, changed())

    write_file("a", original())
    var journal = read_file_bytes("a.transpose") else panic("the job began")
    journal[40] ^= 1
    write_file("a.transpose", journal)
    expect_refused(accept, refused(4, "the journal is damaged"))
  })
}

test "whatever fails as changes are accepted, the same command finishes the job" with scenarios {
  with_tool(() => {
    write_file("a", List.filled(105, u8(0)))
    expect run_command("run a {job} --batches 0").exit_code == 0
    write_file("a", original())
    first = simulate(() => run_command("resume a --accept-changes --batches 1"))
    power_loss()
    again = if first.exit_code == 0 { "resume a" } else { "resume a --accept-changes" }
    expect run_command(again).exit_code == 0
    expect read_file_bytes("a") == transposed()
  })
}

test "a write that another program makes during a run isn't called finished" with scenarios {
  with_tool(() => {
    (got, _) = sim.pause_at_file_operation(
      100,
      1s,
      () => run_command("run a {job}"),
      _ => main_host().edit_disk(disk => disk.files["a"][..10].fill(255)),
    )

    expect got == changed_during_run()
    expect_refused("run a {job}", changed())
    expect_refused("resume a", changed())
  })
}

test "whenever another program changes the file in a run, that's reported or does no harm"
    with scenarios {
  set_time_limit(240s)
  with_tool(() => {
    is_resumed = each(false, true)
    intrusion = each(Intrusion.all)
    operation = each(1..=250)
    if is_resumed { expect run_command("run a {job} --batches 2").exit_code == 0 }
    (got, found) = sim.pause_at_file_operation(
      operation,
      1s,
      () => run_command(if is_resumed { "resume a" } else { "run a {job}" }),
      _ => {
        intrusion.make()
        both_files()
      },
    )

    if operation == 250 { expect found is none }  // So no operation was left out.
    (some(cells), journal) = found else return
    if intrusion is :touch { expect got.exit_code == 0 }
    if got.exit_code == 4 {
      expect both_files() == found and got.stdout == ""
    } else if got == name_lost() {
      expect intrusion is :replace | :replace_and_keep
      expect both_files() == (cells, if is_resumed { journal } else { none })
    } else if got.exit_code != 0 {
      // A sync fails once its file has no name, and a read fails if its file has been cut.
      expect got == changed_during_run()
        or (intrusion is :replace and got == refused(1, "a: no such file or folder"))
        or (intrusion is :cut and got == refused(1, "a: it has changed since it was read"))
      expect run_command("resume a").exit_code == 4
    } else if read_file_bytes("a") != transposed() {
      if journal is some(head) {
        // It came after the job, which had given back its scratch space.
        expect head.size == 3 * 4096
        expect_refused("resume a", changed())
      } else {
        // It came before the job.
        expect read_file_bytes("a")
          == model.reordered([5, 7], [1, 0]).flat_map(cell => copy cells[3 * cell..][..3])
      }
    }
  })
}
