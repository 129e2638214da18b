// Forgetting what finished past a gap, by `rewind`.
import server/scenarios { CommandResult, check_all_or_nothing, run_command, write_file }
import ../main { missing_up_to, with_replica }
import ./helpers/demo { bad_backlog, kill_demo_run }

test "after a rewind, the right log replaces what a bad one left past a gap" with scenarios {
  with_replica(() => {
    // The run has found that 5 doesn't fit, but is killed while it waits for 3, and so keeps 6.
    write_file("bad", bad_backlog())
    expect run_command("apply db bad --script kill").exit_code == 3
    expect missing_up_to(8) == [3, 5, 7, 8]
    expect run_command("apply db log").stderr.contains("run `catchup rewind` first")

    seen = run_command("read db")
    expect run_command("rewind db")
      == CommandResult { stdout: "readers see 2 transactions and 2 rows\n" }
    expect run_command("read db") == seen
    expect run_command("apply db log").stdout.starts_with("applied 6 transactions")
    expect run_command("read db").stdout.contains("desk")
  })
}

test "whatever fails, a rewind happens whole or not at all" with scenarios {
  with_replica(() => {
    kill_demo_run()
    check_all_or_nothing("rewind db", reads: ["status db", "read db"])
  })
}
