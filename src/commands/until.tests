// Stopping at a chosen transaction, by `--until`.
import random
import server/scenarios { CommandResult, read_file_bytes, run_command, write_file }
import ../main {
  cut_power, expect_forecast, expect_foretold, expect_success, failure, missing_up_to, with_replica,
}
import ../model
import ./helpers/demo { bad_backlog, kill_demo_run, part, write_week }
import ./helpers/histories { Few, KilledRun, expect_prefix, prepare, write_history, write_pieces }
import ./helpers/output { numbers_in }

test "runs stop at chosen transactions, through a kill, and a later one goes on" with scenarios {
  with_replica(() => {
    write_week()
    expect_success("check db thu.log mon.log tue.jsonl --until 2", [
      "thu.log: none",
      "mon.log: 1-2, sealed",
      "tue.jsonl: none",
      "readers would see 2 transactions and 2 rows",
    ])

    write_file("slow", "transaction 3 takes 10\nkill at 5\n")
    killed = run_command("apply db log --script slow --until 5")
    expect killed.exit_code == 3 and killed.stderr.contains("killed")
    expect killed.stdout.lines() == [
      "applied 3 transactions on 4 workers: 3 ticks of work in 5 ticks",
      "readers see 2 transactions and 2 rows",
      "gaps: 3",
      "finished past a gap: 4",
      "longest dependency chain: 2 transactions, 2 ticks",
      "  2 took 1 tick",
      "  4 took 1 tick, after 2 because of parent users id=2",
      "still running at the kill: 3",
    ]

    expect_success("apply db thu.log tue.jsonl --workers 2 --until 5", [
      "applied 2 transactions on 2 workers: 2 ticks of work in 2 ticks",
      "skipped 1 transaction already applied",
      "readers see 5 transactions and 4 rows",
      "longest dependency chain: 2 transactions, 2 ticks",
      "  3 took 1 tick",
      `  5 took 1 tick, after 3 because of unique value users email="ann@example.org"`,
      "that chain alone limited the run's speed",
    ])

    expect run_command("apply db log --until 4")
      == failure(1, "readers are already at transaction 5, past 4")
    expect run_command("check db wed.log tue.jsonl --until 7") == CommandResult {
      ..failure(1, "missing from the logs and the replica: 7"),
      stdout: """
        wed.log: 5-6, sealed
        tue.jsonl: 3-5, not sealed
        missing: 7
        readers would see 6 transactions and 5 rows

        """,
    }

    expect_success("apply db log --until 7", [
      "applied 2 transactions on 4 workers: 2 ticks of work in 1 tick",
      "skipped 5 transactions already applied",
      "readers see 7 transactions and 6 rows",
      "longest dependency chain: 1 transaction, 1 tick",
      "  6 took 1 tick",
      "that chain alone limited the run's speed",
    ])

    expect_success("apply db thu.log", [
      "applied 1 transaction on 4 workers: 2 ticks of work in 2 ticks",
      "skipped 1 transaction already applied",
      "readers see 8 transactions and 4 rows",
      "longest dependency chain: 1 transaction, 2 ticks",
      "  8 took 2 ticks",
      "that chain alone limited the run's speed",
    ])
  })
}

test "the transaction to stop at is a whole number of at least 1" with scenarios {
  with_replica(() => {
    for wrong in ["0", "-1", "2.5", "two", ""] {
      for command in ["apply", "check"] {
        result = run_command("{command} db log --until {wrong}")
        expect result.exit_code == 2 and result.stderr.contains("--until")
      }
    }
  })
}

test "a misfit past the stop is no problem, and readers who are there or past it stay"
    with scenarios {
  with_replica(() => {
    write_file("bad", bad_backlog())
    four = "readers would see 4 transactions and 3 rows"
    expect_forecast("bad --until 4", 0, ["bad: 1-4, not sealed", four])

    saved = read_file_bytes("db/replica")
    expect_success("apply db bad log --until 4", [
      "applied 0 transactions on 4 workers: 0 ticks of work in 0 ticks",
      "skipped 4 transactions already applied",
      "readers see 4 transactions and 3 rows",
    ])

    write_file("late", part(7, 8))
    expect_forecast("late --until 4", 0, ["late: none", four])
    expect_forecast("late --until 3", 1, ["late: none", four])
    expect_forecast("late log --until 3", 1, ["late: none", "log: 1-3, not sealed", four])
    expect run_command("{each("apply", "check")} db db --until 3").exit_code == 2
    expect read_file_bytes("db/replica") == saved
  })
}

test "one log that ends before the stop has numbers missing, unless there's more to say"
    with scenarios {
  with_replica(() => {
    until = Int.max_value()
    (log, message, position) = each(
      ("", "missing from the logs and the replica: 1-{until}", 0),
      (part(1, 2), "missing from the logs and the replica: 3-{until}", 2),
      (part(1, 2) + part(4, 8), "the log goes from transaction 2 to 4", 2),
      (part(2, 3), "the log starts at transaction 2, but the replica needs 1 next", 0),
      (bad_backlog(), "transaction 5 can't be applied: the row users id=2 already exists", 4),
    )

    write_file("short", log)
    checked = run_command("check db short --until {until}")
    applied = run_command("apply db short --until {until}")
    expect applied.exit_code == 1 and applied.stderr == "catchup: {message}\n"
    expect checked.stdout.contains("-{until}\nreaders would see {position} transactions")
    expect_foretold(checked, applied)
  })
}

test "a run that would carry readers past the stop is refused, until a rewind" with scenarios {
  with_replica(() => {
    kill_demo_run()
    held = [run_command("status db"), run_command("read db")]
    until = each(3, 5)
    checked = run_command("check db log --until {until}")
    applied = run_command("apply db log --until {until} --window 1 --batch 1 --trace")
    reason = "since {until + 1} has finished past a gap. Run `catchup rewind` first"
    expect applied == failure(1, "readers can't stop at transaction {until}, {reason}")
    expect_foretold(checked, applied)
    expect [run_command("status db"), run_command("read db")] == held

    expect run_command("rewind db").exit_code == 0
    expect run_command("apply db log --until {until}").exit_code == 0
    expect missing_up_to(8) == numbers_in("{until + 1}-8")
  })
}

test "what has finished past the stop refuses no other run, and only a misfit forgets it"
    with scenarios {
  with_replica(() => {
    kill_demo_run()
    write_file("three", part(3, 3))
    write_file("bad", bad_backlog())
    (arguments, message, left) = each(
      ("log --until 2", "", "3, 5, 7-8"),
      ("three --until 4", "", "5, 7-8"),
      ("bad log --until 4", "", "5, 7-8"),
      ("three --until 5", "missing from the logs and the replica: 5", "5, 7-8"),
      ("bad log --until 5", "bad and log differ on transaction 5", "5, 7-8"),
      ("bad --until 5", "transaction 5 can't be applied: the row users id=2 already exists", "5-8"),
    )

    checked = run_command("check db {arguments}")
    applied = run_command("apply db {arguments}")
    expect applied.stderr.trim_prefix("catchup: ").trim() == message
    expect applied.exit_code == Int(message != "") and missing_up_to(8) == numbers_in(left)
    expect_foretold(checked, applied)
  })
}

test "a run that stops at a transaction is that of a log that was cut there by hand" (
  seed: u32,
  until: Few,
  runs: [KilledRun; 2],
) with scenarios {
  with_replica(() => {
    commits = model.history(seed, 8, ends_badly: true)
    write_file("cut", model.log_of(commits[..until]))
    var rng = random.new(seed)
    expect run_command("init twin schema").exit_code == 0
    for index, run in runs {
      options = prepare(run, is_killed: index == 0)
      expect run_command("apply db {write_pieces(edit rng, commits)} {options} --until {until}")
        == run_command("apply twin cut {options}")
    }
  })
}

test "whatever fails, readers don't pass the stop, and the next run brings them to it"
    with scenarios {
  with_replica(() => {
    commits = write_history(7, 9)
    command = "apply db log --script uneven --batch 1 --until 5"
    _ = simulate(() => run_command(command))
    expect missing_up_to(9).last_items(4) == [6, 7, 8, 9]
    expect run_command(command).exit_code == 0

    cut_power()
    expect expect_prefix(run_command("read db"), commits) == 5
  })
}
