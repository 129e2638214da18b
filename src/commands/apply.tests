// Runs of `apply` on one log, and what they report.
import server/scenarios { run_command, write_file }
import ../main { with_replica }
import ../model
import ../shop { delete, empties, insert, line, order, update, user }
import ./helpers/demo { part }
import ./helpers/histories { KilledRun }
import ./helpers/output { finished_in, numbers_in, started_in }

test "the demo is killed with gaps, and another number of workers fills them" with scenarios {
  with_replica(() => {
    killed = run_command("apply db log --workers 3 --script kill --trace")
    expect killed.exit_code == 3
    expect killed.stderr == "catchup: killed at tick 6, as the script says\n"
    expect killed.stdout == """
      tick 0: worker 1 starts 1
      tick 0: worker 2 starts 2
      tick 1: worker 1 finishes 1, no gaps up to 1
      tick 1: worker 1 starts 3
      tick 1: worker 3 starts 6
      tick 2: worker 2 finishes 2, no gaps up to 2
      tick 2: worker 3 finishes 6, no gaps up to 2
      tick 2: worker 2 starts 4
      tick 3: worker 2 finishes 4, no gaps up to 2
      tick 3: worker 2 starts 8
      applied 4 transactions on 3 workers: 5 ticks of work in 6 ticks
      readers see 2 transactions and 2 rows
      gaps: 3, 5
      finished past a gap: 4, 6
      longest dependency chain: 2 transactions, 3 ticks
        2 took 2 ticks
        4 took 1 tick, after 2 because of parent users id=2
      still running at the kill: 3, 8

      """
    expect run_command("status db").stdout
      == "readers see 2 transactions and 2 rows\ngaps: 3, 5\nfinished past a gap: 4, 6\n"
    expect run_command("read db").stdout.lines() == [
      `{"position":2}`,
      `{"table":"users","row":{"id":1,"email":"ann@example.org","name":"Ann"}}`,
      `{"table":"users","row":{"id":2,"email":"bo@example.org","name":"Bo"}}`,
    ]

    resumed = run_command("apply db log --workers 2")
    expect resumed.exit_code == 0 and resumed.stdout.starts_with("""
      applied 4 transactions on 2 workers: 5 ticks of work in 3 ticks
      skipped 4 transactions already applied
      readers see 8 transactions and 4 rows
      """)
    expect run_command("read db orders").stdout.lines() == [
      `{"position":8}`,
      `{"table":"orders","row":{"id":11,"user":1,"item":"desk"}}`,
      `{"table":"orders","row":{"id":12,"user":3,"item":"rug"}}`,
    ]
    expect run_command("apply db log").stdout.starts_with("applied 0 transactions")
  })
}

test "nothing starts past the window, and a kill comes after what ends on its tick" with scenarios {
  with_replica(() => {
    write_file("empty", empties([1, 2, 3, 4]))
    write_file("slow", "transaction 1 takes 3\nkill at 3")
    expect run_command("apply db empty --window 2 --script slow --trace").stdout.starts_with("""
      tick 0: worker 1 starts 1
      tick 0: worker 2 starts 2
      tick 1: worker 2 finishes 2, no gaps up to 0
      tick 3: worker 1 finishes 1, no gaps up to 2
      tick 3: worker 1 starts 3
      tick 3: worker 2 starts 4
      applied 2 transactions
      """)
  })
}

test "each report tells what its run did, through kills and a misfit" with scenarios {
  with_replica(() => {
    write_file("five", part(1, 5))
    expect run_command("apply db five").exit_code == 0

    write_file("slow", "transaction 6 takes 10\nkill at 5")
    expect run_command("apply db log --script slow").stdout.lines() == [
      "applied 2 transactions on 4 workers: 3 ticks of work in 5 ticks",
      "skipped 5 transactions already applied",
      "readers see 5 transactions and 4 rows",
      "gaps: 6",
      "finished past a gap: 7-8",
      "longest dependency chain: 1 transaction, 2 ticks",
      "  8 took 2 ticks",
      "still running at the kill: 6",
    ]

    write_file("six", line(6, [delete(order(99, 1, "desk"))]))
    expect run_command("apply db six").stdout.lines() == [
      "applied 0 transactions on 4 workers: 0 ticks of work in 0 ticks",
      "forgot 2 transactions that finished past a gap",
      "readers see 5 transactions and 4 rows",
    ]

    write_file("now", "kill at 0")
    expect run_command("apply db log --script now").stdout.lines() == [
      "applied 0 transactions on 4 workers: 0 ticks of work in 0 ticks",
      "skipped 5 transactions already applied",
      "readers see 5 transactions and 4 rows",
      "still running at the kill: 6-8",
    ]

    expect run_command("apply db log --workers 1").stdout.lines() == [
      "applied 3 transactions on 1 worker: 4 ticks of work in 4 ticks",
      "skipped 5 transactions already applied",
      "readers see 8 transactions and 4 rows",
      "longest dependency chain: 1 transaction, 2 ticks",
      "  8 took 2 ticks",
      "waiting for a worker or for the window added 2 ticks",
    ]
    expect run_command("read db orders").stdout.lines() == [
      `{"position":8}`,
      `{"table":"orders","row":{"id":11,"user":1,"item":"desk"}}`,
      `{"table":"orders","row":{"id":12,"user":3,"item":"rug"}}`,
    ]
  })
}

test "a killed run reports each transaction that it started as applied or as still running" (
  seed: u32,
  runs: [KilledRun; 2],
) with scenarios {
  with_replica(() => {
    // The misfit never starts, though a run may have found it by the kill.
    write_file("log", model.log_of(model.history(seed, 10, ends_badly: true)))
    for run in runs {
      write_file("kill", "worker 1 takes 9 1\nworker 2 takes 1 4\nkill at {run.tick}")
      options = "--workers {run.workers} --window {run.window}"
      traced = run_command("apply db log {options} --script kill --trace")
      finished = finished_in(traced)
      unfinished = started_in(traced).filter(seq => not finished.has(seq))
      printed = traced.stdout.lines().filter(text => not text.starts_with("tick "))
      expect printed[0].starts_with("applied {finished.size} transaction")
      expect traced.exit_code == if unfinished.is_empty() { 1 } else { 3 }

      listed = printed[printed.size - 1].strip_prefix("still running at the kill: ")
      expect (listed.map(spans => numbers_in(spans)) else []) == unfinished
      if traced.exit_code == 3 {
        expect printed[0].trim_suffix("s").ends_with(" of work in {run.tick} tick")
        expect not traced.stdout.contains("limited") and not traced.stdout.contains("waiting")
      }
    }
  })
}

test "the report gives the chain, and says whether it was the only limit" with scenarios {
  with_replica(() => {
    (workers, verdict) = each(
      (3, "that chain alone limited the run's speed"),
      (1, "waiting for a worker or for the window added 5 ticks"),
    )

    write_file("slow", "transaction 3 takes 10")
    expect run_command("apply db log --workers {workers} --script slow").stdout.lines()[2..] == [
      "longest dependency chain: 4 transactions, 13 ticks",
      "  1 took 1 tick",
      "  3 took 10 ticks, after 1 because of row users id=1",
      `  5 took 1 tick, after 3 because of unique value users email="ann@example.org"`,
      "  7 took 1 tick, after 5 because of parent users id=3",
      verdict,
    ]
  })
}

test "a long chain's middle is left out unless it's asked for" with scenarios {
  with_replica(() => {
    var log = line(1, [insert(user(1, "1"))])
    for seq in 2..=30 {
      log.add(line(seq, [update(user(1, "{seq - 1}"), user(1, "{seq}"))]))
    }

    write_file("long", log)

    is_whole = each(false, true)
    printed =
      run_command(if is_whole { "apply db long --whole-chain" } else { "apply db long" }).stdout
    expect printed.contains("\n  ... 10 more, which --whole-chain shows\n  21 took") != is_whole
    for seq in 1..=30 {
      expect printed.contains("\n  {seq} took") == (is_whole or seq <= 10 or seq > 20)
    }
  })
}
