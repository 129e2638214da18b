// `apply` of a log that has a fault or a misfit, or that contradicts the replica.
import server/scenarios { run_command, write_file }
import ../main { cut_power, expect_refusal, missing_up_to, with_replica }
import ../shop { insert, line, order, user }
import ./helpers/demo { backlog, bad_backlog, kill_demo_run, part }

test "a log is applied up to its first fault, and a mended one goes on from there" with scenarios {
  with_replica(() => {
    first = line(1, [insert(user(1, "a"))])
    third = line(3, [insert(user(3, "c"))])
    match each(0, 1, 2) {
      0 => expect_refusal("{first}\n{third[..20]}", "line 3 of the log: ", 1)
      1 => expect_refusal(first + third, "the log goes from transaction 1 to 3", 1)
      else => expect_refusal(
        first + line(2, [insert(order(1, 9))]) + third,
        "transaction 2 can't be applied: the parent users id=9 doesn't exist",
        1,
      )
    }

    write_file("mended", line(2, [insert(order(1, 1))]) + third.trim())
    expect run_command("apply db mended").stdout.contains("readers see 3 transactions and 3 rows")
  })
}

test "a changed byte or a cut never costs the transactions before it" (position: u16, new_byte: u8?)
    with scenarios {
  var damaged = copy backlog
  index = Int(position) % damaged.size
  if new_byte is some(byte) { damaged[index] = byte } else { damaged.truncate(index) }
  with_replica(() => {
    write_file("damaged", damaged)
    result = run_command("apply db damaged")
    expect result.exit_code == if result.stderr.is_empty() { 0 } else { 1 }
    expect missing_up_to(backlog[..index].count(byte => byte == '\n')).is_empty()
  })
}

test "a log that contradicts the replica changes nothing" with scenarios {
  with_replica(() => {
    kill_demo_run()
    status = run_command("status db")
    expect_refusal(line(4, []), "the log starts at transaction 4, but the replica needs 3 next", 2)
    expect_refusal(line(2, []), "transaction 2 in the log isn't the one that readers have seen", 2)
    expect_refusal(
      line(3, [insert(order(10, none))]),
      "transaction 3 in the log conflicts with 4",
      2,
    )

    // A small window doesn't let the gap be filled before the contradiction is found.
    write_file("other", backlog.utf8_lossy().replace("desk", "sofa"))
    expect run_command("apply db other --window 1").stderr
      .contains("transaction 6 in the log isn't")
    expect run_command("apply db other --window 1 --batch 1 --trace").stdout.is_empty()
    expect run_command("status db") == status
  })
}

test "readers are never shown what a refused log left past a gap" with scenarios {
  with_replica(() => {
    write_file("bad", bad_backlog())
    refused = run_command("apply db bad")
    expect refused.exit_code == 1
    expect refused.stderr
      == "catchup: transaction 5 can't be applied: the row users id=2 already exists\n"

    write_file("five", part(1, 5))
    expect run_command("apply db five").stdout.lines() == [
      "applied 1 transaction on 4 workers: 1 tick of work in 1 tick",
      "skipped 4 transactions already applied",
      "readers see 5 transactions and 4 rows",
      "longest dependency chain: 1 transaction, 1 tick",
      "  5 took 1 tick",
      "that chain alone limited the run's speed",
    ]

    expect refused.stdout.lines() == [
      "applied 5 transactions on 4 workers: 5 ticks of work in 2 ticks",
      "forgot 1 transaction that finished past a gap",
      "readers see 4 transactions and 3 rows",
      "longest dependency chain: 2 transactions, 2 ticks",
      "  1 took 1 tick",
      "  3 took 1 tick, after 1 because of row users id=1",
      "that chain alone limited the run's speed",
    ]

    expect run_command("apply db log").exit_code == 0
    expect run_command("read db").stdout.contains("desk")
  })
}

test "a misfit forgets what an earlier run left past a gap, and no other fault does"
    with scenarios {
  with_replica(() => {
    kill_demo_run()
    expect_refusal(line(2, [])[..9], "line 1 of the log: ", 2)
    expect_refusal(line(1, []) + line(3, []), "the log goes from transaction 1 to 3", 2)
    expect missing_up_to(8) == [3, 5, 7, 8]

    write_file("bad", line(3, [insert(order(20, 9))]))
    expect run_command("apply db bad").stdout.lines() == [
      "applied 0 transactions on 4 workers: 0 ticks of work in 0 ticks",
      "forgot 2 transactions that finished past a gap",
      "readers see 2 transactions and 2 rows",
    ]
    expect run_command("apply db bad").stdout.lines()[1..]
      == ["readers see 2 transactions and 2 rows"]
  })
}

test "whatever fails, a reported misfit leaves just the transactions before it" with scenarios {
  with_replica(() => {
    // A killed run leaves 4 and the wrong 6 past a gap, and the next is refused at 3 or at 5.
    write_file("bad", bad_backlog())
    kill_demo_run("bad")
    misfit = each(3, 5)
    if misfit == 3 { write_file("bad", line(3, [insert(order(20, 9))])) }

    command = "apply db bad --batch {each(1, 1000)}"
    var refused = simulate(() => run_command(command))
    if refused.exit_code != 1 or refused.stderr.contains("of the log: it can't be read") {
      refused = run_command(command)
    }

    expect refused.exit_code == 1 and refused.stderr.contains("{misfit} can't be applied")

    cut_power()
    expect missing_up_to(8) == List.filled_by(9 - misfit, index => misfit + index)
  })
}
