// `apply` of several logs at once.
import random
import server/scenarios { CommandResult, run_command, write_file }
import ../main { expect_success, failure, with_replica }
import ../shop { insert, line, order, sealed, update }
import ./helpers/demo { kill_demo_run, part, write_week }
import ./helpers/histories { KilledRun, prepare, write_history, write_pieces }

test "a delivery is applied as one log, past a fault and up to what's missing or differs"
    with scenarios {
  with_replica(() => {
    write_week()
    first = run_command("apply db thu.log mon.log tue.jsonl empty.jsonl")
    expect first.exit_code == 1
      and first.stderr.lines() == [
        "catchup: mon.log: line 3 of the log: it's damaged, since its seal doesn't match",
        "catchup: missing from the logs and the replica: 6",
      ]
    expect first.stdout.lines() == [
      "applied 5 transactions on 4 workers: 5 ticks of work in 3 ticks",
      "readers see 5 transactions and 4 rows",
      "longest dependency chain: 3 transactions, 3 ticks",
      "  1 took 1 tick",
      "  3 took 1 tick, after 1 because of row users id=1",
      `  5 took 1 tick, after 3 because of unique value users email="ann@example.org"`,
      "that chain alone limited the run's speed",
    ]

    killed = run_command("apply db thu.log wed.log tue.jsonl --script slow.script")
    expect killed.exit_code == 3
      and killed.stderr == "catchup: killed at tick 5, as the script says\n"
    expect killed.stdout.lines() == [
      "applied 1 transaction on 4 workers: 1 tick of work in 5 ticks",
      "skipped 3 transactions already applied",
      "readers see 5 transactions and 4 rows",
      "gaps: 6",
      "finished past a gap: 7",
      "longest dependency chain: 1 transaction, 1 tick",
      "  7 took 1 tick",
      "still running at the kill: 6, 8",
    ]

    disputed = run_command("apply db wed.log dusk.jsonl")
    expect disputed.exit_code == 1
    expect disputed.stderr == "catchup: wed.log and dusk.jsonl differ on transaction 6\n"
    expect disputed.stdout.lines() == [
      "applied 0 transactions on 4 workers: 0 ticks of work in 0 ticks",
      "skipped 1 transaction already applied",
      "readers see 5 transactions and 4 rows",
      "gaps: 6",
      "finished past a gap: 7",
    ]

    expect run_command("apply db eight.jsonl wed.log wed.log") == CommandResult {
      stdout: """
        applied 2 transactions on 4 workers: 3 ticks of work in 2 ticks
        skipped 1 transaction already applied
        readers see 8 transactions and 4 rows
        longest dependency chain: 1 transaction, 2 ticks
          8 took 2 ticks
        that chain alone limited the run's speed

        """,
    }
  })
}

test "a fault that other logs make up for still gives exit code 1" with scenarios {
  with_replica(() => {
    write_file("skips", part(1, 2) + part(4, 8))
    result = run_command("apply db skips log")
    expect result.exit_code == 1 and result.stdout.contains("readers see 8 transactions")
    expect result.stderr == "catchup: skips: the log goes from transaction 2 to 4\n"
  })
}

test "one log that contradicts the replica or can't be opened refuses them all" with scenarios {
  with_replica(() => {
    kill_demo_run()
    status = run_command("status db")
    write_file("three", part(3, 3))

    // 5 is missing, so a run would end before 6. And the log with 2 also differs from another.
    (others, bad, exit_code, message) = each(
      ("three", part(6, 6).replace("desk", "dusk"), 1, "bad: transaction 6 in the log isn't"),
      ("log", line(2, []), 1, "bad: transaction 2 in the log isn't"),
      ("log", line(3, [insert(order(10, none))]), 1, "bad: transaction 3 in the log conflicts"),
      ("log missing", part(3, 3), 2, `"missing": no such file`),
      ("log db", part(3, 3), 2, `"db": `),
    )

    write_file("bad", bad)
    result = run_command("apply db {others} bad --window 1 --batch 1 --trace")
    expect result.exit_code == exit_code and result.stderr.contains("catchup: {message}")
    expect result.stdout.is_empty() and run_command("status db") == status
  })
}

test "logs that all begin past the first gap are refused, even if they differ" with scenarios {
  with_replica(() => {
    write_week()
    write_file("desk", part(6, 6))
    result = run_command("apply db thu.log empty.jsonl desk {each("desk", "dusk.jsonl")}")
    expect result.exit_code == 1 and result.stdout.is_empty()
    expect result.stderr.ends_with(
      "desk: the log starts at transaction 6, but the replica needs 1 next\n"
    )
    expect run_command("apply db").exit_code == 2
  })
}

test "however a log is split, ordered or repeated, its run is the same" (
  seed: u32,
  runs: [KilledRun; 2],
) with scenarios {
  with_replica(() => {
    commits = write_history(seed, 12)
    var rng = random.new(seed)
    expect run_command("init twin schema").exit_code == 0
    for index, run in runs {
      options = prepare(run, is_killed: index == 0)
      expect run_command("apply db {write_pieces(edit rng, commits)} {options}")
        == run_command("apply twin log {options}")
    }
  })
}

fn tenant(number: Int) -> Text { "tenant_{number.zero_pad(2)}_events" }

fn event(tenant_number: Int, id: Int, value: Str) -> shop.Image {
  shop.Image { table: tenant(tenant_number), json: "\{\"id\":{id},\"v\":\"{value}\"}" }
}

fn hourly(hours: [Int]) -> Text { hours.map(hour => "logs/h{hour.zero_pad(2)}").join(" ") }

// Writes a schema of 40 tables, and 21 logs of two transactions. The odd ones are sealed.
fn write_tenants() {
  fields = `"columns":["id","v"],"key":["id"],"unique":[["v"]]`
  tables = List.filled_by(40, index => "\{\"name\":\"{tenant(index * 7 % 40)}\",{fields}}")
  write_file("tenants.json", "\{\"tables\":[{tables.join(",")}]}")

  var lines = List.filled_by(40, index => line(index + 1, [insert(event(index, 1, "a"))]))
  lines.push(line(41, [update(event(7, 1, "a"), event(7, 1, "b"))]))
  lines.push(line(42, [insert(event(7, 2, "a"))]))
  for hour in 1..=21 {
    plain = lines[2 * hour - 2..2 * hour].join("")
    write_file(hourly([hour]), if hour % 2 == 1 { sealed(plain) } else { plain })
  }

  write_file("other.jsonl", lines[29] + line(31, [insert(event(30, 1, "z"))]))
  write_file("part.jsonl", lines[10] + lines[11] + lines[12][..40])
  write_file("stranger.jsonl", line(43, [insert(event(40, 1, "a"))]))
}

// What `check` prints of these hours' logs.
fn hourly_ranges(hours: [Int]) -> List<Text> {
  hours.map(hour => {
    "{hourly([hour])}: {2 * hour - 1}-{2 * hour}, {["not sealed", "sealed"][hour % 2]}"
  })
}

test "hourly logs in any order fill tables in any order" with scenarios {
  with_replica(() => {
    write_tenants()
    expect run_command("init many tenants.json") == CommandResult {}
    expect run_command("apply many logs/h01 logs") == failure(2, `"logs": it's a folder`)

    hours = List.filled_by(21, index => (index + 1) * 8 % 21 + 1)
    fewer = hours.filter(hour => hour is not 10 | 11 | 17)
    short = run_command("check many {hourly(fewer)}")
    expect short.exit_code == 1 and short.stderr.contains("missing")
    expect short.stdout
      == hourly_ranges(fewer).join("\n")
        + "\nmissing: 19-22, 33-34\nreaders would see 18 transactions and 18 rows\n"

    expect run_command("check many {hourly(hours)} other.jsonl") == CommandResult {
      ..failure(1, "logs/h16 and other.jsonl differ on transaction 31"),
      stdout: hourly_ranges(hours).join("\n")
        + "\nother.jsonl: 30-31, not sealed\nreaders would see 30 transactions and 30 rows\n",
    }

    applied = run_command("apply many part.jsonl {hourly(hours)} --workers 40")
    expect applied.exit_code == 1 and applied.stderr.starts_with("catchup: part.jsonl: line 3 ")
    expect applied.stdout.lines() == [
      "applied 42 transactions on 40 workers: 42 ticks of work in 3 ticks",
      "readers see 42 transactions and 41 rows",
      "longest dependency chain: 3 transactions, 3 ticks",
      "  8 took 1 tick",
      "  41 took 1 tick, after 8 because of row tenant_07_events id=1",
      `  42 took 1 tick, after 41 because of unique value tenant_07_events v="a"`,
      "that chain alone limited the run's speed",
    ]

    expect_success("read many tenant_07_events", [
      `{"position":42}`,
      `{"table":"tenant_07_events","row":{"id":1,"v":"b"}}`,
      `{"table":"tenant_07_events","row":{"id":2,"v":"a"}}`,
    ])

    expect run_command("check many stranger.jsonl") == CommandResult {
      ..failure(1, "line 1 of the log: there is no table named tenant_40_events"),
      stdout: "stranger.jsonl: none, then a fault at line 1\n"
        + "readers would see 42 transactions and 41 rows\n",
    }
  })
}
