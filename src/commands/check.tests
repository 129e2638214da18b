// `check`, and that `apply` bears it out.
import random
import tasks
import server/scenarios { run_command, write_file }
import ../courier
import ../main { expect_forecast, expect_foretold, failure, with_replica }
import ../model
import ../shop { line }
import ./helpers/demo { bad_backlog, write_week }
import ./helpers/histories { expect_prefix, write_history }
import ./helpers/output { finished_in, numbers_in, rest_of_line, started_in }

test "check says what counts of each log, what's missing and what readers would see"
    with scenarios {
  with_replica(() => {
    write_week()
    expect_forecast("thu.log mon.log tue.jsonl empty.jsonl", 1, [
      "thu.log: 7-8, sealed",
      "mon.log: 1-2, sealed, then a fault at line 3",
      "tue.jsonl: 3-5, not sealed",
      "empty.jsonl: none",
      "missing: 6",
      "readers would see 5 transactions and 4 rows",
    ])

    expect run_command("apply db thu.log wed.log tue.jsonl --script slow.script").exit_code == 3
    expect_forecast("eight.jsonl wed.log", 0, [
      "eight.jsonl: 8, not sealed",
      "wed.log: 5-6, sealed",
      "readers would see 8 transactions and 4 rows",
    ])
  })
}

test "check reads every log to its end, even if the run would be refused or meet a misfit"
    with scenarios {
  with_replica(() => {
    write_week()
    write_file("junk", "\noops")
    write_file("bad", bad_backlog() + "oops")
    expect_forecast("./thu.log", 1, [
      "./thu.log: 7-8, sealed",
      "missing: 1-6",
      "readers would see 0 transactions and 0 rows",
    ])

    bad = "bad: 1-8, not sealed, then a fault at line 9"
    four = "readers would see 4 transactions and 3 rows"
    expect_forecast("bad", 1, [bad, four])
    expect_forecast("junk bad", 1, ["junk: none, then a fault at line 2", bad, four])

    write_file("other", line(4, []))
    expect_forecast("other thu.log", 1, [
      "other: 4, not sealed",
      "thu.log: 7-8, sealed",
      "missing: 5-6",
      four,
    ])

    expect run_command("check db log missing") == failure(2, "\"missing\": no such file or folder")
    expect run_command("check none log") == failure(2, "there is no replica in that folder")
  })
}

test "check can run during an apply, and foresees its end from any point" with scenarios {
  with_replica(() => {
    commits = write_history(7, 12)
    write_file("early", model.log_of(commits[..7]))
    write_file("late", model.log_of(commits[5..]))
    foreseen = run_command("check db late early")
    expect foreseen.exit_code == 0 and foreseen.stdout.contains("would see 12 transactions")
    _ = simulate(only: [], () => tasks.map_index(3, index => {
      if index == 0 {
        expect run_command("apply db late early --script uneven --batch 2").exit_code == 0
      } else {
        for _ in 0..3 { expect run_command("check db late early") == foreseen }
      }
    }))
  })
}

test "whatever the logs hold and wherever runs are killed, check and apply agree with a model" (
  seed: u32,
) with scenarios {
  with_replica(() => {
    commits = model.history(seed, 14, ends_badly: true)
    var rng = random.new(seed), held = Map<Int, Bool>()
    may_stop = each(false, true)
    for _ in 0..6 {
      start = courier.position_of(held)
      pieces =
        List.filled_by(rng.between(1, 4), _ => courier.random_piece(edit rng, commits, start))
      for index, piece in pieces { write_file("log{index}", piece.text) }
      var arguments = List.filled_by(pieces.size, index => "log{index}").join(" ")
      until = if may_stop and rng.chance(0.7) {
        some(max(start + rng.between(-1, 6), 1))
      } else {
        none
      }

      if until is some(last) { arguments.add(" --until {last}") }
      expected = courier.ending(pieces, held, misfit: 15, until: until)

      checked = run_command("check db {arguments}")
      expect checked.exit_code == expected.exit_code
      expect (rest_of_line(checked, "missing: ").map(text => numbers_in(text)) else [])
        == expected.missing

      write_file("kill", "worker 1 takes 9 1\nkill at {[3, 10, 9999][rng.below(3)]}")
      options = "--workers {rng.between(1, 4)} --window {rng.between(1, 9)} --script kill --trace"
      applied = run_command("apply db {arguments} {options}")
      expect applied.stdout.is_empty() == expected.is_refused
      expect (rest_of_line(applied, "skipped ")?.cut(' ').0.to_int() else 0) == expected.skipped
      for seq in finished_in(applied) {
        expect not held.has(seq)
        held[seq] = pieces.filter_map(piece => piece.counted.get(seq))[0]
      }

      position = expect_prefix(run_command("read db"), commits)
      expect position == courier.position_of(held) and position <= expected.position
      if until is some(last) {
        expect started_in(applied).all(seq => seq <= last)
        if applied.exit_code == 0 { expect position == last }
      }

      if applied.exit_code != 3 {
        expect position == expected.position
        expect_foretold(checked, applied)
      }
    }
  })
}
