// `apply` through kills, power cuts and failing disks, and beside other commands.
import random
import tasks
import server/scenarios { check_concurrent, run_command }
import ../main { cut_power, missing_up_to, with_replica }
import ./helpers/histories { expect_prefix, write_history, write_pieces }
import ./helpers/output { finished_in }

test "whatever fails, readers see a prefix and the next run applies just the rest" with scenarios {
  with_replica(() => {
    commits = write_history(7, 12)
    var saved = List<Int>()
    for workers in [4, 2] {
      traced = simulate(() => {
        run_command("apply db log --workers {workers} --script uneven --batch 1 --trace")
      })

      // In batches of one, a transaction is saved before the trace shows it.
      expect finished_in(traced).all(seq => not saved.has(seq))
      saved.append(finished_in(traced))
      first_missing = missing_up_to(12).first() else 13
      position = expect_prefix(run_command("read db"), commits)
      expect position == first_missing - 1
      if traced.exit_code == 0 { expect position == 12 }
    }

    missing = missing_up_to(12)
    expect missing.all(seq => not saved.has(seq))
    last_run = run_command("apply db log --workers 3 --trace")
    expect last_run.exit_code == 0 and finished_in(last_run) == missing

    cut_power()
    expect expect_prefix(run_command("read db"), commits) == 12
  })
}

test "whatever fails in a run of several logs, the next applies just the rest" with scenarios {
  with_replica(() => {
    commits = write_history(7, 9)
    var rng = random.new(7)
    logs = write_pieces(edit rng, commits)
    traced = simulate(() => run_command("apply db {logs} --script uneven --batch 1 --trace"))
    first_missing = missing_up_to(9).first() else 10
    expect expect_prefix(run_command("read db"), commits) == first_missing - 1

    // A power cut may since have taken back a batch whose sync failed, which no trace has shown.
    missing = missing_up_to(9)
    expect finished_in(traced).all(seq => not missing.has(seq))
    last_run = run_command("apply db {write_pieces(edit rng, commits)} --workers 2 --trace")
    expect last_run.exit_code == 0 and finished_in(last_run) == missing
    expect expect_prefix(run_command("read db"), commits) == 9
  })
}

test "wherever a run is killed, a power cut takes back nothing that a reader saw" with scenarios {
  with_replica(() => {
    _ = write_history(7, 6)
    _ = simulate(only: [:crash], () => run_command("apply db log --script uneven --batch 1"))
    reader = each("read db", "status db")
    seen = run_command(reader)
    cut_power()
    expect seen.exit_code == 0 and run_command(reader) == seen
  })
}

test "readers see longer and longer prefixes while a run goes on" with scenarios {
  with_replica(() => {
    commits = write_history(7, 12)
    _ = simulate(only: [], () => tasks.map_index(3, index => {
      if index == 0 {
        expect run_command("apply db log --script uneven --batch 2").exit_code == 0
      } else {
        expect List.filled_by(4, _ => expect_prefix(run_command("read db"), commits)).is_sorted()
      }
    }))
  })
}

test "two runs at once act as if one ran after the other" with scenarios {
  with_replica(
    () => check_concurrent(
      "apply db log --workers 3 --script kill",
      "apply db log --workers 2",
      reads: ["status db", "read db"],
      busy: ["another run is changing the replica"],
    )
  )
}
