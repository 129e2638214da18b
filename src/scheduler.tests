import ./footprints { Access }
import ./shop { user_id }

// What a transaction does with each of three resources.
type Uses = [Access?; 3]
type Step = add(Uses) | start | finish(pick: u8)

fn footprint_of(accesses: Uses) -> Footprint {
  var touched = Footprint()
  for index, use in accesses {
    if use is some(access) { touched[:parent(user_id(index))] = access }
  }

  touched
}

fn clash(a: Uses, b: Uses) -> Bool {
  [0, 1, 2].any(
    i => (a[i] == :changes and b[i] is not none) or (b[i] == :changes and a[i] is not none)
  )
}

test "it starts exactly the earliest transaction with no unfinished conflict before it" (
  first: List<Uses>,
  steps: List<Step>,
) {
  var scheduler = Scheduler(), unfinished = List<(Seq, Uses)>(), running = List<Seq>()
  var all = first.map(accesses => Step.add(accesses)) + steps
  for _ in 0..all.size { all.extend([:start, :finish(0)]) }

  for step in all {
    match step {
      :add(accesses) => {
        seq = scheduler.newest + 1
        scheduler.add(seq, footprint_of(accesses))
        unfinished.push((seq, accesses))
      }
      :start => {
        expected = unfinished.first_where(((seq, accesses)) => {
          not running.has(seq)
            and not unfinished.any(((n, other)) => n < seq and clash(other, accesses))
        })?.0

        expect scheduler.start_next(Int.max_value()) == expected
        if expected is some(seq) { running.push(seq) }
      }
      :finish(pick) => if not running.is_empty() {
        seq = running.remove(Int(pick) % running.size)
        _ = scheduler.finish(seq)
        unfinished.retain(((n, _)) => n != seq)
      }
    }
  }

  // Everything has run, and nothing is kept for it.
  expect unfinished.is_empty() and scheduler.waits_for.is_empty() and scheduler.parked.is_empty()
  expect scheduler.users == Users {}
}

test "nothing starts past the given transaction" {
  var scheduler = Scheduler()
  for seq in 1..=2 { scheduler.add(seq, Footprint()) }
  expect scheduler.start_next(1) == 1 and scheduler.start_next(1) is none
  expect scheduler.start_next(2) == 2
}
