import random
import sim
import ./model { Commit, are_dependent }
import ./replica { Replica }
import ./rows
import ./script
import ./shop { delete, insert, order, shop, transaction, update, user }

data Setup { workers: Few, window: Span, paces: u32 }
type Few = Int where 1 <= it <= 8
type Span = Int where 1 <= it <= 50
type Length = Int where 0 <= it <= 40

fn start(replica: Replica, setup: Setup) -> Engine {
  var rng = random.new(setup.paces), text = ""
  for worker in 1..=setup.workers {
    text.add("worker {worker} takes {rng.between(1, 20)} {rng.between(1, 3)} {rng.between(1, 9)}\n")
  }

  workers = Workers(setup.workers, script.parse(text))
  Engine(Contents { schema: shop(), replica }, workers, setup.window)
}

fn expect_prefix(replica: Replica, commits: [Commit], finished: [Int]) {
  expect every seq in 1..=replica.position { finished.has(seq) }
  expect not finished.has(replica.position + 1)
  seen = replica.rows.map((id, row) => rows.to_json(shop().tables[id.table], row))
  expect seen.sorted() == model.rows_at(commits, replica.position).sorted()
}

// Runs the engine until it's done or has finished `limit` more transactions, and checks each step
// against the model. `finished` lists those of all runs so far. Returns this run's jobs.
fn run(
  edit engine: Engine,
  setup: Setup,
  commits: [Commit],
  edit finished: List<Int>,
  limit: Int,
) -> List<Job> {
  var read = 0, running = List<Job>(), jobs = List<Job>()
  while jobs.size < limit {
    while read < commits.size and (read < engine.last_inherited() or engine.wants_more()) {
      read += 1
      expect engine.admit(transactions.parse(shop(), commits[read - 1].line)) != finished.has(read)
    }

    while engine.start_next() is some(job) {
      expect is_free(commits, finished, job.seq) and not finished.has(job.seq)
      expect job.worker <= setup.workers and running.all(other => other.worker != job.worker)
      expect job.seq <= engine.contents.replica.position + setup.window
      running.push(job)
    }

    // No worker is idle while something in the window could start.
    if running.size < setup.workers and engine.rejection is none {
      for seq in 1..=min(commits.size, engine.contents.replica.position + setup.window) {
        expect finished.has(seq)
          or running.any(job => job.seq == seq)
          or not is_free(commits, finished, seq)
      }
    }

    if running.is_empty() { break }
    finished.push(engine.next_to_finish().seq)
    job = engine.finish_next()
    running.retain(other => other != job)
    jobs.push(job)
    expect_prefix(engine.contents.replica, commits, finished)
  }

  jobs
}

fn is_free(commits: [Commit], finished: [Int], seq: Int) -> Bool {
  every earlier in 1..seq {
    finished.has(earlier) or not are_dependent(commits[earlier - 1], commits[seq - 1])
  }
}

test "each transaction is applied once and in a safe order, however the runs are cut up" (
  seed: u32,
  length: Length,
  stopped_runs: [(Setup, Few); 2],
  last_run: Setup,
) {
  commits = model.history(seed, length)
  var replica = Replica(), finished = List<Int>()
  for (setup, limit) in stopped_runs.map(((setup, limit)) => (setup, Int(limit)))
      + [(last_run, 99)] {
    var engine = start(replica, setup)
    _ = run(edit engine, setup, commits, edit finished, limit)
    expect engine.rejection is none
    replica = engine.contents.replica
  }

  expect finished.sorted() == List.filled_by(length, index => index + 1)
  expect replica.position == length
}

test "readers get as far as a transaction that breaks a constraint, and no further" (
  seed: u32,
  length: Length,
  setup: Setup,
) {
  // What follows the bad transaction comes from another history, so it may not fit either.
  commits =
    model.history(seed, length, ends_badly: true) + model.history(seed, length + 9)[length + 1..]
  var engine = start(Replica(), setup), read = 0
  loop {
    while read < commits.size and engine.wants_more() {
      _ = engine.admit(transactions.parse(shop(), commits[read].line))
      read += 1
    }

    while engine.start_next() is not none {}
    if engine.workers.next_end() is none { break }
    _ = engine.finish_next()
  }

  expect engine.rejection?.seq == length + 1
  expect_prefix(engine.contents.replica, commits, List.filled_by(length, index => index + 1))
}

// Works out the ticks of the longest chain by comparing every pair of the model's commits.
fn longest_chain_ticks(commits: [Commit], jobs: [Job]) -> Int {
  var totals = Map<Int, Int>()
  for job in jobs.sorted_by(job => job.seq) {
    before = totals.filter((seq, _) => are_dependent(commits[seq - 1], commits[job.seq - 1]))
    totals[job.seq] = (before.values().max() else 0) + job.end - job.start
  }

  totals.values().max() else 0
}

test "the chain of a run, or of one that fills its gaps, is real and none is longer" (
  seed: u32,
  length: Length,
  setups: [Setup; 2],
  limit: Length,
) {
  commits = model.history(seed, length)
  var replica = Replica(), finished = List<Int>()
  for index, setup in setups {
    var engine = start(replica, setup)
    jobs = run(edit engine, setup, commits, edit finished, if index == 0 { limit } else { length })
    chain = engine.longest_chain().map(link => link.seq)
    expect every i in 1..chain.size {
      chain[i - 1] < chain[i] and are_dependent(commits[chain[i - 1] - 1], commits[chain[i] - 1])
    }

    ticks = jobs.filter(job => chain.has(job.seq)).sum(job => job.end - job.start)
    expect ticks == longest_chain_ticks(commits, jobs) and ticks <= engine.workers.now
    replica = engine.contents.replica
  }
}

test "with a worker for each transaction, a run takes exactly as long as its chain" (
  seed: u32,
  count: Few,
  paces: u32,
) {
  setup = Setup { workers: count, window: count, paces }
  var engine = start(Replica(), setup), finished = List<Int>()
  _ = run(edit engine, setup, model.history(seed, count), edit finished, count)
  expect engine.longest_chain().sum(link => link.ticks) == engine.workers.now
}

// The bytes that are allocated to apply these changes, when users 1 and 2 and order 1 each
// hold a text of this size.
fn cost_of(changes: [Text], padding_size: Int, is_past_gap: Bool) -> Int {
  padding = "x".repeat(padding_size)
  large = [user(1, "a", padding), user(2, "b", padding), order(1, 1, padding)]
  earlier = [
    transaction(1, []),
    transaction(2, large.map(row => insert(row)) + [insert(order(2, 1))]),
  ]
  var replica = Replica()
  replica.finish(earlier[1])
  if not is_past_gap { replica.finish(earlier[0]) }

  // The gap is the slowest, so it's still open when the changes finish.
  workers = Workers(2, script.parse("transaction 1 takes 9"))
  var engine = Engine(Contents { schema: shop(), replica }, workers, 9)
  for logged in earlier { _ = engine.admit(logged) }
  next = transaction(3, changes)
  cost = sim.bytes_allocated(() => {
    _ = engine.admit(next)
    while engine.start_next() is not none {}
    _ = engine.finish_next()
  })

  expect engine.contents.replica.has_finished(3)
  cost
}

test "a transaction's cost doesn't depend on the size of rows that it doesn't write" {
  changes = each(
    [insert(order(3, 1))],
    [update(order(2, 1), order(2, 2))],
    [update(order(2, 1), order(3, 1))],
    [delete(order(2, 1))],
    [insert(user(3, "c"))],
  )

  is_past_gap = each(false, true)
  expect cost_of(changes, 10_000, is_past_gap) == cost_of(changes, 1, is_past_gap)
}
