// Moves transactions through the scheduler and the workers, into the replica. It uses no files: its
// caller feeds it transactions in the source's order, and saves what finishes.
part proofs/engine

import ./chains { Chains, Link }
import ./constraints { Counts, Misfit }
import ./footprints { Resource, are_independent, conflict_on, depend_on, is_footprint }
import ./intake { Intake }
import ./integrity { fits, is_sound, may_come_late }
import ./scheduler { Scheduler }
import ./store { Contents }
import ./tallies
import ./timelines { Timeline, applied }
import ./transactions { Seq, Transaction }
import ./workers { Job, Workers }

// How far past the readers' position the engine looks for work. This bounds how much is waiting.
pub type Window = Int where it >= 1, "must be at least 1"

pub data Rejection { seq: Seq, misfit: Misfit }

// A transaction that a worker has checked, and the difference that it will make to the counts.
data Checked { transaction: Transaction, change: Counts }

pub type Engine {
  pub readonly contents: Contents,
  pub readonly workers: Workers,
  pub readonly rejection: Rejection? = none,  // the earliest that didn't fit
  chains: Chains = Chains(),
  window: Window,
  intake: Intake,
  counts: Counts,
  scheduler: Scheduler = Scheduler(),
  waiting: Map<Seq, Transaction> = Map(),
  running: Map<Seq, Checked> = Map(),

  // What this run began with, the transactions that it has had to apply, and the job of each that
  // it has started.
  pub readonly inherited: ProofOnly<Timeline>,
  pub readonly admitted: ProofOnly<SpecMap<Seq, Transaction>> =
    proof_only(SpecMap<Seq, Transaction>()),
  pub readonly started: ProofOnly<SpecMap<Seq, Job>> = proof_only(SpecMap<Seq, Job>()),
}
  // No transaction starts before an earlier one that it depends on has finished.
  claim every seq, _ in @started { @may_start(seq) }

  // Every transaction up to the last that was read has finished or is in the scheduler, which has
  // exactly its footprint.
  claim every seq: Seq {
    if seq <= @intake.last_read { @has_finished(seq) or @admitted.has(seq) }
  }
  claim every seq: Seq {
    if @has_finished(seq) { seq <= max(@intake.last_read, @intake.last_inherited) }
  }
  claim every seq, transaction in @admitted { transaction.seq == seq and seq <= @intake.last_read }
  claim every seq: Seq {
    @scheduler.unfinished.has(seq) == (@admitted.has(seq) and not @has_finished(seq))
  }
  claim every seq, touched in @scheduler.unfinished {
    @admitted.has(seq) and is_footprint(touched, @contents.schema, @admitted[seq])
  }

  // It's the same transaction that waits and then runs, as one job on one worker.
  claim every seq: Seq {
    @waiting.has(seq) == (@scheduler.unfinished.has(seq) and not @scheduler.running.has(seq))
  }
  claim every seq, transaction in @waiting { identical(@admitted.get(seq), some(transaction)) }
  claim every seq: Seq {
    @running.has(seq) == (@started.has(seq) and not @has_finished(seq))
  }
  claim every seq, checked in @running {
    @scheduler.running.has(seq) and identical(@admitted.get(seq), some(checked.transaction))
  }

  claim every seq, _ in @admitted {
    if @has_finished(seq) { @started.has(seq) }
  }
  claim every seq, job in @started { job.seq == seq }
  claim every job: Job {
    @workers.jobs().count_of(job) == Int(@running.has(job.seq) and @started.get(job.seq) == job)
  }

  // What the scheduler lets go is given to a worker, unless it's rejected.
  claim every seq in @scheduler.running {
    @running.has(seq) or (@rejection is some(rejected) and rejected.seq <= seq)
  }

  // The chains have each transaction that this run has finished, once, with its own ticks and
  // footprint. Those that depend on each other are in the source's order.
  claim every seq, _ in @started {
    if @has_finished(seq) {
      any link in @chains.links { link.seq == seq }
    }
  }

  claim every link in @chains.links { @is_true_link(link) }
  claim every later in 0..@chains.links.size {
    every earlier in 0..later {
      @may_finish_in_order(@chains.links[earlier].seq, @chains.links[later].seq)
    }
  }

  // Nothing has finished, in this run or an earlier one, that should have waited for a gap.
  claim every seq, _ in @scheduler.unfinished {
    @admitted.has(seq) and may_come_late(@contents.schema, @timeline(), @admitted[seq])
  }

  claim every seq, finished in @contents.replica.ahead {
    seq <= @intake.last_read or @intake.protects(@contents.schema, finished)
  }

  // A replica that was sound stays so, whatever the logs hold, and the counts agree with its rows.
  claim if @began_sound() { is_sound(@contents.schema, @timeline()) }
  claim if @began_sound() {
    @counts.agree_with(@contents.schema, @timeline().newest_rows())
  }

  // What a worker found when it checked a transaction stays true while others finish.
  claim every _, checked in @running {
    checked.change.is_difference_of(@contents.schema, checked.transaction)
  }
  claim if @began_sound() {
    every seq in @scheduler.running {
      @admitted.has(seq)
        and @running.has(seq) == fits(@contents.schema, @timeline().newest_rows(), @admitted[seq])
    }
  }

  claim if @rejection is some(rejected) {
    @scheduler.running.has(rejected.seq) and not @running.has(rejected.seq)
  }

  // Readers see the rows that this run began with, and then each transaction up to their position.
  claim every seq, _ in @admitted { seq > @inherited.position and not @inherited.ahead.has(seq) }
  claim every seq, _ in @inherited.ahead { @has_finished(seq) }
  claim @timeline().is_part_of(@source())

  // No method can meet those claims by forgetting what the run began with, or has been given.
  claim every method {
    identical(@inherited, old @inherited)
      and identical(@contents.schema, old @contents.schema)
      and @last_inherited() == (old self).last_inherited()
      and @window == old @window
      and @workers.count == old @workers.count
  }

  claim every method except [admit] {
    identical(@admitted, old @admitted) and @last_read() == (old self).last_read()
  }
  claim every method except [start_next] { identical(@started, old @started) }
  claim every method except [finish_next] { @finished_count() == (old self).finished_count() }

// All that this run knows of the source's history.
spec fn Engine.source(self) -> Timeline {
  Timeline { ..@inherited, ahead: @inherited.ahead.union(@admitted) }
}

pub spec fn Engine.timeline(self) -> Timeline { @contents.replica.timeline() }

pub spec fn Engine.began_sound(self) -> Bool { is_sound(@contents.schema, @inherited) }

pub spec fn Engine.last_read(self) -> Int { @intake.last_read }

// How many transactions this run has finished.
pub spec fn Engine.finished_count(self) -> Int { @started.size() - @running.size }

spec fn Engine.is_true_link(self, link: Link) -> Bool {
  @has_finished(link.seq)
    and @started.has(link.seq)
    and link.ticks == @ticks_of(link.seq)
    and @admitted.has(link.seq)
    and is_footprint(link.touched, @contents.schema, @admitted[link.seq])
}

spec fn Engine.ticks_of(self, seq: Seq) -> Int {
  if @started.get(seq) is some(job) { job.end - job.start } else { 0 }
}

spec fn Engine.may_finish_in_order(self, first: Seq, second: Seq) -> Bool {
  first < second or (first > second and @may_overlap(first, second))
}

spec fn Engine.may_overlap(self, a: Seq, b: Seq) -> Bool {
  @admitted.has(a)
    and @admitted.has(b)
    and are_independent(@contents.schema, @admitted[a], @admitted[b])
}

spec fn Engine.has_finished(self, seq: Seq) -> Bool { @contents.replica.has_finished(seq) }

// Whether each earlier transaction in the source's order has finished or is independent of this
// one.
pub spec fn Engine.may_start(self, seq: Seq) -> Bool {
  @admitted.has(seq) and every earlier: Seq {
    if earlier < seq and not @has_finished(earlier) { @may_overlap(earlier, seq) }
  }
}

pub fn Engine.new(take contents: Contents, take workers: Workers, window: Window) -> Engine {
  proved require workers.jobs().is_empty()

  claim identical(result.contents, contents) and result.admitted.is_empty()
  claim result.last_read() == 0
  claim identical(result.inherited, contents.replica.timeline())
  claim identical(result.workers, workers) and result.window == window

  intake = Intake(contents.schema, contents.replica)
  counts = Counts.of(contents.schema, contents.replica)
  Engine {
    inherited: proof_only(contents.replica.timeline()),
    contents,
    workers,
    window,
    intake,
    counts,
  }
}

// Returns true if the window has room for another transaction.
pub fn Engine.wants_more(self) -> Bool {
  @rejection is none and @intake.last_read - @contents.replica.position < @window
}

// The highest transaction that an earlier run finished. No later one can contradict the replica.
pub fn Engine.last_inherited(self) -> Int { @intake.last_inherited }

// Returns false if the transaction had been applied already.
pub fn Engine.admit(edit self, take transaction: Transaction) -> Bool {
  proved require @intake.may_take(@contents.replica, transaction.seq)

  claim if transaction.seq > @last_inherited() { succeeds and result }

  // The transaction is admitted as it was given, unless it has finished, and no other changes.
  claim if succeeds { result == not @has_finished(transaction.seq) }
  claim every seq: Seq {
    if succeeds and result and seq == transaction.seq {
      not (old @admitted).has(seq) and identical(@admitted.get(seq), some(transaction))
    } else {
      identical(@admitted.get(seq), (old @admitted).get(seq))
    }
  }

  // No transaction is passed over, unless it has finished.
  claim if succeeds {
    @last_read() == transaction.seq and every seq: Seq {
      if (old self).last_read() < seq < transaction.seq { @has_finished(seq) }
    }
  }

  touched = @intake.accept(@contents.schema, @contents.replica, transaction) else return false
  @scheduler.add(transaction.seq, touched)
  @admitted = proof_only(@admitted.with_entry(transaction.seq, transaction))
  proof timelines.same_steps_give_same_rows(
    (old self).source(),
    @source(),
    @inherited.position,
    @contents.replica.position,
  )
  @waiting[transaction.seq] = transaction
  true
}

// Fails as `admit` would if the transaction contradicts the replica, but doesn't take it.
pub fn Engine.compare(self, transaction: Transaction) {
  _ = @intake.compare(@contents.schema, @contents.replica, transaction)
}

// Returns how far readers would get with what has been admitted, if nothing has started yet. It
// tries that on a copy of the whole replica.
pub fn Engine.reach(self) -> Int {
  var replica = copy @contents.replica, counts = copy @counts
  while @waiting.get(replica.position + 1) is some(transaction) {
    change = counts.check(@contents.schema, replica, transaction) catch _ { break }
    counts.add(change)
    replica.finish(transaction)
  }

  replica.position
}

// Gives a transaction to a worker, if one is idle and one is free to start.
pub fn Engine.start_next(edit self) -> Job? {
  claim before Workers.assign(_, seq, _) {
    last Scheduler.start_next returned some(free) and free == seq
  }

  claim if result is some(job) {
    @may_start(job.seq)
      and not (old @started).has(job.seq)
      and identical(@started, (old @started).with_entry(job.seq, job))
  } else {
    identical(@started, old @started)
  }

  claim if result is none { @is_fully_busy() }
  claim if old @rejection is not none { @rejection is not none }

  while @workers.has_idle() {
    invariant identical(@started, old @started)

    proof scheduler_agrees(self)
    proof if @began_sound() {
      integrity.valid_at(@contents.schema, @timeline(), Int.max_value())
    }

    seq = try @scheduler.start_next(@last_to_start())
    transaction = @waiting.swap_remove(seq) else panic("a transaction starts only once")

    // A rejected transaction never finishes, so nothing that depends on it starts. Earlier ones go
    // on, so that readers get as far as they can.
    change = @counts.check(@contents.schema, @contents.replica, transaction) catch misfit {
      @rejection = Rejection { seq, misfit }
      continue
    }

    job = @workers.assign(seq, transaction.writes.size)
    @started = proof_only(@started.with_entry(seq, job))
    @running[seq] = Checked { transaction, change }
    return job
  }

  none
}

// Whether no worker is idle while a transaction in the window could start.
pub spec fn Engine.is_fully_busy(self) -> Bool {
  opaque

  @workers.jobs().size >= @workers.count or every seq: Seq {
    if @is_in_window(seq) and @may_start(seq) { @started.has(seq) }
  }
}

spec fn Engine.is_in_window(self, seq: Seq) -> Bool {
  seq <= @contents.replica.position + @window
    and if @rejection is some(rejected) { seq < rejected.seq }
}

fn Engine.last_to_start(self) -> Int {
  if @rejection is some(rejected) { return rejected.seq - 1 }
  @contents.replica.position.checked_add(@window) else Int.max_value()
}

// Returns the transaction that `finish_next` would apply.
pub fn Engine.next_to_finish(self) -> read Transaction {
  claim @workers.next_seq() == result.seq and not @has_finished(result.seq)
  claim identical(@admitted.get(result.seq), some(result))

  seq = @workers.next_seq() else panic("a worker is busy")
  @running[seq].transaction
}

// Applies the transaction whose job ends next.
pub fn Engine.finish_next(edit self) -> Job {
  claim (old @workers).next_seq() == result.seq
    and @admitted.get(result.seq) is some(finished)
    and (old self).timeline().with_finished(finished).advances_to(@timeline())

  claim @started.get(result.seq) == result and not (old self).has_finished(result.seq)
  claim every seq: Seq {
    @has_finished(seq) == ((old self).has_finished(seq) or seq == result.seq)
  }

  claim @workers.now == (old @workers).next_end()
  claim @finished_count() == (old self).finished_count() + 1

  spec before = self
  job = @workers.finish_next()
  Checked { transaction, change } = @running.swap_remove(job.seq) else panic("a job is running")
  @counts.add(change)
  @contents.replica.finish(transaction)

  // All else that's past a gap was there before, so the intake still protects it.
  prove every seq, waiting in @contents.replica.ahead {
    seq == job.seq or identical(before.contents.replica.ahead.get(seq), some(waiting))
  }

  proof timelines.finishing_keeps_part(
    before.timeline(),
    before.admitted[job.seq],
    @contents.replica.timeline(),
    before.source(),
  )
  proof finishing_is_safe(before, job.seq, @contents.replica.timeline(), @counts)
  touched = @scheduler.finish(job.seq)
  prove is_footprint(touched, @contents.schema, @admitted[job.seq])  // This steadies the proof.
  prove job.end - job.start == before.ticks_of(job.seq)              // So does this.
  @chains.add(job.seq, job.ticks(), touched)
  job
}

// Returns the transactions that have started and not finished, in the source's order.
pub fn Engine.still_running(self) -> List<Seq> {
  claim result.size == @started.size() - @finished_count()
  claim every seq: Seq {
    result.has(seq) == (@started.has(seq) and not @has_finished(seq))
  }

  @running.keys().sorted()
}

pub fn Engine.into_contents(take self) -> Contents { @contents }

// Whether readers see all that the engine was given, or else all up to a transaction that really
// doesn't fit what they see.
pub spec fn Engine.has_caught_up(self) -> Bool {
  opaque

  rejected = @rejection else return @contents.replica.position >= @intake.last_read
  @contents.replica.position == rejected.seq - 1
    and @admitted.has(rejected.seq)
    and if @began_sound() {
      not fits(@contents.schema, @timeline().rows, @admitted[rejected.seq])
    }
}

// The engine never stalls.
pub proof fn idle_engine_has_caught_up(engine: Engine) {
  require engine.is_fully_busy() and engine.workers.jobs().is_empty()

  claim engine.has_caught_up() and (engine.wants_more() or engine.rejection is not none)
  claim if engine.rejection is none { engine.contents.replica.position >= engine.last_read() }

  prove every seq, _ in engine.running { engine.workers.jobs().count_of(engine.started[seq]) == 1 }

  next = engine.contents.replica.position + 1
  if next <= engine.intake.last_read {
    prove engine.may_start(next)
    prove engine.rejection?.seq == next
    if engine.began_sound() {
      integrity.fits_in_its_place(
        engine.contents.schema,
        engine.timeline(),
        engine.admitted[next],
        Int.max_value(),
      )
    }
  }
}

// Whether this run has finished these transactions, and each depends on the one before it.
pub spec fn Engine.is_chain(self, chain: [Seq]) -> Bool {
  (every seq in chain { @started.has(seq) and @has_finished(seq) }) and every i in 1..chain.size {
    chain[i - 1] < chain[i] and not @may_overlap(chain[i - 1], chain[i])
  }
}

pub fn Engine.longest_chain(self) -> List<Link> {
  // It's a real chain, with each transaction's own ticks and a true reason for each link.
  claim @is_chain(result.map(link => link.seq))
  claim every link in result { link.ticks == @ticks_of(link.seq) }
  claim every i in 1..result.size {
    result[i].cause is some(cause)
      and depend_on(
        @contents.schema,
        cause.resource,
        @admitted[result[i - 1].seq],
        @admitted[result[i].seq],
      )
  }

  // Its total is the sum of those ticks, and no chain's is higher.
  claim (result.last()?.total else 0) == result.sum(link => link.ticks)
  claim every other: List<Seq> {
    if @is_chain(other) {
      other.sum(seq => @ticks_of(seq)) <= (result.last()?.total else 0)
    }
  } by {
    total_bounds_chain(self, other)
  }

  chain = @chains.longest()
  prove every i in 1..chain.size {
    chain[i - 1].seq < chain[i].seq
      and chain[i].cause is some(cause)
      and depend_on(
        @contents.schema,
        cause.resource,
        @admitted[chain[i - 1].seq],
        @admitted[chain[i].seq],
      )
  } by {
    links_agree(self, chain[i - 1], chain[i])
    links_agree(self, chain[i], chain[i - 1])
  }

  chain
}
