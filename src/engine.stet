// Moves transactions from the log, through the scheduler and the workers, into the replica. It uses
// no files: its caller feeds it the log and saves what finishes.
import ./chains { Chains }
import ./constraints { Counts, Misfit }
import ./intake { Intake }
import ./scheduler { Scheduler }
import ./store { Contents }
import ./transactions { Seq, Transaction }
import ./workers { Job, Workers }

// How far past the readers' position the engine looks for work. This bounds what it holds of a log.
pub type Window = Int where it >= 1, "must be at least 1"

pub data Rejection { seq: Seq, misfit: Misfit }

// A transaction that a worker has checked, and the difference that it will make to the counts.
data Checked { transaction: Transaction, change: Counts }

pub type Engine {
  pub readonly contents: Contents,
  pub readonly workers: Workers,
  pub readonly rejection: Rejection? = none,  // the earliest that didn't fit
  pub readonly chains: Chains = Chains(),
  window: Window,
  intake: Intake,
  counts: Counts,
  scheduler: Scheduler = Scheduler(),
  waiting: Map<Seq, Transaction> = Map(),
  running: Map<Seq, Checked> = Map(),
}

pub fn Engine.new(take contents: Contents, take workers: Workers, window: Window) -> Engine {
  intake = Intake(contents.schema, contents.replica)
  counts = Counts.of(contents.schema, contents.replica)
  Engine { contents, workers, window, intake, counts }
}

// Returns true if the log's next transaction should be admitted before any more start. That covers
// all that an earlier run finished, so a log that contradicts it is refused before it has an
// effect.
pub fn Engine.wants_more(self) -> Bool {
  @rejection is none
    and (@intake.last_read < @intake.last_inherited
      or @intake.last_read - @contents.replica.position < @window)
}

// Returns false if the transaction had been applied already.
pub fn Engine.admit(edit self, take transaction: Transaction) -> Bool {
  touched = @intake.accept(@contents.schema, @contents.replica, transaction) else return false
  @scheduler.add(transaction.seq, touched)
  @waiting[transaction.seq] = transaction
  true
}

// Gives a transaction to a worker, if one is idle and one is free to start.
pub fn Engine.start_next(edit self) -> Job? {
  claim before Workers.assign(_, seq, _) {
    last Scheduler.start_next returned some(free) and free == seq
  }

  while @workers.has_idle() {
    seq = try @scheduler.start_next(@last_to_start())
    transaction = @waiting.swap_remove(seq) else panic("a transaction starts only once")

    // A rejected transaction never finishes, so nothing that depends on it starts. Earlier ones go
    // on, so that readers get as far as they can.
    change = @counts.check(@contents.schema, @contents.replica, transaction) catch misfit {
      @rejection = Rejection { seq, misfit }
      continue
    }

    job = @workers.assign(seq, transaction.writes.size)
    @running[seq] = Checked { transaction, change }
    return job
  }

  none
}

fn Engine.last_to_start(self) -> Int {
  if @rejection is some(rejected) { return rejected.seq - 1 }
  @contents.replica.position.checked_add(@window) else Int.max_value()
}

// Applies the transaction whose job ends next, after passing it to `record`.
pub fn Engine.finish_next(edit self, record: fn(Transaction)) -> Job {
  job = @workers.finish_next()
  Checked { transaction, change } = @running.swap_remove(job.seq) else panic("a job is running")
  record(transaction)
  @counts.add(change)
  @contents.replica.finish(transaction)
  touched = @scheduler.finish(job.seq)
  @chains.add(job.seq, job.ticks(), touched)
  job
}
