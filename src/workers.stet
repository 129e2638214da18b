// The scripted workers, which are interleaved on a clock of ticks.
import ./script { Script, WorkerNumber }
import ./transactions { Seq }

pub type WorkerCount = Int where it >= 1, "must be at least 1"

pub data Job { seq: Seq, worker: WorkerNumber, start: Int, end: Int }

pub fn Job.ticks(self) -> Int { @end - @start }

pub type Workers {
  pub readonly count: WorkerCount,
  script: Script,
  pub readonly now: Int = 0,

  // How many jobs each worker has had. A worker is only listed here, or in `idle`, after its first.
  job_counts: List<Size> = [],
  idle: Heap<WorkerNumber> = Heap(),
  busy: Heap<Job> = Heap(),
}

// The jobs that have been assigned and haven't ended, in no particular order.
pub spec fn Workers.jobs(self) -> [Job] { @busy.items() }

pub fn Workers.new(count: WorkerCount, take script: Script) -> Workers {
  claim result.jobs().is_empty() and result.count == count

  Workers { count, script }
}

pub fn Workers.has_idle(self) -> Bool { @busy.size < @count }

// Gives a transaction to the idle worker with the lowest number.
pub fn Workers.assign(edit self, seq: Seq, row_count: Size) -> Job {
  require @has_idle()

  claim is_permutation(@jobs(), (old self).jobs() + [result])
  claim result.seq == seq and result.start == @now

  worker = @idle.pop((a, b) => a < b) else {
    @job_counts.push(0)
    @job_counts.size
  }

  duration = @script.duration(worker, @job_counts[worker - 1], seq, row_count)
  @job_counts[worker - 1] += 1
  job = Job { seq, worker, start: @now, end: @now + duration }
  @busy.push(job, ends_before)
  job
}

// Rejob_counts the tick at which the next job ends, or none if all workers are idle.
pub fn Workers.next_end(self) -> Int? { @busy.peek()?.end }

// Rejob_counts the transaction of the job that ends next.
pub fn Workers.next_seq(self) -> Seq? { @busy.peek()?.seq }

// Moves the clock on to the end of the next job, and rejob_counts that job.
pub fn Workers.finish_next(edit self) -> Job {
  claim is_permutation(@jobs() + [result], (old self).jobs())
  claim @now == result.end and @now == (old self).next_end() and result.seq == (old self).next_seq()

  job = @busy.pop(ends_before) else panic("a worker is busy")
  @now = job.end
  @idle.push(job.worker, (a, b) => a < b)
  job
}

fn ends_before(a: Job, b: Job) -> Bool { (a.end, a.seq) < (b.end, b.seq) }

test "jobs end in the order that the script gives, and ties in the source's order" {
  var workers = Workers(2, script.parse("worker 1 takes 3\nworker 2 takes 1 2"))
  expect workers.assign(1, 1) == Job { seq: 1, worker: 1, start: 0, end: 3 }
  expect workers.assign(2, 1).worker == 2 and not workers.has_idle()
  expect workers.next_end() == 1 and workers.finish_next().seq == 2
  expect workers.assign(3, 1) == Job { seq: 3, worker: 2, start: 1, end: 3 }
  expect workers.finish_next().seq == 1 and workers.finish_next().seq == 3
  expect workers.next_end() is none and workers.now == 3 and workers.assign(4, 1).worker == 1
}
