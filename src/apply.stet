// One run of `apply`: reads its logs as the engine needs them, and saves transactions as they
// finish.
import ./chains { Link }
import ./delivery { Delivery, Findings }
import ./endings { Ending }
import ./engine { Engine, Window, idle_engine_has_caught_up }
import ./feeding { are_lined_up, feed, has_no_more }
import ./refusals { Refusal, line_up }
import ./script { Script }
import ./store { Contents, keeps_sound }
import ./timelines
import ./transactions { Seq, is_past }
import ./workers { Job, WorkerCount, Workers }

pub type BatchSize = Int where it >= 1, "must be at least 1"

pub data Settings {
  workers: WorkerCount,
  window: Window,
  batch: BatchSize,
  script: Script,
  until: Seq? = none,
}

pub type Event = started(Job) | finished(Job, position: Int)

// `work` is the ticks of all finished jobs together, and `ticks` is the time until the last one
// ended, or until the kill.
pub data Totals {
  applied: Int = 0,
  skipped: Int = 0,
  forgotten: Int = 0,
  work: Int = 0,
  ticks: Int = 0,
}

pub data Outcome {
  contents: Contents,  // what the run has left in the replica
  chain: List<Link>,
  totals: Totals,
  ending: Ending,
  findings: Findings,
  engine: ProofOnly<Engine>,  // as it was when the work ended, before anything was forgotten
}

fn Outcome.new(
  take engine: Engine,
  totals: Totals,
  take ending: Ending,
  delivery: Delivery,
) -> Outcome {
  Outcome {
    engine: proof_only(engine),
    chain: engine.longest_chain(),
    findings: delivery.findings(engine.contents.replica),
    contents: engine.into_contents(),
    totals,
    ending,
  }
}

pub fn apply(folder: Path, log_paths: [Path], settings: Settings, notify: fn(Event)) -> Outcome {
  claim before Engine.new(_, given, window) {
    given.count == settings.workers and window == settings.window
  }

  // The clock doesn't move on while a worker is idle and a transaction could start.
  claim before Engine.finish_next(running) {
    running.workers.next_end() == running.workers.now or may_move_clock(running)
  }

  claim if succeeds and result.ending is :misfit(_) | :ran_out { result.engine.has_caught_up() }
  claim if succeeds and result.ending is :ran_out { result.engine.rejection is none }
  claim if succeeds and result.ending is :misfit(reported) { result.engine.rejection == reported }

  // A run that reports a misfit leaves exactly the transactions before it.
  claim if succeeds and result.ending is :misfit(reported) {
    every seq: Seq {
      result.contents.replica.has_finished(seq) == (seq < reported.seq)
    }
  }

  // It forgets nothing that readers see, and counts what it does. No other ending forgets anything.
  claim if succeeds {
    finished = result.engine.contents
    if result.ending is :misfit(_) {
      identical(result.contents.replica.rows, finished.replica.rows)
        and result.totals.forgotten == finished.replica.ahead.size
    } else {
      identical(result.contents, finished) and result.totals.forgotten == 0
    }
  }

  // A killed run took until the tick that its script gives.
  claim if succeeds and result.ending is :killed(tick, _) {
    settings.script.kill_at == tick and result.totals.ticks == tick
  }

  // Each transaction that it started is counted as applied or listed as running, and never both.
  claim if succeeds and result.ending is :killed(_, running) {
    result.totals.applied + running.size == result.engine.started.size() and every seq: Seq {
      running.has(seq)
        == (result.engine.started.has(seq) and not result.contents.replica.has_finished(seq))
    }
  }

  // Unless a number is missing or in dispute, a run that runs out has read all of its logs,
  // and readers see all that counts of each, whatever faults the others have.
  claim if succeeds and result.ending is :ran_out and not result.findings.is_broken() {
    Delivery.next returned none
      and every log in result.findings.logs { log.last <= result.contents.replica.position }
  }

  // Nothing starts at or after a number on which two logs differ.
  claim if succeeds {
    every difference in result.findings.differences {
      every seq, _ in result.engine.started { seq < difference.seq }
    }
  }

  // Nothing after the chosen transaction starts, or is even given to the engine.
  claim before Engine.admit(_, admitted) {
    if settings.until is some(until) { admitted.seq <= until }
  }

  claim if succeeds and settings.until is some(until) {
    every seq, _ in result.engine.started { seq <= until }
  }

  // A run with no problem to report leaves readers exactly there, and none saves them past it.
  claim if succeeds and result.ending is :ran_out and not result.findings.is_broken() {
    if settings.until is some(until) { result.contents.replica.position == until }
  }

  claim before store.Writer.save(_, saved) { is_within_until(saved, settings) }
  claim before store.Writer.close(_, saved) { is_within_until(saved, settings) }
  claim before store.Writer.replace(_, saved) { is_within_until(saved, settings) }

  // Any run that isn't refused saves all that it reports.
  claim if succeeds and result.ending is not :refused(_) {
    (last store.Writer.close(_, closed) returned _ and identical(closed, result.contents))
      or (last store.Writer.save(_, saved) returned _ and identical(saved, result.contents))
      or (last store.Writer.replace(_, rewound) returned _ and identical(rewound, result.contents))
  }

  // Whatever the log holds, all that's saved is sound if the replica that was opened was.
  claim before store.Writer.save(_, saved) { keeps_sound(saved) }
  claim before store.Writer.close(_, saved) { keeps_sound(saved) }
  claim before store.Writer.replace(_, saved) { keeps_sound(saved) }

  var delivery = Delivery.open(log_paths, settings.until)
  var (writer, contents) = store.open(folder)
  var engine = Engine(contents, Workers(settings.workers, settings.script), settings.window)
  skipped = line_up(edit delivery, edit engine) catch Refusal(refusal) {
    look_for_problems(edit delivery, engine.contents)
    return Outcome(engine, Totals {}, :refused(refusal), delivery)
  }

  var totals = Totals { skipped }

  loop {
    invariant writer.recorded().advances_to(engine.timeline())
    invariant began_with_opened(engine)
    invariant totals.applied == engine.finished_count()
    invariant are_lined_up(delivery, engine)
    invariant is_within_until(engine.contents, settings)

    feed(edit delivery, edit engine)
    start_all(edit engine, notify)
    end = engine.workers.next_end() else break
    if settings.script.kill_at is some(tick) and tick < end {
      writer.save(engine.contents)
      running = engine.still_running()
      return Outcome(engine, Totals { ..totals, ticks: tick }, :killed(tick, running), delivery)
    }

    while engine.workers.next_end() == end {
      invariant engine.workers.now == end or may_move_clock(engine)
      invariant writer.recorded().advances_to(engine.timeline())
      invariant began_with_opened(engine)
      invariant totals.applied == engine.finished_count()
      invariant are_lined_up(delivery, engine)

      job = finish_next(edit engine, edit writer)
      if is_past(engine.contents.replica.position, settings.until) {
        panic("a run that would pass its stop is refused before it starts")
      }

      totals.add(job)
      if writer.unsaved_count >= settings.batch { writer.save(engine.contents) }
      notify(:finished(job, engine.contents.replica.position))
    }
  }

  proof idle_engine_has_caught_up(engine)
  look_for_problems(edit delivery, engine.contents)
  prove is_within_until(engine.contents, settings) and delivery.until == settings.until
  prove if engine.rejection is none and not delivery.is_broken() {
    delivery.is_exhausted() and delivery.last <= engine.contents.replica.position
  }

  prove every difference in delivery.differences { engine.last_read() < difference.seq }
  prove every seq, _ in engine.started { seq <= engine.last_read() }
  ending = endings.of_idle(engine)
  var outcome = Outcome(engine, totals, ending, delivery)

  // What finished past a misfit may be from the same bad log, so filling the gap mustn't show it.
  if outcome.ending is :misfit(_) and not outcome.contents.replica.ahead.is_empty() {
    outcome.totals.forgotten = outcome.contents.replica.ahead.size
    outcome.contents.replica.rewind()
    writer.replace(outcome.contents)
  } else {
    writer.close(outcome.contents)
  }

  outcome
}

// Several logs are read to their ends, so that the problems that a run reports don't depend on how
// far its window reached. One log's run reports only what ended it.
fn look_for_problems(edit delivery: Delivery, contents: Contents) {
  if delivery.log_count() > 1 { delivery.read_rest(contents) }
}

// Whether the logs have been read as far as the window goes, and all has started that can.
spec fn may_move_clock(engine: Engine) -> Bool {
  engine.is_fully_busy() and (not engine.wants_more() or has_no_more())
}

spec fn is_within_until(contents: Contents, settings: Settings) -> Bool {
  if settings.until is some(until) { contents.replica.position <= until }
}

spec fn began_with_opened(engine: Engine) -> Bool {
  any store.open returned opened { opened.1.is_sound() == engine.began_sound() }
}

pub fn start_all(edit engine: Engine, notify: fn(Event)) {
  claim engine.is_fully_busy() and engine.began_sound() == (old engine).began_sound()
  claim identical(engine.contents, old engine.contents)
  claim engine.finished_count() == (old engine).finished_count()
  claim engine.last_read() == (old engine).last_read()
  claim if engine.wants_more() { (old engine).wants_more() }

  while engine.start_next() is some(job) { notify(:started(job)) }
}

// Finishes a job, and records its transaction.
fn finish_next(edit engine: Engine, edit writer: store.Writer) -> Job {
  proved require writer.recorded().advances_to(engine.timeline())

  claim writer.recorded().advances_to(engine.timeline())
  claim engine.began_sound() == (old engine).began_sound()
  claim if engine.began_sound() { engine.contents.is_sound() }
  claim engine.finished_count() == (old engine).finished_count() + 1
  claim engine.last_read() == (old engine).last_read()

  writer.record(engine.next_to_finish())
  job = engine.finish_next()
  proof timelines.finishing_after_advancing(
    (old writer).recorded(),
    (old engine).timeline(),
    engine.admitted[job.seq],
    engine.timeline(),
  )
  job
}

fn Totals.add(edit self, job: Job) {
  @applied += 1
  @work += job.ticks()
  @ticks = job.end
}
