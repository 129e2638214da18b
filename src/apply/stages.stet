// The stages of a run, in their order: it opens, lines up, works, and ends in one of three ways.
part of apply

unique type Run {
  delivery: Delivery,
  writer: store.Writer,
  engine: Engine,
  totals: Totals = Totals {},
}

type WorkEnd = idle | killed(tick: Int)

// Whether the run's parts agree on how far it has got, as they do from `line_up` on.
spec fn Run.is_under_way(self) -> Bool {
  are_lined_up(@delivery, @engine)
    and @writer.recorded().advances_to(@engine.timeline())
    and @totals.applied == @engine.finished_count()
    and @totals.forgotten == 0
    and is_within(@engine.contents.replica.position, @delivery.until)
}

// Whether this is the same run as `earlier`, on the same replica and with the same `--until`.
spec fn Run.continues(self, earlier: Run) -> Bool {
  @engine.began_sound() == earlier.engine.began_sound()
    and @delivery.until == earlier.delivery.until
}

// Whether nothing has been read or started yet.
spec fn Run.is_new(self) -> Bool {
  @delivery.last == 0
    and not @delivery.is_broken()
    and @engine.last_read() == 0
    and @engine.started.is_empty()
    and @engine.finished_count() == 0
    and @writer.recorded().advances_to(@engine.timeline())
    and @totals == Totals {}
}

fn Run.open(folder: Path, log_paths: [Path], settings: Settings) -> Run {
  claim if succeeds { result.is_new() and result.delivery.until == settings.until }
  claim if succeeds {
    any store.open returned opened { opened.1.is_sound() == result.engine.began_sound() }
  }

  delivery = Delivery.open(log_paths, settings.until)
  (writer, contents) = store.open(folder)
  engine = Engine(contents, Workers(settings.workers, settings.script), settings.window)
  Run { delivery, writer, engine }
}

fn Run.line_up(edit self) {
  proved require @is_new()

  claim @continues(old self) and @engine.started.is_empty() and @totals.forgotten == 0
  claim if succeeds { @is_under_way() }

  @totals.skipped = refusals.line_up(edit @delivery, edit @engine)
}

// Keeps the workers busy until none has anything to do, or the script kills the run.
fn Run.work(edit self, settings: Settings, notify: fn(Event)) -> WorkEnd {
  proved require @is_under_way()

  claim if succeeds { @is_under_way() and @continues(old self) }
  claim if succeeds and result is :killed(tick) { settings.script.kill_at == tick }
  claim if succeeds and result is :idle {
    @is_idle()
      and if @engine.wants_more() and not @delivery.is_broken() { Delivery.next returned none }
  }

  loop {
    invariant @is_under_way() and @continues(old self)

    feed(edit @delivery, edit @engine)
    start_all(edit @engine, notify)
    end = @engine.workers.next_end() else return :idle
    if settings.script.kill_at is some(tick) and tick < end { return :killed(tick) }

    // All that ends on one tick finishes before any more starts.
    while @engine.workers.next_end() == end {
      invariant @is_under_way() and @continues(old self)
      invariant @engine.workers.now == end or may_move_clock(@engine)

      job = @finish_next()
      if @writer.unsaved_count >= settings.batch { @writer.save(@engine.contents) }
      notify(:finished(job, @engine.contents.replica.position))
    }
  }
}

// Whether nothing is running, nothing can start, and the logs have no more that the engine wants.
spec fn Run.is_idle(self) -> Bool {
  @engine.workers.jobs().is_empty()
    and @engine.is_fully_busy()
    and if @engine.wants_more() { @delivery.is_broken() or @delivery.is_exhausted() }
}

pub fn start_all(edit engine: Engine, notify: fn(Event)) {
  claim engine.is_fully_busy() and engine.began_sound() == (old engine).began_sound()
  claim identical(engine.contents, old engine.contents)
  claim engine.finished_count() == (old engine).finished_count()
  claim engine.last_read() == (old engine).last_read()
  claim engine.last_inherited() == (old engine).last_inherited()
  claim if engine.wants_more() { (old engine).wants_more() }

  while engine.start_next() is some(job) { notify(:started(job)) }
}

// Finishes a job, and records its transaction for the next save.
fn Run.finish_next(edit self) -> Job {
  proved require @is_under_way()

  claim @is_under_way() and @continues(old self)
  claim @engine.workers.now == (old self).engine.workers.next_end()
  claim if @engine.began_sound() { @engine.contents.is_sound() }

  @writer.record(@engine.next_to_finish())
  job = @engine.finish_next()
  proof timelines.finishing_after_advancing(
    (old self).writer.recorded(),
    (old self).engine.timeline(),
    @engine.admitted[job.seq],
    @engine.timeline(),
  )
  @guard_until()
  @totals.add(job)
  job
}

fn Run.guard_until(self) {
  if is_past(@engine.contents.replica.position, @delivery.until) {
    panic("a run that would pass --until is refused before it starts")
  }
}

fn Totals.add(edit self, job: Job) {
  @applied += 1
  @work += job.ticks()
  @ticks = job.end
}

// Nothing has started, so there's nothing to save.
fn Run.end_refused(take self, take refusal: Refusal) -> Outcome {
  proved require @engine.started.is_empty() and @totals.forgotten == 0

  claim result.ending is :refused(_) and result.engine.started.is_empty()
  claim result.forgets_only_after_misfit()

  var Run { delivery, engine, totals, .. } = take self
  look_for_problems(edit delivery, engine.contents)
  Outcome(engine, totals, :refused(refusal), delivery)
}

// Saves what has finished, and leaves its journal as a real kill would.
fn Run.end_killed(take self, tick: Int) -> Outcome {
  proved require @is_under_way()

  claim if succeeds {
    result.ending is :killed(at, _) and at == tick and result.accounts_for_kill()
  }

  claim if succeeds {
    result.forgets_only_after_misfit() and has_saved(result.contents)
  }

  claim if succeeds { result.starts_nothing_in_dispute() }
  claim if succeeds and @delivery.until is some(until) { result.obeys_until(until) }

  var Run { delivery, writer, engine, totals } = take self
  writer.save(engine.contents)
  running = engine.still_running()
  Outcome(engine, Totals { ..totals, ticks: tick }, :killed(tick, running), delivery)
}

// Ends a run that has met a misfit, or run out of transactions.
fn Run.end_idle(take self) -> Outcome {
  proved require @is_under_way() and @is_idle()

  claim if succeeds { result.ending is :misfit(_) | :ran_out }
  claim if succeeds { result.takes_all_that_counts() }
  claim if succeeds { result.starts_nothing_in_dispute() }
  claim if succeeds { has_saved(result.contents) }
  claim if succeeds { result.ends_just_before_misfit() }
  claim if succeeds { result.forgets_only_after_misfit() }
  claim if succeeds and @delivery.until is some(until) { result.obeys_until(until) }

  // A run that's complete had read all of its logs before it got here.
  claim if succeeds and result.is_complete() { @engine.wants_more() and not @delivery.is_broken() }

  proof idle_engine_has_caught_up(@engine)
  var Run { delivery, writer, engine, totals } = take self
  look_for_problems(edit delivery, engine.contents)
  ending = endings.of_idle(engine)
  var outcome = Outcome(engine, totals, ending, delivery)

  // What finished past a misfit may be from the same bad log, so filling the gap mustn't show it.
  if outcome.ending is :misfit(_) and not outcome.contents.replica.ahead.is_empty() {
    outcome.totals.forgotten = outcome.contents.replica.ahead.size
    writer.rewind(edit outcome.contents)
  } else {
    writer.close(outcome.contents)
  }

  outcome
}

// Several logs are read to their ends, so that the problems that a run reports don't depend on how
// far its window reached. One log's run reports only what ended it.
fn look_for_problems(edit delivery: Delivery, contents: Contents) {
  if delivery.log_count() > 1 { delivery.read_rest(contents) }
}

fn Outcome.new(
  take engine: Engine,
  totals: Totals,
  take ending: Ending,
  delivery: Delivery,
) -> Outcome {
  Outcome {
    engine: proof_only(engine),
    chain: engine.longest_chain(),
    findings: delivery.findings(engine.contents.replica),
    contents: engine.into_contents(),
    totals,
    ending,
  }
}
