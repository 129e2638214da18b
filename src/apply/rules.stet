// For proofs: what each of `apply`'s claims means, in the same order.
part of apply

// Whether the run ran out with no number missing or in dispute. A log may still have had a fault.
spec fn Outcome.is_complete(self) -> Bool { @ending is :ran_out and not @findings.is_broken() }

// Unless a number is missing or in dispute, readers see all that counts of each log after a run
// that runs out, whatever faults the others have.
spec fn Outcome.takes_all_that_counts(self) -> Bool {
  if @ending is :ran_out {
    @engine.rejection is none
      and @engine.has_caught_up()
      and if not @findings.is_broken() {
        every log in @findings.logs { log.last <= @contents.replica.position }
      }
  }
}

// Nothing starts at or after a number on which two logs differ.
spec fn Outcome.starts_nothing_in_dispute(self) -> Bool {
  every difference in @findings.differences {
    every seq, _ in @engine.started { seq < difference.seq }
  }
}

// Whether these contents were given to a save that succeeded.
spec fn has_saved(contents: Contents) -> Bool {
  (last store.Writer.close(_, closed) returned _ and identical(closed, contents))
    or (last store.Writer.save(_, saved) returned _ and identical(saved, contents))
    or (last store.Writer.replace(_, rewound) returned _ and identical(rewound, contents))
}

// The clock doesn't move on while a worker is idle and a transaction could start.
spec fn wastes_no_time(engine: Engine) -> Bool {
  engine.workers.next_end() == engine.workers.now or may_move_clock(engine)
}

// Whether the logs have been read as far as the window goes, and all has started that can.
spec fn may_move_clock(engine: Engine) -> Bool {
  engine.is_fully_busy() and (not engine.wants_more() or has_no_more())
}

// A misfit that's reported is a real one, and leaves exactly the transactions before it.
spec fn Outcome.ends_just_before_misfit(self) -> Bool {
  if @ending is :misfit(reported) {
    @engine.rejection == reported
      and @engine.has_caught_up()
      and every seq: Seq { @contents.replica.has_finished(seq) == (seq < reported.seq) }
  }
}

// It forgets nothing that readers see, and counts what it does. No other ending forgets anything.
spec fn Outcome.forgets_only_after_misfit(self) -> Bool {
  finished = @engine.contents
  if @ending is :misfit(_) {
    identical(@contents.replica.rows, finished.replica.rows)
      and @totals.forgotten == finished.replica.ahead.size
  } else {
    identical(@contents, finished) and @totals.forgotten == 0
  }
}

// A killed run took until the tick of the kill. Each transaction that it started is
// counted as applied or listed as running, and never both.
spec fn Outcome.accounts_for_kill(self) -> Bool {
  if @ending is :killed(tick, running) {
    @totals.ticks == tick
      and @totals.applied + running.size == @engine.started.size()
      and every seq: Seq {
        running.has(seq) == (@engine.started.has(seq) and not @contents.replica.has_finished(seq))
      }
  }
}

spec fn is_within(seq: Int, until: Seq?) -> Bool {
  if until is some(last) { seq <= last }
}

// Nothing after `until` starts, and a run with no problem to report leaves readers exactly there.
spec fn Outcome.obeys_until(self, until: Seq) -> Bool {
  (every seq, _ in @engine.started { seq <= until })
    and if @is_complete() { @contents.replica.position == until }
}

// Whatever the logs hold, all that's saved is sound if the replica that was opened was, and has
// readers no further than `--until`.
spec fn may_be_saved(contents: Contents, settings: Settings) -> Bool {
  keeps_sound(contents) and is_within(contents.replica.position, settings.until)
}
