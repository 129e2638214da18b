// One run of `apply`: reads its logs as the engine needs them, and saves transactions as they
// finish.
part apply/rules, apply/stages

import ./chains { Link }
import ./delivery { Delivery, Findings }
import ./endings { Ending }
import ./engine { Engine, Window, idle_engine_has_caught_up }
import ./feeding { are_lined_up, feed, has_no_more }
import ./refusals { Refusal }
import ./script { Script }
import ./store { Contents, keeps_sound }
import ./timelines
import ./transactions { Seq, is_past }
import ./workers { Job, WorkerCount, Workers }

pub type BatchSize = Int where it >= 1, "must be at least 1"

pub data Settings {
  workers: WorkerCount,
  window: Window,
  batch: BatchSize,
  script: Script,
  until: Seq? = none,
}

pub type Event = started(Job) | finished(Job, position: Int)

// `work` is the ticks of all finished jobs together, and `ticks` is the time until the last one
// ended, or until the kill.
pub data Totals {
  applied: Int = 0,
  skipped: Int = 0,
  forgotten: Int = 0,
  work: Int = 0,
  ticks: Int = 0,
}

pub data Outcome {
  contents: Contents,  // what the run has left in the replica
  chain: List<Link>,
  totals: Totals,
  ending: Ending,
  findings: Findings,
  engine: ProofOnly<Engine>,  // as it was when the work ended, before anything was forgotten
}

// The claims are grouped by the rules of NOTES.md, and apply/rules.stet spells out each one.
pub fn apply(folder: Path, log_paths: [Path], settings: Settings, notify: fn(Event)) -> Outcome {
  // Rules 1 and 8: readers get all that the logs allow, and keep it.
  claim if succeeds and result.is_complete() { Delivery.next returned none }
  claim if succeeds { result.takes_all_that_counts() }
  claim if succeeds { result.starts_nothing_in_dispute() }
  claim if succeeds and result.ending is not :refused(_) { has_saved(result.contents) }

  // Rule 2: a transaction that could start isn't kept waiting.
  claim before Engine.new(_, given, window) {
    given.count == settings.workers and window == settings.window
  }

  claim before Engine.finish_next(running) { wastes_no_time(running) }

  // Rule 4: a misfit leaves exactly the transactions before it.
  claim if succeeds { result.ends_just_before_misfit() }
  claim if succeeds { result.forgets_only_after_misfit() }

  // Rule 5: a killed run accounts for all that it started.
  claim if succeeds and result.ending is :killed(tick, _) { settings.script.kill_at == tick }
  claim if succeeds { result.accounts_for_kill() }

  // Rule 9: a run goes as far as `--until`, and no further.
  claim before Engine.admit(_, admitted) { is_within(admitted.seq, settings.until) }
  claim if succeeds and settings.until is some(until) { result.obeys_until(until) }

  // Rules 4 and 9 also hold of everything that is saved on the way.
  claim before store.Writer.save(_, saved) { may_be_saved(saved, settings) }
  claim before store.Writer.close(_, saved) { may_be_saved(saved, settings) }
  claim before store.Writer.replace(_, saved) { may_be_saved(saved, settings) }

  var run = Run.open(folder, log_paths, settings)
  run.line_up() catch Refusal(refusal) { return run.end_refused(refusal) }
  if run.work(settings, notify) is :killed(tick) { return run.end_killed(tick) }
  run.end_idle()
}
