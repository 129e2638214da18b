// How a run ends, whether `apply` makes it or `check` foresees it. A log's fault, a missing number
// or a difference between logs can come with any ending, so those are in the run's Findings.
import ./engine { Engine, Rejection }
import ./refusals { Refusal }
import ./transactions { Seq }

pub type Ending =
  | refused(Refusal)  // before anything started
  | killed(tick: Int, running: List<Seq>)
  | misfit(Rejection)
  | ran_out  // with everything applied that the logs allow

// Returns the ending of a run whose engine has nothing left to do.
pub fn of_idle(engine: Engine) -> Ending {
  if engine.rejection is some(rejection) { :misfit(rejection) } else { :ran_out }
}
