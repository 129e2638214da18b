// Logs of the model's histories, and drawn runs of them.
import random
import server/scenarios { CommandResult, write_file }
import ../../model { Commit }
import ../../shop { sealed }

// Replaces the demo's log with one of the model's, and adds a script that leaves many gaps.
pub fn write_history(seed: u32, length: Int) -> List<Commit> {
  commits = model.history(seed, length)
  write_file("log", model.log_of(commits))
  write_file("uneven", "worker 1 takes 9 1\nworker 2 takes 1 4")
  commits
}

// Cuts a history into three logs that overlap, and returns their names in some order.
pub fn write_pieces(edit rng: random.Rng, commits: [Commit]) -> Text {
  cuts = [0, rng.below(commits.size), rng.below(commits.size), commits.size].sorted()
  for index in 0..3 {
    plain = model.log_of(commits[max(cuts[index] - rng.below(3), 0)..cuts[index + 1]])
    write_file("log{index}", if index == 1 { sealed(plain) } else { plain })
  }

  var names: List<Text> = ["log0", "log1", "log2", "log{rng.below(3)}"]
  rng.shuffle(edit names)
  names.join(" ")
}

// Expects a reader to have printed exactly the source's rows at some position, and returns that.
pub fn expect_prefix(printed: CommandResult, commits: [Commit]) -> Int {
  expect printed.exit_code == 0
  lines = printed.stdout.lines()
  position = lines[0].trim_prefix(`{"position":`).trim_suffix("}").to_int()
    else panic("a snapshot begins with its position")
  expect lines[1..].join("\n") == model.rows_at(commits, position).join("\n")
  position
}

pub data KilledRun { workers: Few, window: Few, tick: Early }
pub type Few = Int where 1 <= it <= 8
pub type Early = Int where 0 <= it <= 12

// Writes the run's script, and returns its options.
pub fn prepare(run: KilledRun, is_killed: Bool) -> Text {
  write_file(
    "kill",
    "worker 1 takes 9 1\nkill at {if is_killed { run.tick } else { run.tick + 999 }}",
  )
  "--workers {run.workers} --window {run.window} --script kill --trace"
}
