// A script says how long the workers take, and so in which order they finish. Its lines are:
//
//     worker 2 takes 5 1      # ticks per row in its first transaction, its second, and around again
//     transaction 7 takes 40  # ticks in all, on any worker
//     kill at 100             # stop at this tick, with whatever gaps there are
import ./transactions { Seq }

pub type WorkerNumber = Int where it >= 1

// It has 32 bits so that the clock, which adds these up, has room in 64.
type Ticks = Int where 1 <= it <= 0xffff_ffff

pub type Script {
  paces: Map<WorkerNumber, List<Ticks>> = Map(),
  durations: Map<Seq, Ticks> = Map(),
  pub readonly kill_at: Int? = none,
}

pub data InvalidScript { line_number: Int, reason: Text }

table Problem | reason: Str {
  unknown     | "expected `worker N takes TICKS...`, `transaction N takes TICKS` or `kill at TICK`"
  bad_number  | "workers and transactions are numbered from 1"
  bad_ticks   | "ticks have to be a whole number from 1 to 4294967295"
  bad_time    | "the time of a kill has to be a whole number of ticks"
  repeated    | "an earlier line has already said that"
}

// Every worker takes one tick for each row.
pub fn Script.new() -> Script { Script {} }

pub fn parse(text: Str) -> Script {
  var script = Script()
  for index, line in text.lines() {
    script.add_line(line.cut('#').0.words().list()) catch problem {
      fail InvalidScript { line_number: index + 1, reason: problem.reason }
    }
  }

  script
}

fn Script.add_line(edit self, words: [Str]) {
  match words {
    [] => {}
    ["worker", number, "takes", _, ..] => {
      paces = words[3..].map(word => parse_ticks(word))
      if @paces.put(parse_number(number), paces) is not none { fail Problem.repeated }
    }
    ["transaction", number, "takes", ticks] => {
      if @durations.put(parse_number(number), parse_ticks(ticks)) is not none {
        fail Problem.repeated
      }
    }
    ["kill", "at", tick] => {
      if @kill_at is not none { fail Problem.repeated }
      @kill_at = tick.parse_digits(10) else fail Problem.bad_time
    }
    else => fail Problem.unknown
  }
}

fn parse_number(word: Str) -> Seq {
  Seq.of(word.to_int() else fail Problem.bad_number) else fail Problem.bad_number
}

fn parse_ticks(word: Str) -> Ticks {
  Ticks.of(word.to_int() else fail Problem.bad_ticks) else fail Problem.bad_ticks
}

// Returns how long a transaction takes on a worker that has already had `job_count` others. An
// empty transaction counts as one row.
pub fn Script.duration(
  self,
  worker: WorkerNumber,
  job_count: Size,
  seq: Seq,
  row_count: Size,
) -> Int {
  if @durations.get(seq) is some(ticks) { return ticks }
  pace = if @paces.get(worker) is some(paces) { paces[job_count % paces.size] } else { 1 }
  pace * max(row_count, 1)
}
