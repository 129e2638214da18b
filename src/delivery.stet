// Merges the logs of a delivery into one sequence, and notes where that breaks: at a number that's
// missing, or on which two logs differ. It holds at most one transaction of each log.
import io
import ./logs { Log, Summary }
import ./schema { Schema }
import ./spans { Span }
import ./store { Contents }
import ./transactions { Seq, Transaction }

// A log is known by its position among those that were given.
pub data Version { log: Size, transaction: Transaction }

// What the logs hold for one number: the first log's version, and any that differ from it.
pub data Entry { first: Version, rivals: List<Version> = [] }

pub data Difference { seq: Seq, first_log: Size, log: Size }

// What has been learned of the logs, as far as they have been read.
pub data Findings { logs: List<Summary>, differences: List<Difference>, missing: List<Span> }

pub spec fn Findings.is_broken(self) -> Bool { @differences.size + @missing.size > 0 }

unique type Source {
  log: Log,
  repeats: Size?,             // the earlier log that's read in its place
  head: Transaction? = none,  // the last transaction that was read, until it's merged
  has_differed: Bool = false,
}

fn Source.is_done(self) -> Bool { @log.has_ended or @repeats is not none }

pub unique type Delivery {
  sources: List<Source>,
  pub readonly last: Int = 0,                       // the highest number that has been merged
  pub readonly differences: List<Difference> = [],  // the first of each log
  pub readonly missing: List<Span> = [],
}

pub fn Delivery.open(paths: [Path]) -> Delivery {
  var sources = List<Source>()
  for index, path in paths {
    log = Log.open(path)

    // Two readers of one pipe would each get some of its bytes, and might splice its lines.
    repeats = if log.is_pipe() { find_same_file(paths[..index], path) } else { none }
    sources.push(Source { log, repeats })
  }

  Delivery { sources }
}

fn find_same_file(paths: [Path], path: Path) -> Size? {
  for index, other in paths {
    if io.is_same_file(other, path) { return index }
  }

  none
}

pub fn Delivery.log_count(self) -> Size { @sources.size }

pub fn Delivery.is_broken(self) -> Bool { not @differences.is_empty() or not @missing.is_empty() }

// Returns what the logs hold for the lowest number that's left.
pub fn Delivery.next(edit self, contents: Contents) -> Entry? {
  first_log = try read_heads(edit @sources, contents.schema)
  transaction = @sources[first_log].head.take() else panic("that log has a head")
  seq = transaction.seq
  var rivals = List<Version>()
  for log in first_log + 1..@sources.size {
    edit source = @sources[log]
    if source.log.summary.last != seq { continue }
    other = source.head.take() else continue
    if other == transaction { continue }
    rivals.push(Version { log, transaction: other })
    if not source.has_differed { @differences.push(Difference { seq, first_log, log }) }
    source.has_differed = true
  }

  @missing.append(contents.replica.gaps_between(@last, seq))
  @last = seq
  Entry { first: Version { log: first_log, transaction }, rivals }
}

// Gives a head to each log that has more, and returns the first whose head has the lowest number.
fn read_heads(edit sources: [Source], schema: Schema) -> Size? {
  var lowest: Size? = none, lowest_seq = 0
  for index in 0..sources.size {
    edit source = sources[index]
    if source.is_done() { continue }
    if source.head is none { source.head = source.log.next(schema) else continue }
    if lowest is none or source.log.summary.last < lowest_seq {
      lowest = index
      lowest_seq = source.log.summary.last
    }
  }

  lowest
}

// Reads every log to its end or its fault, just to learn what it holds.
pub fn Delivery.read_rest(edit self, contents: Contents) {
  while @next(contents) is not none {}
}

pub fn Delivery.findings(self) -> Findings {
  summaries = @sources.map(source => {
    original = source.repeats else return source.log.summary
    Summary { ..@sources[original].log.summary, name: source.log.summary.name }
  })

  Findings { logs: summaries, differences: @differences, missing: @missing }
}
