// Merges the logs of a delivery into one sequence, and notes where that breaks: at a number that's
// missing, or on which two logs differ. It holds at most one transaction of each log.
import ./log_files { PipeId }
import ./logs { Log, Summary }
import ./replica { Replica }
import ./schema { Schema }
import ./spans { Span }
import ./store { Contents }
import ./transactions { Seq, Transaction, is_past }
import ./turns { Turn, Turns }

// A log is known by its position among those that were given.
pub data Version { log: Size, transaction: Transaction }

// What the logs hold for one number: the first log's version, and any that differ from it.
pub data Entry { first: Version, rivals: List<Version> = [] }

pub data Difference { seq: Seq, first_log: Size, log: Size }

// What has been learned of the logs, as far as they have been read.
pub data Findings { logs: List<Summary>, differences: List<Difference>, missing: List<Span> }

pub spec fn Findings.is_broken(self) -> Bool { @differences.size + @missing.size > 0 }

unique type Source {
  log: Log,
  repeats: Size?,             // the earlier log that's read in its place
  head: Transaction? = none,  // the last transaction that was read, until it's merged
  has_differed: Bool = false,
}

fn Source.is_done(self) -> Bool { @log.has_ended or @repeats is not none }

pub unique type Delivery {
  sources: List<Source>,
  due: List<Size>,  // the logs that have to be read before the next merge
  turns: Turns = Turns(),  // those that have a head
  pub readonly until: Seq?,  // the last number that counts, if one was chosen
  pub readonly last: Int = 0,  // the highest number that has been merged
  pub readonly differences: List<Difference> = [],  // the first of each log
  pub readonly missing: List<Span> = [],
}
  claim @last >= 0 and every source in @sources { source.is_merged_up_to(@last) }
  claim every source in @sources {
    if source.has_differed { not @differences.is_empty() }
  }
  claim not is_past(@last, @until) and every source in @sources { source.log.until == @until }
  claim are_turns_of(@turns, @sources) and are_due(@due, @sources)

// Whether there's a turn for each head, and no other.
spec fn are_turns_of(turns: Turns, sources: [Source]) -> Bool {
  (every log, source in sources {
    if source.head is some(head) { turns.has(Turn { seq: head.seq, log }) }
  })
    and every turn: Turn {
      if turns.has(turn) {
        turn.log < sources.size and sources[turn.log].head is some(head) and head.seq == turn.seq
      }
    }
}

// Whether each log is listed that has no head, and may have more.
spec fn are_due(due: [Size], sources: [Source]) -> Bool {
  every log, source in sources { source.is_done() or source.head is not none or due.has(log) }
}

// Whether what has been read of this log is merged up to `last`, and the rest is its head.
spec fn Source.is_merged_up_to(self, last: Int) -> Bool {
  read = @log.summary.last
  if @head is some(head) { return head.seq == read and read > last and not @is_done() }
  if @is_done() { read <= last } else { read == last }
}

// Whether every log has been read to its end or its fault, and all that counts has been merged.
pub spec fn Delivery.is_exhausted(self) -> Bool {
  every source in @sources { source.is_done() and source.log.summary.last <= @last }
}

pub fn Delivery.open(paths: [Path], until: Seq?) -> Delivery {
  claim if succeeds {
    result.last == 0 and not result.is_broken() and result.until == until
  }

  var sources = List<Source>(), first_logs = Map<PipeId, Size>()
  for index, path in paths {
    log = Log.open(path, until)

    // Two readers of one pipe would each get some of its bytes, and might splice its lines.
    first = if log.pipe() is some(pipe) { first_logs.get_or_insert(pipe, index) } else { index }
    sources.push(Source { log, repeats: if first == index { none } else { first } })
  }

  Delivery { due: List.filled_by(sources.size, log => log), sources, until }
}

pub fn Delivery.log_count(self) -> Size { @sources.size }

pub fn Delivery.is_broken(self) -> Bool { not @differences.is_empty() or not @missing.is_empty() }

// Returns the lowest number that's left, and the first log that holds it. It merges nothing.
pub fn Delivery.peek(edit self, schema: Schema) -> Turn? {
  claim never fails
  claim @last == old @last and @differences == old @differences and @missing == old @missing

  @read_due(schema)
  @turns.first()
}

// Returns what the logs hold for the lowest number that's left.
pub fn Delivery.next(edit self, contents: Contents) -> Entry? {
  // Nothing that goes wrong with one log keeps the others from being read.
  claim never fails

  claim if result is some(entry) {
    @has_merged(entry, old self, contents)
  } else {
    @last == old @last and @differences == old @differences and @missing == old @missing
  }

  claim if result is none { @is_exhausted() }
  claim if (old self).is_exhausted() { @is_exhausted() and @last == old @last }

  @read_due(contents.schema)
  @merge(contents)
}

fn Delivery.read_due(edit self, schema: Schema) {
  read_heads(edit @sources, edit @turns, @due, schema, proof_only(@last))
  @due.clear()
}

// Whether the entry is for a higher number than before, and all that's wrong up to it is noted.
spec fn Delivery.has_merged(self, entry: Entry, earlier: Delivery, contents: Contents) -> Bool {
  @last == entry.first.transaction.seq
    and @last > earlier.last
    and (if not entry.rivals.is_empty() or earlier.is_broken() { @is_broken() })
    and (every difference in @differences {
      earlier.differences.has(difference)
        or (difference.seq == @last and not entry.rivals.is_empty())
    })
    and (if earlier.missing.is_empty() {
      @missing.is_empty() == every seq: Seq {
        if earlier.last < seq < @last { contents.replica.has_finished(seq) }
      }
    })
}

// Takes every head that has the lowest number.
fn Delivery.merge(edit self, contents: Contents) -> Entry? {
  proved require @due.is_empty()

  claim if result is some(entry) {
    @has_merged(entry, old self, contents)
      and is_lowest(old @sources, entry.first.log)
      and identical((old @sources)[entry.first.log].head, some(entry.first.transaction))
  } else {
    @is_exhausted()
      and @last == old @last
      and @differences == old @differences
      and @missing == old @missing
  }

  // Each head is kept for later, or is the same as the first, or is a rival.
  claim @sources.size == (old @sources).size and every log, source in old @sources {
    if source.head is some(head) {
      if result is some(entry) and head.seq == @last {
        head == entry.first.transaction or entry.rivals.has(Version { log, transaction: head })
      } else {
        identical(@sources[log].head, source.head)
      }
    }
  }

  Turn { seq, log: first_log } = try @turns.take_first()
  transaction = @sources[first_log].head.take() else panic("a log that has a turn has a head")
  @due.push(first_log)

  var rivals = List<Version>()
  while @turns.take_first(seq) is some(Turn { log, .. }) {
    invariant are_turns_of(@turns, @sources) and are_due(@due, @sources)

    // Each head that has been taken had this number, and was compared with the first.
    invariant @sources.size == (old @sources).size and every index, was in old @sources {
      now = @sources[index]
      identical(now.log, was.log)
        and now.repeats == was.repeats
        and (identical(now.head, was.head)
          or (now.head is none
            and was.head is some(head)
            and head.seq == seq
            and (head == transaction or rivals.has(Version { log: index, transaction: head }))))
    }

    edit source = @sources[log]
    other = source.head.take() else panic("a log that has a turn has a head")
    @due.push(log)
    if other == transaction { continue }
    rivals.push(Version { log, transaction: other })
    if not source.has_differed { @differences.push(Difference { seq, first_log, log }) }
    source.has_differed = true
  }

  @missing.append(contents.replica.gaps(@last, seq - 1))
  @last = seq
  Entry { first: Version { log: first_log, transaction }, rivals }
}

// Whether each log that has more has a head, and this is the first with the lowest number.
spec fn is_lowest(sources: [Source], first: Size) -> Bool {
  first < sources.size and sources[first].head is not none and every index, source in sources {
    seq = sources[first].log.summary.last
    source.is_done()
      or (source.head is not none and source.log.summary.last >= seq + Int(index < first))
  }
}

// Gives a head and a turn to each log that's due and has more.
fn read_heads(
  edit sources: [Source],
  edit turns: Turns,
  due: [Size],
  schema: Schema,
  last: ProofOnly<Int>,
) {
  proved require last >= 0 and every source in sources { source.is_merged_up_to(last) }
  proved require are_turns_of(turns, sources) and are_due(due, sources)

  claim every index, source in sources {
    source.is_merged_up_to(last)
      and source.has_differed == (old sources)[index].has_differed
      and source.log.until == (old sources)[index].log.until
  }

  claim are_turns_of(turns, sources) and are_due([], sources)
  claim every index, source in old sources {
    if source.is_done() or source.head is not none { identical(sources[index], source) }
  }

  // A new head is a transaction that was just read.
  claim every index, source in sources {
    if (old sources)[index].head is none and source.head is some(head) {
      any Log.next returned some(found) { identical(found, head) }
    }
  }

  for index, log in due {
    invariant are_turns_of(turns, sources) and are_due(due[index..], sources)

    edit source = sources[log]
    if source.is_done() or source.head is not none { continue }
    head = source.log.next(schema) else continue
    turns.add(Turn { seq: head.seq, log })
    source.head = head
  }
}

// Reads every log to its end or its fault, just to learn what it holds.
pub fn Delivery.read_rest(edit self, contents: Contents) {
  claim @is_exhausted()
  claim @has_moved_on_from(old self)
  claim if (old self).is_exhausted() { @last == old @last }

  while @next(contents) is not none {}
}

// Whether this is still broken if it was earlier, and any new difference is at a later number.
pub spec fn Delivery.has_moved_on_from(self, earlier: Delivery) -> Bool {
  @last >= earlier.last
    and (if earlier.is_broken() { @is_broken() })
    and every difference in @differences {
      earlier.differences.has(difference) or difference.seq > earlier.last
    }
}

pub fn Delivery.findings(self, replica: Replica) -> Findings {
  claim result.differences == @differences
  claim result.missing == @missing + @missing_at_end(replica)
  claim if @is_exhausted() {
    every log in result.logs { log.last <= @last }
  }

  // If readers have all that the logs hold and are short of `until`, a number is missing.
  claim if @until is some(until) and @is_exhausted() and @last <= replica.position < until {
    result.is_broken()
  }

  prove if replica.position < Int.max_value() { not replica.has_finished(replica.position + 1) }
  summaries = @sources.map(source => {
    original = source.repeats else return source.log.summary
    Summary { ..@sources[original].log.summary, name: source.log.summary.name }
  })

  Findings {
    logs: summaries,
    differences: @differences,
    missing: @missing + @missing_at_end(replica),
  }
}

// Returns the numbers up to `until` that come after all of the logs, once those have ended.
fn Delivery.missing_at_end(self, replica: Replica) -> List<Span> {
  claim if @until is none { result.is_empty() }
  claim if @until is some(until) and @is_exhausted() {
    result.is_empty() == every seq: Seq {
      if @last < seq <= until { replica.has_finished(seq) }
    }
  }

  until = @until else return []
  if @sources.all(source => source.is_done()) { replica.gaps(@last, until) } else { [] }
}
