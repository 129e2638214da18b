// Reads one log a line at a time, up to its end, its first fault or the transaction `until`.
import ./log_files { LogFile, PipeId }
import ./schema { Schema }
import ./seals
import ./transactions { Seq, Transaction, is_past }

pub data Fault { line_number: Int, cause: Cause }
pub type Cause = bad_line(reason: Text) | wrong_number(Seq)

// What counts of a log, as far as it has been read. `first` and `last` are 0 if nothing does.
pub data Summary {
  name: Text,
  first: Int = 0,
  last: Int = 0,
  is_sealed: Bool = true,
  fault: Fault? = none,
}

pub unique type Log {
  file: LogFile,
  pub readonly until: Seq?,
  pub readonly summary: Summary,
  pub readonly has_ended: Bool = false,
}
  claim @summary.last >= 0 and if @summary.fault is not none { @has_ended }
  claim not is_past(@summary.last, @until)

pub fn Log.open(path: Path, until: Seq?) -> Log {
  claim if succeeds {
    result.summary.last == 0 and not result.has_ended and result.until == until
  }

  Log { file: LogFile.open(path), until, summary: Summary { name: path.display() } }
}

pub fn Log.pipe(self) -> PipeId? { @file.pipe() }

pub fn Log.next(edit self, schema: Schema) -> Transaction? {
  // All that's parsed is a line of the log whose seal, if it has one, matches.
  claim before seals.unseal(given) {
    last LogFile.next_line returned true and (last LogFile.line returned line and line == given)
  }

  claim before transactions.parse(_, given) { last seals.unseal returned text and text == given }

  // What's parsed is returned, if its number is the next.
  claim transactions.parse.calls.size <= 1
  claim if result is some(found) {
    (last transactions.parse returned parsed and identical(parsed, found))
      and (old @summary.last == 0 or found.seq == old @summary.last + 1)
      and @summary.last == found.seq
      and not @has_ended
  } else {
    @summary.last == old @summary.last
  }

  // A log ends only with its file, at `until` or at a real fault, and nothing after that counts.
  claim (result is none) == @has_ended
  claim if old @has_ended {
    @has_ended and @summary == old @summary and LogFile.next_line never called
  } else if @has_ended {
    match @summary.fault?.cause {
      none => LogFile.next_line returned false
        or @until == @summary.last
        or (@summary.last == 0 and @until is some(until) and has_read_past(until))
      some(:bad_line(_)) =>
        LogFile.next_line failed _ or seals.unseal failed _ or transactions.parse failed _
      some(:wrong_number(seq)) => @summary.last > 0
        and seq != @summary.last + 1
        and (last transactions.parse returned parsed and parsed.seq == seq)
    }
  }

  // Nothing after `until` is read, so nothing there is a fault.
  claim if @until == old @summary.last {
    LogFile.next_line never called and @summary == old @summary
  }

  if @has_ended { return none }
  if @until == @summary.last { return @end(none) }
  has_line = @file.next_line() catch invalid { return @end(:bad_line(invalid.reason)) }
  if not has_line { return @end(none) }
  line = @file.line()
  text = seals.unseal(line) catch invalid { return @end(:bad_line(invalid.reason)) }
  transaction = transactions.parse(schema, text) catch invalid {
    if transactions.number_of(text) is some(seq) and @would_begin_too_late(seq) {
      return @end(none)
    }

    return @end(:bad_line(invalid.reason))
  }

  if @would_begin_too_late(transaction.seq) { return @end(none) }
  if @summary.last == 0 {
    @summary.first = transaction.seq
  } else if transaction.seq - 1 != @summary.last {
    return @end(:wrong_number(transaction.seq))
  }

  @summary.last = transaction.seq
  if not seals.has_seal(line) { @summary.is_sealed = false }
  transaction
}

spec fn has_read_past(until: Seq) -> Bool {
  (last transactions.parse returned parsed and parsed.seq > until)
    or (last transactions.number_of returned some(seq) and seq > until)
}

// A log that begins past `until` counts as empty.
fn Log.would_begin_too_late(self, seq: Seq) -> Bool { @summary.last == 0 and is_past(seq, @until) }

// A fault is at the line that the file has got to.
fn Log.end(edit self, take fault: Cause?) -> Transaction? {
  @has_ended = true
  if take fault is some(cause) {
    @summary.fault = Fault { line_number: @file.line_number, cause }
  }

  none
}
