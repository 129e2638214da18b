// What a replica holds: the rows that readers see, and the transactions that finished past a gap.
//
// A transaction can finish in any order, but its writes reach the readers' rows only once all
// earlier ones have finished. Until then, only workers see them.
import ./integrity { is_sound }
import ./rows { Row, RowId }
import ./schema { Schema }
import ./spans { Span }
import ./timelines { Timeline }
import ./transactions { Seq, Transaction }

pub type Replica {
  pub readonly position: Int = 0,              // the last point with no gaps
  pub readonly rows: Map<RowId, Row> = Map(),  // the snapshot at that point
  pub readonly latest: Transaction? = none,    // the transaction at that point
  pub readonly ahead: Map<Seq, Transaction> = Map(),

  // For each row that a transaction in `ahead` writes, the last of those that does.
  newest_writer: Map<RowId, Seq> = Map(),
}
  // The position is the last point with no gaps, and not an earlier one.
  claim every seq, transaction in @ahead { transaction.seq == seq and seq > @position + 1 }

  claim @position == (@latest?.seq else 0)
  claim are_newest_writers(@newest_writer, SpecMap.of(@ahead), @position)

// Whether `writers` has the last of these transactions past `position` to write each row.
spec fn are_newest_writers(
  writers: Map<RowId, Seq>,
  ahead: SpecMap<Seq, Transaction>,
  position: Int,
) -> Bool {
  (every id, seq in writers {
    seq > position and ahead.has(seq) and ahead[seq].writes.has(id)
  })
    and every seq, transaction in ahead {
      every id, _ in transaction.writes {
        if seq > position { writers.has(id) and seq <= writers[id] }
      }
    }
}

pub spec fn Replica.timeline(self) -> Timeline {
  Timeline { position: @position, rows: SpecMap.of(@rows), ahead: SpecMap.of(@ahead) }
}

pub fn Replica.new() -> Replica {
  claim every schema: Schema { is_sound(schema, result.timeline()) }

  Replica {}
}

// Starts from a snapshot that was taken when `latest` was the last transaction that readers saw.
pub fn Replica.from_snapshot(take rows: Map<RowId, Row>, take latest: Transaction?) -> Replica {
  Replica { position: latest?.seq else 0, rows, latest }
}

pub fn Replica.has_finished(self, seq: Seq) -> Bool { seq <= @position or @ahead.has(seq) }

// Returns the highest number of a finished transaction, or 0 if there's none.
pub fn Replica.highest_finished(self) -> Int { @ahead.keys().max() else @position }

// Returns the numbers that haven't finished, from just past `after` up to and including `last`.
pub fn Replica.gaps(self, after: Int, last: Int) -> List<Span> {
  claim every seq: Seq {
    spans.cover(result, seq) == (after < seq <= last and not @has_finished(seq))
  }

  claim every span in result { 1 <= span.first <= span.last }

  var gaps = List<Span>(), previous = max(after, @position)
  if previous >= last { return gaps }

  finished = @ahead.keys().filter(seq => previous < seq <= last).sorted()
  for index, seq in finished {
    invariant previous == (finished[..index].last() else max(after, @position))
    invariant every span in gaps { 1 <= span.first <= span.last }
    invariant every other: Seq {
      spans.cover(gaps, other) == (after < other <= previous and not @has_finished(other))
    }

    if seq - 1 > previous { gaps.push(Span { first: previous + 1, last: seq - 1 }) }
    previous = seq
  }

  if last > previous { gaps.push(Span { first: previous + 1, last }) }
  gaps
}

pub fn Replica.finish(edit self, take transaction: Transaction) {
  require not @has_finished(transaction.seq)

  // This transaction is finished from now on, and that changes for no other.
  claim every seq: Seq {
    @has_finished(seq) == ((old self).has_finished(seq) or seq == (old transaction).seq)
  }

  // Readers lose nothing, and gain each finished transaction up to the first gap, once and in the
  // source's order. The rest wait as they were given.
  claim (old self).timeline().with_finished(transaction).advances_to(@timeline())

  spec whole = @timeline().with_finished(transaction)
  if transaction.seq - 1 > @position {
    add_writer(edit @newest_writer, transaction)
    @ahead[transaction.seq] = transaction
    return
  }

  var next = transaction
  loop {
    invariant every seq: Seq {
      (seq <= next.seq or @ahead.has(seq))
        == (seq <= (old transaction).seq or (old @ahead).has(seq))
    }

    invariant every id: RowId { @rows.get(id) == whole.rows_at(@position).get(id) }
    invariant next.seq == @position + 1
      and @position >= old @position
      and identical(whole.ahead.get(next.seq), some(next))
    invariant every seq: Seq {
      identical(@ahead.get(seq), if seq > next.seq { (old @ahead).get(seq) } else { none })
    }

    invariant are_newest_writers(@newest_writer, SpecMap.of(old @ahead), @position)

    write_rows(edit @rows, next)
    remove_writer(edit @newest_writer, next)
    @position = next.seq
    @latest = next
    next = @ahead.swap_remove(@position + 1) else break
  }
}

fn write_rows(edit rows: Map<RowId, Row>, transaction: Transaction) {
  claim every id: RowId {
    rows.get(id)
      == if transaction.writes.get(id) is some(write) { write.after } else { (old rows).get(id) }
  }

  for id, write in transaction.writes {
    if write.after is some(row) { rows[id] = row } else { rows.swap_remove(id) }
  }
}

fn add_writer(edit writers: Map<RowId, Seq>, transaction: Transaction) {
  claim every id: RowId {
    was = (old writers).get(id)
    writers.get(id)
      == if transaction.writes.has(id) {
        some(max(was else transaction.seq, transaction.seq))
      } else {
        was
      }
  }

  for id, _ in transaction.writes {
    edit newest = writers.get_or_insert(id, transaction.seq)
    newest = max(newest, transaction.seq)
  }
}

fn remove_writer(edit writers: Map<RowId, Seq>, transaction: Transaction) {
  claim every id: RowId {
    was = (old writers).get(id)
    writers.get(id)
      == if transaction.writes.has(id) and was == transaction.seq { none } else { was }
  }

  for id, _ in transaction.writes {
    if writers.get(id) == transaction.seq { writers.swap_remove(id) }
  }
}

// Forgets the transactions that finished past a gap.
pub fn Replica.rewind(edit self) {
  // Readers notice nothing, and whatever they haven't seen can be applied afresh.
  claim @position == old @position and identical(@rows, old @rows)
  claim every seq: Seq { @has_finished(seq) == (seq <= @position) }
  claim every schema: Schema {
    if is_sound(schema, (old self).timeline()) { is_sound(schema, @timeline()) }
  }

  @ahead.clear()
  @newest_writer.clear()
}

// Returns a row as workers see it, which is with every finished transaction applied.
pub fn Replica.newest_row(self, id: RowId) -> read Row? {
  from self

  claim result == @timeline().newest_rows().get(id)
  claim never allocates  // A row may be far larger than the transaction that asks for it.

  proof timelines.row_stays(@timeline(), id, @newest_writer.get(id) else @position, Int.max_value())
  seq = @newest_writer.get(id) else return @rows.get(id)
  @ahead[seq].writes[id].after
}
