// For proofs: what a replica's rows would be if its finished transactions were applied one at a
// time, in the source's order.
import ./rows { Row, RowId }
import ./transactions { Seq, Transaction, Write }

pub type Rows = SpecMap<RowId, Row>

// Whether each row that the transaction writes is as the transaction says it was.
pub spec fn follows(transaction: Transaction, rows: Rows) -> Bool {
  every id, write in transaction.writes { rows.get(id) == write.before }
}

pub spec fn applied(rows: Rows, transaction: Transaction) -> Rows {
  opaque

  claim every id: RowId {
    result.get(id)
      == if transaction.writes.get(id) is some(write) { write.after } else { rows.get(id) }
  }

  with_writes(rows, SpecMap.of(transaction.writes))
}

spec fn with_writes(rows: Rows, writes: SpecMap<RowId, Write>) -> Rows {
  decreases writes.size()
  claim every id: RowId {
    result.get(id) == if writes.get(id) is some(write) { write.after } else { rows.get(id) }
  }

  first = writes.entry_list().first() else return rows
  with_writes(with_row(rows, first.key, first.value.after), writes.without(first.key))
}

pub spec fn with_row(rows: Rows, id: RowId, row: Row?) -> Rows {
  if row is some(cells) { rows.with_entry(id, cells) } else { rows.without(id) }
}

// The rows at a position, and the later transactions that have finished.
pub spec data Timeline { position: Int, rows: Rows, ahead: SpecMap<Seq, Transaction> }

// The rows after every finished transaction up to `last`. Gaps are passed over.
pub spec fn Timeline.rows_at(self, last: Int) -> Rows {
  decreases last - @position

  if last <= @position { return @rows }
  before = @rows_at(last - 1)
  if @ahead.get(last) is some(transaction) { applied(before, transaction) } else { before }
}

pub spec fn Timeline.newest_rows(self) -> Rows { @rows_at(Int.max_value()) }

pub spec fn Timeline.is_unbroken(self) -> Bool {
  every seq, transaction in @ahead { seq > @position and follows(transaction, @rows_at(seq - 1)) }
}

pub spec fn Timeline.with_finished(self, transaction: Transaction) -> Timeline {
  Timeline { ..self, ahead: @ahead.with_entry(transaction.seq, transaction) }
}

pub spec fn Timeline.with_all(self, finished: [Transaction]) -> Timeline {
  claim result.position == @position and identical(result.rows, @rows)
  claim every transaction in finished { result.ahead.has(transaction.seq) }
  claim every seq, found in result.ahead {
    identical(@ahead.get(seq), some(found))
      or any transaction in finished { transaction.seq == seq and identical(transaction, found) }
  }

  last = finished.last() else return self
  @with_all(finished[..finished.size - 1]).with_finished(last)
}

// Whether `later` is this timeline, with nothing changed but that its position may have moved on.
pub spec fn Timeline.advances_to(self, later: Timeline) -> Bool {
  opaque

  @position <= later.position and later.rows == @rows_at(later.position) and every seq: Seq {
    if seq > later.position {
      identical(later.ahead.get(seq), @ahead.get(seq))
    } else {
      not later.ahead.has(seq) and (seq <= @position or @ahead.has(seq))
    }
  }
}

// A row stays as it is until a finished transaction writes it.
pub proof fn row_stays(timeline: Timeline, id: RowId, from: Int, to: Int) {
  require from <= to
  require every seq, transaction in timeline.ahead {
    if from < seq <= to { not transaction.writes.has(id) }
  }

  decreases to - from

  claim timeline.rows_at(to).get(id) == timeline.rows_at(from).get(id)

  if from < to { row_stays(timeline, id, from, to - 1) }
}

pub proof fn advancing_keeps_rows(timeline: Timeline, later: Timeline, last: Int) {
  require timeline.advances_to(later) and last >= later.position
  decreases last - later.position

  claim every id: RowId {
    later.rows_at(last).get(id) == timeline.rows_at(last).get(id)
  }

  if last > later.position { advancing_keeps_rows(timeline, later, last - 1) }
}

// Whether the rows are the source's at this position, with no gap before it, and all that has
// finished past it is the source's too.
pub spec fn Timeline.is_part_of(self, source: Timeline) -> Bool {
  @position >= source.position
    and (every id: RowId { @rows.get(id) == source.rows_at(@position).get(id) })
    and (every seq: Seq {
      if source.position < seq <= @position { source.ahead.has(seq) }
    })
    and every seq, transaction in @ahead { identical(source.ahead.get(seq), some(transaction)) }
}

pub proof fn same_steps_give_same_rows(a: Timeline, b: Timeline, from: Int, to: Int) {
  require max(a.position, b.position) <= from <= to
  require every id: RowId { a.rows_at(from).get(id) == b.rows_at(from).get(id) }
  require every seq: Seq {
    if from < seq <= to { identical(a.ahead.get(seq), b.ahead.get(seq)) }
  }

  decreases to - from

  claim every id: RowId { a.rows_at(to).get(id) == b.rows_at(to).get(id) }

  if from < to { same_steps_give_same_rows(a, b, from, to - 1) }
}

pub proof fn finishing_keeps_part(
  timeline: Timeline,
  transaction: Transaction,
  later: Timeline,
  source: Timeline,
) {
  require timeline.is_part_of(source)
    and identical(source.ahead.get(transaction.seq), some(transaction))
  require timeline.with_finished(transaction).advances_to(later)

  claim later.is_part_of(source)

  same_steps_give_same_rows(
    timeline.with_finished(transaction),
    source,
    timeline.position,
    later.position,
  )
}

pub proof fn advancing_twice(a: Timeline, b: Timeline, c: Timeline) {
  require a.advances_to(b) and b.advances_to(c)

  claim a.advances_to(c)

  advancing_keeps_rows(a, b, c.position)
}

pub proof fn advancing_with_finished(a: Timeline, b: Timeline, transaction: Transaction) {
  require a.advances_to(b) and transaction.seq > b.position

  claim a.with_finished(transaction).advances_to(b.with_finished(transaction))
}

// It makes no difference how far the position had moved when a transaction finished.
pub proof fn finishing_after_advancing(
  a: Timeline,
  b: Timeline,
  transaction: Transaction,
  c: Timeline,
) {
  require b.with_finished(transaction).advances_to(c) and transaction.seq > b.position

  claim if a.advances_to(b) { a.with_finished(transaction).advances_to(c) }

  if a.advances_to(b) {
    advancing_with_finished(a, b, transaction)  // This is the first of the two advances.
    advancing_twice(a.with_finished(transaction), b.with_finished(transaction), c)
  }
}

proof fn advancing_with_all(a: Timeline, first: [Transaction], b: Timeline, more: [Transaction]) {
  require a.with_all(first).advances_to(b)
    and every transaction in more { transaction.seq > b.position }

  claim a.with_all(first + more).advances_to(b.with_all(more))

  if more.last() is some(last) {
    earlier = more[..more.size - 1]
    advancing_with_all(a, first, b, earlier)
    advancing_with_finished(a.with_all(first + earlier), b.with_all(earlier), last)
  }
}

pub proof fn finishing_all_after_advancing(
  a: Timeline,
  first: [Transaction],
  b: Timeline,
  more: [Transaction],
  c: Timeline,
) {
  require a.with_all(first).advances_to(b) and b.with_all(more).advances_to(c)
  require every transaction in more { transaction.seq > b.position }

  claim a.with_all(first + more).advances_to(c)

  advancing_with_all(a, first, b, more)
  advancing_twice(a.with_all(first + more), b.with_all(more), c)
}
