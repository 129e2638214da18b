// Compares a run's transactions with what the replica has already applied, so that nothing is
// applied twice or left out.
import ./footprints {
  Access, Footprint, Resource, are_independent, changes, footprint, is_footprint, touches,
}
import ./replica { Replica }
import ./schema { Schema }
import ./transactions { Seq, Transaction }

// How a transaction contradicts the replica.
pub type Mismatch =
  | differs_from_seen(Seq)
  | differs_from_ahead(Seq)
  | conflicts_with_ahead(Seq, ahead: Seq)

pub type Intake {
  pub readonly last_read: Int = 0,

  // The highest transaction that an earlier run finished.
  pub readonly last_inherited: Int,

  // Of the transactions that it finished past a gap, the last to use or to change each resource.
  last_user: Map<Resource, Seq> = Map(),
  last_changer: Map<Resource, Seq> = Map(),
}
  claim @last_read >= 0

// Whether the intake would notice a gap being filled with something that this transaction depends
// on.
pub spec fn Intake.protects(self, schema: Schema, finished: Transaction) -> Bool {
  finished.seq <= @last_inherited and every resource: Resource {
    (if touches(schema, finished, resource) { (@last_user.get(resource) else 0) >= finished.seq })
      and if changes(schema, finished, resource) {
        (@last_changer.get(resource) else 0) >= finished.seq
      }
  }
}

pub fn Intake.new(schema: Schema, replica: Replica) -> Intake {
  claim result.last_read == 0
  claim every seq: Seq {
    if replica.has_finished(seq) { seq <= result.last_inherited }
  }

  claim every _, finished in replica.ahead { result.protects(schema, finished) }

  var intake = Intake { last_inherited: replica.highest_finished() }
  for seq, finished in replica.ahead {
    invariant every done, transaction in replica.ahead {
      _rest.has(done) or intake.protects(schema, transaction)
    }

    intake.inherit(seq, footprint(schema, finished))
  }

  intake
}

fn Intake.inherit(edit self, seq: Seq, touched: Footprint) {
  claim every resource: Resource {
    was = (old @last_user).get(resource) else 0
    (@last_user.get(resource) else 0) == if touched.has(resource) { max(was, seq) } else { was }
  }

  claim every resource: Resource {
    was = (old @last_changer).get(resource) else 0
    (@last_changer.get(resource) else 0)
      == if touched.get(resource) == :changes { max(was, seq) } else { was }
  }

  for resource, access in touched {
    raise(edit @last_user.get_or_insert(resource, seq), seq)
    if access is :changes { raise(edit @last_changer.get_or_insert(resource, seq), seq) }
  }
}

fn raise(edit last: Seq, seq: Seq) { last = max(last, seq) }

// Whether this number is higher than the last that was read, and all between them have finished.
pub spec fn Intake.may_take(self, replica: Replica, next: Seq) -> Bool {
  @last_read < next and every seq: Seq {
    if @last_read < seq < next { replica.has_finished(seq) }
  }
}

// Takes the run's next transaction, and returns its footprint if it has yet to be applied.
pub fn Intake.accept(
  edit self,
  schema: Schema,
  replica: Replica,
  transaction: Transaction,
) -> Footprint? {
  proved require @may_take(replica, transaction.seq)

  claim if succeeds { (result is none) == replica.has_finished(transaction.seq) }
  claim if succeeds and result is some(touched) { is_footprint(touched, schema, transaction) }

  claim if transaction.seq > @last_inherited and not replica.has_finished(transaction.seq) {
    succeeds
  }

  // Nothing that an earlier run finished should have waited for this transaction.
  claim every finished: Transaction {
    if succeeds
        and result is not none
        and @protects(schema, finished)
        and finished.seq > transaction.seq {
      are_independent(schema, transaction, finished)
    }
  }

  // No transaction is passed over, unless it has finished.
  claim if succeeds {
    @last_read == transaction.seq and every seq: Seq {
      if old @last_read < seq < transaction.seq { replica.has_finished(seq) }
    }
  }

  claim if succeeds { @last_read > old @last_read } else { @last_read == old @last_read }

  touched = @compare(schema, replica, transaction)
  @last_read = transaction.seq
  touched
}

// Fails if the transaction contradicts the replica. Returns its footprint if it has yet to be
// applied.
pub fn Intake.compare(
  self,
  schema: Schema,
  replica: Replica,
  transaction: Transaction,
) -> Footprint? {
  seq = transaction.seq
  if seq == replica.position and replica.latest != transaction {
    fail Mismatch.differs_from_seen(seq)
  }

  if replica.ahead.get(seq) is some(applied) and applied != transaction {
    fail Mismatch.differs_from_ahead(seq)
  }

  if replica.has_finished(seq) { return none }
  @check_gap(seq, footprint(schema, transaction))
}

// What finished past a gap didn't depend on the gap, as the earlier run's logs had it. If this
// run has something else there, that may no longer be so.
fn Intake.check_gap(self, seq: Seq, take touched: Footprint) -> Footprint {
  claim if succeeds { identical(result, touched) }
  claim if succeeds and seq <= @last_inherited {
    every resource, access in touched { (@rival(resource, access) else 0) <= seq }
  }

  if seq > @last_inherited { return touched }
  for resource, access in touched {
    if @rival(resource, access) is some(ahead) and ahead > seq {
      fail Mismatch.conflicts_with_ahead(seq, ahead)
    }
  }

  touched
}

fn Intake.rival(self, resource: Resource, access: Access) -> Seq? {
  if access is :changes { @last_user.get(resource) } else { @last_changer.get(resource) }
}
