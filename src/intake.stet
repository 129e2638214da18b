// Lines a log up with what the replica has already applied, so that nothing is applied twice or
// left out.
import ./footprints { Footprint, Resource, footprint, is_footprint }
import ./replica { Replica }
import ./schema { Schema }
import ./transactions { Seq, Transaction }

pub type Mismatch =
  | starts_late(first: Seq, needed: Int)
  | out_of_order(found: Seq, previous: Int)
  | differs_from_seen(Seq)
  | differs_from_ahead(Seq)
  | conflicts_with_ahead(Seq, ahead: Seq)

pub type Intake {
  pub readonly last_read: Int = 0,

  // The highest transaction that an earlier run finished.
  pub readonly last_inherited: Int,

  // Of the transactions that it finished past a gap, the last to use or to change each resource.
  last_user: Map<Resource, Seq> = Map(),
  last_changer: Map<Resource, Seq> = Map(),
}

pub fn Intake.new(schema: Schema, replica: Replica) -> Intake {
  claim result.last_read == 0

  var intake = Intake { last_inherited: replica.highest_finished() }
  for seq in replica.ahead.keys().sorted() {
    for resource, access in footprint(schema, replica.ahead[seq]) {
      intake.last_user[resource] = seq
      if access is :changes { intake.last_changer[resource] = seq }
    }
  }

  intake
}

// Takes the log's next transaction, and returns its footprint if it has yet to be applied.
pub fn Intake.accept(
  edit self,
  schema: Schema,
  replica: Replica,
  transaction: Transaction,
) -> Footprint? {
  claim if succeeds { (result is none) == replica.has_finished(transaction.seq) }
  claim if succeeds and result is some(touched) { is_footprint(touched, schema, transaction) }

  // No transaction is passed over, unless readers already see it.
  claim if succeeds {
    @last_read == transaction.seq
      and transaction.seq
        <= (if old @last_read == 0 { replica.position } else { old @last_read }) + 1
  }

  claim if succeeds { @last_read > old @last_read } else { @last_read == old @last_read }

  seq = transaction.seq
  if @last_read == 0 {
    if seq - 1 > replica.position { fail Mismatch.starts_late(seq, replica.position + 1) }
  } else if seq - 1 != @last_read {
    fail Mismatch.out_of_order(seq, @last_read)
  }

  if seq == replica.position and replica.latest != transaction {
    fail Mismatch.differs_from_seen(seq)
  }

  if replica.ahead.get(seq) is some(applied) and applied != transaction {
    fail Mismatch.differs_from_ahead(seq)
  }

  var touched: Footprint? = none
  if not replica.has_finished(seq) { touched = @check_gap(seq, footprint(schema, transaction)) }
  @last_read = seq
  touched
}

// What finished past a gap didn't depend on the gap, as the earlier run's log had it. If this log
// has something else there, that may no longer be so.
fn Intake.check_gap(self, seq: Seq, take touched: Footprint) -> Footprint {
  if seq > @last_inherited { return touched }
  for resource, access in touched {
    rival = if access is :changes { @last_user.get(resource) } else { @last_changer.get(resource) }
    if rival is some(ahead) and ahead > seq { fail Mismatch.conflicts_with_ahead(seq, ahead) }
  }

  touched
}
