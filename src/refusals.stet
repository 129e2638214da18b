// All that can refuse a whole run. It's checked before any transaction starts.
import ./delivery { Delivery, Entry, Version }
import ./engine { Engine }
import ./feeding { are_in_step, are_lined_up }
import ./intake { Mismatch }
import ./store { Contents }
import ./transactions { Seq, is_past }

// A log is known by its position among those that were given.
pub type Refusal =
  | starts_late(log: Size, first: Seq, needed: Int)
  | contradiction(log: Size, Mismatch)
  | already_past(until: Seq, position: Int)
  | would_pass(until: Seq)

// Lines a new delivery up with the replica, or fails with a Refusal. Returns how many of its
// transactions had been applied already.
pub fn line_up(edit delivery: Delivery, edit engine: Engine) -> Int {
  proved require delivery.last == 0 and not delivery.is_broken() and are_in_step(delivery, engine)

  claim if succeeds {
    are_lined_up(delivery, engine) and not is_past(engine.contents.replica.position, delivery.until)
  }

  check_first_number(edit delivery, engine.contents)
  skipped = admit_overlap(edit delivery, edit engine)
  check_until(delivery, engine)
  skipped
}

// Fails if the logs all begin past the replica's first gap.
fn check_first_number(edit delivery: Delivery, contents: Contents) {
  first = delivery.peek(contents.schema) else return
  position = contents.replica.position
  if first.seq - 1 > position { fail Refusal.starts_late(first.log, first.seq, position + 1) }
}

// Gives the engine the logs as far as the last transaction that an earlier run finished, whatever
// the window, and fails if they contradict the replica. Returns how many had been applied.
fn admit_overlap(edit delivery: Delivery, edit engine: Engine) -> Int {
  proved require are_in_step(delivery, engine) and not delivery.is_broken()

  claim if succeeds { are_lined_up(delivery, engine) }

  // The engine is given nothing but what the logs hold.
  claim before Engine.admit(_, admitted) {
    last Delivery.next returned some(entry) and identical(entry.first.transaction, admitted)
  }

  var skipped = 0
  while delivery.last < engine.last_inherited() {
    invariant are_in_step(delivery, engine) and not delivery.is_broken()

    entry = delivery.next(engine.contents) else break
    if delivery.is_broken() {
      compare_rest(edit delivery, engine, entry)
      break
    }

    Version { log, transaction } = take entry.first
    is_new = engine.admit(transaction) catch mismatch { fail Refusal.contradiction(log, mismatch) }
    if not is_new { skipped += 1 }
  }

  skipped
}

// Nothing past a break is applied, but a log that contradicts the replica there can't be trusted
// before it either.
fn compare_rest(edit delivery: Delivery, engine: Engine, take at_break: Entry) {
  claim delivery.has_moved_on_from(old delivery)

  var entry = at_break
  while entry.first.transaction.seq <= engine.last_inherited() {
    compare(engine, entry.first)
    for rival in entry.rivals { compare(engine, rival) }
    entry = delivery.next(engine.contents) else return
  }
}

fn compare(engine: Engine, version: Version) {
  engine.compare(version.transaction) catch mismatch {
    fail Refusal.contradiction(version.log, mismatch)
  }
}

// Fails if readers can't be brought to exactly `--until`, because they're past it or would be
// carried past it.
fn check_until(delivery: Delivery, engine: Engine) {
  // If the next transaction has finished past a gap, then all before it is in the overlap. So the
  // engine has all that it will get, and can tell how far readers would go.
  proved require are_lined_up(delivery, engine)

  // It fails if readers are past it, and otherwise only if the next transaction has finished.
  claim if is_past(engine.contents.replica.position, delivery.until) { fails }
  claim if fails and not is_past(engine.contents.replica.position, delivery.until) {
    delivery.until is some(until)
      and any seq, _ in engine.contents.replica.ahead { seq == until + 1 }
  }

  until = delivery.until else return
  replica = engine.contents.replica
  if replica.position > until { fail Refusal.already_past(until, replica.position) }
  if until.checked_add(1) is some(next) and replica.ahead.has(next) and engine.reach() > until {
    fail Refusal.would_pass(until)
  }
}
