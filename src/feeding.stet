// Gives a delivery's transactions to the engine, up to where the delivery breaks.
import ./delivery { Delivery, Entry, Version }
import ./engine { Engine }
import ./intake { Mismatch }
import ./transactions { Seq, is_past }

// Why a whole run is refused, before anything starts.
pub type Refusal =
  | contradiction(log: Size, Mismatch)
  | already_past(until: Seq, position: Int)
  | would_pass(until: Seq)

// Whether the engine has had all that was merged, unless the delivery has broken, and nothing from
// a number on which logs differ.
pub spec fn are_in_step(delivery: Delivery, engine: Engine) -> Bool {
  engine.last_read() <= delivery.last
    and (delivery.is_broken() or engine.last_read() == delivery.last)
    and every difference in delivery.differences { engine.last_read() < difference.seq }
}

// Gives the engine all that it wants, and returns how many of those it had applied already.
pub fn feed(edit delivery: Delivery, edit engine: Engine) -> Int {
  proved require are_in_step(delivery, engine)

  claim if succeeds { are_in_step(delivery, engine) }
  claim if succeeds and engine.wants_more() {
    has_no_more()
      and (delivery.is_broken() or (Delivery.next returned none and delivery.is_exhausted()))
  }

  claim if succeeds and old delivery.last == 0 {
    not is_past(engine.contents.replica.position, delivery.until)
  }

  // The engine is given nothing but what the logs hold.
  claim before Engine.admit(_, admitted) {
    last Delivery.next returned some(entry) and identical(entry.first.transaction, admitted)
  }

  is_first_feed = delivery.last == 0
  var skipped = 0
  while not delivery.is_broken() and engine.wants_more() {
    invariant are_in_step(delivery, engine)

    is_first = delivery.last == 0
    entry = delivery.next(engine.contents) else break

    // Logs that all begin past the first gap go to the engine, which refuses them.
    starts_late = is_first and not delivery.missing.is_empty()
    if delivery.is_broken() and not starts_late {
      compare_rest(edit delivery, engine, entry)
      break
    }

    Version { log, transaction } = take entry.first
    is_new = engine.admit(transaction) catch mismatch { fail Refusal.contradiction(log, mismatch) }
    if not is_new { skipped += 1 }
  }

  if is_first_feed and delivery.until is some(until) { check_stop(engine, until) }
  skipped
}

// Fails if readers can't stop at `until`. If the next transaction has finished past a gap, the
// engine has by now been given all that it will get, and none of that has started.
fn check_stop(engine: Engine, until: Seq) {
  // It fails if readers are past it, and otherwise only if the next transaction has finished.
  claim if engine.contents.replica.position > until { fails }
  claim if fails and engine.contents.replica.position <= until {
    any seq, _ in engine.contents.replica.ahead { seq == until + 1 }
  }

  replica = engine.contents.replica
  if replica.position > until { fail Refusal.already_past(until, replica.position) }
  if until.checked_add(1) is some(next) and replica.ahead.has(next) and engine.reach() > until {
    fail Refusal.would_pass(until)
  }
}

// Whether the delivery was found to have ended or broken.
pub spec fn has_no_more() -> Bool {
  Delivery.next returned none or Delivery.is_broken returned true
}

// Nothing past a break is applied, but a log that contradicts the replica there can't be trusted
// before it either.
fn compare_rest(edit delivery: Delivery, engine: Engine, take at_break: Entry) {
  claim delivery.has_moved_on_from(old delivery)

  var entry = at_break
  while engine.could_contradict(entry.first.transaction.seq) {
    compare(engine, entry.first)
    for rival in entry.rivals { compare(engine, rival) }
    entry = delivery.next(engine.contents) else return
  }
}

fn compare(engine: Engine, version: Version) {
  engine.compare(version.transaction) catch mismatch {
    fail Refusal.contradiction(version.log, mismatch)
  }
}
