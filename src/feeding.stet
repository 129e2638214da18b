// Gives a delivery's transactions to the engine, up to where the delivery breaks.
import ./delivery { Delivery, Entry, Findings, Version }
import ./engine { Engine }
import ./intake { Mismatch }

// This log doesn't line up with the replica, so the whole run is refused.
pub data Contradiction { log: Size, mismatch: Mismatch }

// Gives the engine all that it wants, and returns how many of those it had applied already.
pub fn feed(edit delivery: Delivery, edit engine: Engine) -> Int {
  var skipped = 0
  while not delivery.is_broken() and engine.wants_more() {
    is_first = delivery.last == 0
    entry = delivery.next(engine.contents) else break

    // Logs that all begin past the first gap go to the engine, which refuses them.
    starts_late = is_first and not delivery.missing.is_empty()
    if delivery.is_broken() and not starts_late {
      compare_rest(edit delivery, engine, entry)
      break
    }

    Version { log, transaction } = take entry.first
    is_new = engine.admit(transaction) catch mismatch { fail Contradiction { log, mismatch } }
    if not is_new { skipped += 1 }
  }

  skipped
}

// Nothing past a break is applied, but a log that contradicts the replica there can't be trusted
// before it either.
fn compare_rest(edit delivery: Delivery, engine: Engine, take at_break: Entry) {
  var entry = at_break
  while engine.could_contradict(entry.first.transaction.seq) {
    compare(engine, entry.first)
    for rival in entry.rivals { compare(engine, rival) }
    entry = delivery.next(engine.contents) else return
  }
}

fn compare(engine: Engine, version: Version) {
  engine.compare(version.transaction) catch mismatch {
    fail Contradiction { log: version.log, mismatch }
  }
}
