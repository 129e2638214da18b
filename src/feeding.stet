// Gives a delivery's transactions to the engine as it wants them, up to where the delivery breaks.
// Nothing here can refuse a run, since `refusals.line_up` has made those checks first.
import ./delivery { Delivery }
import ./engine { Engine }
import ./transactions { is_past }

// Whether the engine has had all that was merged, unless the delivery has broken, and nothing from
// a number on which logs differ.
pub spec fn are_in_step(delivery: Delivery, engine: Engine) -> Bool {
  engine.last_read() <= delivery.last
    and (delivery.is_broken() or engine.last_read() == delivery.last)
    and every difference in delivery.differences { engine.last_read() < difference.seq }
}

// Whether they're in step, and all that's left to feed comes after what earlier runs finished.
pub spec fn are_lined_up(delivery: Delivery, engine: Engine) -> Bool {
  are_in_step(delivery, engine)
    and (delivery.last >= engine.last_inherited()
      or delivery.is_broken()
      or delivery.is_exhausted())
}

// Whether the delivery was found to have ended or broken.
pub spec fn has_no_more() -> Bool {
  Delivery.next returned none or Delivery.is_broken returned true
}

pub fn feed(edit delivery: Delivery, edit engine: Engine) {
  proved require are_lined_up(delivery, engine)

  claim are_lined_up(delivery, engine)
  claim if engine.wants_more() {
    has_no_more()
      and (delivery.is_broken() or (Delivery.next returned none and delivery.is_exhausted()))
  }

  // The engine is given nothing but what the logs hold, and all of that is new to the replica.
  claim before Engine.admit(_, admitted) {
    last Delivery.next returned some(entry) and identical(entry.first.transaction, admitted)
  }

  claim before Engine.admit(_, admitted) { not is_past(admitted.seq, old delivery.until) }
  claim Engine.admit never failed and Engine.admit never returned false

  while not delivery.is_broken() and engine.wants_more() {
    invariant are_lined_up(delivery, engine)

    entry = delivery.next(engine.contents) else break
    if delivery.is_broken() { break }
    _ = engine.admit(take entry.first.transaction) catch _ {
      panic("nothing that's past the overlap contradicts the replica")
    }
  }
}
