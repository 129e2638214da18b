// The order in which the logs of a delivery are merged: by their next numbers, and then as given.
import ./transactions { Seq }

pub data Turn { seq: Seq, log: Size }

pub fn comes_before(a: Turn, b: Turn) -> Bool { (a.seq, a.log) < (b.seq, b.log) }

pub type Turns { heap: Heap<Turn> }
  claim is_heap(@heap.items(), comes_before)
  claim every turn: Turn { @heap.items().count_of(turn) <= 1 }

pub spec fn Turns.has(self, turn: Turn) -> Bool { @heap.items().count_of(turn) > 0 }

pub fn Turns.new() -> Turns {
  claim every turn: Turn { not result.has(turn) }

  Turns { heap: Heap() }
}

pub fn Turns.add(edit self, added: Turn) {
  proved require not @has(added)

  claim every turn: Turn { @has(turn) == ((old self).has(turn) or turn == added) }

  @heap.push(added, comes_before)
}

pub fn Turns.first(self) -> Turn? { @heap.peek() }

// Removes the first turn, unless its number is past `last`.
pub fn Turns.take_first(edit self, last: Int = Int.max_value()) -> Turn? {
  claim every turn: Turn { @has(turn) == ((old self).has(turn) and result != turn) }
  claim if result is some(first) {
    (old self).has(first) and first.seq <= last and every turn: Turn {
      if @has(turn) { comes_before(first, turn) }
    }
  } else {
    every turn: Turn {
      if @has(turn) { turn.seq > last }
    }
  }

  if (try @heap.peek()).seq > last { return none }
  @heap.pop(comes_before)
}
