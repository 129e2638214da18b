test "turns come in the order of their numbers, and then of their logs" (numbers: List<Seq>) {
  var turns = Turns()
  all = List.filled_by(numbers.size, log => Turn { seq: numbers[log], log })
  for turn in all.reversed() { turns.add(turn) }
  for turn in all.sorted_by(added => added.seq) {
    expect turns.first() == turn and turns.take_first(turn.seq - 1) is none
    expect turns.take_first(turn.seq) == turn
  }

  expect turns.take_first() is none
}
