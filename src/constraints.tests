import sim
import ./shop { delete, insert, order, shop, transaction, update, user }

// Checks the changes against users 1 and 2, of whom 1 has an order. That data is either what
// readers see, or lies past a gap, which makes no difference to a worker.
fn verdict(changes: [Text]) -> Text {
  var replica = Replica()
  rows: List<Text> = [insert(user(1, "a")), insert(user(2, "b")), insert(order(1, 1))]
  replica.finish(transaction(1, []))
  replica.finish(transaction(2, rows))
  var past_gap = Replica()
  past_gap.finish(transaction(2, rows))

  verdicts = [replica, past_gap].map(base => {
    _ = Counts.of(shop(), base).check(shop(), base, transaction(3, changes)) catch misfit {
      return misfit.describe(shop())
    }

    "fits"
  })

  expect verdicts[0] == verdicts[1]
  verdicts[0]
}

test "a row has to be as the log says it was" {
  expect verdict([update(user(1, "a"), user(1, "c"))]) == "fits"
  expect verdict([insert(user(1, "c"))]) == "the row users id=1 already exists"
  expect verdict([delete(user(3, "c"))]) == "the row users id=3 doesn't exist"
  expect verdict([delete(user(2, "c"))]) == "the row users id=2 isn't as the log says it was"
}

test "unique values are checked at the end of a transaction, and nulls may repeat" {
  expect verdict([insert(user(3, "a"))]) == `two rows would have the unique value users email="a"`
  expect verdict([insert(user(3, "c")), insert(user(4, "c"))])
    == `two rows would have the unique value users email="c"`
  expect verdict([update(user(1, "a"), user(1, "b")), update(user(2, "b"), user(2, "a"))]) == "fits"
  expect verdict([insert(user(3, none)), insert(user(4, none))]) == "fits"
}

test "no child is left without its parent at the end of a transaction" {
  expect verdict([insert(order(2, 3))]) == "the parent users id=3 doesn't exist"
  expect verdict([insert(order(2, 3)), insert(user(3, "c"))]) == "fits"
  expect verdict([insert(order(2, 2)), delete(user(2, "b"))])
    == "the parent users id=2 doesn't exist"
  expect verdict([delete(user(1, "a"))]) == "the deleted row users id=1 still has children"
  expect verdict([delete(user(1, "a")), delete(order(1, 1))]) == "fits"
  expect verdict([delete(user(1, "a")), update(order(1, 1), order(2, 1))])
    == "the deleted row users id=1 still has children"
  expect verdict([update(user(1, "a"), user(3, "a")), update(order(1, 1), order(1, 3))]) == "fits"
}

test "checking a child doesn't copy its parent" {
  var replica = Replica()
  replica.finish(transaction(1, [insert(user(1, "a", "x".repeat(100_000)))]))
  counts = Counts.of(shop(), replica)
  (schema, child) = (shop(), transaction(2, [insert(order(1, 1))]))
  expect sim.bytes_allocated(() => { _ = counts.check(schema, replica, child) }) < 10_000
}
