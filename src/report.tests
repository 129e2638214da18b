import ./shop { insert, transaction, user }

test "the status lists the gaps and what lies past them" {
  var replica = Replica()
  for seq in [9, 1, 4, 6, 5] { replica.finish(transaction(seq, [insert(user(seq, none))])) }
  expect status(replica)
    == "readers see 1 transaction and 1 row\ngaps: 2-3, 7-8\nfinished past a gap: 4-6, 9\n"
}
