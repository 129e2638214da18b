import io
import system { FakeDisk }
import ./shop { empties, insert, line, sealed, shop, transaction, update, user }

with Fs, Disk, FileInfo, FileControl = FakeDisk.new()

// Merges these logs, for a replica that holds the `finished` numbers. Returns each number that
// comes out, and what was found.
fn merge(texts: [Text], finished: [Int] = [], until: Seq? = none) -> (List<Int>, Findings) {
  var paths = List<Path>(), contents = Contents { schema: shop(), replica: Replica() }
  for seq in finished { contents.replica.finish(transaction(seq, [])) }
  for index, text in texts {
    paths.push("log{index}")
    io.save(paths[index], text)
  }

  var delivery = Delivery.open(paths, until), numbers = List<Int>()
  while delivery.next(contents) is some(entry) { numbers.push(entry.first.transaction.seq) }
  (numbers, delivery.findings(contents.replica))
}

test "each number comes once and in order, however the logs overlap or are ordered" {
  texts = [empties([3, 4, 5]), empties([1, 2, 3]), empties([]), empties([4]), empties([1, 2, 3])]
  turn = each(0..5)
  (numbers, found) = merge(texts[turn..] + texts[..turn])
  expect numbers == [1, 2, 3, 4, 5] and found.missing.is_empty() and found.differences.is_empty()
}

test "a log counts up to its own fault, and the others go on" {
  (numbers, found) = merge([empties([1, 2, 9]), empties([2, 3]) + "oops\n" + empties([4])])
  expect numbers == [1, 2, 3] and found.missing.is_empty()
  expect found.logs.map(log => (log.last, log.fault?.line_number)) == [(2, some(3)), (3, some(3))]
}

test "a number is missing if it's in no log or the replica, and a log holds a higher one" {
  texts = [empties([9]), empties([3]), empties([Int.max_value()])]
  expect spans.describe(merge(texts, [1, 5, 6]).1.missing) == "2, 4, 7-8, 10-{Int.max_value() - 1}"
  expect merge([empties([1]), empties([3])], [2, 7]).1.missing.is_empty()
}

test "logs are compared by their transactions, and each one's first difference is noted" {
  both = [insert(user(1, "a")), insert(user(2, "b"))]
  plain = line(1, both)
  same = [
    sealed(plain.replace(":", ": ")),
    line(1, both.reversed()),
    line(1, [both[0], insert(user(2, "c")), update(user(2, "c"), user(2, "b"))]),
  ]
  expect merge([plain] + copy same[..]).1.differences.is_empty()

  (_, found) = merge([empties([1, 2, 3]), line(2, both) + line(3, both), line(3, both)])
  expect found.differences
    == [Difference { seq: 2, first_log: 0, log: 1 }, Difference { seq: 3, first_log: 0, log: 2 }]
}

test "nothing past the stop is merged, missing or in dispute" {
  texts = [empties([1, 2, 3]), empties([2]) + line(3, [insert(user(1, "a"))]), empties([9])]
  (numbers, found) = merge(texts, until: 2)
  expect numbers == [1, 2] and found.missing.is_empty() and found.differences.is_empty()
}

test "a number up to the stop is missing even if no log holds a higher one" {
  texts = [empties([1]), empties([3]), empties([9])]
  expect spans.describe(merge(texts, [5, 8], until: 7).1.missing) == "2, 4, 6-7"
  expect merge([empties([1])], [2, 3], until: 3).1.missing.is_empty()
  expect merge([empties([])], until: Int.max_value()).1.missing
    == [Span { first: 1, last: Int.max_value() }]
}

test "a log whose read fails doesn't keep back a copy of it" {
  Disk.read_at_yielding.answer_next(:failed(:other))
  (numbers, found) = merge([empties([1, 2]), empties([1, 2])])
  expect numbers == [1, 2] and found.logs[1].fault is none

  cause = logs.Cause.bad_line("it can't be read: the system reported an error")
  expect found.logs[0] == Summary { name: "./log0", fault: logs.Fault { line_number: 1, cause } }
}
