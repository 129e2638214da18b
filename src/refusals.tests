import io
import system { FakeDisk }
import ./feeding { feed }
import ./replica { Replica }
import ./script { Script }
import ./shop { empties, shop, transaction }
import ./workers { Workers }

with Fs, Disk, FileInfo, FileControl = FakeDisk.new()

// Returns the transactions of these logs that start, when 1, 2 and 4 have finished.
fn left_of(logs: [List<Int>]) -> List<Int> {
  var paths = List<Path>(), replica = Replica()
  for seq in [1, 2, 4] { replica.finish(transaction(seq, [])) }
  for index, numbers in logs {
    paths.push("log{index}")
    io.save(paths[index], empties(numbers))
  }

  var delivery = Delivery.open(paths, none), left = List<Int>()
  var engine = Engine(Contents { schema: shop(), replica }, Workers(9, Script()), 9)
  _ = line_up(edit delivery, edit engine)
  feed(edit delivery, edit engine)
  while engine.start_next() is some(job) { left.push(job.seq) }
  left
}

test "the logs may begin anywhere up to the first gap" {
  expect left_of([[1, 2, 3, 4, 5][each(0, 1, 2)..]]) == [3, 5]
  expect left_of([[4, 5]]) fails Refusal.starts_late(0, 4, 3)
  expect left_of([[5], [], [4], [4]]) fails Refusal.starts_late(2, 4, 3)
}

test "what has finished may be passed over, but nothing else, and nothing is repeated" {
  expect left_of([[1], [3], [5]]) == [3, 5]
  expect left_of([[1], [4, 5]]) == []
  expect left_of([[3], [6]]) == [3]
  expect left_of([[3, 3]]) == [3] and left_of([[3], [3]]) == [3]
}
