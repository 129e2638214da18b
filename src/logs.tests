import io
import system { FakeDisk }
import ./shop { insert, line, sealed, shop, user }

with Fs, Disk, FileInfo, FileControl = FakeDisk.new()

// Returns the numbers of a log's transactions, and then its summary and the last line that was
// read.
fn read_all(contents: [u8], until: Seq? = none) -> (List<Int>, Summary, Int) {
  io.save("log", contents, durable: false)
  var log = Log.open("log", until), numbers = List<Int>()
  while log.next(shop()) is some(transaction) { numbers.push(transaction.seq) }
  expect log.next(shop()) is none
  (numbers, log.summary, log.file.line_number)
}

test "a log may begin anywhere, and is sealed if all of its lines are" {
  expect read_all("\n \r\n") == ([], Summary { name: "log" }, 2)

  is_sealed = each(false, true)
  first = if is_sealed { sealed(line(7, [])) } else { line(7, []) }
  expect read_all(first + "\n" + sealed(line(8, [])))
    == ([7, 8], Summary { name: "log", first: 7, last: 8, is_sealed }, 3)
}

test "a log may not skip or repeat a transaction, and nothing counts from there on" {
  wrong = each(2, 3, 5)
  fault = Fault { line_number: 2, cause: :wrong_number(wrong) }
  expect read_all(sealed(line(3, [])) + line(wrong, []) + line(4, []))
    == ([3], Summary { name: "log", first: 3, last: 3, fault }, 2)
}

test "whichever byte of a sealed line is damaged, the log ends before it" {
  before = sealed(line(1, []))
  middle = sealed(line(2, [insert(user(1, "a"))]))
  var contents = concat([before, middle, sealed(line(3, []))])
  at = before.size + each(0..middle.size)
  good = contents[at]
  for byte in List.filled_by(8, bit => good ^ u8(1 << bit)) + copy "\n\r \"\{0".bytes {
    contents[at] = byte
    (numbers, summary, _) = read_all(contents)
    if byte != good {
      expect numbers == [1] and summary.fault?.cause is some(:bad_line(_))
    }
  }
}

test "a log ends with the transaction to stop at, whatever follows it" {
  rest = each("", line(5, []), line(4, []), line(9, []), "oops")
  expect read_all(sealed(line(3, [])) + sealed(line(4, [])) + rest, until: 4)
    == ([3, 4], Summary { name: "log", first: 3, last: 4 }, 2)
}

test "a log that begins past the stop is empty, even if its first transaction is malformed" {
  first = line(5, [each(insert(user(1, "a")), `{"table":"cats"}`, "7")])
  expect read_all(each(first.bytes, sealed(first).bytes) + line(4, []), until: 4)
    == ([], Summary { name: "log" }, 1)
}

test "a fault counts unless it's known to be past the stop" {
  expect read_all(line(3, []) + line(5, []), until: 4).1.fault?.cause == :wrong_number(5)

  contents = each(
    sealed(line(4, [])).replace(":4", ":5"),
    line(5, []).replace("}", ""),
    line(4, ["7"]),
    line(3, []) + line(5, ["7"]),
  )
  expect read_all(contents, until: 4).1.fault?.cause is some(:bad_line(_))
}

test "only a byte-order mark at a log's start is dropped" {
  mark = "\u{feff}"
  expect read_all(mark) == ([], Summary { name: "log" }, 1)

  (numbers, summary, _) = read_all(mark + sealed(line(1, [])) + mark + sealed(line(2, [])))
  expect numbers == [1] and summary.is_sealed and summary.fault?.cause is some(:bad_line(_))
}
