import file_details
import system { FakeDisk }
import ./shop { insert, shop, transaction, user }

with Fs, Disk, FileInfo, FileControl = FakeDisk.new()

fn finish(edit writer: Writer, edit contents: Contents, seq: Int, name: Str = "") {
  finished = transaction(seq, [insert(user(seq, "{seq}", name))])
  writer.record(finished)
  contents.replica.finish(finished)
}

// The position, the number of rows that readers see, and what has finished past a gap.
fn saved_progress() -> (Int, Int, List<Int>) {
  saved = load("db").replica
  (saved.position, saved.rows.size, saved.ahead.map((seq, _) => Int(seq)).sorted())
}

// Leaves a journal in which 1 and 3 have finished, as a run that's killed would.
fn leave_journal() {
  create("db", shop())
  var (writer, contents) = open("db")
  finish(edit writer, edit contents, 3)
  finish(edit writer, edit contents, 1)
  writer.save(contents)
  finish(edit writer, edit contents, 2)
}

test "what was saved is found again, gaps included, and the next run goes on from it" {
  leave_journal()
  torn_end = each("", "a torn frame, of any length")
  Fs.files["db/replica"].extend(torn_end)
  expect saved_progress() == (1, 1, [3])

  var (writer, contents) = open("db")
  expect saved_progress() == (1, 1, [3])
  finish(edit writer, edit contents, 2)
  writer.save(contents)
  expect saved_progress() == (3, 3, [])
}

test "the journal doesn't grow far beyond the snapshot" {
  create("db", shop())
  var (writer, contents) = open("db")
  for seq in 1..=60 {
    finish(edit writer, edit contents, seq)
    writer.save(contents)
    expect saved_progress() == (seq, seq, [])
    expect Fs.files["db/replica"].size < 2 * writer.snapshot_size + 100
  }
}

test "a snapshot of several frames is read whole, and is damaged if any is missing" {
  create("db", shop())
  var (writer, contents) = open("db")
  for seq in 1..=5 {
    finish(edit writer, edit contents, seq, "x".repeat(snapshot_frame_size / 2))
  }

  writer.close(contents)
  expect load("db").replica.rows == contents.replica.rows

  size = Fs.files["db/replica"].size
  kept = each(0, 16, size / 2, size - 1)
  Fs.files["db/replica"].truncate(kept)
  expect load("db") fails frames.Damaged { .. }
}

// Leaves the file of a run that saved 1 and 3 in its journal, and then ended.
fn leave_closed_file() {
  create("db", shop())
  var (writer, contents) = open("db")
  for seq in [3, 1] { finish(edit writer, edit contents, seq) }
  writer.save(contents)
  writer.close(contents)
}

test "the schema and the last transaction that readers saw are loaded as they were saved" {
  if each(false, true) { leave_journal() } else { leave_closed_file() }
  loaded = load("db")
  expect loaded.schema == shop()
  expect loaded.replica.latest == transaction(1, [insert(user(1, "1"))])
}

test "once a run has ended, a change to any byte or a cut anywhere is noticed" {
  leave_closed_file()
  whole = copy Fs.files["db/replica"]
  for at in 0..whole.size {
    io.save("db/replica", concat([whole[..at], [whole[at] ^ 1], whole[at + 1..]]))
    expect load("db") fails frames.Damaged { .. }
    io.save("db/replica", whole[..at])
    expect load("db") fails frames.Damaged { .. }
  }
}

test "a journal that repeats a finished transaction is damaged" {
  leave_closed_file()
  var (writer, _) = open("db")
  var batch = Batch()
  batch.add(Finished { transaction: transaction(each(1, 3), []) })
  Fs.files["db/replica"].append(batch.frame(edit writer.tail))
  expect load("db") fails frames.Damaged { .. }
}

test "there's one writer at a time, and a replica isn't created twice" {
  expect load("db") fails Trouble.no_replica
  expect open("db") fails Trouble.no_replica
  create("db", shop())
  expect create("db", shop()) fails Trouble.already_exists
  (writer, contents) = open("db")
  expect open("db") fails Trouble.busy
  writer.close(contents)
  expect open("db") succeeds
}

test "a run removes the temporary files that a killed one left, and no others" {
  create("db", shop())
  _ = file_changes.create_temp("db")
  io.save("db/replica.tmp", "someone's own file")
  expect io.list_names("db").size == 3
  _ = open("db")
  expect io.list_names("db") == ["replica", "replica.tmp"]
}

test "a batch that a reader has seen survives a power cut, though its run never synced it" {
  create("db", shop())
  var (writer, contents) = open("db")
  finish(edit writer, edit contents, 1)
  writer.file.write_at(writer.snapshot_size, writer.batch.frame(edit writer.tail))
  expect saved_progress() == (1, 1, [])
  Disk.restart(each(0..10))
  expect saved_progress() == (1, 1, [])
}

test "a replica can be read by someone who can't change it, and on a disk that can't sync" {
  leave_journal()
  file_details.chmod("db/replica", 0o444)
  file_details.chmod("db", each(0o555, 0o111))
  Disk.sync_yielding.answer_next(:failed(each(:read_only, :invalid, :unsupported)))
  expect saved_progress() == (1, 1, [3])
}
