// Keeps a replica in one file in its folder: a snapshot, and then a journal of the transactions
// that have finished since, in the order that they finished.
//
// A transaction's writes and the fact that it finished are one record, so a crash keeps both or
// neither. And it's recorded after all that it depends on, so a crash can't keep it without those.
// The file is only ever added to, or replaced whole, so readers need no lock.
import bytes { Bytes }
import file_changes
import io
import ./frames
import ./records { Records }
import ./replica { Replica }
import ./rows { Row, RowId }
import ./schema { Schema }
import ./transactions { Transaction }

const snapshot_frame_size = 1 << 18

// The file's records are a Header, its `row_count` rows, and then any number of Finished.
data Header { schema: Text, latest: Transaction?, ahead: List<Transaction>, row_count: Size }
data SavedRow { id: RowId, row: Row }
data Finished { transaction: Transaction }

Header is Bytes { is_saved = true }
SavedRow is Bytes { is_saved = true }
Finished is Bytes { is_saved = true }

pub data Contents { schema: Schema, replica: Replica }

pub type Refusal = no_replica | already_exists | busy

fn file_in(folder: Path) -> Path { "{folder}/replica" }

pub fn create(folder: Path, schema: Schema) {
  io.make_folders(folder)
  _lock = lock(folder)
  if io.exists(file_in(folder)) { fail Refusal.already_exists }
  _ = save_snapshot(folder, schema, Replica())
}

// Reads the replica without changing it. An apply may be running meanwhile.
pub fn load(folder: Path) -> Contents { read_file(folder).contents }

// The one run that may change a replica.
pub unique type Writer {
  folder: Path,
  _lock: io.Lock,
  file: io.File,
  tail: frames.Tail,
  snapshot_size: Size,
  batch: List<u8> = [],
  pub readonly unsaved_count: Size = 0,
}

pub fn open(folder: Path) -> (Writer, Contents) {
  held = lock(folder)
  found = read_file(folder)
  _ = file_changes.remove_temps(folder)

  // A journal that another run left may be torn, or may read back although its sync failed. So
  // nothing is built on it until it has been copied into a new snapshot.
  tail = found.tail_if_only_snapshot
    else save_snapshot(folder, found.contents.schema, found.contents.replica)
  file = io.open_to_write(file_in(folder))
  (Writer { folder, _lock: held, file, snapshot_size: tail.offset, tail }, found.contents)
}

// Notes a transaction that has finished. It isn't in the file until the next save.
pub fn Writer.record(edit self, transaction: Transaction) {
  bytes.encode_to(Finished { transaction }, edit @batch)
  @unsaved_count += 1
}

// Makes the recorded transactions durable. `contents` has to include those, and no later ones.
pub fn Writer.save(edit self, contents: Contents) {
  if @unsaved_count == 0 { return }

  // Once the journal has outgrown the snapshot, a new snapshot costs less than it took to write.
  if @tail.offset - @snapshot_size > @snapshot_size { return @replace(contents) }
  offset = @tail.offset
  @file.write_at(offset, @tail.frame(@batch))
  @file.sync()
  @clear_batch()
}

// Saves like `save`, and leaves no journal, so that any later damage to the file is noticed.
pub fn Writer.close(take self, contents: Contents) {
  if @unsaved_count > 0 or @tail.offset > @snapshot_size {
    _ = save_snapshot(@folder, contents.schema, contents.replica)
  }
}

// Replaces the file with a snapshot of these contents.
pub fn Writer.replace(edit self, contents: Contents) {
  @tail = save_snapshot(@folder, contents.schema, contents.replica)
  @snapshot_size = @tail.offset
  @file = io.open_to_write(file_in(@folder), create: false)
  @clear_batch()
}

fn Writer.clear_batch(edit self) {
  @batch.clear()
  @unsaved_count = 0
}

fn lock(folder: Path) -> io.Lock {
  io.lock("{folder}/", 0s) catch e {
    if e.reason is :busy { fail Refusal.busy }
    if e.reason is :missing { fail Refusal.no_replica }
    fail e
  }
}

fn save_snapshot(folder: Path, schema: Schema, replica: Replica) -> frames.Tail {
  var (tail, start) = frames.new_file()
  io.save_with(file_in(folder), add => {
    add(start)
    var payload = bytes.encode(Header {
      schema: schema.source,
      latest: replica.latest,
      ahead: replica.ahead.values(),
      row_count: replica.rows.size,
    })

    for id, row in replica.rows {
      if payload.size >= snapshot_frame_size {
        add(tail.frame(payload))
        payload.clear()
      }

      bytes.encode_to(SavedRow { id, row }, edit payload)
    }

    add(tail.frame(payload))
  })

  tail
}

data Found { contents: Contents, tail_if_only_snapshot: frames.Tail? }

fn read_file(folder: Path) -> Found {
  reader = frames.open(file_in(folder)) catch io.Error { reason: :missing, .. } {
    fail Refusal.no_replica
  }

  var records = Records(reader)
  header = records.next<Header>() else fail records.damaged()
  saved_schema = schema.parse(header.schema) catch _ { fail records.damaged() }
  var rows = Map<RowId, Row>()
  for _ in 0..header.row_count {
    saved = records.next<SavedRow>() else fail records.damaged()
    rows.put(saved.id, saved.row)
  }

  tail_if_only_snapshot = if records.reader.is_at_end() { records.reader.tail } else { none }
  var replica = Replica.from_snapshot(rows, header.latest), ahead = header.ahead
  while (ahead.pop() else records.next<Finished>()?.transaction) is some(transaction) {
    if replica.has_finished(transaction.seq) { fail records.damaged() }
    replica.finish(transaction)
  }

  Found { contents: Contents { schema: saved_schema, replica }, tail_if_only_snapshot }
}
