// Keeps a replica in one file in its folder: a snapshot, and then a journal of the transactions
// that have finished since, in the order that they finished.
//
// A transaction's writes and the fact that it finished are one record, so a crash keeps both or
// neither. And it's recorded after all that it depends on, so a crash can't keep it without those.
// The file is only ever added to, or replaced whole, so readers need no lock.
import bytes { Bytes }
import file_changes
import io
import ./frames
import ./integrity
import ./records { Batch, Packed, Records }
import ./replica { Replica }
import ./rows { Row, RowId }
import ./schema { Schema }
import ./timelines { Timeline }
import ./transactions { Seq, Transaction }

const file_name = "replica"
const snapshot_frame_size = 1 << 18

// The file's records are a Header, its `row_count` rows, and then any number of Finished.
data Header { schema: Text, latest: Transaction?, ahead: List<Transaction>, row_count: Size }
data SavedRow { id: RowId, row: Row }
data Finished { transaction: Transaction }

Header is Bytes { is_saved = true }
SavedRow is Bytes { is_saved = true }
Finished is Bytes { is_saved = true }

pub data Contents { schema: Schema, replica: Replica }

pub spec fn Contents.is_sound(self) -> Bool { integrity.is_sound(@schema, @replica.timeline()) }

// Why a replica can't be used.
pub type Trouble = no_replica | already_exists | busy | changed

// For proofs: a replica's file, and the values that were written to it.
pub spec type SavedFile {
  packed: Packed,
  header: Header,
  rows: Map<RowId, Row>,
  journal: List<Transaction>,
}

spec fn SavedFile.is_intact(self) -> Bool {
  written = @packed.records
  @packed.is_intact()
    and @header.row_count == @rows.size
    and written.size == 1 + @rows.size + @journal.size
    and begins_with(written, @header, @rows.entry_list())
    and every index, transaction in @journal {
      bytes.spells(written[1 + @rows.size + index], Finished { transaction })
    }
}

spec fn begins_with(written: [List<u8>], header: Header, rows: [MapEntry<RowId, Row>]) -> Bool {
  written.size > rows.size and bytes.spells(written[0], header) and every index, entry in rows {
    bytes.spells(written[1 + index], SavedRow { id: entry.key, row: entry.value })
  }
}

spec fn SavedFile.snapshot(self) -> Timeline { @header.timeline(@rows) }

spec fn SavedFile.timeline(self) -> Timeline { @snapshot().with_all(@journal) }

spec fn Header.timeline(self, rows: Map<RowId, Row>) -> Timeline {
  seen = Timeline {
    position: @latest?.seq else 0,
    rows: SpecMap.of(rows),
    ahead: SpecMap<Seq, Transaction>(),
  }

  seen.with_all(@ahead)
}

// Whether the snapshot and the journal add up to these contents.
spec fn SavedFile.stores(self, contents: Contents) -> Bool {
  @header.schema == contents.schema.source and @timeline().advances_to(contents.replica.timeline())
}

pub fn create(path: Path, schema: Schema) {
  claim before save_snapshot(_, contents) { contents.is_sound() }

  var locked = LockedFolder(io.Folder.open_or_create(path))
  if locked.folder.exists(file_name) { fail Trouble.already_exists }
  _ = save_snapshot(edit locked, Contents { schema, replica: Replica() })
}

// Reads the replica without changing it. An apply may be running meanwhile.
pub fn load(path: Path) -> Contents {
  claim never uses files except [files.read, io.sync]
  claim every file: SavedFile {
    if succeeds
        and io.holds(file_in(path).display(), file.packed.image.bytes)
        and file.is_intact() {
      file.stores(result)
    }
  }

  found = read_file(io.open(file_in(path)) catch e { fail_to_open(e) })

  // A run may not have synced its last batch, or its snapshot's name. What a reader shows has to
  // last.
  sync_if_possible(file_in(path))
  sync_if_possible(path)
  found.contents
}

// A replica can still be read where it can't be synced, as on a read-only disk.
fn sync_if_possible(path: Path) {
  io.sync(path) catch io.Error { reason: :read_only | :denied | :invalid | :unsupported, .. } {}
}

fn file_in(path: Path) -> Path { "{path}/{file_name}" }

fn fail_to_open(take error: io.Error) -> never {
  if error.reason is :missing { fail Trouble.no_replica }
  fail error
}

// So what's loaded is what was saved, since a file can store only one replica.
pub proof fn loaded_is_saved(file: SavedFile, saved: Contents, loaded: Contents) {
  require file.stores(saved) and file.stores(loaded)

  claim loaded.schema.source == saved.schema.source
  claim loaded.replica.position == saved.replica.position
  claim loaded.replica.rows == saved.replica.rows
  claim every seq: Seq {
    identical(loaded.replica.ahead.get(seq), saved.replica.ahead.get(seq))
  }

  claim if saved.is_sound() and identical(loaded.schema, saved.schema) { loaded.is_sound() }

  prove not file.timeline().ahead.has(saved.replica.position + 1)
  prove not file.timeline().ahead.has(loaded.replica.position + 1)
  prove saved.replica.timeline().advances_to(loaded.replica.timeline())

  if saved.is_sound() {
    integrity.advancing_keeps_sound(
      saved.schema,
      saved.replica.timeline(),
      loaded.replica.timeline(),
    )
  }
}

// The one run that may change a replica.
pub unique type Writer {
  locked: LockedFolder,
  file: io.File,
  tail: frames.Tail,
  snapshot_size: Size,
  batch: Batch = Batch(),
  pub readonly unsaved_count: Size = 0,

  // The replica as it was last loaded or saved, and the transactions that have been recorded since.
  pub readonly saved: ProofOnly<Timeline>,
  unsaved: ProofOnly<List<Transaction>> = proof_only([]),
}
  claim @unsaved_count == @unsaved.size and @batch.records.size == @unsaved.size
  claim every index, transaction in @unsaved {
    @batch.records.get(index) is some(record) and bytes.spells(record, Finished { transaction })
  }
  claim every transaction in @unsaved { transaction.seq > @saved.position }

// What the file will hold after the next save.
pub spec fn Writer.recorded(self) -> Timeline { @saved.with_all(@unsaved) }

// Whether this file has what was last saved, and the writer is at its end.
spec fn Writer.continues(self, file: SavedFile) -> Bool {
  file.is_intact() and file.packed.ends_at(@tail) and file.timeline().advances_to(@saved)
}

pub fn open(path: Path) -> (Writer, Contents) {
  claim if succeeds { identical(result.0.recorded(), result.1.replica.timeline()) }
  claim if succeeds {
    last read_file returned found and identical(found.contents, result.1)
  }

  claim every file: SavedFile {
    if succeeds
        and io.holds(result.0.locked.folder.name_of(file_name), file.packed.image.bytes)
        and file.is_intact() {
      file.stores(result.1)
        and (result.0.continues(file)
          or any save_snapshot returned snapshot { result.0.continues(snapshot.file) })
    }
  }

  var locked = LockedFolder(io.Folder.open_to_edit(path) catch e { fail_to_open(e) })
  locked.note_file()
  found = read_file(locked.folder.open(file_name) catch e { fail_to_open(e) })
  _ = file_changes.remove_temps(path)
  tail = end_of_snapshot(edit locked, found)
  file = locked.folder.open_to_write(file_name)
  saved: ProofOnly<Timeline> = proof_only(found.contents.replica.timeline())
  (Writer { locked, file, snapshot_size: tail.offset, tail, saved }, found.contents)
}

// Whether these contents are sound, if those that were opened were.
pub spec fn keeps_sound(contents: Contents) -> Bool {
  any open returned opened { not opened.1.is_sound() or contents.is_sound() }
}

// A journal that another run left may be torn, or may read back although its sync failed. So
// nothing is built on it until it has been copied into a new snapshot.
fn end_of_snapshot(edit locked: LockedFolder, found: Found) -> frames.Tail {
  claim if succeeds {
    found.tail_if_only_snapshot == result or any save_snapshot returned snapshot {
      snapshot.is_of(found.contents) and snapshot.tail == result
    }
  }

  found.tail_if_only_snapshot else save_snapshot(edit locked, found.contents).tail
}

// Notes a transaction that has finished. It isn't in the file until the next save.
pub fn Writer.record(edit self, transaction: Transaction) {
  proved require transaction.seq > @saved.position

  claim identical(@recorded(), (old self).recorded().with_finished(transaction))

  @batch.add(Finished { transaction })
  @unsaved = proof_only(@unsaved + [transaction])
  @unsaved_count += 1
}

// Makes the recorded transactions durable.
pub fn Writer.save(edit self, contents: Contents) {
  proved require @recorded().advances_to(contents.replica.timeline())

  claim if succeeds {
    @unsaved_count == 0 and @recorded().advances_to(contents.replica.timeline())
  }

  claim if succeeds and old @unsaved_count > 0 {
    Writer.append returned _ or Writer.replace returned _
  }

  if @unsaved_count == 0 { return }

  // Once the journal has outgrown the snapshot, a new snapshot costs less than it took to write.
  if @tail.offset - @snapshot_size > @snapshot_size {
    @replace(contents)
  } else {
    @append(contents)
  }
}

fn Writer.append(edit self, contents: Contents) {
  proved require @recorded().advances_to(contents.replica.timeline()) and @unsaved_count > 0

  claim if succeeds {
    @unsaved_count == 0 and identical(@saved, contents.replica.timeline())
  }

  // Its one write goes at the end of the file, which then stores these contents, and is synced.
  claim io.File.write_at.calls.size <= 1
  claim every file: SavedFile {
    if succeeds and (old self).continues(file) {
      last io.File.write_at(_, offset, frame) returned _
        and offset == file.packed.image.bytes.size
        and @continues((old self).appended_to(file, frame))
    }
  } by {
    if (old self).continues(file) {
      timelines.finishing_all_after_advancing(
        file.snapshot(),
        file.journal,
        old @saved,
        old @unsaved,
        contents.replica.timeline(),
      )
    }
  }

  claim if succeeds {
    after io.File.write_at returned _ { io.File.sync returned _ }
  }

  @locked.check_unchanged()
  offset = @tail.offset
  @file.write_at(offset, @batch.frame(edit @tail))
  @locked.last_seen = @file.stat()
  @file.sync()
  @mark_saved(contents)
}

spec fn Writer.appended_to(self, file: SavedFile, frame: [u8]) -> SavedFile {
  SavedFile {
    ..file,
    packed: file.packed.with_frame(frame, @batch),
    journal: file.journal + @unsaved,
  }
}

// Saves like `save`, and leaves no journal, so that any later damage to the file is noticed.
pub fn Writer.close(take self, contents: Contents) {
  proved require @recorded().advances_to(contents.replica.timeline())

  claim if succeeds {
    @saved.advances_to(contents.replica.timeline())
      or any save_snapshot(_, given) returned _ { identical(given, contents) }
  }

  if @unsaved_count > 0 or @tail.offset > @snapshot_size {
    _ = save_snapshot(edit @locked, contents)
  }
}

// Replaces the file with a snapshot of these contents.
pub fn Writer.replace(edit self, contents: Contents) {
  claim if succeeds {
    @unsaved_count == 0 and identical(@saved, contents.replica.timeline())
  }

  claim if succeeds {
    last save_snapshot returned snapshot and @continues(snapshot.file)
  }

  @tail = save_snapshot(edit @locked, contents).tail
  @snapshot_size = @tail.offset
  @file = @locked.folder.open_to_write(file_name, create: false)
  @mark_saved(contents)
}

// Forgets what finished past a gap, both in these contents and in the file.
pub fn Writer.rewind(edit self, edit contents: Contents) {
  contents.replica.rewind()
  @replace(contents)
}

fn Writer.mark_saved(edit self, contents: Contents) {
  @batch.clear()
  @unsaved_count = 0
  @unsaved = proof_only([])
  @saved = proof_only(contents.replica.timeline())
}

// A replica's folder, which no other run can change. It's the same one even if it's moved.
unique type LockedFolder {
  folder: io.Folder,
  _lock: io.Lock,
  last_seen: io.Stat? = none,  // the replica's file as this run found it, or last left it
}

fn LockedFolder.new(take folder: io.Folder) -> LockedFolder {
  held = folder.lock(0s) catch io.Error { reason: :busy, .. } { fail Trouble.busy }
  LockedFolder { folder, _lock: held }
}

fn LockedFolder.note_file(edit self) { @last_seen = @folder.stat(file_name) }

// The lock keeps out other runs, but not someone who restores a backup.
fn LockedFolder.check_unchanged(self) {
  if @folder.stat(file_name) != @last_seen { fail Trouble.changed }
}

// The end of a new file, and what was written to it.
data Snapshot { tail: frames.Tail, file: ProofOnly<SavedFile> }

spec fn Snapshot.is_of(self, contents: Contents) -> Bool {
  opaque

  @file.is_intact() and @file.stores(contents) and @file.packed.ends_at(@tail)
}

fn save_snapshot(edit locked: LockedFolder, contents: Contents) -> Snapshot {
  claim if succeeds { result.is_of(contents) and io.Folder.save_with returned _ }

  var written: Snapshot? = none
  locked.folder.save_with(file_name, add => {
    written = write_snapshot(contents, add)
    locked.check_unchanged()  // This comes last, since the writing may take long.
  })

  locked.note_file()
  written else panic("a save that succeeds has filled its file")
}

fn write_snapshot(contents: Contents, add: fn([u8]) fails io.Error) -> Snapshot {
  claim if succeeds { result.is_of(contents) }

  replica = contents.replica
  header = Header {
    schema: contents.schema.source,
    latest: replica.latest,
    ahead: replica.ahead.values(),
    row_count: replica.rows.size,
  }

  var output = Output(add)
  output.batch.add(header)
  for index in 0..replica.rows.size {
    invariant not output.batch.records.is_empty() and output.records().size == 1 + index
    invariant begins_with(output.records(), header, replica.rows.entry_list()[..index])

    if output.batch.payload.size >= snapshot_frame_size { output.flush(add) }
    output.batch.add(SavedRow { id: replica.rows.key_at(index), row: replica.rows.value_at(index) })
  }

  output.flush(add)
  proof header_has_all_ahead(header, replica)
  Snapshot {
    tail: output.tail,
    file: proof_only(SavedFile { packed: output.written, header, rows: replica.rows, journal: [] }),
  }
}

proof fn header_has_all_ahead(header: Header, replica: Replica) {
  require identical(header.latest, replica.latest)
    and identical(header.ahead[..], replica.ahead.entry_list().map(entry => entry.value))

  claim header.timeline(replica.rows).advances_to(replica.timeline())
}

// A new file. Each piece of it is passed to `add`, and `written` is all of those so far.
type Output { tail: frames.Tail, batch: Batch = Batch(), written: ProofOnly<Packed> }
  claim @written.ends_at(@tail)

spec fn Output.records(self) -> [List<u8>] { @written.records + @batch.records }

fn Output.new(add: fn([u8]) fails io.Error) -> Output {
  claim if succeeds { result.records().is_empty() }

  (tail, start) = frames.new_file()
  add(start)
  Output { tail, written: proof_only(Packed { image: frames.Image { bytes: start }, records: [] }) }
}

fn Output.flush(edit self, add: fn([u8]) fails io.Error) {
  proved require not @batch.records.is_empty()

  claim @written.records == (old self).records() and @batch.records.is_empty()

  frame = @batch.frame(edit @tail)
  @written = proof_only(@written.with_frame(frame, @batch))
  @batch.clear()
  add(frame)
}

data Found { contents: Contents, tail_if_only_snapshot: frames.Tail? }

fn read_file(take opened: io.File) -> Found {
  claim every file: SavedFile {
    if succeeds and io.holds(opened.name, file.packed.image.bytes) and file.is_intact() {
      file.stores(result.contents)
        and if result.tail_if_only_snapshot is some(tail) { tail.is_end_of(file.packed.image) }
    }
  }

  var input = Records(frames.Reader(opened))
  header = read_header(edit input)
  saved_schema = schema.parse(header.schema) catch _ { fail input.damaged() }
  rows = read_rows(edit input, header.row_count)
  tail_if_only_snapshot = if input.reader.is_at_end() { input.reader.tail } else { none }
  var replica = restore(header, rows, input.reader.tail.offset)
  read_journal(edit input, edit replica)
  Found { contents: Contents { schema: saved_schema, replica }, tail_if_only_snapshot }
}

// Whether the input is this file, and `count` of its records have been read.
spec fn SavedFile.is_read_up_to(self, input: Records, count: Int) -> Bool {
  @is_intact() and input.is_reading(@packed) and input.count.value == count
}

// Decoding promises only a copy of what was written, in which each Map has the same entries in the
// same order. The claims on loading need the identical value, and these two records hold Maps.
proof fn copies_are_identical() {
  claim every a: Finished {
    every b: Finished {
      if bytes.is_copy(some(a), b) { identical(a, b) }
    }
  }

  claim every a: Header {
    every b: Header {
      if bytes.is_copy(some(a), b) { identical(a, b) }
    }
  }

  maps_go_by_entries()
}

fn read_header(edit input: Records) -> Header {
  claim every file: SavedFile {
    if succeeds
        and io.holds(input.reader.file.name, file.packed.image.bytes)
        and file.is_read_up_to(old input, 0) {
      identical(result, file.header) and file.is_read_up_to(input, 1)
    }
  }

  proof copies_are_identical()
  input.next<Header>() else fail input.damaged()
}

fn read_rows(edit input: Records, count: Size) -> Map<RowId, Row> {
  claim every file: SavedFile {
    if succeeds
        and io.holds(input.reader.file.name, file.packed.image.bytes)
        and file.is_read_up_to(old input, 1)
        and count == file.rows.size {
      identical(result.entry_list(), file.rows.entry_list())
        and file.is_read_up_to(input, 1 + count)
    }
  }

  var rows = Map<RowId, Row>()
  for done in 0..count {
    invariant every file: SavedFile {
      if io.holds(input.reader.file.name, file.packed.image.bytes)
          and file.is_read_up_to(old input, 1)
          and count == file.rows.size {
        identical(rows.entry_list()[..], file.rows.entry_list()[..done])
          and file.is_read_up_to(input, 1 + done)
      }
    }

    saved = input.next<SavedRow>() else fail input.damaged()
    rows.put(saved.id, saved.row)
  }

  rows
}

fn restore(take header: Header, take rows: Map<RowId, Row>, offset: Size) -> Replica {
  claim if succeeds { header.timeline(rows).advances_to(result.timeline()) }

  var replica = Replica.from_snapshot(rows, header.latest)
  spec seen = replica.timeline()
  for index, transaction in take header.ahead {
    invariant seen.with_all((old header).ahead[..index]).advances_to(replica.timeline())

    replay(edit replica, transaction, offset)
  }

  replica
}

fn read_journal(edit input: Records, edit replica: Replica) {
  claim every file: SavedFile {
    if succeeds
        and io.holds(input.reader.file.name, file.packed.image.bytes)
        and file.is_read_up_to(old input, 1 + file.rows.size)
        and file.snapshot().advances_to((old replica).timeline()) {
      file.timeline().advances_to(replica.timeline())
    }
  }

  proof copies_are_identical()
  spec var done = 0
  loop {
    invariant every file: SavedFile {
      if io.holds(input.reader.file.name, file.packed.image.bytes)
          and file.is_read_up_to(old input, 1 + file.rows.size)
          and file.snapshot().advances_to((old replica).timeline()) {
        0 <= done <= file.journal.size
          and file.is_read_up_to(input, 1 + file.rows.size + done)
          and file.snapshot().with_all(file.journal[..done]).advances_to(replica.timeline())
      }
    }

    finished = input.next<Finished>() else return
    replay(edit replica, finished.transaction, input.reader.tail.offset)
    spec done += 1
  }
}

// A file that has the same transaction twice is damaged.
fn replay(edit replica: Replica, take transaction: Transaction, offset: Size) {
  claim every earlier: Timeline {
    if succeeds and earlier.advances_to((old replica).timeline()) {
      earlier.with_finished(transaction).advances_to(replica.timeline())
    }
  } by {
    if succeeds {
      timelines.finishing_after_advancing(
        earlier,
        (old replica).timeline(),
        transaction,
        replica.timeline(),
      )
    }
  }

  if replica.has_finished(transaction.seq) { fail frames.Damaged { offset } }
  replica.finish(transaction)
}
