// Writes a whole new file, which has a snapshot and no journal.
part of store

const snapshot_frame_size = 1 << 18

// The end of a new file, and what was written to it.
data Snapshot { tail: frames.Tail, file: ProofOnly<SavedFile> }

spec fn Snapshot.is_of(self, contents: Contents) -> Bool {
  opaque

  @file.is_intact() and @file.stores(contents) and @file.packed.ends_at(@tail)
}

fn save_snapshot(edit locked: LockedFolder, contents: Contents) -> Snapshot {
  claim if succeeds { result.is_of(contents) and io.Folder.save_with returned _ }

  var written: Snapshot? = none
  locked.folder.save_with(file_name, add => {
    written = write_snapshot(contents, add)
    locked.check_unchanged()  // This comes last, since the writing may take long.
  })

  locked.note_file()
  written else panic("a save that succeeds has filled its file")
}

fn write_snapshot(contents: Contents, add: fn([u8]) fails io.Error) -> Snapshot {
  claim if succeeds { result.is_of(contents) }

  replica = contents.replica
  header = Header {
    schema: contents.schema.source,
    latest: replica.latest,
    ahead: replica.ahead.values(),
    row_count: replica.rows.size,
  }

  var output = Output(add)
  output.batch.add(header)
  for index in 0..replica.rows.size {
    invariant not output.batch.records.is_empty() and output.records().size == 1 + index
    invariant begins_with(output.records(), header, replica.rows.entry_list()[..index])

    if output.batch.payload.size >= snapshot_frame_size { output.flush(add) }
    output.batch.add(SavedRow { id: replica.rows.key_at(index), row: replica.rows.value_at(index) })
  }

  output.flush(add)
  proof header_has_all_ahead(header, replica)
  Snapshot {
    tail: output.tail,
    file: proof_only(SavedFile { packed: output.written, header, rows: replica.rows, journal: [] }),
  }
}

proof fn header_has_all_ahead(header: Header, replica: Replica) {
  require identical(header.latest, replica.latest)
    and identical(header.ahead[..], replica.ahead.entry_list().map(entry => entry.value))

  claim header.timeline(replica.rows).advances_to(replica.timeline())
}

// A new file. Each piece of it is passed to `add`, and `written` is all of those so far.
type Output { tail: frames.Tail, batch: Batch = Batch(), written: ProofOnly<Packed> }
  claim @written.ends_at(@tail)

spec fn Output.records(self) -> [List<u8>] { @written.records + @batch.records }

fn Output.new(add: fn([u8]) fails io.Error) -> Output {
  claim if succeeds { result.records().is_empty() }

  (tail, start) = frames.new_file()
  add(start)
  Output { tail, written: proof_only(Packed { image: frames.Image { bytes: start }, records: [] }) }
}

fn Output.flush(edit self, add: fn([u8]) fails io.Error) {
  proved require not @batch.records.is_empty()

  claim @written.records == (old self).records() and @batch.records.is_empty()

  frame = @batch.frame(edit @tail)
  @written = proof_only(@written.with_frame(frame, @batch))
  @batch.clear()
  add(frame)
}
