// Reads a replica's file back.
part of store

// Reads the replica without changing it. An apply may be running meanwhile.
pub fn load(path: Path) -> Contents {
  claim never uses files except [files.read, io.sync]
  claim every file: SavedFile {
    if succeeds
        and io.holds(file_in(path).display(), file.packed.image.bytes)
        and file.is_intact() {
      file.stores(result)
    }
  }

  found = read_file(io.open(file_in(path)) catch e { fail_to_open(e) })

  // A run may not have synced its last batch, or its snapshot's name. What a reader shows has to
  // last.
  sync_if_possible(file_in(path))
  sync_if_possible(path)
  found.contents
}

// A replica can still be read where it can't be synced, as on a read-only disk.
fn sync_if_possible(path: Path) {
  io.sync(path) catch io.Error { reason: :read_only | :denied | :invalid | :unsupported, .. } {}
}

fn file_in(path: Path) -> Path { "{path}/{file_name}" }

// So what's loaded is what was saved, since a file can store only one replica.
pub proof fn loaded_is_saved(file: SavedFile, saved: Contents, loaded: Contents) {
  require file.stores(saved) and file.stores(loaded)

  claim loaded.schema.source == saved.schema.source
  claim loaded.replica.position == saved.replica.position
  claim loaded.replica.rows == saved.replica.rows
  claim every seq: Seq {
    identical(loaded.replica.ahead.get(seq), saved.replica.ahead.get(seq))
  }

  claim if saved.is_sound() and identical(loaded.schema, saved.schema) { loaded.is_sound() }

  prove not file.timeline().ahead.has(saved.replica.position + 1)
  prove not file.timeline().ahead.has(loaded.replica.position + 1)
  prove saved.replica.timeline().advances_to(loaded.replica.timeline())

  if saved.is_sound() {
    integrity.advancing_keeps_sound(
      saved.schema,
      saved.replica.timeline(),
      loaded.replica.timeline(),
    )
  }
}

data Found { contents: Contents, tail_if_only_snapshot: frames.Tail? }

fn read_file(take opened: io.File) -> Found {
  claim every file: SavedFile {
    if succeeds and io.holds(opened.name, file.packed.image.bytes) and file.is_intact() {
      file.stores(result.contents)
        and if result.tail_if_only_snapshot is some(tail) { tail.is_end_of(file.packed.image) }
    }
  }

  var input = Records(frames.Reader(opened))
  header = read_header(edit input)
  saved_schema = schema.parse(header.schema) catch _ { fail input.damaged() }
  rows = read_rows(edit input, header.row_count)
  tail_if_only_snapshot = if input.reader.is_at_end() { input.reader.tail } else { none }
  var replica = restore(header, rows, input.reader.tail.offset)
  read_journal(edit input, edit replica)
  Found { contents: Contents { schema: saved_schema, replica }, tail_if_only_snapshot }
}

// Whether the input is this file, and `count` of its records have been read.
spec fn SavedFile.is_read_up_to(self, input: Records, count: Int) -> Bool {
  @is_intact() and input.is_reading(@packed) and input.count.value == count
}

// Decoding promises only a copy of what was written, in which each Map has the same entries in the
// same order. The claims on loading need the identical value, and these two records hold Maps.
proof fn copies_are_identical() {
  claim every a: Finished {
    every b: Finished {
      if bytes.is_copy(some(a), b) { identical(a, b) }
    }
  }

  claim every a: Header {
    every b: Header {
      if bytes.is_copy(some(a), b) { identical(a, b) }
    }
  }

  maps_go_by_entries()
}

fn read_header(edit input: Records) -> Header {
  claim every file: SavedFile {
    if succeeds
        and io.holds(input.reader.file.name, file.packed.image.bytes)
        and file.is_read_up_to(old input, 0) {
      identical(result, file.header) and file.is_read_up_to(input, 1)
    }
  }

  proof copies_are_identical()
  input.next<Header>() else fail input.damaged()
}

fn read_rows(edit input: Records, count: Size) -> Map<RowId, Row> {
  claim every file: SavedFile {
    if succeeds
        and io.holds(input.reader.file.name, file.packed.image.bytes)
        and file.is_read_up_to(old input, 1)
        and count == file.rows.size {
      identical(result.entry_list(), file.rows.entry_list())
        and file.is_read_up_to(input, 1 + count)
    }
  }

  var rows = Map<RowId, Row>()
  for done in 0..count {
    invariant every file: SavedFile {
      if io.holds(input.reader.file.name, file.packed.image.bytes)
          and file.is_read_up_to(old input, 1)
          and count == file.rows.size {
        identical(rows.entry_list()[..], file.rows.entry_list()[..done])
          and file.is_read_up_to(input, 1 + done)
      }
    }

    saved = input.next<SavedRow>() else fail input.damaged()
    rows.put(saved.id, saved.row)
  }

  rows
}

fn restore(take header: Header, take rows: Map<RowId, Row>, offset: Size) -> Replica {
  claim if succeeds { header.timeline(rows).advances_to(result.timeline()) }

  var replica = Replica.from_snapshot(rows, header.latest)
  spec seen = replica.timeline()
  for index, transaction in take header.ahead {
    invariant seen.with_all((old header).ahead[..index]).advances_to(replica.timeline())

    replay(edit replica, transaction, offset)
  }

  replica
}

fn read_journal(edit input: Records, edit replica: Replica) {
  claim every file: SavedFile {
    if succeeds
        and io.holds(input.reader.file.name, file.packed.image.bytes)
        and file.is_read_up_to(old input, 1 + file.rows.size)
        and file.snapshot().advances_to((old replica).timeline()) {
      file.timeline().advances_to(replica.timeline())
    }
  }

  proof copies_are_identical()
  spec var done = 0
  loop {
    invariant every file: SavedFile {
      if io.holds(input.reader.file.name, file.packed.image.bytes)
          and file.is_read_up_to(old input, 1 + file.rows.size)
          and file.snapshot().advances_to((old replica).timeline()) {
        0 <= done <= file.journal.size
          and file.is_read_up_to(input, 1 + file.rows.size + done)
          and file.snapshot().with_all(file.journal[..done]).advances_to(replica.timeline())
      }
    }

    finished = input.next<Finished>() else return
    replay(edit replica, finished.transaction, input.reader.tail.offset)
    spec done += 1
  }
}

// A file that has the same transaction twice is damaged.
fn replay(edit replica: Replica, take transaction: Transaction, offset: Size) {
  claim every earlier: Timeline {
    if succeeds and earlier.advances_to((old replica).timeline()) {
      earlier.with_finished(transaction).advances_to(replica.timeline())
    }
  } by {
    if succeeds {
      timelines.finishing_after_advancing(
        earlier,
        (old replica).timeline(),
        transaction,
        replica.timeline(),
      )
    }
  }

  if replica.has_finished(transaction.seq) { fail frames.Damaged { offset } }
  replica.finish(transaction)
}
