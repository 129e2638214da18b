// Opens a replica to change it, and saves transactions as they finish.
part of store

// The one run that may change a replica.
pub unique type Writer {
  locked: LockedFolder,
  file: io.File,
  tail: frames.Tail,
  snapshot_size: Size,
  batch: Batch = Batch(),
  pub readonly unsaved_count: Size = 0,

  // The replica as it was last loaded or saved, and the transactions that have been recorded since.
  pub readonly saved: ProofOnly<Timeline>,
  unsaved: ProofOnly<List<Transaction>> = proof_only([]),
}
  claim @unsaved_count == @unsaved.size and @batch.records.size == @unsaved.size
  claim every index, transaction in @unsaved {
    @batch.records.get(index) is some(record) and bytes.spells(record, Finished { transaction })
  }
  claim every transaction in @unsaved { transaction.seq > @saved.position }

// What the file will hold after the next save.
pub spec fn Writer.recorded(self) -> Timeline { @saved.with_all(@unsaved) }

// Whether this file has what was last saved, and the writer is at its end.
spec fn Writer.continues(self, file: SavedFile) -> Bool {
  file.is_intact() and file.packed.ends_at(@tail) and file.timeline().advances_to(@saved)
}

pub fn open(path: Path) -> (Writer, Contents) {
  claim if succeeds { identical(result.0.recorded(), result.1.replica.timeline()) }
  claim if succeeds {
    last read_file returned found and identical(found.contents, result.1)
  }

  claim every file: SavedFile {
    if succeeds
        and io.holds(result.0.locked.folder.name_of(file_name), file.packed.image.bytes)
        and file.is_intact() {
      file.stores(result.1)
        and (result.0.continues(file)
          or any save_snapshot returned snapshot { result.0.continues(snapshot.file) })
    }
  }

  var locked = LockedFolder(io.Folder.open_to_edit(path) catch e { fail_to_open(e) })
  locked.note_file()
  found = read_file(locked.folder.open(file_name) catch e { fail_to_open(e) })
  _ = file_changes.remove_temps(path)
  tail = end_of_snapshot(edit locked, found)
  file = locked.folder.open_to_write(file_name)
  saved: ProofOnly<Timeline> = proof_only(found.contents.replica.timeline())
  (Writer { locked, file, snapshot_size: tail.offset, tail, saved }, found.contents)
}

// Whether these contents are sound, if those that were opened were.
pub spec fn keeps_sound(contents: Contents) -> Bool {
  any open returned opened { not opened.1.is_sound() or contents.is_sound() }
}

// A journal that another run left may be torn, or may read back although its sync failed. So
// nothing is built on it until it has been copied into a new snapshot.
fn end_of_snapshot(edit locked: LockedFolder, found: Found) -> frames.Tail {
  claim if succeeds {
    found.tail_if_only_snapshot == result or any save_snapshot returned snapshot {
      snapshot.is_of(found.contents) and snapshot.tail == result
    }
  }

  found.tail_if_only_snapshot else save_snapshot(edit locked, found.contents).tail
}

// Notes a transaction that has finished. It isn't in the file until the next save.
pub fn Writer.record(edit self, transaction: Transaction) {
  proved require transaction.seq > @saved.position

  claim identical(@recorded(), (old self).recorded().with_finished(transaction))

  @batch.add(Finished { transaction })
  @unsaved = proof_only(@unsaved + [transaction])
  @unsaved_count += 1
}

// Makes the recorded transactions durable.
pub fn Writer.save(edit self, contents: Contents) {
  proved require @recorded().advances_to(contents.replica.timeline())

  claim if succeeds {
    @unsaved_count == 0 and @recorded().advances_to(contents.replica.timeline())
  }

  claim if succeeds and old @unsaved_count > 0 {
    Writer.append returned _ or Writer.replace returned _
  }

  if @unsaved_count == 0 { return }

  // Once the journal has outgrown the snapshot, a new snapshot costs less than it took to write.
  if @tail.offset - @snapshot_size > @snapshot_size {
    @replace(contents)
  } else {
    @append(contents)
  }
}

fn Writer.append(edit self, contents: Contents) {
  proved require @recorded().advances_to(contents.replica.timeline()) and @unsaved_count > 0

  claim if succeeds {
    @unsaved_count == 0 and identical(@saved, contents.replica.timeline())
  }

  // Its one write goes at the end of the file, which then stores these contents, and is synced.
  claim io.File.write_at.calls.size <= 1
  claim every file: SavedFile {
    if succeeds and (old self).continues(file) {
      last io.File.write_at(_, offset, frame) returned _
        and offset == file.packed.image.bytes.size
        and @continues((old self).appended_to(file, frame))
    }
  } by {
    if (old self).continues(file) {
      timelines.finishing_all_after_advancing(
        file.snapshot(),
        file.journal,
        old @saved,
        old @unsaved,
        contents.replica.timeline(),
      )
    }
  }

  claim if succeeds {
    after io.File.write_at returned _ { io.File.sync returned _ }
  }

  @locked.check_unchanged()
  offset = @tail.offset
  @file.write_at(offset, @batch.frame(edit @tail))
  @locked.last_seen = @file.stat()
  @file.sync()
  @mark_saved(contents)
}

spec fn Writer.appended_to(self, file: SavedFile, frame: [u8]) -> SavedFile {
  SavedFile {
    ..file,
    packed: file.packed.with_frame(frame, @batch),
    journal: file.journal + @unsaved,
  }
}

// Saves like `save`, and leaves no journal, so that any later damage to the file is noticed.
pub fn Writer.close(take self, contents: Contents) {
  proved require @recorded().advances_to(contents.replica.timeline())

  claim if succeeds {
    @saved.advances_to(contents.replica.timeline())
      or any save_snapshot(_, given) returned _ { identical(given, contents) }
  }

  if @unsaved_count > 0 or @tail.offset > @snapshot_size {
    _ = save_snapshot(edit @locked, contents)
  }
}

// Replaces the file with a snapshot of these contents.
pub fn Writer.replace(edit self, contents: Contents) {
  claim if succeeds {
    @unsaved_count == 0 and identical(@saved, contents.replica.timeline())
  }

  claim if succeeds {
    last save_snapshot returned snapshot and @continues(snapshot.file)
  }

  @tail = save_snapshot(edit @locked, contents).tail
  @snapshot_size = @tail.offset
  @file = @locked.folder.open_to_write(file_name, create: false)
  @mark_saved(contents)
}

// Forgets what finished past a gap, both in these contents and in the file.
pub fn Writer.rewind(edit self, edit contents: Contents) {
  contents.replica.rewind()
  @replace(contents)
}

fn Writer.mark_saved(edit self, contents: Contents) {
  @batch.clear()
  @unsaved_count = 0
  @unsaved = proof_only([])
  @saved = proof_only(contents.replica.timeline())
}
