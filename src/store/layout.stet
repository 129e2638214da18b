// What a replica's file holds, and its description for proofs.
part of store

// The file's records are a Header, its `row_count` rows, and then any number of Finished.
data Header { schema: Text, latest: Transaction?, ahead: List<Transaction>, row_count: Size }
data SavedRow { id: RowId, row: Row }
data Finished { transaction: Transaction }

Header is Bytes { is_saved = true }
SavedRow is Bytes { is_saved = true }
Finished is Bytes { is_saved = true }

// For proofs: a replica's file, and the values that were written to it.
pub spec type SavedFile {
  packed: Packed,
  header: Header,
  rows: Map<RowId, Row>,
  journal: List<Transaction>,
}

spec fn SavedFile.is_intact(self) -> Bool {
  written = @packed.records
  @packed.is_intact()
    and @header.row_count == @rows.size
    and written.size == 1 + @rows.size + @journal.size
    and begins_with(written, @header, @rows.entry_list())
    and every index, transaction in @journal {
      bytes.spells(written[1 + @rows.size + index], Finished { transaction })
    }
}

spec fn begins_with(written: [List<u8>], header: Header, rows: [MapEntry<RowId, Row>]) -> Bool {
  written.size > rows.size and bytes.spells(written[0], header) and every index, entry in rows {
    bytes.spells(written[1 + index], SavedRow { id: entry.key, row: entry.value })
  }
}

spec fn SavedFile.snapshot(self) -> Timeline { @header.timeline(@rows) }

spec fn SavedFile.timeline(self) -> Timeline { @snapshot().with_all(@journal) }

spec fn Header.timeline(self, rows: Map<RowId, Row>) -> Timeline {
  seen = Timeline {
    position: @latest?.seq else 0,
    rows: SpecMap.of(rows),
    ahead: SpecMap<Seq, Transaction>(),
  }

  seen.with_all(@ahead)
}

// Whether the snapshot and the journal add up to these contents.
spec fn SavedFile.stores(self, contents: Contents) -> Bool {
  @header.schema == contents.schema.source and @timeline().advances_to(contents.replica.timeline())
}
