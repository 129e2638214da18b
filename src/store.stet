// Keeps a replica in one file in its folder: a snapshot, and then a journal of the transactions
// that have finished since, in the order that they finished.
//
// A transaction's writes and the fact that it finished are one record, so a crash keeps both or
// neither. And it's recorded after all that it depends on, so a crash can't keep it without those.
// The file is only ever added to, or replaced whole, so readers need no lock.
part store/layout, store/loading, store/snapshots, store/writer

import bytes { Bytes }
import file_changes
import io
import ./frames
import ./integrity
import ./records { Batch, Packed, Records }
import ./replica { Replica }
import ./rows { Row, RowId }
import ./schema { Schema }
import ./timelines { Timeline }
import ./transactions { Seq, Transaction }

const file_name = "replica"

pub data Contents { schema: Schema, replica: Replica }

pub spec fn Contents.is_sound(self) -> Bool { integrity.is_sound(@schema, @replica.timeline()) }

// Why a replica can't be used.
pub type Trouble = no_replica | already_exists | busy | changed

pub fn create(path: Path, schema: Schema) {
  claim before save_snapshot(_, contents) { contents.is_sound() }

  var locked = LockedFolder(io.Folder.open_or_create(path))
  if locked.folder.exists(file_name) { fail Trouble.already_exists }
  _ = save_snapshot(edit locked, Contents { schema, replica: Replica() })
}

fn fail_to_open(take error: io.Error) -> never {
  if error.reason is :missing { fail Trouble.no_replica }
  fail error
}

// A replica's folder, which no other run can change. It's the same one even if it's moved.
unique type LockedFolder {
  folder: io.Folder,
  _lock: io.Lock,
  last_seen: io.Stat? = none,  // the replica's file as this run found it, or last left it
}

fn LockedFolder.new(take folder: io.Folder) -> LockedFolder {
  held = folder.lock(0s) catch io.Error { reason: :busy, .. } { fail Trouble.busy }
  LockedFolder { folder, _lock: held }
}

fn LockedFolder.note_file(edit self) { @last_seen = @folder.stat(file_name) }

// The lock keeps out other runs, but not someone who restores a backup.
fn LockedFolder.check_unchanged(self) {
  if @folder.stat(file_name) != @last_seen { fail Trouble.changed }
}
