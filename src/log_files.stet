// Reads the lines that a log held when it was opened, and no part of any other version of it.
import io
import ./transactions { InvalidLine }

pub data PipeId { device: Int, inode: Int }

// What a log was found to be as it was opened. A device is treated as a pipe.
type Opened = file(io.Stat) | pipe(PipeId) | unreadable(io.Error)

pub unique type LogFile {
  file: io.File,
  reader: io.Reader,
  opened: Opened,
  checked: Int = 0,  // how many bytes had been read when it was last seen to be unchanged
  pub readonly line_number: Int = 0,  // of the last line, or of the one that couldn't be had
}

pub fn LogFile.open(path: Path) -> LogFile {
  file = io.open(path)
  opened = look_at(file)
  LogFile { reader: file.reader(), file, opened }
}

fn look_at(file: io.File) -> Opened {
  stat = file.stat() catch error { return :unreadable(error) }
  match stat.kind {
    :file => :file(stat)
    :folder => fail file.error(:is_folder)
    else => :pipe(PipeId { device: stat.device, inode: stat.inode })
  }
}

pub fn LogFile.pipe(self) -> PipeId? {
  if @opened is :pipe(id) { id } else { none }
}

// Returns the next line that isn't blank. No failure of an open log is more than that log's fault.
pub fn LogFile.next_line(edit self) -> List<u8>? fails InvalidLine {
  loop {
    found = @read_line() catch failure {
      @line_number += 1
      fail match failure {
        InvalidLine(invalid) => invalid
        io.Error(error) => InvalidLine { reason: "it can't be read: {error.reason}" }
      }
    }

    line = try found
    @line_number += 1
    if not line.trim().is_empty() { return line }
  }
}

fn LogFile.read_line(edit self) -> List<u8>? {
  if @opened is :unreadable(error) { fail error }
  line = @reader.read_line() catch error {
    @check_unchanged()  // A read fails if the file has been cut short.
    fail error
  }

  // The check has to come after the read, or a write could come between them.
  if @reader.position() >= @checked {
    @check_unchanged()
    @checked = @reader.position() + @reader.buffered().size
  }

  line
}

// The time of the last change of status would show more, but a rename or a removal moves that too.
fn LogFile.check_unchanged(self) {
  :file(was) = @opened else return
  now = @file.stat()
  if now.size != was.size or now.modified != was.modified {
    fail InvalidLine { reason: "the log has changed since it was opened" }
  }
}
