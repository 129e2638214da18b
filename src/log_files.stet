// Reads the lines that a log held when it was opened, and no part of any other version of it.
import io
import ./transactions { InvalidLine }

pub unique type LogFile {
  file: io.File,
  reader: io.Reader,
  pub readonly opened: io.Stat,
  checked: Int = 0,  // how many bytes had been read when it was last seen to be unchanged
  pub readonly line_number: Int = 0,  // of the last line, or of the one that couldn't be had
}

pub fn LogFile.open(path: Path) -> LogFile {
  file = io.open(path)
  opened = file.stat()
  LogFile { reader: file.reader(), file, opened }
}

pub fn LogFile.is_pipe(self) -> Bool { @opened.kind is not :file }

// Returns the next line that isn't blank.
pub fn LogFile.next_line(edit self) -> List<u8>? {
  loop {
    found = @read_line() catch InvalidLine(invalid) {
      @line_number += 1
      fail invalid
    }

    line = try found
    @line_number += 1
    if not line.trim().is_empty() { return line }
  }
}

fn LogFile.read_line(edit self) -> List<u8>? {
  line = @reader.read_line() catch error {
    @check_unchanged()  // A read fails if the file has been cut short.
    fail error
  }

  // The check has to come after the read, or a write could come between them.
  if @reader.position() >= @checked {
    @check_unchanged()
    @checked = @reader.position() + @reader.buffered().size
  }

  line
}

// The time of the last change of status would show more, but a rename or a removal moves that too.
fn LogFile.check_unchanged(self) {
  if @is_pipe() { return }
  now = @file.stat()
  if now.size != @opened.size or now.modified != @opened.modified {
    fail InvalidLine { reason: "the log has changed since it was opened" }
  }
}
