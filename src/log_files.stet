// Reads the lines that a log held when it was opened, and no part of any other version of it.
import io
import streams { LineReader }
import system
import ./transactions { InvalidLine }

const byte_order_mark = "\u{feff}"

pub data PipeId { device: Int, inode: Int }

// What a log was found to be as it was opened. A device is treated as a pipe.
type Opened = file(io.Stat) | pipe(PipeId) | unreadable(io.Error)

pub unique type LogFile {
  file: io.File,
  reader: io.Reader,
  opened: Opened,
  lines: LineReader = LineReader(system.no_limit),
  pub readonly line_number: Int = 0,  // of the last line, or of the one that couldn't be had
}

pub fn LogFile.open(path: Path) -> LogFile {
  file = io.open(path)
  opened = look_at(file)
  LogFile { reader: file.reader(), file, opened }
}

fn look_at(file: io.File) -> Opened {
  stat = file.stat() catch error { return :unreadable(error) }
  match stat.kind {
    :file => :file(stat)
    :folder => fail file.error(:is_folder)
    else => :pipe(PipeId { device: stat.device, inode: stat.inode })
  }
}

pub fn LogFile.pipe(self) -> PipeId? {
  if @opened is :pipe(id) { id } else { none }
}

// Moves to the next line that isn't blank, or returns false at the log's end. Once a log is open,
// whatever goes wrong with it is only a bad line, so that other logs can go on.
pub fn LogFile.next_line(edit self) -> Bool fails InvalidLine {
  claim never uses files except [next_chunk]

  loop {
    has_line = @lines.next(() => next_chunk(edit @reader, @file, @opened)) catch failure {
      @line_number += 1
      fail match failure {
        InvalidLine(invalid) => invalid
        io.Error(error) => InvalidLine { reason: "it can't be read: {error.reason}" }
        streams.LineTooLong(_) => panic("a line may have any length")
      }
    }

    if not has_line { return false }
    @line_number += 1
    if not @line().trim().is_empty() { return true }
  }
}

pub fn LogFile.line(self) -> [u8] {
  line = @lines.line()
  if @line_number == 1 { line.strip_prefix(byte_order_mark) else line } else { line }
}

fn next_chunk(edit reader: io.Reader, file: io.File, opened: Opened) -> List<u8>? {
  // Neither a file's bytes nor its end are believed until it's been seen unchanged since that read.
  claim if succeeds and opened is :file(was) {
    after io.Reader.next returned _ {
      any io.File.stat(seen) returned now {
        identical(seen, file) and now.size == was.size and now.modified == was.modified
      }
    }
  }

  if opened is :unreadable(error) { fail error }
  chunk = reader.next() catch error {
    check_unchanged(file, opened)  // A read fails if the file has been cut short.
    fail error
  }

  check_unchanged(file, opened)
  chunk
}

// The time of the last change of status would show more, but a rename or a removal moves that too.
fn check_unchanged(file: io.File, opened: Opened) {
  :file(was) = opened else return
  now = file.stat()
  if now.size != was.size or now.modified != was.modified {
    fail InvalidLine { reason: "the log has changed since it was opened" }
  }
}
