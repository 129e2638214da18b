// A file of checksummed frames, which can tell the torn end that a crash leaves from damage.
//
// The file begins with a signature and a random salt. Each frame has a header, with its payload's
// size and checksum, and a checksum of those two, the salt and the frame's offset. So bytes left
// over from another file, or a header inside a payload, don't pass for a frame.
import crc
import io

const signature = "CATCHUP1"
const salt_size = 8
const header_size = 16
const search_chunk_size = 1 << 20

pub data Damaged { offset: Size }

// The end of a file's frames, which is where the next one goes.
pub type Tail { salt: List<u8>, pub readonly offset: Size }

// Returns the tail of a new file, and the bytes that the file begins with.
pub fn new_file() -> (Tail, List<u8>) {
  salt = Random.bytes(salt_size)
  start = concat([signature, salt])
  (Tail { salt, offset: start.size }, start)
}

// Returns the bytes to write at the tail, and moves past them. A frame that's added to a file in
// use has to be synced before the next is written, so that only the last can be torn.
pub fn Tail.frame(edit self, payload: [u8]) -> List<u8> {
  var frame = List<u8>()
  frame.put_le64(u64(payload.size))
  frame.put_le32(crc.crc32(0, payload))
  frame.put_le32(@header_checksum(@offset, frame))
  frame.extend(payload)
  @offset += frame.size
  frame
}

fn Tail.header_checksum(self, offset: Size, fields: [u8]) -> u32 {
  crc.crc32(crc.crc32(crc.crc32(0, @salt), u64(offset).le_bytes()), fields)
}

fn Tail.is_header(self, offset: Size, header: [u8]) -> Bool {
  header.le32(12) == @header_checksum(offset, header[..12])
}

// Reads the frames that a file had when it was opened, so a writer may go on adding to it.
pub unique type Reader { file: io.File, size: Size, pub readonly tail: Tail }

pub fn open(path: Path) -> Reader {
  file = io.open(path)
  start = file.read_exact(0, signature.size + salt_size) else fail Damaged { offset: 0 }
  salt = start.strip_prefix(signature) else fail Damaged { offset: 0 }
  size = file.size()
  Reader { file, size, tail: Tail { salt, offset: start.size } }
}

// Returns the next payload, or none if there's nothing more or only a torn frame.
pub fn Reader.next(edit self) -> List<u8>? {
  if @whole_payload() is some(payload) {
    @tail.offset += header_size + payload.size
    return payload
  }

  if @has_later_header() { fail Damaged { offset: @tail.offset } }
  none
}

// Returns true if there's nothing after the frames that have been read, not even a torn one.
pub fn Reader.is_at_end(self) -> Bool { @tail.offset == @size }

fn Reader.whole_payload(self) -> List<u8>? {
  room = try u64.of(@size - @tail.offset - header_size)
  header = try @file.read_exact(@tail.offset, header_size)
  size = try header.le64(0)
  if not @tail.is_header(@tail.offset, header) or size > room { return none }
  payload = try @file.read_exact(@tail.offset + header_size, Int(size))
  if header.le32(8) != crc.crc32(0, payload) { return none }
  payload
}

// A frame that has another after it was once synced whole, so it can't have been torn.
fn Reader.has_later_header(self) -> Bool {
  for start in @tail.offset + 1..@size by search_chunk_size {
    size = min(search_chunk_size + header_size - 1, @size - start)
    chunk = @file.read_exact(start, size) else fail @file.error(:changed)
    for at in 0..=chunk.size - header_size {
      if @tail.is_header(start + at, chunk[at..at + header_size]) { return true }
    }
  }

  false
}
