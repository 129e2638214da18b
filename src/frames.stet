// A file of checksummed frames, which can tell the torn end that a crash leaves from damage.
//
// The file begins with a signature and a random salt. Each frame has a header, with its payload's
// size and checksum, and a checksum of those two, the salt and the frame's offset. So bytes left
// over from another file, or a header inside a payload, don't pass for a frame.
import crc { crc32_of }
import io

const signature = "CATCHUP1"
const salt_size = 8
const start_size = signature.size + salt_size
const header_size = 16
const search_chunk_size = 1 << 20
const max_list_size = 1 << 48  // Stet's limit, which a proof's lists don't have

pub data Damaged { offset: Size }

// The end of a file's frames, which is where the next one goes.
pub type Tail { salt: List<u8>, pub readonly offset: Size }

// For proofs: a file's bytes, and the payloads that were written to it.
pub spec data Image { bytes: List<u8>, payloads: List<List<u8>> = [] }

pub spec fn Image.with_frame(self, frame: [u8], payload: [u8]) -> Image {
  Image { bytes: @bytes + frame, payloads: @payloads + [payload] }
}

// Whether the file has a frame for each payload. Anything may follow, except another whole frame.
pub spec fn Image.is_intact(self) -> Bool {
  @has_all_frames()
    and every payload: List<u8> { not has_frame(@bytes, end_of(@payloads), payload) }
}

spec fn Image.has_all_frames(self) -> Bool {
  @bytes.size >= start_size
    and @bytes[..signature.size] == signature.bytes
    and every index, payload in @payloads { has_frame(@bytes, end_of(@payloads[..index]), payload) }
}

spec fn end_of(payloads: [List<u8>]) -> Int {
  claim result >= start_size

  last = payloads.last() else return start_size
  end_of(payloads[..payloads.size - 1]) + header_size + last.size
}

spec fn has_frame(contents: [u8], offset: Int, payload: [u8]) -> Bool {
  opaque
  start = offset + header_size
  start_size <= offset
    and payload.size <= max_list_size
    and start + payload.size <= contents.size
    and contents[start..start + payload.size] == payload
    and is_header_of(contents[offset..start], contents[signature.size..start_size], offset, payload)
}

spec fn is_header_of(header: [u8], salt: [u8], offset: Int, payload: [u8]) -> Bool {
  opaque
  header.size == header_size
    and 0 <= offset <= 1 << 56
    and header.le64(0) is some(size)
    and size == payload.size
    and header.le32(8) == crc32_of(0, payload)
    and header.le32(12)
      == crc32_of(crc32_of(crc32_of(0, salt), u64(offset).le_bytes()), header[..12])
}

// Whether the file is intact and ends exactly here, so that the next frame can be added to it.
pub spec fn Tail.is_end_of(self, image: Image) -> Bool {
  image.is_intact()
    and @offset == image.bytes.size
    and @offset == end_of(image.payloads)
    and @has_salt_of(image.bytes)
}

spec fn Tail.has_salt_of(self, contents: [u8]) -> Bool {
  contents.size >= start_size and contents[signature.size..start_size] == @salt
}

// Returns the tail of a new file, and the bytes that the file begins with.
pub fn new_file() -> (Tail, List<u8>) {
  claim result.0.is_end_of(Image { bytes: result.1 })

  salt = Random.bytes(salt_size)
  start = concat([signature, salt])
  (Tail { salt, offset: start.size }, start)
}

// Returns the bytes to write at the tail, and moves past them. A frame that's added to a file in
// use has to be synced before the next is written, so that only the last can be torn.
pub fn Tail.frame(edit self, payload: [u8]) -> List<u8> {
  claim every image: Image {
    if (old self).is_end_of(image) { @is_end_of(image.with_frame(result, payload)) }
  } by {
    frame_is_added(old self, image, result, payload)
  }

  var frame = List<u8>()
  frame.put_le64(u64(payload.size))
  frame.put_le32(crc.crc32(0, payload))
  frame.put_le32(@header_checksum(@offset, frame))
  frame.extend(payload)
  @offset += frame.size
  frame
}

proof fn frame_is_added(tail: Tail, image: Image, frame: [u8], payload: [u8]) {
  require frame.size >= header_size and frame[header_size..] == payload
  require is_header_of(frame[..header_size], tail.salt, tail.offset, payload)

  claim if tail.is_end_of(image) { image.with_frame(frame, payload).is_intact() }
}

// A frame that a kill has cut short leaves the file as intact as it was, with the same payloads.
pub proof fn cut_frame_is_ignored(
  tail: Tail,
  image: Image,
  frame: [u8],
  payload: [u8],
  size: Size,
) {
  require tail.is_end_of(image) and image.with_frame(frame, payload).is_intact()
  require size < header_size + payload.size <= frame.size

  spec cut = image.bytes + frame[..size]
  claim Image { ..image, bytes: cut }.is_intact()

  prove every index, earlier in image.payloads {
    has_frame(cut, end_of(image.payloads[..index]), earlier)
  }
}

fn Tail.header_checksum(self, offset: Size, fields: [u8]) -> u32 {
  crc.crc32(crc.crc32(crc.crc32(0, @salt), u64(offset).le_bytes()), fields)
}

fn Tail.is_header(self, offset: Size, header: [u8]) -> Bool {
  header.le32(12) == @header_checksum(offset, header[..12])
}

// Reads the frames that a file had when it was opened, so a writer may go on adding to it.
pub unique type Reader {
  pub readonly file: io.File,
  size: Size,
  pub readonly tail: Tail,
  pub readonly done: ProofOnly<List<List<u8>>> = proof_only([]),
}

pub spec fn Reader.is_reading(self, image: Image) -> Bool {
  image.is_intact()
    and @is_open_on(image.bytes)
    and @done.is_prefix_of(image.payloads)
    and @tail.offset == end_of(@done)
}

spec fn Reader.is_open_on(self, contents: [u8]) -> Bool {
  @size == contents.size and @tail.has_salt_of(contents)
}

pub fn Reader.new(take file: io.File) -> Reader {
  claim if succeeds { result.file.name == file.name and result.done.is_empty() }

  claim every image: Image {
    if succeeds and io.holds(file.name, image.bytes) and image.is_intact() {
      result.is_reading(image)
    }
  }

  start = file.read_exact(0, start_size) else fail Damaged { offset: 0 }
  salt = start.strip_prefix(signature) else fail Damaged { offset: 0 }
  size = file.size()
  Reader { file, size, tail: Tail { salt, offset: start.size } }
}

// Returns the next payload, or none if there's nothing more or only a torn frame.
pub fn Reader.next(edit self) -> List<u8>? {
  claim every image: Image {
    if succeeds and io.holds(@file.name, image.bytes) and (old self).is_reading(image) {
      result == image.payloads.get(old @done.size) and @is_reading(image)
    }
  }

  claim if succeeds { @done.size == old @done.size + Int(result is not none) }

  prove every image: Image {
    if @is_reading(image) { image.has_only_its_payload_at(@done.size) }
  }

  if @whole_payload() is some(payload) {
    @done = proof_only(@done + [payload])
    @tail.offset += header_size + payload.size
    return payload
  }

  if @has_later_header() { fail Damaged { offset: @tail.offset } }
  none
}

spec fn Image.has_only_its_payload_at(self, index: Int) -> Bool {
  if not 0 <= index <= @payloads.size { return false }
  offset = end_of(@payloads[..index])
  (if @payloads.get(index) is some(payload) {
    has_frame(@bytes, offset, payload) and payload.size <= max_list_size
  })
    and every payload: List<u8> {
      has_frame(@bytes, offset, payload) == (@payloads.get(index) == payload)
    }
}

// Returns true if there's nothing after the frames that have been read, not even a torn one.
pub fn Reader.is_at_end(self) -> Bool {
  claim every image: Image {
    if result and @is_reading(image) {
      @tail.is_end_of(image) and @done.size == image.payloads.size
    }
  }

  @tail.offset == @size
}

fn Reader.whole_payload(self) -> List<u8>? {
  claim every image: Image {
    if succeeds
        and io.holds(@file.name, image.bytes)
        and @is_open_on(image.bytes)
        and @tail.offset >= start_size {
      every payload: List<u8> {
        has_frame(image.bytes, @tail.offset, payload) == (result == payload)
      }
    }
  }

  room = try u64.of(@size - @tail.offset - header_size)
  header = try @file.read_exact(@tail.offset, header_size)
  size = try header.le64(0)
  if not @tail.is_header(@tail.offset, header) or size > room { return none }
  payload = try @file.read_exact(@tail.offset + header_size, Int(size))
  if header.le32(8) != crc.crc32(0, payload) { return none }
  payload
}

// A frame that has another after it was once synced whole, so it can't have been torn.
fn Reader.has_later_header(self) -> Bool {
  for start in @tail.offset + 1..@size by search_chunk_size {
    size = min(search_chunk_size + header_size - 1, @size - start)
    chunk = @file.read_exact(start, size) else fail @file.error(:changed)
    for at in 0..=chunk.size - header_size {
      if @tail.is_header(start + at, chunk[at..at + header_size]) { return true }
    }
  }

  false
}
