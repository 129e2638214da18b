// A sealed line is the CRC-32 of its JSON in eight lowercase hex digits, a space, and the JSON.
import crc { crc32, crc32_of, crc32_shows_change }
import json
import ./transactions { InvalidLine }

const digit_count = 8
const seal_size = digit_count + 1

// Whether the line begins with a seal, which may not match. No JSON begins that way.
pub fn has_seal(line: [u8]) -> Bool {
  line.size >= seal_size
    and line[digit_count] == ' '
    and line[..digit_count].all(byte => byte is '0'..='9' | 'a'..='f')
}

// Returns the line without its seal, if it has one.
pub fn unseal(line: [u8]) -> [u8] {
  claim fails == (has_seal(line) and not is_intact(line))
  claim if succeeds {
    result == if has_seal(line) { line[seal_size..] } else { line }
  }

  if not has_seal(line) { return line }
  if line[..digit_count] != digits_of(crc32(0, line[seal_size..])) {
    fail InvalidLine { reason: "it's damaged, since its seal doesn't match" }
  }

  line[seal_size..]
}

// Returns the line sealed, and with its ending.
pub fn seal(line: [u8]) -> List<u8> {
  check_json(unseal(line))

  // A CR just before the LF would be read back as part of the ending, and so break the seal.
  if has_seal(line) {
    return concat([line, if line.ends_with("\r") { "\r\n" } else { "\n" }])
  }

  var size = line.size
  while line[..size].ends_with("\r") { size -= 1 }
  concat([digits_of(crc32(0, line[..size])), " ", line[..size], "\n"])
}

// `max_bytes` is the most that the parser takes, which tests lower.
fn check_json(text: [u8], max_bytes: Int = json.max_size) {
  // At a depth of 0 the syntax is checked, and no values are built.
  options = json.Options { max_bytes, max_depth: 0, allow_duplicates: true, keep_deeper_raw: true }
  _ = json.parse_with(text, options) catch e {
    if e.cause is not :too_large {
      fail InvalidLine { reason: "it isn't JSON: {e.public_message()}" }
    }

    // Decoding has no limit, but it can't say what's wrong with a text of this size.
    _ = json.decode<json.RawJson>(text) catch _ { fail InvalidLine { reason: "it isn't JSON" } }
  }
}

fn digits_of(checksum: u32) -> [u8; digit_count] {
  [
    digit(checksum >> 28),
    digit(checksum >> 24),
    digit(checksum >> 20),
    digit(checksum >> 16),
    digit(checksum >> 12),
    digit(checksum >> 8),
    digit(checksum >> 4),
    digit(checksum),
  ]
}

// Returns the hex digit for the lowest four bits.
fn digit(bits: u32) -> u8 {
  value = u8(bits & 15)
  if value < 10 { '0' + value } else { 'a' + (value - 10) }
}

// Whether the line has a seal that matches.
pub spec fn is_intact(line: [u8]) -> Bool {
  line.size >= seal_size
    and line[digit_count] == ' '
    and line[..digit_count] == digits_of(crc32_of(0, line[seal_size..]))
}

// No line that differs from a sealed one in just one byte has a seal that matches.
pub proof fn damage_breaks_seal(line: [u8], at: Int, byte: u8) {
  require is_intact(line) and 0 <= at < line.size and byte != line[at]

  claim not is_intact(line.with_item_at(at, byte))

  damaged = line.with_item_at(at, byte)
  if at >= seal_size {
    crc32_shows_change(0, line[seal_size..], at - seal_size, byte)
    digits_differ(crc32_of(0, line[seal_size..]), crc32_of(0, damaged[seal_size..]))
  }
}

proof fn digits_differ(a: u32, b: u32) {
  claim if digits_of(a) == digits_of(b) { a == b }
}
