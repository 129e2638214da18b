test "a seal is gzip's CRC-32, and a sealed line keeps it" {
  expect seal(each("123456789", "cbf43926 123456789")) == "cbf43926 123456789\n".bytes
  expect unseal(each("123456789", "cbf43926 123456789")) == "123456789".bytes
}

test "a seal's digits are the checksum in lowercase hex" (checksum: u32) {
  expect digits_of(checksum)[..] == checksum.hex(8).bytes
}

test "only eight lowercase hex digits and a space are a seal" {
  line = each("CBF43926 123456789", "bf43926 123456789", "cbf43926\t123456789", " cbf43926 1", "[]")
  expect not has_seal(line) and unseal(line) == line.bytes
}

test "a line that's damaged or isn't JSON can't be sealed" {
  (line, reason) = each(
    ("cbf43926 123456788", "it's damaged"),
    ("cbf43926  123456789", "it's damaged"),
    ("cbf43926 123456789 ", "it's damaged"),
    ("00000000 ", "it isn't JSON"),
    ("cbf4392g 123456789", "it isn't JSON"),
    (`{"seq":1`, "it isn't JSON"),
  )

  expect seal(line) fails InvalidLine { reason: given } and given.starts_with(reason)
}

test "a stray CR at a line's end doesn't break its seal" {
  expect seal("123456789\r\r") == "cbf43926 123456789\n".bytes
  sealed = "{crc32(0, "1\r").hex(8)} 1\r"
  expect seal(sealed) == "{sealed}\r\n".bytes
}

fn is_taken(text: [u8], max_bytes: Int) -> Bool {
  check_json(text, max_bytes) catch _ { return false }
  true
}

test "a line that's too long for the parser is taken or refused as a shorter one is" {
  good = each(
    `{"a":1,"a":-2.5e3}`,
    `[ 123456789012345678901234567890, 1e999, "caf\u00e9\ud800\u0000", null, true ]`,
    `"é"`,
    "\u{feff} \{}\r",
  )
  expect is_taken(good, 1) and is_taken("[".repeat(20_000) + "]".repeat(20_000), 1)
  for at in 0..good.size {
    (before, after) = (good.bytes[..at], good.bytes[at + 1..])
    changed = List.filled_by(256, byte => concat([before, [u8(byte)], after]))
    for text in changed + [copy before, concat([before, after])] {
      expect is_taken(text, 1) == is_taken(text, json.max_size)
    }
  }
}
