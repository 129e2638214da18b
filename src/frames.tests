import system { FakeDisk }

with Fs, Disk, FileInfo, FileControl = FakeDisk.new()

// The frames of "one", "two" and "three" start at 16, 35 and 54, and the last ends at 75.
fn file_of(payloads: [Str]) -> List<u8> {
  var (tail, contents) = new_file()
  for payload in payloads { contents.append(tail.frame(payload)) }
  contents
}

fn payloads_in(contents: [u8]) -> List<Text> {
  io.save("file", contents)
  var reader = Reader(io.open("file")), payloads = List<Text>()
  while reader.next() is some(payload) { payloads.push(payload.utf8_lossy()) }
  payloads
}

test "a file that's cut anywhere gives the frames that are whole" {
  size = each(16..=75)
  whole = [35, 54, 75].count(end => end <= size)
  payloads: List<Text> = ["one", "two", "three"]
  expect payloads_in(file_of(["one", "two", "three"])[..size]) == payloads[..whole]
}

test "a changed byte is damage, unless it's in the last frame, which may be torn" {
  var contents = file_of(["one", "two", "three"])
  at = each(0..75)
  contents[at] ^= 4
  if 8 <= at < 16 {
    expect payloads_in(contents).is_empty()  // The store notices that its snapshot is missing.
  } else if at < 54 {
    expect payloads_in(contents) fails Damaged { .. }
  } else {
    expect payloads_in(contents) == ["one", "two"]
  }
}

test "a frame that's left over from another file or another offset isn't read" {
  contents = file_of(["one"])
  expect payloads_in(contents + file_of(["one", "two"])[35..]) == ["one"]
  expect payloads_in(contents + contents[16..]) == ["one"]
}

test "damage is found when the next frame is at the edge of a chunk of the search" {
  size = search_chunk_size - header_size + each(0, 1)
  var contents = file_of(["x".repeat(size), ""])
  contents[16] ^= 1
  expect payloads_in(contents) fails Damaged { offset: 16 }
}
