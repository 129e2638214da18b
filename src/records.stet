// Reads and writes the records in a file's frames. A frame holds one or more.
import bytes { Bytes }
import io
import ./frames { Image }

pub unique type Records {
  pub readonly reader: frames.Reader,
  payload: List<u8> = [],
  at: Int = 0,
  pub readonly count: ProofOnly<Count> = proof_only(Count { value: 0 }),  // how many have been read
}

pub spec data Count { value: Int }

// For proofs: a file, and the bytes of each record in it.
pub spec data Packed { image: Image, records: List<List<u8>> }

pub spec fn Packed.is_intact(self) -> Bool {
  @image.is_intact() and carries([], @image.payloads, @records)
}

// Whether the rest of one payload, and then these payloads, are made of exactly these records.
spec fn carries(rest: [u8], payloads: [List<u8>], records: [List<u8>]) -> Bool {
  decreases records.size

  first = records.first() else return rest.is_empty() and payloads.is_empty()
  if not rest.is_empty() {
    return first.is_prefix_of(rest) and carries(rest[first.size..], payloads, records[1..])
  }

  next = payloads.first() else return false
  first.is_prefix_of(next) and carries(next[first.size..], payloads[1..], records[1..])
}

pub spec fn Records.is_reading(self, file: Packed) -> Bool {
  @reader.is_reading(file.image)
    and 0 <= @at <= @payload.size
    and 0 <= @count.value <= file.records.size
    and carries(
      @payload[@at..],
      file.image.payloads[@reader.done.size..],
      file.records[@count.value..],
    )
}

pub fn Records.new(take reader: frames.Reader) -> Records { Records { reader } }

pub fn Records.next<T: Bytes<bytes.Anywhere> + Owned>(edit self) -> T? {
  claim every file: Packed {
    if succeeds and io.holds(@reader.file.name, file.image.bytes) and (old self).is_reading(file) {
      if file.records.get(old @count.value) is some(record) {
        every value: T {
          if bytes.spells(record, value) { bytes.is_copy(result, value) and @is_reading(file) }
        }
      } else {
        result is none and @is_reading(file)
      }
    }
  }

  claim if succeeds { @count.value == old @count.value + Int(result is not none) }

  if @at == @payload.size {
    @payload = try @reader.next()
    @at = 0
  }

  @count = proof_only(Count { value: @count.value + 1 })
  bytes.try_decode_at<T>(@payload, edit @at) else fail @damaged()
}

pub fn Records.damaged(self) -> frames.Damaged { frames.Damaged { offset: @reader.tail.offset } }

// Records that are waiting to be written, as one frame.
pub type Batch {
  pub readonly payload: List<u8> = [],
  pub readonly records: ProofOnly<List<List<u8>>> = proof_only([]),
}
  claim is_batch(@payload, @records)

pub fn Batch.new() -> Batch { Batch {} }

pub fn Batch.add<T: Bytes<bytes.Anywhere>>(edit self, value: T) {
  claim @records == old @records + [bytes.written(value)] and bytes.fits(value)

  proof batch_grows(@payload, @records, bytes.written(value))
  bytes.encode_to(value, edit @payload)
  @records = proof_only(@records + [bytes.written(value)])
}

pub fn Batch.clear(edit self) {
  @payload.clear()
  @records = proof_only([])
}

// Returns the bytes to write at the tail, and moves that past them.
pub fn Batch.frame(self, edit tail: frames.Tail) -> List<u8> {
  proved require not @records.is_empty()

  claim every file: Packed {
    if file.ends_at(old tail) { file.with_frame(result, self).ends_at(tail) }
  } by {
    if file.is_intact() {
      batch_is_added(file.image.payloads, file.records, @payload, @records)
    }
  }

  tail.frame(@payload)
}

pub spec fn Packed.ends_at(self, tail: frames.Tail) -> Bool {
  @is_intact() and tail.is_end_of(@image)
}

pub spec fn Packed.with_frame(self, frame: [u8], batch: Batch) -> Packed {
  Packed { image: @image.with_frame(frame, batch.payload), records: @records + batch.records }
}

proof fn carries_both(
  rest: [u8],
  payloads: [List<u8>],
  records: [List<u8>],
  more_payloads: [List<u8>],
  more_records: [List<u8>],
) {
  require carries(rest, payloads, records) and carries([], more_payloads, more_records)
  decreases records.size

  claim carries(rest, payloads + more_payloads, records + more_records)

  if records.first() is some(first) {
    if rest.is_empty() {
      carries_both(
        payloads[0][first.size..],
        payloads[1..],
        records[1..],
        more_payloads,
        more_records,
      )
    } else {
      carries_both(rest[first.size..], payloads, records[1..], more_payloads, more_records)
    }
  }
}

// Whether these bytes are these records, one after another.
spec fn is_batch(batch: [u8], records: [List<u8>]) -> Bool { carries(batch, [], records) }

proof fn batch_grows(batch: [u8], records: [List<u8>], record: [u8]) {
  require is_batch(batch, records) and not record.is_empty()
  decreases records.size

  claim is_batch(batch + record, records + [record])

  if records.first() is some(first) { batch_grows(batch[first.size..], records[1..], record) }
}

proof fn batch_is_added(payloads: [List<u8>], records: [List<u8>], batch: [u8], added: [List<u8>]) {
  require carries([], payloads, records) and is_batch(batch, added) and not added.is_empty()

  claim carries([], payloads + [batch], records + added)

  carries_both([], payloads, records, [batch], added)
}
