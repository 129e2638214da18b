// A plain model of deliveries, written apart from the program's code. It cuts a history into logs
// that overlap and may be damaged, and works out what a run comes to by looking at every number in
// turn.
import crc { crc32 }
import random
import ./model { Commit }
import ./shop { delete, insert, user }

// `counted` has each number that counts, and whether it's a variant of the source's transaction.
// `fault_at` is the number in whose place the first fault is.
pub data Piece { text: Text = "", counted: Map<Int, Bool> = Map(), fault_at: Int? = none }

pub fn random_piece(edit rng: random.Rng, commits: [Commit], position: Int) -> Piece {
  var piece = Piece {}
  first = max(position + rng.between(-3, 5), 1)
  for seq in first..min(first + rng.below(9), commits.size + 1) {
    is_variant = rng.chance(0.03)
    json = if is_variant { variant_of(commits[seq - 1], seq) } else { commits[seq - 1].line.trim() }
    sealed = "{crc32(0, json).hex(8)} {json}"
    if rng.chance(0.04) {
      wrong_number = if seq > first { shop.line(seq + 1, []) } else { "oops" }
      piece.text.add([sealed.replace(":", ": "), wrong_number][rng.below(2)] + "\n")
      piece.fault_at = piece.fault_at else seq
    }

    piece.text.add(if rng.chance(0.5) { sealed + "\r\n" } else { json + "\n" })
    if piece.fault_at is none { piece.counted[seq] = is_variant }
  }

  piece
}

// The piece as though it ended with `until`. A fault in its first line could be anywhere, so stays.
fn Piece.cut(take self, until: Int) -> Piece {
  if not @counted.is_empty() and @fault_at is some(seq) and seq > until { @fault_at = none }
  @counted.retain((seq, _) => seq <= until)
  self
}

// Another transaction with the same effect, so that the rest of the history still follows it.
fn variant_of(commit: Commit, seq: Int) -> Text {
  passing = user(100 + seq, none)
  commit.line.trim().replace("[", "[{insert(passing)},{delete(passing)},").replace(",]", "]")
}

pub data Ending {
  position: Int,
  exit_code: Int,
  skipped: Int,
  missing: List<Int>,
  is_refused: Bool,
}

pub fn position_of(held: Map<Int, Bool>) -> Int {
  var position = 0
  while held.has(position + 1) { position += 1 }
  position
}

// What an unkilled run comes to. `held` has what the replica holds, in the form of `counted`.
pub fn ending(whole: [Piece], held: Map<Int, Bool>, misfit: Int, until: Int?) -> Ending {
  last = until else Int.max_value()
  pieces = whole.map(piece => piece.cut(last))
  start = position_of(held)
  numbers = pieces.flat_map(piece => piece.counted.keys())
  all = List.filled_by(until else numbers.max() else 0, index => index + 1)
  missing = all.filter(seq => not numbers.has(seq) and not held.has(seq))
  refusal = Ending { position: start, exit_code: 1, skipped: 0, missing, is_refused: true }
  if (numbers.min() else 0) > start + 1 or pieces.any(piece => contradicts(piece, held)) {
    return refusal
  }

  broken = all.first_where(seq => {
    versions = pieces.filter_map(piece => piece.counted.get(seq))
    missing.has(seq) or (versions.has(true) and versions.has(false))
  })

  run = all.filter(seq => numbers.has(seq) and seq < (broken else all.size + 1))
  var position = start
  while held.has(position + 1) or (run.has(position + 1) and position + 1 != misfit) {
    position += 1
  }

  if position > last { return refusal }

  has_problem =
    broken is not none or run.has(misfit) or pieces.any(piece => piece.fault_at is not none)
  skipped = run.count(seq => held.has(seq))
  Ending { position, exit_code: Int(has_problem), skipped, missing, is_refused: false }
}

fn contradicts(piece: Piece, held: Map<Int, Bool>) -> Bool {
  piece.counted.any((seq, is_variant) => {
    seq >= position_of(held) and held.get(seq) == some(not is_variant)
  })
}
