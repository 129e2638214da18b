// The words that the command prints for people.
import ./replica { Replica }
import ./store

pub table store_refusal(refusal: store.Refusal) -> Str {
  :no_replica     => "there is no replica in that folder"
  :already_exists => "there is already a replica in that folder"
  :busy           => "another run is changing the replica"
}

pub fn status(replica: Replica) -> Text {
  var text = "readers see {replica.position.with_noun("transaction", "transactions")}"
  text.add(" and {replica.rows.size.with_noun("row", "rows")}\n")
  if replica.ahead.is_empty() { return text }

  finished = spans(replica.ahead.map((seq, _) => Int(seq)).sorted())
  var gaps = List<Span>(), previous = replica.position
  for span in finished {
    gaps.push(Span { first: previous + 1, last: span.first - 1 })
    previous = span.last
  }

  text + "gaps: {describe_spans(gaps)}\nfinished past a gap: {describe_spans(finished)}\n"
}

data Span { first: Int, last: Int }

fn spans(ascending: [Int]) -> List<Span> {
  var found = List<Span>()
  for number in ascending {
    if edit found.last() is some(span) and span.last == number - 1 {
      span.last = number
    } else {
      found.push(Span { first: number, last: number })
    }
  }

  found
}

fn describe_spans(all: [Span]) -> Text {
  all
    .map(span => if span.first == span.last { "{span.first}" } else { "{span.first}-{span.last}" })
    .join(", ")
}
