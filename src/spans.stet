// Runs of consecutive transaction numbers, such as a replica's gaps.
pub data Span { first: Int, last: Int }

pub spec fn cover(all: [Span], number: Int) -> Bool {
  any span in all { span.first <= number <= span.last }
}

pub fn of(ascending: [Int]) -> List<Span> {
  var found = List<Span>()
  for number in ascending {
    if edit found.last() is some(span) and span.last == number - 1 {
      span.last = number
    } else {
      found.push(Span { first: number, last: number })
    }
  }

  found
}

// Returns a text such as `3, 6-8`.
pub fn describe(all: [Span]) -> Text {
  all
    .map(span => if span.first == span.last { "{span.first}" } else { "{span.first}-{span.last}" })
    .join(", ")
}
