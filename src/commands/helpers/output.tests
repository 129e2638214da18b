// Reads what a command printed.
import server/scenarios { CommandResult }

// The transactions that a run's trace shows as finished, in the source's order.
pub fn finished_in(traced: CommandResult) -> List<Int> {
  traced.stdout.lines()
    .filter_map(event => {
      rest = try event.cut_text(" finishes ").1
      rest.cut(',').0.to_int()
    })
    .sorted()
}

pub fn started_in(traced: CommandResult) -> List<Int> {
  traced.stdout.lines().filter_map(event => (try event.cut_text(" starts ").1).to_int()).sorted()
}

// The numbers in a list such as "3, 6-8".
pub fn numbers_in(spans: Str) -> List<Int> {
  spans.split_text(", ").list().flat_map(span => {
    ends = span.split('-').map(end => end.to_int() else panic("a span is of numbers"))
    List.filled_by(ends[ends.size - 1] - ends[0] + 1, index => ends[0] + index)
  })
}

// What follows `start` on the line that begins with it.
pub fn rest_of_line(printed: CommandResult, start: Str) -> Text? {
  printed.stdout.lines().filter_map(text => text.strip_prefix(start)).first()
}
