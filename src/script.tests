test "a worker goes around its paces, and a transaction's own line comes first" {
  script = parse("worker 2 takes 5 3  # slow\n\n  transaction 7 takes 40\r\nkill at 0")
  expect [0, 1, 2].map(turn => script.duration(2, turn, 1, 2)) == [10, 6, 10]
  expect script.duration(1, 0, 1, 2) == 2 and script.duration(1, 0, 1, 0) == 1
  expect script.duration(2, 0, 7, 2) == 40 and script.kill_at == 0
}

fn refusal(text: Str) -> Text {
  _ = parse(text) catch e { return "{e.line_number}: {e.reason}" }
  "accepted"
}

test "a mistake is refused with its line" {
  expect refusal("\nworker 1 takes") == "2: {Problem.unknown.reason}"
  expect refusal("worker 0 takes 1") == "1: {Problem.bad_number.reason}"
  expect refusal("worker 1 takes 1 {each("0", "x", "4294967296")}")
    == "1: {Problem.bad_ticks.reason}"
  expect refusal("kill at -1") == "1: {Problem.bad_time.reason}"
  line = each("kill at 1", "worker 1 takes 1", "transaction 1 takes 1")
  expect refusal("{line}\n{line}") == "2: {Problem.repeated.reason}"
}
