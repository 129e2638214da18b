// Logs that are written to, or can't be read, while a command has them open.
import sim
import server/scenarios {
  CommandResult, main_host, read_file_bytes, remove_file, run_command, wait, write_file,
}
import ../main { with_replica }
import ../shop { insert, line, user }

// Twelve transactions that take several reads, most of which end inside a line.
fn long_lines(letter: Str) -> List<Text> {
  List.filled_by(12, index => line(index + 1, [insert(user(index + 1, none, letter.repeat(2000)))]))
}

// Each opens the log `shaky` before any other file. `spare` is a good copy of it.
const shaky_commands: List<Text> = [
  "seal shaky",
  "check db shaky spare",
  "apply db shaky",
  "apply db shaky --until 10",
  "apply db shaky spare --window 2 --batch 8",
]

// Expects a command on an empty replica to have done just what it does with logs that hold
// `contents`. If it gave `reason` for a log's fault, that log has a damaged line there.
fn expect_run_of(contents: Str, command: Str, result: CommandResult, reason: Str) {
  seen = run_command("read db")
  remove_file("db/replica")
  expect run_command("init db schema") == CommandResult {}
  write_file("shaky", contents)
  if result.stderr.cut_text(" of the log: {reason}") is (before, some(_)) {
    number = before.words().last()?.to_int() else panic("a fault has its line's number")
    log = if before.contains("spare") { "spare" } else { "shaky" }
    write_file(log, (contents.lines()[..number - 1] + ["00000000 1"]).join("\n"))
  }

  stderr = result.stderr.replace(reason, "it's damaged, since its seal doesn't match")
  expect run_command(command) == CommandResult { ..result, stderr }
  expect run_command("read db") == seen
}

test "however and whenever a log is written to, a command takes only what it held at first"
    with scenarios {
  set_time_limit(120s)
  with_replica(() => {
    lines = long_lines("a")
    original = lines.join("")
    command = each(shaky_commands)
    written = each(
      long_lines("b").join(""),
      long_lines("bb").join(""),
      original + line(13, []),
      lines[..11].join(""),
      copy original[..9000],
      "",
    )

    write_file("spare", original)
    empty = read_file_bytes("db/replica") else panic("there's a replica")
    var fault_count = 0

    // The first two operations open the log.
    for operation in 3..Int.max_value() {
      write_file("db/replica", empty)
      write_file("shaky", original)
      wait(1s)
      (result, change) = sim.pause_at_file_operation(
        operation,
        1m,
        () => run_command(command),
        _ => write_file("shaky", written),
      )

      expect_run_of(original, command, result, "the log has changed since it was opened")
      if change is none {
        expect result.exit_code == 0 and fault_count > 0
        break
      }

      fault_count += result.exit_code
    }
  })
}

test "whichever call fails on a log that's open, a command takes it for a damaged line"
    with scenarios {
  set_time_limit(120s)
  with_replica(() => {
    original = long_lines("a").join("")
    command = each(shaky_commands)
    empty = read_file_bytes("db/replica") else panic("there's a replica")
    var results = List<CommandResult>()
    for call in 0..Int.max_value() {
      write_file("db/replica", empty)
      write_file("shaky", original)
      write_file("spare", original)
      main_host().edit_disk(disk => { disk.failing_calls = [call] })
      result = run_command(command)
      unused = main_host().edit_disk(disk => replace(edit disk.failing_calls, []))
      if not unused.is_empty() { break }
      if result.exit_code != 2 {
        expect_run_of(original, command, result, "it can't be read: the system reported an error")
      }

      results.push(result)
    }

    // Only the call that opens a log refuses the run on its account.
    for log in ["shaky", "spare"].filter(name => command.contains(name)) {
      expect results.count(result => result.exit_code == 2 and result.stderr.contains(log)) == 1
    }

    expect results.any(result => result.stderr.contains("line 1 of the log"))
    expect results.any(result => result.stderr.contains("line 10 of the log"))
  })
}
