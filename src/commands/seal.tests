// `seal`, and what `apply` makes of sealed lines.
import server/scenarios { CommandResult, run_command, write_file }
import ../main { expect_refusal, failure, with_replica }
import ./helpers/demo { backlog, part }

// The demo's first three transactions, with the seals that gzip's CRC-32 gives them.
fn first_three_sealed() -> List<Text> {
  plain = backlog.utf8_lossy()
  List.filled_by(3, index => ["a15c04f4 ", "2bdd3e8b ", "0f9ed4a9 "][index] + plain.lines()[index])
}

test "seal prints each line that isn't blank, sealed and ended by LF" with scenarios {
  with_replica(() => {
    lines = first_three_sealed()
    write_file("mixed", "{lines[0]}\n{lines[1][9..]}\r\n\n{lines[2][9..]}")
    expect run_command("seal mixed") == CommandResult { stdout: lines.join("\n") + "\n" }
    expect run_command("seal missing") == failure(2, "\"missing\": no such file or folder")
    expect run_command("seal db") == failure(2, `"db": it's a folder`)
  })
}

test "seal stops at a line that's damaged or isn't JSON" with scenarios {
  with_replica(() => {
    lines = first_three_sealed()
    (bad, reason) =
      each((lines[1].replace("Bo", "Jo"), "it's damaged"), (copy lines[1][9..30], "it isn't JSON"))

    write_file("bad", "{lines[0]}\n \n{bad}\n{lines[2]}\n")
    result = run_command("seal bad")
    expect result.exit_code == 1 and result.stdout == lines[0] + "\n"
    expect result.stderr.starts_with("catchup: line 3 of the log: {reason}")
  })
}

test "seal takes any JSON, and nothing after it" with scenarios {
  with_replica(() => {
    odd = [`{"a":1,"a":2.5e3}`, `[ 123456789012345678901234567890, "caf\u00e9", null ]`, `"é"`]
    write_file("odd", odd.join("\n") + "\n\{\"a\":1} x\n" + part(1, 1))
    expect run_command("seal odd") == CommandResult {
      ..failure(
        1,
        "line 4 of the log: it isn't JSON: must be JSON, but has a syntax error at byte 8",
      ),
      stdout: "b2283cd1 {odd[0]}\n9b621639 {odd[1]}\n1233d6f4 {odd[2]}\n",
    }
  })
}

test "a log may mix sealed and plain lines, and a damaged one is bad even if it's been applied"
    with scenarios {
  with_replica(() => {
    lines = first_three_sealed()
    write_file("mixed", "{lines[0]}\r\n{lines[1][9..]}\n")
    expect run_command("apply db mixed").exit_code == 0

    whole = lines.join("\n")
    expect_refusal(whole.replace("lee", "lea"), "line 3 of the log: it's damaged", 2)
    expect_refusal(whole.replace("Bo", "Jo"), "line 2 of the log: it's damaged", 2)
    expect_refusal(whole.replace("a15c", "a15d"), "line 1 of the log: it's damaged", 2)
    write_file("whole", whole)
    expect run_command("apply db whole").stdout.contains("readers see 3 transactions")
  })
}
