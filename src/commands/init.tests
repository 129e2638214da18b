// Creating a replica.
import server/scenarios { CommandResult, check_all_or_nothing, run_command }
import ../main { with_replica }

test "a new replica is empty" with scenarios {
  with_replica(() => {
    expect run_command("status db")
      == CommandResult { stdout: "readers see 0 transactions and 0 rows\n" }
    expect run_command("read db") == CommandResult { stdout: "\{\"position\":0}\n" }
  })
}

test "whatever fails, a replica is created whole or not at all" with scenarios {
  with_replica(() => check_all_or_nothing("init other schema", reads: ["status other"]))
}
