// These tests run the real main on a simulated machine.
import server/scenarios { CommandResult, check_all_or_nothing, run_command, write_file }
import ./shop

// Runs a test's commands on a machine that has the shop's schema, and an empty replica in db.
fn with_replica(scene: fn()) {
  scenarios.run(main, autostart: false, files: [("schema", shop.schema_json)], () => {
    expect run_command("init db schema") == CommandResult {}
    scene()
  })
}

fn failure(exit_code: Int, message: Str) -> CommandResult {
  CommandResult { exit_code, stderr: "catchup: {message}\n" }
}

test "a new replica is empty" with scenarios {
  with_replica(() => {
    expect run_command("status db")
      == CommandResult { stdout: "readers see 0 transactions and 0 rows\n" }
    expect run_command("read db") == CommandResult { stdout: "\{\"position\":0}\n" }
  })
}

test "each mistake has its message and its exit code" with scenarios {
  with_replica(() => {
    expect run_command("init db schema") == failure(2, "there is already a replica in that folder")
    expect run_command("status other") == failure(2, "there is no replica in that folder")
    expect run_command("init other missing") == failure(2, "\"missing\": no such file or folder")
    expect run_command("read db cats") == failure(1, "there is no table named cats")

    write_file("bad", `{"tables":[{"name":"t","columns":[],"key":["id"]}]}`)
    expect run_command("init other bad")
      == failure(1, "invalid schema: table t: there is no column named id")

    write_file("db/replica", "something else entirely")
    expect run_command("read db") == failure(2, "the replica's file is damaged near byte 0")
  })
}

test "whatever fails, a replica is created whole or not at all" with scenarios {
  with_replica(() => check_all_or_nothing("init other schema", reads: ["status other"]))
}
