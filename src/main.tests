// Helpers that run the real main on a simulated machine. The tests that use them are in commands/,
// in a file for each command or subject.
import server/scenarios { CommandResult, main_host, read_file_bytes, run_command, write_file }
import ./commands/helpers/demo { backlog, kill_script }
import ./shop

// Runs a test's commands on a machine that has the shop's schema, and an empty replica in db.
pub fn with_replica(scene: fn()) {
  scenarios.run(
    main,
    autostart: false,
    files: [("schema", shop.schema_json), ("log", backlog), ("kill", kill_script)],
    () => {
      expect run_command("init db schema") == CommandResult {}
      scene()
    },
  )
}

pub fn cut_power() {
  main_host().power_loss()
  main_host().start()
}

// The transactions up to `last` that the replica's file doesn't have.
pub fn missing_up_to(last: Int) -> List<Int> {
  replica = main_host().run_function(() => {
    store.load("db").replica catch _ { panic("the replica can be read") }
  })

  List.filled_by(last, index => index + 1).filter(seq => not replica.has_finished(seq))
}

pub fn failure(exit_code: Int, message: Str) -> CommandResult {
  CommandResult { exit_code, stderr: "catchup: {message}\n" }
}

pub fn expect_success(command: Str, lines: [Str]) {
  expect run_command(command) == CommandResult { stdout: lines.join("\n") + "\n" }
}

// Applies a log, and expects it to be refused and to leave readers at this position.
pub fn expect_refusal(log: Str, message: Str, position: Int) {
  write_file("bad", log)
  result = run_command("apply db bad")
  expect result.exit_code == 1 and result.stderr.starts_with("catchup: {message}")
  expect run_command("read db").stdout.starts_with("\{\"position\":{position}}\n")
}

pub fn expect_foretold(checked: CommandResult, applied: CommandResult) {
  expect applied.exit_code == checked.exit_code and applied.stderr == checked.stderr
  seen = run_command("status db").stdout
  expect checked.stdout.ends_with(seen.lines()[0].replace("see", "would see") + "\n")
}

// Expects `check` to print these lines and change nothing, and `apply` then to bear it out.
pub fn expect_forecast(logs: Str, exit_code: Int, lines: [Str]) {
  saved = read_file_bytes("db/replica")
  checked = run_command("check db {logs}")
  expect checked.exit_code == exit_code and checked.stdout == lines.join("\n") + "\n"
  expect read_file_bytes("db/replica") == saved
  expect_foretold(checked, run_command("apply db {logs}"))
}
