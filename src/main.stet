// The `catchup` command. README.md describes its subcommands, files and exit codes.
import cli
import io
import system
import ./apply { BatchSize }
import ./delivery { Findings }
import ./endings { Ending }
import ./engine { Window }
import ./forecast
import ./frames
import ./log_files { LogFile }
import ./report
import ./rows
import ./schema { Schema }
import ./script { Script }
import ./seals
import ./store
import ./transactions { InvalidLine, Seq }
import ./workers { WorkerCount }

// Keeps a replica of a database up to date from log files, on several workers at once.
type Command =
  | init(folder: cli.File, schema: cli.File)               // create an empty replica
  | apply(folder: cli.File, logs: LogFiles, ApplyOptions)  // apply what's new in some logs
  // show what apply would come to, and change nothing
  | check(folder: cli.File, logs: LogFiles, CheckOptions)
  | status(folder: cli.File)  // show what readers see, and any gaps
  | read(folder: cli.File, table: Text?)  // print the snapshot at the last point with no gaps
  | rewind(folder: cli.File)  // forget what finished past a gap, if it came from a bad log
  | seal(log: cli.File)  // print a log with a checksum on each line

type LogFiles = List<cli.File> where it.size > 0

data ApplyOptions {
  workers: WorkerCount = 4,  // how many transactions can run at once
  script: cli.File?,         // how long the workers take, and when to kill the run
  window: Window = 1000,     // how many transactions to look at past the first gap
  batch: BatchSize = 1000,   // how many transactions to save at a time
  trace: Bool,               // print when each transaction starts and finishes
  whole_chain: Bool,         // print the middle of a long dependency chain too
  until: Seq?,               // bring readers to exactly this transaction
}

data CheckOptions {
  until: Seq?,  // the transaction at which apply would stop
}

Command is cli.Cli
ApplyOptions is cli.Cli
CheckOptions is cli.Cli

// The command was understood, but what it was given is wrong.
data InvalidInput { message: Text }

const refused_code: u8 = 1
const trouble_code: u8 = 2
const killed_code: u8 = 3

// Only these three change a replica, and each claims to keep it sound.
claim never uses files except [files.read, io.sync, store.create, apply.apply, rewind]

// Once a replica is open, nothing is written by its path, which may lead to another by then.
claim never uses files except [
  files.read,
  io.sync,
  store.create,
  store.open,
  io.Folder.save_with,
  io.Folder.open_to_write,
  io.File.write_at,
  io.File.sync,
]

fn main() -> u8 {
  command = cli.read<Command>("catchup") catch e { return cli.report(e) }
  run(command) catch failure {
    return match failure {
      InvalidInput(invalid) => report_error(refused_code, invalid.message)
      store.Trouble(trouble) => report_error(trouble_code, report.store_trouble(trouble))
      frames.Damaged(damage) => {
        report_error(trouble_code, "the replica's file is damaged near byte {damage.offset}")
      }
      io.Error(error) => report_error(trouble_code, "{error}")
    }
  }
}

fn report_error(exit_code: u8, message: Str) -> u8 {
  io.report(exit_code, "catchup: {system.unquoted_line(message)}")
}

// Prints a run's problems, and returns its exit code.
fn report_ending(ending: Ending, findings: Findings, replica_schema: Schema) -> u8 {
  messages = report.problems(ending, findings, replica_schema)
  exit_code = if ending is :killed(_, _) { killed_code } else { refused_code }
  for message in messages { _ = report_error(exit_code, message) }
  if messages.is_empty() { 0 } else { exit_code }
}

fn run(command: Command) -> u8 {
  match command {
    :init(folder, schema_file) => init(folder.path(), schema_file.path())
    :apply(folder, logs, options) => return apply_logs(folder.path(), paths_of(logs), options)
    :check(folder, logs, options) => return check_logs(folder.path(), paths_of(logs), options)
    :status(folder) => io.write_stdout(report.status(store.load(folder.path()).replica))
    :read(folder, table) => print_snapshot(store.load(folder.path()), table)
    :rewind(folder) => rewind(folder.path())
    :seal(log) => print_sealed(log.path())
  }

  0
}

fn paths_of(logs: [cli.File]) -> List<Path> { logs.map(log => log.path()) }

fn init(folder: Path, schema_path: Path) {
  text = io.read(schema_path).into_text()
    else fail InvalidInput { message: "invalid schema: it isn't UTF-8 text" }
  parsed = schema.parse(text) catch schema.InvalidSchema(invalid) {
    fail InvalidInput { message: "invalid schema: {invalid.reason}" }
  }

  store.create(folder, parsed)
}

fn apply_logs(folder: Path, logs: [Path], options: ApplyOptions) -> u8 {
  claim before apply.apply(_, _, given, _) {
    given.workers == options.workers
      and given.window == options.window
      and given.batch == options.batch
      and given.until == options.until
  }

  settings = apply.Settings {
    workers: options.workers,
    window: options.window,
    batch: options.batch,
    script: if options.script is some(file) { read_script(file.path()) } else { Script() },
    until: options.until,
  }

  outcome = apply.apply(folder, logs, settings, event => {
    if options.trace { Console.print(report.event(event)) }
  })

  if outcome.ending is not :refused(_) {
    io.write_stdout(report.outcome(outcome, options.workers, options.whole_chain))
  }

  report_ending(outcome.ending, outcome.findings, outcome.contents.schema)
}

fn check_logs(folder: Path, logs: [Path], options: CheckOptions) -> u8 {
  foreseen = forecast.check(folder, logs, options.until)
  io.write_stdout(report.forecast(foreseen))
  report_ending(foreseen.ending, foreseen.findings, foreseen.contents.schema)
}

fn read_script(path: Path) -> Script {
  text = io.read(path).into_text() else fail InvalidInput { message: "the script isn't UTF-8 text" }
  script.parse(text) catch script.InvalidScript(invalid) {
    fail InvalidInput { message: "line {invalid.line_number} of the script: {invalid.reason}" }
  }
}

fn rewind(folder: Path) {
  claim before store.Writer.replace(_, saved) { store.keeps_sound(saved) }
  claim before store.Writer.replace(_, saved) {
    any store.open returned opened {
      saved.replica.position == opened.1.replica.position
        and identical(saved.replica.rows, opened.1.replica.rows)
    }
  }

  var (writer, contents) = store.open(folder)
  writer.rewind(edit contents)
  io.write_stdout(report.status(contents.replica))
}

fn print_snapshot(contents: store.Contents, only_table: Text?) {
  snapshot = contents.replica.rows
  var positions = List.filled_by(snapshot.size, position => position)
  if only_table is some(name) {
    table = contents.schema.find_table(name)
      else fail InvalidInput { message: "there is no table named {name}" }
    positions.retain(position => snapshot.key_at(position).table == table)
  }

  positions.sort_with((a, b) => snapshot.key_at(a).comes_before(snapshot.key_at(b)))
  io.with_stdout(add => {
    add("\{\"position\":{contents.replica.position}}\n")
    for position in positions {
      table = contents.schema.tables[snapshot.key_at(position).table]
      add(rows.to_json(table, snapshot.value_at(position)) + "\n")
    }
  })
}

fn print_sealed(path: Path) {
  var log = LogFile.open(path)
  io.with_stdout(add => {
    while log.next_line() { add(seals.seal(log.line())) }
  }) catch InvalidLine(invalid) {
    fail InvalidInput { message: report.bad_line(log.line_number, invalid.reason) }
  }
}
