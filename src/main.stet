// The `catchup` command. README.md describes its subcommands, files and exit codes.
import cli
import io
import system
import ./frames
import ./report
import ./rows
import ./schema
import ./store

// Keeps a replica of a database up to date from log files, on several workers at once.
type Command =
  | init(folder: cli.File, schema: cli.File)  // create an empty replica
  | status(folder: cli.File)                  // show what readers see, and any gaps
  | read(folder: cli.File, table: Text?)      // print the snapshot at the last point with no gaps

Command is cli.Cli

// The command was understood, but what it was given is wrong.
data Refused { message: Text }

const refused_code: u8 = 1
const trouble_code: u8 = 2

fn main() -> u8 {
  command = cli.read<Command>("catchup") catch e { return cli.report(e) }
  run(command) catch failure {
    return match failure {
      Refused(refused) => report_error(refused_code, refused.message)
      store.Refusal(refusal) => report_error(trouble_code, report.store_refusal(refusal))
      frames.Damaged(damage) => {
        report_error(trouble_code, "the replica's file is damaged near byte {damage.offset}")
      }
      io.Error(error) => report_error(trouble_code, "{error}")
    }
  }
}

fn report_error(exit_code: u8, message: Str) -> u8 {
  io.report(exit_code, "catchup: {system.unquoted_line(message)}")
}

fn run(command: Command) -> u8 {
  match command {
    :init(folder, schema_file) => init(folder.path(), schema_file.path())
    :status(folder) => io.write_stdout(report.status(store.load(folder.path()).replica))
    :read(folder, table) => print_snapshot(store.load(folder.path()), table)
  }

  0
}

fn init(folder: Path, schema_path: Path) {
  parsed = schema.parse(io.read_text(schema_path)) catch schema.InvalidSchema(invalid) {
    fail Refused { message: "invalid schema: {invalid.reason}" }
  }

  store.create(folder, parsed)
}

fn print_snapshot(contents: store.Contents, only_table: Text?) {
  snapshot = contents.replica.rows
  var positions = List.filled_by(snapshot.size, position => position)
  if only_table is some(name) {
    table = contents.schema.find_table(name)
      else fail Refused { message: "there is no table named {name}" }
    positions.retain(position => snapshot.key_at(position).table == table)
  }

  positions.sort_with((a, b) => snapshot.key_at(a).comes_before(snapshot.key_at(b)))
  io.with_stdout(add => {
    add("\{\"position\":{contents.replica.position}}\n")
    for position in positions {
      table = contents.schema.tables[snapshot.key_at(position).table]
      add(rows.to_json(table, snapshot.value_at(position)) + "\n")
    }
  })
}
