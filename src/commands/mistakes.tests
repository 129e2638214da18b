// Command lines, schemas and scripts that are wrong.
import server/scenarios { read_file_bytes, run_command, write_file }
import ../main { failure, with_replica }
import ../shop
import ./helpers/demo { backlog }

test "each mistake has its message and its exit code" with scenarios {
  with_replica(() => {
    expect run_command("init db schema") == failure(2, "there is already a replica in that folder")
    expect run_command("status other") == failure(2, "there is no replica in that folder")
    expect run_command("init other missing") == failure(2, "\"missing\": no such file or folder")
    expect run_command("read db cats") == failure(1, "there is no table named cats")

    write_file("bad", `{"tables":[{"name":"t","columns":[],"key":["id"]}]}`)
    expect run_command("init other bad")
      == failure(1, "invalid schema: table t: there is no column named id")

    write_file("db/replica", "something else entirely")
    expect run_command("read db") == failure(2, "the replica's file is damaged near byte 0")
  })
}

test "a schema or a script that isn't UTF-8 is refused, unlike one that's missing" with scenarios {
  with_replica(() => {
    byte: [u8] = [0xe9]
    write_file("bad", concat([shop.schema_json, byte]))
    expect run_command("init other bad") == failure(1, "invalid schema: it isn't UTF-8 text")
    expect run_command("status other") == failure(2, "there is no replica in that folder")

    saved = read_file_bytes("db/replica")
    write_file("bad", concat(["# caf", byte]))
    expect run_command("apply db log --script bad") == failure(1, "the script isn't UTF-8 text")
    expect run_command("apply db log --script missing")
      == failure(2, "\"missing\": no such file or folder")
    expect read_file_bytes("db/replica") == saved

    expect run_command("init other db").exit_code == 2
    expect run_command("apply db log --script db").exit_code == 2
  })
}

test "options and scripts are checked, and any count from 1 up will do" with scenarios {
  with_replica(() => {
    option = each("workers", "window", "batch")
    expect run_command("apply db log --{option} 0").exit_code == 2
    write_file("bad", "worker 0 takes 1")
    expect run_command("apply db log --script bad")
      == failure(1, "line 1 of the script: workers and transactions are numbered from 1")
    expect run_command("apply db log --{option} {each(1, Int.max_value())}").stdout
      .contains("readers see 8")
  })
}

test "whatever bytes a schema, a script or a log holds, it's used or refused with 1" (
  position: u16,
  inserted: List<u8>,
) with scenarios {
  (command, good) = each(
    ("init other given", copy shop.schema_json),
    ("apply db log --script given", copy "worker 1 takes 2  # slow".bytes),
    ("apply db given", copy backlog),
  )

  index = Int(position) % (good.size + 1)
  given = concat([good[..index], inserted, good[index..]])
  with_replica(() => {
    write_file("given", given)
    result = run_command(command)
    expect result.exit_code == if result.stderr.is_empty() { 0 } else { 1 }
    if given.utf8() is none { expect result.exit_code == 1 }
  })
}
