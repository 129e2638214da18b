// Every command on a schema whose keys and references have several columns, and in which a table
// refers to itself.
import server/scenarios { CommandResult, run_command, write_file }
import ../main { expect_success, failure, with_replica }
import ../shop { Image, empties, insert, line, update }

const schema_json = `
  {"tables":[
  {"name":"users","columns":["id","email","boss","n"],"key":["id"],"unique":[["email"]],
   "references":[{"columns":["boss"],"parent":"users"}]},
  {"name":"orders","columns":["shop","no","user","code"],"key":["shop","no"],
   "unique":[["shop","code"]],"references":[{"columns":["user"],"parent":"users"}]},
  {"name":"lines","columns":["id","shop","no","by"],"key":["id"],
   "references":[{"columns":["shop","no"],"parent":"orders"},{"columns":["by"],"parent":"users"}]}]}
  `

fn row(table: Str, json: Str) -> Image { Image { table, json } }

fn source() -> List<Text> {
  boss = row("users", `{"id":1,"email":"a","boss":null,"n":0}`)
  clerk = row("users", `{"id":2,"email":"b","boss":1,"n":0}`)
  order = row("orders", `{"shop":"x","no":1,"user":2,"code":5}`)
  item = row("lines", `{"id":1,"shop":"x","no":1,"by":1}`)
  [
    line(1, [insert(boss), insert(clerk)]),
    line(2, [insert(order)]),
    // Two users swap their emails.
    line(3, [
      update(boss, row("users", `{"id":1,"email":"b","boss":null,"n":0}`)),
      update(clerk, row("users", `{"id":2,"email":"a","boss":1,"n":0}`)),
    ]),
    line(4, [insert(item)]),
    // A child comes before its parent.
    line(5, [
      insert(row("lines", `{"id":2,"shop":"y","no":1,"by":null}`)),
      insert(row("orders", `{"shop":"y","no":1,"user":null,"code":null}`)),
    ]),
    // A parent's key changes, and its child follows.
    line(6, [
      update(order, row("orders", `{"shop":"x","no":2,"user":2,"code":5}`)),
      update(item, row("lines", `{"id":1,"shop":"x","no":2,"by":1}`)),
    ]),
    // Neither of these keys is the number 1.
    line(7, [
      insert(row("users", `{"id":"1","email":null,"boss":null,"n":0}`)),
      insert(row("users", `{"id":true,"email":null,"boss":null,"n":0}`)),
    ]),
    line(8, []),
  ]
}

fn write_inputs() {
  lines = source()
  seals = ["3b2260ce ", "21b41e82 ", "665759b8 ", "7db6fd80 ", "9f502368 "]
  write_file("schema.json", schema_json)
  write_file("all.jsonl", lines.join(""))
  write_file("skips.jsonl", lines[..3].join("") + lines[4])
  write_file("rest.log", List.filled_by(5, index => seals[index] + lines[3 + index]).join(""))
  write_file("four.jsonl", empties([4]))
  write_file("slow.script", "transaction 2 takes 10\nkill at 6\n")
}

test "linked tables catch up through a kill, two refusals, a rewind and a fault" with scenarios {
  with_replica(() => {
    write_inputs()
    expect run_command("init linked schema.json") == CommandResult {}
    expect run_command("apply linked all.jsonl --workers 3 --window 4 --script slow.script --trace")
      == CommandResult {
        ..failure(3, "killed at tick 6, as the script says"),
        stdout: """
          tick 0: worker 1 starts 1
          tick 2: worker 1 finishes 1, no gaps up to 1
          tick 2: worker 1 starts 2
          tick 2: worker 2 starts 3
          tick 2: worker 3 starts 5
          tick 4: worker 2 finishes 3, no gaps up to 1
          tick 4: worker 3 finishes 5, no gaps up to 1
          applied 3 transactions on 3 workers: 6 ticks of work in 6 ticks
          readers see 1 transaction and 2 rows
          gaps: 2, 4
          finished past a gap: 3, 5
          longest dependency chain: 2 transactions, 4 ticks
            1 took 2 ticks
            3 took 2 ticks, after 1 because of row users id=1
          still running at the kill: 2

          """,
      }

    reason = "since 5 has finished past a gap. Run `catchup rewind` first"
    expect run_command("apply linked all.jsonl --until 4 --window 1 --batch 1 --trace")
      == failure(1, "readers can't stop at transaction 4, {reason}")

    checked = run_command("check linked rest.log four.jsonl")
    expect checked.exit_code == 1 and checked.stderr.ends_with("the replica needs 2 next\n")
    expect checked.stdout.lines() == [
      "rest.log: 4-8, sealed",
      "four.jsonl: 4, not sealed",
      "missing: 2",
      "readers would see 1 transaction and 2 rows",
    ]

    seen = "readers see 1 transaction and 2 rows"
    expect_success("status linked", [seen, "gaps: 2, 4", "finished past a gap: 3, 5"])
    expect_success("rewind linked", [seen])

    expect run_command("apply linked rest.log skips.jsonl --workers 2") == CommandResult {
      ..failure(1, "skips.jsonl: the log goes from transaction 3 to 5"),
      stdout: """
        applied 7 transactions on 2 workers: 12 ticks of work in 6 ticks
        skipped 1 transaction already applied
        readers see 8 transactions and 8 rows
        longest dependency chain: 3 transactions, 5 ticks
          2 took 1 tick
          4 took 1 tick, after 2 because of parent orders shop="x" no=1
          6 took 3 ticks, after 4 because of parent orders shop="x" no=1
        waiting for a worker or for the window added 1 tick

        """,
    }

    expect_success("read linked", [
      `{"position":8}`,
      `{"table":"users","row":{"id":true,"email":null,"boss":null,"n":0}}`,
      `{"table":"users","row":{"id":1,"email":"b","boss":null,"n":0}}`,
      `{"table":"users","row":{"id":2,"email":"a","boss":1,"n":0}}`,
      `{"table":"users","row":{"id":"1","email":null,"boss":null,"n":0}}`,
      `{"table":"orders","row":{"shop":"x","no":2,"user":2,"code":5}}`,
      `{"table":"orders","row":{"shop":"y","no":1,"user":null,"code":null}}`,
      `{"table":"lines","row":{"id":1,"shop":"x","no":2,"by":1}}`,
      `{"table":"lines","row":{"id":2,"shop":"y","no":1,"by":null}}`,
    ])
  })
}
