// The demo's files, and logs that are made from them.
import server/scenarios { run_command, write_file }
import ../../main { missing_up_to }
import ../../shop { sealed }

pub const backlog: [u8] = embed "../../../demo/backlog.jsonl"

pub const kill_script: [u8] = embed "../../../demo/kill.script"

// The demo's transactions from `first` to `last`, as plain lines.
pub fn part(first: Int, last: Int) -> Text {
  backlog.utf8_lossy().lines()[first - 1..last].join("\n") + "\n"
}

// Transaction 5 inserts user 2 again. On several workers, 6, which is wrong but fits, finishes
// before that's found.
pub fn bad_backlog() -> Text {
  backlog.utf8_lossy().replace(`3,"email":"ann`, `2,"email":"x`).replace("desk", "dusk")
}

// The third line of mon.log is damaged, and dusk.jsonl has another transaction 6.
pub fn write_week() {
  write_file("mon.log", sealed(part(1, 4)).replace("lee@", "lea@"))
  write_file("tue.jsonl", part(3, 5))
  write_file("wed.log", sealed(part(5, 6).replace(":", ": ")).replace("\n", "\r\n"))
  write_file("thu.log", sealed(part(7, 8)))
  write_file("empty.jsonl", "")
  write_file("dusk.jsonl", part(6, 6).replace("desk", "dusk"))
  write_file("eight.jsonl", part(8, 8))
  write_file("slow.script", "transaction 6 takes 10\ntransaction 8 takes 10\nkill at 5\n")
}

// Leaves readers at 2, and 4 and 6 past a gap.
pub fn kill_demo_run(log: Str = "log") {
  expect run_command("apply db {log} --workers 3 --script kill").exit_code == 3
  expect missing_up_to(8) == [3, 5, 7, 8]
}
