// Runs that are each given another log, on a table that's its own parent twice over, and whose key
// and constraints have several columns. The model here shares no code with the engine or its specs.
import file_details
import io
import random
import system { FakeDisk }
import ./rows
import ./shop
import ./schema

with Fs, Disk, FileInfo, FileControl = FakeDisk.new()

const parts_json = `
  {"tables":[{"name":"parts","columns":["a","b","c","d","e"],"key":["a","b"],
  "unique":[["a","e"],["c","d","e"]],
  "references":[{"columns":["c","d"],"parent":"parts"},{"columns":["d","c"],"parent":"parts"}]}]}
  `

data Part { a: Int, b: Int, c: Int?, d: Int?, e: Int? }
data Change { before: Part?, after: Part? }
type Commit = List<Change>

fn Part.json(self) -> Text {
  cells = [@c, @d, @e].map(cell => if cell is some(number) { "{number}" } else { "null" })
  "\{\"a\":{@a},\"b\":{@b},\"c\":{cells[0]},\"d\":{cells[1]},\"e\":{cells[2]}}"
}

fn Change.json(self) -> Text {
  before = @before.map(part => part.json()) else "null"
  after = @after.map(part => part.json()) else "null"
  "\{\"table\":\"parts\",\"before\":{before},\"after\":{after}}"
}

fn has_key(parts: [Part], a: Int?, b: Int?) -> Bool {
  parts.any(part => part.a == a and part.b == b)
}

fn Part.is_valid(self, parts: [Part]) -> Bool {
  rivals = parts.filter(other => other != self and @e is not none and other.e == @e)
  if rivals.any(other => other.a == @a) { return false }
  if @c is none or @d is none { return true }
  has_key(parts, @c, @d)
    and has_key(parts, @d, @c)
    and rivals.all(other => other.c != @c or other.d != @d)
}

// Makes the changes one at a time. Returns none if they don't fit.
fn committed(take parts: List<Part>, commit: Commit) -> List<Part>? {
  for change in commit {
    if change.before is some(part) { parts.remove(try parts.find(part)) }
    if change.after is some(part) {
      if has_key(parts, part.a, part.b) { return none }
      parts.push(part)
    }
  }

  if parts.all(part => part.is_valid(parts)) { parts } else { none }
}

fn random_change(edit rng: random.Rng, parts: [Part]) -> Change {
  cells = List.filled_by(3, _ => if rng.chance(0.3) { none } else { some(rng.below(3)) })
  part = Part { a: rng.below(3), b: rng.below(3), c: cells[0], d: cells[1], e: cells[2] }
  if parts.is_empty() or rng.chance(0.4) { return Change { before: none, after: part } }
  before = parts[rng.below(parts.size)]
  match rng.below(3) {
    0 => Change { before, after: none }
    1 => Change { before, after: part }
    else => Change { before, after: Part { ..part, a: before.a, b: before.b } }
  }
}

// Most commits fit these parts, and a few are left to chance.
fn random_commit(edit rng: random.Rng, parts: [Part]) -> Commit {
  loop {
    var commit = Commit()
    for _ in 0..[1, 1, 1, 2, 3][rng.below(5)] {
      commit.push(random_change(edit rng, parts + commit.filter_map(change => change.after)))
    }

    if rng.chance(0.05) or committed(parts, commit) is not none { return commit }
  }
}

// What readers should see, and what should have finished past a gap.
type Model { position: Int = 0, parts: List<Part> = [], ahead: Map<Int, Commit> = Map() }

// Returns ten more commits, which fill the gaps anew, and the last that a serial replica would
// apply.
fn Model.next_log(self, edit rng: random.Rng) -> (Map<Int, Commit>, Int) {
  var log = Map<Int, Commit>(), parts = copy @parts, last_good = @position
  for seq in @position + 1..=@position + 10 {
    log[seq] = @ahead.get(seq) else random_commit(edit rng, parts)
    parts = committed(parts, log[seq]) else continue
    if last_good == seq - 1 { last_good = seq }
  }

  (log, last_good)
}

fn Model.finish(edit self, seq: Int, commit: Commit) {
  expect seq > @position and not @ahead.has(seq)
  @ahead[seq] = commit
  while @ahead.swap_remove(@position + 1) is some(next) {
    @parts = committed(@parts, next) else panic("readers were shown a commit that doesn't fit")
    @position += 1
  }
}

fn Model.expect_saved(self) {
  saved = store.load("db")
  expect saved.replica.position == @position
  expect saved.replica.ahead.map((seq, _) => Int(seq)).sorted() == @ahead.keys().sorted()
  expect saved.replica.rows.map((_, row) => rows.to_json(saved.schema.tables[0], row)).sorted()
    == @parts.map(part => "\{\"table\":\"parts\",\"row\":{part.json()}}").sorted()
}

fn Model.run(edit self, edit rng: random.Rng) {
  (log, last_good) = @next_log(edit rng)
  io.save(
    "log",
    log.map((seq, commit) => shop.line(seq, commit.map(change => change.json()))).join(""),
  )
  settings = Settings {
    workers: rng.between(1, 5),
    window: rng.between(1, 12),
    batch: rng.between(1, 4),
    script: script.parse("worker 1 takes 9 1\nkill at {rng.below(40)}"),
  }

  var finished = List<Int>()
  outcome = apply("db", ["log"], settings, event => {
    if event is :finished(job, _) { finished.push(job.seq) }
  })

  if outcome.ending is :refused(refusal) {
    expect refusal is :contradiction(_, :conflicts_with_ahead(_, ahead)) and @ahead.has(ahead)
    @expect_saved()
    var (writer, contents) = store.open("db")
    writer.rewind(edit contents)
    @ahead.clear()
    return
  }

  for seq in finished { @finish(seq, log[seq]) }
  fault = outcome.findings.logs[0].fault
  match outcome.ending {
    :ran_out if fault is none => expect @position == last_good and not log.has(last_good + 1)
    :misfit(rejection) => {
      expect @position == last_good and rejection.seq == last_good + 1
      @ahead.clear()
    }
    :ran_out => {
      expect @position == last_good
        and fault is some(found)
        and log.key_at(found.line_number - 1) == last_good + 1
      expect fault?.cause is some(:bad_line(reason)) and reason.ends_with("don't follow each other")
    }
    else => expect outcome.ending is :killed(_, _)
  }
}

test "whatever logs fill the gaps, readers see what a serial replica would accept" (seed: u32) {
  store.create("db", schema.parse(parts_json))
  var rng = random.new(seed), model = Model {}
  for _ in 0..6 {
    model.run(edit rng)
    Disk.restart(rng.below(10))  // The power fails.
    model.expect_saved()
  }
}

fn write_empty_log(length: Int) {
  io.save("log", shop.empties(List.filled_by(length, index => index + 1)))
}

test "readers move on a batch at a time" {
  store.create("db", schema.parse(parts_json))
  write_empty_log(7)
  var seen = List<Int>()
  _ = apply(
    "db",
    ["log"],
    Settings { workers: 1, window: 1, batch: 3, script: Script() },
    event => {
      if event is :finished(_, _) {
        seen.push(store.load("db").replica.position catch _ { panic("the replica can be read") })
      }
    },
  )

  expect seen == [0, 0, 3, 3, 3, 6, 6] and store.load("db").replica.position == 7
}

const one_at_a_time = Settings { workers: 1, window: 1, batch: 1, script: Script() }

// Creates a replica in which readers see this many empty transactions.
fn create_at(folder: Path, position: Int) {
  store.create(folder, shop.shop())
  write_empty_log(position)
  _ = apply(folder, ["log"], one_at_a_time, _ => {})
}

fn rename(from: Path, to: Path) {
  io.rename(from, to) catch e { panic("{e}") }
}

test "a run whose folder is moved doesn't overwrite the replica that takes its name" {
  create_at("db", 0)
  create_at("other", 20)
  write_empty_log(6)
  _ = apply("db", ["log"], one_at_a_time, event => {
    if event is :finished(_, 3) {
      rename("db", "moved")
      rename("other", "db")
    }
  })

  expect store.load("db").replica.position == 20 and store.load("moved").replica.position == 6
}

// A run of six transactions, and the one after which something else happens to its replica.
data Interrupted { batch: Step, after: Step, kill_at: Step? }
type Step = Int where 1 <= it <= 6

// Returns the position that the run reports.
fn Interrupted.run(self, meddle: fn() fails io.Error) -> Int {
  write_empty_log(6)
  kill = @kill_at.map(tick => "kill at {max(tick, @after)}") else ""
  settings = Settings { ..one_at_a_time, batch: @batch, script: script.parse(kill) }
  outcome = apply("db", ["log"], settings, event => {
    if event is :finished(job, _) and job.seq == @after {
      meddle() catch e { panic("{e}") }
    }
  })

  outcome.contents.replica.position
}

test "wherever its path comes to lead, a run saves to the replica that it locked, and no other" (
  interrupted: Interrupted,
  is_by_link: Bool,
) {
  create_at("own", 0)
  create_at("other", 20)
  others_file = io.read("other/replica")
  if is_by_link { file_details.make_symlink("own", "db") } else { io.rename("own", "db") }
  reported = interrupted.run(() => {
    io.rename("db", "moved")
    if is_by_link { file_details.make_symlink("other", "db") } else { io.rename("other", "db") }
  })

  expect io.read("db/replica") == others_file
  expect store.load("moved").replica.position == reported
}

// Writes over a file as `cp` does, so that it stays the same file.
fn overwrite(path: Path, contents: [u8]) {
  file = io.open_to_write(path)
  file.resize(0)
  file.write_at(0, contents)
}

test "a backup that's copied over the file during a run isn't damaged" {
  create_at("db", 0)
  create_at("backup", 20)
  interrupted = Interrupted { batch: 1, after: 1, kill_at: 2 }
  expect interrupted.run(
    () => overwrite("db/replica", io.read("backup/replica"))
  ) fails store.Trouble.changed
  expect io.read("db/replica") == io.read("backup/replica")
}

type Meddling = copy_over | rename_over | remove

test "once someone else has changed its file, a run saves nothing and doesn't claim to" (
  interrupted: Interrupted,
  meddling: Meddling,
) {
  create_at("db", 0)
  create_at("backup", 20)
  backup = io.read("backup/replica")
  reported = some(interrupted.run(() => match meddling {
    :copy_over => overwrite("db/replica", backup)
    :rename_over => io.rename("backup/replica", "db/replica")
    :remove => io.remove("db/replica")
  })) catch store.Trouble(:changed) {
    none
  }

  // A run can only end well if it had already saved all that it reports.
  if reported is some(position) {
    expect position == interrupted.after and position % interrupted.batch == 0
  }

  if meddling is :remove {
    expect io.list_names("db").is_empty()
  } else {
    expect io.list_names("db") == ["replica"] and io.read("db/replica") == backup
  }
}
