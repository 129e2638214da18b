# Catching Up in Parallel

`catchup` keeps a copy of a database up to date at a site that has no connection to it. The copy is
called the *replica*, and the database that it follows is the *source*. The source's transactions
arrive in log files that are carried in by hand, and the logs that arrive together are a *delivery*.

To get through a backlog, `catchup` works out which transactions depend on each other, and gives the
independent ones to several workers, which may finish out of order. Anyone who reads the replica
still sees the source's rows as they were after some transaction, with none left out before it. The
workers are simulated in one process, and their time is counted in *ticks*.

## Bringing a replica up to date

The job has four steps: seal the logs at the source, check the delivery, apply it and read the rows.
To follow along, run `stet build` at the top of a fresh checkout, which writes the program to
tmp/main. Then run the examples on this page in order.

**1. Seal each log at the source.** That puts a checksum on every line, so that damage on the way is
noticed. Here the demo's eight transactions are cut into two logs, which both hold the fifth.

```console
$ head -n 5 demo/backlog.jsonl > tmp/mon.jsonl
$ tail -n 4 demo/backlog.jsonl > tmp/tue.jsonl
$ tmp/main seal tmp/mon.jsonl > tmp/mon.log
$ tmp/main seal tmp/tue.jsonl > tmp/tue.log
```

**2. Check the delivery when it arrives.** That says what each log holds and what applying them would
come to, and it changes nothing. Before the first delivery, create the replica from a schema.

```console
$ tmp/main init tmp/db demo/schema.json
$ tmp/main check tmp/db tmp/mon.log tmp/tue.log --until 8
tmp/mon.log: 1-5, sealed
tmp/tue.log: 5-8, sealed
readers would see 8 transactions and 4 rows
```

Here 8 is the number of the source's last transaction. It's worth carrying that number with the logs,
because `--until` then catches a log that has lost its last lines, which its seals can't show.

**3. Apply it.** The report gives the longest chain of transactions that had to wait for each other,
since no number of workers could have run those faster.

```console
$ tmp/main apply tmp/db tmp/mon.log tmp/tue.log --until 8
applied 8 transactions on 4 workers: 9 ticks of work in 4 ticks
readers see 8 transactions and 4 rows
longest dependency chain: 4 transactions, 4 ticks
  1 took 1 tick
  3 took 1 tick, after 1 because of row users id=1
  5 took 1 tick, after 3 because of unique value users email="ann@example.org"
  7 took 1 tick, after 5 because of parent users id=3
that chain alone limited the run's speed
```

**4. Read the rows.** The first line gives the readers' *position*, which is the number of the last
transaction that they see.

```console
$ tmp/main read tmp/db
{"position":8}
{"table":"users","row":{"id":1,"email":"lee@example.org","name":"Ann"}}
{"table":"users","row":{"id":3,"email":"ann@example.org","name":"Anna"}}
{"table":"orders","row":{"id":11,"user":1,"item":"desk"}}
{"table":"orders","row":{"id":12,"user":3,"item":"rug"}}
```

Each command exits with 0 if all is well, and otherwise says what's wrong. The rest of this page
covers [the commands](#commands), what happens when something goes wrong, [the limits](#limits), and
[what's proved and what's only tested](#whats-proved-and-whats-only-tested).

## After a kill

A run that's killed can leave *gaps*: transactions that haven't finished, though later ones have.
Readers see nothing past the first gap. The next run fills the gaps, on any number of workers. To show
this, the demo's script makes transaction 3 slow, and kills the run before that has finished:

```console
$ tmp/main init tmp/killed demo/schema.json
$ tmp/main apply tmp/killed demo/backlog.jsonl --workers 3 --script demo/kill.script
applied 4 transactions on 3 workers: 5 ticks of work in 6 ticks
readers see 2 transactions and 2 rows
gaps: 3, 5
finished past a gap: 4, 6
longest dependency chain: 2 transactions, 3 ticks
  2 took 2 ticks
  4 took 1 tick, after 2 because of parent users id=2
still running at the kill: 3, 8
catchup: killed at tick 6, as the script says
$ tmp/main read tmp/killed
{"position":2}
{"table":"users","row":{"id":1,"email":"ann@example.org","name":"Ann"}}
{"table":"users","row":{"id":2,"email":"bo@example.org","name":"Bo"}}
$ tmp/main apply tmp/killed demo/backlog.jsonl --workers 2
applied 4 transactions on 2 workers: 5 ticks of work in 3 ticks
skipped 4 transactions already applied
readers see 8 transactions and 4 rows
longest dependency chain: 3 transactions, 3 ticks
  3 took 1 tick
  5 took 1 tick, after 3 because of unique value users email="ann@example.org"
  7 took 1 tick, after 5 because of parent users id=3
that chain alone limited the run's speed
```

A killed run's time is the tick of the kill, but its work and its chain count only what finished. So
it doesn't say what limited its speed, and lists what was still running instead.

## Commands

| Command | What it does |
|-|-|
| `init FOLDER SCHEMA` | Creates an empty replica. |
| `apply FOLDER LOG...` | Applies what's new in the logs, which may be in any order. After a kill, run it again. |
| `check FOLDER LOG...` | Says what each log holds, and what `apply` would come to. It changes nothing. |
| `seal LOG` | Prints the log with a checksum on each line. It needs no replica. |
| `status FOLDER` | Shows how far readers see, and any gaps. |
| `read FOLDER [TABLE]` | Prints the readers' position, and then the rows there in the order of their keys. |
| `rewind FOLDER` | Forgets what finished past a gap. It changes nothing that readers see. [After a bad log](#after-a-bad-log) says when it's needed. |

`check`, `status` and `read` can run during an `apply`, which has these options:

| Option | Default | Meaning |
|-|-|-|
| `--workers N` | 4 | How many transactions can run at once. |
| `--script FILE` | | How long the workers take, and when to kill the run. |
| `--window N` | 1000 | How many transactions past the readers' position may start. |
| `--batch N` | 1000 | How many finished transactions are saved at a time. |
| `--trace` | | Prints when each transaction starts and finishes. |
| `--whole-chain` | | Prints all of a long chain, and not just ten links at each end. |
| `--until N` | | [Brings readers to exactly transaction N](#stopping-at-a-chosen-transaction). `check` takes it too. |

The exit code is 0 for success, 1 if a log, a schema, a script or a table's name is refused or
readers can't be brought to `--until`, 2 for a wrong command line or trouble with a file or the
replica, and 3 for a scripted kill.

## A delivery of several logs

Logs may overlap, and may be pipes. Each counts up to its own first fault, which is a bad line, a wrong
number, a read that fails or [a change to the log](#a-log-that-changes). The run is that of one log
that holds each of their transactions once, in order. Here one log is damaged, and another makes up
for that, but no log holds transaction 6:

```console
$ sed s/lee@/lea@/ tmp/mon.log > tmp/damaged.log
$ sed -n 3,5p demo/backlog.jsonl > tmp/spare.jsonl
$ tail -n 2 tmp/tue.log > tmp/late.log
$ tmp/main init tmp/new demo/schema.json
$ tmp/main check tmp/new tmp/late.log tmp/damaged.log tmp/spare.jsonl
tmp/late.log: 7-8, sealed
tmp/damaged.log: 1-2, sealed, then a fault at line 3
tmp/spare.jsonl: 3-5, not sealed
missing: 6
readers would see 5 transactions and 4 rows
catchup: tmp/damaged.log: line 3 of the log: it's damaged, since its seal doesn't match
catchup: missing from the logs and the replica: 6
```

The range is what counts of a log, and it's `sealed` if all of those lines are. The last line, the
messages and the exit code are those that `apply` would come to. Each of these gives exit code 1:

| Problem | What the run does |
|-|-|
| A log has a fault. | It goes on where other logs hold what follows. |
| A number is in no log or the replica, and a log holds a higher one. | It ends before that number. |
| Two logs hold different transactions for a number. Seals and spacing don't matter. | It ends before that number. |
| A log contradicts the replica, or all begin past the first gap. | It's refused before anything changes. |

A log that can't be opened, or is a folder, also refuses the whole run, with exit code 2.

## A log that changes

`apply`, `check` and `seal` take from a log only what it held when they opened it. After each read,
they compare its size and its time of modification with those that it had then. If either differs,
even because it was only added to or touched, the log ends with a fault, as at a damaged line:

```text
catchup: tue: line 36 of the log: the log has changed since it was opened
```

The whole lines that were read before that count, and a part of a line never does. It's harmless to
remove a log, to rename it, or to rename another over it.

**These changes can't be noticed,** and may give a line that's made of two versions. If the log was
sealed at the source, its seals still guard against that.

- A write that leaves the size and the time as they were. That's so if the time is put back, as by
  `touch -r` or by `cp -p` of a log with the same size and time. It can be so within a tick of the
  disk's clock after the last write, which is two seconds on FAT, and for a write through `mmap`.
- One that the system doesn't report in time, as when another machine writes to a network disk.
- What's written before the log is opened, or by a single write that's under way by then.
- Any change to what a pipe or a device gives, as with `<(cat tue)`.

## Stopping at a chosen transaction

With `--until N`, each log counts as though it ended with transaction N, and one that begins after N
as though it were empty. Nothing after N starts, and no problem after it is reported. Exit code 0
means that readers are at exactly N. It isn't remembered, so a later run goes on from there.

```console
$ tmp/main check tmp/new tmp/late.log tmp/damaged.log tmp/spare.jsonl --until 2
tmp/late.log: none
tmp/damaged.log: 1-2, sealed
tmp/spare.jsonl: none
readers would see 2 transactions and 2 rows
```

Problems up to N are answered as usual, and these also give exit code 1:

| Problem | What the run does |
|-|-|
| A number up to N is in no log or the replica, even if no log holds a higher one. | It ends before that number. With one log, it says `missing` only if there's no other message. |
| Readers are already past N. | It's refused before anything changes. |
| A killed run has finished N+1 past a gap, so readers who got to N would see that too. | If it would get to N, it's refused before anything changes. Run `rewind`, and then apply logs that hold all from the readers' position to N. |

## Seals

A sealed line is eight lowercase hex digits, a space, and the transaction's JSON. The digits are
gzip's CRC-32 of all bytes after the space, without the line's LF or CRLF. A log may mix sealed and
plain lines. A seal that doesn't match makes a bad line, even among those already applied.

When you run `seal`, look at its exit code. It stops with 1 at a line that's damaged, isn't JSON or
can't be read, or if the log changes.

**A seal can't show that whole lines are gone from a log's end.** What's left is a good, shorter log,
which is applied with exit code 0. To catch that, give `--until` the source's last number: the lost
transactions are then reported as missing.

```console
$ head -n 2 tmp/tue.log > tmp/cut.log
$ tmp/main check tmp/new tmp/mon.log tmp/cut.log --until 8
tmp/mon.log: 1-5, sealed
tmp/cut.log: 5-6, sealed
missing: 7-8
readers would see 6 transactions and 5 rows
catchup: missing from the logs and the replica: 7-8
```

Nor does a seal guard against someone who changes a line and seals it anew.

## After a bad log

A transaction is a *misfit*, and can't be applied, if a row that it changes isn't as it says it was,
or if it would leave a duplicate unique value or a child without its parent. Readers then get
everything before it, and a mended log goes on from there.

Before the run reports a misfit, it forgets all that has finished past a gap, whichever run finished
it, since that may be wrong too. The report then has a line such as `forgot 2 transactions that
finished past a gap`. Its first line and its chain still describe all the work that the run did.

No other ending forgets anything: not a kill, a log's fault, a missing number, logs that differ, or a
run that's refused before it changes anything. So a run that's killed, or whose disk fails, before it
reports a misfit still keeps what it saved. That's when `rewind` is still needed: if `status` shows
transactions past a gap, and they came from a log that you don't trust, run it before you apply
another. Otherwise a log that contradicts them is refused, and one that only fills the gap shows them
to readers.

## Files

Schemas, logs and scripts are text in UTF-8, and are refused if they aren't.

A **schema** lists the tables, with their columns, key, unique constraints and references to a
parent's key, as in [demo/schema.json](demo/schema.json).

A **log** has a line of JSON for each transaction, numbered from 1 in the source's commit order, as
in [demo/backlog.jsonl](demo/backlog.jsonl). An insert gives the whole row `after`, a delete the
whole row `before`, and an update both. A value is a string, a 64-bit integer, a boolean or null.

A **script** sets how many ticks the work takes. Without one, each row takes one tick.

```text
worker 2 takes 5 1      # ticks per row in its first transaction, its second, and around again
transaction 7 takes 40  # ticks in all, on any worker
kill at 100             # stop at this tick, with whatever gaps there are
```

The **replica** is one checksummed file: a snapshot, and then a journal of what has finished since.
Each command loads it into memory.

## Limits

- **Memory grows with the backlog, however small the replica.** `apply` and `check` read the logs a
  window at a time, but they remember something of every transaction. Ten million updates of one row
  took 2.1 GB in `apply`, and 1.1 GB in `check`.
- **A delivery can't have more logs than the system lets a process open,** since they're all open at
  once. Such a run is refused, with a message that says to raise the limit.
- **A log can't be read through a link inside the replica's folder that leads out of it.** The command
  exits with 2 and says `access is denied`. Give the log's own path instead.
- **A log's name that isn't UTF-8 is misprinted.** The log itself is read as usual.

To give an idea of speed, a log of a million transactions (140 MB, leaving half a million rows) took
about 4 seconds and 410 MB. Sealed and cut into 500 logs, it took 5 seconds and 460 MB. Two million
took less than one and a half times as long in 17,520 logs, or over 20,000 tables, as in one.

## What's proved, and what's only tested

Stet's compiler proves claims about the code. What's *proved* below holds for any schema, logs, script
and options, and with any gaps left over from earlier runs. What's *only tested* has held on the
inputs that the tests try, many of which are drawn at random.

### What's proved

**Readers see a prefix.**
- They see exactly the rows that the run found in the replica, plus every transaction from there up to
  the first gap, each once and in the source's order. Each transaction is as a log gave it, or as an
  earlier run finished it. A rewind doesn't change those rows.
- Applying a transaction is the same as making its changes one by one, in order. Once a line's JSON is
  read, the line is bad only if a change is malformed, or if its changes to one row contradict each
  other.

**A transaction waits for what it needs, and for nothing else.**
- Two transactions depend on each other in just three cases: they write the same row, both take or
  free the same unique value, or one creates or deletes a parent that the other gives a child or takes
  one from. So children of one parent don't wait for each other, or for an update of its other columns.
- If two independent transactions can each be applied to some valid rows, then either order is
  accepted, and leaves the same rows.
- A transaction starts only when every earlier one has finished or is independent of it. A gap is never
  filled with something that a finished transaction depends on.
- No tick passes while a worker is idle and a transaction in the window could start. That leaves out
  transactions that come after `--until`, a misfit, a missing number or one on which logs differ.

**A bad log can't break the constraints.**
- A new replica has no duplicate unique value and no child without its parent. `apply` and `rewind`
  keep it so, whatever the logs hold.
- If a run on such a replica reports a misfit, that transaction really doesn't fit the rows before it.
  The run leaves exactly the transactions before it, and its count of those that it forgot is right.
- Any other run that prints its report saves all that has finished.

**A run's report is true.**
- The chain has only transactions that this run finished, each with the ticks that it took. Each
  depends on the one before, for the reason given, and no chain of the run's transactions took longer.
- After a scripted kill, the transactions that are listed as running are just those that the run
  started and didn't finish. The others that it started are counted as applied, and the run's time is
  the tick that the script gives for the kill.

**A damaged or changed log is noticed.**
- A line with a seal is used only if the seal matches, and no seal matches once one byte of its line
  has changed.
- If a log is a regular file, no bytes of it are used, and its end isn't believed, until its size and
  time have been found unchanged since those bytes were read.
- The transactions that are read from a log have numbers that go up by one. Reading stops only at the
  log's end, at a line that's bad or couldn't be read, at a wrong number, or on account of `--until`.

**Several logs act as one.**
- A run applies only transactions that were read from its logs, and passes over no number that the
  replica lacks.
- All versions of a number that were read are compared first, and nothing starts at or after a number
  on which they differ.
- Once the logs are open, one that changes or can't be read never makes the run fail. Unless the run is
  refused, or meets a kill, a misfit, a difference or a missing number, readers get as far as the last
  transaction that was read from any log.

**`--until N` goes no further than N.**
- No transaction after N starts. Once a log has given N, no more of its lines are read, and it has no
  fault.
- Unless the run is refused, or meets a kill, a misfit, a difference or a missing number, it brings
  readers as far as N, and saves that. That they haven't passed N is checked each time that a
  transaction finishes: the program would crash before it saved a position past N.
- A run is refused if readers are already past N. Otherwise it's refused on account of N only if N+1
  has finished past a gap.

**`check` writes to no file.** Unless the logs are refused, its trial run ends as an unkilled `apply`
does: just before a real misfit, at a difference or a missing number, or with all that was read.

**What's saved is what's loaded.**
- A snapshot's bytes hold the schema's text, the readers' position, their rows and what finished past
  a gap. A batch is written once, at the file's end, and then synced, and the bytes then hold all that
  has finished. A run prints its report only after saving the replica that it describes.
- If a file holds those bytes and it loads, it gives those four things back as they were saved. That's
  also so if a kill has cut the next batch short.
- Once a run has opened a replica, it writes only to the folder that it opened, even if another takes
  that name.

### What the proofs take for granted

They take each log at its word, even a bad one whose run was killed before it could be refused. So
readers see the *source's* rows only if all that this run and every earlier one applied was what the
source sent. Exit code 0 doesn't show that.

They don't rule out a crash, or a run that never ends. They assume that Stet's own JSON, byte format
and file calls are right. Nothing checks the constraints again when a replica is loaded. That no
transaction finishes twice is also checked while the program runs, each time that one finishes.

### What's only tested

- **Surviving failures.** The bytes reach the right file and stay there, so readers still see a prefix,
  and each transaction takes effect once, after a kill, a power cut or a failing disk. A power cut takes
  back nothing that a reader has seen, and brings back nothing that a run has forgotten.
- **Saving and loading.** A run saves after each batch, and stops if something else has changed its
  file. A good file loads, and a damaged one is refused. The tables, and the last transaction that
  readers saw, come back the same.
- **Reading logs.** Every log on the command line is read, only blank lines are passed over, and a part
  of a line never counts. A write to a log, or a read that fails, is answered as a damaged line is.
- **Seals.** What `seal` prints reads back, and `seal` notices a log that changes. Damage is also caught
  if it leaves no seal at all, or adds or removes a line's ending.
- **Refusals.** Logs that line up with the replica aren't refused, and those that contradict it are.
  Of the runs in which N+1 has finished, `--until N` refuses just those that would get to N. A refusal
  comes before anything changes.
- **The forecast.** `check` obeys `--until`, and prints the same position, row count, messages and exit
  code as `apply`.
- **All that's printed.** Every problem gets its message and its exit code. A misfit's reason,
  `missing:`, `skipped`, the wording of the chain and the rows that `read` prints are right.
- **Schemas, scripts and JSON.** They're read correctly. A job takes the ticks that the script gives it,
  on the right worker, and a run goes no further than its script's kill.
- **Size.** Thousands of logs or tables take at most twice as long as one, and a line of over 1 GiB is
  sealed.

The tests simulate kills, power cuts, failing disks and commands that run at the same time. They also
compare whole runs, across restarts, with three slow and simple models, written apart from the
program and its proofs. Others run the built program: they kill it in a backlog of 200,000 transactions,
change its logs as it reads them, send it logs through pipes, and compare its seals with zlib's.

## The code

`stet prove --thorough` checks the proofs, and `stet test --thorough --scripts` runs all of the tests.
[NOTES.md](NOTES.md) has the rules that must always hold, and the finer points of behavior.

A transaction goes through the modules in src/ in this order: `log_files` reads its line, `seals`
checks that, `transactions` parses it, `logs` checks its number, and `delivery` merges it with the
other logs in the order that `turns` keeps. `refusals` makes the checks that come before anything
starts, and from then on `feeding` keeps the engine supplied. In the engine, `intake` compares the
transaction with what has been applied, `footprints` works out what it touches, `scheduler` lets it
start, `constraints` checks it and `workers` times it. Then `replica` holds it back from readers until
there's no gap before it, `chains` notes what it followed, and `store` saves it, as `records` in
checksummed `frames`.

`engine` joins the parts in memory, and `apply` joins those to the files. `forecast` does the same for
`check`, without saving. Both come to one of the `endings`, which `report` puts into words.

To find the claims about a whole run, start at `apply` in src/apply.stet. Those about readers and
dependencies are on `Engine`, and the rest are in the module that does each job. Three modules are only
for proofs: `timelines` replays a replica in the source's order, `tallies` counts its rows' unique
values and children, and `integrity` says when its constraints hold. The longer lemmas are in
src/proofs/.

A module's tests are beside it. Those of whole commands are in src/commands/, and the scripts in test/
try the built program, including the examples on this page.
