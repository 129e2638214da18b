# Notes

## Rules that must always hold
1. Readers always see an exact prefix of the source's commit order: every transaction up to the
   last point with no gaps, and nothing of any later one. Each transaction takes effect exactly once.
   That's so however the logs are split, ordered or repeated, wherever a run is killed, and even if
   the worker count changes after a restart.
2. A transaction never starts until every earlier one has finished that changes the same row, frees
   a unique value that it needs, or creates a parent that it needs. Transactions that don't depend on
   each other don't wait for each other.
3. The chain that's reported is a real chain of dependencies, and no other took longer.
4. A log that doesn't fit the replica is refused, and never leaves it with a duplicate unique value
   or a child without its parent. Once a run has reported that a transaction can't be applied, the
   replica holds exactly the transactions before that one, whatever the workers, window, batch, script
   or `--until`, and even if the power then fails.
5. A killed run's report accounts for each transaction that it started, as applied or as still
   running, and never both.
6. `check` truly foretells the readers' position, their row count and the exit code after an
   unkilled `apply` of the same logs to the same replica, with the same `--until`.
7. A sealed line with a damaged byte never takes effect. No transaction is applied or sealed that's
   pieced together from two versions of a log, except by a change that README.md says can't be noticed.
8. That a log changes or can't be read, once it's open, never keeps readers from what the other
   logs hold.
9. `apply --until N` never starts a transaction after N, and when it exits with 0, readers see the
   source's rows as they were after N. So a run that would carry readers past N, because N+1 has
   finished past a gap, is refused before anything changes, whatever its script. One that would end
   before N, at a missing number, a difference or a misfit, goes ahead.

## Other rules

### Rows
- Values are compared exactly. So a decimal has to be sent as a string, and two emails that differ
  only in case are different unique values.
- Constraints are checked at the end of each transaction, so one transaction can swap two unique
  values, or insert a child before its parent.
- A key has no nulls, and an update may change it. A row with a null in a unique constraint or a
  reference holds no value there, and needs no parent. Deletes don't cascade, so a log has to list the
  children's too.

### Logs
- Blank lines are ignored. A run whose logs hold no transaction isn't refused for where they begin.
- A log contradicts the replica if it differs from the last transaction that readers see, or
  contradicts one that finished past a gap, even beyond where the run would have ended. Earlier ones
  are skipped by their number alone.
- Only that overlap shows that a log is from this replica's source. Another source's log is applied if
  it starts just after the readers' position and fits, and is skipped with exit code 0 if it ends
  before that position.
- Logs that differ on a number that's already applied end the run there too, so it applies nothing.
- A run opens all of its logs at once, and needs a line from each before it starts. So each pipe needs
  its own writer. A pipe that's given twice is read once.
- A read that fails isn't tried again, and nothing after it in that log counts, even in a pipe. Its
  fault, like that of a change, is at the first line that wasn't taken. That can be up to a read's
  length before a bad sector, or one past the last line if the fault is found at the log's end.
- A log that has ended, at its last line or at `--until`, isn't looked at again, so a later write to
  it is no fault.
- A line may have any length. But of a bad one of 1 GiB or more, `seal` says only that it isn't JSON,
  and `apply` and `check` may say that it's too large in place of what's wrong with it.

### Seals
- A plain line has no checksum, so damage is noticed only if it leaves a line that can't be read or
  that doesn't fit the data.
- A line whose seal is no longer eight lowercase hex digits and a space is refused as bad JSON, and
  isn't called damaged.
- `seal` takes any JSON, since it has no schema. It drops stray CRs from the end of a plain line. If
  a seal already covers one, it ends that line with CRLF, so that the seal still matches.

### `--until N`
- A fault is after N only if its log has reached N or begins after it. So a log that jumps from below
  N to above it has a fault. So does one whose first line can't be read, is damaged or isn't JSON with
  a number, since nothing shows where it begins.
- No log is read past N, so a run doesn't wait for the rest of a pipe, and its writer may find it
  closed. Nor is anything after N compared with the replica.
- N has to fit in a signed 64-bit integer, like a transaction's number.

### Reports and messages
- Unless it's killed, a run of several logs reads them all to their ends or faults before its last
  save, so its messages don't depend on its options. They give each log's fault, the first number on
  which each differs from the first log to hold it, all that's missing, and last any refusal, misfit
  or kill.
- A run of one log gives one message. A refusal, a misfit or a kill is given instead of a fault in
  the log. `check` still prints its `missing:` line.
- `check` prints its lines for a run that would be refused too, but not if the exit code is 2. It
  can't foresee that the replica will be busy, or that it can't be written.
- `skipped` counts only the numbers before the run's end.
- Of two chains that took equally long, a run reports the one that ended first.

### Workers
- The workers are interleaved in one process, on a clock of ticks, so the same script always gives
  the same run.
- The earliest transaction that's free to start goes to the idle worker with the lowest number.
  Those that end on the same tick finish in the source's order.

### The replica's file
- Readers move on a batch at a time. A real kill loses the batch that wasn't saved, which the next
  run does again. A scripted kill first saves all that has finished, even on the kill's own tick.
- What `read` or `status` has shown survives a power cut, unless the disk failed to save it. Then
  readers may go back to an earlier prefix, and the next run applies the rest again.
- One command at a time can change a replica. Another is refused at once, and doesn't wait.
- If anything else changes, replaces or removes the replica's file during a run, the run stops at
  its next save and leaves it alone. It goes by the file's identity, size and time, so it can miss a
  change that's made in the instant of a save.
- A run stays with the replica that it began on, even if its folder is moved or a link to it is
  changed. The folder may be reached through a link, but the file in it can't be changed through one.
- A damaged replica is refused. But after a kill, damage to the last batch, or a cut anywhere in the
  journal, looks like a torn write. Readers go back to before it, with no warning, and the next run
  applies those batches again.
- A file that's edited, with its checksums made anew, is believed.
- The file is added to in place, so a backup has to be a copy, and not a hard link.
