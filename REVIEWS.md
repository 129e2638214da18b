# Reviews

## 2027-01-08, of 383b7fd

One bug of speed and two small ones. I found no panic, and no wrong rows or lost data outside the
gaps that README.md and NOTES.md already name.

### What I tried

All of it was on the built program.

- 70,000 drawn runs of `check`, `apply`, `read` and `status` against a model of my own, with
  `--until`, kills, rewinds, misfits, and logs that overlap, differ or are damaged. The schema had
  keys of two columns and a table that refers to itself. Every trace, row, gap, missing number and
  exit code agreed, and so did the chains' ticks.
- 4,549 one-byte changes to a sealed log, and a cut or a flipped bit at each byte of a finished
  replica. Each was noticed.
- 34 real kills with readers running, a second writer, and a backup restored during a run.
- Pipes, the program piped into itself, links, one replica inside another, byte-order marks, and odd
  numbers and text in logs and in `--until`.
- A transaction of 500,000 rows, a value of 300 MB, 1,600 columns, 3,000 tables, 200,000 gaps, a
  chain of 400,000 and a billion workers. None took over 6 seconds.

### Bugs, worst first

1. **A delivery of very many logs takes minutes where seconds would do.**
   - Input: the demo's schema, and two years of hourly logs, which is 17,520 files of 115
     transactions with no overlap (218 MB in all). Each transaction inserts one user. Run
     `apply db logs/*` on a new replica, with `ulimit -n` at 20,000.
   - Right: about the time of the same lines in one file, which is 7.6 seconds, since "the run is
     that of one log". No limit is given on the number of logs.
   - Seen: 212 seconds, to the right position and row count. A million transactions took 4 seconds
     in one log, 6 in 1,440 logs and 33 in 8,760.
2. **A log can't be read through a link that's inside the replica's folder.**
   - Input: `ln -s ../usb db/usb`, and then `apply db db/usb/mon.log`. `check` does the same with a
     link to the log itself.
   - Right: the log is applied, as it is through a link anywhere else. NOTES.md rules out a link
     only for the replica's own file.
   - Seen: exit code 2, `access is denied`, and advice to edit package.stet. Nothing is lost.
3. **`check` misprints a log's name that isn't UTF-8.**
   - Input: `check db $'caf\xe9.log'`, as from a disk whose names are in Latin-1.
   - Right: the name's own bytes, or a visible escape, so that the line names that file.
   - Seen: the byte E9 is printed as F4 8F BB A9, a private-use character. The rest is right.

### For the owner to decide

README.md or NOTES.md names each of these. I saw each happen, and each could hurt a user. Below,
good.log is the demo's log, sealed, and bad.jsonl is its first seven lines, plain, with `dusk` for
`desk` in transaction 6.

1. **The right log doesn't show up an earlier wrong one.** Apply bad.jsonl. Then `check` and `apply`
   of `good.log --until 8` both exit with 0, and readers still see `dusk`, since of all that they've
   seen only the last transaction is compared. Rule 12 promises the source's rows.
2. **`--until` can exit with 0 on what a killed run took from a bad log.** Apply bad.jsonl with
   `--workers 3 --script demo/kill.script`, and then good.log's first five lines with `--until 6`.
   Readers see `dusk`, with no warning.
3. **Another source's log is taken for this one's.** With readers at 4, a stranger's 1-3 are
   "already applied" and its 5 is applied, both with exit code 0. good.log is then refused, and no
   command takes readers back.
4. **A replica that's cut short after a kill goes back without a warning.** Apply good.log with the
   script `transaction 8 takes 99`, `kill at 50`. Readers see 7. Cut one byte off the file, and
   `status` says 0, with exit code 0. Getting them back takes the old logs.
5. **A sealed log that has lost its last lines passes.** The first five lines of good.log give exit
   code 0. `--until 8` does catch it, so README.md could recommend that.
6. **A fault that's really after N can give exit code 1.** Apply good.log's lines 1-5 and a second
   log of 7-8 with `--until 5`. If the line for 7 is damaged, or is plain with a byte that isn't
   UTF-8, readers get to 5 but the exit code is 1. So it is if the second log holds 1, 2, 7 and 8.
   The ticket says that a log that begins after N counts as empty, and that a fault after N doesn't
   change the exit code.
7. **`--until N` is refused if a killed run finished N+1,** which is NOTES.md's open question. After
   the kill in 2 above, `--until 5` works only after `rewind`. That forgets 4 as well, so its log
   has to be at hand.
8. **Logs that differ on an old number hold up all new work.** With readers at 7 from good.log,
   `apply db bad.jsonl good.log` doesn't apply 8. It does say why.
9. **A backup made with hard links changes with the replica.** One made by `cp -al` at transaction 2
   showed 8 after the next `apply --batch 1`. That matters more now that `--until` invites keeping a
   copy for each month.
