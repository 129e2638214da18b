# Reviews

## 2027-01-08, of 383b7fd

One bug of speed and two small ones. I found no panic, and no wrong rows or lost data outside the
gaps that README.md and NOTES.md already name.

### What I tried

All of it was on the built program.

- 70,000 drawn runs of `check`, `apply`, `read` and `status` against a model of my own, with
  `--until`, kills, rewinds, misfits, and logs that overlap, differ or are damaged. The schema had
  keys of two columns and a table that refers to itself. Every trace, row, gap, missing number and
  exit code agreed, and so did the chains' ticks.
- 4,549 one-byte changes to a sealed log, and a cut or a flipped bit at each byte of a finished
  replica. Each was noticed.
- 34 real kills with readers running, a second writer, and a backup restored during a run.
- Pipes, the program piped into itself, links, one replica inside another, byte-order marks, and odd
  numbers and text in logs and in `--until`.
- A transaction of 500,000 rows, a value of 300 MB, 1,600 columns, 3,000 tables, 200,000 gaps, a
  chain of 400,000 and a billion workers. None took over 6 seconds.

### Bugs, worst first

1. **A delivery of very many logs takes minutes where seconds would do.**
   - Input: the demo's schema, and two years of hourly logs, which is 17,520 files of 115
     transactions with no overlap (218 MB in all). Each transaction inserts one user. Run
     `apply db logs/*` on a new replica, with `ulimit -n` at 20,000.
   - Right: about the time of the same lines in one file, which is 7.6 seconds, since "the run is
     that of one log". No limit is given on the number of logs.
   - Seen: 212 seconds, to the right position and row count. A million transactions took 4 seconds
     in one log, 6 in 1,440 logs and 33 in 8,760.
2. **A log can't be read through a link that's inside the replica's folder.**
   - Input: `ln -s ../usb db/usb`, and then `apply db db/usb/mon.log`. `check` does the same with a
     link to the log itself.
   - Right: the log is applied, as it is through a link anywhere else. NOTES.md rules out a link
     only for the replica's own file.
   - Seen: exit code 2, `access is denied`, and advice to edit package.stet. Nothing is lost.
3. **`check` misprints a log's name that isn't UTF-8.**
   - Input: `check db $'caf\xe9.log'`, as from a disk whose names are in Latin-1.
   - Right: the name's own bytes, or a visible escape, so that the line names that file.
   - Seen: the byte E9 is printed as F4 8F BB A9, a private-use character. The rest is right.

### For the owner to decide

README.md or NOTES.md names each of these. I saw each happen, and each could hurt a user. Below,
good.log is the demo's log, sealed, and bad.jsonl is its first seven lines, plain, with `dusk` for
`desk` in transaction 6.

1. **The right log doesn't show up an earlier wrong one.** Apply bad.jsonl. Then `check` and `apply`
   of `good.log --until 8` both exit with 0, and readers still see `dusk`, since of all that they've
   seen only the last transaction is compared. Rule 12 promises the source's rows.
2. **`--until` can exit with 0 on what a killed run took from a bad log.** Apply bad.jsonl with
   `--workers 3 --script demo/kill.script`, and then good.log's first five lines with `--until 6`.
   Readers see `dusk`, with no warning.
3. **Another source's log is taken for this one's.** With readers at 4, a stranger's 1-3 are
   "already applied" and its 5 is applied, both with exit code 0. good.log is then refused, and no
   command takes readers back.
4. **A replica that's cut short after a kill goes back without a warning.** Apply good.log with the
   script `transaction 8 takes 99`, `kill at 50`. Readers see 7. Cut one byte off the file, and
   `status` says 0, with exit code 0. Getting them back takes the old logs.
5. **A sealed log that has lost its last lines passes.** The first five lines of good.log give exit
   code 0. `--until 8` does catch it, so README.md could recommend that.
6. **A fault that's really after N can give exit code 1.** Apply good.log's lines 1-5 and a second
   log of 7-8 with `--until 5`. If the line for 7 is damaged, or is plain with a byte that isn't
   UTF-8, readers get to 5 but the exit code is 1. So it is if the second log holds 1, 2, 7 and 8.
   The ticket says that a log that begins after N counts as empty, and that a fault after N doesn't
   change the exit code.
7. **`--until N` is refused if a killed run finished N+1,** which is NOTES.md's open question. After
   the kill in 2 above, `--until 5` works only after `rewind`. That forgets 4 as well, so its log
   has to be at hand.
8. **Logs that differ on an old number hold up all new work.** With readers at 7 from good.log,
   `apply db bad.jsonl good.log` doesn't apply 8. It does say why.
9. **A backup made with hard links changes with the replica.** One made by `cp -al` at transaction 2
   showed 8 after the next `apply --batch 1`. That matters more now that `--until` invites keeping a
   copy for each month.

## 2027-01-08, a second review, of 06f81de

The code is the same as above, so I looked where that review didn't. I found one bug that gives wrong
rows, one of speed and a small one.

### What I tried

All of it was on the built program. I didn't try power cuts.

- Failing disks: 3,560 runs in which `strace` made one file call fail, or killed the program there,
  for each such call of `init`, `apply`, `rewind`, `read`, `check` and `seal`. Readers always saw a
  prefix and never went back, no failed write or sync was ignored, and the next run caught up. The
  only panics were at startup, when I made `fcntl` on a standard stream fail as no real one does.
- 24,000 drawn runs of `check` and `apply` without `--until`, against the build of a46c9d0. Every
  answer was as before. 3,000 replicas that 3f12723 wrote, some of them killed, loaded and caught up.
- 3,000 drawn misfits, with tables that refer to each other and a key that's also a reference. Each
  message gave a true reason.
- Logs that are cut, added to, removed, renamed over or copied over during a run, and `seal a >> a`.
- Signals, output that's closed, full or slow, options before the folder, odd names for the folder,
  other files in it, and every Unicode character as a key.
- A line of 1.2 GB, a replica with 4.5 GB past a gap, 500,000 children of one parent, a script of a
  million lines, ten million updates of one row, and 20,000 tables.

### Bugs, worst first

1. **If a plain log is copied over during a run, readers can get a transaction that's in no log.**
   - Input: the demo's schema, and three good logs from one source: mon has 1-500000, tue has
     500001-600000, and wed has 600001-700000. Each line is
     `{"seq":N,"changes":[{"table":"users","after":{"id":N,"email":"N@example.org","name":"Ann N"}}]}`.
     Run `apply db mon tue & sleep 0.5; cp wed tue`, as when the next delivery reuses a file's name.
   - Right: readers see only transactions that the source committed, by rule 1. The run may stop, as
     it does with exit code 2 if a log is emptied under it.
   - Seen, each time: transaction 500036 inserts user 600036, and not 500036. The exit code is 1, but
     the only message is that `the log goes from transaction 500036 to 600037`. The real tue is
     refused from then on, even after `rewind`, so the replica has to be built again. With
     `--until 500036` there's the same wrong row, no message and exit code 0, against rule 12.
   - If the new file is a mended tue, with `Bob` for `Ann`, readers get 35 transactions of the old one
     and 99,965 of the new, with exit code 0.
   - `seal tue | (sleep 1; cp wed tue; cat)` also exits with 0. It puts a good seal on a line that's in
     neither log, with id 500742 and the email of 600742.
   - Logs that were already sealed stopped at the mixed line, and `mv` over a log did no harm.
2. **A schema of very many tables takes minutes where seconds would do.**
   - Input: 20,000 tables, as with one for each tenant, named `tenant_00000_events` and so on, each
     with the columns `id` and `v` and no constraint but its key. Apply two million transactions that
     each insert one row, into each table in turn.
   - Right: about the time of the same rows in one table, which is 4.8 seconds. No limit is given on
     the number of tables.
   - Seen: 218 seconds, to the right position. With 3,000 tables it took 17.
3. **`seal` refuses a good transaction of over 1 GiB.**
   - Input: a first transaction that loads 1,100,000 users with names of 1,000 letters, which is a line
     of 1.2 GB.
   - Right: it's sealed. NOTES.md says that `seal` takes any JSON, and `check` and `apply` both take
     this line.
   - Seen: exit code 1, and `it isn't JSON: is too large: the limit is 1073741823 bytes`. Nothing from
     that line on is printed.

### For the owner to decide

README.md or NOTES.md allows each of these, and the list above doesn't have them.

1. **One unreadable log stops a run, though another holds all of it.** I gave `apply` two copies of
   20,000 transactions, and made reads of the second fail partway, as at a bad sector. Each try left
   readers at 3,000, with exit code 2 and `"b": the system reported an error`. `check` printed no
   ranges. A run does go on past a log that's readable but damaged.
2. **Memory grows with the backlog, however small the replica.** Ten million updates of one row took
   2.1 GB in `apply`, and 1.1 GB in `check`, which reports no chain.
3. **A delivery can't have more logs than the system lets a process open.** With a hard limit of
   1,024, 1,440 logs are refused, so `check` can't be run on all of them at once. The message does
   say to raise the limit.
4. **Two pipes that one writer fills in turn hang the run.** With `cat mon > f1; cat tue > f2`,
   `apply db f1 f2` waits with no message, and any other `apply` is refused meanwhile.
