// The words that the command prints for people.
import ./apply { Event, Outcome, Totals }
import ./chains { Link }
import ./delivery { Findings }
import ./endings { Ending }
import ./forecast { Forecast }
import ./intake { Mismatch }
import ./logs
import ./refusals { Refusal }
import ./replica { Replica }
import ./schema { Schema }
import ./spans { Span }
import ./store

// How many transactions are shown at each end of a chain that's too long to read.
const chain_end_size = 10

const rewind_hint = "If this log is the right one, run `catchup rewind` first"

pub table store_trouble(trouble: store.Trouble) -> Str {
  :no_replica     => "there is no replica in that folder"
  :already_exists => "there is already a replica in that folder"
  :busy           => "another run is changing the replica"
  :changed        => "something else changed the replica's file, so this run has left it alone"
}

fn mismatch(found: Mismatch) -> Text {
  match found {
    :differs_from_seen(seq) => "transaction {seq} in the log isn't the one that readers have seen"
    :differs_from_ahead(seq) =>
      "transaction {seq} in the log isn't the one that finished past a gap. {rewind_hint}"
    :conflicts_with_ahead(seq, ahead) => "transaction {seq} in the log conflicts with {ahead}, which finished past a gap. {rewind_hint}"
  }
}

fn refusal(cause: Refusal, findings: Findings) -> Text {
  match cause {
    :starts_late(log, first, needed) => about_log(
      findings,
      log,
      "the log starts at transaction {first}, but the replica needs {needed} next",
    )
    :contradiction(log, found) => about_log(findings, log, mismatch(found))
    :already_past(until, position) => "readers are already at transaction {position}, past {until}"
    :would_pass(until) => "readers can't stop at transaction {until}, since {until + 1} has finished past a gap. Run `catchup rewind` first"
  }
}

fn describe_ending(ending: Ending, findings: Findings, schema: Schema) -> Text? {
  match ending {
    :refused(cause) => refusal(cause, findings)
    :killed(tick, _) => "killed at tick {tick}, as the script says"
    :misfit(rejection) =>
      "transaction {rejection.seq} can't be applied: {rejection.misfit.describe(schema)}"
    :ran_out => none
  }
}

// Returns a message for each of a run's problems. If there's only one log, a refusal, a kill or a
// misfit is all that's said, or else its fault is.
pub fn problems(ending: Ending, findings: Findings, schema: Schema) -> List<Text> {
  last_message = describe_ending(ending, findings, schema)
  if findings.logs is [only] and (last_message else fault(only)) is some(message) {
    return [message]
  }

  var messages = List<Text>()
  for index, log in findings.logs {
    if fault(log) is some(message) { messages.push(about_log(findings, index, message)) }
  }

  for difference in findings.differences {
    names = "{findings.logs[difference.first_log].name} and {findings.logs[difference.log].name}"
    messages.push("{names} differ on transaction {difference.seq}")
  }

  if not findings.missing.is_empty() {
    messages.push("missing from the logs and the replica: {spans.describe(findings.missing)}")
  }

  if last_message is some(message) { messages.push(message) }
  messages
}

fn about_log(findings: Findings, log: Size, message: Str) -> Text {
  if findings.logs.size == 1 { message } else { "{findings.logs[log].name}: {message}" }
}

fn fault(log: logs.Summary) -> Text? {
  found = try log.fault
  match found.cause {
    :bad_line(reason) => bad_line(found.line_number, reason)
    :wrong_number(seq) => "the log goes from transaction {log.last} to {seq}"
  }
}

pub fn bad_line(number: Int, reason: Str) -> Text { "line {number} of the log: {reason}" }

pub fn event(happened: Event) -> Text {
  match happened {
    :started(job) => "tick {job.start}: worker {job.worker} starts {job.seq}"
    :finished(job, position) =>
      "tick {job.end}: worker {job.worker} finishes {job.seq}, no gaps up to {position}"
  }
}

pub fn outcome(run: Outcome, workers: Int, is_whole_chain: Bool) -> Text {
  text = totals(run.totals, workers)
    + status(run.contents.replica)
    + chain(run.chain, run.contents.schema, is_whole_chain)

  // The chain leaves out what was still running, so it can't say what limited a killed run.
  if run.ending is :killed(_, running) {
    return text + "still running at the kill: {spans.describe(spans.of(running))}\n"
  }

  last = run.chain.last() else return text
  if last.total == run.totals.ticks { return text + "that chain alone limited the run's speed\n" }
  text + "waiting for a worker or for the window added {ticks(run.totals.ticks - last.total)}\n"
}

fn totals(run: Totals, workers: Int) -> Text {
  var text = "applied {transactions(run.applied)} on {workers.with_noun("worker", "workers")}"
  text.add(": {ticks(run.work)} of work in {ticks(run.ticks)}\n")
  if run.skipped > 0 {
    text.add("skipped {transactions(run.skipped)} already applied\n")
  }

  if run.forgotten > 0 {
    text.add("forgot {transactions(run.forgotten)} that finished past a gap\n")
  }

  text
}

fn chain(links: [Link], schema: Schema, is_whole: Bool) -> Text {
  last = links.last() else return ""
  var text = "longest dependency chain: {transactions(links.size)}, {ticks(last.total)}\n"
  hidden_count = links.size - 2 * chain_end_size
  is_cut = not is_whole and hidden_count > 1
  for index in 0..links.size {
    if not is_cut or index < chain_end_size or index >= links.size - chain_end_size {
      text.add("  {describe_link(links, index, schema)}\n")
    } else if index == chain_end_size {
      text.add("  ... {hidden_count.with_commas()} more, which --whole-chain shows\n")
    }
  }

  text
}

fn describe_link(links: [Link], index: Size, schema: Schema) -> Text {
  link = links[index]
  text = "{link.seq} took {ticks(link.ticks)}"
  cause = link.cause else return text
  text + ", after {links[index - 1].seq} because of {cause.resource.describe(schema)}"
}

fn transactions(count: Int) -> Text { count.with_noun("transaction", "transactions") }
fn ticks(count: Int) -> Text { count.with_noun("tick", "ticks") }

pub fn forecast(foreseen: Forecast) -> Text {
  var text = foreseen.findings.logs.map(log => describe_log(log) + "\n").join("")
  missing = foreseen.findings.missing
  if not missing.is_empty() { text.add("missing: {spans.describe(missing)}\n") }
  text + "readers would see {snapshot_size(foreseen.contents.replica)}\n"
}

fn describe_log(log: logs.Summary) -> Text {
  range = spans.describe([Span { first: log.first, last: log.last }])
  seals = if log.is_sealed { "sealed" } else { "not sealed" }
  text = if log.last == 0 { "{log.name}: none" } else { "{log.name}: {range}, {seals}" }
  found = log.fault else return text
  text + ", then a fault at line {found.line_number}"
}

fn snapshot_size(replica: Replica) -> Text {
  "{transactions(replica.position)} and {replica.rows.size.with_noun("row", "rows")}"
}

pub fn status(replica: Replica) -> Text {
  text = "readers see {snapshot_size(replica)}\n"
  if replica.ahead.is_empty() { return text }

  gaps = spans.describe(replica.gaps(replica.position, replica.highest_finished()))
  finished = spans.describe(spans.of(replica.ahead.map((seq, _) => Int(seq)).sorted()))
  text + "gaps: {gaps}\nfinished past a gap: {finished}\n"
}
