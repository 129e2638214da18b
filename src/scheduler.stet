// Decides which transaction may start next.
//
// A transaction doesn't list every earlier one that it conflicts with, which would take quadratic
// time on a busy row. For each resource, it waits for the last to change it, and if it's a change
// itself, for those that have relied on it since. These in turn wait for the rest.
import ./footprints { Footprint, Resource, conflict_on }
import ./transactions { Seq }

type Footprints = Map<Seq, Footprint>

pub type Scheduler {
  pub readonly unfinished: Footprints = Map(),
  pub readonly running: Set<Seq> = Set(),
  pub readonly newest: Int = 0,  // the last that was added
  users: Users = Users {},
  waits_for: Map<Seq, List<Seq>> = Map(),

  // A transaction that hasn't started is either a candidate, or parked until another finishes.
  candidates: Heap<Seq> = Heap(),
  parked: Map<Seq, List<Seq>> = Map(),
}
  // No running transaction conflicts with an earlier one that hasn't finished.
  claim every seq in @running { is_free(@unfinished, seq) }

  claim every seq, _ in @unfinished { seq <= @newest }
  claim @users.tracks(@unfinished)
  claim every seq, touched in @unfinished {
    @waits_for.has(seq) and is_enough(@waits_for[seq], @unfinished, seq, touched)
  }

pub spec fn is_free(unfinished: Footprints, seq: Seq) -> Bool {
  unfinished.has(seq) and every earlier, touched in unfinished {
    every resource, _ in touched {
      if earlier < seq { not conflict_on(resource, touched, unfinished[seq]) }
    }
  }
}

// Whether `later` is `earlier`, or can't finish before it because it changes a resource of its.
spec fn stands_for(unfinished: Footprints, later: Seq, earlier: Seq, resource: Resource) -> Bool {
  later == earlier
    or (earlier < later and unfinished.has(later) and unfinished[later].get(resource) == :changes)
}

// Whether waiting for `waits` means waiting for every earlier transaction that `seq` conflicts
// with.
spec fn is_enough(waits: [Seq], unfinished: Footprints, seq: Seq, touched: Footprint) -> Bool {
  every earlier, other in unfinished {
    every resource, _ in other {
      if earlier < seq and conflict_on(resource, other, touched) {
        any later in waits { stands_for(unfinished, later, earlier, resource) }
      }
    }
  }
}

pub fn Scheduler.new() -> Scheduler { Scheduler {} }

// Transactions have to be added in the source's order.
pub fn Scheduler.add(edit self, seq: Seq, take touched: Footprint) {
  require seq > @newest

  claim every other: Seq {
    @unfinished.get(other)
      == if other == seq { some(old touched) } else { (old @unfinished).get(other) }
  }

  claim @running == old @running

  @waits_for[seq] = @users.blockers(touched)
  @users.add(seq, touched)
  @unfinished[seq] = touched
  @newest = seq
  @candidates.push(seq, (a, b) => a < b)
}

// Starts the earliest transaction that's free to, if it's no later than `last`.
pub fn Scheduler.start_next(edit self, last: Int) -> Seq? {
  claim if result is some(seq) {
    seq <= last and @running.has(seq) and is_free(@unfinished, seq)
  }

  claim identical(@unfinished, old @unfinished)

  while @candidates.peek() is some(first) and first <= last {
    seq = first
    @candidates.pop((a, b) => a < b)
    if not @unfinished.has(seq) { panic("a candidate hasn't finished") }
    drop_finished(edit @waits_for[seq], @unfinished)
    if @waits_for[seq].last() is some(blocker) {
      @parked.get_or_insert(blocker, []).push(seq)
    } else {
      @running.add(seq)
      return seq
    }
  }

  none
}

fn drop_finished(edit waits: List<Seq>, unfinished: Footprints) {
  claim every seq in old waits {
    if unfinished.has(seq) { waits.has(seq) }
  }

  while waits.last() is some(seq) and not unfinished.has(seq) { _ = waits.pop() }
}

// Returns the transaction's footprint.
pub fn Scheduler.finish(edit self, seq: Seq) -> Footprint {
  require @running.has(seq)

  claim every other: Seq {
    @unfinished.get(other) == if other == seq { none } else { (old @unfinished).get(other) }
  }

  touched = @unfinished.swap_remove(seq) else panic("a running transaction hasn't finished")
  @running.swap_remove(seq)
  @waits_for.swap_remove(seq)
  @users.remove(seq, touched)
  for waiter in @parked.swap_remove(seq) else [] { @candidates.push(waiter, (a, b) => a < b) }
  touched
}

// For each resource, the last unfinished transaction to change it, and those that rely on that.
type Users { changer: Map<Resource, Seq> = Map(), reliers: Map<Resource, Set<Seq>> = Map() }

spec fn Users.has_relier(self, resource: Resource, seq: Seq) -> Bool {
  @reliers.has(resource) and @reliers[resource].has(seq)
}

spec fn Users.tracks(self, unfinished: Footprints) -> Bool {
  every seq, touched in unfinished {
    every resource, access in touched {
      (access is :relies_on and @has_relier(resource, seq))
        or (@changer.has(resource) and stands_for(unfinished, @changer[resource], seq, resource))
    }
  }
}

fn Users.blockers(self, touched: Footprint) -> List<Seq> {
  claim every resource, _ in touched {
    if @changer.has(resource) { result.has(@changer[resource]) }
  }

  claim every resource, access in touched {
    every seq: Seq {
      if access is :changes and @has_relier(resource, seq) { result.has(seq) }
    }
  }

  var found = List<Seq>()
  for resource, access in touched {
    if @changer.get(resource) is some(seq) { found.push(seq) }
    if access is :changes and @reliers.get(resource) is some(reliers) {
      found.append(reliers.keys())
    }
  }

  found
}

fn Users.add(edit self, seq: Seq, touched: Footprint) {
  claim every resource: Resource {
    @changer.get(resource)
      == if touched.get(resource) == :changes { some(seq) } else { (old @changer).get(resource) }
  }

  claim every resource, access in touched {
    if access is :relies_on { @has_relier(resource, seq) }
  }

  claim every resource: Resource {
    every other: Seq {
      if (old self).has_relier(resource, other) and touched.get(resource) != :changes {
        @has_relier(resource, other)
      }
    }
  }

  for resource, access in touched {
    match access {
      :relies_on => @reliers.get_or_insert(resource, Set()).add(seq)
      :changes => {
        @changer[resource] = seq
        @reliers.swap_remove(resource)
      }
    }
  }
}

fn Users.remove(edit self, seq: Seq, touched: Footprint) {
  claim every resource, other in old @changer {
    if other != seq { @changer.get(resource) == other }
  }

  claim every resource: Resource {
    every other: Seq {
      if (old self).has_relier(resource, other) and other != seq { @has_relier(resource, other) }
    }
  }

  for resource, access in touched {
    match access {
      :changes => if @changer.get(resource) == seq { @changer.swap_remove(resource) }
      :relies_on => if edit @reliers.get(resource) is some(reliers) {
        reliers.swap_remove(seq)
        if reliers.is_empty() { @reliers.swap_remove(resource) }
      }
    }
  }
}
