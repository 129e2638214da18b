// Decides which transaction may start next.
//
// A transaction doesn't list every earlier one that it conflicts with, which would take quadratic
// time on a busy row. For each resource, it waits for the last to change it, and if it's a change
// itself, for those that have relied on it since. These in turn wait for the rest.
import ./footprints { Footprint, Resource, conflict_on }
import ./transactions { Seq }

type Footprints = Map<Seq, Footprint>

pub type Scheduler {
  pub readonly unfinished: Footprints = Map(),
  pub readonly running: Set<Seq> = Set(),
  pub readonly newest: Int = 0,  // the last that was added
  users: Users = Users {},
  waits_for: Map<Seq, List<Seq>> = Map(),

  // A transaction that hasn't started is either a candidate, or parked until another finishes.
  candidates: Heap<Seq> = Heap(),
  parked: Map<Seq, List<Seq>> = Map(),
}
  // No running transaction conflicts with an earlier one that hasn't finished.
  claim every seq in @running { is_free(@unfinished, seq) }

  claim every seq, _ in @unfinished { seq <= @newest }
  claim @users.tracks(@unfinished)
  claim every seq, touched in @unfinished {
    @waits_for.has(seq) and is_enough(@waits_for[seq], @unfinished, seq, touched)
  }

  // A transaction waits only for earlier ones that it conflicts with, and is never forgotten.
  claim @users.has_only(@unfinished)
  claim every seq, touched in @unfinished {
    @waits_for.has(seq) and is_needed(@waits_for[seq], @unfinished, seq, touched)
  }

  claim every seq, _ in @unfinished {
    @running.has(seq)
      or @candidates.items().has(seq)
      or is_parked(@parked, @waits_for, @unfinished, seq)
  }

  claim is_heap(@candidates.items(), (a, b) => a < b)

pub spec fn is_free(unfinished: Footprints, seq: Seq) -> Bool {
  unfinished.has(seq) and every earlier, touched in unfinished {
    every resource, _ in touched {
      if earlier < seq { not conflict_on(resource, touched, unfinished[seq]) }
    }
  }
}

// Whether `later` is `earlier`, or can't finish before it because it changes a resource of its.
spec fn stands_for(unfinished: Footprints, later: Seq, earlier: Seq, resource: Resource) -> Bool {
  later == earlier
    or (earlier < later and unfinished.has(later) and unfinished[later].get(resource) == :changes)
}

// Whether waiting for `waits` means waiting for every earlier transaction that `seq` conflicts
// with.
spec fn is_enough(waits: [Seq], unfinished: Footprints, seq: Seq, touched: Footprint) -> Bool {
  every earlier, other in unfinished {
    every resource, _ in other {
      if earlier < seq and conflict_on(resource, other, touched) {
        any later in waits { stands_for(unfinished, later, earlier, resource) }
      }
    }
  }
}

spec fn is_needed(waits: [Seq], unfinished: Footprints, seq: Seq, touched: Footprint) -> Bool {
  every earlier in waits {
    earlier < seq
      and if unfinished.get(earlier) is some(other) {
        any resource: Resource { conflict_on(resource, other, touched) }
      }
  }
}

spec fn is_parked(
  parked: Map<Seq, List<Seq>>,
  waits_for: Map<Seq, List<Seq>>,
  unfinished: Footprints,
  seq: Seq,
) -> Bool {
  waits_for.has(seq)
    and waits_for[seq].last() is some(blocker)
    and unfinished.has(blocker)
    and parked.has(blocker)
    and parked[blocker].has(seq)
}

pub fn Scheduler.new() -> Scheduler {
  claim result.unfinished.is_empty() and result.running.is_empty() and result.newest == 0

  Scheduler {}
}

// Transactions have to be added in the source's order.
pub fn Scheduler.add(edit self, seq: Seq, take touched: Footprint) {
  require seq > @newest

  claim every other: Seq {
    identical(
      @unfinished.get(other),
      if other == seq { some(old touched) } else { (old @unfinished).get(other) },
    )
  }

  claim @running == old @running and @newest == seq

  @waits_for[seq] = @users.blockers(touched)
  @users.add(seq, touched)
  @unfinished[seq] = touched
  @newest = seq
  @candidates.push(seq, (a, b) => a < b)
}

// Starts the earliest transaction that's free to, if it's no later than `last`.
pub fn Scheduler.start_next(edit self, last: Int) -> Seq? {
  claim if result is some(seq) {
    seq <= last and @running.has(seq) and is_free(@unfinished, seq)
  }

  // It passes over none that's free to start.
  claim every other, _ in @unfinished {
    if other <= (result else last) and is_free(@unfinished, other) { @running.has(other) }
  }

  claim every other: Seq {
    @running.has(other) == ((old @running).has(other) or result == other)
  }

  claim identical(@unfinished, old @unfinished)

  while @candidates.peek() is some(first) and first <= last {
    invariant is_heap(@candidates.items(), (a, b) => a < b)
    invariant every other, touched in @unfinished {
      @waits_for.has(other) and is_needed(@waits_for[other], @unfinished, other, touched)
    }

    invariant every other, _ in @unfinished {
      @running.has(other)
        or @candidates.items().has(other)
        or is_parked(@parked, @waits_for, @unfinished, other)
    }

    seq = first
    @candidates.pop((a, b) => a < b)
    if not @unfinished.has(seq) { panic("a candidate hasn't finished") }
    drop_finished(edit @waits_for[seq], @unfinished)
    if @waits_for[seq].last() is some(blocker) {
      @parked.get_or_insert(blocker, []).push(seq)
    } else {
      @running.add(seq)
      return seq
    }
  }

  proof heap_root_is_minimum(@candidates.items(), (a, b) => a < b)
  none
}

fn drop_finished(edit waits: List<Seq>, unfinished: Footprints) {
  claim every seq in old waits {
    if unfinished.has(seq) { waits.has(seq) }
  }

  claim every seq in waits { (old waits).has(seq) }
  claim if waits.last() is some(seq) { unfinished.has(seq) }

  while waits.last() is some(seq) and not unfinished.has(seq) { _ = waits.pop() }
}

// Returns the transaction's footprint.
pub fn Scheduler.finish(edit self, seq: Seq) -> Footprint {
  require @running.has(seq)

  claim every other: Seq {
    identical(
      @unfinished.get(other),
      if other == seq { none } else { (old @unfinished).get(other) },
    )
  }

  claim identical(result, (old @unfinished)[seq])
  claim every other: Seq {
    @running.has(other) == ((old @running).has(other) and other != seq)
  }

  touched = @unfinished.swap_remove(seq) else panic("a running transaction hasn't finished")
  @running.swap_remove(seq)
  @waits_for.swap_remove(seq)
  @users.remove(seq, touched)
  if @parked.swap_remove(seq) is some(waiters) { wake(edit @candidates, waiters) }
  touched
}

fn wake(edit candidates: Heap<Seq>, waiters: [Seq]) {
  proved require is_heap(candidates.items(), (a, b) => a < b)

  claim is_heap(candidates.items(), (a, b) => a < b)
  claim every seq: Seq {
    if (old candidates).items().has(seq) or waiters.has(seq) { candidates.items().has(seq) }
  }

  for waiter in waiters { candidates.push(waiter, (a, b) => a < b) }
}

// For each resource, the last unfinished transaction to change it, and those that rely on that.
type Users { changer: Map<Resource, Seq> = Map(), reliers: Map<Resource, Set<Seq>> = Map() }

spec fn Users.has_relier(self, resource: Resource, seq: Seq) -> Bool {
  @reliers.has(resource) and @reliers[resource].has(seq)
}

spec fn Users.tracks(self, unfinished: Footprints) -> Bool {
  every seq, touched in unfinished {
    every resource, access in touched {
      (access is :relies_on and @has_relier(resource, seq))
        or (@changer.has(resource) and stands_for(unfinished, @changer[resource], seq, resource))
    }
  }
}

spec fn Users.has_only(self, unfinished: Footprints) -> Bool {
  every resource: Resource {
    every seq: Seq {
      (if @changer.get(resource) == seq {
        unfinished.has(seq) and unfinished[seq].get(resource) == :changes
      })
        and if @has_relier(resource, seq) {
          unfinished.has(seq) and unfinished[seq].get(resource) == :relies_on
        }
    }
  }
}

fn Users.blockers(self, touched: Footprint) -> List<Seq> {
  claim every resource, _ in touched {
    if @changer.has(resource) { result.has(@changer[resource]) }
  }

  claim every resource, access in touched {
    every seq: Seq {
      if access is :changes and @has_relier(resource, seq) { result.has(seq) }
    }
  }

  claim every seq in result {
    any resource, access in touched {
      @changer.get(resource) == seq or (access is :changes and @has_relier(resource, seq))
    }
  }

  var found = List<Seq>()
  for resource, access in touched {
    if @changer.get(resource) is some(seq) { found.push(seq) }
    if access is :changes and @reliers.get(resource) is some(reliers) {
      found.append(reliers.keys())
    }
  }

  found
}

fn Users.add(edit self, seq: Seq, touched: Footprint) {
  claim every resource: Resource {
    @changer.get(resource)
      == if touched.get(resource) == :changes { some(seq) } else { (old @changer).get(resource) }
  }

  claim every resource: Resource {
    every other: Seq {
      @has_relier(resource, other) == match touched.get(resource) {
        none => (old self).has_relier(resource, other)
        some(:relies_on) => (old self).has_relier(resource, other) or other == seq
        some(:changes) => false
      }
    }
  }

  for resource, access in touched {
    invariant every key: Resource {
      every other: Seq {
        was = (old self).has_relier(key, other)
        @has_relier(key, other)
          == if _rest.has(key) or not touched.has(key) {
            was
          } else {
            touched[key] is :relies_on and (was or other == seq)
          }
      }
    }

    match access {
      :relies_on => @reliers.get_or_insert(resource, Set()).add(seq)
      :changes => {
        @changer[resource] = seq
        @reliers.swap_remove(resource)
      }
    }
  }
}

fn Users.remove(edit self, seq: Seq, touched: Footprint) {
  claim every resource: Resource {
    was = (old @changer).get(resource)
    @changer.get(resource)
      == if was == seq and touched.get(resource) == :changes { none } else { was }
  }

  claim every resource: Resource {
    every other: Seq {
      is_removed = other == seq and touched.get(resource) == :relies_on
      @has_relier(resource, other) == ((old self).has_relier(resource, other) and not is_removed)
    }
  }

  for resource, access in touched {
    invariant every key: Resource {
      every other: Seq {
        is_removed = other == seq and touched.get(key) == :relies_on and not _rest.has(key)
        @has_relier(key, other) == ((old self).has_relier(key, other) and not is_removed)
      }
    }

    match access {
      :changes => if @changer.get(resource) == seq { @changer.swap_remove(resource) }
      :relies_on => if edit @reliers.get(resource) is some(reliers) {
        reliers.swap_remove(seq)
        if reliers.is_empty() { @reliers.swap_remove(resource) }
      }
    }
  }
}
