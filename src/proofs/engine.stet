// Lemmas for the engine's claims.
part of engine

proof fn scheduler_agrees(engine: Engine) {
  claim every seq, _ in engine.scheduler.unfinished {
    scheduler.is_free(engine.scheduler.unfinished, seq) == engine.may_start(seq)
  }
}

proof fn links_agree(engine: Engine, a: Link, b: Link) {
  require any link in engine.chains.links { identical(link, a) }
  require any link in engine.chains.links { identical(link, b) }

  claim every resource: Resource {
    conflict_on(resource, a.touched, b.touched)
      == depend_on(engine.contents.schema, resource, engine.admitted[a.seq], engine.admitted[b.seq])
  }

  claim if a.seq == b.seq { a.total == b.total }
  claim if a.seq < b.seq and not engine.may_overlap(a.seq, b.seq) { a.total + b.ticks <= b.total }

  footprints.conflicts_are_dependencies(
    engine.contents.schema,
    engine.admitted[a.seq],
    engine.admitted[b.seq],
    a.touched,
    b.touched,
  )
}

proof fn total_bounds_chain(engine: Engine, chain: [Seq]) {
  claim if engine.is_chain(chain) and chain.last() is some(last) {
    engine.link_of(last) is some(link) and chain.sum(seq => engine.ticks_of(seq)) <= link.total
  }

  if chain.size > 1 and engine.is_chain(chain) {
    prove engine.is_chain(chain[..chain.size - 1])
    total_bounds_chain(engine, chain[..chain.size - 1])
    if engine.link_of(chain[chain.size - 2]) is some(a)
        and engine.link_of(chain[chain.size - 1]) is some(b) {
      links_agree(engine, a, b)
    }
  }
}

spec fn Engine.link_of(self, seq: Seq) -> Link? {
  @chains.links.first_where(link => link.seq == seq)
}

proof fn finishing_is_safe(engine: Engine, seq: Seq, later: Timeline, counts: Counts) {
  spec schema = engine.contents.schema

  require engine.running.has(seq) and later.position <= Int.max_value()
  require engine.timeline().with_finished(engine.admitted[seq]).advances_to(later)
  require every resource: Resource {
    counts.get(resource) == engine.counts.get(resource) + engine.running[seq].change.get(resource)
  }

  claim every other, _ in engine.scheduler.unfinished {
    other == seq or may_come_late(schema, later, engine.admitted[other])
  }

  claim if engine.began_sound() {
    is_sound(schema, later) and counts.agree_with(schema, later.newest_rows())
  }

  claim if engine.began_sound() {
    every other in engine.scheduler.running {
      other == seq
        or engine.running.has(other) == fits(schema, later.newest_rows(), engine.admitted[other])
    }
  }

  scheduler_agrees(engine)
  if engine.began_sound() {
    transaction = engine.admitted[seq]
    newest = engine.timeline().newest_rows()
    integrity.valid_at(schema, engine.timeline(), Int.max_value())
    integrity.finishing_keeps_sound(schema, engine.timeline(), transaction, later)
    prove every resource: Resource {
      counts.get(resource) == tallies.tally(schema, later.newest_rows(), resource)
    } by {
      tallies.tally_after(schema, newest, transaction, resource)
      tallies.order_is_ignored(schema, later.newest_rows(), applied(newest, transaction), resource)
    }

    prove every other in engine.scheduler.running {
      if other != seq {
        engine.running.has(other) == fits(schema, later.newest_rows(), engine.admitted[other])
      }
    } by {
      prove are_independent(schema, transaction, engine.admitted[other])
      integrity.independent_transactions_commute(
        schema,
        newest,
        transaction,
        engine.admitted[other],
      )
      integrity.equal_rows_fit_alike(
        schema,
        later.newest_rows(),
        applied(newest, transaction),
        engine.admitted[other],
      )
    }
  }
}
