// Lemmas for the engine's claims.
part of engine

proof fn scheduler_agrees(engine: Engine) {
  claim every seq, _ in engine.scheduler.unfinished {
    scheduler.is_free(engine.scheduler.unfinished, seq) == engine.may_start(seq)
  }
}

proof fn links_agree(engine: Engine, a: Link, b: Link) {
  require any link in engine.chains.links { identical(link, a) }
  require any link in engine.chains.links { identical(link, b) }

  claim every resource: Resource {
    conflict_on(resource, a.touched, b.touched)
      == depend_on(engine.contents.schema, resource, engine.admitted[a.seq], engine.admitted[b.seq])
  }

  claim if a.seq == b.seq { a.total == b.total }
  claim if a.seq < b.seq and not engine.may_overlap(a.seq, b.seq) { a.total + b.ticks <= b.total }

  footprints.conflicts_are_dependencies(
    engine.contents.schema,
    engine.admitted[a.seq],
    engine.admitted[b.seq],
    a.touched,
    b.touched,
  )
}

proof fn total_bounds_chain(engine: Engine, chain: [Seq]) {
  claim if engine.is_chain(chain) and chain.last() is some(last) {
    engine.link_of(last) is some(link) and chain.sum(seq => engine.ticks_of(seq)) <= link.total
  }

  if chain.size > 1 and engine.is_chain(chain) {
    prove engine.is_chain(chain[..chain.size - 1])
    total_bounds_chain(engine, chain[..chain.size - 1])
    if engine.link_of(chain[chain.size - 2]) is some(a)
        and engine.link_of(chain[chain.size - 1]) is some(b) {
      links_agree(engine, a, b)
    }
  }
}

spec fn Engine.link_of(self, seq: Seq) -> Link? {
  @chains.links.first_where(link => link.seq == seq)
}
