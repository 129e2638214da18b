// Finds the chain of dependencies that took longest. No number of workers could have run those
// transactions at the same time, so it's the limit on a run's speed.
//
// The scheduler can't tell us this, since it forgets a transaction as soon as that has finished.
import ./footprints { Access, Footprint, Resource, conflict_on }
import ./transactions { Seq }

// A transaction that has finished. `total` is the ticks of the longest chain that ends with it.
pub data Link { seq: Seq, ticks: Int, total: Int, cause: Cause?, touched: ProofOnly<Footprint> }

// The position of the link before in that chain, and what the two conflict on.
pub data Cause { previous: Size, resource: Resource }

// Of the links that use a resource, and of those that change it, the one with the highest total.
data Leaders { user: Size, changer: Size? = none }

pub type Chains { pub readonly links: List<Link> = [], leaders: Map<Resource, Leaders> = Map() }
  // Each total is that of a real chain, and no other way to reach that link adds up to more.
  claim every position, link in @links { is_explained(link, @links, position) }
  claim every position, link in @links {
    outlasts_conflicts(link.total - link.ticks, link.touched, @links, position)
  }

  claim are_leading(@leaders, @links)

// Whether a link's total follows from its cause, which is among the first `count` links.
spec fn is_explained(link: Link, links: [Link], count: Int) -> Bool {
  0 < link.ticks <= link.total
    and if link.cause is some(cause) {
      is_real(cause, link.touched, links, count)
        and link.total == links[cause.previous].total + link.ticks
    } else {
      link.total == link.ticks
    }
}

spec fn is_real(cause: Cause, touched: Footprint, links: [Link], count: Int) -> Bool {
  cause.previous < count <= links.size
    and conflict_on(cause.resource, links[cause.previous].touched, touched)
}

// Whether `ticks` is at least the total of each of the first `count` links that conflicts.
spec fn outlasts_conflicts(ticks: Int, touched: Footprint, links: [Link], count: Int) -> Bool {
  ticks >= 0 and every position, link in links {
    every resource, _ in touched {
      if position < count and conflict_on(resource, link.touched, touched) { link.total <= ticks }
    }
  }
}

spec fn are_leading(leaders: Map<Resource, Leaders>, links: [Link]) -> Bool {
  every resource: Resource {
    is_top_rival(leaders.get(resource)?.user, resource, :changes, links)
      and is_top_rival(leaders.get(resource)?.changer, resource, :relies_on, links)
  }
}

spec fn is_top_rival(top: Size?, resource: Resource, access: Access, links: [Link]) -> Bool {
  (if top is some(position) {
    position < links.size and links[position].blocks(resource, access)
  })
    and every link in links {
      if link.blocks(resource, access) { top is some(leader) and link.total <= links[leader].total }
    }
}

spec fn Link.blocks(self, resource: Resource, access: Access) -> Bool {
  @touched.has(resource) and (access is :changes or @touched[resource] is :changes)
}

pub fn Chains.new() -> Chains { Chains {} }

// Transactions that conflict have to be added in the source's order, which is how they finish.
pub fn Chains.add(edit self, seq: Seq, ticks: Int, touched: Footprint) {
  require ticks > 0

  claim @links.size == old @links.size + 1 and identical(@links[..old @links.size], old @links[..])
  claim @links.last() is some(added)
    and added.seq == seq
    and added.ticks == ticks
    and identical(added.touched, touched)

  cause = @longest_cause(touched)
  before = if cause is some(found) { @links[found.previous].total } else { 0 }
  @links.push(Link { seq, ticks, total: before + ticks, cause, touched: proof_only(touched) })
  promote_last(edit @leaders, @links, touched)
}

fn Chains.longest_cause(self, touched: Footprint) -> Cause? {
  claim if result is some(cause) {
    is_real(cause, touched, @links, @links.size)
      and outlasts_conflicts(@links[cause.previous].total, touched, @links, @links.size)
  } else {
    outlasts_conflicts(0, touched, @links, @links.size)
  }

  var longest: Cause? = none
  for resource, access in touched {
    invariant if longest is some(cause) { is_real(cause, touched, @links, @links.size) }
    invariant every done, its_access in touched {
      every link in @links {
        if not _rest.has(done) and link.blocks(done, its_access) {
          longest is some(cause) and link.total <= @links[cause.previous].total
        }
      }
    }

    previous = @rival(resource, access) else continue
    if longest is some(known) and @links[known.previous].total >= @links[previous].total {
      continue
    }

    longest = Cause { previous, resource }
  }

  longest
}

// Of the links that conflict with this access, returns the one with the highest total.
fn Chains.rival(self, resource: Resource, access: Access) -> Size? {
  leaders = try @leaders.get(resource)
  match access {
    :changes => leaders.user
    :relies_on => leaders.changer
  }
}

// Makes the last link the leader wherever it has overtaken the old one. A link that changes a
// resource always has, since it comes after all that used it.
fn promote_last(edit leaders: Map<Resource, Leaders>, links: [Link], touched: Footprint) {
  claim every resource: Resource {
    leaders.get(resource) == promoted((old leaders).get(resource), touched.get(resource), links)
  }

  last = links.size - 1
  for resource, access in touched {
    edit leading = leaders.get_or_insert(resource, Leaders { user: last })
    if links[last].total > links[leading.user].total { leading.user = last }
    if access is :changes { leading.changer = last }
  }
}

spec fn promoted(before: Leaders?, access: Access?, links: [Link]) -> Leaders? {
  if access is none or links.is_empty() { return before }
  last = links.size - 1
  Leaders {
    user: if before is some(known)
        and known.user < links.size
        and links[known.user].total >= links[last].total {
      known.user
    } else {
      last
    },
    changer: if access == :changes { some(last) } else { before?.changer },
  }
}

// Returns the longest chain, from its first transaction to its last.
pub fn Chains.longest(self) -> List<Link> {
  // It's a real chain, and its total is the highest of all.
  claim every link in result {
    any added in @links { identical(link, added) }
  }

  claim if result.first() is some(first) { first.cause is none and first.total == first.ticks }
  claim every i in 1..result.size { result[i].follows(result[i - 1]) }
  claim (result.last()?.total else 0) == result.sum(link => link.ticks)
  claim every link in @links { result.last() is some(last) and link.total <= last.total }

  var position = @links.find_max_by(link => link.total) else return []
  var chain: List<Link> = [@links[position]]
  while @links[position].cause is some(cause) {
    invariant identical(chain.last(), some(@links[position]))
    invariant chain.sum(link => link.ticks)
      == chain[0].total - @links[position].total + @links[position].ticks

    // The chain is collected from its end, so here each link follows the next.
    invariant every i in 1..chain.size { chain[i - 1].follows(chain[i]) }

    position = cause.previous
    chain.push(@links[position])
  }

  chain.reverse()
  chain
}

// Whether this link conflicts with the one before for the reason that it gives, and adds to it.
spec fn Link.follows(self, before: Link) -> Bool {
  @cause is some(cause)
    and conflict_on(cause.resource, before.touched, @touched)
    and @total == before.total + @ticks
}
