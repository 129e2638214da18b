// Finds the chain of dependencies that took longest. No number of workers could have run those
// transactions at the same time, so it's the limit on a run's speed.
//
// The scheduler can't tell us this, since it forgets a transaction as soon as that has finished.
import ./footprints { Access, Footprint, Resource, conflict_on }
import ./transactions { Seq }

// A transaction that has finished. `total` is the ticks of the longest chain that ends with it.
pub data Link { seq: Seq, ticks: Int, total: Int, cause: Cause?, touched: ProofOnly<Footprint> }

// The position of the link before in that chain, and what the two conflict on.
pub data Cause { previous: Size, resource: Resource }

// Of the links that use a resource, and of those that change it, the one with the highest total.
data Leaders { user: Size, changer: Size? = none }

pub type Chains { links: List<Link> = [], leaders: Map<Resource, Leaders> = Map() }

pub fn Chains.new() -> Chains { Chains {} }

// Transactions that conflict have to be added in the source's order, which is how they finish.
pub fn Chains.add(edit self, seq: Seq, ticks: Int, touched: Footprint) {
  require ticks > 0

  cause = @longest_cause(touched)
  before = if cause is some(found) { @links[found.previous].total } else { 0 }
  @links.push(Link { seq, ticks, total: before + ticks, cause, touched: proof_only(touched) })
  promote_last(edit @leaders, @links, touched)
}

fn Chains.longest_cause(self, touched: Footprint) -> Cause? {
  var longest: Cause? = none
  for resource, access in touched {
    previous = @rival(resource, access) else continue
    if longest is some(known) and @links[known.previous].total >= @links[previous].total {
      continue
    }

    longest = Cause { previous, resource }
  }

  longest
}

// Of the links that conflict with this access, returns the one with the highest total.
fn Chains.rival(self, resource: Resource, access: Access) -> Size? {
  leaders = try @leaders.get(resource)
  match access {
    :changes => leaders.user
    :relies_on => leaders.changer
  }
}

// Makes the last link the leader wherever it has overtaken the old one. A link that changes a
// resource always has, since it comes after all that used it.
fn promote_last(edit leaders: Map<Resource, Leaders>, links: [Link], touched: Footprint) {
  last = links.size - 1
  for resource, access in touched {
    edit leading = leaders.get_or_insert(resource, Leaders { user: last })
    if links[last].total > links[leading.user].total { leading.user = last }
    if access is :changes { leading.changer = last }
  }
}

// Returns the longest chain, from its first transaction to its last.
pub fn Chains.longest(self) -> List<Link> {
  var position = @links.find_max_by(link => link.total) else return []
  var chain: List<Link> = [@links[position]]
  while @links[position].cause is some(cause) {
    position = cause.previous
    chain.push(@links[position])
  }

  chain.reverse()
  chain
}
