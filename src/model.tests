// A plain model of the source database, written from the spec. It commits random transactions one
// at a time to a few users and orders, and checks its constraints by looking at every row.
import random
import ./shop

data Id { is_order: Bool, number: Int }

// `link` is a user's email or an order's user, and `note` is its name or item.
data Cells { link: Int?, note: Int }

type State = Map<Id, Cells>

pub type Commit { pub readonly line: Text, touched: List<Id>, before: State, after: State }

// Returns `count` valid commits, and then an invalid one if `ends_badly`.
pub fn history(seed: u32, count: Int, ends_badly: Bool = false) -> List<Commit> {
  var rng = random.new(seed), commits = List<Commit>()
  spread = rng.between(2, 8)
  while commits.size < count + Int(ends_badly) {
    commit = propose(edit rng, spread, commits.size + 1, commits.last()?.after else State())
    if is_valid(commit.after) == (commits.size < count) { commits.push(commit) }
  }

  commits
}

// Returns a commit that doesn't look at the constraints, with numbers below `spread`.
fn propose(edit rng: random.Rng, spread: Int, seq: Int, before: State) -> Commit {
  var after = copy before, touched = List<Id>(), changes = List<Text>()
  for _ in 0..[0, 1, 1, 1, 1, 2, 2, 4][rng.below(8)] {
    id = Id { is_order: rng.chance(0.5), number: rng.below(spread) }
    link = if rng.chance(0.2) { none } else { some(rng.below(spread)) }
    cells = Cells { link, note: seq }
    touched.push_unique(id)
    if after.swap_remove(id) is some(had) {
      if rng.chance(0.4) {
        changes.push(shop.delete(image(id, had)))
      } else {
        after[id] = if rng.chance(0.4) { Cells { ..had, note: seq } } else { cells }
        changes.push(shop.update(image(id, had), image(id, after[id])))
      }
    } else {
      after[id] = cells
      changes.push(shop.insert(image(id, cells)))
    }
  }

  Commit { line: shop.line(seq, changes), touched, before, after }
}

fn is_valid(state: State) -> Bool {
  state.all((id, cells) => {
    link = cells.link else return true
    if id.is_order { return state.has(Id { is_order: false, number: link }) }
    state.count((other, its) => not other.is_order and its.link == link) == 1
  })
}

fn image(id: Id, cells: Cells) -> shop.Image {
  if id.is_order { return shop.order(id.number, cells.link, "{cells.note}") }
  link = cells.link else return shop.user(id.number, none, "{cells.note}")
  shop.user(id.number, "mail{link}", "{cells.note}")
}

pub fn log_of(commits: [Commit]) -> Text { commits.map(commit => commit.line).join("") }

// Returns the rows after the first `position` commits, as `read` prints them.
pub fn rows_at(commits: [Commit], position: Int) -> List<Text> {
  if position == 0 { return [] }
  state = commits[position - 1].after
  state.keys().sorted_by(id => (id.is_order, id.number)).map(id => {
    row = image(id, state[id])
    "\{\"table\":\"{row.table}\",\"row\":{row.json}}"
  })
}

// Returns true if the two commits have to be applied in the source's order.
pub fn are_dependent(a: Commit, b: Commit) -> Bool {
  a.touched.any(id => b.touched.has(id))
    or a.moved_links(false).any(email => b.moved_links(false).has(email))
    or a.moved_links(true).any(user => b.creates_or_deletes(user))
    or b.moved_links(true).any(user => a.creates_or_deletes(user))
}

// The emails that a user gave up or took, or the users that an order left or joined.
fn Commit.moved_links(self, of_orders: Bool) -> List<Int> {
  var links = List<Int>()
  for id in @touched {
    both = [@before.get(id)?.link, @after.get(id)?.link]
    if id.is_order == of_orders and both[0] != both[1] {
      links.append(both.filter_map(link => link))
    }
  }

  links
}

fn Commit.creates_or_deletes(self, user: Int) -> Bool {
  id = Id { is_order: false, number: user }
  @before.has(id) != @after.has(id)
}
