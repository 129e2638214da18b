import ./shop { user_id }

// Each job is its ticks, and how it uses the parents with these numbers.
fn longest_of(jobs: [(Int, List<(Int, Access)>)]) -> List<Int> {
  var chains = Chains()
  for index, (ticks, accesses) in jobs {
    touched = Map.of(accesses, ((id, access)) => (Resource.parent(user_id(id)), access))
    chains.add(index + 1, ticks, touched)
  }

  chains.longest().map(link => Int(link.seq))
}

expect longest_of([]).is_empty()

test "a chain is as long as its ticks, and not its number of transactions" {
  expect longest_of([(1, [(1, :changes)]), (1, [(1, :changes)]), (3, [(2, :changes)])]) == [3]
  expect longest_of([(2, [(1, :changes)]), (2, [(1, :changes)]), (3, [(2, :changes)])]) == [1, 2]
}

test "a parent's delete follows its slowest child, and children don't follow each other" {
  expect longest_of([
    (1, [(1, :changes)]),
    (2, [(1, :relies_on)]),
    (5, [(1, :relies_on)]),
    (3, [(1, :relies_on)]),
    (1, [(1, :changes)]),
  ]) == [1, 3, 5]
}

test "of two chains that tie, the one that ended first is reported" {
  expect longest_of([(2, []), (2, [])]) == [1]
}
