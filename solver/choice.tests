import ./assignment { Lot }

// Each group has one unit for each of the requirements that it lists, and each of those needs one.
fn choose_among(groups: [List<Int>], requirement_count: Int) -> Choice {
  var listed = Catalog.new()
  for stocked in groups {
    listed.add(stocked.map(r => Lot { quantity: 1, suits: [r] }), stocked.size)
  }

  choose_groups(listed, List<Count>.filled(requirement_count, 1))
}

test "no group is chosen if no place can be filled" {
  expect choose_among([], 2) == Choice { groups: [], is_sure: true }
}

test "the earliest group that's enough is chosen, though it leaves a place unfilled" {
  expect choose_among([[0], [0, 1], [1, 0]], 3) == Choice { groups: [1], is_sure: true }
}

test "the largest group is left out if later ones make it needless" {
  groups: List<List<Int>> = [[0, 1, 3, 4], [0, 1, 2], [3, 4, 5]]
  expect choose_among(groups + List.filled(200, [0]), 6) == Choice { groups: [1, 2], is_sure: true }
}

// The first group has the most, but only the last `size` are enough with so few. Fillers come
// between them, to make up the number of groups.
fn choose_past_a_decoy(size: Int, group_count: Int) -> Choice {
  decoy: List<List<Int>> = [[0, 1, 3, 4], [2], [5]]
  best = List<List<Int>>.filled_by(size, at => [3 * at, 3 * at + 1, 3 * at + 2])
  fillers = List<List<Int>>.filled(group_count - decoy.size - size, [0])
  choose_among(decoy + fillers + best, 3 * size)
}

test "the best choice is found at each limit of what's tried" {
  (size, group_count) = each((2, 100), (3, 40), (4, 12), (9, 12))
  expect choose_past_a_decoy(size, group_count)
    == Choice { groups: List.filled_by(size, at => group_count - size + at), is_sure: true }
}

test "just past each limit, a choice is only sure if every smaller one was tried" {
  (size, group_count) = each((2, 101), (3, 41), (4, 13))
  found = choose_past_a_decoy(size, group_count)
  expect found.groups.size == size + 1 and not found.is_sure
  expect choose_among(List<List<Int>>.filled_by(group_count, at => [at % size]), size).is_sure
}
