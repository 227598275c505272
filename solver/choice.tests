import ./assignment { Lot }

// Each group has one unit for each of the requirements that it lists, and each of those needs one.
fn choose_among(groups: [List<Int>], requirement_count: Int) -> Choice {
  var listed = Catalog.new()
  for stocked in groups {
    listed.add(stocked.map(r => Lot { quantity: 1, suits: [r] }))
  }

  choose_groups(listed, List<Count>.filled(requirement_count, 1))
}

test "no group is chosen if no place can be filled" {
  expect choose_among([], 2) == Choice { groups: [], is_sure: true }
}

test "the earliest group that's enough is chosen, though it leaves a place unfilled" {
  expect choose_among([[0], [0, 1], [1, 0]], 3) == Choice { groups: [1], is_sure: true }
}

test "the largest group is left out if later ones make it needless" {
  groups: List<List<Int>> = [[0, 1, 3, 4], [0, 1, 2], [3, 4, 5]]
  expect choose_among(groups + List.filled(200, [0]), 6) == Choice { groups: [1, 2], is_sure: true }
}

test "among many groups, the choice may be too large, and then it isn't sure" {
  // Groups 3 and 4 would do, but the largest leads away from them.
  groups: List<List<Int>> = [[0, 1, 3, 4], [2], [5], [0, 1, 2], [3, 4, 5]]
  expect choose_among(groups + List.filled(200, [0]), 6)
    == Choice { groups: [0, 1, 2], is_sure: false }
}
