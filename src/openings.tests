import ./samples { row_of }

test "stands that touch only through another clearing are one opening" {
  forest = row_of([90, 90, 90, 90, 90])
  expect largest_opening(forest, [[0], [0], [0], [], [0]], 0)
    == Opening { stands: [0, 1, 2], area: 30 }
  expect largest_opening(forest, [[0], [], [0], [], [0]], 0).area == 10
}

test "an earlier cut joins an opening until it has regrown" {
  forest = row_of([90, 90, 90])
  expect largest_opening(forest, [[1], [0], [1]], 1).area == 30
  expect largest_opening(forest, [[2], [0], [2]], 2).area == 10
}

test "ground that was open before the plan counts, even if it's protected" {
  var forest = row_of([90, 3, 90])
  forest.stands[1].is_protected = each(false, true)
  expect largest_opening(forest, [[0], [], [0]], 0).area == 30
}

test "a closed forest has no opening" {
  expect largest_opening(row_of([90, 90]), [[], [1]], 0) == Opening { stands: [], area: 0 }
  expect largest_opening(row_of([]), [], 0) == Opening { stands: [], area: 0 }
}

test "a ring, or a border that's listed twice, counts each stand once" {
  var forest = row_of([90, 90, 90])
  forest.borders.extend([(2, 0), (1, 0)])
  expect largest_opening(forest, [[0], [0], [0]], 0).area == 30
}

test "the largest opening is the one with the most area, and the first if two are level" {
  var forest = row_of([90, 90, 90, 90])
  forest.stands[3].area = 20
  expect largest_opening(forest, [[0], [0], [], [0]], 0) == Opening { stands: [0, 1], area: 20 }

  forest.stands[3].area = 20.01
  expect largest_opening(forest, [[0], [0], [], [0]], 0) == Opening { stands: [3], area: 20.01 }
}
