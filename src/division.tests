import big { Integer }

fn divide_among(curves: [List<Int>], fleet: Size) -> Division {
  divide(curves.map(curve => Costs { by_stock: curve.map(Integer.from_int) }), fleet)
}

test "each bike goes where it saves the most" {
  curves: List<List<Int>> = [[10, 5, 3, 2], [10, 6, 3, 3]]
  expect divide_among(curves, 0) == Division { stocks: [0, 0], depot: 0 }
  expect divide_among(curves, 1) == Division { stocks: [1, 0], depot: 0 }
  expect divide_among(curves, 3) == Division { stocks: [1, 2], depot: 0 }
  expect divide_among(curves, 4) == Division { stocks: [2, 2], depot: 0 }
}

test "a bike stays in the depot if it has no dock, would save nothing or would do harm" {
  expect divide_among([[9, 1], [4, 3, 3], [2, 1, 5], [7]], 10)
    == Division { stocks: [1, 1, 1, 0], depot: 7 }
}

test "a tie goes to the earlier station" {
  expect divide_among([[2, 1], [2, 1], [2, 1]], 2) == Division { stocks: [1, 1, 0], depot: 0 }
}

test "with no stations, the whole fleet stays in the depot" {
  expect divide_among([], 1 << 56) == Division { stocks: [], depot: 1 << 56 }
}
