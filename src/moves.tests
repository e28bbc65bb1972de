// The depot is the first place, and `curves` has the stations' costs.
fn rebalanced(
  curves: [List<Int>],
  now: [Int],
  most_moves: Int? = none,
  worth: Int = 0,
  minimum: Size = 0,
) -> List<Int> {
  stations =
    curves.map(curve => Place.station(Costs { by_stock: curve.map(Integer.from_int) }, minimum))
  rebalance([Place.depot] + stations, now, most_moves, Integer.from_int(worth))
}

test "the moves that save the most are made first" {
  curves: List<List<Int>> = [[20, 11, 5, 3], [0, 1, 5]]
  expect rebalanced(curves, [1, 0, 2], most_moves: 0) == [1, 0, 2]
  expect rebalanced(curves, [1, 0, 2], most_moves: 1) == [1, 1, 1]
  expect rebalanced(curves, [1, 0, 2], most_moves: 2) == [1, 2, 0]
  expect rebalanced(curves, [1, 0, 2]) == [0, 3, 0]
}

test "a move has to save more than its worth, counting both of its ends" {
  curves: List<List<Int>> = [[3, 0], [0, 2]]
  expect rebalanced(curves, [0, 0, 1], worth: 4) == [0, 1, 0]
  expect rebalanced(curves, [0, 0, 1], worth: 5) == [0, 0, 1]
}

test "a bike that's of use is only taken once the depot is empty" {
  curves: List<List<Int>> = [[10, 5, 0], [1, 0]]
  expect rebalanced(curves, [1, 0, 1], most_moves: 1) == [0, 1, 1]
  expect rebalanced(curves, [1, 0, 1]) == [0, 2, 0]
}

test "the depot takes the bikes that do harm, however many it has" {
  expect rebalanced([[0, 0, 1, 2]], [1 << 55, 3]) == [(1 << 55) + 2, 1]
}

test "in a tie, the earlier place is the first to get a bike and the last to lose one" {
  expect rebalanced([[1, 0], [1, 0], [0, 0], [0, 0]], [1, 0, 0, 1, 1], most_moves: 1)
    == [1, 1, 0, 1, 0]
  expect rebalanced([[0, 0], [0, 1]], [0, 0, 1]) == [1, 0, 0]
}

test "with no bikes or no docks, nothing moves" {
  expect rebalanced([[5, 0]], [0, 0]) == [0, 0]
  expect rebalanced([[5]], [3, 0]) == [3, 0]
}

test "a station gets its minimum, even if that does harm or isn't worth a move" {
  expect rebalanced([[0, 5, 20]], [2, 0], minimum: 1) == [1, 1]
  expect rebalanced([[2, 1, 0]], [2, 0], worth: 9, minimum: 1) == [1, 1]
}

test "no station is collected down to less than its minimum" {
  expect rebalanced([[0, 5, 20], [90, 50, 10]], [0, 2, 1], minimum: 1) == [0, 1, 2]
}

test "the bikes for a minimum come from where they're missed least" {
  curves: List<List<Int>> = [[0, 0], [9, 5, 2], [9, 5, 4], [0, 0, 1]]
  expect rebalanced(curves, [1, 0, 2, 2, 2], worth: 9, minimum: 1) == [1, 1, 2, 2, 1]
  expect rebalanced(curves, [1, 0, 2, 2, 1], worth: 9, minimum: 1) == [0, 1, 2, 2, 1]
  expect rebalanced(curves, [0, 0, 2, 2, 1], worth: 9, minimum: 1) == [0, 1, 2, 1, 1]
}

test "the moves for a minimum come first, and count toward the limit" {
  curves: List<List<Int>> = [[0, 1], [90, 50, 20, 0]]
  expect rebalanced(curves, [3, 0, 1], most_moves: 1, minimum: 1) == [2, 1, 1]
  expect rebalanced(curves, [3, 0, 1], most_moves: 2, minimum: 1) == [1, 1, 2]
}
