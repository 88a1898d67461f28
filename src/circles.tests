type Node = Int where 0 <= it <= 5

// The nodes 0, 1 and 2 are a circle, and it leads to 3.
const ring: List<(Int, Int)> = [(0, 1), (1, 2), (2, 0), (2, 3)]

test "the check accepts the right circles, and not a split or a merged one" {
  expect check_circles(ring, [1, 1, 1, 0])
  expect not check_circles(ring, [2, 1, 1, 0])
  expect not check_circles(ring, [0, 0, 0, 0])
  expect not check_circles([(1, 0)], [0, 0]) and not check_circles([], [0, 0])
}

// The claim would also hold if the check refused everything.
test "the library's answer passes the check" (pairs: List<(Node, Node)>) {
  edges = pairs.map(pair => (Int(pair.0), Int(pair.1)))
  expect find_circles(6, edges).size == 6
}

test "a circle may be long" {
  edges = List.filled_by(10_000, node => (node, (node + 1) % 10_000))
  expect find_circles(10_000, edges).all(circle => circle == 0)
}
