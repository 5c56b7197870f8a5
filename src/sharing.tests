test "with enough for all, everyone gets what they need" {
  expect by_need(100, [10, 0, 30]) == [10, 0, 30]
  expect by_need(40, [10, 0, 30]) == [10, 0, 30]
}

test "a shortage is shared in proportion to need" {
  expect by_need(20, [10, 0, 30]) == [5, 0, 15]
  expect by_need(20, [30, 0, 10]) == [15, 0, 5]
  expect by_need(0, [10, 30]) == [0, 0]
}

test "in a tie, the odd unit goes to nobody" {
  expect by_need(7, [5, 5]) == [3, 3]
  expect by_need(1, [5, 5]) == [0, 0]
}

test "nobody needs anything" {
  expect by_need(each(0, 9), []) == []
  expect by_need(each(0, 9), [0, 0]) == [0, 0]
}

test "large amounts are shared exactly" {
  expect by_need(1 << 50, [1 << 50, 3 << 50]) == [1 << 48, 3 << 48]
}
