test "the worst shortage is the one that cost the largest part of the population" {
  var hardship = Hardship()
  expect hardship.worst() is none
  hardship.add(:food, 1_000, 1_000_000)
  hardship.add(:oxygen, 500, 10_000)
  expect hardship.worst() == :oxygen
}

test "an old shortage gives way to a new one, but is never forgotten" {
  var hardship = Hardship()
  hardship.add(:oxygen, 1, 2)
  for _ in 0..10_000 { hardship.fade() }
  expect hardship.worst() == :oxygen
  hardship.add(:food, 1, 100)
  expect hardship.worst() == :food
}
