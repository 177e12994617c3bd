fn tally(worked: Size = 0, failed: Size = 0, not_reached: Size = 0, missing: Size = 0) -> Tally {
  Tally { worked, failed, not_reached, missing }
}

test "two-thirds is rounded up" {
  expect [1, 2, 3, 4, 5, 6, 7, 100].map(n => tally(missing: n).needed())
    == [1, 2, 2, 3, 4, 4, 5, 67]
}

test "exactly two-thirds solves a problem, whatever the rest say" {
  expect tally(worked: 2, failed: 1).outcome() is :solved
  expect tally(worked: 4, not_reached: 1, missing: 1).outcome() is :solved
}

test "it's two-thirds of the backers, and not of those who answered" {
  expect tally(worked: 3, missing: 2).outcome() is :undecided
  expect tally(worked: 3, not_reached: 2).outcome() is :undecided
}

test "a remedy fails when more than a third say so" {
  expect tally(failed: 2, missing: 4).outcome() is :undecided
  expect tally(failed: 3, missing: 3).outcome() is :failed
  expect tally(worked: 1, failed: 1).outcome() is :failed
}

test "nothing is decided by nobody" { expect tally().outcome() is :undecided }
