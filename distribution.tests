test "a histogram is scaled to add up to 1" {
  expect Distribution.of_weights([6.0, 0.0, 1.0, 1.0]).probabilities == [0.75, 0.0, 0.125, 0.125]
}

test "each level has the chance of reaching it, and the sales lost above it" {
  tails = Distribution.of_weights([2.0, 1.0, 0.0, 1.0]).tails()
  expect tails.at(0) == Tail { probability: 1.0, lost_sales: 1.0 }
  expect tails.at(1) == Tail { probability: 0.5, lost_sales: 0.5 }
  expect tails.at(2) == Tail { probability: 0.25, lost_sales: 0.25 }
  expect tails.at(3) == Tail { probability: 0.25, lost_sales: 0.0 }
  expect tails.at(4) == Tail {}
}

test "a tail far smaller than the rounding of 1 is kept" {
  tails = Distribution.of_weights([1.0, 0.0, 1e-200]).tails()
  expect tails.at(1) == Tail { probability: 1e-200, lost_sales: 1e-200 }
}
