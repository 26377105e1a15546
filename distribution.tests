import ./model

test "a histogram is scaled to add up to 1" {
  expect Distribution.of_weights([6.0, 0.0, 1.0, 1.0]).probabilities == [0.75, 0.0, 0.125, 0.125]
}

test "each level has the chance of reaching it, and the sales lost above it" {
  tails = Distribution.of_weights([2.0, 1.0, 0.0, 1.0]).tails()
  expect tails.at(0) == Tail { probability: 1.0, lost_sales: 1.0 }
  expect tails.at(1) == Tail { probability: 0.5, lost_sales: 0.5 }
  expect tails.at(2) == Tail { probability: 0.25, lost_sales: 0.25 }
  expect tails.at(3) == Tail { probability: 0.25, lost_sales: 0.0 }
  expect tails.at(4) == Tail {}
}

test "a tail far smaller than the rounding of 1 is kept" {
  tails = Distribution.of_weights([1.0, 0.0, 1e-200]).tails()
  expect tails.at(1) == Tail { probability: 1e-200, lost_sales: 1e-200 }
}

fn coin() -> Day { Day.of_weights([1.0, 1.0]) }

test "two days are convolved" {
  demand = Distribution.before_delivery([coin()], [0.0, 0.0, 1.0], 10)
  expect demand.probabilities == [0.25, 0.5, 0.25] and demand.overflow == Tail {}
}

test "delivery times are mixed by their probabilities" {
  demand = Distribution.before_delivery([coin()], [0.25, 0.25, 0.5], 10)
  expect demand.probabilities == [0.5, 0.375, 0.125]
}

test "days are used in order, and then start again" {
  days = [Day.of_weights([0.0, 1.0]), Day.of_weights([0.0, 0.0, 0.0, 1.0])]
  demand = Distribution.before_delivery(days, [0.0, 0.125, 0.375, 0.5], 10)
  expect demand.probabilities == [0.0, 0.125, 0.0, 0.0, 0.375, 0.5]
}

test "what doesn't fit is kept as overflow" {
  demand = Distribution.before_delivery([coin()], [0.0, 0.0, 0.0, 1.0], 2)
  expect demand.probabilities == [0.125, 0.375]
  expect demand.overflow == Tail { probability: 0.5, lost_sales: 0.125 }
}

type Limit = Int where 0 <= it <= 12

test "any limit gives the model's probabilities and lost sales" (
  histograms: model.Histograms,
  delivery: model.Weights,
  limit: Limit,
) {
  all = model.outcomes(histograms, delivery)
  days = histograms.map(weights => Day.of_weights(model.floats(weights)))
  demand = Distribution.before_delivery(days, model.shares(delivery), limit)
  for level in 0..limit {
    probability = demand.probabilities.get(level) else 0.0
    expect model.is_close(probability, model.chance(all, units => units == level))
  }

  for level in 0..=limit {
    tail = demand.tails().at(level)
    expect model.is_close(tail.probability, model.chance(all, units => units >= level))
    expect model.is_close(tail.lost_sales, model.lost_sales(all, level))
  }
}
