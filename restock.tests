import ./model

// Sells 4 units on one day in four, and has one or two days to wait.
fn lumpy(stock: u32 = 0, shelf_limit: u32 = 12) -> Store {
  Store { daily_sales: [[3.0, 0.0, 0.0, 0.0, 1.0]], delivery: [0.0, 0.5, 0.5], shelf_limit, stock }
}

test "a long buffer gets the whole distribution, and then zeros" {
  var buffer = List.filled(11, 7.0)
  expect demand_before_delivery(lumpy(), edit buffer) == Tail {}
  expect buffer == [0.65625, 0.0, 0.0, 0.0, 0.3125, 0.0, 0.0, 0.0, 0.03125, 0.0, 0.0]
}

test "a short buffer has the rest reported" {
  var buffer = List.filled(5, 7.0)
  tail = demand_before_delivery(lumpy(), edit buffer)
  expect buffer == [0.65625, 0.0, 0.0, 0.0, 0.3125]
  expect tail == Tail { probability: 0.03125, lost_sales: 0.09375 }
}

test "an empty buffer has all of it reported, with the mean" {
  var buffer = List<F64>()
  expect demand_before_delivery(lumpy(), edit buffer) == Tail { probability: 1.0, lost_sales: 1.5 }
}

test "lost sales count the demand beyond the buffer's end" {
  var buffer = List.filled(3, 7.0)
  tail = expected_lost_sales(lumpy(), edit buffer)
  expect buffer == [1.5, 1.15625, 0.8125]
  expect tail == Tail { probability: 0.34375, lost_sales: 0.46875 }
}

test "a store that's refused leaves the buffer alone" {
  var buffer = List.filled(2, 7.0)
  bad = Store { ..lumpy(), daily_sales: [] }
  expect demand_before_delivery(bad, edit buffer) fails :no_histograms
  expect expected_lost_sales(bad, edit buffer) fails :no_histograms
  expect buffer == [7.0, 7.0]
}

type Small = u32 where it <= 12

data Sample {
  histograms: model.Histograms,
  delivery: model.Weights,
  shelf_limit: Small,
  stock: Small,
}

fn Sample.store(self) -> Store {
  Store {
    daily_sales: @histograms.map(weights => model.floats(weights)),
    delivery: model.shares(@delivery),
    shelf_limit: @shelf_limit,
    stock: @stock,
  }
}

test "buffers of any size agree with the model" (sample: Sample, size: Small) {
  all = model.outcomes(sample.histograms, sample.delivery)
  var probabilities = List.filled(size, 7.0), lost_sales = List.filled(size, 7.0)
  tail = demand_before_delivery(sample.store(), edit probabilities)
  expect expected_lost_sales(sample.store(), edit lost_sales) == tail
  expect model.is_close(tail.probability, model.chance(all, units => units >= size))
  expect model.is_close(tail.lost_sales, model.lost_sales(all, size))
  for level in 0..Int(size) {
    expect model.is_close(probabilities[level], model.chance(all, units => units == level))
    expect model.is_close(lost_sales[level], model.lost_sales(all, level))
  }
}
