// What the three calls for one store put in the job's array. The other topics are in tests/.
//
// These stay beside restock.stet, because the calls that Stet generates for its tested claims
// seldom have a usable store without them.

import random
import ./model
import ./tests/calls { if_sent }
import ./tests/expectations { expect_buffers_agree, expect_sent_agrees }
import ./tests/stores { Sample, Small, exactly, lumpy, lumpy_on_the_road, selling, store_of }

test "a long buffer gets the whole distribution, and then zeros" {
  var buffer = List.filled(11, 7.0)
  expect demand_before_delivery(lumpy, edit buffer) == Tail {}
  expect buffer == [0.65625, 0.0, 0.0, 0.0, 0.3125, 0.0, 0.0, 0.0, 0.03125, 0.0, 0.0]
}

test "a short buffer has the rest of the distribution reported" {
  var buffer = List.filled(5, 7.0)
  tail = demand_before_delivery(lumpy, edit buffer)
  expect buffer == [0.65625, 0.0, 0.0, 0.0, 0.3125]
  expect tail == Tail { probability: 0.03125, lost_sales: 0.09375 }
}

test "an empty buffer has the whole distribution reported, with the mean" {
  var buffer = List<F64>()
  expect demand_before_delivery(lumpy, edit buffer) == Tail { probability: 1.0, lost_sales: 1.5 }
}

test "lost sales count the demand beyond the buffer's end" {
  var buffer = List.filled(3, 7.0)
  tail = expected_lost_sales(lumpy, edit buffer)
  expect buffer == [1.5, 1.15625, 0.8125]
  expect tail == Tail { probability: 0.34375, lost_sales: 0.46875 }
}

test "a histogram that was cut short is scaled up, and has no tail of its own" {
  store = selling([0.5, 0.3], delivery: exactly(2))
  var chances = List.filled(2, 7.0), lost_sales = List.filled(3, 7.0)
  tail = demand_before_delivery(store, edit chances)
  expect model.is_close(chances[0], 0.390625) and model.is_close(chances[1], 0.46875)
  expect model.is_close(tail.probability, 0.140625) and tail.lost_sales == 0.0

  _ = expected_lost_sales(store, edit lost_sales)
  for level, lost in [0.75, 0.140625, 0.0] { expect model.is_close(lost_sales[level], lost) }
}

test "each day of a long wait has its own histogram" {
  // The first day always sells 1 unit, the second 2, and so on.
  days = each(7, 30, 365)
  wait = each(6, 7, 8, 29, 364, 1000)
  daily_sales = List.filled_by(days, day => exactly(day + 1))
  (rounds, rest) = (wait / days, wait % days)
  sold = rounds * days * (days + 1) / 2 + rest * (rest + 1) / 2

  var buffer = List.filled(20, 7.0)
  tail = expected_lost_sales(Store { ..lumpy, daily_sales, delivery: exactly(wait) }, edit buffer)
  expect buffer == List.filled_by(20, stock => F64(sold - stock))
  expect tail == Tail { probability: 1.0, lost_sales: F64(sold - 20) }
}

test "buffers of any size agree with the model" (sample: Sample, size: Small) {
  expect_buffers_agree(sample.store(), model.outcomes(sample.histograms, sample.delivery), size)
}

test "a week of histograms and a wait of weeks agree with the model" (seed: u64) {
  var rng = random.new(seed)
  forecast = model.any_forecast(edit rng)
  all = model.day_by_day(forecast.histograms, forecast.delivery)
  expect_buffers_agree(store_of(forecast), all, rng.below(all.size + 10))
}

// Each day's work, and the memory that a store keeps, go by the size of this list.
test "no room is spent on a demand larger than any that's possible" (seed: u64) {
  var rng = random.new(seed)
  forecast = model.any_forecast(edit rng)
  all = model.day_by_day(forecast.histograms, forecast.delivery)
  largest = all.find_last_where(outcome => outcome.probability > 0.0) else panic("no outcome")

  padded = model.Forecast {
    histograms: forecast.histograms.map(day => day + List.filled(rng.below(10), 0.0)),
    delivery: forecast.delivery + List.filled(rng.below(10), 0.0),
  }

  limit = rng.below(2 * all.size)
  demand = store_of(padded).checked_forecast().demand(limit)
  expect demand.probabilities.size == min(limit, largest + 1)
  expect demand == store_of(forecast).checked_forecast().demand(limit)
}

test "an arrival changes no answer of the calls that send nothing" (
  sample: Sample,
  arrival: model.Weights,
  size: Small,
) {
  now = sample.store()
  later = Store { ..now, arrival: model.shares(arrival) }
  var first = List.filled(size, 7.0), second = List.filled(size, 7.0)
  expect demand_before_delivery(now, edit first) == demand_before_delivery(later, edit second)
  expect first == second
  expect expected_lost_sales(now, edit first) == expected_lost_sales(later, edit second)
  expect first == second
}

test "what's sent is added to the stock that's left, and saves nothing before it comes" {
  store = selling(exactly(1), delivery: exactly(6), arrival: exactly(2))
  expect if_sent(Store { ..store, stock: 3 }, size: 6)
    == ([3.0, 2.0, 1.0, 0.0, 0.0, 0.0], Shortfall { early_loss: 0.0, need: Tail {} })
  expect if_sent(Store { ..store, stock: 1 }, size: 6)
    == ([5.0, 4.0, 3.0, 2.0, 1.0, 1.0], Shortfall { early_loss: 1.0, need: Tail {} })
}

test "need beyond the buffer's end is reported, and counted in the lost sales" {
  (lost_sales, shortfall) = if_sent(lumpy_on_the_road, size: 3)
  expect lost_sales == [1.484375, 1.154296875, 0.82421875] and shortfall.early_loss == 0.53125
  expect shortfall.need == Tail { probability: 0.095703125, lost_sales: 0.197265625 }
  expect if_sent(lumpy_on_the_road, size: 0).1
    == Shortfall { early_loss: 0.53125, need: Tail { probability: 1.0, lost_sales: 0.953125 } }
}

test "with no wait, what's sent counts as stock" (sample: Sample, size: Small) {
  store = Store { ..sample.store(), arrival: each([], [1.0], [1.0, 0.0, 0.0]) }
  var by_stock = List.filled(store.stock + size + 1, 7.0)
  need = expected_lost_sales(store, edit by_stock)
  (lost_sales, shortfall) = if_sent(store, size: size + 1)
  expect lost_sales == by_stock[store.stock..] and shortfall == Shortfall { early_loss: 0.0, need }
}

test "the lost sales for each amount that's sent agree with the model" (
  sample: Sample,
  arrival: model.Weights,
  size: Small,
) {
  expect_sent_agrees(Store { ..sample.store(), arrival: model.shares(arrival) }, size)
}

test "an arrival during a wait of weeks agrees with the model" (seed: u64) {
  var rng = random.new(seed)
  store = store_of(model.any_forecast(edit rng), stock: u32(rng.below(40)))
  expect_sent_agrees(Store { ..store, arrival: model.any_arrival(edit rng) }, rng.below(200))
}

test "an arrival's rounding is scaled away, and zeros at its end change nothing" {
  half = each(0.4999996, 0.5000004)
  expect if_sent(Store { ..lumpy, arrival: [half, half] + List.filled(each(0, 9), 0.0) }, size: 3)
    == if_sent(Store { ..lumpy, arrival: [0.5, 0.5] }, size: 3)
}
