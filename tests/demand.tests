// A store's demand before its next delivery, and its lost sales at each level of stock.

import random
import ../distribution { Tail }
import ../model
import ../restock { demand_before_delivery, expected_lost_sales }
import ../store { Store }
import ./expectations { expect_buffers_agree }
import ./stores { Sample, Small, exactly, lumpy, store_of }

test "a long buffer gets the whole distribution, and then zeros" {
  var buffer = List.filled(11, 7.0)
  expect demand_before_delivery(lumpy, edit buffer) == Tail {}
  expect buffer == [0.65625, 0.0, 0.0, 0.0, 0.3125, 0.0, 0.0, 0.0, 0.03125, 0.0, 0.0]
}

test "a short buffer has the rest of the distribution reported" {
  var buffer = List.filled(5, 7.0)
  tail = demand_before_delivery(lumpy, edit buffer)
  expect buffer == [0.65625, 0.0, 0.0, 0.0, 0.3125]
  expect tail == Tail { probability: 0.03125, lost_sales: 0.09375 }
}

test "an empty buffer has the whole distribution reported, with the mean" {
  var buffer = List<F64>()
  expect demand_before_delivery(lumpy, edit buffer) == Tail { probability: 1.0, lost_sales: 1.5 }
}

test "lost sales count the demand beyond the buffer's end" {
  var buffer = List.filled(3, 7.0)
  tail = expected_lost_sales(lumpy, edit buffer)
  expect buffer == [1.5, 1.15625, 0.8125]
  expect tail == Tail { probability: 0.34375, lost_sales: 0.46875 }
}

test "each day of a long wait has its own histogram" {
  // The first day always sells 1 unit, the second 2, and so on.
  days = each(7, 30, 365)
  wait = each(6, 7, 8, 29, 364, 1000)
  daily_sales = List.filled_by(days, day => exactly(day + 1))
  (rounds, rest) = (wait / days, wait % days)
  sold = rounds * days * (days + 1) / 2 + rest * (rest + 1) / 2

  var buffer = List.filled(20, 7.0)
  tail = expected_lost_sales(Store { ..lumpy, daily_sales, delivery: exactly(wait) }, edit buffer)
  expect buffer == List.filled_by(20, stock => F64(sold - stock))
  expect tail == Tail { probability: 1.0, lost_sales: F64(sold - 20) }
}

test "buffers of any size agree with the model" (sample: Sample, size: Small) {
  expect_buffers_agree(sample.store(), model.outcomes(sample.histograms, sample.delivery), size)
}

test "a week of histograms and a wait of weeks agree with the model" (seed: u64) {
  var rng = random.new(seed)
  forecast = model.any_forecast(edit rng)
  all = model.day_by_day(forecast.histograms, forecast.delivery)
  expect_buffers_agree(store_of(forecast), all, rng.below(all.size + 10))
}

// Each day's work, and the memory that a store keeps, go by the size of this list.
test "no room is spent on a demand larger than any that's possible" (seed: u64) {
  var rng = random.new(seed)
  forecast = model.any_forecast(edit rng)
  all = model.day_by_day(forecast.histograms, forecast.delivery)
  largest = all.find_last_where(outcome => outcome.probability > 0.0) else panic("no outcome")

  padded = model.Forecast {
    histograms: forecast.histograms.map(day => day + List.filled(rng.below(10), 0.0)),
    delivery: forecast.delivery + List.filled(rng.below(10), 0.0),
  }

  limit = rng.below(2 * all.size)
  demand = store_of(padded).demand(limit)
  expect demand.probabilities.size == min(limit, largest + 1)
  expect demand == store_of(forecast).demand(limit)
}
