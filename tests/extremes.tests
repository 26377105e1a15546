// Chances at the ends of what a float can hold. A tiny one is kept, and a certain one isn't
// above 1.

import ../distribution { Tail }
import ../model
import ../restock { Shortfall, demand_before_delivery, expected_lost_sales }
import ../store { Store }
import ./calls { allocated, if_sent, outlooks }
import ./expectations { expect_buffers_agree, expect_sent_agrees }
import ./stores { Small, SmallCase, exactly, lumpy, selling, store_of }

// From too small to change a sum of 1, down to the smallest float.
fn tiny_chance() -> F64 { each(1e-17, 1e-30, 1e-100, 1e-300, 5e-324) }

// Checks a store that sells nothing, except for a tiny chance of 3 units.
fn expect_kept(store: Store, tiny: F64) {
  var long = List.filled(5, 7.0), short = List.filled(2, 7.0)
  expect demand_before_delivery(store, edit long) == Tail {}
  expect long == [1.0, 0.0, 0.0, tiny, 0.0]
  expect demand_before_delivery(store, edit short) == Tail { probability: tiny, lost_sales: tiny }
  expect expected_lost_sales(store, edit short) == Tail { probability: tiny, lost_sales: tiny }
  expect short == [3.0 * tiny, 2.0 * tiny]
}

test "a tiny chance of a sale is kept, on whichever day it falls" {
  tiny = tiny_chance()
  var daily_sales = List.filled(7, exactly(0))
  daily_sales[each(0, 3, 6)] = [1.0, 0.0, 0.0, tiny]
  expect_kept(Store { ..lumpy, daily_sales, delivery: exactly(7) }, tiny)
}

test "a tiny chance of a late delivery is kept" {
  tiny = tiny_chance()
  daily_sales = List.filled(4, exactly(0)) + [exactly(3), exactly(0)]
  delivery = exactly(2) + List.filled(each(2, 3), 0.0) + [tiny]
  expect_kept(Store { ..lumpy, daily_sales, delivery }, tiny)
}

test "a tiny chance of arriving in time, or too late, is kept" {
  tiny = tiny_chance()
  rarely_in_time = selling(exactly(1), delivery: exactly(3), arrival: [0.0, tiny, 0.0, 1.0])
  expect if_sent(rarely_in_time, size: 1).1
    == Shortfall { early_loss: 3.0, need: Tail { probability: tiny, lost_sales: tiny } }

  rarely_late = selling(exactly(1), delivery: exactly(3), arrival: [1.0, 0.0, 0.0, 0.0, tiny])
  expect if_sent(rarely_late, size: 4)
    == ([3.0, 2.0, 1.0, 3.0 * tiny], Shortfall { early_loss: 3.0 * tiny, need: Tail {} })
}

test "the smallest saving comes before none at all" {
  closed = Store { ..lumpy, daily_sales: [[1.0]] }
  rare = Store { ..lumpy, daily_sales: [[1.0, 0.0, tiny_chance()]], delivery: exactly(1) }
  expect allocated([closed, rare], supply: 2, case_size: 1) == ([0, 2], 0)
}

test "the smallest chance of arriving in time beats none, however large the early loss" {
  too_late = selling(exactly(1), delivery: exactly(1000), arrival: exactly(1000))
  in_time = Store { ..too_late, arrival: [0.0, tiny_chance()] + exactly(1000) }
  expect allocated([too_late, in_time], supply: 2) == ([0, 2], 0)
}

fn powers_of_two(exponents: [Int]) -> List<F64> { exponents.map(power => F64(2).pow(F64(power))) }

// Those weights, scaled to add up to 1.
fn chances(exponents: [Int]) -> List<F64> {
  weights = powers_of_two(exponents)
  weights.map(weight => weight / weights.sum())
}

// Five of these powers of two can be multiplied, for four days and a delivery, and still be a
// normal float.
type RareExponent = Int where -200 <= it <= 0
type RareExponents = List<RareExponent> where 1 <= it.size <= 5

test "rare sales and rare delays agree with the model" (
  days: [RareExponents; 3],
  waits: RareExponents,
  size: Small,
) {
  forecast = model.Forecast {
    histograms: days.map(day => powers_of_two(day)),
    delivery: chances(waits),
  }

  all = model.day_by_day(forecast.histograms, forecast.delivery)
  expect_buffers_agree(store_of(forecast), all, size)
}

// Six of these can be multiplied, for four days, a delivery and an arrival.
type LessRareExponent = Int where -165 <= it <= 0
type LessRareExponents = List<LessRareExponent> where 1 <= it.size <= 5

test "rare sales, delays and arrivals agree with the model" (
  days: [LessRareExponents; 3],
  waits: LessRareExponents,
  roads: LessRareExponents,
  stock: Small,
  size: Small,
) {
  daily_sales = days.map(day => chances(day))
  (delivery, arrival) = (chances(waits), chances(roads))
  expect_sent_agrees(Store { daily_sales, delivery, shelf_limit: 0, stock, arrival }, size)
}

// These powers of two go from the smallest float up to about 1e301.
type WildExponent = Int where -1074 <= it <= 1000
type WildExponents = List<WildExponent> where 1 <= it.size <= 12

test "weights of wildly different sizes lose no probability, and keep the savings in order" (
  sales: WildExponents,
  waits: WildExponents,
  stock: Small,
  case_size: SmallCase,
) {
  wild = selling(powers_of_two(sales), delivery: chances(waits), stock: stock, shelf_limit: 200)

  var probabilities = List.filled(stock, 7.0)
  tail = demand_before_delivery(wild, edit probabilities)
  expect model.is_close(probabilities.sum() + tail.probability, 1.0)

  // Savings that rounding had put out of order would panic here.
  expect allocated([wild, wild], supply: 40, case_size) == ([20, 20], 0)
}

test "arrivals of wildly different chances keep the savings and the losses in order" (
  sales: WildExponents,
  waits: WildExponents,
  roads: WildExponents,
  stock: Small,
  case_size: SmallCase,
) {
  wild = selling(
    chances(sales),
    delivery: chances(waits),
    arrival: chances(roads),
    stock: stock,
    shelf_limit: 200,
  )

  // Savings that rounding had put out of order would panic here.
  expect allocated([wild, wild], supply: 40, case_size) == ([20, 20], 0)

  found = outlooks([wild], supply: 3, case_size)[0]
  expect 0.0 <= found.early_loss <= found.lost_sales_after <= found.lost_sales_before
  expect 0.0 <= found.shortage_probability <= 1.0
  expect if_sent(wild, size: 20).1.early_loss == found.early_loss
}

fn expect_certain(probability: F64) { expect 1.0 - 1e-12 <= probability <= 1.0 }

// These delivery probabilities add up to just over 1 once they're scaled.
const just_over_1: List<F64> = [0.0, 0.6, 0.3, 0.1]

test "a certain shortage has a probability of at most 1" {
  store = selling(exactly(1), delivery: just_over_1, shelf_limit: 24)
  expect_certain(outlooks([store], supply: 0, case_size: 1)[0].shortage_probability)
}

test "a tail that's certain has a probability of at most 1" {
  store = selling(exactly(1), delivery: just_over_1, shelf_limit: 24)
  var buffer = List.filled(each(0, 1), 7.0)
  expect_certain(demand_before_delivery(store, edit buffer).probability)
  expect_certain(expected_lost_sales(store, edit buffer).probability)
}

test "a demand that's certain has a probability of at most 1" {
  store = selling(exactly(0), delivery: just_over_1, shelf_limit: 24)
  var buffer = List.filled(1, 7.0)
  _ = demand_before_delivery(store, edit buffer)
  expect_certain(buffer[0])
}
