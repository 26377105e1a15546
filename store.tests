import random

const nan = 0.0 / 0.0

fn store_with(daily_sales: List<List<F64>>, delivery: List<F64>) -> Store {
  Store { daily_sales, delivery, shelf_limit: 10, stock: 0 }
}

fn refusal(store: Store) -> Problem? {
  _ = store.checked_forecast() catch problem { return problem }
  none
}

test "a bad weight is refused, with its place" {
  bad = each(-1.0, -1e-300, nan, F64.infinity(), -F64.infinity())
  expect store_with([[1.0], [5.0, 2.0, bad]], [1.0]).checked_forecast() fails :bad_weight(1, 2)
}

test "a bad probability is refused, with its place, but not one that's only just below 0" {
  bad = each(-1.0, -2e-9, nan, F64.infinity(), -F64.infinity())
  expect store_with([[1.0]], [1.0, bad]).checked_forecast() fails :bad_delivery_probability(1)
  expect refusal(store_with([[1.0]], [1.0, -1e-300])) is none
}

test "of several problems, the first is reported" {
  expect refusal(store_with([[1.0], [1.0, -1.0, nan], [nan], []], [nan])) == :bad_weight(1, 1)
  expect refusal(store_with([[1.0], [0.0], [nan], []], [nan])) == :bad_histogram_total(1)
  expect refusal(store_with([[1.0]], [0.5, -1.0, nan, 9.0])) == :bad_delivery_probability(1)
  expect refusal(store_with([], [nan])) == :no_histograms
}

test "a store has to have some record of its sales" {
  expect store_with([], [1.0]).checked_forecast() fails :no_histograms
  expect store_with([[1.0], []], [1.0]).checked_forecast() fails :bad_histogram_total(1)
  expect store_with([[0.0, 0.0]], [1.0]).checked_forecast() fails :bad_histogram_total(0)
}

test "weights can be on any scale at which they can be added" {
  weight = each(5e-324, 1.0, 8e307)
  expect store_with([[weight, weight]], [0.0, 1.0]).checked_forecast().demand(4).probabilities
    == [0.5, 0.5]
  expect store_with([[1e308, 1e308]], [1.0]).checked_forecast() fails :bad_histogram_total(0)
}

test "delivery probabilities have to add up to 1" {
  expect refusal(store_with([[1.0]], [])) == :bad_delivery_total(0.0)
  expect refusal(store_with([[1.0]], [0.5, 0.25])) == :bad_delivery_total(0.75)
  sum = each(0.999998, 1.000002)
  expect refusal(store_with([[1.0]], [sum])) == :bad_delivery_total(sum)
}

test "rounding in the delivery probabilities is scaled away" {
  half = each(0.4999996, 0.5000004)
  expect store_with([[0.0, 1.0]], [half, half]).checked_forecast().demand(4).probabilities
    == [0.5, 0.5]
}

test "thirds that were written with six decimals are accepted" {
  expect refusal(store_with([[1.0]], [0.0, 0.333333, 0.333333, 0.333333])) is none
  expect refusal(store_with([[1.0]], [0.0, 0.333334, 0.333333, 0.333334])) is none
}

test "sixths that were written with six decimals are accepted, and scaled" {
  store = store_with([[0.0, 1.0]], [0.0] + List.filled(6, 0.166667))
  expect store.checked_forecast().demand(0).overflow.lost_sales.is_near(3.5, 1e-12)
}

test "each day of a possible delivery allows a millionth, and the other days don't" {
  zeros = List.filled(each(0, 10), 0.0)
  expect refusal(store_with([[1.0]], [0.5, 0.499998] + zeros)) is none
  expect refusal(store_with([[1.0]], [0.5, 0.499997] + zeros)) is some(:bad_delivery_total(_))
}

test "any delivery probabilities are accepted once they're rounded to six decimals" (seed: u64) {
  var rng = random.new(seed)
  heaviest = each(1, 100)  // Days that are all alike are all rounded the same way.
  weights = List.filled_by(1 + rng.below(each(10, 2000)), _ => F64(1 + rng.below(heaviest)))
  whole = weights.sum()
  expect refusal(store_with([[1.0]], weights.map(weight => (weight / whole).round_to(6)))) is none
}

test "six decimals aren't enough if days that are possible round to 0" {
  delivery = [0.0, 0.0, 0.0, 0.99999] + List.filled(30, 0.00001 / 30.0)
  expect refusal(store_with([[1.0]], delivery)) is none
  expect refusal(store_with([[1.0]], delivery.map(chance => chance.round_to(6))))
    == :bad_delivery_total(0.99999)
}

test "delivery probabilities are judged by their exact total" (seed: u64) {
  var rng = random.new(seed)
  days = each(1 + rng.below(5), 1 + rng.below(400), 999 + rng.below(3), 1000 + rng.below(2000))

  // The total is counted in whole hundred-millionths, so a millionth is 100 and nothing is rounded.
  one = 100_000_000
  allowed = min(100 * days, 100_000)
  off = each(-1, 1) * each(0, allowed - 1, allowed, allowed + 1, 2 * allowed)

  var parts = List.filled(rng.below(10), 0), left = one + off
  for days_left in reverse 2..=days {
    part = 1 + rng.below(left / days_left)
    parts.push(part)
    left -= part
  }

  parts.push(left)
  rng.shuffle(edit parts)
  store = store_with([[1.0]], parts.map(part => F64(part) / F64(one)))
  expect (refusal(store) is none) == (off.abs() <= allowed)
}

fn arriving(arrival: List<F64>) -> Store { Store { ..store_with([[1.0]], [1.0]), arrival } }

test "a bad arrival is refused, and named as the arrival" {
  expect refusal(arriving([0.5, 0.4])) == :bad_arrival_total(0.9)
  expect refusal(arriving([0.0, 0.0])) == :bad_arrival_total(0.0)
  expect refusal(arriving([1.5, -0.5])) == :bad_arrival_probability(1)
  expect refusal(arriving([each(nan, F64.infinity())])) == :bad_arrival_probability(0)
}

test "the arrival is checked after the histograms and the delivery" {
  store = arriving(each([0.5], [nan]))
  expect refusal(Store { ..store, delivery: [0.5] }) == :bad_delivery_total(0.5)
  expect refusal(Store { ..store, daily_sales: [] }) == :no_histograms
}

test "an arrival may be empty, or be off by a millionth for each of its own days" {
  expect refusal(arriving([])) is none
  expect refusal(arriving([0.0] + List.filled(6, 0.166667))) is none
  expect refusal(arriving([0.5, 0.499998, 0.0])) is none
  expect refusal(arriving([0.5, 0.499997, 0.0])) is some(:bad_arrival_total(_))
}

test "a problem's message names the field" {
  expect "{Problem.no_histograms}" == "daily_sales has no histograms"
  expect "{Problem.bad_weight(1, 2)}" == "daily_sales[1][2] is negative or isn't finite"
  expect "{Problem.bad_histogram_total(3)}"
    == "daily_sales[3] has to add up to a finite number above 0"
  expect "{Problem.bad_delivery_probability(4)}" == "delivery[4] is negative or isn't finite"
  expect "{Problem.bad_delivery_total(0.75)}" == "delivery adds up to 0.75, and not to 1"
  expect "{Problem.bad_arrival_probability(4)}" == "arrival[4] is negative or isn't finite"
  expect "{Problem.bad_arrival_total(0.75)}" == "arrival adds up to 0.75, and not to 1"
  expect "{Problem.bad_display_minimum(41, 40)}"
    == "display_minimum is 41, which is above the shelf limit of 40"
}
