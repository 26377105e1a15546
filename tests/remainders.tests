// A probability that's worked out as what's left, such as 1.0 - 0.8 - 0.2, can round to just below
// 0. In a delivery or an arrival, it counts as 0.

import random
import ../distribution { Tail }
import ../model
import ../restock {
  BadStore, Plan, Shortfall, allocate, demand_before_delivery, expected_lost_sales,
  lost_sales_if_sent,
}
import ../store { Store }
import ./calls { if_sent, refusal }
import ./stores { exactly, lumpy, selling, store_of }

// What each of the four calls returns for a store, and leaves in its array.
data Answers { tails: List<Tail>, shortfall: Shortfall, plan: Plan, arrays: List<List<F64>> }

fn answers(store: Store) -> Answers {
  var chances = List.filled(6, 7.0), lost = List.filled(6, 7.0), cases = List.filled(2, u32(7))
  tails: List<Tail> = [
    demand_before_delivery(store, edit chances),
    expected_lost_sales(store, edit lost),
  ]
  (lost_if_sent, shortfall) = if_sent(store, size: 6)
  plan = allocate([store, lumpy], 3, 1, edit cases)
  Answers { tails, shortfall, plan, arrays: [chances, lost, lost_if_sent, cases.map(n => F64(n))] }
}

fn ending_in(remainder: F64) -> List<F64> { [0.0, 0.8, 0.2, remainder] }

test "a delivery's remainder that's just below 0 counts as 0" {
  plain = selling(exactly(1), delivery: ending_in(0.0), shelf_limit: 40)
  found = answers(Store { ..plain, delivery: ending_in(each(1.0 - 0.8 - 0.2, -1e-9)) })
  expect found == answers(plain)
  expect found.plan.outlooks[0].lost_sales_before.is_near(1.2, 1e-12)
}

test "an arrival's remainder that's just below 0 counts as 0" {
  plain = selling(exactly(1), arrival: ending_in(0.0), shelf_limit: 40)
  found = answers(Store { ..plain, arrival: ending_in(each(1.0 - 0.8 - 0.2, -1e-9)) })
  expect found == answers(plain)
  expect found.shortfall.early_loss.is_near(1.2, 1e-12)
}

test "a probability that's more than a billionth below 0 is refused, and so is any negative weight" {
  waits = ending_in(each(-2e-9, F64(-1e-9).nextafter(-1.0)))
  expect refusal([selling(exactly(1), delivery: waits)])
    == BadStore { store: 0, problem: :bad_delivery_probability(3) }
  expect refusal([selling(exactly(1), arrival: waits)])
    == BadStore { store: 0, problem: :bad_arrival_probability(3) }
  expect refusal([selling([0.8, 0.2, 1.0 - 0.8 - 0.2])])
    == BadStore { store: 0, problem: :bad_weight(0, 2) }
}

// Takes each zero below 0, by anything from the smallest float up to a billionth.
fn with_remainders(edit rng: random.Rng, waits: [F64]) -> List<F64> {
  waits.map(chance => match rng.below(3) {
    _ if chance != 0.0 => chance
    0 => -1e-9
    1 => -1e-9 * rng.float()
    else => F64(-1e-9).ldexp(-rng.below(1045))
  })
}

test "remainders on any days change no answer, however many there are" (seed: u64) {
  var rng = random.new(seed)
  var plain = store_of(model.any_forecast(edit rng), stock: u32(rng.below(5)), shelf_limit: 12)
  plain.arrival = if rng.below(4) == 0 { [] } else { model.any_arrival(edit rng) }
  plain.delivery += List.filled(rng.below(2) * rng.below(300), 0.0)

  delivery = with_remainders(edit rng, plain.delivery)
  arrival = with_remainders(edit rng, plain.arrival)
  expect answers(Store { ..plain, delivery, arrival }) == answers(plain)
}

test "remainders don't count toward a total, or toward what it may be off by" {
  start: List<F64> = each([0.5, 0.499998], [0.5, 0.499997], [0.5, 0.500003], [0.0], [0.5, -0.5])
  waits = start + List.filled(each(1, 3000), -1e-9)
  expect refusal([selling(exactly(1), delivery: waits)])
    == refusal([selling(exactly(1), delivery: start)])
  expect refusal([selling(exactly(1), arrival: waits)])
    == refusal([selling(exactly(1), arrival: start)])
}

test "an arrival that's sure to be today, but for rounding, is the same as none" {
  expect answers(selling(exactly(1), arrival: each([0.999999], [1.0, -1e-9])))
    == answers(selling(exactly(1)))
}

test "an arrival that has only a remainder adds up to 0, and every call refuses it" {
  store = selling(exactly(1), arrival: [-1e-9])
  var buffer = List.filled(2, 7.0)
  expect demand_before_delivery(store, edit buffer) fails :bad_arrival_total(total) and total == 0.0
  expect expected_lost_sales(store, edit buffer) fails :bad_arrival_total(total) and total == 0.0
  expect lost_sales_if_sent(store, edit buffer) fails :bad_arrival_total(total) and total == 0.0
  expect refusal([store]) is some(bad) and "{bad}" == "store 0: arrival adds up to 0, and not to 1"
}

test "the last day can take what's left of any whole percents" {
  first = each(0..=100)
  (a, b) = (F64(first) / 100.0, F64(100 - first) / 100.0)
  found = answers(selling(exactly(1), delivery: [0.0, a, b, 1.0 - a - b]))
  expect found.plan.outlooks[0].lost_sales_before.is_near(a + 2.0 * b, 1e-12)
}
