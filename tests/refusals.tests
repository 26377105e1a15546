// What the four calls refuse, and that they then leave the job's array alone. store.tests has the
// details of each check, and remainders.tests has the probabilities that are just below 0.

import ../restock {
  BadStore, allocate, demand_before_delivery, expected_lost_sales, lost_sales_if_sent,
}
import ../store { Store }
import ./calls { allocated, refusal }
import ./stores { exactly, lumpy, selling }

test "a store that's refused leaves the buffer alone" {
  var buffer = List.filled(2, 7.0)
  bad = Store { ..lumpy, daily_sales: [] }
  expect demand_before_delivery(bad, edit buffer) fails :no_histograms
  expect expected_lost_sales(bad, edit buffer) fails :no_histograms
  expect buffer == [7.0, 7.0]
}

test "a bad store is named, even if it has no room, and nothing is allocated" {
  var cases: List<u32> = [7, 7]
  stores = [lumpy, Store { ..lumpy, shelf_limit: 0, daily_sales: [] }]
  expect allocate(stores, 3, 4, edit cases) fails BadStore { store: 1, problem: :no_histograms }
  expect cases == [7, 7]
}

test "of several bad stores, the first is named, with its own problem" {
  first = each(0..4)
  var stores = List.filled(6, lumpy)
  stores[first].delivery = [0.5]
  stores[4].daily_sales = []
  expect refusal(stores) == BadStore { store: first, problem: :bad_delivery_total(0.5) }
}

test "a long list of delivery times may be off by a thousandth, and no more" {
  short = Store { ..lumpy, delivery: List.filled(2000, 0.0004993) }
  expect refusal([short]) is some(BadStore { store: 0, problem: :bad_delivery_total(_) })

  near_enough = Store { ..lumpy, delivery: List.filled(2000, 0.0004996) }
  expect allocated([near_enough], supply: 1) == ([1], 0)
}

fn bad_arrival() -> List<F64> { each([0.5, 0.4], [0.0, 0.0], [1.5, -0.5], [0.0 / 0.0]) }

test "the calls for one store refuse a bad arrival, and leave the buffer alone" {
  var buffer = List.filled(2, 7.0)
  bad = Store { ..lumpy, arrival: bad_arrival() }
  expect demand_before_delivery(bad, edit buffer) fails :bad_arrival_total(_)
    | :bad_arrival_probability(_)
  expect expected_lost_sales(bad, edit buffer) fails :bad_arrival_total(_)
    | :bad_arrival_probability(_)
  expect lost_sales_if_sent(bad, edit buffer) fails :bad_arrival_total(_)
    | :bad_arrival_probability(_)
  expect buffer == [7.0, 7.0]
}

test "an allocation names the store with a bad arrival, or its delivery if that's bad too" {
  bad = Store { ..lumpy, arrival: bad_arrival() }
  expect refusal([lumpy, bad]) is some(refused) and "{refused}".starts_with("store 1: arrival")
  expect refusal([lumpy, Store { ..bad, delivery: [0.5] }])
    == BadStore { store: 1, problem: :bad_delivery_total(0.5) }
}

test "a minimum above the shelf limit is refused, before any later store" {
  minimum = each(41, u32.max_value())
  first = selling(exactly(0), minimum: minimum, shelf_limit: 40)
  second = selling(each(exactly(10), [0.0]), shelf_limit: 40)
  expect refusal([first, second], supply: 10)
    == BadStore { store: 0, problem: :bad_display_minimum(minimum, 40) }
}

test "a minimum above the shelf limit is refused whatever the stock, even if no case would fit" {
  (minimum, limit): (u32, u32) = each((11, 10), (u32.max_value(), 10), (20, 5), (20, 8))
  stock = each(0, 5, 20, u32.max_value())
  store = selling(exactly(1), stock: stock, minimum: minimum, shelf_limit: limit)
  expect refusal([selling(exactly(1)), store])
    == BadStore { store: 1, problem: :bad_display_minimum(minimum, limit) }
}

test "a minimum is a store's last problem" {
  bad = selling(exactly(0), arrival: [0.5], minimum: 41, shelf_limit: 40)
  expect refusal([bad, selling(exactly(10), shelf_limit: 40)])
    == BadStore { store: 0, problem: :bad_arrival_total(0.5) }
}

test "a minimum at the shelf limit is accepted, and so is any with a limit of 0" {
  other = selling(exactly(10), shelf_limit: 40)
  at_limit = selling(exactly(0), minimum: 40, shelf_limit: 40)
  expect allocated([at_limit, other], supply: 10) == ([10, 0], 0)

  kept_out = selling(exactly(0), minimum: 41, shelf_limit: 0)
  expect allocated([kept_out, other], supply: 10) == ([0, 10], 0)

  between_cases = selling(exactly(0), minimum: 10, shelf_limit: 10)
  expect allocated([between_cases, other], supply: 5) == ([2, 3], 0)
}
