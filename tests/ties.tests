// Which savings tie, and how stores that tie share the supply. tie_rule.tests has the
// rounding itself.

import random
import ../model
import ../shelf { CaseSize }
import ../store { Store }
import ./calls { allocated, outlooks }
import ./stores { exactly, selling, store_of }

// Each store sells 10 units or more on every day, and has at least two days to wait.
const sure_sellers = {
  tops: List<List<F64>> = [[1.0, 1.0, 1.0], [1.0, 2.0, 4.0], [3.0, 3.0, 1.0], [5.0, 1.0, 3.0, 2.0]]
  tops.map(top => {
    selling(List.filled(10, 0.0) + top, delivery: [0.0, 0.0, 0.1, 0.2, 0.7], shelf_limit: 24)
  })
}

test "cases that are sure to sell are spread evenly" {
  expect allocated(sure_sellers, supply: 4) == ([1, 1, 1, 1], 0)
  expect allocated(sure_sellers, supply: 6) == ([2, 2, 1, 1], 0)
}

test "sure cases that a shelf has no room for are spread among the other stores" {
  var stores = sure_sellers
  stores[0].shelf_limit = 4
  expect allocated(stores, supply: 9) == ([1, 3, 3, 2], 0)
}

test "cases that are all but sure to sell are spread evenly" {
  tops: List<List<F64>> = [[30.0, 30.0, 30.0], [10.0, 20.0, 40.0], [30.0, 30.0, 10.0]]
  delivery = List.filled(12, 0.0) + [0.1, 0.2, 0.7]
  stores = tops.map(top => selling([1.0] + List.filled(9, 0.0) + top, delivery, shelf_limit: 24))
  expect allocated(stores, supply: 3) == ([1, 1, 1], 0)
}

// Any store that sells out its shelf on the first day, except perhaps for a chance that's too small
// for nine digits to show.
fn any_sure_seller(edit rng: random.Rng, case_size: CaseSize) -> Store {
  forecast = model.any_forecast(edit rng)
  stock = u32(rng.below(20))
  var store = store_of(forecast, stock, shelf_limit: u32(rng.below(20 + 5 * case_size)))
  store.delivery.insert(0, 0.0)
  store.daily_sales[0] = List.filled(store.shelf_limit, 0.0) + forecast.histograms[0]
  if rng.below(2) == 0 { store.daily_sales[0][0] += F64(0.1).powi(10 + rng.below(10)) }
  store
}

test "stores that are sure to sell take turns, whatever their forecasts" (seed: u64) {
  var rng = random.new(seed)
  case_size = CaseSize(1 + rng.below(if rng.below(4) == 0 { 300 } else { 12 }))
  stores = List.filled_by(2 + rng.below(5), _ => any_sure_seller(edit rng, case_size))
  supply = u32(rng.below(3 * stores.size))

  var dealt = List.filled(stores.size, u32(0)), left = supply
  for round in 1..=supply {
    for n, store in stores {
      if left > 0 and store.stock + round * case_size <= store.shelf_limit {
        dealt[n] += 1
        left -= 1
      }
    }
  }

  expect allocated(stores, supply, case_size) == (dealt, left)
}

test "cases that are sure to sell take turns, whenever they arrive" {
  arrivals: List<List<F64>> = [[0.0, 0.0, 0.1, 0.2, 0.7], [0.0, 0.3, 0.7], []]
  var stores =
    arrivals.map(arrival => selling(exactly(10), delivery: exactly(7), arrival, shelf_limit: 24))
  expect allocated(stores, supply: 4) == ([2, 1, 1], 0)
  for n, early_loss in [36.0, 17.0, 0.0] {
    expect outlooks(stores, supply: 4)[n].early_loss.is_near(early_loss, 1e-12)
  }

  stores[0].arrival = [0.0, 0.999, 0.0, 0.0, 0.0, 0.0, 0.0, 0.001]
  expect allocated(stores, supply: 4) == ([0, 2, 2], 0)
  expect outlooks(stores, supply: 4)[0].early_loss.is_near(10.06, 1e-12)
}

test "owed cases count as already given in a tie" {
  stores = [
    selling(exactly(10), shelf_limit: 24),
    selling(exactly(10), minimum: 12, shelf_limit: 24),
  ]
  expect allocated(stores, supply: 4) == ([1, 3], 0)
  expect allocated(stores, supply: 6) == ([3, 3], 0)
  expect allocated(stores, supply: 7) == ([4, 3], 0)
}

// Allocates one case between two stores with these histograms, which have one day to wait.
fn one_case_between(
  first: List<F64>,
  second: List<F64>,
  case_size: CaseSize = 1,
  shelf_limit: u32 = 5,
) -> (List<u32>, u32) {
  stores =
    [first, second].map(sales => selling(sales, delivery: exactly(1), shelf_limit: shelf_limit))
  allocated(stores, supply: 1, case_size)
}

test "savings that differ within nine digits aren't a tie" {
  expect one_case_between([0.5, 0.5], [0.4999999, 0.5000001]) == ([0, 1], 0)
  expect one_case_between([1.0, 1e-20], [1.0, 2e-20]) == ([0, 1], 0)
  expect one_case_between([1.0], [1.0, 1e-300]) == ([0, 1], 0)
}

test "a saving of any size loses to one that's a hundred-millionth more" (seed: u64) {
  var rng = random.new(seed)
  case_size = each(1, 6, u32.max_value())
  for exponent in -1075..=-1 {
    less = rng.float().ldexp(exponent)
    more = (less * 1.00000001).nextafter(1.0)
    expect one_case_between(
      [1.0 - less, less],
      [1.0 - more, more],
      case_size,
      shelf_limit: case_size,
    ) == ([0, 1], 0)
  }

  expect one_case_between([1.01e-8, 1.0], [0.0, 1.0]) == ([0, 1], 0)
}

test "savings that differ only in their last digits tie, though neither is sure" {
  chance = each(0.3, 0.5, 1e-20, 1e-300)
  expect one_case_between([1.0, chance], [1.0, chance * (1.0 + 1e-14)]) == ([1, 0], 0)
}

test "a saving ties with the whole case if it's 1.07 billionths short, but not 1.08" {
  expect one_case_between([1.07e-9, 1.0 - 1.07e-9], exactly(1)) == ([1, 0], 0)
  expect one_case_between([1.08e-9, 1.0 - 1.08e-9], exactly(1)) == ([0, 1], 0)
}

test "a saving ties with one that's 0.49 of a step more, but not 0.491" {
  step = F64(0.5).powi(30)
  expect one_case_between([0.5, 0.5], [0.5 - 0.49 * step, 0.5 + 0.49 * step]) == ([1, 0], 0)
  expect one_case_between([0.5, 0.5], [0.5 - 0.491 * step, 0.5 + 0.491 * step]) == ([0, 1], 0)
}

// Nothing sold on `idle` days. On the others, 40 units sold, or 41 and so on, as `busy` counts
// them.
fn history(idle: F64, busy: List<F64>) -> List<F64> { [idle] + List.filled(39, 0.0) + busy }

test "savings that are exactly a billionth short of the whole case tie" {
  delivery = exactly(each(8, 9, 10))
  histories = [history(idle: 1.0, busy: [9.0]), history(idle: 1.0, busy: [3.0, 6.0])]
  stores = histories.map(sales => selling(sales, delivery, shelf_limit: 40))
  expect allocated(stores, supply: 10) == ([5, 5], 0)
}

test "equal savings that are halfway between two numbers of 30 bits tie" {
  delivery = exactly(each(13, 14, 15))
  histories = [history(idle: 21.0, busy: [7.0]), history(idle: 21.0, busy: [2.0, 5.0])]
  stores = histories.map(sales => selling(sales, delivery, shelf_limit: 40))
  expect allocated(stores, supply: 4, case_size: 10) == ([2, 2], 0)
}
