// Each case goes where it saves the most. These stores have no arrivals or minimums.

import random
import ../model
import ../restock { allocate }
import ../shelf { CaseSize }
import ../store { Store }
import ./calls { allocated }
import ./expectations { expect_best_use, expect_outlook }
import ./stores { Sample, Small, SmallCase, lumpy, store_of }

test "of two stores with the same average, the one that would sell the case gets it" {
  steady = Store { ..lumpy, daily_sales: [[0.0, 1.0]] }
  expect allocated([lumpy, steady], supply: 1, case_size: 2) == ([0, 1], 0)

  // With 2 in stock, the steady store can't run out.
  stocked = [steady, lumpy].map(store => Store { ..store, stock: 2 })
  expect allocated(stocked, supply: 1, case_size: 2) == ([0, 1], 0)
}

test "a store whose delivery may be late comes first" {
  late = Store { ..lumpy, delivery: [0.0, 0.5, 0.25, 0.25] }
  expect allocated([lumpy, late], supply: 1) == ([0, 1], 0)
}

test "what doesn't fit is left over" {
  stores = [
    Store { ..lumpy, stock: 1 },
    Store { ..lumpy, stock: 20 },
    Store { ..lumpy, shelf_limit: 3 },
  ]
  expect allocated(stores, supply: u32.max_value()) == ([2, 0, 0], u32.max_value() - 2)
  expect allocated([], supply: 3) == ([], 3)
}

test "cases that save nothing go last, and are spread evenly" {
  closed = Store { ..lumpy, daily_sales: [[1.0]] }
  expect allocated([closed, closed, lumpy], supply: 2) == ([0, 0, 2], 0)
  expect allocated([closed, closed, lumpy], supply: 5) == ([2, 1, 2], 0)
}

type Samples = List<Sample> where it.size <= 4

// Tries every way to place up to `supply` cases, and returns the least that's lost.
fn least_loss(samples: [Sample], supply: Int, case_size: Int) -> F64 {
  sample = samples.first() else return 0.0
  all = model.outcomes(sample.histograms, sample.delivery)
  var least = F64.infinity()
  for cases in 0..=supply {
    stock = sample.stock + cases * case_size
    if cases > 0 and stock > sample.shelf_limit { break }
    loss = model.lost_sales(all, stock) + least_loss(samples[1..], supply - cases, case_size)
    if loss < least { least = loss }
  }

  least
}

test "no other allocation loses fewer sales, and the outlooks are the model's" (
  samples: Samples,
  supply: Small,
  case_size: SmallCase,
) {
  var cases = List.filled(samples.size, u32(99)), loss = 0.0
  plan = allocate(samples.map(sample => sample.store()), supply, case_size, edit cases)
  for n, sample in samples {
    all = model.outcomes(sample.histograms, sample.delivery)
    sent = Int(cases[n] * case_size)
    expect_outlook(plan.outlooks[n], model.with_no_wait(all, sample.stock), sent)
    loss += model.lost_sales(all, sample.stock + sent)
  }

  expect model.is_close(loss, least_loss(samples, supply, case_size))
}

test "no case of hundreds would save more elsewhere, by the model's savings" (seed: u64) {
  var rng = random.new(seed)
  forecasts = List.filled_by(2 + rng.below(4), _ => model.any_forecast(edit rng))
  stores = forecasts.map(forecast => {
    store_of(forecast, stock: u32(rng.below(20)), shelf_limit: u32(rng.below(400)))
  })

  case_size = CaseSize(1 + rng.below(6))
  expect_best_use(stores, supply: u32(rng.below(600) / case_size), case_size)
}
