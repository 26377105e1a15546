// How an allocation allows for the days that its cases spend on the road.

import random
import ../distribution { Tail }
import ../model
import ../restock { Shortfall }
import ../shelf { CaseSize }
import ../store { Store }
import ./calls { allocated, if_sent, outlook, outlooks }
import ./expectations { expect_best_use }
import ./stores { Sample, Small, SmallCase, exactly, lumpy, lumpy_on_the_road, selling, store_of }

test "a case goes to the store that it reaches sooner" {
  stores = [selling(exactly(1), arrival: exactly(3)), selling(exactly(1), arrival: exactly(1))]
  expect allocated(stores, supply: 1) == ([0, 1], 0)
  expect outlooks(stores, supply: 1) == [
    outlook(before: 4.0, after: 4.0, early: 3.0, shortage: 1.0),
    outlook(before: 4.0, after: 1.0, early: 1.0, shortage: 1.0),
  ]

  now = stores.map(store => Store { ..store, arrival: [] })
  expect allocated(now, supply: 1) == ([1, 0], 0)
  expect outlooks(now, supply: 1) == [
    outlook(before: 4.0, after: 0.0, early: 0.0, shortage: 0.0),
    outlook(before: 4.0, after: 4.0, early: 0.0, shortage: 1.0),
  ]
}

test "a shortage is any sale that's lost, early or late" {
  expect outlooks([lumpy_on_the_road], supply: 1)
    == [outlook(before: 1.484375, after: 0.6328125, early: 0.53125, shortage: 0.2734375)]
}

test "a store is still eligible if its cases can't come in time" {
  stores = [
    selling(exactly(1), arrival: exactly(4)),
    selling(exactly(1), arrival: exactly(9)),
    selling(exactly(1), arrival: exactly(3), shelf_limit: 4),
  ]
  expect allocated(stores, supply: 1) == ([0, 0, 1], 0)
  expect allocated(stores, supply: 4) == ([2, 1, 1], 0)

  unhelped = outlook(before: 4.0, after: 4.0, early: 4.0, shortage: 1.0)
  expect outlooks(stores, supply: 4)
    == [unhelped, unhelped, outlook(before: 4.0, after: 3.0, early: 3.0, shortage: 1.0)]
}

test "a store whose delivery comes before any sale gets the cases that no other has room for" {
  stores = [
    selling(exactly(5), delivery: [1.0], arrival: [0.0, 1.0]),
    selling(exactly(1), shelf_limit: 4),
  ]
  expect allocated(stores, supply: 3) == ([2, 1], 0)
  expect outlooks(stores, supply: 3) == [
    outlook(before: 0.0, after: 0.0, early: 0.0, shortage: 0.0),
    outlook(before: 4.0, after: 0.0, early: 0.0, shortage: 0.0),
  ]
}

test "a store that's over its shelf limit gets nothing, but still has its early loss and need" {
  store = selling(exactly(2), arrival: exactly(3), stock: 5, shelf_limit: each(4, 0))
  expect allocated([store], supply: 2) == ([0], 2)
  expect outlooks([store], supply: 2)
    == [outlook(before: 3.0, after: 3.0, early: 1.0, shortage: 1.0)]
  expect if_sent(store, size: 4)
    == ([3.0, 2.0, 1.0, 1.0], Shortfall { early_loss: 1.0, need: Tail {} })
}

test "the histograms run on through the arrival, and room goes by today's stock" {
  low = Store {
    daily_sales: [exactly(5), exactly(0), exactly(1)],
    delivery: exactly(4),
    shelf_limit: 12,
    stock: 2,
    arrival: exactly(1),
  }

  expect allocated([low], supply: 3) == ([2], 1)
  expect outlooks([low], supply: 3) == [outlook(before: 9.0, after: 3.0, early: 3.0, shortage: 1.0)]

  high = Store { ..low, stock: 5 }
  expect allocated([high], supply: 3) == ([1], 2)
  expect outlooks([high], supply: 3)
    == [outlook(before: 6.0, after: 2.0, early: 0.0, shortage: 1.0)]
}

test "an arrival before any sale is the same as none" {
  second = Store { ..lumpy, stock: 2, arrival: each([], [1.0], [1.0, 0.0, 0.0]) }
  stores = [Store { ..second, daily_sales: [exactly(1)] }, second]
  expect allocated(stores, supply: 1) == ([0, 1], 0)
  expect outlooks(stores, supply: 1)[1]
    == outlook(before: 0.8125, after: 0.0625, early: 0.0, shortage: 0.03125)
}

test "each case goes where it saves the most, given when it may arrive" (
  samples: [(Sample, model.Weights); 3],
  supply: Small,
  case_size: SmallCase,
) {
  stores =
    samples.map(((sample, roads)) => Store { ..sample.store(), arrival: model.shares(roads) })
  expect_best_use(stores, supply, case_size)
}

test "hundreds of cases on the road go where they save the most, during waits of weeks" (
  seed: u64,
) {
  var rng = random.new(seed)
  stores = List.filled_by(2 + rng.below(2), _ => Store {
    ..store_of(
      model.any_forecast(edit rng),
      stock: u32(rng.below(20)),
      shelf_limit: u32(rng.below(300)),
    ),
    arrival: model.any_arrival(edit rng),
  })

  case_size = CaseSize(1 + rng.below(6))
  expect_best_use(stores, u32(rng.below(400) / case_size), case_size)
}

test "cases that can't come before the delivery save nothing at all" (
  sample: Sample,
  later: model.Weights,
  case_size: SmallCase,
) {
  store = sample.store()
  arrival = List.filled(store.delivery.size - 1, 0.0) + model.shares(later)
  [unhelped] = outlooks([Store { ..store, arrival }], supply: 12, case_size) else panic("one store")
  expect unhelped.lost_sales_before == unhelped.early_loss == unhelped.lost_sales_after
}
