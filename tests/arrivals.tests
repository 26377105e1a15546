// Cases that spend days on the road save only the sales that come after they arrive.

import random
import ../distribution { Tail }
import ../model
import ../restock { Shortfall, demand_before_delivery, expected_lost_sales }
import ../shelf { CaseSize }
import ../store { Store }
import ./calls { allocated, if_sent, outlook, outlooks }
import ./expectations { expect_best_use, expect_sent_agrees }
import ./stores { Sample, Small, SmallCase, exactly, lumpy, lumpy_on_the_road, selling, store_of }

test "an arrival changes no answer of the calls that send nothing" (
  sample: Sample,
  arrival: model.Weights,
  size: Small,
) {
  now = sample.store()
  later = Store { ..now, arrival: model.shares(arrival) }
  var first = List.filled(size, 7.0), second = List.filled(size, 7.0)
  expect demand_before_delivery(now, edit first) == demand_before_delivery(later, edit second)
  expect first == second
  expect expected_lost_sales(now, edit first) == expected_lost_sales(later, edit second)
  expect first == second
}

test "what's sent is added to the stock that's left, and saves nothing before it comes" {
  store = selling(exactly(1), delivery: exactly(6), arrival: exactly(2))
  expect if_sent(Store { ..store, stock: 3 }, size: 6)
    == ([3.0, 2.0, 1.0, 0.0, 0.0, 0.0], Shortfall { early_loss: 0.0, need: Tail {} })
  expect if_sent(Store { ..store, stock: 1 }, size: 6)
    == ([5.0, 4.0, 3.0, 2.0, 1.0, 1.0], Shortfall { early_loss: 1.0, need: Tail {} })
}

test "need beyond the buffer's end is reported, and counted in the lost sales" {
  (lost_sales, shortfall) = if_sent(lumpy_on_the_road, size: 3)
  expect lost_sales == [1.484375, 1.154296875, 0.82421875] and shortfall.early_loss == 0.53125
  expect shortfall.need == Tail { probability: 0.095703125, lost_sales: 0.197265625 }
  expect if_sent(lumpy_on_the_road, size: 0).1
    == Shortfall { early_loss: 0.53125, need: Tail { probability: 1.0, lost_sales: 0.953125 } }
}

test "with no wait, what's sent counts as stock" (sample: Sample, size: Small) {
  store = Store { ..sample.store(), arrival: each([], [1.0], [1.0, 0.0, 0.0]) }
  var by_stock = List.filled(store.stock + size + 1, 7.0)
  need = expected_lost_sales(store, edit by_stock)
  (lost_sales, shortfall) = if_sent(store, size: size + 1)
  expect lost_sales == by_stock[store.stock..] and shortfall == Shortfall { early_loss: 0.0, need }
}

test "the lost sales for each amount that's sent agree with the model" (
  sample: Sample,
  arrival: model.Weights,
  size: Small,
) {
  expect_sent_agrees(Store { ..sample.store(), arrival: model.shares(arrival) }, size)
}

test "an arrival during a wait of weeks agrees with the model" (seed: u64) {
  var rng = random.new(seed)
  store = store_of(model.any_forecast(edit rng), stock: u32(rng.below(40)))
  expect_sent_agrees(Store { ..store, arrival: model.any_arrival(edit rng) }, rng.below(200))
}

test "an arrival's rounding is scaled away, and zeros at its end change nothing" {
  half = each(0.4999996, 0.5000004)
  expect if_sent(Store { ..lumpy, arrival: [half, half] + List.filled(each(0, 9), 0.0) }, size: 3)
    == if_sent(Store { ..lumpy, arrival: [0.5, 0.5] }, size: 3)
}

test "a case goes to the store that it reaches sooner" {
  stores = [selling(exactly(1), arrival: exactly(3)), selling(exactly(1), arrival: exactly(1))]
  expect allocated(stores, supply: 1) == ([0, 1], 0)
  expect outlooks(stores, supply: 1) == [
    outlook(before: 4.0, after: 4.0, early: 3.0, shortage: 1.0),
    outlook(before: 4.0, after: 1.0, early: 1.0, shortage: 1.0),
  ]

  now = stores.map(store => Store { ..store, arrival: [] })
  expect allocated(now, supply: 1) == ([1, 0], 0)
  expect outlooks(now, supply: 1) == [
    outlook(before: 4.0, after: 0.0, early: 0.0, shortage: 0.0),
    outlook(before: 4.0, after: 4.0, early: 0.0, shortage: 1.0),
  ]
}

test "a shortage is any sale that's lost, early or late" {
  expect outlooks([lumpy_on_the_road], supply: 1)
    == [outlook(before: 1.484375, after: 0.6328125, early: 0.53125, shortage: 0.2734375)]
}

test "a store is still eligible if its cases can't come in time" {
  stores = [
    selling(exactly(1), arrival: exactly(4)),
    selling(exactly(1), arrival: exactly(9)),
    selling(exactly(1), arrival: exactly(3), shelf_limit: 4),
  ]
  expect allocated(stores, supply: 1) == ([0, 0, 1], 0)
  expect allocated(stores, supply: 4) == ([2, 1, 1], 0)

  unhelped = outlook(before: 4.0, after: 4.0, early: 4.0, shortage: 1.0)
  expect outlooks(stores, supply: 4)
    == [unhelped, unhelped, outlook(before: 4.0, after: 3.0, early: 3.0, shortage: 1.0)]
}

test "the histograms run on through the arrival, and room goes by today's stock" {
  low = Store {
    daily_sales: [exactly(5), exactly(0), exactly(1)],
    delivery: exactly(4),
    shelf_limit: 12,
    stock: 2,
    arrival: exactly(1),
  }

  expect allocated([low], supply: 3) == ([2], 1)
  expect outlooks([low], supply: 3) == [outlook(before: 9.0, after: 3.0, early: 3.0, shortage: 1.0)]

  high = Store { ..low, stock: 5 }
  expect allocated([high], supply: 3) == ([1], 2)
  expect outlooks([high], supply: 3)
    == [outlook(before: 6.0, after: 2.0, early: 0.0, shortage: 1.0)]
}

test "an arrival before any sale is the same as none" {
  second = Store { ..lumpy, stock: 2, arrival: each([], [1.0], [1.0, 0.0, 0.0]) }
  stores = [Store { ..second, daily_sales: [exactly(1)] }, second]
  expect allocated(stores, supply: 1) == ([0, 1], 0)
  expect outlooks(stores, supply: 1)[1]
    == outlook(before: 0.8125, after: 0.0625, early: 0.0, shortage: 0.03125)
}

test "each case goes where it saves the most, given when it may arrive" (
  samples: [(Sample, model.Weights); 3],
  supply: Small,
  case_size: SmallCase,
) {
  stores =
    samples.map(((sample, roads)) => Store { ..sample.store(), arrival: model.shares(roads) })
  expect_best_use(stores, supply, case_size)
}

test "hundreds of cases on the road go where they save the most, during waits of weeks" (
  seed: u64,
) {
  var rng = random.new(seed)
  stores = List.filled_by(2 + rng.below(2), _ => Store {
    ..store_of(
      model.any_forecast(edit rng),
      stock: u32(rng.below(20)),
      shelf_limit: u32(rng.below(300)),
    ),
    arrival: model.any_arrival(edit rng),
  })

  case_size = CaseSize(1 + rng.below(6))
  expect_best_use(stores, u32(rng.below(400) / case_size), case_size)
}

test "cases that can't come before the delivery save nothing at all" (
  sample: Sample,
  later: model.Weights,
  case_size: SmallCase,
) {
  store = sample.store()
  arrival = List.filled(store.delivery.size - 1, 0.0) + model.shares(later)
  [unhelped] = outlooks([Store { ..store, arrival }], supply: 12, case_size) else panic("one store")
  expect unhelped.lost_sales_before == unhelped.early_loss == unhelped.lost_sales_after
}
