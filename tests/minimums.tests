// Owed cases are placed before any others. refusals.tests has the minimums that are refused.

import random
import ../model
import ../restock { demand_before_delivery, expected_lost_sales }
import ../shelf { CaseSize }
import ../store { Store }
import ./calls { allocated, if_sent, outlook, outlooks, refusal }
import ./expectations { expect_best_use }
import ./stores { Sample, Small, SmallCase, exactly, lumpy, lumpy_on_the_road, selling }

test "a slow seller is brought up to its minimum first, and its outlook counts that case" {
  slow = selling([3.0, 1.0])
  expect allocated([selling(exactly(2)), slow], supply: 2) == ([2, 0], 0)

  stores = [selling(exactly(2)), Store { ..slow, display_minimum: 3 }]
  expect allocated(stores, supply: 0) == ([0, 0], 0)
  expect allocated(stores, supply: 1) == ([0, 1], 0)
  expect allocated(stores, supply: 2) == ([1, 1], 0)
  expect allocated(stores, supply: 3) == ([2, 1], 0)
  expect outlooks(stores, supply: 2) == [
    outlook(before: 8.0, after: 4.0, early: 0.0, shortage: 1.0),
    outlook(before: 1.0, after: 0.0, early: 0.0, shortage: 0.0),
  ]
}

test "a store is owed the fewest cases that bring today's stock up to its minimum" {
  for stock, owed in [2, 2, 1, 1, 1, 1, 0, 0] {
    fast = selling(exactly(10), shelf_limit: 40)
    stores = [fast, selling(exactly(0), stock: u32(stock), minimum: 6)]
    expect allocated(stores, supply: 5) == ([u32(5 - owed), u32(owed)], 0)
  }
}

test "if there's too little for all that's owed, each case goes where it saves the most" {
  stores = [
    selling(exactly(0), minimum: 8),
    selling(exactly(1), minimum: 8),
    selling(exactly(2), minimum: 8),
    selling(exactly(10)),
  ]
  expect allocated(stores, supply: 3) == ([0, 1, 2, 0], 0)
  expect allocated(stores, supply: 4) == ([1, 1, 2, 0], 0)
  expect allocated(stores, supply: 7) == ([2, 2, 2, 1], 0)
}

test "a case is owed even if it can't come in time" {
  stores = [selling(exactly(1)), selling(exactly(1), arrival: exactly(9), minimum: 4)]
  expect allocated(stores, supply: 1) == ([0, 1], 0)
  expect outlooks(stores, supply: 1) == [
    outlook(before: 4.0, after: 4.0, early: 0.0, shortage: 1.0),
    outlook(before: 4.0, after: 4.0, early: 4.0, shortage: 1.0),
  ]
}

test "a minimum that the stock already meets changes nothing" {
  stocked = Store { ..lumpy, stock: 2 }
  steady = Store { ..stocked, daily_sales: [exactly(1)] }
  expect allocated([Store { ..steady, display_minimum: 2 }, stocked], supply: 1) == ([0, 1], 0)

  stores = [Store { ..steady, display_minimum: 3 }, stocked]
  expect allocated(stores, supply: 1) == ([1, 0], 0)
  expect outlooks(stores, supply: 1)[1]
    == outlook(before: 0.8125, after: 0.8125, early: 0.0, shortage: 0.34375)
  expect allocated(stores, supply: 2) == ([1, 1], 0)
}

test "a store still gets more than its minimum, until its shelf is full" {
  expect allocated([selling(exactly(1), minimum: 4)], supply: 5) == ([3], 2)
}

test "a minimum that whole cases can't reach on the shelf gets the cases that fit" {
  stores = [selling(exactly(10)), selling(exactly(0), minimum: each(9, 10), shelf_limit: 10)]
  expect allocated(stores, supply: 2) == ([0, 2], 0)
  expect allocated(stores, supply: 3) == ([1, 2], 0)
  expect allocated(stores, supply: 9) == ([3, 2], 4)
}

test "a store with no room gets nothing, whatever its minimum" {
  (minimum, limit): (u32, u32) = each((20, 0), (5, 5), (8, 8))
  full = selling(exactly(1), stock: 5, minimum: minimum, shelf_limit: limit)
  expect allocated([full, selling(exactly(1))], supply: 4) == ([0, 3], 1)
}

test "owed cases, then the best savings, then the spare room are served as the supply grows" {
  stores = [
    lumpy_on_the_road,
    selling(exactly(0), stock: 3, minimum: 10, shelf_limit: 10),
    selling(exactly(1), arrival: exactly(2), minimum: 4, shelf_limit: 8),
    selling(exactly(10), minimum: 99, shelf_limit: 0),
  ]

  expect allocated(stores, supply: 1) == ([0, 0, 1, 0], 0)
  expect allocated(stores, supply: 2) == ([0, 1, 1, 0], 0)
  expect allocated(stores, supply: 3) == ([1, 1, 1, 0], 0)
  expect allocated(stores, supply: 4) == ([2, 1, 1, 0], 0)
  expect allocated(stores, supply: 6) == ([2, 1, 2, 0], 1)
  expect outlooks(stores, supply: 3) == [
    outlook(before: 1.484375, after: 0.6328125, early: 0.53125, shortage: 0.2734375),
    outlook(before: 0.0, after: 0.0, early: 0.0, shortage: 0.0),
    outlook(before: 4.0, after: 2.0, early: 2.0, shortage: 1.0),
    outlook(before: 40.0, after: 40.0, early: 0.0, shortage: 1.0),
  ]
}

test "the largest minimums are met exactly" {
  most = u32.max_value()
  stores = [
    selling(exactly(10), shelf_limit: most),
    selling(exactly(0), minimum: most, shelf_limit: most),
  ]
  expect allocated(stores, supply: 1, case_size: most) == ([0, 1], 0)
  expect allocated(stores, supply: 3, case_size: most / 3) == ([0, 3], 0)
  expect allocated([stores[0], Store { ..stores[1], stock: most - 2 }], supply: 3, case_size: 1)
    == ([1, 2], 0)
}

test "the calls for one store ignore its display minimum" {
  late = selling(exactly(1), arrival: exactly(9))
  plain = each(late, selling(exactly(0), shelf_limit: 40), lumpy, lumpy_on_the_road)
  store = Store { ..plain, display_minimum: each(4, 41, 99, u32.max_value()) }
  var first = List.filled(6, 7.0), second = List.filled(6, 7.0)
  expect demand_before_delivery(plain, edit first) == demand_before_delivery(store, edit second)
  expect first == second
  expect expected_lost_sales(plain, edit first) == expected_lost_sales(store, edit second)
  expect first == second
  expect if_sent(plain, size: 6) == if_sent(store, size: 6)
}

// Does as the job would: checks that each minimum above a shelf limit is refused in its turn, and
// lowers it to that limit.
fn with_minimums_mended(take stores: List<Store>) -> List<Store> {
  for n in 0..stores.size {
    if 0 < stores[n].shelf_limit < stores[n].display_minimum {
      expect refusal(stores) is some(bad) and bad.store == n
      stores[n].display_minimum = stores[n].shelf_limit
    }
  }

  stores
}

test "among minimums, arrivals and uncertain sales, each case goes where it saves the most" (
  samples: [(Sample, model.Weights, Small); 3],
  supply: Small,
  case_size: SmallCase,
) {
  stores = samples.map(((sample, roads, display_minimum)) => {
    Store { ..sample.store(), arrival: model.shares(roads), display_minimum }
  })

  expect_best_use(with_minimums_mended(stores), supply, case_size)
}

// A slow model, which has one round for the owed cases and then another for the rest. It's only for
// stores that sell the same every day, and so save whole numbers.
fn in_two_rounds(stores: [Store], supply: u32, case_size: CaseSize) -> (List<u32>, u32) {
  var cases = List.filled(stores.size, u32(0)), left = supply
  for is_first_round in [true, false] {
    while left > 0 {
      var bids = List<(Int, u32, Int)>()
      for n, store in stores {
        level = Int(store.stock + cases[n] * case_size)
        if level + case_size > store.shelf_limit { continue }
        if is_first_round and level >= store.display_minimum { continue }
        demand = (store.daily_sales[0].size - 1) * (store.delivery.size - 1)
        bids.push((-(demand - level).clamp(0, case_size), cases[n], n))
      }

      (_, _, winner) = bids.min() else break
      cases[winner] += 1
      left -= 1
    }
  }

  (cases, left)
}

test "every supply is divided as if the owed cases had a round of their own" (seed: u64) {
  var rng = random.new(seed)
  drawn = List.filled_by(
    rng.below(6),
    _ => selling(
      exactly(rng.below(5)),
      stock: u32(rng.below(8)),
      minimum: u32(rng.below(2) * rng.below(20)),
      shelf_limit: u32(rng.below(24)),
    ),
  )

  stores = with_minimums_mended(drawn)
  case_size = CaseSize(1 + rng.below(5))
  for supply in 0..u32(80 / case_size) {
    expect allocated(stores, supply, case_size) == in_two_rounds(stores, supply, case_size)
  }
}
