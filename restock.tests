import random
import ./model
import ./tests/calls { allocated, if_sent, outlook, outlooks, refusal }
import ./tests/expectations { expect_best_use }
import ./tests/stores { Sample, Small, SmallCase, exactly, lumpy_on_the_road }

// Sells 4 units on one day in four, and has one or two days to wait.
fn lumpy(stock: u32 = 0, shelf_limit: u32 = 12) -> Store {
  Store { daily_sales: [[3.0, 0.0, 0.0, 0.0, 1.0]], delivery: [0.0, 0.5, 0.5], shelf_limit, stock }
}

// Sells the same every day, and has four days to wait.
fn seller(units: Size, display_minimum: u32 = 0, shelf_limit: u32 = 12) -> Store {
  Store {
    daily_sales: [exactly(units)],
    delivery: exactly(4),
    shelf_limit,
    stock: 0,
    display_minimum,
  }
}

test "a slow seller is brought up to its minimum first, and its outlook counts that case" {
  slow = Store { ..seller(0), daily_sales: [[3.0, 1.0]] }
  expect allocated([seller(2), slow], 2, 4) == ([2, 0], 0)

  stores = [seller(2), Store { ..slow, display_minimum: 3 }]
  expect allocated(stores, 0, 4) == ([0, 0], 0)
  expect allocated(stores, 1, 4) == ([0, 1], 0)
  expect allocated(stores, 2, 4) == ([1, 1], 0)
  expect allocated(stores, 3, 4) == ([2, 1], 0)
  expect outlooks(stores, 2) == [outlook(8.0, 4.0, 0.0, 1.0), outlook(1.0, 0.0, 0.0, 0.0)]
}

test "a store is owed the fewest cases that bring today's stock up to its minimum" {
  for stock, owed in [2, 2, 1, 1, 1, 1, 0, 0] {
    stores = [seller(10, shelf_limit: 40), Store { ..seller(0, 6), stock: u32(stock) }]
    expect allocated(stores, 5, 4) == ([u32(5 - owed), u32(owed)], 0)
  }
}

test "if there's too little for all that's owed, each case goes where it saves the most" {
  stores = [seller(0, 8), seller(1, 8), seller(2, 8), seller(10)]
  expect allocated(stores, 3, 4) == ([0, 1, 2, 0], 0)
  expect allocated(stores, 4, 4) == ([1, 1, 2, 0], 0)
  expect allocated(stores, 7, 4) == ([2, 2, 2, 1], 0)
}

test "a case is owed even if it can't come in time" {
  stores = [seller(1), Store { ..seller(1, 4), arrival: exactly(9) }]
  expect allocated(stores, 1, 4) == ([0, 1], 0)
  expect outlooks(stores, 1) == [outlook(4.0, 4.0, 0.0, 1.0), outlook(4.0, 4.0, 4.0, 1.0)]
}

test "the calls for one store ignore its minimum" {
  late = Store { ..seller(1), arrival: exactly(9) }
  plain = each(late, seller(0, 0, 40), lumpy(), lumpy_on_the_road)
  store = Store { ..plain, display_minimum: each(4, 41, 99, u32.max_value()) }
  var first = List.filled(6, 7.0), second = List.filled(6, 7.0)
  expect demand_before_delivery(plain, edit first) == demand_before_delivery(store, edit second)
  expect first == second
  expect expected_lost_sales(plain, edit first) == expected_lost_sales(store, edit second)
  expect first == second
  expect if_sent(plain, 6) == if_sent(store, 6)
}

test "a minimum that the stock already meets changes nothing" {
  steady = Store { ..lumpy(stock: 2), daily_sales: [exactly(1)] }
  expect allocated([Store { ..steady, display_minimum: 2 }, lumpy(stock: 2)], 1, 4) == ([0, 1], 0)

  stores = [Store { ..steady, display_minimum: 3 }, lumpy(stock: 2)]
  expect allocated(stores, 1, 4) == ([1, 0], 0)
  expect outlooks(stores, 1)[1] == outlook(0.8125, 0.8125, 0.0, 0.34375)
  expect allocated(stores, 2, 4) == ([1, 1], 0)
}

test "a store still gets more than its minimum, until its shelf is full" {
  expect allocated([seller(1, 4)], 5, 4) == ([3], 2)
}

test "a minimum that whole cases can't reach on the shelf gets the cases that fit" {
  stores = [seller(10), seller(0, each(9, 10), shelf_limit: 10)]
  expect allocated(stores, 2, 4) == ([0, 2], 0)
  expect allocated(stores, 3, 4) == ([1, 2], 0)
  expect allocated(stores, 9, 4) == ([3, 2], 4)
}

test "a store with no room gets nothing, whatever its minimum" {
  full = Store { ..each(seller(1, 20, 0), seller(1, 5, 5), seller(1, 8, 8)), stock: 5 }
  expect allocated([full, seller(1)], 4, 4) == ([0, 3], 1)
}

test "the largest minimums are met exactly" {
  most = u32.max_value()
  stores = [seller(10, 0, most), seller(0, most, most)]
  expect allocated(stores, 1, most) == ([0, 1], 0)
  expect allocated(stores, 3, most / 3) == ([0, 3], 0)
  expect allocated([stores[0], Store { ..stores[1], stock: most - 2 }], 3, 1) == ([1, 2], 0)
}

// Does as the job would: checks that each minimum above a shelf limit is refused in its turn, and
// lowers it to that limit.
fn with_minimums_mended(take stores: List<Store>) -> List<Store> {
  for n in 0..stores.size {
    if 0 < stores[n].shelf_limit < stores[n].display_minimum {
      expect refusal(stores) is some(bad) and bad.store == n
      stores[n].display_minimum = stores[n].shelf_limit
    }
  }

  stores
}

test "among minimums, arrivals and uncertain sales, each case goes where it saves the most" (
  samples: [(Sample, model.Weights, Small); 3],
  supply: Small,
  case_size: SmallCase,
) {
  stores = samples.map(((sample, roads, display_minimum)) => {
    Store { ..sample.store(), arrival: model.shares(roads), display_minimum }
  })

  expect_best_use(with_minimums_mended(stores), supply, case_size)
}

// The ticket's two rounds, for stores that sell the same every day, and so save whole numbers.
fn in_two_rounds(stores: [Store], supply: u32, case_size: CaseSize) -> (List<u32>, u32) {
  var cases = List.filled(stores.size, u32(0)), left = supply
  for is_first_round in [true, false] {
    while left > 0 {
      var bids = List<(Int, u32, Int)>()
      for n, store in stores {
        level = Int(store.stock + cases[n] * case_size)
        if level + case_size > store.shelf_limit { continue }
        if is_first_round and level >= store.display_minimum { continue }
        demand = (store.daily_sales[0].size - 1) * (store.delivery.size - 1)
        bids.push((-(demand - level).clamp(0, case_size), cases[n], n))
      }

      (_, _, winner) = bids.min() else break
      cases[winner] += 1
      left -= 1
    }
  }

  (cases, left)
}

test "every supply is divided as if the owed cases had a round of their own" (seed: u64) {
  var rng = random.new(seed)
  drawn = List.filled_by(rng.below(6), _ => Store {
    ..seller(rng.below(5), u32(rng.below(2) * rng.below(20)), u32(rng.below(24))),
    stock: u32(rng.below(8)),
  })

  stores = with_minimums_mended(drawn)
  case_size = CaseSize(1 + rng.below(5))
  for supply in 0..u32(80 / case_size) {
    expect allocated(stores, supply, case_size) == in_two_rounds(stores, supply, case_size)
  }
}
