// What whole cases would do for one store.

import ./auction { Offer, Saving }
import ./distribution { Tails }
import ./store { Problem, Store, is_first_problem, is_usable }

// The units in a case.
pub type CaseSize = u32 where it >= 1

// What a store can expect before its next delivery.
pub data Outlook {
  // The expected lost sales with only its current stock.
  lost_sales_before: F64,
  // The expected lost sales with the cases that it was allocated.
  lost_sales_after: F64,
  // The probability that it loses any sale, with the cases that it was allocated.
  shortage_probability: F64,
}

pub type Shelf {
  stock: u32,
  case_size: CaseSize,
  // The whole cases that fit.
  pub readonly room: u32,
  tails: Tails,
}
  claim Int(@stock) + Int(@room) * Int(@case_size) < @tails.limit

// Whether a store's shelf can hold its stock and this many cases.
pub spec fn fits(store: Store, cases: Int, case_size: Int) -> Bool {
  store.stock + cases * case_size <= store.shelf_limit
}

pub fn Shelf.of(store: Store, case_size: CaseSize) -> Shelf fails Problem {
  claim succeeds == is_usable(store)
  claim if fails problem { is_first_problem(store, problem) }
  claim if succeeds { result.room == 0 or fits(store, result.room, case_size) }
  claim if succeeds { not fits(store, result.room + 1, case_size) }

  room = if store.stock < store.shelf_limit {
    (store.shelf_limit - store.stock) / case_size
  } else {
    0
  }

  // No case can meet demand beyond a full shelf, so the overflow says all that's needed about it.
  fullest = Int(store.stock) + Int(room) * Int(case_size)
  Shelf { stock: store.stock, case_size, room, tails: store.demand(fullest + 1).tails() }
}

fn Shelf.level(self, cases: u32) -> Size {
  require cases <= @room

  Int(@stock) + Int(cases) * Int(@case_size)
}

pub fn Shelf.offer(self) -> Offer {
  claim result.room == @room

  var savings = List<Saving>()
  for given in 0..@room {
    saving = @tails.saved_between(@level(given), @level(given + 1))
    if saving == 0.0 { break }  // Demand can't reach this case, or any after it.
    savings.push(saving)
  }

  // allow(slow-guard): one pass over the savings costs less than working them out did.
  Offer { room: @room, savings }
}

pub fn Shelf.outlook(self, cases: u32) -> Outlook {
  require cases <= @room

  level = @level(cases)
  Outlook {
    lost_sales_before: @tails.at(@stock).lost_sales,
    lost_sales_after: @tails.at(level).lost_sales,
    shortage_probability: @tails.at(level + 1).probability,
  }
}
