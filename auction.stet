// Hands out cases one at a time, each to the store that would save the most with it. Cases that are
// owed go out before any others.

import ./tie_rule { RoundedSaving }

// How many cases a store has room for, and the sales that each would save. Cases past the end of
// the list save nothing. The best choice for each case is only the best overall because no case
// saves more than the one before. It would take `cases_to_minimum` to reach the store's display
// minimum, and only those of them that it has room for are owed.
pub data Offer { room: u32, savings: List<RoundedSaving>, cases_to_minimum: u32 = 0 }
  where every case in 1..savings.size { savings[case] <= savings[case - 1] }

// What one more case would save at a store that has been given `given` of them.
pub fn Offer.saving(self, given: Int) -> RoundedSaving { @savings.get(given) else 0.0 }

// Whether that store is still below its minimum. If so, and its next case fits, that case is owed.
pub fn Offer.is_below_minimum(self, given: Int) -> Bool { given < @cases_to_minimum }

// A store's bid for its next case. Only a store that has room for one bids.
data Bid { store: Size, given: u32, is_owed: Bool, saving: RoundedSaving }

fn bid(offers: [Offer], store: Size, given: u32) -> Bid {
  Bid {
    store,
    given,
    is_owed: offers[store].is_below_minimum(given),
    saving: offers[store].saving(given),
  }
}

// A tie goes to the store that has been given less, as tie_rule.stet explains.
fn outbids(a: Bid, b: Bid) -> Bool {
  if a.is_owed != b.is_owed { return a.is_owed }
  if a.saving != b.saving { return a.saving > b.saving }
  if a.given != b.given { return a.given < b.given }
  a.store < b.store
}

// Sets how many cases each store gets, and returns how many are left over.
pub fn divide(offers: [Offer], supply: u32, edit cases: [u32]) -> u32 {
  require cases.size == offers.size

  claim cases.sum() + result == supply
  claim every store in 0..offers.size { cases[store] <= offers[store].room }
  claim if result > 0 {
    every store in 0..offers.size { cases[store] == offers[store].room }
  }

  // While a store with room is still owed a case, only owed cases have been given.
  claim every from in 0..offers.size {
    every to in 0..offers.size {
      if cases[to] < offers[to].room and offers[to].is_below_minimum(cases[to]) {
        cases[from] <= offers[from].cases_to_minimum
      }
    }
  }

  // Apart from that, no case would have saved more at a store that still has room.
  claim every from in 0..offers.size {
    every to in 0..offers.size {
      every case in 0..Int(cases[from]) {
        if cases[to] < offers[to].room
            and offers[from].is_below_minimum(case) == offers[to].is_below_minimum(cases[to]) {
          offers[from].saving(case) >= offers[to].saving(cases[to])
        }
      }
    }
  }

  // Of cases that save the same, the store that had fewer came first, and then the earlier store.
  claim every from in 0..offers.size {
    every to in 0..offers.size {
      every case in 0..Int(cases[from]) {
        if cases[to] < offers[to].room
            and offers[from].is_below_minimum(case) == offers[to].is_below_minimum(cases[to])
            and offers[from].saving(case) == offers[to].saving(cases[to]) {
          case < cases[to] or (case == cases[to] and from < to)
        }
      }
    }
  }

  // Each store that has room has one bid, which is for its next case.
  var bids = Heap<Bid>()
  cases.fill(0)
  for store, offer in offers {
    invariant is_heap(bids.items(), outbids)
    invariant every entry in bids.items() {
      entry.store < store and is_current(entry, offers, cases)
    }

    invariant every other in 0..store {
      bids_from(bids.items(), other) == if offers[other].room > 0 { 1 } else { 0 }
    }

    if offer.room > 0 { bids.push(bid(offers, store, 0), outbids) }
  }

  var left = supply
  spec var last: Bid? = none
  while left > 0 {
    // Each case is either given or left.
    invariant cases.sum() + left == supply

    invariant is_heap(bids.items(), outbids)
    invariant every entry in bids.items() { is_current(entry, offers, cases) }
    invariant every store in 0..offers.size {
      bids_from(bids.items(), store) == if cases[store] < offers[store].room { 1 } else { 0 }
    }

    // The last bid that won divides the cases that were given from those that weren't.
    invariant if last is some(won) {
      every entry in bids.items() { outbids(won, entry) }
    }

    invariant every store in 0..offers.size {
      every case in 0..Int(cases[store]) {
        last is some(won) and not outbids(won, bid(offers, store, u32(case)))
      }
    }

    best = bids.pop(outbids) else break
    spec last = best
    store = best.store

    prove is_current(best, offers, cases)
    prove bids_from(bids.items(), store) == 0
    prove every entry in bids.items() { entry.store != store and is_current(entry, offers, cases) }

    cases[store] += 1
    left -= 1
    spec rest = bids.items()
    if cases[store] < offers[store].room {
      bids.push(bid(offers, store, cases[store]), outbids)
      prove every other in 0..offers.size {
        bids_from(bids.items(), other) == bids_from(rest, other) + Int(other == store)
      }
    }
  }

  left
}

spec fn bids_from(bids: [Bid], store: Int) -> Int { bids.count(entry => entry.store == store) }

// Whether a bid is for the next case of a store that has room.
spec fn is_current(entry: Bid, offers: [Offer], cases: [u32]) -> Bool {
  entry.store < offers.size == cases.size
    and entry.given == cases[entry.store] < offers[entry.store].room
    and entry.is_owed == offers[entry.store].is_below_minimum(entry.given)
    and entry.saving == offers[entry.store].saving(entry.given)
}
