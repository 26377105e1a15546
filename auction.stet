// Hands out cases one at a time, each to the store that would save the most with it.

pub type Saving = F64 where it >= 0.0

// How many cases a store has room for, and the sales that each would save. Cases past the end of
// the list save nothing. The best choice for each case is only the best overall because no case
// saves more than the one before.
pub data Offer { room: u32, savings: List<Saving> }
  where every case in 1..savings.size { savings[case] <= savings[case - 1] }

// What one more case would save at a store that has been given `given` of them.
pub fn Offer.saving(self, given: Int) -> Saving { @savings.get(given) else 0.0 }

data Bid { store: Size, given: u32, saving: Saving }

fn bid(offers: [Offer], store: Size, given: u32) -> Bid {
  Bid { store, given, saving: offers[store].saving(given) }
}

// A tie goes to the store that has been given less, so that the first store can't take everything
// from others that are just as short.
fn outbids(a: Bid, b: Bid) -> Bool {
  if a.saving != b.saving { return a.saving > b.saving }
  if a.given != b.given { return a.given < b.given }
  a.store < b.store
}

// Sets how many cases each store gets, and returns how many are left over.
pub fn divide(offers: [Offer], supply: u32, edit cases: [u32]) -> u32 {
  require cases.size == offers.size

  claim cases.sum() + result == supply
  claim every store in 0..offers.size { cases[store] <= offers[store].room }
  claim if result > 0 {
    every store in 0..offers.size { cases[store] == offers[store].room }
  }

  // No store's last case would have saved more at a store that still has room.
  claim every from in 0..offers.size {
    every to in 0..offers.size {
      if cases[from] > 0 and cases[to] < offers[to].room {
        offers[from].saving(cases[from] - 1) >= offers[to].saving(cases[to])
      }
    }
  }

  // Each store that has room has one bid, which is for its next case.
  var bids = Heap<Bid>()
  cases.fill(0)
  for store, offer in offers {
    if offer.room > 0 { bids.push(bid(offers, store, 0), outbids) }
  }

  var left = supply
  while left > 0 {
    best = bids.pop(outbids) else break
    store = best.store
    cases[store] += 1
    left -= 1
    if cases[store] < offers[store].room { bids.push(bid(offers, store, cases[store]), outbids) }
  }

  left
}
