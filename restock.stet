// Works out each store's demand before its next delivery, and the sales that it would lose at each
// stock level.

import math
import ./distribution { Tail }
import ./store { Problem, Store }

// Sets `probabilities[n]` to the probability that demand before the next delivery is exactly n
// units. Returns the tail at `probabilities.size`, which is all that the buffer has no room for.
export fn demand_before_delivery(store: Store, edit probabilities: [F64]) -> Tail fails Problem {
  claim if fails { identical(probabilities, old probabilities) }

  // **Nothing is discarded.**
  tested claim if succeeds {
    (math.sum(probabilities) + result.probability - 1.0).abs() <= 1e-9
  }

  demand = store.demand(probabilities.size)
  possible = demand.probabilities.size
  probabilities[..possible].copy_from(demand.probabilities)
  probabilities[possible..].fill(0.0)
  demand.overflow
}

// Sets `lost_sales[n]` to the sales that the store expects to lose before the next delivery if it
// has n units. Demand beyond the buffer's end is counted in full, and its tail is returned.
export fn expected_lost_sales(store: Store, edit lost_sales: [F64]) -> Tail fails Problem {
  claim if fails { identical(lost_sales, old lost_sales) }

  // More stock never loses more sales.
  tested claim if succeeds {
    every level in 1..lost_sales.size { 0.0 <= lost_sales[level] <= lost_sales[level - 1] }
  }

  demand = store.demand(lost_sales.size)
  tails = demand.tails()
  for level in 0..lost_sales.size { lost_sales[level] = tails.at(level).lost_sales }

  demand.overflow
}
