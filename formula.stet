// What the library works out, as formulas for its claims. None of this is ever run.
//
// These are floats, so the order of each sum is part of its formula. The proofs show that the code
// has every term of them, for input of any size. Only the tests show that they're accurate.

import ./distribution { Tail }

// The probability of each demand from 0 up, and the tail that starts where that list ends.
pub spec data Demand { probabilities: List<F64>, overflow: Tail }

// The chance that demand reaches a level, and the expected demand above that level.
pub spec fn tail(demand: Demand, level: Int) -> Tail {
  decreases demand.probabilities.size - level

  if level == demand.probabilities.size { return demand.overflow }
  if not 0 <= level < demand.probabilities.size { return Tail {} }
  above = tail(demand, level + 1)
  Tail {
    probability: above.probability + demand.probabilities[level],
    lost_sales: above.lost_sales + above.probability,
  }
}

// The sales that are saved by raising the stock from `low` to `high`: for each extra unit, the
// chance that demand reaches it.
pub spec fn saved(demand: Demand, low: Int, high: Int) -> F64 {
  decreases high - low

  if high <= low { return 0.0 }
  saved(demand, low, high - 1) + tail(demand, high).probability
}
