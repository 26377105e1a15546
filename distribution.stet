// Distributions of a number of units, in buffers of limited size.
//
// Every result here is made by adding and multiplying numbers that aren't negative. Working out a
// tail as 1 minus the rest would round a small one to zero, or even below it.

// The part of a distribution that's at some level or above it.
pub data Tail {
  // The probability that demand is at least that level.
  probability: F64 = 0.0,
  // The expected demand above that level, which is the lost sales with that much in stock.
  lost_sales: F64 = 0.0,
}

// A distribution whose buffer has room for the demands below `limit`.
pub type Distribution {
  pub readonly limit: Size,
  // The probability of each demand from 0 up. It stops early if no larger demand is possible.
  pub readonly probabilities: List<F64>,
  // All that didn't fit, which is the tail at `limit`.
  pub readonly overflow: Tail,
}
  claim @probabilities.size <= @limit

// Scales a histogram so that it adds up to 1. No weight may be negative.
pub fn Distribution.of_weights(weights: [F64]) -> Distribution {
  whole = total(weights)
  probabilities = weights.map(weight => weight / whole)
  Distribution { limit: probabilities.size, probabilities, overflow: Tail {} }
}

pub fn total(weights: [F64]) -> F64 {
  var sum = 0.0
  for weight in weights { sum += weight }
  sum
}

// A distribution's tail at each level from 0 to its limit, inclusive.
pub type Tails { pub readonly limit: Size, levels: List<Tail> }

pub fn Distribution.tails(self) -> Tails {
  claim result.limit == @limit

  var levels = List.filled(@probabilities.size + 1, @overflow)
  for level in reverse 0..@probabilities.size {
    above = levels[level + 1]
    levels[level] = Tail {
      probability: above.probability + @probabilities[level],
      lost_sales: above.lost_sales + above.probability,
    }
  }

  Tails { limit: @limit, levels }
}

pub fn Tails.at(self, level: Size) -> Tail {
  require level <= @limit, "the overflow doesn't say how it's spread past the limit"

  // The list only stops short of the limit if no larger demand is possible.
  @levels.get(level) else Tail {}
}
