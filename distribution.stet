// Distributions of a number of units, in buffers of limited size.
//
// Every result here is made by adding and multiplying numbers that aren't negative. Working out a
// tail as 1 minus the rest would round a small one to zero, or even below it.

import ./formula { Demand }

// The part of a distribution that's at some level or above it.
pub data Tail {
  // The probability that demand is at least that level.
  probability: F64 = 0.0,
  // The expected demand above that level, which is the lost sales with that much in stock.
  lost_sales: F64 = 0.0,
}

// Rounding can take a certain event's probability just over 1. It's only capped on its way to the
// job, so that nothing else that's worked out from it changes.
pub fn capped(probability: F64) -> F64 {
  claim identical(result, if probability > 1.0 { 1.0 } else { probability })

  min(probability, 1.0)
}

pub fn Tail.capped(self) -> Tail {
  claim identical(result.probability, capped(@probability))
  claim identical(result.lost_sales, @lost_sales)

  Tail { ..self, probability: capped(@probability) }
}

// A distribution whose buffer has room for the demands below `limit`.
pub type Distribution {
  pub readonly limit: Size,
  // The probability of each demand from 0 up. It stops early if no larger demand is possible.
  pub readonly probabilities: List<F64>,
  // All that didn't fit, which is the tail at `limit`.
  pub readonly overflow: Tail,
}
  claim @probabilities.size <= @limit

pub spec fn Distribution.demand(self) -> Demand {
  Demand { probabilities: @probabilities, overflow: @overflow }
}

// A distribution that has no probability in it yet.
pub fn Distribution.empty(limit: Size) -> Distribution {
  claim result.limit == limit and identical(result.demand(), formula.nothing())

  Distribution { limit, probabilities: [], overflow: Tail {} }
}

// Scales a histogram so that it adds up to 1. No weight may be negative.
pub fn Distribution.of_weights(weights: [F64]) -> Distribution {
  claim identical(result.demand(), Demand {
    probabilities: formula.shares(weights),
    overflow: Tail {},
  })

  whole = weights.sum()
  var probabilities = weights.map(weight => weight / whole)

  // Zeros at the end would change no result, but each would lengthen every convolution after it.
  while probabilities.size > 1 and probabilities[probabilities.size - 1] == 0.0 {
    _ = probabilities.pop()
  }

  Distribution { limit: probabilities.size, probabilities, overflow: Tail {} }
}

// A distribution's tail at each level from 0 to its limit, inclusive.
pub type Tails {
  pub readonly limit: Size,
  pub readonly demand: ProofOnly<Demand>,
  levels: List<Tail>,
}
  claim @levels.size == @demand.probabilities.size + 1
  claim every level in 0..@levels.size { identical(@levels[level], formula.tail(@demand, level)) }

pub fn Distribution.tails(self) -> Tails {
  claim result.limit == @limit
  claim identical(result.demand, @demand())

  var levels = List.filled(@probabilities.size + 1, @overflow)
  for level in reverse 0..@probabilities.size {
    above = levels[level + 1]
    levels[level] = Tail {
      probability: above.probability + @probabilities[level],
      lost_sales: above.lost_sales + above.probability,
    }
  }

  Tails { limit: @limit, demand: proof_only(@demand()), levels }
}

pub fn Tails.at(self, level: Size) -> Tail {
  require level <= @limit, "the overflow doesn't say how it's spread past the limit"

  claim identical(result, formula.tail(@demand, level))

  // The list only stops short of the limit if no larger demand is possible.
  @levels.get(level) else Tail {}
}

// One day's demand, with its tails worked out once for all the times that it's used.
pub type Day { pub readonly probabilities: List<F64>, tails: Tails }
  claim 0 < @probabilities.size == @tails.limit
  claim identical(@tails.demand, Demand { probabilities: @probabilities, overflow: Tail {} })

pub fn Day.of_weights(weights: [F64]) -> Day {
  require weights.size > 0

  claim identical(result.probabilities, formula.shares(weights))

  demand = Distribution.of_weights(weights)
  Day { tails: demand.tails(), probabilities: demand.probabilities }
}

// The demand before a delivery that comes after n days with probability `delivery[n]`. The days are
// independent, and start again from the first when they run out.
pub fn Distribution.before_delivery(days: [Day], delivery: [F64], limit: Size) -> Distribution {
  require days.size > 0

  spec histograms = days.map(day => day.probabilities)

  claim result.limit == limit
  claim identical(result.demand(), formula.from_day(histograms, delivery, limit, 0))

  // This is Horner's rule, with convolution as the product:
  // delivery[0] + days[0] * (delivery[1] + days[1] * (delivery[2] + …))
  var demand = Distribution.empty(limit)
  for wait in reverse 0..delivery.size {
    // So far, this is the demand from day `wait` on.
    invariant identical(demand.demand(), formula.from_day(histograms, delivery, limit, wait))

    demand.add_day(days[wait % days.size])
    demand.add_chance_of_no_demand(delivery[wait])
  }

  demand
}

// Adds a share of each of another distribution's probabilities.
pub fn Distribution.add_share(edit self, other: Distribution, share: F64) {
  require other.limit == @limit

  claim @limit == old @limit
  claim identical(@demand(), formula.or_demand((old self).demand(), other.demand(), share))

  @probabilities.grow_to(other.probabilities.size, 0.0)
  for units, chance in other.probabilities { @probabilities[units] += share * chance }
  @overflow.probability += share * other.overflow.probability
  @overflow.lost_sales += share * other.overflow.lost_sales
}

// Counts all that overflowed as the largest demand that fits, in a buffer with room to grow.
pub fn Distribution.held_below_limit(self, new_limit: Size) -> Distribution {
  require 0 < @limit <= new_limit

  claim result.limit == new_limit
  claim identical(result.demand(), formula.held_to(@demand(), @limit - 1))

  var probabilities = @probabilities
  if @overflow.probability > 0.0 {
    probabilities.grow_to(@limit, 0.0)
    probabilities[@limit - 1] += @overflow.probability
  }

  Distribution { limit: new_limit, probabilities, overflow: Tail {} }
}

pub fn Distribution.add_chance_of_no_demand(edit self, probability: F64) {
  claim @limit == old @limit
  claim identical(@demand(), formula.or_no_demand((old self).demand(), probability, @limit))

  if @limit == 0 {
    @overflow.probability += probability
  } else {
    @probabilities.grow_to(1, 0.0)
    @probabilities[0] += probability
  }
}

pub fn Distribution.add_day(edit self, day: Day) {
  spec before = (old self).demand()

  claim @limit == old @limit
  claim identical(@demand(), formula.plus_day(before, day.probabilities, @limit))

  // Demand that has already overflowed stays there, and all of this day's sales add to its loss.
  @overflow.lost_sales += @overflow.probability * day.tails.at(0).lost_sales

  // A demand that's too far below the limit adds nothing to the overflow.
  prove every units in 0..min(max(0, @limit - day.tails.limit), @probabilities.size) + 1 {
    identical(@overflow, formula.overflow(before, day.probabilities, @limit, units))
  }

  // The rest overflows if this day's demand covers the gap to the limit.
  for units in max(0, @limit - day.tails.limit)..@probabilities.size {
    invariant identical(
      @overflow,
      formula.overflow(before, day.probabilities, @limit, min(units, @probabilities.size)),
    )

    spill = day.tails.at(@limit - units)
    @overflow.probability += @probabilities[units] * spill.probability
    @overflow.lost_sales += @probabilities[units] * spill.lost_sales
  }

  @probabilities = convolve(@probabilities, day.probabilities, @limit)
}

// The first `limit` terms of a convolution, or all of them if there are fewer.
simd fn convolve(dense: [F64], sparse: [F64], limit: Size) -> List<F64> {
  claim result.size <= limit
  claim if sparse.size > 0 {
    result.size == if dense.size == 0 { 0 } else { min(limit, dense.size + sparse.size - 1) }
  }

  claim every total in 0..result.size {
    identical(result[total], formula.chance_of_total(dense, sparse, total, sparse.size))
  }

  if dense.is_empty() or sparse.is_empty() { return [] }

  var sums = List.filled(min(limit, dense.size + sparse.size - 1), 0.0)
  for shift, factor in sparse.first_items(sums.size) {
    invariant every total in 0..sums.size {
      identical(sums[total], formula.chance_of_total(dense, sparse, total, shift))
    }

    if factor == 0.0 { continue }  // Most of a lumpy histogram is empty.

    terms = dense.first_items(sums.size - shift)
    edit shifted = sums[shift..shift + terms.size]
    for at, term in terms { shifted[at] += factor * term }
  }

  sums
}

// The expected sales that are saved by raising the stock from `low` to `high`. Each extra unit
// sells if demand reaches it. Subtracting one loss from another would round less steadily, and
// could make a later case look better than an earlier one.
pub fn Tails.saved_between(self, low: Size, high: Size) -> F64 {
  require low <= high <= @limit

  claim identical(result, formula.saved(@demand, low, high))

  var saved = 0.0
  for level in low + 1..min(high + 1, @levels.size) {
    invariant identical(saved, formula.saved(@demand, low, level - 1))
    invariant identical(saved + 0.0, saved)  // It isn't -0, so the zeros can be left out.

    saved += @levels[level].probability
  }

  prove every level in max(low, min(high, @levels.size - 1))..high + 1 {
    identical(saved, formula.saved(@demand, low, level))
  }

  saved
}
