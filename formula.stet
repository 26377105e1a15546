// What the library works out, as formulas for its claims. None of this is in the built library.
//
// These are floats, so the order of each sum is part of its formula. The proofs show that the code
// has every term of them, for input of any size. Only the tests show that they're accurate.

part proofs/formula

import ./distribution { Tail }

// The probability of each demand from 0 up, and the tail that starts where that list ends.
pub spec data Demand { probabilities: List<F64>, overflow: Tail }

// This allows NaN, which only the tests rule out.
pub spec fn has_no_negatives(demand: Demand) -> Bool {
  none_negative(demand.probabilities) and not is_negative(demand.overflow)
}

pub spec fn none_negative(chances: [F64]) -> Bool {
  every chance in chances { not chance < 0.0 }
}

pub spec fn is_negative(part: Tail) -> Bool { part.probability < 0.0 or part.lost_sales < 0.0 }

// This allows NaN too.
pub spec fn is_probability(chance: F64) -> Bool { not chance < 0.0 and not chance > 1.0 }

// The chance that demand reaches a level, and the expected demand above that level.
pub spec fn tail(demand: Demand, level: Int) -> Tail {
  decreases demand.probabilities.size - level

  if level == demand.probabilities.size { return demand.overflow }
  if not 0 <= level < demand.probabilities.size { return Tail {} }
  above = tail(demand, level + 1)
  Tail {
    probability: above.probability + demand.probabilities[level],
    lost_sales: above.lost_sales + above.probability,
  }
}

// The sales that are saved by raising the stock from `low` to `high`: for each extra unit, the
// chance that demand reaches it.
pub spec fn saved(demand: Demand, low: Int, high: Int) -> F64 {
  decreases high - low

  if high <= low { return 0.0 }
  saved(demand, low, high - 1) + tail(demand, high).probability
}

// Weights, scaled to add up to 1, and without the zeros at their end.
pub spec fn shares(weights: [F64]) -> List<F64> {
  all = weights.map(weight => weight / weights.sum())
  all[..unpadded_size(all, all.size)]
}

// How many chances there are before `end`, up to the last that isn't zero. The first always counts.
pub spec fn unpadded_size(chances: [F64], end: Size) -> Size {
  decreases end

  claim min(1, end) <= result <= end

  if 1 < end <= chances.size and chances[end - 1] == 0.0 {
    unpadded_size(chances, end - 1)
  } else {
    end
  }
}

// The demand from the start of day `today` until the delivery, with room for the demands below
// `limit`. Either the delivery comes now, or there's this day's demand and then the rest. It adds
// up to the chance that the delivery hasn't come before today.
pub spec fn from_day(days: [List<F64>], delivery: [F64], limit: Int, today: Int) -> Demand {
  decreases delivery.size - today

  if days.size == 0 or not 0 <= today < delivery.size {
    return Demand { probabilities: [], overflow: Tail {} }
  }

  rest = from_day(days, delivery, limit, today + 1)
  or_no_demand(plus_day(rest, days[today % days.size], limit), delivery[today], limit)
}

pub spec fn or_no_demand(demand: Demand, chance: F64, limit: Int) -> Demand {
  var mixed = demand
  if limit == 0 {
    mixed.overflow.probability += chance
  } else {
    if mixed.probabilities.size == 0 { mixed.probabilities = [0.0] }
    mixed.probabilities[0] += chance
  }

  mixed
}

// Each pair of a demand and a day's sales goes either into the list or into the overflow.
pub spec fn plus_day(demand: Demand, day: [F64], limit: Int) -> Demand {
  known = demand.probabilities
  size = if known.size == 0 { 0 } else { min(limit, known.size + day.size - 1) }
  Demand {
    probabilities: range_list(0, size).map(units => chance_of_total(known, day, units, day.size)),
    overflow: overflow(demand, day, limit, known.size),
  }
}

// The chance that a demand and a day's sales add up to `total`, with that day's sales below `end`.
pub spec fn chance_of_total(known: [F64], day: [F64], total: Int, end: Int) -> F64 {
  decreases end

  if not 0 < end <= day.size { return 0.0 }
  sold = end - 1
  others = chance_of_total(known, day, total, sold)
  if day[sold] == 0.0 or not 0 <= total - sold < known.size { return others }
  others + day[sold] * known[total - sold]
}

// The tail at `limit` after another day. That's what had overflowed already, which loses all of the
// day's sales too, and each demand below `end` that the day's sales take to the limit.
pub spec fn overflow(demand: Demand, day: [F64], limit: Int, end: Int) -> Tail {
  decreases end

  sales = Demand { probabilities: day, overflow: Tail {} }
  if not 0 < end <= demand.probabilities.size {
    Tail { probability, lost_sales } = demand.overflow
    return Tail { probability, lost_sales: lost_sales + probability * tail(sales, 0).lost_sales }
  }

  units = end - 1
  others = overflow(demand, day, limit, units)
  if units + day.size < limit { return others }
  spill = tail(sales, limit - units)
  Tail {
    probability: others.probability + demand.probabilities[units] * spill.probability,
    lost_sales: others.lost_sales + demand.probabilities[units] * spill.lost_sales,
  }
}
