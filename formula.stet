// What the library works out, as formulas for its claims. None of this is in the built library.
//
// These are floats, so the order of each sum is part of its formula. The proofs show that the code
// has every term of them, for input of any size. Only the tests show that they're accurate.

part proofs/formula

import ./distribution { Tail }

// The probability of each demand from 0 up, and the tail that starts where that list ends.
pub spec data Demand { probabilities: List<F64>, overflow: Tail }

pub spec fn nothing() -> Demand { Demand { probabilities: [], overflow: Tail {} } }

// This allows NaN, which only the tests rule out.
pub spec fn has_no_negatives(demand: Demand) -> Bool {
  none_negative(demand.probabilities) and not is_negative(demand.overflow)
}

pub spec fn none_negative(chances: [F64]) -> Bool {
  every chance in chances { not chance < 0.0 }
}

pub spec fn is_negative(part: Tail) -> Bool { part.probability < 0.0 or part.lost_sales < 0.0 }

// This allows NaN too.
pub spec fn is_probability(chance: F64) -> Bool { not chance < 0.0 and not chance > 1.0 }

// The chance that demand reaches a level, and the expected demand above that level.
pub spec fn tail(demand: Demand, level: Int) -> Tail {
  decreases demand.probabilities.size - level

  if level == demand.probabilities.size { return demand.overflow }
  if not 0 <= level < demand.probabilities.size { return Tail {} }
  above = tail(demand, level + 1)
  Tail {
    probability: above.probability + demand.probabilities[level],
    lost_sales: above.lost_sales + above.probability,
  }
}

// The sales that are saved by raising the stock from `low` to `high`: for each extra unit, the
// chance that demand reaches it.
pub spec fn saved(demand: Demand, low: Int, high: Int) -> F64 {
  decreases high - low

  if high <= low { return 0.0 }
  saved(demand, low, high - 1) + tail(demand, high).probability
}

// Weights, scaled to add up to 1, and without the zeros at their end.
pub spec fn shares(weights: [F64]) -> List<F64> {
  all = weights.map(weight => weight / weights.sum())
  all[..unpadded_size(all, all.size)]
}

// How many chances there are before `end`, up to the last that isn't zero. The first always counts.
pub spec fn unpadded_size(chances: [F64], end: Size) -> Size {
  decreases end

  claim min(1, end) <= result <= end

  if 1 < end <= chances.size and chances[end - 1] == 0.0 {
    unpadded_size(chances, end - 1)
  } else {
    end
  }
}

// The demand from the start of day `today` until the delivery, with room for the demands below
// `limit`. Either the delivery comes now, or there's this day's demand and then the rest. It adds
// up to the chance that the delivery hasn't come before today.
pub spec fn from_day(days: [List<F64>], delivery: [F64], limit: Int, today: Int) -> Demand {
  decreases delivery.size - today

  if days.size == 0 or not 0 <= today < delivery.size { return nothing() }

  rest = from_day(days, delivery, limit, today + 1)
  or_no_demand(plus_day(rest, days[today % days.size], limit), delivery[today], limit)
}

pub spec fn or_no_demand(demand: Demand, chance: F64, limit: Int) -> Demand {
  var mixed = demand
  if limit == 0 {
    mixed.overflow.probability += chance
  } else {
    if mixed.probabilities.size == 0 { mixed.probabilities = [0.0] }
    mixed.probabilities[0] += chance
  }

  mixed
}

// Each pair of a demand and a day's sales goes either into the list or into the overflow.
pub spec fn plus_day(demand: Demand, day: [F64], limit: Int) -> Demand {
  known = demand.probabilities
  size = if known.size == 0 { 0 } else { min(limit, known.size + day.size - 1) }
  Demand {
    probabilities: range_list(0, size).map(units => chance_of_total(known, day, units, day.size)),
    overflow: overflow(demand, day, limit, known.size),
  }
}

// The chance that a demand and a day's sales add up to `total`, with that day's sales below `end`.
pub spec fn chance_of_total(known: [F64], day: [F64], total: Int, end: Int) -> F64 {
  decreases end

  if not 0 < end <= day.size { return 0.0 }
  sold = end - 1
  others = chance_of_total(known, day, total, sold)
  if day[sold] == 0.0 or not 0 <= total - sold < known.size { return others }
  others + day[sold] * known[total - sold]
}

// The tail at `limit` after another day. That's what had overflowed already, which loses all of the
// day's sales too, and each demand below `end` that the day's sales take to the limit.
pub spec fn overflow(demand: Demand, day: [F64], limit: Int, end: Int) -> Tail {
  decreases end

  sales = Demand { probabilities: day, overflow: Tail {} }
  if not 0 < end <= demand.probabilities.size {
    Tail { probability, lost_sales } = demand.overflow
    return Tail { probability, lost_sales: lost_sales + probability * tail(sales, 0).lost_sales }
  }

  units = end - 1
  others = overflow(demand, day, limit, units)
  if units + day.size < limit { return others }
  spill = tail(sales, limit - units)
  Tail {
    probability: others.probability + demand.probabilities[units] * spill.probability,
    lost_sales: others.lost_sales + demand.probabilities[units] * spill.lost_sales,
  }
}

// A store whose cases are on the road, with room for the servable demands below `limit`.
pub spec data Journey {
  days: List<List<F64>>,
  delivery: List<F64>,
  arrival: List<F64>,
  stock: Int,
  limit: Int,
}

// What's lost before the cases arrive, all of the other demand, and the store's need in just the
// outcomes where a sale is lost early.
pub spec data Parts { early_loss: F64, servable: Demand, need_after_loss: Demand }

// This allows NaN too.
pub spec fn are_not_negative(parts: Parts) -> Bool {
  not parts.early_loss < 0.0
    and has_no_negatives(parts.servable)
    and has_no_negatives(parts.need_after_loss)
}

pub spec fn with_no_wait(demand: Demand) -> Parts {
  Parts { early_loss: 0.0, servable: demand, need_after_loss: nothing() }
}

// The outcomes in which the delivery comes after fewer than `end` days. Either the cases came
// before it, or they're still on the road, and do no more than if they came with it.
pub spec fn delivered(journey: Journey, end: Int) -> Parts {
  decreases end

  if not 0 < end <= journey.delivery.size { return with_no_wait(nothing()) }
  wait = end - 1
  chance = journey.delivery[wait]
  in_time = or_parts(delivered(journey, wait), arrived(journey, wait), chance)
  if wait >= journey.arrival.size { return in_time }
  on_the_road = tail(Demand { probabilities: journey.arrival, overflow: Tail {} }, wait).probability
  or_arrival(in_time, so_far(journey, wait), chance * on_the_road, journey.stock, journey.limit)
}

// The outcomes after `wait` days of sales in which the cases came before the last of those days.
pub spec fn arrived(journey: Journey, wait: Int) -> Parts {
  decreases wait

  if wait <= 0 or journey.days.size == 0 { return with_no_wait(nothing()) }
  Journey { days, arrival, stock, limit, .. } = journey
  today = wait - 1
  chance = arrival.get(today) else 0.0
  morning = or_arrival(arrived(journey, today), so_far(journey, today), chance, stock, limit)
  parts_plus_day(morning, days[today % days.size], stock, limit)
}

// The demand of the first `wait` days. Its overflow is where the store's own stock isn't enough.
pub spec fn so_far(journey: Journey, wait: Int) -> Demand {
  decreases wait

  Journey { days, stock, .. } = journey
  if wait <= 0 or days.size == 0 { return or_no_demand(nothing(), 1.0, stock + 1) }
  plus_day(so_far(journey, wait - 1), days[(wait - 1) % days.size], stock + 1)
}

pub spec fn parts_plus_day(parts: Parts, day: [F64], stock: Int, limit: Int) -> Parts {
  Parts {
    early_loss: parts.early_loss,
    servable: plus_day(parts.servable, day, limit),
    need_after_loss: plus_day(parts.need_after_loss, day, limit - stock),
  }
}

// With some chance, the cases arrive after the demand `before`. What it had above the stock is
// lost.
pub spec fn or_arrival(parts: Parts, before: Demand, chance: F64, stock: Int, limit: Int) -> Parts {
  if chance == 0.0 { return parts }
  short = before.overflow
  Parts {
    early_loss: parts.early_loss + chance * (short.lost_sales + short.probability),
    servable: or_demand(parts.servable, held_to(before, stock), chance),
    need_after_loss: or_no_demand(parts.need_after_loss, chance * short.probability, limit - stock),
  }
}

pub spec fn or_parts(parts: Parts, other: Parts, chance: F64) -> Parts {
  if chance == 0.0 { return parts }
  Parts {
    early_loss: parts.early_loss + chance * other.early_loss,
    servable: or_demand(parts.servable, other.servable, chance),
    need_after_loss: or_demand(parts.need_after_loss, other.need_after_loss, chance),
  }
}

pub spec fn or_demand(demand: Demand, other: Demand, chance: F64) -> Demand {
  (known, more) = (demand.probabilities, other.probabilities)
  Demand {
    probabilities: range_list(0, max(known.size, more.size)).map(units => {
      already = known.get(units) else 0.0
      if more.get(units) is some(added) { already + chance * added } else { already }
    }),
    overflow: Tail {
      probability: demand.overflow.probability + chance * other.overflow.probability,
      lost_sales: demand.overflow.lost_sales + chance * other.overflow.lost_sales,
    },
  }
}

// What sells from a stock, given a demand whose overflow is all that's above that stock.
pub spec fn held_to(demand: Demand, stock: Int) -> Demand {
  short = demand.overflow.probability
  if not short > 0.0 {
    return Demand { probabilities: demand.probabilities, overflow: Tail {} }
  }

  Demand {
    probabilities: range_list(0, stock + 1).map(units => {
      exactly = demand.probabilities.get(units) else 0.0
      if units == stock { exactly + short } else { exactly }
    }),
    overflow: Tail {},
  }
}

// The expected lost sales once the stock and what's sent add up to `level`.
pub spec fn lost_at(parts: Parts, level: Int) -> F64 {
  parts.early_loss + tail(parts.servable, level).lost_sales
}

// The chance of losing any sale: either the need is more than what's sent, or it's met but a sale
// was lost early.
pub spec fn shortage(parts: Parts, stock: Int, sent: Int) -> F64 {
  needs = parts.need_after_loss.probabilities
  met = needs[..min(max(0, sent + 1), needs.size)]
  tail(parts.servable, stock + sent + 1).probability + met.sum()
}
