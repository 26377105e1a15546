// What follows from the formulas.

part of formula

pub proof fn tail_is_not_negative(demand: Demand, level: Int) {
  require has_no_negatives(demand)
  decreases demand.probabilities.size - level

  claim not is_negative(tail(demand, level))

  if 0 <= level < demand.probabilities.size { tail_is_not_negative(demand, level + 1) }
}

pub proof fn losses_never_rise(demand: Demand) {
  require has_no_negatives(demand)

  claim every level: Size {
    not tail(demand, level).lost_sales < 0.0
      and not tail(demand, level + 1).lost_sales > tail(demand, level).lost_sales
  } by {
    tail_is_not_negative(demand, level)
  }
}

proof fn total_is_not_negative(known: [F64], day: [F64], total: Int, end: Int) {
  require none_negative(known), none_negative(day)
  decreases end

  claim not chance_of_total(known, day, total, end) < 0.0

  if end > 0 { total_is_not_negative(known, day, total, end - 1) }
}

proof fn overflow_is_not_negative(demand: Demand, day: [F64], limit: Int, end: Int) {
  require has_no_negatives(demand), none_negative(day)
  decreases end

  claim not is_negative(overflow(demand, day, limit, end))

  sales = Demand { probabilities: day, overflow: Tail {} }
  tail_is_not_negative(sales, 0)
  tail_is_not_negative(sales, limit - (end - 1))
  if end > 0 { overflow_is_not_negative(demand, day, limit, end - 1) }
}

proof fn day_adds_no_negatives(demand: Demand, day: [F64], limit: Int) {
  require has_no_negatives(demand), none_negative(day)

  claim has_no_negatives(plus_day(demand, day, limit))

  known = demand.probabilities
  overflow_is_not_negative(demand, day, limit, known.size)
  prove every total in 0..limit { not chance_of_total(known, day, total, day.size) < 0.0 } by {
    total_is_not_negative(known, day, total, day.size)
  }
}

pub proof fn demand_has_no_negatives(days: [List<F64>], delivery: [F64], limit: Int, today: Int) {
  require every day in days { none_negative(day) }, none_negative(delivery)
  decreases delivery.size - today

  claim has_no_negatives(from_day(days, delivery, limit, today))

  if days.size > 0 and 0 <= today < delivery.size {
    demand_has_no_negatives(days, delivery, limit, today + 1)
    day_adds_no_negatives(
      from_day(days, delivery, limit, today + 1),
      days[today % days.size],
      limit,
    )
  }
}

// If demand can't reach a level, it can't reach a higher one.
proof fn stays_out_of_reach(demand: Demand, level: Int, higher: Int) {
  require has_no_negatives(demand), 0 <= level <= higher, tail(demand, level).probability == 0.0
  decreases higher - level

  claim tail(demand, higher).probability == 0.0

  tail_is_not_negative(demand, level + 1)
  if level < higher { stays_out_of_reach(demand, level + 1, higher) }
}

pub proof fn saved_is_not_negative(demand: Demand, low: Int, high: Int) {
  require has_no_negatives(demand)
  decreases high - low

  claim not saved(demand, low, high) < 0.0

  tail_is_not_negative(demand, high)
  if low < high { saved_is_not_negative(demand, low, high - 1) }
}

// Once some units save nothing, so do any that are put on top of them.
pub proof fn nothing_more_is_saved(demand: Demand, low: Int, high: Int, from: Int, to: Int) {
  require has_no_negatives(demand), 0 <= low < high <= from, saved(demand, low, high) == 0.0
  decreases to - from

  claim saved(demand, from, to) == 0.0

  if from < to {
    saved_is_not_negative(demand, low, high - 1)
    tail_is_not_negative(demand, high)
    stays_out_of_reach(demand, high, to)
    nothing_more_is_saved(demand, low, high, from, to - 1)
  }
}

proof fn mixing_adds_no_negatives(demand: Demand, other: Demand, chance: F64) {
  require has_no_negatives(demand), has_no_negatives(other), not chance < 0.0

  claim has_no_negatives(or_demand(demand, other, chance))
}

proof fn arrival_adds_no_negatives(
  parts: Parts,
  before: Demand,
  chance: F64,
  stock: Int,
  limit: Int,
) {
  require are_not_negative(parts), has_no_negatives(before), not chance < 0.0

  claim are_not_negative(or_arrival(parts, before, chance, stock, limit))

  mixing_adds_no_negatives(parts.servable, held_to(before, stock), chance)
}

proof fn so_far_has_no_negatives(journey: Journey, wait: Int) {
  require every day in journey.days { none_negative(day) }
  decreases wait

  claim has_no_negatives(so_far(journey, wait))

  Journey { days, stock, .. } = journey
  if wait > 0 and days.size > 0 {
    so_far_has_no_negatives(journey, wait - 1)
    day_adds_no_negatives(so_far(journey, wait - 1), days[(wait - 1) % days.size], stock + 1)
  }
}

proof fn arrived_is_not_negative(journey: Journey, wait: Int) {
  require every day in journey.days { none_negative(day) }, none_negative(journey.arrival)
  decreases wait

  claim are_not_negative(arrived(journey, wait))

  Journey { days, arrival, stock, limit, .. } = journey
  if wait > 0 and days.size > 0 {
    today = wait - 1
    chance = arrival.get(today) else 0.0
    arrived_is_not_negative(journey, today)
    so_far_has_no_negatives(journey, today)
    arrival_adds_no_negatives(arrived(journey, today), so_far(journey, today), chance, stock, limit)

    morning = or_arrival(arrived(journey, today), so_far(journey, today), chance, stock, limit)
    day_adds_no_negatives(morning.servable, days[today % days.size], limit)

    // The prover can do without this step, but the argument is the same for both parts.
    day_adds_no_negatives(morning.need_after_loss, days[today % days.size], limit - stock)
  }
}

pub proof fn delivered_is_not_negative(journey: Journey, end: Int) {
  require every day in journey.days { none_negative(day) }
  require none_negative(journey.delivery), none_negative(journey.arrival)
  decreases end

  claim are_not_negative(delivered(journey, end))

  if 0 < end <= journey.delivery.size {
    wait = end - 1
    (earlier, come, chance) =
      (delivered(journey, wait), arrived(journey, wait), journey.delivery[wait])
    delivered_is_not_negative(journey, wait)
    arrived_is_not_negative(journey, wait)
    mixing_adds_no_negatives(earlier.servable, come.servable, chance)
    mixing_adds_no_negatives(earlier.need_after_loss, come.need_after_loss, chance)

    roads = Demand { probabilities: journey.arrival, overflow: Tail {} }
    tail_is_not_negative(roads, wait)
    so_far_has_no_negatives(journey, wait)
    arrival_adds_no_negatives(
      or_parts(earlier, come, chance),
      so_far(journey, wait),
      chance * tail(roads, wait).probability,
      journey.stock,
      journey.limit,
    )
  }
}

pub proof fn sum_is_not_negative(chances: [F64]) {
  require none_negative(chances)
  decreases chances.size

  claim not chances.sum() < 0.0

  if chances.size > 0 { sum_is_not_negative(chances[..chances.size - 1]) }
}

proof fn higher_levels_lose_no_more(demand: Demand, low: Int, high: Int) {
  require has_no_negatives(demand), 0 <= low <= high
  decreases high - low

  claim tail(demand, low).lost_sales >= tail(demand, high).lost_sales
    or tail(demand, low).lost_sales.is_nan()

  tail_is_not_negative(demand, low)
  if low < high { higher_levels_lose_no_more(demand, low + 1, high) }
}

pub proof fn sending_more_loses_no_more(parts: Parts, low: Int, high: Int) {
  require are_not_negative(parts), 0 <= low <= high

  claim not lost_at(parts, high) > lost_at(parts, low)
  claim not lost_at(parts, high) < parts.early_loss

  tail_is_not_negative(parts.servable, high)
  higher_levels_lose_no_more(parts.servable, low, high)
}
