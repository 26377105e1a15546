// What follows from the formulas.

part of formula

pub proof fn tail_is_not_negative(demand: Demand, level: Int) {
  require has_no_negatives(demand)
  decreases demand.probabilities.size - level

  claim not is_negative(tail(demand, level))

  if 0 <= level < demand.probabilities.size { tail_is_not_negative(demand, level + 1) }
}

pub proof fn losses_never_rise(demand: Demand) {
  require has_no_negatives(demand)

  claim every level: Size {
    not tail(demand, level).lost_sales < 0.0
      and not tail(demand, level + 1).lost_sales > tail(demand, level).lost_sales
  } by {
    tail_is_not_negative(demand, level)
  }
}

proof fn total_is_not_negative(known: [F64], day: [F64], total: Int, end: Int) {
  require none_negative(known), none_negative(day)
  decreases end

  claim not chance_of_total(known, day, total, end) < 0.0

  if end > 0 { total_is_not_negative(known, day, total, end - 1) }
}

proof fn overflow_is_not_negative(demand: Demand, day: [F64], limit: Int, end: Int) {
  require has_no_negatives(demand), none_negative(day)
  decreases end

  claim not is_negative(overflow(demand, day, limit, end))

  sales = Demand { probabilities: day, overflow: Tail {} }
  tail_is_not_negative(sales, 0)
  tail_is_not_negative(sales, limit - (end - 1))
  if end > 0 { overflow_is_not_negative(demand, day, limit, end - 1) }
}

proof fn day_adds_no_negatives(demand: Demand, day: [F64], limit: Int) {
  require has_no_negatives(demand), none_negative(day)

  claim has_no_negatives(plus_day(demand, day, limit))

  known = demand.probabilities
  overflow_is_not_negative(demand, day, limit, known.size)
  prove every total in 0..limit { not chance_of_total(known, day, total, day.size) < 0.0 } by {
    total_is_not_negative(known, day, total, day.size)
  }
}

pub proof fn demand_has_no_negatives(days: [List<F64>], delivery: [F64], limit: Int, today: Int) {
  require every day in days { none_negative(day) }, none_negative(delivery)
  decreases delivery.size - today

  claim has_no_negatives(from_day(days, delivery, limit, today))

  if days.size > 0 and 0 <= today < delivery.size {
    demand_has_no_negatives(days, delivery, limit, today + 1)
    day_adds_no_negatives(
      from_day(days, delivery, limit, today + 1),
      days[today % days.size],
      limit,
    )
  }
}

// If demand can't reach a level, it can't reach a higher one.
proof fn stays_out_of_reach(demand: Demand, level: Int, higher: Int) {
  require has_no_negatives(demand), 0 <= level <= higher, tail(demand, level).probability == 0.0
  decreases higher - level

  claim tail(demand, higher).probability == 0.0

  tail_is_not_negative(demand, level + 1)
  if level < higher { stays_out_of_reach(demand, level + 1, higher) }
}

pub proof fn saved_is_not_negative(demand: Demand, low: Int, high: Int) {
  require has_no_negatives(demand)
  decreases high - low

  claim not saved(demand, low, high) < 0.0

  tail_is_not_negative(demand, high)
  if low < high { saved_is_not_negative(demand, low, high - 1) }
}

// Once some units save nothing, so do any that are put on top of them.
pub proof fn nothing_more_is_saved(demand: Demand, low: Int, high: Int, from: Int, to: Int) {
  require has_no_negatives(demand), 0 <= low < high <= from, saved(demand, low, high) == 0.0
  decreases to - from

  claim saved(demand, from, to) == 0.0

  if from < to {
    saved_is_not_negative(demand, low, high - 1)
    tail_is_not_negative(demand, high)
    stays_out_of_reach(demand, high, to)
    nothing_more_is_saved(demand, low, high, from, to - 1)
  }
}
