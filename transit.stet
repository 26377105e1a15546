// A store's demand before its next delivery, split at the day when its cases arrive.
//
// As in distribution.stet, every result is made by adding and multiplying numbers that aren't
// negative. Taking the early loss away from the whole demand would round a small saving to nothing.

import ./distribution { Day, Distribution, Tail }
import ./formula { Journey, Parts }

// Demand that finds the shelf empty before the cases arrive is lost, whatever is sent. This keeps
// it apart from the rest.
pub data Split {
  // The expected sales that are lost before the arrival or the delivery, whichever comes first.
  early_loss: F64,
  // All of the other demand. The part of it that's above the store's stock is the store's need.
  servable: Distribution,
  // The store's need, in just the outcomes where a sale is lost early. Those have a shortage even
  // if the need is met.
  need_after_loss: Distribution,
}

pub spec fn Split.parts(self) -> Parts {
  Parts {
    early_loss: @early_loss,
    servable: @servable.demand(),
    need_after_loss: @need_after_loss.demand(),
  }
}

spec fn Split.has_limits(self, stock: Int, limit: Int) -> Bool {
  @servable.limit == limit and @need_after_loss.limit == limit - stock
}

// The split for cases that are on the shelf now.
pub fn Split.with_no_wait(take demand: Distribution) -> Split {
  claim result.servable.limit == (old demand).limit
  claim identical(result.parts(), formula.with_no_wait((old demand).demand()))

  Split { early_loss: 0.0, servable: demand, need_after_loss: Distribution.empty(0) }
}

// The split for cases that arrive after n days with probability `arrival.probabilities[n]`, with
// room for the servable demands below `limit`.
pub fn Split.of(
  days: [Day],
  delivery: [F64],
  arrival: Distribution,
  stock: Size,
  limit: Size,
) -> Split {
  require days.size > 0, stock < limit
  proved require arrival.probabilities.size == arrival.limit
    and identical(arrival.overflow, Tail {})

  spec journey = Journey {
    days: days.map(day => day.probabilities),
    delivery,
    arrival: arrival.probabilities,
    stock,
    limit,
  }

  claim result.servable.limit == limit
  claim identical(result.parts(), formula.delivered(journey, delivery.size))

  not_yet_arrived = arrival.tails()

  // The demand so far. It overflows when the store's own stock can't meet it.
  var so_far = Distribution.empty(stock + 1)
  so_far.add_chance_of_no_demand(1.0)

  // The outcomes in which the cases have come by now, and those in which the delivery has.
  var arrived = Split.empty(stock, limit), delivered = Split.empty(stock, limit)
  for wait, chance in delivery {
    invariant if wait < arrival.limit { identical(so_far.demand(), formula.so_far(journey, wait)) }
    invariant identical(arrived.parts(), formula.arrived(journey, wait))
    invariant identical(delivered.parts(), formula.delivered(journey, wait))

    delivered.add_share(arrived, chance)
    if wait < arrival.limit {
      // Cases that are still on the road do no more than if they came with the delivery.
      delivered.add_arrival(so_far, chance * not_yet_arrived.at(wait).probability)
      arrived.add_arrival(so_far, arrival.probabilities[wait])
    }

    if wait + 1 == delivery.size { break }

    day = days[wait % days.size]
    arrived.add_day(day)
    if wait + 1 < arrival.limit { so_far.add_day(day) }
  }

  delivered
}

fn Split.empty(stock: Size, limit: Size) -> Split {
  require stock < limit

  Split {
    early_loss: 0.0,
    servable: Distribution.empty(limit),
    need_after_loss: Distribution.empty(limit - stock),
  }
}

// Adds a day of sales that comes after the arrival.
fn Split.add_day(edit self, day: Day) {
  spec limit = (old self).servable.limit
  spec stock = limit - (old self).need_after_loss.limit

  claim @has_limits(stock, limit)
  claim identical(
    @parts(),
    formula.parts_plus_day((old self).parts(), day.probabilities, stock, limit),
  )

  @servable.add_day(day)
  @need_after_loss.add_day(day)
}

fn Split.add_share(edit self, other: Split, share: F64) {
  require other.servable.limit == @servable.limit
  require other.need_after_loss.limit == @need_after_loss.limit

  claim @servable.limit == other.servable.limit
  claim @need_after_loss.limit == other.need_after_loss.limit
  claim identical(@parts(), formula.or_parts((old self).parts(), other.parts(), share))

  if share == 0.0 { return }

  @early_loss += share * other.early_loss
  @servable.add_share(other.servable, share)
  @need_after_loss.add_share(other.need_after_loss, share)
}

// Adds the chance that the cases arrive now, after a demand whose limit is one above the stock.
fn Split.add_arrival(edit self, so_far: Distribution, chance: F64) {
  require 0 < so_far.limit <= @servable.limit
  require @need_after_loss.limit == @servable.limit - (so_far.limit - 1)

  spec stock = so_far.limit - 1
  spec limit = (old self).servable.limit

  claim @has_limits(stock, limit)
  claim identical(
    @parts(),
    formula.or_arrival((old self).parts(), so_far.demand(), chance, stock, limit),
  )

  if chance == 0.0 { return }

  // The overflow's own lost sales leave out the first unit that was lost.
  short = so_far.overflow
  @early_loss += chance * (short.lost_sales + short.probability)
  @servable.add_share(so_far.held_below_limit(@servable.limit), chance)
  @need_after_loss.add_chance_of_no_demand(chance * short.probability)
}
