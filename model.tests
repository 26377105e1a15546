// Two slow, plain models of the spec, which use none of the library's code and have no buffer to
// overflow. `outcomes` lists every way that a few days could go, and `day_by_day` can follow weeks.
// `trades` and `with_arrival` do the same for a store whose cases are on the road.

import random

pub data Outcome { units: Int, probability: F64 }

// Generated weights are small whole numbers, so that zeros and ties are common.
pub type Weight = Int where 0 <= it <= 3
pub type Weights = List<Weight> where 1 <= it.size <= 4 and it.any(weight => weight > 0)
pub type Histograms = List<Weights> where 1 <= it.size <= 3

pub fn floats(weights: [Weight]) -> List<F64> { weights.map(weight => F64(weight)) }

pub fn shares(weights: [Weight]) -> List<F64> {
  weights.map(weight => F64(weight) / F64(weights.sum(each => Int(each))))
}

pub fn outcomes(histograms: Histograms, delivery: Weights) -> List<Outcome> {
  var all = List<Outcome>()
  for wait, chance in shares(delivery) {
    var paths: List<Outcome> = [Outcome { units: 0, probability: chance }]
    for day in 0..wait {
      var longer = List<Outcome>()
      for path in paths {
        for sold, share in shares(histograms[day % histograms.size]) {
          longer.push(Outcome { units: path.units + sold, probability: path.probability * share })
        }
      }

      paths = longer
    }

    all.append(paths)
  }

  all
}

// Walks forward through the calendar, with one probability for each total that has sold so far.
pub fn day_by_day(histograms: [List<F64>], delivery: [F64]) -> List<Outcome> {
  var so_far: List<F64> = [1.0], at_delivery = List<F64>(), today = 0
  for chance in delivery {
    at_delivery.grow_to(so_far.size, 0.0)
    for units, probability in so_far { at_delivery[units] += chance * probability }

    weights = histograms[today]
    whole = weights.sum()
    var by_tonight = List.filled(so_far.size + weights.size - 1, 0.0)
    for units, probability in so_far {
      for sold, weight in weights { by_tonight[units + sold] += probability * (weight / whole) }
    }

    so_far = by_tonight
    today = if today + 1 == histograms.size { 0 } else { today + 1 }
  }

  List.filled_by(at_delivery.size, units => Outcome { units, probability: at_delivery[units] })
}

test "the two models agree" (histograms: Histograms, delivery: Weights) {
  paths = outcomes(histograms, delivery)
  totals = day_by_day(histograms.map(weights => floats(weights)), shares(delivery))
  for total in 0..=10 {
    expect is_close(chance(totals, units => units == total), chance(paths, units => units == total))
  }
}

// One way that the days could go: the sales that are lost before the cases arrive, and after.
data Trade { on_shelf: Int, early: Int, late: Int, probability: F64 }

// Follows the shelf through every way that a few days could go, if it's sent some units.
fn trades(
  histograms: Histograms,
  delivery: Weights,
  arrival: Weights,
  stock: Int,
  sent: Int,
) -> List<Trade> {
  var all = List<Trade>()
  for wait, delivery_chance in shares(delivery) {
    for road, arrival_chance in shares(arrival) {
      probability = delivery_chance * arrival_chance
      var paths: List<Trade> = [Trade { on_shelf: stock, early: 0, late: 0, probability }]
      for day in 0..wait {
        var longer = List<Trade>()
        for path in paths {
          on_shelf = path.on_shelf + if day == road { sent } else { 0 }
          for wanted, share in shares(histograms[day % histograms.size]) {
            lost = max(0, wanted - on_shelf)
            longer.push(Trade {
              on_shelf: max(0, on_shelf - wanted),
              early: path.early + if day < road { lost } else { 0 },
              late: path.late + if day < road { 0 } else { lost },
              probability: path.probability * share,
            })
          }
        }

        paths = longer
      }

      all.append(paths)
    }
  }

  all
}

pub data Prospects {
  // The sales that are lost before the arrival or the delivery, whichever comes first.
  early: List<Outcome>,
  // The demand from the arrival until the delivery that the store's own stock can't meet.
  need: List<Outcome>,
  // The same, in just the outcomes where no sale is lost early.
  need_with_no_loss: List<Outcome>,
}

pub fn Prospects.early_loss(self) -> F64 { lost_sales(@early, 0) }

pub fn Prospects.lost_if_sent(self, sent: Int) -> F64 { @early_loss() + lost_sales(@need, sent) }

pub fn Prospects.shortage_if_sent(self, sent: Int) -> F64 {
  chance(@early, units => units > 0) + chance(@need_with_no_loss, units => units > sent)
}

// Cases that are on the shelf now count as stock, so nothing is lost early.
pub fn with_no_wait(demand: [Outcome], stock: Int) -> Prospects {
  need = demand.map(outcome => Outcome { ..outcome, units: max(0, outcome.units - stock) })
  Prospects { early: [], need, need_with_no_loss: need }
}

// Takes each day of arrival by itself, and pairs each demand before it with each demand after it.
pub fn with_arrival(
  histograms: [List<F64>],
  delivery: [F64],
  arrival: [F64],
  stock: Int,
) -> Prospects {
  var all = Prospects { early: [], need: [], need_with_no_loss: [] }
  for road, arrival_chance in arrival {
    too_late = delivery.first_items(road + 1)
    for demand in day_by_day(histograms, too_late) {
      all.add(max(0, demand.units - stock), 0, arrival_chance * demand.probability)
    }

    if too_late.size == delivery.size { continue }

    from_arrival =
      List.filled_by(histograms.size, day => histograms[(road + day) % histograms.size])
    later = day_by_day(from_arrival, [0.0] + delivery[road + 1..])
    for before in day_by_day(histograms, List.filled(road, 0.0) + [arrival_chance]) {
      if before.probability == 0.0 { continue }

      (early, left) = (max(0, before.units - stock), max(0, stock - before.units))
      for after in later {
        all.add(early, max(0, after.units - left), before.probability * after.probability)
      }
    }
  }

  all
}

fn Prospects.add(edit self, early: Int, need: Int, probability: F64) {
  tally(edit @early, early, probability)
  tally(edit @need, need, probability)
  if early == 0 { tally(edit @need_with_no_loss, need, probability) }
}

fn tally(edit all: List<Outcome>, units: Int, probability: F64) {
  while all.size <= units { all.push(Outcome { units: all.size, probability: 0.0 }) }
  all[units].probability += probability
}

type Few = Int where 0 <= it <= 6

test "the two models of an arrival agree" (
  histograms: Histograms,
  delivery: Weights,
  arrival: Weights,
  stock: Few,
  sent: Few,
) {
  paths = trades(histograms, delivery, arrival, stock, sent)
  days = histograms.map(weights => floats(weights))
  all = with_arrival(days, shares(delivery), shares(arrival), stock)
  expect is_close(all.early_loss(), paths.sum(path => path.probability * F64(path.early)))
  expect is_close(
    all.lost_if_sent(sent),
    paths.sum(path => path.probability * F64(path.early + path.late)),
  )

  expect is_close(
    all.shortage_if_sent(sent),
    paths.filter(path => path.early + path.late > 0).sum(path => path.probability),
  )

  expect is_close(
    chance(all.need, units => units > sent),
    paths.filter(path => path.late > 0).sum(path => path.probability),
  )
}

// A store's daily sales and delivery probabilities, at the sizes that a planning job has.
pub data Forecast { histograms: List<List<F64>>, delivery: List<F64> }

// Usually a week of histograms, which all differ, and a wait of up to two to eight weeks.
pub fn any_forecast(edit rng: random.Rng) -> Forecast {
  days = if rng.below(3) == 0 { 1 + rng.below(31) } else { 7 }
  histograms = List.filled_by(days, _ => any_weights(edit rng, 1 + rng.below(10)))
  waits = any_weights(edit rng, 15 + rng.below(43))
  Forecast { histograms, delivery: waits.map(weight => weight / waits.sum()) }
}

// Usually within a week or so, and now and then weeks later, which may be after the delivery.
pub fn any_arrival(edit rng: random.Rng) -> List<F64> {
  var roads = any_weights(edit rng, 1 + rng.below(9))
  if rng.below(4) == 0 { roads += List.filled(rng.below(50), 0.0) + [1.0] }
  roads.map(weight => weight / roads.sum())
}

// About half of them are zero, but never all.
fn any_weights(edit rng: random.Rng, size: Size) -> List<F64> {
  var weights = List.filled_by(size, _ => F64(rng.below(2) * rng.below(50)))
  weights[rng.below(size)] += 1.0
  weights
}

pub fn chance(all: [Outcome], happens: fn(Int) -> Bool) -> F64 {
  all.sum(outcome => if happens(outcome.units) { outcome.probability } else { 0.0 })
}

pub fn lost_sales(all: [Outcome], stock: Int) -> F64 {
  all.sum(outcome => outcome.probability * F64(max(0, outcome.units - stock)))
}

// The expected number of units that sell from a case that's put on top of this stock.
pub fn saving(all: [Outcome], stock: Int, case_size: Int) -> F64 {
  all.sum(outcome => outcome.probability * F64((outcome.units - stock).clamp(0, case_size)))
}

// The tolerance is relative, so what's impossible has to be exactly zero.
pub fn is_close(actual: F64, expected: F64) -> Bool {
  (actual - expected).abs() <= 1e-12 * expected.abs()
}
