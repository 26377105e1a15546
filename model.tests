// Two slow, plain models of the spec, which use none of the library's code and have no buffer to
// overflow. `outcomes` lists every way that a few days could go, and `day_by_day` can follow weeks.

import random

pub data Outcome { units: Int, probability: F64 }

// Generated weights are small whole numbers, so that zeros and ties are common.
pub type Weight = Int where 0 <= it <= 3
pub type Weights = List<Weight> where 1 <= it.size <= 4 and it.any(weight => weight > 0)
pub type Histograms = List<Weights> where 1 <= it.size <= 3

pub fn floats(weights: [Weight]) -> List<F64> { weights.map(weight => F64(weight)) }

pub fn shares(weights: [Weight]) -> List<F64> {
  weights.map(weight => F64(weight) / F64(weights.sum(each => Int(each))))
}

pub fn outcomes(histograms: Histograms, delivery: Weights) -> List<Outcome> {
  var all = List<Outcome>()
  for wait, chance in shares(delivery) {
    var paths: List<Outcome> = [Outcome { units: 0, probability: chance }]
    for day in 0..wait {
      var longer = List<Outcome>()
      for path in paths {
        for sold, share in shares(histograms[day % histograms.size]) {
          longer.push(Outcome { units: path.units + sold, probability: path.probability * share })
        }
      }

      paths = longer
    }

    all.append(paths)
  }

  all
}

// Walks forward through the calendar, with one probability for each total that has sold so far.
pub fn day_by_day(histograms: [List<F64>], delivery: [F64]) -> List<Outcome> {
  var so_far: List<F64> = [1.0], at_delivery = List<F64>(), today = 0
  for chance in delivery {
    at_delivery.grow_to(so_far.size, 0.0)
    for units, probability in so_far { at_delivery[units] += chance * probability }

    weights = histograms[today]
    whole = weights.sum()
    var by_tonight = List.filled(so_far.size + weights.size - 1, 0.0)
    for units, probability in so_far {
      for sold, weight in weights { by_tonight[units + sold] += probability * (weight / whole) }
    }

    so_far = by_tonight
    today = if today + 1 == histograms.size { 0 } else { today + 1 }
  }

  List.filled_by(at_delivery.size, units => Outcome { units, probability: at_delivery[units] })
}

test "the two models agree" (histograms: Histograms, delivery: Weights) {
  paths = outcomes(histograms, delivery)
  totals = day_by_day(histograms.map(weights => floats(weights)), shares(delivery))
  for total in 0..=10 {
    expect is_close(chance(totals, units => units == total), chance(paths, units => units == total))
  }
}

// A store's daily sales and delivery probabilities, at the sizes that a planning job has.
pub data Forecast { histograms: List<List<F64>>, delivery: List<F64> }

// Usually a week of histograms, which all differ, and a wait of up to two to eight weeks.
pub fn any_forecast(edit rng: random.Rng) -> Forecast {
  days = if rng.below(3) == 0 { 1 + rng.below(31) } else { 7 }
  histograms = List.filled_by(days, _ => any_weights(edit rng, 1 + rng.below(10)))
  waits = any_weights(edit rng, 15 + rng.below(43))
  Forecast { histograms, delivery: waits.map(weight => weight / waits.sum()) }
}

// About half of them are zero, but never all.
fn any_weights(edit rng: random.Rng, size: Size) -> List<F64> {
  var weights = List.filled_by(size, _ => F64(rng.below(2) * rng.below(50)))
  weights[rng.below(size)] += 1.0
  weights
}

pub fn chance(all: [Outcome], happens: fn(Int) -> Bool) -> F64 {
  all.sum(outcome => if happens(outcome.units) { outcome.probability } else { 0.0 })
}

pub fn lost_sales(all: [Outcome], stock: Int) -> F64 {
  all.sum(outcome => outcome.probability * F64(max(0, outcome.units - stock)))
}

// The expected number of units that sell from a case that's put on top of this stock.
pub fn saving(all: [Outcome], stock: Int, case_size: Int) -> F64 {
  all.sum(outcome => outcome.probability * F64((outcome.units - stock).clamp(0, case_size)))
}

// The tolerance is relative, so what's impossible has to be exactly zero.
pub fn is_close(actual: F64, expected: F64) -> Bool {
  (actual - expected).abs() <= 1e-12 * expected.abs()
}
