// A slow, plain model of the spec, which uses none of the library's code. It lists every way that
// the days could go, and has no buffer to overflow.

pub data Outcome { units: Int, probability: F64 }

// Generated weights are small whole numbers, so that zeros and ties are common.
pub type Weight = Int where 0 <= it <= 3
pub type Weights = List<Weight> where 1 <= it.size <= 4 and it.any(weight => weight > 0)
pub type Histograms = List<Weights> where 1 <= it.size <= 3

pub fn floats(weights: [Weight]) -> List<F64> { weights.map(weight => F64(weight)) }

pub fn shares(weights: [Weight]) -> List<F64> {
  weights.map(weight => F64(weight) / F64(weights.sum(each => Int(each))))
}

pub fn outcomes(histograms: Histograms, delivery: Weights) -> List<Outcome> {
  var all = List<Outcome>()
  for wait, chance in shares(delivery) {
    var paths: List<Outcome> = [Outcome { units: 0, probability: chance }]
    for day in 0..wait {
      var longer = List<Outcome>()
      for path in paths {
        for sold, share in shares(histograms[day % histograms.size]) {
          longer.push(Outcome { units: path.units + sold, probability: path.probability * share })
        }
      }

      paths = longer
    }

    all.append(paths)
  }

  all
}

pub fn chance(all: [Outcome], happens: fn(Int) -> Bool) -> F64 {
  all.sum(outcome => if happens(outcome.units) { outcome.probability } else { 0.0 })
}

pub fn lost_sales(all: [Outcome], stock: Int) -> F64 {
  all.sum(outcome => outcome.probability * F64(max(0, outcome.units - stock)))
}

// The tolerance is relative, so what's impossible has to be exactly zero.
pub fn is_close(actual: F64, expected: F64) -> Bool {
  (actual - expected).abs() <= 1e-12 * expected.abs()
}
