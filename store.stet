// What the planning job knows about one store, and the checks on it.

import ./distribution { Day, Distribution }
import ./formula { Demand, Journey, Parts }
import ./transit { Split }

// One product at one store. Sales, stock, the shelf limit and the minimum are all in single units.
pub data Store {
  // A histogram for each day, starting today, whose item n is the weight of selling n units. The
  // weights may be counts of days or probabilities. The days repeat, so give one histogram if all
  // days are alike, or seven for a week.
  daily_sales: List<List<F64>>,
  // Item n is the probability that the next delivery comes after exactly n days of sales. Here and
  // in `arrival`, one that's below 0 by no more than a billionth counts as 0.
  delivery: List<F64>,
  // The most that the shelf holds, including the current stock.
  shelf_limit: u32,
  // What's on the shelf now.
  stock: u32,
  // Item n is the probability that the cases being allocated reach the shelf after exactly n days
  // of sales. If it's empty, they're on the shelf now.
  arrival: List<F64> = [],
  // The least that it should have on show, or 0 for none. The whole cases that bring its current
  // stock up to this are allocated before any others, as far as they fit on the shelf. An
  // allocation refuses one that's above the shelf limit, unless that's 0.
  display_minimum: u32 = 0,
}

// Why a store's input was refused. Days and units are positions in its lists, from 0.
pub type Problem =
  // There are no histograms.
  | no_histograms
  // A weight is negative, infinite or NaN.
  | bad_weight(day: Size, units: Size)
  // A histogram's weights add up to zero, or to more than a float can hold.
  | bad_histogram_total(day: Size)
  // A delivery probability is more than a billionth below 0, or is infinite or NaN.
  | bad_delivery_probability(days: Size)
  // The delivery probabilities add up to this, which is further from 1 than rounding can explain.
  | bad_delivery_total(total: F64)
  // An arrival probability is more than a billionth below 0, or is infinite or NaN.
  | bad_arrival_probability(days: Size)
  // The arrival probabilities add up to this, which is further from 1 than rounding can explain.
  | bad_arrival_total(total: F64)
  // The display minimum is above a shelf limit that isn't 0. Only an allocation refuses that.
  | bad_display_minimum(minimum: u32, shelf_limit: u32)

pub Problem is Shown {
  fn text(self) -> Text {
    match self {
      :no_histograms => "daily_sales has no histograms"
      :bad_weight(day, units) => "daily_sales[{day}][{units}] is negative or isn't finite"
      :bad_histogram_total(day) => "daily_sales[{day}] has to add up to a finite number above 0"
      :bad_delivery_probability(days) => "delivery[{days}] is negative or isn't finite"
      :bad_delivery_total(sum) => "delivery adds up to {sum}, and not to 1"
      :bad_arrival_probability(days) => "arrival[{days}] is negative or isn't finite"
      :bad_arrival_total(sum) => "arrival adds up to {sum}, and not to 1"
      :bad_display_minimum(minimum, limit) =>
        "display_minimum is {minimum}, which is above the shelf limit of {limit}"
    }
  }
}

// How far from 1 the delivery or arrival probabilities may add up to. Each that's above 0 may have
// been rounded to six decimals, so it's allowed a millionth, up to a thousandth in all. The
// billionth on top is for the rounding of their sum, which could take a total such as 0.999999 just
// out of range.
fn tolerance(waits: [F64]) -> F64 {
  possible_days = waits.count(chance => chance > 0.0)
  F64(min(possible_days, 1000)) * 1e-6 + 1e-9
}

pub spec fn is_usable(store: Store) -> Bool {
  are_histograms(store.daily_sales)
    and are_waits(counted(store.delivery))
    and (store.arrival.size == 0 or are_waits(counted(store.arrival)))
}

// What delivery or arrival probabilities count as, in every check and every answer.
spec fn counted(waits: [F64]) -> List<F64> {
  waits.map(chance => if -1e-9 <= chance < 0.0 { 0.0 } else { chance })
}

// An allocation checks the display minimum too. A shelf limit of 0 only keeps the store out.
pub spec fn is_allocatable(store: Store) -> Bool {
  is_usable(store) and (store.shelf_limit == 0 or store.display_minimum <= store.shelf_limit)
}

spec fn are_waits(waits: [F64]) -> Bool {
  are_weights(waits)
    and (waits.sum() - 1.0).abs()
      <= F64(min(waits.count(chance => chance > 0.0), 1000)) * 1e-6 + 1e-9
}

spec fn are_histograms(days: [List<F64>]) -> Bool {
  days.size > 0 and every weights in days { is_histogram(weights) }
}

spec fn is_histogram(weights: [F64]) -> Bool {
  are_weights(weights) and is_weight(weights.sum()) and weights.sum() > 0.0
}

spec fn are_weights(weights: [F64]) -> Bool {
  every weight in weights { is_weight(weight) }
}

spec fn is_weight(weight: F64) -> Bool { weight.is_finite() and weight >= 0.0 }

// Whether a store really has this problem, at the place that it names, and has none before it. The
// histograms come first, in order, then the delivery probabilities, then the arrival's, and then
// the display minimum.
pub spec fn is_first_problem(store: Store, problem: Problem) -> Bool {
  days = store.daily_sales
  (delivery, arrival) = (counted(store.delivery), counted(store.arrival))
  match problem {
    :no_histograms => days.size == 0
    :bad_weight(day, units) => is_first_bad_day(days, day) and is_first_bad_weight(days[day], units)
    :bad_histogram_total(day) => is_first_bad_day(days, day) and are_weights(days[day])
    :bad_delivery_probability(wait) => are_histograms(days) and is_first_bad_weight(delivery, wait)
    :bad_delivery_total(sum) => are_histograms(days) and is_bad_total(delivery, sum)
    :bad_arrival_probability(wait) =>
      are_histograms(days) and are_waits(delivery) and is_first_bad_weight(arrival, wait)
    :bad_arrival_total(sum) => are_histograms(days)
      and are_waits(delivery)
      and arrival.size > 0
      and is_bad_total(arrival, sum)
    :bad_display_minimum(minimum, limit) => is_usable(store)
      and not is_allocatable(store)
      and minimum == store.display_minimum
      and limit == store.shelf_limit
  }
}

spec fn is_bad_total(waits: [F64], sum: F64) -> Bool {
  are_weights(waits) and identical(sum, waits.sum()) and not are_waits(waits)
}

spec fn is_first_bad_day(days: [List<F64>], day: Size) -> Bool {
  day < days.size
    and not is_histogram(days[day])
    and every earlier in 0..day { is_histogram(days[earlier]) }
}

spec fn is_first_bad_weight(weights: [F64], at: Size) -> Bool {
  at < weights.size and not is_weight(weights[at]) and are_weights(weights[..at])
}

// A store that has passed its checks, in the form that the convolutions take.
pub type Forecast {
  pub readonly store: ProofOnly<Store>,
  pub readonly stock: u32,
  days: List<Day>,
  // These probabilities are scaled to add up to 1.
  delivery: List<F64>,
  // These aren't yet, since only a split uses them.
  arrival: List<F64>,
}
  claim @days.size > 0 and @stock == @store.stock
  claim identical(
    @days.map(day => day.probabilities),
    @store.daily_sales.map(weights => formula.shares(weights)),
  )
  claim identical(@delivery, formula.shares(counted(@store.delivery)))
  claim identical(@arrival, counted(@store.arrival))

// Makes the checks that every call makes, in order, and prepares the store's lists.
pub fn Store.checked_forecast(self) -> Forecast fails Problem {
  claim succeeds == is_usable(self)
  claim if fails problem { is_first_problem(self, problem) }
  claim if succeeds { identical(result.store, self) }

  check_histograms(@daily_sales)
  delivery = checked_and_cleaned(@delivery, :delivery)
  arrival = if @arrival.is_empty() { List<F64>() } else { checked_and_cleaned(@arrival, :arrival) }
  Forecast {
    store: proof_only(self),
    stock: @stock,
    days: @daily_sales.map(weights => Day.of_weights(weights)),
    delivery: Distribution.of_weights(delivery).probabilities,
    arrival,
  }
}

// An allocation makes those checks, and then checks the display minimum.
pub fn Store.checked_forecast_to_allocate(self) -> Forecast fails Problem {
  claim succeeds == is_allocatable(self)
  claim if fails problem { is_first_problem(self, problem) }
  claim if succeeds { identical(result.store, self) }

  forecast = @checked_forecast()
  if 0 < @shelf_limit < @display_minimum {
    fail :bad_display_minimum(@display_minimum, @shelf_limit)
  }

  forecast
}

fn check_histograms(days: [List<F64>]) fails Problem {
  if days.is_empty() { fail :no_histograms }

  for day, weights in days {
    if find_bad_weight(weights) is some(units) { fail :bad_weight(day, units) }
    if not 0.0 < weights.sum() < F64.infinity() { fail :bad_histogram_total(day) }
  }
}

// Which of a store's two lists of waits is being checked.
type WaitList = delivery | arrival

// Checks delivery or arrival probabilities, and returns them with none below 0.
fn checked_and_cleaned(given: [F64], list: WaitList) -> List<F64> fails Problem {
  waits = without_remainders(given)
  if find_bad_weight(waits) is some(days) {
    fail match list {
      :delivery => Problem.bad_delivery_probability(days)
      :arrival => Problem.bad_arrival_probability(days)
    }
  }

  // Scaling up a list that was cut short would hide the longest waits, which lose the most.
  if find_bad_total(waits) is some(sum) {
    fail match list {
      :delivery => Problem.bad_delivery_total(sum)
      :arrival => Problem.bad_arrival_total(sum)
    }
  }

  waits
}

// A probability that's worked out as what's left, such as 1.0 - 0.8 - 0.2, can round to below 0.
fn without_remainders(waits: [F64]) -> List<F64> {
  claim identical(result, counted(waits))

  waits.map(chance => if -1e-9 <= chance < 0.0 { 0.0 } else { chance })
}

fn find_bad_total(waits: [F64]) -> F64? {
  claim if are_weights(waits) {
    if result is some(sum) { is_bad_total(waits, sum) } else { are_waits(waits) }
  }

  sum = waits.sum()
  if (sum - 1.0).abs() <= tolerance(waits) { none } else { sum }
}

fn find_bad_weight(weights: [F64]) -> Size? {
  claim if result is some(at) {
    is_first_bad_weight(weights, at) and not are_weights(weights)
  } else {
    are_weights(weights)
  }

  weights.find_where(weight => not 0.0 <= weight < F64.infinity())
}

// What `Forecast.demand` has to work out.
pub spec fn demand_of(store: Store, limit: Int) -> Demand {
  claim if is_usable(store) { formula.has_no_negatives(result) }

  days = store.daily_sales.map(weights => formula.shares(weights))
  delivery = formula.shares(counted(store.delivery))
  prove if is_usable(store) {
    formula.has_no_negatives(formula.from_day(days, delivery, limit, 0))
  } by {
    prove every day in days { formula.none_negative(day) }
    prove formula.none_negative(delivery)
    formula.demand_has_no_negatives(days, delivery, limit, 0)
  }

  formula.from_day(days, delivery, limit, 0)
}

// The demand before the next delivery, in a buffer with room for the demands below `limit`.
pub fn Forecast.demand(self, limit: Size) -> Distribution {
  claim result.limit == limit and identical(result.demand(), demand_of(@store, limit))

  Distribution.before_delivery(@days, @delivery, limit)
}

// What `Forecast.split` has to work out.
pub spec fn parts_of(store: Store, limit: Int) -> Parts {
  claim if is_usable(store) { formula.are_not_negative(result) }

  arrival = formula.shares(counted(store.arrival))
  if arrival.size <= 1 { return formula.with_no_wait(demand_of(store, limit)) }

  journey = Journey {
    days: store.daily_sales.map(weights => formula.shares(weights)),
    delivery: formula.shares(counted(store.delivery)),
    arrival,
    stock: store.stock,
    limit,
  }

  prove if is_usable(store) {
    formula.are_not_negative(formula.delivered(journey, journey.delivery.size))
  } by {
    prove every day in journey.days { formula.none_negative(day) }
    prove formula.none_negative(journey.delivery)
    prove formula.none_negative(arrival)
    formula.delivered_is_not_negative(journey, journey.delivery.size)
  }

  formula.delivered(journey, journey.delivery.size)
}

// The demand before the next delivery, split at the arrival of the cases.
pub fn Forecast.split(self, limit: Size) -> Split {
  require @stock < limit

  claim result.servable.limit == limit and identical(result.parts(), parts_of(@store, limit))

  arrival = Distribution.of_weights(@arrival)
  if arrival.probabilities.size > 1 { return Split.of(@days, @delivery, arrival, @stock, limit) }

  // The list is empty, or says that the cases come before any sale.
  Split.with_no_wait(@demand(limit))
}

// The calls for one store give the same refusal, demand and losses whatever its display minimum.
pub proof fn minimum_changes_no_forecast(store: Store, display_minimum: u32, limit: Int) {
  spec other = Store { ..store, display_minimum }

  claim is_usable(other) == is_usable(store)
  claim every problem: Problem {
    is_usable(store) or is_first_problem(other, problem) == is_first_problem(store, problem)
  }

  claim identical(demand_of(other, limit), demand_of(store, limit))
  claim identical(parts_of(other, limit), parts_of(store, limit))
}
