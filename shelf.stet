// What whole cases would do for one store.

import ./auction { Offer }
import ./distribution { Tails, capped }
import ./formula { Parts }
import ./store { Problem, Store, demand_of, is_allocatable, is_first_problem, is_usable, parts_of }
import ./tie_rule { RoundedSaving, is_sure_to_sell, rounded }

// The units in a case.
pub type CaseSize = u32 where it >= 1

// What a store can expect before its next delivery.
pub data Outlook {
  // The expected lost sales with only its current stock.
  lost_sales_before: F64,
  // The expected lost sales with the cases that it was allocated.
  lost_sales_after: F64,
  // The expected sales that are lost before the arrival or the next delivery, whichever comes
  // first. Both of the numbers above include it.
  early_loss: F64,
  // The probability that it loses any sale, early or late, with the cases that it was allocated.
  shortage_probability: F64,
}

pub type Shelf {
  pub readonly store: ProofOnly<Store>,
  stock: u32,
  pub readonly case_size: CaseSize,
  // The whole cases that fit.
  pub readonly room: u32,
  // The fewest whole cases that reach the display minimum, whether or not they fit.
  cases_to_minimum: u32,
  // These are the parts of a `Split`. The tails are those of the servable demand.
  early_loss: F64,
  tails: Tails,
  need_after_loss: List<F64>,
}
  claim Int(@stock) + Int(@room) * Int(@case_size) < @tails.limit
  claim @stock == @store.stock and formula.are_not_negative(shelf_parts(@store, @case_size))
  claim every given: Size {
    (given < @cases_to_minimum) == is_below_minimum(@store, given, @case_size)
  }
  claim identical(@early_loss, shelf_parts(@store, @case_size).early_loss)
  claim identical(@tails.demand, shelf_parts(@store, @case_size).servable)
  claim identical(@need_after_loss, shelf_parts(@store, @case_size).need_after_loss.probabilities)

// Whether a store's shelf can hold its stock and this many cases.
pub spec fn fits(store: Store, cases: Int, case_size: Int) -> Bool {
  store.stock + cases * case_size <= store.shelf_limit
}

// Whether a store's stock and this many cases come to less than its display minimum. If so, and its
// next case fits, then that case is owed.
pub spec fn is_below_minimum(store: Store, cases: Int, case_size: Int) -> Bool {
  store.stock + cases * case_size < store.display_minimum
}

// The fewest whole cases that bring a store up to its display minimum, or as many as fit.
pub spec fn cases_owed(store: Store, case_size: CaseSize) -> Int {
  claim result >= 0
  claim every given: Size {
    (given < result)
      == (is_below_minimum(store, given, case_size) and fits(store, given + 1, case_size))
  }

  short = max(0, store.display_minimum - store.stock)
  min(short.ceil_div(case_size), max(0, store.shelf_limit - store.stock) / case_size)
}

// A store's demand, in lists that go up to the most that whole cases could put on its shelf.
spec fn shelf_parts(store: Store, case_size: CaseSize) -> Parts {
  room = max(0, store.shelf_limit - store.stock) / case_size
  parts_of(store, store.stock + room * case_size + 1)
}

// The expected sales that one more case saves at a store that has been given `given` of them.
pub spec fn saving_at(store: Store, given: Int, case_size: CaseSize) -> F64 {
  claim if is_usable(store) { not result < 0.0 }

  demand = shelf_parts(store, case_size).servable
  stock = store.stock + given * case_size
  if is_usable(store) {
    proof formula.saved_is_not_negative(demand, stock, stock + case_size)
  }

  formula.saved(demand, stock, stock + case_size)
}

// That case's saving as it's compared with others.
pub spec fn rounded_saving_at(store: Store, given: Int, case_size: CaseSize) -> F64 {
  claim if is_sure_to_sell(saving_at(store, given, case_size), case_size) {
    result == F64(case_size)
  }

  rounded(saving_at(store, given, case_size), case_size)
}

pub spec fn outlook_at(store: Store, cases: Int, case_size: CaseSize) -> Outlook {
  parts = shelf_parts(store, case_size)
  Outlook {
    lost_sales_before: formula.lost_at(parts, store.stock),
    lost_sales_after: formula.lost_at(parts, store.stock + cases * case_size),
    early_loss: parts.early_loss,
    shortage_probability: capped(formula.shortage(parts, store.stock, cases * case_size)),
  }
}

// Whether an outlook loses no less than its early loss, and no more than it would with no cases or
// than another outlook does. This allows NaN, which only the tests rule out.
pub spec fn is_no_worse(outlook: Outlook, other: Outlook) -> Bool {
  not outlook.lost_sales_after < outlook.early_loss
    and not outlook.lost_sales_before < outlook.early_loss
    and not outlook.lost_sales_after > outlook.lost_sales_before
    and not outlook.lost_sales_after > other.lost_sales_after
}

pub proof fn more_cases_lose_no_more(store: Store, fewer: Size, more: Size, case_size: CaseSize) {
  require is_usable(store), fewer <= more

  claim is_no_worse(outlook_at(store, more, case_size), outlook_at(store, fewer, case_size))

  parts = shelf_parts(store, case_size)
  level = store.stock + more * case_size
  formula.sending_more_loses_no_more(parts, store.stock, store.stock)
  formula.sending_more_loses_no_more(parts, store.stock, level)
  formula.sending_more_loses_no_more(parts, store.stock + fewer * case_size, level)
}

// With no arrival list, cases count as stock: every number comes from the demand before the
// delivery alone, and allowing for an arrival changes none of its digits.
pub proof fn no_arrival_changes_nothing(store: Store, cases: Size, case_size: CaseSize) {
  require store.arrival.size == 0

  spec room = max(0, store.shelf_limit - store.stock) / case_size
  spec demand = demand_of(store, store.stock + room * case_size + 1)
  spec level = store.stock + cases * case_size
  spec outlook = outlook_at(store, cases, case_size)

  claim outlook.early_loss == 0.0
  claim identical(
    saving_at(store, cases, case_size),
    formula.saved(demand, level, level + case_size),
  )
  claim is_same(outlook.lost_sales_before, formula.tail(demand, store.stock).lost_sales)
  claim is_same(outlook.lost_sales_after, formula.tail(demand, level).lost_sales)
  claim is_same(outlook.shortage_probability, capped(formula.tail(demand, level + 1).probability))
}

spec fn is_same(a: F64, b: F64) -> Bool { a == b or (a.is_nan() and b.is_nan()) }

pub fn Shelf.of(store: Store, case_size: CaseSize) -> Shelf fails Problem {
  claim succeeds == is_allocatable(store)
  claim if fails problem { is_first_problem(store, problem) }
  claim if succeeds {
    identical(result.store, store) and result.case_size == case_size
  }

  claim if succeeds { result.room == 0 or fits(store, result.room, case_size) }
  claim if succeeds { not fits(store, result.room + 1, case_size) }

  forecast = store.checked_forecast_to_allocate()
  room = if store.stock < store.shelf_limit {
    (store.shelf_limit - store.stock) / case_size
  } else {
    0
  }

  cases_to_minimum = store.display_minimum.saturating_sub(store.stock).ceil_div(case_size)

  // No case can meet demand beyond a full shelf, so the overflow says all that's needed about it.
  fullest = Int(store.stock) + Int(room) * Int(case_size)
  split = forecast.split(fullest + 1)

  Shelf {
    store: proof_only(store),
    stock: store.stock,
    case_size,
    room,
    cases_to_minimum,
    early_loss: split.early_loss,
    tails: split.servable.tails(),
    need_after_loss: split.need_after_loss.probabilities,
  }
}

fn Shelf.level(self, cases: u32) -> Size {
  require cases <= @room

  Int(@stock) + Int(cases) * Int(@case_size)
}

fn Shelf.saving(self, given: u32) -> F64 {
  require given < @room

  @tails.saved_between(@level(given), @level(given + 1))
}

pub fn Shelf.offer(self) -> Offer {
  claim result.room == @room
  claim every given: Size {
    result.is_below_minimum(given) == is_below_minimum(@store, given, @case_size)
  }

  // Every case that fits is offered at its rounded saving, however many there are and however
  // small.
  claim every given in 0..Int(@room) {
    result.saving(given) == rounded_saving_at(@store, given, @case_size)
  }

  var savings = List<RoundedSaving>()
  for given in 0..@room {
    invariant savings.size == given

    // Each case before this one is in the list, at the formula's saving, rounded.
    invariant every earlier in 0..savings.size {
      savings[earlier] == rounded_saving_at(@store, earlier, @case_size)
    }

    saving = @saving(given)
    if saving == 0.0 {
      // Demand can't reach this case, or any after it.
      prove every later in given + 1..Int(@room) {
        saving_at(@store, later, @case_size) == 0.0
      } by {
        spec stock = @stock + later * @case_size
        formula.nothing_more_is_saved(
          @tails.demand,
          @level(given),
          @level(given + 1),
          stock,
          stock + @case_size,
        )
      }

      break
    }

    savings.push(rounded(saving, @case_size))
  }

  // allow(slow-guard): one pass over the savings costs less than working them out did.
  Offer { room: @room, savings, cases_to_minimum: @cases_to_minimum }
}

pub fn Shelf.outlook(self, cases: u32) -> Outlook {
  require cases <= @room

  claim identical(result, outlook_at(@store, cases, @case_size))
  claim formula.is_probability(result.shortage_probability)

  level = @level(cases)
  proof formula.tail_is_not_negative(@tails.demand, level + 1)

  // Either the need is more than what's sent, or it's met but a sale was lost early.
  met = @need_after_loss[..min(Int(cases) * Int(@case_size) + 1, @need_after_loss.size)]
  proof formula.sum_is_not_negative(met)
  Outlook {
    lost_sales_before: @early_loss + @tails.at(@stock).lost_sales,
    lost_sales_after: @early_loss + @tails.at(level).lost_sales,
    early_loss: @early_loss,
    shortage_probability: capped(@tails.at(level + 1).probability + met.sum()),
  }
}
