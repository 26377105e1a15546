// Works out each store's demand before its next delivery, and divides scarce cases among the stores
// by the sales that each case is expected to save.

part proofs/restock

import math
import ./auction
import ./choices { Choices }
import ./distribution { Tail, capped }
import ./formula
import ./shelf {
  CaseSize, Outlook, Shelf, cases_owed, fits, is_no_worse, more_cases_lose_no_more, outlook_at,
}
import ./store { Problem, Store, demand_of, is_allocatable, is_first_problem, is_usable, parts_of }
import ./tie_rule { is_clearly_less, rounding_keeps_apart }

// Sets `probabilities[n]` to the probability that demand before the next delivery is exactly n
// units. Returns the tail at `probabilities.size`, which is all that the buffer has no room for.
export fn demand_before_delivery(store: Store, edit probabilities: [F64]) -> Tail fails Problem {
  spec wanted = demand_of(store, (old probabilities).size)

  claim never panics
  claim terminates
  claim succeeds == is_usable(store)
  claim if fails problem { is_first_problem(store, problem) }
  claim if fails { identical(probabilities, old probabilities) }
  claim if succeeds { identical(result, wanted.overflow.capped()) }
  claim if succeeds {
    every units in 0..probabilities.size {
      identical(probabilities[units], capped(wanted.probabilities.get(units) else 0.0))
    }
  }

  // **No probability is below 0 or above 1,** and no loss is negative.
  claim if succeeds {
    every chance in probabilities { formula.is_probability(chance) }
  }

  claim if succeeds {
    formula.is_probability(result.probability) and not result.lost_sales < 0.0
  }

  // **Nothing is discarded.**
  tested claim if succeeds {
    (math.sum(probabilities) + result.probability - 1.0).abs() <= 1e-9
  }

  demand = store.checked_forecast().demand(probabilities.size)
  possible = demand.probabilities.size
  for units, chance in demand.probabilities { probabilities[units] = capped(chance) }
  probabilities[possible..].fill(0.0)
  demand.overflow.capped()
}

// Sets `lost_sales[n]` to the sales that the store expects to lose before the next delivery if it
// has n units. Demand beyond the buffer's end is counted in full, and its tail is returned.
export fn expected_lost_sales(store: Store, edit lost_sales: [F64]) -> Tail fails Problem {
  spec wanted = demand_of(store, (old lost_sales).size)

  claim never panics
  claim terminates
  claim succeeds == is_usable(store)
  claim if fails problem { is_first_problem(store, problem) }
  claim if fails { identical(lost_sales, old lost_sales) }
  claim if succeeds { identical(result, wanted.overflow.capped()) }
  claim if succeeds {
    every level in 0..lost_sales.size {
      identical(lost_sales[level], formula.tail(wanted, level).lost_sales)
    }
  }

  // **No probability is below 0 or above 1.**
  claim if succeeds { formula.is_probability(result.probability) }

  // More stock never loses more sales, and no loss is negative. The tested claim rules out NaN too.
  claim if succeeds {
    formula.none_negative(lost_sales)
      and every level in 1..lost_sales.size { not lost_sales[level] > lost_sales[level - 1] }
  }

  tested claim if succeeds {
    every level in 1..lost_sales.size { 0.0 <= lost_sales[level] <= lost_sales[level - 1] }
  }

  demand = store.checked_forecast().demand(lost_sales.size)
  tails = demand.tails()
  proof formula.losses_never_rise(wanted)
  for level in 0..lost_sales.size { lost_sales[level] = tails.at(level).lost_sales }

  demand.overflow.capped()
}

// What comes with a store's lost sales for each number of units that it could be sent.
pub data Shortfall {
  // The expected sales that are lost before the arrival or the next delivery, whichever comes
  // first.
  early_loss: F64,
  // The tail of the store's need, at the buffer's end. Its need is the demand from the arrival
  // until the next delivery that its own stock can't meet.
  need: Tail,
}

// Sets `lost_sales[n]` to the sales that the store expects to lose before the next delivery if it's
// sent n units, given when they may arrive. That includes the early loss, and ignores the shelf
// limit. Need beyond the buffer's end is counted in full.
export fn lost_sales_if_sent(store: Store, edit lost_sales: [F64]) -> Shortfall fails Problem {
  spec size = (old lost_sales).size

  // An empty buffer is worked out like one with a single item, since the formulas need a limit
  // that's above the stock.
  spec wanted = parts_of(store, store.stock + max(size, 1))
  spec beyond = formula.tail(wanted.servable, store.stock + size)

  claim never panics
  claim terminates
  claim succeeds == is_usable(store)
  claim if fails problem { is_first_problem(store, problem) }
  claim if fails { identical(lost_sales, old lost_sales) }
  claim if succeeds {
    identical(result.early_loss, wanted.early_loss)
      and identical(
        result.need.probability,
        if size == 0 { 1.0 } else { capped(beyond.probability) },
      )
      and identical(result.need.lost_sales, beyond.lost_sales)
  }

  claim if succeeds {
    every sent in 0..size {
      identical(lost_sales[sent], formula.lost_at(wanted, store.stock + sent))
    }
  }

  // **No probability is below 0 or above 1,** and no loss is negative.
  claim if succeeds {
    formula.is_probability(result.need.probability)
      and not result.need.lost_sales < 0.0
      and not result.early_loss < 0.0
  }

  // **Nothing that's sent saves a sale that was lost before it came,** and sending more never loses
  // more. The tested claim rules out NaN too.
  claim if succeeds {
    every sent in 0..size {
      not lost_sales[sent] < result.early_loss
        and every fewer in 0..sent { not lost_sales[sent] > lost_sales[fewer] }
    }
  }

  tested claim if succeeds {
    every sent in 1..size {
      result.early_loss <= lost_sales[sent] <= lost_sales[sent - 1]
    }
  }

  claim if succeeds and store.arrival.size == 0 { result.early_loss == 0.0 }

  // A split has to tell a demand that just empties the shelf from one that loses a sale. So it
  // needs room for a demand of the whole stock, even if the buffer is empty.
  split = store.checked_forecast().split(store.stock + max(lost_sales.size, 1))
  tails = split.servable.tails()
  proof formula.tail_is_not_negative(wanted.servable, store.stock + size)
  prove every sent in 0..size {
    every fewer in 0..sent + 1 {
      not formula.lost_at(wanted, store.stock + sent) < wanted.early_loss
        and not formula.lost_at(wanted, store.stock + sent)
          > formula.lost_at(wanted, store.stock + fewer)
    }
  } by {
    formula.sending_more_loses_no_more(wanted, store.stock + fewer, store.stock + sent)
  }

  for sent in 0..lost_sales.size {
    lost_sales[sent] = split.early_loss + tails.at(store.stock + sent).lost_sales
  }

  // Need is at least 0 even if demand stops short of the stock.
  var need = tails.at(store.stock + lost_sales.size).capped()
  if lost_sales.is_empty() { need.probability = 1.0 }
  Shortfall { early_loss: split.early_loss, need }
}

// What came of an allocation.
pub data Plan {
  // The cases that no shelf had room for.
  leftover: u32,
  // What each store can expect, in the order of the stores.
  outlooks: List<Outlook>,
}

// The first store whose input was refused, by its position from 0.
pub data BadStore { store: Size, problem: Problem }

BadStore is Shown {
  fn text(self) -> Text { "store {@store}: {@problem}" }
}

// Divides `supply` cases of `case_size` units among the stores, and sets `cases[n]` to the number
// for `stores[n]`. Each goes to the store with room where it saves the most expected sales,
// given when it may arrive, to about nine digits. A tie goes to the store that has been given
// fewer, and then the earlier one. Stores that are still below their display minimums come first,
// and are chosen among in the same way.
export fn allocate(stores: [Store], supply: u32, case_size: CaseSize, edit cases: [u32]) -> Plan
    fails BadStore {
  require cases.size == stores.size, "cases needs one item for each store"

  // An offer checks as it runs that its savings are numbers, and that they never rise.
  claim never panics except [Shelf.offer]
  claim terminates
  claim succeeds == every store in stores { is_allocatable(store) }
  claim if fails { cases == old cases }
  claim if succeeds { result.outlooks.size == stores.size }

  // **A refusal names the first bad store,** and that store's first problem.
  claim if fails bad {
    bad.store < stores.size
      and not is_allocatable(stores[bad.store])
      and is_first_problem(stores[bad.store], bad.problem)
      and every n in 0..bad.store { is_allocatable(stores[n]) }
  }

  // **No case is lost or invented.**
  claim if succeeds { cases.sum() + result.leftover == supply }

  // **No shelf is overfilled.** One that already was gets nothing.
  claim if succeeds {
    every n in 0..stores.size { cases[n] == 0 or fits(stores[n], cases[n], case_size) }
  }

  // **No case goes toward a minimum that the shelf could never hold.**
  claim if succeeds {
    every n in 0..stores.size {
      cases[n] == 0 or stores[n].display_minimum <= stores[n].shelf_limit
    }
  }

  // **Nothing is held back** while a shelf has room for it.
  claim if succeeds and result.leftover > 0 {
    every n in 0..stores.size { not fits(stores[n], cases[n] + 1, case_size) }
  }

  // **No store goes without its display** if there's enough for all that's owed.
  claim if succeeds and stores.sum(store => cases_owed(store, case_size)) <= supply {
    every n in 0..stores.size { cases[n] >= cases_owed(stores[n], case_size) }
  } by {
    shortfall_adds_up(stores, cases, case_size)
  }

  // **Owed cases come first.** Each choice pairs a placed case with the next at a store with room.
  claim if succeeds {
    Choices(stores, cases, case_size).all((placed, next) => placed.is_owed or not next.is_owed)
  }

  // **Best use.** Apart from that, no case would have saved more elsewhere, once that's rounded.
  claim if succeeds {
    Choices(stores, cases, case_size)
      .all_owed_alike((placed, next) => { placed.rounded_saving >= next.rounded_saving })
  }

  // However they're rounded, that costs no case more than one part in a hundred million.
  claim if succeeds {
    Choices(stores, cases, case_size).all_owed_alike((placed, next) => {
      not is_clearly_less(placed.saving, next.saving, case_size)
    })
  } by {
    rounding_keeps_apart(case_size)
  }

  // Of cases that tie, the store that had fewer came first, and then the earlier store.
  claim if succeeds {
    Choices(stores, cases, case_size).all_owed_alike((placed, next) => {
      placed.rounded_saving != next.rounded_saving or placed.has_turn_before(next)
    })
  }

  // **Cases that are sure to sell are dealt out in turn,** as far as shelves and minimums allow.
  claim if succeeds {
    Choices(stores, cases, case_size).all_owed_alike((placed, next) => {
      not (placed.is_sure_to_sell and next.is_sure_to_sell) or placed.has_turn_before(next)
    })
  }

  // Each outlook is for its own store, with the cases that it was given.
  claim if succeeds {
    every n in 0..stores.size {
      identical(result.outlooks[n], outlook_at(stores[n], cases[n], case_size))
    }
  }

  // **No case saves a sale that was lost before it came,** and no store loses more than it would
  // with fewer cases, or with none.
  claim if succeeds {
    every n in 0..stores.size {
      every fewer in 0..cases[n] + 1 {
        is_no_worse(result.outlooks[n], outlook_at(stores[n], fewer, case_size))
      }
    }
  } by {
    more_cases_lose_no_more(stores[n], fewer, cases[n], case_size)
  }

  // **No probability is below 0 or above 1.**
  claim if succeeds {
    every outlook in result.outlooks { formula.is_probability(outlook.shortage_probability) }
  }

  var shelves = List<Shelf>()
  for n, store in stores {
    // Each shelf's room is the most whole cases that fit.
    invariant every at in 0..n {
      shelves[at].room == 0 or fits(stores[at], shelves[at].room, case_size)
    }

    invariant every at in 0..n { not fits(stores[at], shelves[at].room + 1, case_size) }
    invariant every at in 0..n {
      identical(shelves[at].store, stores[at]) and shelves[at].case_size == case_size
    }

    shelves.push(Shelf.of(store, case_size) catch problem { fail BadStore { store: n, problem } })
  }

  var given = List.filled(stores.size, u32(0))
  leftover = auction.divide(shelves.map(shelf => shelf.offer()), supply, edit given)
  outlooks = List.filled_by(shelves.size, n => shelves[n].outlook(given[n]))

  // This is the job's own array, so it's written after all that could panic or run out of memory.
  cases.copy_from(given)
  Plan { leftover, outlooks }
}
