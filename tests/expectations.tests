// Compares the library's answers with the models in model.tests.

import ../model
import ../restock { allocate, demand_before_delivery, expected_lost_sales }
import ../shelf { CaseSize, Outlook }
import ../store { Store }
import ./calls { if_sent }

// Checks both of the calls that send nothing, with buffers of this size.
pub fn expect_buffers_agree(store: Store, all: [model.Outcome], size: Size) {
  var probabilities = List.filled(size, 7.0), lost_sales = List.filled(size, 7.0)
  tail = demand_before_delivery(store, edit probabilities)
  expect expected_lost_sales(store, edit lost_sales) == tail
  expect model.is_close(tail.probability, model.chance(all, units => units >= size))
  expect model.is_close(tail.lost_sales, model.lost_sales(all, size))
  for level in 0..size {
    expect model.is_close(probabilities[level], model.chance(all, units => units == level))
    expect model.is_close(lost_sales[level], model.lost_sales(all, level))
  }
}

fn prospects_of(store: Store) -> model.Prospects {
  if store.arrival.is_empty() {
    return model.with_no_wait(model.day_by_day(store.daily_sales, store.delivery), store.stock)
  }

  model.with_arrival(store.daily_sales, store.delivery, store.arrival, store.stock)
}

// Checks the lost sales for each number of units that's sent, with a buffer of this size.
pub fn expect_sent_agrees(store: Store, size: Size) {
  all = prospects_of(store)
  (lost_sales, shortfall) = if_sent(store, size)
  expect model.is_close(shortfall.early_loss, all.early_loss())
  expect model.is_close(shortfall.need.probability, model.chance(all.need, units => units >= size))
  expect model.is_close(shortfall.need.lost_sales, model.lost_sales(all.need, size))
  for sent, lost in lost_sales { expect model.is_close(lost, all.lost_if_sent(sent)) }
}

// Checks the outlook of a store that was sent this many units.
pub fn expect_outlook(outlook: Outlook, all: model.Prospects, sent: Int) {
  expect model.is_close(outlook.lost_sales_before, all.lost_if_sent(0))
  expect model.is_close(outlook.lost_sales_after, all.lost_if_sent(sent))
  expect model.is_close(outlook.early_loss, all.early_loss())
  expect model.is_close(outlook.shortage_probability, all.shortage_if_sent(sent))
}

// Checks each outlook, that owed cases came first, and that otherwise no case would save more
// elsewhere, by the model's savings.
pub fn expect_best_use(stores: [Store], supply: u32, case_size: CaseSize) {
  var cases = List.filled(stores.size, u32(99)), owed = Margin {}, rest = Margin {}
  plan = allocate(stores, supply, case_size, edit cases)
  for n, store in stores {
    all = prospects_of(store)
    sent = Int(cases[n] * case_size)
    expect_outlook(plan.outlooks[n], all, sent)
    for earlier in 0..=sent by case_size {
      saving = model.saving(all.need, earlier, case_size)
      edit margin = if store.stock + earlier < store.display_minimum { owed } else { rest }
      if earlier < sent {
        margin.given.push(saving)
      } else if store.stock + sent + case_size <= store.shelf_limit {
        margin.refused.push(saving)
      }
    }
  }

  expect owed.refused.is_empty() or rest.given.is_empty()

  // Savings that tie are less than two billionths apart.
  for margin in [owed, rest] {
    for refused in margin.refused {
      expect margin.given.all(saving => saving >= refused * (1.0 - 2e-9))
    }
  }
}

// The savings of the cases that were given, and of those that would have come next.
data Margin { given: List<F64> = [], refused: List<F64> = [] }
