import random
import ./model

// Demand is 0, 4 or 8 units, with probabilities of 1/4, 1/2 and 1/4.
fn shelf(stock: u32, shelf_limit: u32, case_size: CaseSize) -> Shelf {
  daily_sales: List<List<F64>> = [[1.0, 0.0, 0.0, 0.0, 1.0]]
  Shelf.of(Store { daily_sales, delivery: [0.0, 0.0, 1.0], shelf_limit, stock }, case_size)
}

test "only whole cases fit" {
  expect shelf(1, 6, 3).room == 1
  expect shelf(1, 7, 3).room == 2
  expect shelf(7, 7, 3).room == 0
  expect shelf(9, 7, 1).room == 0
}

test "a case saves the chance that each of its units sells" {
  expect shelf(0, 99, 3).offer() == Offer { room: 33, savings: [2.25, 1.25, 0.5] }
  expect shelf(2, 5, 3).offer() == Offer { room: 1, savings: [1.75] }
}

test "demand beyond the shelf limit is in the outlook" {
  expect shelf(1, 4, 3).outlook(1) == Outlook {
    lost_sales_before: 3.25,
    lost_sales_after: 1.0,
    early_loss: 0.0,
    shortage_probability: 0.25,
  }
}

test "the largest numbers need no more room than the demand does" {
  most = u32.max_value()
  expect shelf(0, most, most).offer() == Offer { room: 1, savings: [4.0] }
  expect shelf(0, most, 1).offer().savings.size == 8
  expect shelf(most, most, 1).outlook(0).lost_sales_before == 0.0
}

test "every case that fits is offered at what the model says it saves" (seed: u64) {
  var rng = random.new(seed)
  forecast = model.any_forecast(edit rng)
  all = model.day_by_day(forecast.histograms, forecast.delivery)
  store = Store {
    daily_sales: forecast.histograms,
    delivery: forecast.delivery,
    shelf_limit: u32(rng.below(2 * all.size)),
    stock: u32(rng.below(20)),
  }

  case_size = CaseSize(1 + rng.below(if rng.below(2) == 0 { 3 } else { 60 }))
  drawn = Shelf.of(store, case_size)
  offer = drawn.offer()
  for given in 0..Int(offer.room) {
    saving = model.saving(all, store.stock + given * case_size, case_size)
    expect model.is_close(drawn.saving(u32(given)), saving)
    expect offer.saving(given) == rounded(drawn.saving(u32(given)), case_size)
  }
}

test "an offer goes on until the savings are too small for a float" {
  // Each unit is half as likely to be asked for as the one before.
  halves = List.filled_by(1074, units => F64(0.5).powi(units + 1))
  store = Store {
    daily_sales: [halves + [5e-324]],
    delivery: [0.0, 1.0],
    shelf_limit: 2000,
    stock: 0,
  }

  expect Shelf.of(store, 1).offer()
    == Offer { room: 2000, savings: halves.map(half => RoundedSaving(half)) }
}
