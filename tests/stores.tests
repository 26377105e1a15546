// The stores that this folder's tests start from. Pass their numbers by label.

import ../model
import ../store { Store }

// A histogram, a delivery or an arrival that has only one outcome.
pub fn exactly(value: Size) -> List<F64> { List.filled(value, 0.0) + [1.0] }

// A store that has the same histogram on every day.
pub fn selling(
  sales: List<F64>,
  delivery: List<F64> = exactly(4),
  arrival: List<F64> = [],
  stock: u32 = 0,
  minimum: u32 = 0,
  shelf_limit: u32 = 12,
) -> Store {
  Store { daily_sales: [sales], delivery, shelf_limit, stock, arrival, display_minimum: minimum }
}

// Sells 4 units on one day in four, and has one or two days to wait.
pub const lumpy = selling([3.0, 0.0, 0.0, 0.0, 1.0], delivery: [0.0, 0.5, 0.5])

// The same sales, with 2 in stock, a longer wait, and cases that take up to two days to come.
pub const lumpy_on_the_road = Store {
  ..lumpy,
  stock: 2,
  delivery: [0.0, 0.0, 0.5, 0.5],
  arrival: [0.25, 0.5, 0.25],
}

// A store for a forecast that was drawn or generated.
pub fn store_of(forecast: model.Forecast, stock: u32 = 0, shelf_limit: u32 = 0) -> Store {
  Store { daily_sales: forecast.histograms, delivery: forecast.delivery, shelf_limit, stock }
}

pub type Small = u32 where it <= 12
pub type SmallCase = u32 where 1 <= it <= 4

// A generated store, which is small enough for the model that lists every way that its days could
// go.
pub data Sample {
  histograms: model.Histograms,
  delivery: model.Weights,
  shelf_limit: Small,
  stock: Small,
}

pub fn Sample.store(self) -> Store {
  Store {
    daily_sales: @histograms.map(weights => model.floats(weights)),
    delivery: model.shares(@delivery),
    shelf_limit: @shelf_limit,
    stock: @stock,
  }
}
