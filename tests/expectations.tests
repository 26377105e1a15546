// Compares the library's answers with the models in model.tests.

import ../model
import ../restock { demand_before_delivery, expected_lost_sales }
import ../store { Store }

// Checks both of the calls that send nothing, with buffers of this size.
pub fn expect_buffers_agree(store: Store, all: [model.Outcome], size: Size) {
  var probabilities = List.filled(size, 7.0), lost_sales = List.filled(size, 7.0)
  tail = demand_before_delivery(store, edit probabilities)
  expect expected_lost_sales(store, edit lost_sales) == tail
  expect model.is_close(tail.probability, model.chance(all, units => units >= size))
  expect model.is_close(tail.lost_sales, model.lost_sales(all, size))
  for level in 0..size {
    expect model.is_close(probabilities[level], model.chance(all, units => units == level))
    expect model.is_close(lost_sales[level], model.lost_sales(all, level))
  }
}
