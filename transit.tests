import ./model

fn split(
  histograms: [List<F64>],
  delivery: [F64],
  arrival: [F64],
  stock: Size,
  limit: Size,
) -> Split {
  days = histograms.map(weights => Day.of_weights(weights))
  Split.of(days, delivery, Distribution.of_weights(arrival), stock, limit)
}

test "what's lost before the arrival is kept apart from the rest" {
  // One unit is in stock, and 0 or 2 are wanted on the day before the arrival and on the day after.
  parts = split([[1.0, 0.0, 1.0]], [0.0, 0.0, 1.0], [0.0, 1.0], 1, 10)
  expect parts.early_loss == 0.5
  expect parts.servable.probabilities == [0.25, 0.25, 0.25, 0.25]
  expect parts.need_after_loss.probabilities == [0.25, 0.0, 0.25]
}

test "cases that come with the delivery, or after it, leave no need" {
  arrival = List.filled(each(2, 3, 50), 0.0) + [1.0]
  parts = split([[0.0, 0.0, 1.0]], [0.0, 0.0, 1.0], arrival, 1, 10)
  expect parts.early_loss == 3.0
  expect parts.servable.probabilities == [0.0, 1.0] and parts.servable.overflow == Tail {}
}

test "a huge stock needs no more room than the demand does" {
  most = Int(u32.max_value())
  parts = split([[1.0, 1.0]], [0.0, 0.0, 1.0], [0.0, 0.5, 0.0, 0.5], most, 2 * most)
  expect parts.early_loss == 0.0 and parts.servable.probabilities == [0.25, 0.5, 0.25]
}

type Few = Int where 0 <= it <= 6

test "any stock and limit give the model's need and early loss" (
  histograms: model.Histograms,
  delivery: model.Weights,
  arrival: model.Weights,
  stock: Few,
  room: Few,
) {
  days = histograms.map(weights => model.floats(weights))
  all = model.with_arrival(days, model.shares(delivery), model.shares(arrival), stock)
  parts = split(days, model.shares(delivery), model.floats(arrival), stock, stock + room + 1)
  expect model.is_close(parts.early_loss, all.early_loss())

  tails = parts.servable.tails()
  expect model.is_close(tails.at(0).probability, 1.0)
  for sent in 0..=room {
    expect model.is_close(tails.at(stock + sent).lost_sales, model.lost_sales(all.need, sent))

    unmet = tails.at(stock + sent + 1).probability
    met_after_loss = parts.need_after_loss.probabilities.first_items(sent + 1).sum()
    expect model.is_close(unmet, model.chance(all.need, units => units > sent))
    expect model.is_close(unmet + met_after_loss, all.shortage_if_sent(sent))
  }
}
