fn tally_of(predictions: [F64], half_ticks: Int) -> TallyReport {
  var board = Scoreboard.new()
  for prediction in predictions { board.add_prediction(prediction) }
  board.score_waiting(half_ticks, true)
  board.score.training.report()
}

test "a prediction of 0 is neither a hit nor a miss, and the smallest other one is" {
  predictions = [0.0, -0.0, 5e-324, -5e-324, -1.0]
  expect tally_of(predictions, 1) is TallyReport { predictions: 5, hits: 1, misses: 2, .. }
  expect tally_of(predictions, -1) is TallyReport { predictions: 5, hits: 2, misses: 1, .. }
}

// Expanding the square would leave errors of about a thousand here, in either direction.
test "predictions that are almost right about a huge move have their own small error" {
  change = F64(u32.max_value())
  offset = each(0.0, 1.0 / 1024.0, 0.25)
  predictions =
    List.filled_by(1000, i => if i % 2 == 0 { change + offset } else { change - offset })
  tally = tally_of(predictions, 2 * Int(u32.max_value()))
  expect tally.mean_squared_error is some(error)
    and (error - offset * offset).abs() <= 1e-3 * offset * offset
}

type HalfTicks = Int where 1 <= it <= 2 * 4_294_967_295

test "the mean squared error is never negative, however close the predictions are" (
  half_ticks: HalfTicks,
  offsets: List<i8>,
) {
  change = F64(half_ticks) / 2.0
  predictions = [change] + offsets.map(offset => change * (1.0 + F64(offset) * F64.epsilon()))
  expect tally_of(predictions, half_ticks).mean_squared_error is some(error) and error >= 0.0
}
