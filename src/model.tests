import random

fn only_first(x: F64) -> Vector { Vector { bias: 1.0, windows: [x, 0.0, 0.0] } }

fn is_near(a: Vector, b: Vector, tolerance: F64) -> Bool { (a - b).dot(a - b).sqrt() <= tolerance }

test "features are relative to the depth" {
  expect features([10, -30, 0], 10) == Vector { bias: 1.0, windows: [0.5, -0.75, 0.0] }
}

type Depth = Int where it > 0

// The learning rate relies on this bound.
test "a feature has its imbalance's sign, and is at most 1" (imbalances: [Int; 3], depth: Depth) {
  for i, x in features(imbalances, depth).windows {
    expect x.abs() <= 1.0 and (x > 0.0) == (imbalances[i] > 0) and (x < 0.0) == (imbalances[i] < 0)
  }
}

test "a move trains on every prediction since the last one" {
  var model = Model.new()
  model.observe(only_first(1.0), 0)
  expect model.weights == zero

  model.observe(only_first(0.0), 4)
  expect model.weights == Vector { bias: 0.02, windows: [0.01, 0.0, 0.0] }
  expect model.moves_learned == 1
}

test "predictions are dropped when the mid price vanishes, or moves during a pause" {
  var model = Model.new()
  is_paused = each(false, true)
  model.set_training(not is_paused)
  model.observe(only_first(1.0), if is_paused { each(10, 1000) } else { none })
  expect model.weights == zero and model.moves_learned == 0 and model.moves_skipped == 0

  model.set_training(true)
  model.observe(only_first(0.0), 2)
  expect model.weights == only_first(0.0) * 0.01
}

test "a reset forgets everything but the pause, the limit and the carry setting" {
  var model = Model { move_limit: 7, carries_weights: each(true, false) }, fresh = copy model
  model.observe(only_first(1.0), 2)
  model.observe(only_first(1.0), 16)
  model.observe(only_first(1.0), 0)
  is_training = each(false, true)
  model.set_training(is_training)
  fresh.set_training(is_training)
  model.reset()
  expect model == fresh
}

test "it finds a linear rule" {
  scale = 1e6  // The moves are so large that rounding them to half ticks doesn't matter.
  rule = Vector { bias: 0.1, windows: [2.0, -1.0, 0.5] } * scale
  var model = Model { move_limit: u32.max_value() }, rng = random.new(1)
  for _ in 0..5000 {
    sample = features([rng.below(201) - 100, rng.below(201) - 100, rng.below(201) - 100], 50)
    model.observe(sample, (2.0 * rule.dot(sample)).round().to_int())
  }

  expect is_near(model.weights / scale, rule / scale, 1e-4)
}

test "the largest imbalances and moves don't make the weights diverge" {
  widest = Int(u32.max_value())
  sample = features([Int.max_value(), Int.min_value(), Int.max_value()], 1)
  var model = Model { move_limit: u32.max_value() }
  for i in 0..10_000 {
    model.observe(sample, 2 * if i % 3 == 0 { -widest } else { widest })
  }

  expect model.moves_learned == 10_000 and model.predict(sample).abs() <= F64(widest)
}
