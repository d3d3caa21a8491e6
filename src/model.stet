// A linear predictor of the next change in the mid price, trained online by least squares.
import bytes { Bytes }

// Features are at most 1, so a Vector's squared length is at most 4. Training is then stable for
// any rate under 0.5.
const learning_rate = 0.01

// Features, or their weights.
pub data Vector { bias: F64, windows: [F64; 3] }
pub Vector is vector

const zero = Vector { bias: 0.0, windows: [0.0; 3] }

fn Vector.dot(self, other: Vector) -> F64 {
  var total = @bias * other.bias
  for i, x in @windows { total += x * other.windows[i] }
  total
}

// Each feature is an imbalance relative to `depth`, the quantity at the two best levels. It levels
// off toward -1 and 1, so the weights don't depend on the size of a lot.
pub fn features(imbalances: [Int; 3], depth: Int) -> Vector {
  require depth > 0

  var windows = [0.0; 3]
  for i, imbalance in imbalances {
    windows[i] = F64(imbalance) / (F64(imbalance).abs() + F64(depth))
  }

  Vector { bias: 1.0, windows }
}

// What training needs of the predictions since the mid price last moved. The next move is the
// answer to all of them, and these two sums are enough to give the gradient of their squared error.
//
// score.stet's Waiting keeps other sums of the same predictions, to score them. The two only cover
// different ones in data from before the scores, whose predictions are here and not there.
data GradientSums { count: Int = 0, features: Vector = zero, features_by_prediction: Vector = zero }

// The largest move that's learned, in ticks. A larger one says nothing about order flow.
pub type MoveLimit = u32 where it > 0

pub type Model {
  pub readonly weights: Vector = zero,
  pub readonly moves_learned: Int = 0,
  pub readonly moves_skipped: Int = 0,
  pub readonly is_training: Bool = true,
  pub readonly move_limit: MoveLimit = 50,
  pub readonly carries_weights: Bool = true,  // from one day to the next
  pending: GradientSums = GradientSums {},
}

pub Model is Bytes

pub fn Model.new() -> Model {
  claim result.is_training and result.moves_learned == 0 and result.pending.count == 0
  claim result.weights.bias == 0.0 and every weight in result.weights.windows { weight == 0.0 }
  claim result.move_limit == 50 and result.moves_skipped == 0 and result.carries_weights

  Model {}
}

// Returns the size of the next move that it expects, in ticks.
pub fn Model.predict(self, features: Vector) -> F64 { @weights.dot(features) }

pub fn Model.is_within_limit(self, half_ticks: Int) -> Bool {
  limit = 2 * Int(@move_limit)
  -limit <= half_ticks <= limit
}

// Takes the features from just before an event, and how many half ticks that event moved the mid
// price. That's none if it emptied a side of the book, and then the pending predictions never get
// an answer.
pub fn Model.observe(edit self, features: Vector, half_ticks: Int?) {
  claim @settings() == old @settings()
  claim if not @is_training { identical(@weights, old @weights) }

  // During training, it learns from each move that's within the limit, and skips each larger one.
  spec size = (half_ticks else 0).abs()
  claim has_learned_just_if(@is_training and 0 < size <= 2 * @move_limit, old self, self)
  claim has_skipped_just_if(@is_training and size > 2 * @move_limit, old self, self)

  // A prediction waits until the mid price moves or vanishes, and is never used twice.
  claim if half_ticks == 0 { @pending.count == old @pending.count + 1 } else { @awaits_nothing() }

  @pending.count += 1
  @pending.features += features
  @pending.features_by_prediction += features * @predict(features)
  if half_ticks == 0 { return }

  answered = replace(edit @pending, GradientSums {})
  if not @is_training { return }
  moved = half_ticks else return
  if not @is_within_limit(moved) {
    @moves_skipped += 1
    return
  }

  change = F64(moved) / 2.0
  descent = (answered.features * change - answered.features_by_prediction) / F64(answered.count)
  @weights += descent * learning_rate
  @moves_learned += 1
}

// The predictions since the last move will never get an answer. The weights go too unless they're
// carried, or training is paused, when nothing in the feed may change them.
pub fn Model.end_day(edit self) {
  claim @settings() == old @settings()
  claim if @is_training and not @carries_weights {
    @knows_same_as(Model.new())
  } else {
    identical(self, Model { ..old self, pending: GradientSums {} })
  }

  if @is_training and not @carries_weights { @reset() } else { @pending = GradientSums {} }
}

pub fn Model.set_training(edit self, is_training: Bool) {
  claim identical(self, Model { ..old self, is_training })

  @is_training = is_training
}

pub fn Model.set_move_limit(edit self, move_limit: MoveLimit) {
  claim identical(self, Model { ..old self, move_limit })

  @move_limit = move_limit
}

pub fn Model.set_carrying(edit self, carries_weights: Bool) {
  claim identical(self, Model { ..old self, carries_weights })

  @carries_weights = carries_weights
}

// Forgets all that it has learned. It keeps its settings, so a paused model stays paused.
pub fn Model.reset(edit self) {
  claim @settings() == old @settings() and @knows_same_as(Model.new())

  @weights = zero
  @moves_learned = 0
  @moves_skipped = 0
  @pending = GradientSums {}
}

// ## The terms of the claims

// What clients set. All of a Model's other fields are what it knows.
pub spec data Settings { is_training: Bool, move_limit: MoveLimit, carries_weights: Bool }

pub spec fn Model.settings(self) -> Settings {
  Settings { is_training: @is_training, move_limit: @move_limit, carries_weights: @carries_weights }
}

// They differ in nothing but their settings.
pub spec fn Model.knows_same_as(self, other: Model) -> Bool {
  Settings { is_training, move_limit, carries_weights } = @settings()
  identical(self, Model { ..other, is_training, move_limit, carries_weights })
}

pub spec fn has_learned_just_if(is_lesson: Bool, before: Model, after: Model) -> Bool {
  if is_lesson { return after.moves_learned == before.moves_learned + 1 }
  after.moves_learned == before.moves_learned and identical(after.weights, before.weights)
}

pub spec fn has_skipped_just_if(is_freak: Bool, before: Model, after: Model) -> Bool {
  after.moves_skipped == before.moves_skipped + if is_freak { 1 } else { 0 }
}

// No prediction is waiting, so nothing from before now will be trained on.
pub spec fn Model.awaits_nothing(self) -> Bool { identical(@pending, GradientSums {}) }
