// A slow, obvious trainer to compare the real one with.

// Keeps every sample until the mid price moves, and then averages their gradients one at a time.
pub data PlainModel {
  weights: [F64; 4] = [0.0; 4],
  samples: List<[F64; 4]> = [],
  moves: Int = 0,
  skips: Int = 0,
}

pub fn PlainModel.predict(self, sample: [F64; 4]) -> F64 {
  [0, 1, 2, 3].sum(i => @weights[i] * sample[i])
}

pub fn PlainModel.learn(edit self, change: F64) {
  was = @weights
  for sample in @samples {
    var miss = change
    for i in 0..4 { miss -= was[i] * sample[i] }
    for i in 0..4 { @weights[i] += 0.01 * miss * sample[i] / F64(@samples.size) }
  }

  @moves += 1
}
