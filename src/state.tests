import ./event { Event }
import ./plain_market { PlainBook, plain_contribution, random_events }

// Gives the state an event as its next message, and returns true if it was accepted.
fn State.accepts(edit self, event: Event) -> Bool {
  @handle(Message { sequence: @sequence + 1, event }) is none
}

test "each window has the sum of its last accepted events, long after it has filled" {
  var state = State.new(), plain = PlainBook {}, history = List<Int>()
  for event in random_events(each(1, 2, 3), 3000) {
    before = copy plain
    is_accepted = plain.apply(event) is none
    expect state.accepts(event) == is_accepted
    if is_accepted { history.push(plain_contribution(before, plain)) }

    :imbalances(report) = state.look_up(:imbalances) else panic("wrong report")
    expect report.windows.map(window => window.imbalance)
      == [10, 100, 1000].map(length => history.last_items(length).sum())
  }

  expect history.size > 1200
}

// Keeps every sample until the mid price moves, and then averages their gradients one at a time.
data PlainModel { weights: [F64; 4] = [0.0; 4], samples: List<[F64; 4]> = [], moves: Int = 0 }

fn PlainModel.learn(edit self, change: F64) {
  was = @weights
  for sample in @samples {
    var miss = change
    for i in 0..4 { miss -= was[i] * sample[i] }
    for i in 0..4 { @weights[i] += 0.01 * miss * sample[i] / F64(@samples.size) }
  }

  @moves += 1
}

fn PlainBook.mid(self) -> F64? { F64((try @best(:bid)).0 + (try @best(:ask)).0) / 2.0 }

fn PlainBook.sample(self, history: [Int]) -> [F64; 4]? {
  depth = (try @best(:bid)).1 + (try @best(:ask)).1
  var sample = [1.0; 4]
  for i, length in [10, 100, 1000] {
    imbalance = history.last_items(length).sum()
    sample[i + 1] = F64(imbalance) / F64(imbalance.abs() + depth)
  }

  sample
}

test "the weights agree with a plain trainer, through a pause and a reset" {
  var state = State.new(), plain = PlainBook {}, history = List<Int>(), trainer = PlainModel {}
  for at, event in random_events(each(4, 5, 6), 3000) {
    if at == 500 {
      _ = state.execute(:reset)
      trainer = PlainModel {}
    }

    if at == 1000 { _ = state.execute(:pause) }
    if at == 1500 { _ = state.execute(:resume) }
    before = copy plain
    is_accepted = plain.apply(event) is none
    expect state.accepts(event) == is_accepted
    if not is_accepted { continue }

    if before.sample(history) is some(sample) { trainer.samples.push(sample) }
    history.push(plain_contribution(before, plain))
    if plain.mid() != before.mid() {
      if not 1000 <= at < 1500 and plain.mid() is some(mid) and before.mid() is some(was) {
        trainer.learn(mid - was)
      }

      trainer.samples.clear()
    }

    Vector { bias, windows } = state.model.weights
    for i, weight in [bias, windows[0], windows[1], windows[2]] {
      expect (weight - trainer.weights[i]).abs() < 1e-12
    }
  }

  expect state.model.moves_learned == trainer.moves and trainer.moves > 100
}
