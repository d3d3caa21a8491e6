// A slow, obvious scorekeeper to compare the real one with. It keeps every prediction.
import ../score { ScoreReport, TallyReport }

// A move in ticks, and the predictions that it answered.
pub data PlainMove { change: F64, predictions: List<F64>, is_paused: Bool }

pub data PlainDay {
  made: Int = 0,
  moves: List<PlainMove> = [],
  dropped: Int = 0,
  waiting: List<F64> = [],
  ended_at: u64? = none,
}

// It has every day since the first, and today comes last.
pub data PlainScores { days: List<PlainDay> = [PlainDay {}] }

fn PlainScores.today(self) -> edit PlainDay { @days[@days.size - 1] }

pub fn PlainScores.predict(edit self, prediction: F64) {
  @today().made += 1
  @today().waiting.push(prediction)
}

pub fn PlainScores.score(edit self, change: F64, is_paused: Bool) {
  edit today = @today()
  today.moves.push(PlainMove { change, predictions: today.waiting, is_paused })
  today.waiting.clear()
}

pub fn PlainScores.drop(edit self) {
  edit today = @today()
  today.dropped += today.waiting.size
  today.waiting.clear()
}

pub fn PlainScores.clear(edit self, sequence: u64) {
  @drop()
  if @today().made == 0 { return }
  @today().ended_at = sequence
  @days.push(PlainDay {})
}

pub fn PlainScores.report(self, first: Int, last: Int, sequence: u64) -> ScoreReport? {
  if first < @days.size - 1000 or last > @days.size { return none }
  days = @days[first - 1..last]
  moves = days.flat_map(day => day.moves)
  ScoreReport {
    sequence,
    first_day: u64(first),
    last_day: u64(last),
    ended_at: @days[last - 1].ended_at,
    training: plain_tally(moves.filter(move => not move.is_paused)),
    paused: plain_tally(moves.filter(move => move.is_paused)),
    dropped: u64(days.sum(day => day.dropped)),
    waiting: u64(days.sum(day => day.waiting.size)),
  }
}

fn plain_tally(moves: [PlainMove]) -> TallyReport {
  var count = 0, hits = 0, misses = 0, error = 0.0, error_of_zero = 0.0
  for move in moves {
    for prediction in move.predictions {
      count += 1
      if prediction * move.change > 0.0 { hits += 1 }
      if prediction * move.change < 0.0 { misses += 1 }
      error += (move.change - prediction).powi(2)
      error_of_zero += move.change.powi(2)
    }
  }

  TallyReport {
    moves: u64(moves.size),
    predictions: u64(count),
    hits: u64(hits),
    misses: u64(misses),
    hit_rate: if hits + misses > 0 { F64(hits) / F64(hits + misses) } else { none },
    mean_squared_error: if count > 0 { error / F64(count) } else { none },
    r_squared: if count > 0 { 1.0 - error / error_of_zero } else { none },
  }
}

// The counts have to be the same, and the figures the same to within rounding.
pub fn expect_same_score(report: ScoreReport?, plain: ScoreReport?) {
  expect (report is none) == (plain is none)
  (some(shown), some(expected)) = (report, plain) else return
  expect shown == ScoreReport { ..expected, training: shown.training, paused: shown.paused }
  expect_same_tally(shown.training, expected.training)
  expect_same_tally(shown.paused, expected.paused)
}

pub fn expect_same_tally(shown: TallyReport, expected: TallyReport) {
  expect (shown.moves, shown.predictions) == (expected.moves, expected.predictions)
  expect (shown.hits, shown.misses) == (expected.hits, expected.misses)
  expect is_near(shown.hit_rate, expected.hit_rate)
  expect is_near(shown.mean_squared_error, expected.mean_squared_error)
  expect is_near(shown.r_squared, expected.r_squared)
}

fn is_near(shown: F64?, expected: F64?) -> Bool {
  (some(a), some(b)) = (shown, expected) else return shown == expected
  (a - b).abs() <= 1e-12 * (1.0 + b.abs())
}
