// How good the predictions have been, day by day. Each one waits for the next move of the mid
// price, and is then either scored or dropped.
import bytes { Bytes }
import json { Json }

const max_ended_days = 1000

// The predictions since the mid price last moved. There can be any number of them, so this keeps
// just enough to score them against any move.
type Waiting {
  count: u64 = 0,
  rises: u64 = 0,
  falls: u64 = 0,
  mean: F64 = 0.0,
  spread: F64 = 0.0,  // The sum of their squared distances from the mean.
}

pub Waiting is Bytes

// This is Welford's method. A plain sum of squares would need a subtraction later, and rounding
// could then make a small error negative.
fn Waiting.add(edit self, prediction: F64) {
  earlier = F64(@count)
  @count += 1
  if prediction > 0.0 { @rises += 1 } else if prediction < 0.0 { @falls += 1 }
  shift = (prediction - @mean) / F64(@count)
  @mean += shift
  @spread += shift * shift * earlier * F64(@count)
}

fn Waiting.scored_against(self, half_ticks: Int) -> Tally {
  change = F64(half_ticks) / 2.0
  mean_error = change - @mean
  Tally {
    moves: 1,
    predictions: @count,
    hits: if half_ticks > 0 { @rises } else { @falls },
    misses: if half_ticks > 0 { @falls } else { @rises },
    squared_error: @spread + mean_error * mean_error * F64(@count),
    baseline_error: change * change * F64(@count),
  }
}

// Sums over the predictions that were scored.
type Tally {
  moves: u64 = 0,
  predictions: u64 = 0,
  hits: u64 = 0,
  misses: u64 = 0,
  squared_error: F64 = 0.0,
  baseline_error: F64 = 0.0,  // The squared error of always predicting 0.
}

pub Tally is Bytes

fn Tally.add(edit self, other: Tally) {
  self = Tally {
    moves: @moves + other.moves,
    predictions: @predictions + other.predictions,
    hits: @hits + other.hits,
    misses: @misses + other.misses,
    squared_error: @squared_error + other.squared_error,
    baseline_error: @baseline_error + other.baseline_error,
  }
}

// What became of the predictions that are no longer waiting.
type Score { training: Tally = Tally {}, paused: Tally = Tally {}, dropped: u64 = 0 }
pub Score is Bytes

fn Score.add(edit self, other: Score) {
  @training.add(other.training)
  @paused.add(other.paused)
  @dropped += other.dropped
}

fn Score.is_empty(self) -> Bool {
  @training.predictions == 0 and @paused.predictions == 0 and @dropped == 0
}

// `ended_at` is the sequence number of the clear that ended it.
data EndedDay { score: Score, ended_at: u64 }

pub type Scoreboard {
  ended: Deque<EndedDay> = Deque(),  // The oldest that's kept comes first, and yesterday last.
  today: u64 = 1,
  score: Score = Score {},  // Today's.
  waiting: Waiting = Waiting {},
}

pub Scoreboard is Bytes

pub fn Scoreboard.new() -> Scoreboard { Scoreboard {} }

// ## Changing

pub fn Scoreboard.add_prediction(edit self, prediction: F64) { @waiting.add(prediction) }

// The mid price has moved by `half_ticks`, which is the answer to every waiting prediction.
pub fn Scoreboard.score_waiting(edit self, half_ticks: Int, is_training: Bool) {
  scored = replace(edit @waiting, Waiting {}).scored_against(half_ticks)
  if is_training { @score.training.add(scored) } else { @score.paused.add(scored) }
}

pub fn Scoreboard.drop_waiting(edit self) {
  @score.dropped += @waiting.count
  @waiting = Waiting {}
}

// Takes the sequence number of a clear. A day in which no prediction was made goes on.
pub fn Scoreboard.end_day(edit self, ended_at: u64) {
  @drop_waiting()
  if @score.is_empty() { return }
  if @ended.size == max_ended_days { @ended.pop_front() }
  @ended.push_back(EndedDay { score: replace(edit @score, Score {}), ended_at })
  @today += 1
}

// ## Reading

// A range of days, which includes both ends.
pub data Days { first: u64, last: u64 } where first <= last

pub data ScoreReport {
  sequence: u64,
  first_day: u64,
  last_day: u64,
  ended_at: u64?,
  training: TallyReport,
  paused: TallyReport,
  dropped: u64,
  waiting: u64,
}

pub ScoreReport is Json { writes_null = true }

pub data TallyReport {
  moves: u64,
  predictions: u64,
  hits: u64,
  misses: u64,
  hit_rate: F64?,
  mean_squared_error: F64?,
  r_squared: F64?,
}

pub TallyReport is Json { writes_null = true }

// Pools the days that were asked for, or today if none were. Returns none if any of them hasn't
// begun or is no longer kept.
pub fn Scoreboard.report(self, asked: Days?, sequence: u64) -> ScoreReport? {
  days = asked else Days { first: @today, last: @today }
  oldest = @today - u64(@ended.size)
  if days.first < oldest or days.last > @today { return none }

  (first, last) = (Int(days.first - oldest), Int(days.last - oldest))
  var pooled = Score {}
  for at in first..min(last + 1, @ended.size) { pooled.add(@ended[at].score) }
  has_today = days.last == @today
  if has_today { pooled.add(@score) }

  ScoreReport {
    sequence,
    first_day: days.first,
    last_day: days.last,
    ended_at: if has_today { none } else { @ended[last].ended_at },
    training: pooled.training.report(),
    paused: pooled.paused.report(),
    dropped: pooled.dropped,
    waiting: if has_today { @waiting.count } else { 0 },
  }
}

fn Tally.report(self) -> TallyReport {
  TallyReport {
    moves: @moves,
    predictions: @predictions,
    hits: @hits,
    misses: @misses,
    hit_rate: ratio(F64(@hits), F64(@hits + @misses)),
    mean_squared_error: ratio(@squared_error, F64(@predictions)),
    r_squared: ratio(@squared_error, @baseline_error).map(unexplained => 1.0 - unexplained),
  }
}

fn ratio(dividend: F64, divisor: F64) -> F64? {
  if divisor == 0.0 { none } else { dividend / divisor }
}
