// How good the predictions have been, day by day. Each one waits for the next move of the mid
// price, and is then either scored or dropped.
import bytes { Bytes }
import json { Json }

const max_ended_days = 1000

// What scoring needs of the predictions since the mid price last moved. There can be any number of
// them, so this keeps just enough to score them against any move. Training needs other sums, which
// are in model.stet's GradientSums. Data from before the scores has only those.
type Waiting {
  count: u64 = 0,
  rises: u64 = 0,
  falls: u64 = 0,
  mean: F64 = 0.0,
  spread: F64 = 0.0,  // The sum of their squared distances from the mean.
}
  claim @rises + @falls <= @count

pub Waiting is Bytes

// This is Welford's method. A plain sum of squares would need a subtraction later, and rounding
// could then make a small error negative.
fn Waiting.add(edit self, prediction: F64) {
  proved require @count < u64.max_value()

  earlier = F64(@count)
  @count += 1
  if prediction > 0.0 { @rises += 1 } else if prediction < 0.0 { @falls += 1 }
  shift = (prediction - @mean) / F64(@count)
  @mean += shift
  @spread += shift * shift * earlier * F64(@count)
}

fn Waiting.scored_against(self, half_ticks: Int) -> Tally {
  proved require @count > 0

  change = F64(half_ticks) / 2.0
  mean_error = change - @mean
  Tally {
    moves: 1,
    predictions: @count,
    hits: if half_ticks > 0 { @rises } else { @falls },
    misses: if half_ticks > 0 { @falls } else { @rises },
    squared_error: @spread + mean_error * mean_error * F64(@count),
    baseline_error: change * change * F64(@count),
  }
}

// Sums over the predictions that were scored.
type Tally {
  moves: u64 = 0,
  predictions: u64 = 0,
  hits: u64 = 0,
  misses: u64 = 0,
  squared_error: F64 = 0.0,
  baseline_error: F64 = 0.0,  // The squared error of always predicting 0.
}
  claim @moves <= @predictions and @hits + @misses <= @predictions

pub Tally is Bytes

fn Tally.add(edit self, other: Tally) {
  self = Tally {
    moves: @moves + other.moves,
    predictions: @predictions + other.predictions,
    hits: @hits + other.hits,
    misses: @misses + other.misses,
    squared_error: @squared_error + other.squared_error,
    baseline_error: @baseline_error + other.baseline_error,
  }
}

// What became of the predictions that are no longer waiting.
type Score { training: Tally = Tally {}, paused: Tally = Tally {}, dropped: u64 = 0 }
pub Score is Bytes

fn Score.add(edit self, other: Score) {
  @training.add(other.training)
  @paused.add(other.paused)
  @dropped += other.dropped
}

fn Score.is_empty(self) -> Bool {
  @training.predictions == 0 and @paused.predictions == 0 and @dropped == 0
}

// `ended_at` is the sequence number of the clear that ended it.
data EndedDay { score: Score, ended_at: u64 }

pub type Scoreboard {
  ended: Deque<EndedDay> = Deque(),  // The oldest that's kept comes first, and yesterday last.
  pub readonly today: u64 = 1,
  score: Score = Score {},  // Today's.
  waiting: Waiting = Waiting {},
}
  // Every ended day is kept, up to the last 1,000.
  claim @ended.size == min(@today - 1, 1000)

  // So any of the days can be pooled without overflow.
  claim @counted() <= u64.max_value()

pub Scoreboard is Bytes

// **Saving and loading** gives back every bit of a day's score, and of the waiting predictions.
pub proof fn scores_read_back(board: Scoreboard) {
  claim bytes.try_decode<Score>(bytes.encode(board.score)) is some(loaded)
    and identical(loaded, board.score)
  claim bytes.try_decode<Waiting>(bytes.encode(board.waiting)) is some(loaded)
    and identical(loaded, board.waiting)
}

pub fn Scoreboard.new() -> Scoreboard { Scoreboard {} }

// ## Changing

pub fn Scoreboard.add_prediction(edit self, prediction: F64) {
  proved require @counted() < u64.max_value()

  @waiting.add(prediction)
}

// The mid price has moved by `half_ticks`, which is the answer to every waiting prediction.
pub fn Scoreboard.score_waiting(edit self, half_ticks: Int, is_training: Bool) {
  proved require @waiting.count > 0

  scored = replace(edit @waiting, Waiting {}).scored_against(half_ticks)
  if is_training { @score.training.add(scored) } else { @score.paused.add(scored) }
}

pub fn Scoreboard.drop_waiting(edit self) {
  @score.dropped += @waiting.count
  @waiting = Waiting {}
}

// Takes the sequence number of a clear. A day in which no prediction was made goes on.
pub fn Scoreboard.end_day(edit self, ended_at: u64) {
  proved require @counted() + @today <= u64.max_value()

  @drop_waiting()
  if @score.is_empty() { return }
  if @ended.size == max_ended_days { @ended.pop_front() }
  @ended.push_back(EndedDay { score: replace(edit @score, Score {}), ended_at })
  @today += 1
}

// ## Reading

// A range of days, which includes both ends.
pub data Days { first: u64, last: u64 } where first <= last

pub data ScoreReport {
  sequence: u64,
  first_day: u64,
  last_day: u64,
  ended_at: u64?,
  training: TallyReport,
  paused: TallyReport,
  dropped: u64,
  waiting: u64,
}

pub ScoreReport is Json { writes_null = true }

pub data TallyReport {
  moves: u64,
  predictions: u64,
  hits: u64,
  misses: u64,
  hit_rate: F64?,
  mean_squared_error: F64?,
  r_squared: F64?,
}

pub TallyReport is Json { writes_null = true }

// Pools the days that were asked for, or today if none were. Returns none if any of them hasn't
// begun or is no longer kept.
pub fn Scoreboard.report(self, asked: Days?, sequence: u64) -> ScoreReport? {
  claim @is_reported(asked, sequence, result)

  days = asked else Days { first: @today, last: @today }
  oldest = @today - u64(@ended.size)
  if days.first < oldest or days.last > @today { return none }

  (first, last) = (Int(days.first - oldest), Int(days.last - oldest))
  var pooled = Score {}
  for at in first..last + 1 {
    invariant pooled.counts_all(@scores()[first..at])
    invariant pooled.counted() <= @scores()[..at].sum(score => score.counted())

    prove @scores()[..at + 1].sum(score => score.counted()) <= @counted() by {
      sum_join(@scores()[..at + 1], @scores()[at + 1..], score => score.counted())
    }

    pooled.add(if at < @ended.size { @ended[at].score } else { @score })
  }

  has_today = days.last == @today
  ScoreReport {
    sequence,
    first_day: days.first,
    last_day: days.last,
    ended_at: if has_today { none } else { @ended[last].ended_at },
    training: pooled.training.report(),
    paused: pooled.paused.report(),
    dropped: pooled.dropped,
    waiting: if has_today { @waiting.count } else { 0 },
  }
}

fn Tally.report(self) -> TallyReport {
  TallyReport {
    moves: @moves,
    predictions: @predictions,
    hits: @hits,
    misses: @misses,
    hit_rate: ratio(F64(@hits), F64(@hits + @misses)),
    mean_squared_error: ratio(@squared_error, F64(@predictions)),
    r_squared: ratio(@squared_error, @baseline_error).map(unexplained => 1.0 - unexplained),
  }
}

fn ratio(dividend: F64, divisor: F64) -> F64? {
  if divisor == 0.0 { none } else { dividend / divisor }
}

// ## The terms of the claims

spec fn Score.counted(self) -> Int { @training.predictions + @paused.predictions + @dropped }

// How many predictions are counted on all the days that are kept.
pub spec fn Scoreboard.counted(self) -> Int {
  @ended.into_list().sum(day => day.score.counted()) + @score.counted() + @waiting.count
}

// How many of one day's predictions are scored, dropped or waiting.
pub spec fn Scoreboard.counted_on(self, day: Int) -> Int {
  if day == @today { return @score.counted() + @waiting.count }
  ended = @ended_day(day) else return 0
  ended.score.counted()
}

// This is none unless the day has ended and is still kept.
spec fn Scoreboard.ended_day(self, day: Int) -> EndedDay? {
  @ended.into_list().get(day - (@today - @ended.size))
}

pub spec fn keeps_ended_days(before: Scoreboard, after: Scoreboard) -> Bool {
  every day in max(after.today - 1000, 1)..before.today {
    identical(after.ended_day(day), before.ended_day(day))
  }
}

// What an event does to the waiting predictions, which include its own.
pub spec type Fate = wait | score(half_ticks: Int, is_training: Bool) | drop

pub spec fn has_recorded(
  before: Scoreboard,
  after: Scoreboard,
  prediction: F64,
  fate: Fate,
) -> Bool {
  count = before.waiting.count + 1
  rises = before.waiting.rises + if prediction > 0.0 { 1 } else { 0 }
  falls = before.waiting.falls + if prediction < 0.0 { 1 } else { 0 }
  match fate {
    :wait => {
      identical(after.score, before.score)
        and after.waiting.count == count
        and after.waiting.rises == rises
        and after.waiting.falls == falls
    }
    :score(half_ticks, is_training) => {
      (was, now) = (before.score.tally(is_training), after.score.tally(is_training))
      now.moves == was.moves + 1
        and now.predictions == was.predictions + count
        and now.hits == was.hits + (if half_ticks > 0 { rises } else { falls })
        and now.misses == was.misses + (if half_ticks < 0 { rises } else { falls })
        and identical(after.score.tally(not is_training), before.score.tally(not is_training))
        and after.score.dropped == before.score.dropped
        and identical(after.waiting, Waiting {})
    }
    :drop =>
      has_only_dropped(before.score, after.score, count) and identical(after.waiting, Waiting {})
  }
}

spec fn Score.tally(self, is_training: Bool) -> Tally {
  if is_training { @training } else { @paused }
}

spec fn has_only_dropped(before: Score, after: Score, count: Int) -> Bool {
  identical(after, Score { ..before, dropped: after.dropped })
    and after.dropped == before.dropped + count
}

pub spec fn has_dropped_waiting(before: Scoreboard, after: Scoreboard) -> Bool {
  after.today == before.today
    and has_only_dropped(before.score, after.score, before.waiting.count)
    and identical(after.waiting, Waiting {})
}

pub spec fn has_ended_day(before: Scoreboard, after: Scoreboard, sequence: u64) -> Bool {
  after.today == before.today + 1
    and after.ended_day(before.today) is some(day)
    and day.ended_at == sequence
    and has_only_dropped(before.score, day.score, before.waiting.count)
    and identical(after.score, Score {})
    and identical(after.waiting, Waiting {})
}

// The report has the right days, and each of its counts is the sum of theirs.
pub spec fn Scoreboard.is_reported(self, asked: Days?, sequence: u64, shown: ScoreReport?) -> Bool {
  (first, last) = if asked is some(days) { (days.first, days.last) } else { (@today, @today) }
  if first < max(@today - 1000, 1) or last > @today { return shown is none }
  report = shown else return false
  oldest = @today - @ended.size
  scores = @scores()[first - oldest..last - oldest + 1]
  report.sequence == sequence
    and report.first_day == first
    and report.last_day == last
    and report.ended_at == @ended_day(last)?.ended_at
    and shows_all(report.training, scores, true)
    and shows_all(report.paused, scores, false)
    and report.dropped == scores.sum(score => Int(score.dropped))
    and report.waiting == (if last == @today { @waiting.count } else { 0 })
}

// The score of each day that's kept, with today's last.
spec fn Scoreboard.scores(self) -> [Score] { @ended.into_list().map(day => day.score) + [@score] }

spec fn shows_all(shown: TallyReport, scores: [Score], is_training: Bool) -> Bool {
  shown.moves == scores.sum(score => Int(score.tally(is_training).moves))
    and shown.predictions == scores.sum(score => Int(score.tally(is_training).predictions))
    and shown.hits == scores.sum(score => Int(score.tally(is_training).hits))
    and shown.misses == scores.sum(score => Int(score.tally(is_training).misses))
}

spec fn Score.counts_all(self, scores: [Score]) -> Bool {
  shows_all(@training.report(), scores, true)
    and shows_all(@paused.report(), scores, false)
    and @dropped == scores.sum(score => Int(score.dropped))
}
