// What a client can ask for, and the reports that it gets.
import json { Json }
import ./book { Book, Level, Top }
import ./flow { Window }
import ./model { Model, MoveLimit, Vector }
import ./score { Days, ScoreReport, Scoreboard }

// A score with no days is today's.
pub type Query = book(depth: Size) | imbalances | prediction | model | score(Days?)

// Each report says which message it's as of, so that a client can line them up.
pub type Report =
  | book(BookReport)
  | imbalances(ImbalancesReport)
  | prediction(PredictionReport)
  | model(ModelReport)
  | score(ScoreReport)
  | no_such_day

pub Report is Json { tag = :member("type") }

// A score is large, and without the box each of the feed's replies would take as much room.
pub type BoxedReport = Box<Report>

pub data BookReport { sequence: u64, bids: List<Level>, asks: List<Level> }
pub data ImbalancesReport { sequence: u64, windows: List<WindowReport> }
pub data WindowReport { length: Int, events: Size, imbalance: Int }

pub data ModelReport {
  sequence: u64,
  is_training: Bool,
  carries_weights: Bool,
  move_limit: MoveLimit,
  moves_learned: Int,
  moves_skipped: Int,
  weights: Vector,
}

pub data PredictionReport { sequence: u64, mid: F64?, next_change: F64?, features: Vector? }
pub PredictionReport is Json { writes_null = true }

pub fn of_book(resting: Book, depth: Size, sequence: u64) -> Report {
  :book(BookReport {
    sequence,
    bids: resting.levels(:bid, depth),
    asks: resting.levels(:ask, depth),
  })
}

pub fn of_windows(windows: [Window; 3], sequence: u64) -> Report {
  shown = windows.map(window => WindowReport {
    length: window.length,
    events: window.contributions.size,
    imbalance: window.imbalance,
  })

  :imbalances(ImbalancesReport { sequence, windows: shown })
}

pub fn of_prediction(predictor: Model, top: Top, features: Vector?, sequence: u64) -> Report {
  next_change = features.map(known => predictor.predict(known))
  :prediction(PredictionReport { sequence, mid: top.mid(), next_change, features })
}

pub fn of_model(predictor: Model, sequence: u64) -> Report {
  :model(ModelReport {
    sequence,
    is_training: predictor.is_training,
    carries_weights: predictor.carries_weights,
    move_limit: predictor.move_limit,
    moves_learned: predictor.moves_learned,
    moves_skipped: predictor.moves_skipped,
    weights: predictor.weights,
  })
}

pub fn of_score(scoreboard: Scoreboard, days: Days?, sequence: u64) -> Report {
  :score(scoreboard.report(days, sequence) else return :no_such_day)
}
