// Replies that several scenarios expect.
import ../score { TallyReport }

// Returns the reply to `imbalances` when all three windows hold the same events.
pub fn imbalances(sequence: Int, events: Int, imbalance: Int) -> Text {
  windows = [10, 100, 1000].map(length => {
    "\{\"length\":{length},\"events\":{events},\"imbalance\":{imbalance}}"
  })

  "\{\"type\":\"imbalances\",\"sequence\":{sequence},\"windows\":[{windows.join(",")}]}"
}

pub const empty_tally = TallyReport {
  moves: 0,
  predictions: 0,
  hits: 0,
  misses: 0,
  hit_rate: none,
  mean_squared_error: none,
  r_squared: none,
}

// The training tally of a new server that has been sent `messages.opening()`.
pub const after_opening = TallyReport {
  ..empty_tally,
  moves: 1,
  predictions: 2,
  mean_squared_error: 100.0,
  r_squared: 0.0,
}
