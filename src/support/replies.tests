// Replies that several scenarios expect.

// Returns the reply to `imbalances` when all three windows hold the same events.
pub fn imbalances(sequence: Int, events: Int, imbalance: Int) -> Text {
  windows = [10, 100, 1000].map(length => {
    "\{\"length\":{length},\"events\":{events},\"imbalance\":{imbalance}}"
  })

  "\{\"type\":\"imbalances\",\"sequence\":{sequence},\"windows\":[{windows.join(",")}]}"
}
