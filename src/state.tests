import ./event { Event }
import ./plain_market { PlainBook, plain_contribution, random_events }

// Gives the state an event as its next message, and returns true if it was accepted.
fn State.accepts(edit self, event: Event) -> Bool {
  @handle(Message { sequence: @sequence + 1, event }) is none
}

test "each window has the sum of its last accepted events, long after it has filled" {
  var state = State.new(), plain = PlainBook {}, history = List<Int>()
  for event in random_events(each(1, 2, 3), 3000) {
    before = copy plain
    is_accepted = plain.apply(event) is none
    expect state.accepts(event) == is_accepted
    if is_accepted { history.push(plain_contribution(before, plain)) }

    :imbalances(report) = state.look_up(:imbalances) else panic("wrong report")
    expect report.windows.map(window => window.imbalance)
      == [10, 100, 1000].map(length => history.last_items(length).sum())
  }

  expect history.size > 1200
}
