// The book and its imbalances, worked out by hand.
import server/scenarios
import ../support/driver { ask, replay, with_server }
import ../support/plain_market { add }
import ../support/replies { imbalances }

with scenarios

test "a client reads the imbalances, which leave out rejected events" {
  with_server(() => {
    _ = replay(1, [add(1, :bid, 99, 5), add(2, :ask, 101, 7), add(3, :bid, 101, 50)])
    expect ask("imbalances") == imbalances(3, 2, -2)
  })
}
