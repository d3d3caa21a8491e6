// What a clear leaves of the day before it, worked out by hand.
import server/scenarios
import ../event { Event }
import ../support/driver { ask, send, with_server }
import ../support/messages { quotes_around_100 }
import ../support/plain_market { add }
import ../support/replies { imbalances }

with scenarios

// Two predictions are waiting when it ends.
fn first_day() -> List<Event> {
  quotes_around_100() + [add(3, :bid, 99, 10), add(4, :bid, 98, 1), :clear]
}

test "a clear empties the book and the windows" {
  with_server(() => {
    send(1, first_day())
    expect ask("book") == `{"type":"book","sequence":5,"bids":[],"asks":[]}`
    expect ask("imbalances") == imbalances(5, 0, 0)
    expect ask("prediction")
      == `{"type":"prediction","sequence":5,"mid":null,"next_change":null,"features":null}`
  })
}

test "the day after a clear can use the same ids, and learns nothing from the day before" {
  with_server(() => {
    send(1, first_day() + [add(1, :bid, 200, 5), add(2, :ask, 204, 5), add(3, :bid, 202, 5)])
    expect ask("imbalances") == imbalances(8, 3, 5)
    expect ask("model")
      .ends_with(`"moves_learned":1,"moves_skipped":0,"weights":{"bias":0.01,"windows":[0,0,0]}}`)
  })
}
