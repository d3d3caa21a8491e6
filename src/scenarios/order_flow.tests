// The book and its imbalances, worked out by hand.
import json
import server/scenarios
import ../event { Event }
import ../support/driver { ask, ask_score, replay, send, with_server }
import ../support/messages { Ack, opening }
import ../support/plain_market { add }
import ../support/replies { imbalances }

with scenarios

test "a client reads the imbalances, which leave out rejected events" {
  with_server(() => {
    _ = replay(1, [add(1, :bid, 99, 5), add(2, :ask, 101, 7), add(3, :bid, 101, 50)])
    expect ask("imbalances") == imbalances(3, 2, -2)
  })
}

fn window_features() -> List<F64> {
  reply = json.parse(ask("prediction"))
  List.filled_by(3, i => reply.at("features").at("windows").item(i).float())
}

test "an add whose id is in use and that would cross is rejected for its id, and predicts nothing" {
  with_server(() => {
    send(1, opening())
    expect replay(5, [add(1, :bid, 200, 1)]) == [Ack(:duplicate_order, 5)]
    expect ask("imbalances") == imbalances(5, 4, 5) and ask_score().waiting == 0
  })
}

test "modifies and trades count only at the best prices, and a filled order's id is free again" {
  steps: List<(Event, Int)> = [
    (:modify(4, 120, 8), 8),
    (:trade(1, 5), 8),
    (add(1, :ask, 200, 2), 6),
    (:trade(2, 4), 10),
  ]
  with_server(() => {
    send(1, opening())
    for i, (event, imbalance) in steps {
      send(5 + i, [event])
      expect ask("imbalances") == imbalances(5 + i, 5 + i, imbalance)
    }

    expect ask("book").ends_with(
      `"bids":[{"price":120,"quantity":8},{"price":90,"quantity":1}],`
        + `"asks":[{"price":200,"quantity":3}]}`
    )
    expect window_features() == [10.0 / 21.0; 3] and ask_score().waiting == 4
  })
}

test "events away from the best prices push the oldest out of the shortest window" {
  with_server(() => {
    send(1, opening() + List.filled_by(7, i => add(u64(5 + i), :bid, 50, 1)))
    expect ask("imbalances").ends_with(
      `[{"length":10,"events":10,"imbalance":0},{"length":100,"events":11,"imbalance":5},`
        + `{"length":1000,"events":11,"imbalance":5}]}`
    )
    expect window_features() == [0.0, 1.0 / 3.0, 1.0 / 3.0]
    expect ask("prediction").contains(`"next_change":0.1,`) and ask_score().waiting == 7
  })
}
