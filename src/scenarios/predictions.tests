// Predictions and weights, worked out by hand.
import json
import server/scenarios
import ../event { Event }
import ../support/driver { ask, send, with_server }
import ../support/plain_market { add }

with scenarios

// Before this move of one tick, each imbalance is 4 and the depth is 8. Then each imbalance is 6.
fn one_move() -> List<Event> {
  [add(1, :bid, 99, 6), add(2, :ask, 101, 2), :modify(2, 103, 2)]
}

test "a client sees the prediction appear, learn from a move and reset" {
  with_server(() => {
    expect ask("prediction")
      == `{"type":"prediction","sequence":0,"mid":null,"next_change":null,"features":null}`

    send(1, one_move())
    model = json.parse(ask("model"))
    expect model.at("weights").at("bias").float() == 0.01
    expect model.at("weights").at("windows").item(2).float() == 0.01 * (4.0 / 12.0)

    learned = json.parse(ask("prediction"))
    expect learned.at("mid").float() == 101.0
    expect (learned.at("next_change").float() - 0.01 * (1.0 + 6.0 / 14.0)).abs() < 1e-15

    expect json.parse(ask("reset")).at("moves_learned").int() == 0
    forgotten = json.parse(ask("prediction"))
    expect forgotten.at("next_change").float() == 0.0 and forgotten.at("mid").float() == 101.0
  })
}

test "during a pause, the prediction follows the book with the weights that it had" {
  with_server(() => {
    send(1, one_move())
    before = ask("prediction")
    _ = ask("pause")
    expect ask("prediction") == before

    // The weights are those of the test above. After this each imbalance is 10 and the depth is 6.
    send(4, [add(3, :bid, 100, 4)])
    after = json.parse(ask("prediction"))
    expect after.at("mid").float() == 101.5
    expect (after.at("next_change").float() - 0.01 * (1.0 + 10.0 / 16.0)).abs() < 1e-15
  })
}
