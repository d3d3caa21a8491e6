// Which moves are learned and which are skipped, worked out by hand.
import json
import server/scenarios
import ../event { Event }
import ../support/driver { ask, send, with_server }
import ../support/messages { quotes_around_100 }
import ../support/plain_market { add }
import ../support/replies { imbalances }

with scenarios

fn move_to_a_stub_quote() -> List<Event> {
  quotes_around_100() + [add(3, :ask, 20_000_101, 5), :cancel(2)]
}

test "a move to a stub quote enters the book and the windows, and isn't learned" {
  with_server(() => {
    send(1, move_to_a_stub_quote())
    expect ask("model").contains(`"weights":{"bias":0,"windows":[0,0,0]}`)
    expect ask("model").contains(`"move_limit":50,"moves_learned":0,"moves_skipped":1,`)
    expect ask("imbalances") == imbalances(4, 4, 5)
    expect ask("book").ends_with(`"asks":[{"price":20000101,"quantity":5}]}`)
  })
}

test "a move of exactly the limit is learned in full, and half a tick more is skipped" {
  learned = `"moves_learned":1,"moves_skipped":0,"weights":{"bias":0.5,"windows":[0,0,0]}}`
  skipped = `"moves_learned":0,"moves_skipped":1,"weights":{"bias":0,"windows":[0,0,0]}}`
  fall = [add(1, :bid, 1000, 5), add(2, :ask, 1002, 5), add(3, :bid, 899, 5), :cancel(1)]
  (events, ending) = each<(List<Event>, Str)>(
    (quotes_around_100() + [add(3, :ask, 201, 5), :cancel(2)], learned),
    (quotes_around_100() + [add(3, :ask, 202, 5), :cancel(2)], skipped),
    (fall, skipped),
  )
  with_server(() => {
    send(1, events)
    expect ask("model").ends_with(ending)
  })
}

test "a freak move during a pause is neither learned nor skipped" {
  with_server(() => {
    _ = ask("pause")
    send(1, move_to_a_stub_quote())
    expect ask("model").contains(
      `"sequence":4,"is_training":false,"carries_weights":true,"move_limit":50,`
        + `"moves_learned":0,"moves_skipped":0,`
    )
  })
}

test "the predictions that were waiting for a skipped move are never trained on" {
  with_server(() => {
    send(1, quotes_around_100() + [add(3, :ask, 301, 5), :cancel(2), add(4, :bid, 101, 5)])
    reply = json.parse(ask("model"))
    expect reply.at("moves_learned").int() == 1 and reply.at("moves_skipped").int() == 1
    expect reply.at("weights").at("bias").float() == 0.01
    for i in 0..3 {
      expect reply.at("weights").at("windows").item(i).float() == 0.01 * (1.0 / 3.0)
    }
  })
}
