// What a clear does to the weights with carrying on and off, worked out by hand.
import json
import server/scenarios
import ../event { Event }
import ../reports { ModelReport, Report }
import ../score { ScoreReport, TallyReport }
import ../support/driver { Stop, ask, ask_score, bias, replay, restart, send, with_server }
import ../support/messages { Ack, opening }
import ../support/plain_market { add }
import ../support/plain_scores { expect_same_tally }
import ../support/replies { after_opening }

with scenarios

fn ask_model() -> ModelReport {
  :model(report) = json.decode<Report>(ask("model")) else panic("wrong report")
  report
}

fn is_untrained() -> Bool {
  ask("model")
    .ends_with(`"moves_learned":0,"moves_skipped":0,"weights":{"bias":0,"windows":[0,0,0]}}`)
}

test "with carrying on, a day starts from the weights of the day before" {
  with_server(() => {
    send(1, opening())
    if each(false, true) { _ = ask("carry off\ncarry on") }
    send(5, [Event.clear] + opening())
    expect (bias() - 0.199).abs() < 1e-12 and ask_model().moves_learned == 2
    expect_same_tally(ask_score("score 2").training, TallyReport {
      ..after_opening,
      hits: 2,
      hit_rate: 1.0,
      mean_squared_error: 98.01,
      r_squared: 0.0199,
    })
  })
}

test "with carrying off, the weights stay until a clear, and the next day starts from zero" {
  with_server(() => {
    send(1, opening())
    _ = ask("carry off")
    expect bias() == 0.1

    send(5, [:clear])
    expect is_untrained()
    expect ask_score("score 1").ended_at == 5 and ask_score("score 1").training == after_opening

    send(6, opening())
    expect bias() == 0.1 and ask_model().moves_learned == 1
    expect ask_score("score 2").training == after_opening
  })
}

test "only a clear that's in sequence zeroes the weights and the counts, and it keeps the settings" {
  with_server(() => {
    _ = ask("limit 20\ncarry off")
    send(1, opening() + [add(5, :bid, 180, 5)])
    expect replay(5, [:clear]) == [Ack(:duplicate, 5)] and replay(7, [:clear]) == [Ack(:gap, 5)]
    expect bias() == 0.1 and ask_model() is ModelReport { moves_learned: 1, moves_skipped: 1, .. }

    send(6, [:clear])
    expect is_untrained()
    expect ask_model() is ModelReport { move_limit: 20, carries_weights: false, .. }
  })
}

test "with carrying off, a clear that ends no day zeroes the weights too" {
  with_server(() => {
    send(1, opening() + [Event.clear])
    _ = ask("carry off")
    send(6, [:clear])
    expect is_untrained() and ask_score() is ScoreReport { first_day: 2, last_day: 2, .. }
  })
}

test "a clear during a pause keeps the weights and the counts, even with carrying off" {
  with_server(() => {
    _ = ask("limit 20\ncarry off")
    send(1, opening() + [add(5, :bid, 180, 5)])
    _ = ask("pause")
    before = ask_model()
    send(6, [:clear])
    expect ask_model() == ModelReport { ..before, sequence: 6 } and bias() == 0.1
    expect ask_score("score 1").ended_at == 6

    _ = ask("resume")
    expect bias() == 0.1

    send(7, [:clear])
    expect is_untrained()
  })
}

test "with carrying off, a pause before the day's clear lets the next day test its weights" {
  with_server(() => {
    _ = ask("carry off")
    send(1, opening())
    _ = ask("pause")
    send(5, [Event.clear] + opening() + [Event.clear])
    expect bias() == 0.1 and ask_model().moves_learned == 1
    expect_same_tally(ask_score("score 2").paused, TallyReport {
      ..after_opening,
      hits: 2,
      hit_rate: 1.0,
      mean_squared_error: 98.01,
      r_squared: 0.0199,
    })
  })
}

test "the carry setting survives a reset and a restart, and a replayed clear goes by its own" {
  stop = each(Stop.all)
  day = opening() + [Event.clear]
  with_server(() => {
    _ = ask("carry off\nreset")
    restart(stop)
    expect not ask_model().carries_weights

    send(1, day)
    _ = ask("carry on")
    send(6, day)
    restart(stop)
    expect bias() == 0.1
      and ask_model() is ModelReport { carries_weights: true, moves_learned: 1, .. }
  })
}
