// Each day's score, worked out by hand.
import server/scenarios
import ../event { Event }
import ../support/driver {
  Stop, ask, ask_on, ask_score, bias, expect_bad_request, replay, restart, send, with_server,
}
import ../support/messages { Ack, Status, opening }
import ../support/plain_market { add }
import ../support/plain_scores { expect_same_score, expect_same_tally }
import ../score { ScoreReport, TallyReport }
import ../support/replies { after_opening, empty_tally }

with scenarios

const no_such_day = `{"error":"no_such_day"}`

test "with no events it's day 1, nothing is counted and every figure is null" {
  tally = `{"moves":0,"predictions":0,"hits":0,"misses":0,`
    + `"hit_rate":null,"mean_squared_error":null,"r_squared":null}`
  with_server(() => {
    for request in ["score", "score 1", "score 1 1", " score  01 001 "] {
      expect ask(request)
        == `{"type":"score","sequence":0,"first_day":1,"last_day":1,"ended_at":null,`
          + "\"training\":{tally},\"paused\":{tally},"
          + `"dropped":0,"waiting":0}`
    }
  })
}

test "a day that hasn't begun is no such day, and the connection stays open" {
  with_server(() => {
    for request in ["score 2", "score 1 2", "score 4294967295"] {
      expect ask_on("client", request) == no_such_day
      expect ask_on("client", "model").starts_with(`{"type":"model"`)
    }
  })
}

test "a day is a number from 1 to 4,294,967,295, and a range can't go backward" {
  with_server(() => {
    for days in ["0", "2 1", "-1", "1 1 1", "4294967296", "0 1", "1 4294967296", "+1", "1.0", "x"] {
      expect_bad_request("score {days}")
    }
  })
}

test "a move scores the predictions that were waiting for it, and its own" {
  with_server(() => {
    send(1, opening()[..3])
    expect ask_score().waiting == 1

    send(4, opening()[3..])
    expect ask_score().waiting == 0 and ask_score().training == after_opening
    expect bias() == 0.1

    send(5, [add(5, :bid, 122, 5)])
    expect_same_tally(ask_score().training, TallyReport {
      moves: 2,
      predictions: 3,
      hits: 1,
      misses: 0,
      hit_rate: 1.0,
      mean_squared_error: 200.81 / 3.0,
      r_squared: 0.19 / 201.0,
    })
  })
}

test "a prediction's tally goes by whether training is on at its move, even after a restart" {
  with_server(() => {
    send(1, opening())
    _ = ask("pause")
    send(5, [add(5, :bid, 122, 5), add(6, :bid, 91, 1)])
    restart(each(Stop.all))
    send(7, [:cancel(5)])
    paused = ask_score().paused
    expect_same_tally(paused, TallyReport {
      moves: 2,
      predictions: 3,
      hits: 1,
      misses: 2,
      hit_rate: 1.0 / 3.0,
      mean_squared_error: 3.23 / 3.0,
      r_squared: -0.23 / 3.0,
    })

    expect ask_score().training == after_opening and bias() == 0.1

    send(8, [add(7, :bid, 92, 1)])
    _ = ask("resume")
    send(9, [add(8, :bid, 122, 5)])
    expect ask_score().training is TallyReport { moves: 2, predictions: 4, hits: 2, .. }
    expect ask_score().paused == paused
  })
}

test "a reset, a freak move during a pause and an emptied side each drop the waiting predictions" {
  with_server(() => {
    send(1, opening())
    for status in [Status.would_cross, :duplicate] {
      expect replay(5, [add(5, :bid, 200, 1)]) == [Ack(status, 5)]
      expect ask_score().waiting == 0
    }

    send(6, [add(6, :bid, 91, 1)])
    _ = ask("reset")
    expect ask_score().dropped == 1

    _ = ask("pause")
    send(7, [add(7, :ask, 400, 5), :cancel(2)])
    expect ask_score().dropped == 3 and ask("model").contains(`"moves_skipped":0,`)

    send(9, [:cancel(7)])
    expect ask_score().dropped == 4

    send(10, [add(8, :ask, 200, 5)])
    expect ask_score() is ScoreReport { dropped: 4, waiting: 0, .. }
    expect ask_score().training == after_opening and ask_score().paused == empty_tally
  })
}

// Only the clear that's numbered 7 ends a day.
fn first_day() -> List<Event> {
  [Event.clear] + opening() + [add(5, :bid, 91, 1), :clear, :clear]
}

const first_day_score = ScoreReport {
  sequence: 8,
  first_day: 1,
  last_day: 1,
  ended_at: 7,
  training: after_opening,
  paused: empty_tally,
  dropped: 1,
  waiting: 0,
}

test "a clear ends the day only if a prediction was made in it, and drops the waiting ones" {
  with_server(() => {
    send(1, first_day())
    expect ask_score() == ScoreReport {
      sequence: 8,
      first_day: 2,
      last_day: 2,
      ended_at: none,
      training: empty_tally,
      paused: empty_tally,
      dropped: 0,
      waiting: 0,
    }

    expect ask_score("score 1") == first_day_score
  })
}

test "a day ends even if its only prediction was dropped or is still waiting" {
  with_server(() => {
    send(1, opening()[..3])
    if each(false, true) { _ = ask("reset") }
    send(4, [:clear])
    expect ask_score("score 1") is ScoreReport { ended_at: some(4), dropped: 1, waiting: 0, .. }
  })
}

test "a range pools its days' predictions, and a reset and a restart leave an ended day alone" {
  with_server(() => {
    send(1, first_day())
    send(9, [add(1, :bid, 100, 5), add(2, :ask, 200, 5), add(3, :ask, 198, 5), add(4, :bid, 90, 1)])
    second_day = TallyReport {
      moves: 1,
      predictions: 1,
      hits: 0,
      misses: 1,
      hit_rate: 0.0,
      mean_squared_error: 1.21,
      r_squared: -0.21,
    }

    expect_same_tally(ask_score("score 2").training, second_day)
    expect_same_score(ask_score("score 1 2"), ScoreReport {
      sequence: 12,
      first_day: 1,
      last_day: 2,
      ended_at: none,
      training: TallyReport {
        ..second_day,
        moves: 2,
        predictions: 3,
        mean_squared_error: 67.07,
        r_squared: -0.21 / 201.0,
      },
      paused: empty_tally,
      dropped: 1,
      waiting: 1,
    })

    _ = ask("reset")
    restart(each(Stop.all))
    expect ask_score("score 1") == ScoreReport { ..first_day_score, sequence: 12 }
    expect ask_score("score 2") is ScoreReport { dropped: 1, waiting: 0, .. }
    expect_same_tally(ask_score("score 2").training, second_day)
  })
}

test "today and the last 1,000 ended days are kept" {
  day = opening() + [Event.clear]
  with_server(() => {
    _ = ask("pause")
    send(1, List.filled(1000, day).join([]))
    expect ask_score("score 1").ended_at == 5

    send(5001, day)
    if each(false, true) { restart(:sigterm) }
    expect ask_score() is ScoreReport { first_day: 1002, last_day: 1002, .. }
    expect ask("score 1") == no_such_day and ask("score 1 1002") == no_such_day
    expect ask_score("score 2").ended_at == 10
    expect ask_score("score 2 1001").ended_at == 5005
    expect ask_score("score 2 1001").paused
      == TallyReport { ..after_opening, moves: 1000, predictions: 2000 }
  })
}
