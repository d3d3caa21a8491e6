// These tests send the real main a few events, and compare its scores with ones worked out by hand.
import json
import server/scenarios {
  connect_to, kill, power_loss, send_sigterm, start, write_bytes, write_bytes_until,
}
import ./event { Event, Message }
import ./feed
import ./main
import ./plain_market { add }
import ./plain_scores { expect_same_tally }
import ./score { ScoreReport, TallyReport }

with scenarios

fn with_server(scenario: fn()) {
  scenarios.run(main.main, settings: ["--feed-port", "7001", "--client-port", "8090"], scenario)
}

// Numbers the events from `first`, sends them, and returns the status of each.
fn statuses(first: Int, events: [Event]) -> List<u8> {
  frames = List.filled_by(events.size, i => feed.encode(Message {
    sequence: u64(first + i),
    event: events[i],
  }))

  connect_to("feed", 7001)
  acks =
    write_bytes_until("feed", frames.join([]), 60s, acks => acks.bytes().size == 9 * events.size)
  acks.bytes().chunks(9).map(ack => ack[0])
}

fn send(first: Int, events: [Event]) {
  expect statuses(first, events) == List.filled(events.size, u8(0))
}

// The connection stays open from one request to the next.
fn ask(request: Str) -> Text {
  write_bytes("client", "{request}\n", 10s).bytes().utf8_lossy().trim_end()
}

fn ask_score(request: Str = "score") -> ScoreReport { json.decode<ScoreReport>(ask(request)) }

fn bias() -> F64 { json.parse(ask("model")).at("weights").at("bias").float() }

type Stop = kill | power_loss | sigterm

fn restart(stop: Stop) {
  match stop {
    :kill => kill()
    :power_loss => power_loss()
    :sigterm => send_sigterm()
  }

  start([])
  connect_to("client", 8090)
}

// The last two events each make a prediction of 0, and the last is a move of 10.
fn opening() -> List<Event> {
  [add(1, :bid, 100, 5), add(2, :ask, 200, 5), add(3, :bid, 90, 1), add(4, :bid, 120, 5)]
}

const empty = TallyReport {
  moves: 0,
  predictions: 0,
  hits: 0,
  misses: 0,
  hit_rate: none,
  mean_squared_error: none,
  r_squared: none,
}

const after_opening = TallyReport {
  ..empty,
  moves: 1,
  predictions: 2,
  mean_squared_error: 100.0,
  r_squared: 0.0,
}

test "with no events, nothing is counted and every figure is null" {
  tally = `{"moves":0,"predictions":0,"hits":0,"misses":0,`
    + `"hit_rate":null,"mean_squared_error":null,"r_squared":null}`
  with_server(() => {
    expect ask("score")
      == `{"type":"score","sequence":0,`
        + "\"training\":{tally},\"paused\":{tally},"
        + `"dropped":0,"waiting":0}`
  })
}

test "a move scores the predictions that were waiting for it, and its own" {
  with_server(() => {
    send(1, opening()[..3])
    expect ask_score().waiting == 1

    send(4, opening()[3..])
    expect ask_score().waiting == 0 and ask_score().training == after_opening
    expect bias() == 0.1

    send(5, [add(5, :bid, 122, 5)])
    expect_same_tally(ask_score().training, TallyReport {
      moves: 2,
      predictions: 3,
      hits: 1,
      misses: 0,
      hit_rate: 1.0,
      mean_squared_error: 200.81 / 3.0,
      r_squared: 0.19 / 201.0,
    })
  })
}

test "a prediction's tally goes by whether training is on at its move, even after a restart" {
  with_server(() => {
    send(1, opening())
    _ = ask("pause")
    send(5, [add(5, :bid, 122, 5), add(6, :bid, 91, 1)])
    restart(each(Stop.all))
    send(7, [:cancel(5)])
    paused = ask_score().paused
    expect_same_tally(paused, TallyReport {
      moves: 2,
      predictions: 3,
      hits: 1,
      misses: 2,
      hit_rate: 1.0 / 3.0,
      mean_squared_error: 3.23 / 3.0,
      r_squared: -0.23 / 3.0,
    })

    expect ask_score().training == after_opening and bias() == 0.1

    send(8, [add(7, :bid, 92, 1)])
    _ = ask("resume")
    send(9, [add(8, :bid, 122, 5)])
    expect ask_score().training is TallyReport { moves: 2, predictions: 4, hits: 2, .. }
    expect ask_score().paused == paused
  })
}

test "a reset, a freak move during a pause and an emptied side each drop the waiting predictions" {
  with_server(() => {
    send(1, opening())
    for status in [u8(1), 6] {  // It's rejected, and then it's a duplicate.
      expect statuses(5, [add(5, :bid, 200, 1)]) == [status]
      expect ask_score().waiting == 0
    }

    send(6, [add(6, :bid, 91, 1)])
    _ = ask("reset")
    expect ask_score().dropped == 1

    _ = ask("pause")
    send(7, [add(7, :ask, 400, 5), :cancel(2)])
    expect ask_score().dropped == 3 and ask("model").contains(`"moves_skipped":0,`)

    send(9, [:cancel(7)])
    expect ask_score().dropped == 4

    send(10, [add(8, :ask, 200, 5)])
    expect ask_score() is ScoreReport { dropped: 4, waiting: 0, .. }
    expect ask_score().training == after_opening and ask_score().paused == empty
  })
}
