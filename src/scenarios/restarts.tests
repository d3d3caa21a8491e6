// These tests crash the real main, and compare what it comes back with to a State that never
// crashed.
import json
import runtime
import tasks
import server/scenarios {
  checkpoint, kill, power_loss, send_sigterm, set_disk_fault, start, start_build, wait,
}
import ../client
import ../event { Event, Message }
import ../reports { Query }
import ../score { Days }
import ../state { Command, State }
import ../support/driver { Stop, ask, replay, restart, with_server }
import ../support/messages { Ack, numbered, opening }
import ../support/plain_market { SmallEvent, add, random_events }

with scenarios

// Sends `events[from..to]`, with the numbers that they have in the whole list.
fn replay_part(events: [Event], from: Int, to: Int) -> List<Ack> {
  replay(from + 1, events[from..to])
}

// JSON has every bit of a float, so equal reports mean equal weights and scores.
fn reports() -> Text {
  ask("book 100\nimbalances\nprediction\nscore\nscore 1\nscore 2\nmodel")
}

fn feed_commands(events: [Event]) -> List<Command> {
  numbered(events).map(message => Command.feed(message))
}

fn expected_reports(events: [Event]) -> Text { reports_after(feed_commands(events)) }

fn reports_after(commands: [Command]) -> Text {
  var state = State.new()
  for command in commands { _ = state.execute(command) }

  queries: List<Query> = [
    :book(100),
    :imbalances,
    :prediction,
    :score(none),
    :score(Days { first: 1, last: 1 }),
    :score(Days { first: 2, last: 2 }),
    :model,
  ]
  queries.flat_map(query => client.encode_report(state.look_up(query))).utf8_lossy().trim_end()
}

fn last_saved() -> Int { json.parse(ask("model")).at("sequence").int() }

test "a restart keeps everything, and training goes on as if there had been none" {
  events = random_events(1, 3000)
  with_server(() => {
    expect replay_part(events, 0, 2500).last()?.last_saved == 2500
    restart(each(Stop.all))
    expect reports() == expected_reports(events[..2500])

    _ = replay_part(events, 2500, 3000)
    restart(:power_loss)
    expect reports() == expected_reports(events)
    expect not reports().contains(`"moves_learned":0`)
  })
}

test "a reset and a pause survive a restart" {
  events = random_events(2, 400)
  with_server(() => {
    _ = replay_part(events, 0, 200)
    _ = ask("pause\nreset")
    restart(each(Stop.all))
    _ = replay_part(events, 200, 400)
    expect ask("model").ends_with(
      `"is_training":false,"carries_weights":true,"move_limit":50,`
        + `"moves_learned":0,"moves_skipped":0,"weights":{"bias":0,"windows":[0,0,0]}}`
    )
  })
}

test "a move is judged by the limit at the time, which survives a reset and a restart" {
  events = [
    add(1, :bid, 99, 5),
    add(2, :ask, 101, 5),
    add(3, :ask, 301, 5),
    :cancel(2),
    add(4, :bid, 103, 5),
  ]
  weights = `"weights":{"bias":1,"windows":[0,0,0]}}`
  with_server(() => {
    _ = replay_part(events, 0, 3)
    _ = ask("limit 100")
    _ = replay_part(events, 3, 4)
    expect ask("limit 1").ends_with(`"moves_learned":1,"moves_skipped":0,` + weights)

    _ = replay_part(events, 4, 5)
    restart(each(Stop.all))
    expect ask("model").ends_with(`"move_limit":1,"moves_learned":1,"moves_skipped":1,` + weights)

    _ = ask("reset")
    restart(:kill)
    expect ask("model").ends_with(
      `"move_limit":1,"moves_learned":0,"moves_skipped":0,"weights":{"bias":0,"windows":[0,0,0]}}`
    )
  })
}

test "whatever fails, a limit that was acknowledged is kept" {
  with_server(() => {
    acknowledged = simulate(() => {
      first = ask("limit 60")
      restart(:sigterm)
      first + ask("limit 70")
    })

    restart(:power_loss)
    kept = json.parse(ask("model")).at("move_limit").int()
    expect kept is 50 | 60 | 70
    for limit in [60, 70] {
      if acknowledged.contains("\"move_limit\":{limit}") { expect kept >= limit }
    }
  })
}

test "a clear that's out of sequence does nothing, and one during a pause survives a restart" {
  events: List<Event> = [
    add(1, :bid, 99, 5),
    add(2, :ask, 101, 5),
    add(3, :bid, 99, 10),
    add(4, :bid, 98, 1),
    :clear,
    add(1, :bid, 200, 5),
    add(2, :ask, 204, 5),
    add(3, :bid, 202, 5),
    :clear,
    :clear,
  ]
  with_server(() => {
    _ = replay_part(events, 0, 8)
    before = reports()
    expect replay_part(events, 4, 5) == [Ack(:duplicate, 8)]
    expect replay_part(events, 9, 10) == [Ack(:gap, 8)]
    expect reports() == before and before.count(`"quantity":5`) == 3

    _ = ask("pause")
    expect replay_part(events, 8, 10) == [Ack(:accepted, 9), Ack(:accepted, 10)]
    restart(each(Stop.all))
    replies = reports().lines().map(line => copy line)
    expect replies[0] == `{"type":"book","sequence":10,"bids":[],"asks":[]}`
    expect replies[1].count(`"events":0,"imbalance":0`) == 3
    expect replies[6].ends_with(
      `"is_training":false,"carries_weights":true,"move_limit":50,`
        + `"moves_learned":1,"moves_skipped":0,"weights":{"bias":0.01,"windows":[0,0,0]}}`
    )
  })
}

test "whatever fails, a clear is wholly done or not done, and is kept if it was acknowledged" {
  days = [7, 8, 9].map(seed => random_events(u64(seed), 40))
  events = days[0] + [Event.clear] + days[1] + [Event.clear] + days[2]
  with_server(() => {
    _ = replay_part(events, 0, 40)
    acks = simulate(() => {
      first = replay_part(events, 40, 41)
      restart(:sigterm)
      first + replay_part(events, 41, 82)
    })

    restart(:power_loss)
    saved = last_saved()
    expect saved >= 40 and acks.all(ack => ack.last_saved <= saved)
    expect reports() == expected_reports(events[..saved])

    // The clears that are sent again mustn't wipe out the days after them.
    _ = replay_part(events, 0, events.size)
    _ = replay_part(events, 0, 82)
    expect reports() == expected_reports(events)
  })
}

test "whatever fails, an acknowledged carry setting is kept, and no clear is found half done" {
  events = random_events(7, 40) + [Event.clear]
  messages = feed_commands(events)
  with_server(() => {
    _ = replay_part(events, 0, 40)
    expect not reports().contains(`"moves_learned":0`)

    // Each step waits for the one before it to be acknowledged.
    acknowledged = simulate(() => {
      if not ask("carry off").contains(`"carries_weights":false`) { return 0 }
      restart(:sigterm)
      if replay_part(events, 40, 41) != [Ack(:accepted, 41)] { return 1 }
      if ask("carry on").contains(`"carries_weights":true`) { 3 } else { 2 }
    })

    // The step that wasn't acknowledged may have been saved too.
    restart(:power_loss)
    steps: List<Command> = [:carry(false), messages[40], :carry(true)]
    found = reports()
    expect [acknowledged, acknowledged + 1].any(done => {
      found == reports_after(messages[..40] + steps.first_items(done))
    })
  })
}

// This runs many times, with a crash, a power loss, a full disk or a failed sync at each write.
test "whatever fails, acknowledged events are kept, and none is half applied or applied twice" {
  events = random_events(3, 100)
  with_server(() => {
    _ = replay_part(events, 0, 60)
    acks = simulate(() => {
      first = replay_part(events, 60, 75)
      restart(:sigterm)
      first + replay_part(events, 75, 90)
    })

    saved = last_saved()
    expect saved >= 60 and acks.all(ack => ack.last_saved <= saved)
    expect reports() == expected_reports(events[..saved])

    // The feed doesn't know how far it got, so it starts again.
    _ = replay_part(events, 0, 100)
    restart(:power_loss)
    expect reports() == expected_reports(events)
  })
}

test "an event that can't be saved isn't acknowledged, and no later one gets ahead of it" {
  events = random_events(4, 40)
  with_server(() => {
    _ = replay_part(events, 0, 20)
    set_disk_fault(:full)
    expect replay_part(events, 20, 21) == [Ack(:unavailable, 0)]
    expect reports() == expected_reports(events[..20])

    set_disk_fault(:ok)
    wait(5s)
    expect replay_part(events, 21, 22) == [Ack(:gap, 20)]
    _ = replay_part(events, 20, 40)
    expect reports() == expected_reports(events)
  })
}

test "a feed can find out where to resume while the disk is full, since that saves nothing" {
  events = random_events(4, 40)
  with_server(() => {
    _ = replay_part(events, 0, 20)
    set_disk_fault(:full)
    expect replay_part(events, 0, 1) == [Ack(:duplicate, 20)]
    expect replay_part(events, 30, 31) == [Ack(:gap, 20)]
    expect replay_part(events, 20, 21) == [Ack(:unavailable, 0)]
  })
}

test "a pause, a reset, a limit or a carry setting that can't be saved isn't reported as done" {
  events = random_events(4, 100)
  with_server(() => {
    _ = replay_part(events, 0, 100)
    set_disk_fault(:full)
    request = each("pause", "reset", "limit 7", "carry off")
    expect ask(request) == `{"error":"unavailable"}`
    expect reports() == expected_reports(events)
    expect not reports().contains(`"moves_learned":0`)
  })
}

type Step = send(SmallEvent) | clear | pause | resume | reset | limit(u8) | carry(Bool)

test "a shortage of memory refuses only adds and modifies, and the rest work as usual" (
  steps: List<Step>,
) {
  var events = random_events(4, 40), done = feed_commands(events)
  with_server(() => {
    _ = replay_part(events, 0, 40)
    runtime.simulate_memory_shortage(true)
    for step in steps + [Step.send(:add(1, :bid, 1, 1)), Step.clear] {
      (request, command): (Text, Command) = match step {
        :send(small) =>
          ("", :feed(Message { sequence: u64(events.size + 1), event: small.event() }))
        :clear => ("", :feed(Message { sequence: u64(events.size + 1), event: :clear }))
        :pause => ("pause", :pause)
        :resume => ("resume", :resume)
        :reset => ("reset", :reset)
        :limit(ticks) => ("limit {u32(ticks) + 1}", :limit(u32(ticks) + 1))
        :carry(is_on) => (if is_on { "carry on" } else { "carry off" }, :carry(is_on))
      }

      if command is :feed(message) {
        ack = replay(events.size + 1, [message.event])[0]
        expect (ack.status == :unavailable) == (message.event is :add(_, _) | :modify(_, _, _))
        if ack.status == :unavailable { continue }
        events.push(message.event)
      } else {
        expect ask(request).starts_with(`{"type":"model"`)
      }

      done.push(command)
      expect reports() == reports_after(done)
    }

    restart(:kill)
    expect reports() == reports_after(done)
  })
}

test "a stop that can't save exits with 1 and says what to do, and doing that works" {
  with_server(() => {
    _ = replay(1, opening())
    since = checkpoint()
    set_disk_fault(each(:full, :error))
    send_sigterm()
    expect since.exit_codes() == [1]
    expect since.log_lines().count(line => line.contains("start this same build again")) == 1

    set_disk_fault(:ok)
    start([])
    expect last_saved() == 4 and ask("model").contains(`"bias":0.1,`)
    send_sigterm()
    expect since.exit_codes() == [1, 0]

    start_build(1, [])
    expect reports() == expected_reports(opening())
  })
}

test "a stop saves, and exits with 0, as soon as a disk that was failing works again" {
  events = random_events(4, 21)
  with_server(() => {
    _ = replay_part(events, 0, 20)
    set_disk_fault(each(:full, :error))
    expect replay_part(events, 20, 21) == [Ack(:unavailable, 0)]
    set_disk_fault(:ok)
    since = checkpoint()
    send_sigterm()
    expect since.exit_codes() == [0]

    start_build(1, [])
    expect last_saved() >= 20 and reports() == expected_reports(events[..last_saved()])
  })
}

test "a start after a kill answers reads, even on a disk that's full" {
  events = random_events(4, 20)
  with_server(() => {
    _ = replay_part(events, 0, 20)
    kill()
    set_disk_fault(:full)
    start([])
    expect reports() == expected_reports(events)
  })
}

test "whatever fails, a stop exits with 0 only if another build can then open the data" {
  events = random_events(3, 60)
  with_server(() => {
    _ = replay_part(events, 0, 40)
    since = checkpoint()
    acks = simulate(() => {
      heard = replay_part(events, 40, 60)
      send_sigterm()
      heard
    })

    codes = since.exit_codes()
    expect codes.all(code => code is 0 | 1)
    is_ready = codes.last() == 0
    power_loss()
    start_build(if is_ready { 1 } else { 0 }, [])
    saved = last_saved()
    expect saved >= 40 and acks.all(ack => ack.last_saved <= saved)
    expect reports() == expected_reports(events[..saved])
  })
}

test "a shutdown acknowledges the events that it's saving" {
  events = random_events(5, 10)
  with_server(() => {
    set_disk_fault(:slow(1s))
    (acks, _) = tasks.all(
      () => replay_part(events, 0, 10),
      () => {
        wait(100ms)
        send_sigterm()
      },
    )
    expect acks.last()?.last_saved == 10
  })
}

test "when several feeds send the same events while a client reads, each is handled once" {
  var events = random_events(6, 40)
  if each(false, true) { events[20] = :clear }
  with_server(() => {
    (replies, seen) = simulate(only: [], () => {
      tasks.all(() => tasks.map_index(3, i => replay(1, events, "feed {i}")), () => ask("model"))
    })

    acks = replies.join([])
    handled = acks.filter(ack => ack.status != :duplicate).map(ack => ack.last_saved)
    expect acks.size == 120 and handled.sorted() == List.filled_by(40, i => i + 1)
    expect expected_reports(events[..json.parse(seen).at("sequence").int()]).ends_with(seen)
    expect reports() == expected_reports(events)
  })
}

test "a clear that races a change of the carry setting goes by the one that's handled first" {
  events = random_events(7, 40) + [Event.clear]
  with_server(() => {
    _ = replay_part(events, 0, 40)
    (_, reply) = simulate(only: [], () => {
      tasks.all(
        () => tasks.map_index(2, i => replay(41, [:clear], "feed {i}")),
        () => ask("carry off"),
      )
    })

    var commands = feed_commands(events)
    commands.insert(json.parse(reply).at("sequence").int(), :carry(false))
    expect reports() == reports_after(commands)

    restart(:kill)
    expect reports() == reports_after(commands)
  })
}
