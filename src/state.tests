import random
import ./event { Event, Price, Side }
import ./reports { WindowReport }
import ./score { Days, ScoreReport }
import ./snapshot { saved_and_loaded }
import ./support/plain_market { PlainBook, add, plain_contribution, random_events }
import ./support/plain_scores { expect_same_score }
import ./support/plain_server { PlainServer }

// Gives the state an event as its next message, and returns true if it was accepted.
fn State.accepts(edit self, event: Event) -> Bool {
  @handle(Message { sequence: @sequence + 1, event }) is none
}

test "each window has the sum of its last accepted events, long after it has filled" {
  var state = State.new(), plain = PlainBook {}, history = List<Int>()
  for event in random_events(each(1, 2, 3), 3000) {
    before = copy plain
    is_accepted = plain.apply(event) is none
    expect state.accepts(event) == is_accepted
    if is_accepted { history.push(plain_contribution(before, plain)) }

    :imbalances(report) = state.look_up(:imbalances) else panic("wrong report")
    expect report.windows.map(window => window.imbalance)
      == [10, 100, 1000].map(length => history.last_items(length).sum())
  }

  expect history.size > 1200
}

fn Vector.is_near(self, plain: [F64; 4]) -> Bool {
  (@bias - plain[0]).abs() < 1e-12 and every i, x in @windows { (x - plain[i + 1]).abs() < 1e-12 }
}

fn State.score(self, days: Days?) -> ScoreReport? {
  match @look_up(:score(days)) {
    :score(report) => report
    :no_such_day => none
    else => panic("wrong report")
  }
}

fn expect_same_reports(state: State, plain: PlainServer) {
  :book(levels) = state.look_up(:book(3)) else panic("wrong report")
  for side in Side.all {
    shown = if side is :bid { levels.bids } else { levels.asks }
    expect shown.map(level => (Int(level.price), level.quantity))
      == plain.book.levels(side).first_items(3)
  }

  :imbalances(imbalances) = state.look_up(:imbalances) else panic("wrong report")
  expect imbalances.windows == [10, 100, 1000].map(length => {
    inside = plain.history.last_items(length)
    WindowReport { length, events: inside.size, imbalance: inside.sum() }
  })

  :model(learned) = state.look_up(:model) else panic("wrong report")
  expect learned.is_training == not plain.is_paused
  expect learned.carries_weights == plain.carries
  expect learned.move_limit == plain.limit
  expect learned.moves_learned == plain.trainer.moves
  expect learned.moves_skipped == plain.trainer.skips
  expect learned.weights.is_near(plain.trainer.weights)

  :prediction(prediction) = state.look_up(:prediction) else panic("wrong report")
  expect prediction.mid == plain.book.mid()
  if plain.sample() is some(sample) {
    next_change = plain.trainer.predict(sample)
    expect prediction.features is some(known) and known.is_near(sample)
    expect prediction.next_change is some(shown) and (shown - next_change).abs() < 1e-12
  } else {
    expect prediction.features is none and prediction.next_change is none
  }

  today = plain.scores.days.size
  expect_same_score(state.score(none), plain.scores.report(today, today, plain.sequence))

  sequences = [levels.sequence, imbalances.sequence, learned.sequence, prediction.sequence]
  expect sequences.all(sequence => sequence == plain.sequence)
}

fn execute_in_both(edit state: State, edit plain: PlainServer, command: Command) {
  answer = state.execute(command)
  rejection = plain.execute(command)
  if command is :feed(_) { expect answer == :handled(plain.sequence, rejection) }
  expect_same_reports(state, plain)
}

test "the weights agree with a plain trainer, through a pause and a reset" {
  var state = State.new(), plain = PlainServer {}
  for at, event in random_events(each(4, 5, 6), 3000) {
    if at == 500 { execute_in_both(edit state, edit plain, :reset) }
    if at == 1000 { execute_in_both(edit state, edit plain, :pause) }
    if at == 1500 { execute_in_both(edit state, edit plain, :resume) }
    execute_in_both(edit state, edit plain, :feed(Message { sequence: u64(at + 1), event }))
  }

  expect plain.trainer.moves > 100
}

type AskPrice = Price where it > 0  // It's above a bid at 0.

test "a move is learned in full if it's within the limit, and is otherwise skipped" (
  from: AskPrice,
  to: AskPrice,
  limit: MoveLimit,
) {
  change = F64(Int(to) - from) / 2.0
  ticks = each(limit, u32.max_value())  // Every move is within the largest limit.
  var state = State.new()
  _ = state.execute(:limit(ticks))
  for event in [add(1, :bid, 0, 1), add(2, :ask, from, 1), :modify(2, to, 1)] {
    expect state.accepts(event)
  }

  is_freak = change.abs() > F64(ticks)
  expect state.model.weights.bias == if is_freak { 0.0 } else { 0.01 * change }
  expect state.model.moves_skipped == if is_freak { 1 } else { 0 }
}

// Sends some of the orders to a stub quote, at any distance from the market.
fn with_stubs(events: [Event], edit rng: random.Rng) -> List<Event> {
  events.map(event => {
    :add(id, order) = event else return event
    if rng.below(3) > 0 { return event }
    price = if order.side is :bid { rng.below(96) } else { 106 + rng.below(1 << rng.below(32)) }
    add(id, order.side, u32(price), order.quantity)
  })
}

fn Vector.sizes(self) -> List<F64> { [@bias.abs()] + @windows.map(x => x.abs()) }

// No feature is over 1, so a prediction is at most the sum of the weights' sizes.
test "however wild the prices, no event shifts a weight further than a move of 50 ticks could" (
  seed: u64,
) {
  var state = State.new(), rng = random.new(seed)
  for event in with_stubs(random_events(rng.next(), 400), edit rng) {
    before = state.model.weights
    _ = state.accepts(event)
    worst_miss = 50.0 + before.sizes().sum()
    expect (state.model.weights - before).sizes().all(shift => shift <= 0.01 * worst_miss + 1e-12)
  }
}

// Ends a day now and then, sometimes twice in a row.
fn with_clears(events: [Event], edit rng: random.Rng) -> List<Event> {
  events.flat_map(event => match rng.below(120) {
    0 => [Event.clear, event]
    1 => [Event.clear, Event.clear, event]
    else => List.filled(1, event)
  })
}

// Returns an ordinary market, and the same one with stub quotes and the ends of days.
fn each_market(size: Size, edit rng: random.Rng) -> List<Event> {
  events = random_events(rng.next(), size)
  each(events, with_clears(with_stubs(events, edit rng), edit rng))
}

// Often there's none. The rest include repeats, and a pause and a resume with no event between.
fn random_controls(edit rng: random.Rng) -> List<Command> {
  match rng.below(100) {
    0 | 1 => [:pause]
    2 | 3 => [:pause, :pause]
    4..=9 => [:resume]
    10..=15 => [:pause, :resume]
    16 => [:reset]
    17 => [:limit(u32(1 + rng.below(2)))]  // Ordinary moves are on both sides of these.
    18 | 19 => [:limit(u32(1 + rng.below(100)))]
    20 | 21 => [:carry(false)]
    22 => [:carry(true)]
    else => []
  }
}

test "every report agrees with a plain server, whenever clients pause, reset or change settings" (
  seed: u64,
) {
  var state = State.new(), plain = PlainServer {}, rng = random.new(seed)
  for i, event in each_market(400, edit rng) {
    for command in random_controls(edit rng) + [:feed(Message { sequence: u64(i + 1), event })] {
      execute_in_both(edit state, edit plain, command)
    }
  }

  for last in 1..=plain.scores.days.size + 1 {
    for first in 1..=last {
      shown = state.score(Days { first: u64(first), last: u64(last) })
      expect_same_score(shown, plain.scores.report(first, last, plain.sequence))
    }
  }
}

fn State.reports(self) -> List<Report> {
  [@look_up(:book(100)), @look_up(:imbalances), @look_up(:prediction), @look_up(:model)]
}

test "after a clear, the next day goes as on a new server with the same weights" (seed: u64) {
  var used = State.new(), rng = random.new(seed)

  // This day is paused, so it leaves the weights at 0. It still leaves predictions waiting.
  _ = used.execute(:pause)
  for event in with_stubs(random_events(rng.next(), 200), edit rng) { _ = used.accepts(event) }
  expect used.accepts(:clear)
  _ = used.execute(:resume)

  var fresh = State { ..State.new(), sequence: used.sequence }
  for event in random_events(rng.next(), 200) {
    expect used.reports() == fresh.reports()
    expect used.accepts(event) == fresh.accepts(event)
  }
}

test "with carrying off, each day is learned and scored as on a new server" (seed: u64) {
  var used = State.new(), rng = random.new(seed)
  _ = used.execute(:carry(false))
  for _ in 0..3 {
    var fresh = State { ..State.new(), sequence: used.sequence }
    _ = fresh.execute(:carry(false))
    for event in with_stubs(random_events(rng.next(), 100), edit rng) {
      expect used.accepts(event) == fresh.accepts(event)
      expect used.reports() == fresh.reports()
    }

    first_day = fresh.score(none) else panic("there's no score for today")
    today = used.scoreboard.today
    expect used.score(none) == ScoreReport { ..first_day, first_day: today, last_day: today }
    expect used.accepts(:clear)
  }
}

test "a state that's saved and loaded after each command goes on just as the original does" (
  seed: u64,
) {
  var original = State.new(), loaded = State.new(), rng = random.new(seed)
  for i, event in each_market(200, edit rng) {
    for command in random_controls(edit rng) + [:feed(Message { sequence: u64(i + 1), event })] {
      expect loaded.execute(command) == original.execute(command)
      loaded = saved_and_loaded(loaded)
      expect loaded.reports() == original.reports()
    }
  }

  expect loaded.book.orders == original.book.orders
  expect loaded.windows == original.windows and loaded.model == original.model
  expect loaded.scoreboard == original.scoreboard
}

test "an ended day's score keeps every bit, whatever follows it, and through saving and loading" (
  seed: u64,
) {
  var state = State.new(), rng = random.new(seed), ended = List<ScoreReport>()
  for i, event in with_clears(with_stubs(random_events(rng.next(), 400), edit rng), edit rng) {
    for command in random_controls(edit rng) + [:feed(Message { sequence: u64(i + 1), event })] {
      _ = state.execute(command)
    }

    if rng.below(20) == 0 { state = saved_and_loaded(state) }

    for day in ended {
      expect state.score(Days { first: day.first_day, last: day.last_day })
        == ScoreReport { ..day, sequence: state.sequence }
    }

    next = u64(ended.size + 1)
    if state.score(Days { first: next, last: next }) is some(day) and day.ended_at is not none {
      ended.push(day)
    }
  }
}
