// Everything that's saved, and the commands and queries that the engine runs on it. A restart runs
// the logged commands again, so they must depend only on the State.
import bytes { Bytes }
import sorted
import ./book { Book, Top }
import ./event { Message, Order, OrderId, Rejection }
import ./flow { Window }
import ./model { Model, MoveLimit, Settings, Vector }
import ./reports { BoxedReport, Query, Report }
import ./score { Scoreboard }

pub type State {
  sequence: u64 = 0,  // The number of the last message that was accepted or rejected.
  pub readonly book: Book,
  windows: [Window; 3],
  model: Model,
  scoreboard: Scoreboard = Scoreboard.new(),  // Data from before the scores has none.
}
  // Each prediction and each ended day took a message of its own, so no score can overflow.
  claim @scoreboard.counted() + (@scoreboard.today - 1) <= @sequence

pub State is Bytes

// **Saving and loading** gives back the same windows, and every bit of the model. The book's orders
// and the scores have proofs of their own, and putting the parts together is only tested.
pub proof fn parts_read_back(state: State) {
  claim bytes.try_decode<[Window; 3]>(bytes.encode(state.windows)) == state.windows
  claim bytes.try_decode<Model>(bytes.encode(state.model)) is some(loaded)
    and identical(loaded, state.model)
}

pub fn State.new() -> State {
  State {
    book: Book.new(),
    windows: [Window.new(10), Window.new(100), Window.new(1000)],
    model: Model.new(),
  }
}

pub fn State.without_orders(self) -> State {
  claim result.book.orders.is_empty() and identical(self, State { ..result, book: @book })

  State {
    sequence: @sequence,
    book: Book.new(),
    windows: @windows,
    model: @model,
    scoreboard: @scoreboard,
  }
}

pub fn State.restore_orders(edit self, orders: [(OrderId, Order)]) -> Bool { @book.restore(orders) }

// ## Commands

pub type Command = feed(Message) | pause | resume | reset | limit(MoveLimit) | carry(Bool)
pub Command is Bytes

// A restart replays the very commands that were logged.
pub proof fn commands_read_back(command: Command) {
  claim bytes.try_decode<Command>(bytes.encode(command)) == command
}

pub type Answer = handled(sequence: u64, rejection: Rejection?) | report(BoxedReport)

// A message that isn't the next one. Each case has the number of the last one that was handled.
pub type OutOfSequence = duplicate(last: u64) | gap(last: u64)

// Every change goes through here, whether it's new or is being replayed from the log.
pub fn State.execute(edit self, command: Command) -> Answer fails OutOfSequence {
  // A panic would end the server, and end it again at each replay. The exceptions are a window's
  // sum, which is tested at its largest, and counts that go up by one.
  claim never panics except [Window.push, Model.observe, sorted.SortedMap.count_one_more]

  // **Once, in order.** Only the next message is handled, and any other changes nothing.
  claim succeeds == is_due(command, old @sequence)
  claim if fails { identical(self, old self) }
  claim if fails :duplicate(last) { last == @sequence and has_been_handled(command, last) }
  claim if fails :gap(last) { last == @sequence and not has_been_handled(command, last) }

  // The message gets the book's verdict, under its own number.
  claim if succeeds and command is :feed(message) {
    @sequence == message.sequence
      and result is :handled(sequence, rejection)
      and sequence == message.sequence
      and (rejection is none) == book.is_acceptable(old @book.orders, message.event)
  }

  // A rejected event is given a true reason, and changes nothing but the sequence number.
  claim if succeeds and command is :feed(message) and result is :handled(_, some(reason)) {
    book.has_fault(old @book.orders, message.event, reason)
      and identical(self, State { ..old self, sequence: @sequence })
  }

  // An accepted event is applied to the book. Unless it's a clear, it enters every window with what
  // it did to the best levels.
  claim if succeeds and command is :feed(message) and result is :handled(_, none) {
    book.has_applied(old @book.orders, @book.orders, message.event)
      and if message.event is not :clear {
        every i in 0..@windows.size {
          flow.has_rolled(
            old @windows[i],
            @windows[i],
            flow.contribution(old @book.top(), @book.top()),
          )
        }
      }
  }

  // **A clear** is always accepted. It leaves no order, no flow and no waiting prediction.
  claim if succeeds and command is :feed(Message { event: :clear, .. }) {
    result is :handled(_, none)
      and @book.orders.is_empty()
      and (every i in 0..@windows.size { flow.is_emptied(old @windows[i], @windows[i]) })
      and @model.awaits_nothing()
  }

  // **From zero.** With carrying off, a clear during training leaves what a new model knows. Any
  // other clear keeps the weights and both counts.
  spec is_clear = command is :feed(Message { event: :clear, .. }) and is_due(command, old @sequence)
  spec starts_from_zero = is_clear and old @model.is_training and not old @model.carries_weights
  claim if starts_from_zero {
    @model.knows_same_as(Model.new())
  } else if is_clear {
    model.has_learned_just_if(false, old @model, @model)
      and model.has_skipped_just_if(false, old @model, @model)
  }

  // **Paused.** The feed can't end a pause, or change the weights during one.
  claim if command is :feed(_) {
    @model.is_training == old @model.is_training
      and (@model.is_training or identical(@model.weights, old @model.weights))
  }

  // **Training.** Each move of the mid price is learned once if it's within the limit, and is
  // otherwise counted as skipped. No other event is either.
  claim if command is :feed(_) and not starts_from_zero {
    moved = half_ticks_moved(old @book.top(), @book.top())
    limit = 2 * Int(old @model.move_limit)
    model.has_learned_just_if(@model.is_training and 0 < moved <= limit, old @model, @model)
      and model.has_skipped_just_if(@model.is_training and moved > limit, old @model, @model)
  }

  // **Freak moves.** Whatever makes the mid price jump by more than the limit, the weights stay,
  // and the predictions that led up to it are dropped.
  claim if half_ticks_moved(old @book.top(), @book.top()) > 2 * Int(old @model.move_limit) {
    identical(@model.weights, old @model.weights) and @model.awaits_nothing()
  }

  // **Counted once.** Each prediction adds one to its day's count, and nothing else changes that.
  spec prediction = prediction_made_by(command, old self)
  claim @scoreboard.counted_on(old @scoreboard.today)
    == (old @scoreboard).counted_on(old @scoreboard.today) + if prediction is none { 0 } else { 1 }

  // **No hindsight.** What's scored is the `next_change` that a client would have been given.
  claim before Scoreboard.add_prediction(_, value) { identical(prediction, some(value)) }

  // **An ended day** never changes while it's kept.
  claim score.keeps_ended_days(old @scoreboard, @scoreboard)

  // A prediction waits, or is scored or dropped with the others. Otherwise only a reset or a clear
  // changes a score, and only a clear ends a day.
  claim if prediction is some(value) {
    @scoreboard.today == old @scoreboard.today
      and score.has_recorded(
        old @scoreboard,
        @scoreboard,
        value,
        fate(old @book.top(), @book.top(), old @model),
      )
  } else if is_clear and (old @scoreboard).counted_on(old @scoreboard.today) > 0 {
    score.has_ended_day(old @scoreboard, @scoreboard, @sequence)
  } else if is_clear or command is :reset {
    score.has_dropped_waiting(old @scoreboard, @scoreboard)
  } else {
    identical(@scoreboard, old @scoreboard)
  }

  // **Clients** can't change the book, the windows or the sequence number, and are told what the
  // model is now.
  claim if command is not :feed(_) {
    identical(self, State { ..old self, model: @model, scoreboard: @scoreboard })
      and succeeds
      and result is :report(report)
      and identical(report.value, @look_up(:model))
  }

  // **Settings.** Each is changed only by its own command.
  claim @model.settings() == settings_after(command, old @model.settings())

  // A reset forgets all that the model knows, and a client's other commands forget nothing.
  claim if command is not :feed(_) {
    @model.knows_same_as(if command is :reset { Model.new() } else { old @model })
  }

  match command {
    :feed(message) => return :handled(message.sequence, @handle(message))
    :pause => @model.set_training(false)
    :resume => @model.set_training(true)
    :reset => {
      @model.reset()
      @scoreboard.drop_waiting()
    }
    :limit(ticks) => @model.set_move_limit(ticks)
    :carry(is_on) => @model.set_carrying(is_on)
  }

  :report(Box.of(@look_up(:model)))
}

// The engine calls this first, so that a message that's out of sequence isn't logged.
pub fn State.precheck(self, command: Command) fails OutOfSequence {
  claim never panics

  // It refuses just what `execute` would, and for the same reason.
  claim succeeds == is_due(command, @sequence)
  claim if fails :duplicate(last) { last == @sequence and has_been_handled(command, last) }
  claim if fails :gap(last) { last == @sequence and not has_been_handled(command, last) }

  if command is :feed(message) { @check_sequence(message) }
}

spec fn settings_after(command: Command, settings: Settings) -> Settings {
  match command {
    :pause => Settings { ..settings, is_training: false }
    :resume => Settings { ..settings, is_training: true }
    :limit(ticks) => Settings { ..settings, move_limit: ticks }
    :carry(is_on) => Settings { ..settings, carries_weights: is_on }
    :feed(_) | :reset => settings
  }
}

spec fn is_due(command: Command, last: u64) -> Bool {
  if command is :feed(message) { message.sequence == last + 1 } else { true }
}

spec fn has_been_handled(command: Command, last: u64) -> Bool {
  command is :feed(message) and message.sequence <= last
}

// An accepted event other than a clear makes the prediction that a client would be given, if any.
spec fn prediction_made_by(command: Command, state: State) -> F64? {
  :feed(message) = command else return none
  is_accepted =
    is_due(command, state.sequence) and book.is_acceptable(state.book.orders, message.event)
  if not is_accepted or message.event is :clear { return none }
  :prediction(report) = state.look_up(:prediction) else return none
  report.next_change
}

spec fn fate(before: Top, after: Top, predictor: Model) -> score.Fate {
  (some(old_bid), some(old_ask), some(bid), some(ask)) =
    (before.bid, before.ask, after.bid, after.ask) else return :drop
  half_ticks = Int(bid.price) + ask.price - old_bid.price - old_ask.price
  if half_ticks == 0 { return :wait }
  if half_ticks.abs() > 2 * predictor.move_limit {
    :drop
  } else {
    :score(half_ticks, predictor.is_training)
  }
}

fn State.check_sequence(self, message: Message) fails OutOfSequence {
  if message.sequence <= @sequence { fail :duplicate(@sequence) }
  if message.sequence - 1 > @sequence { fail :gap(@sequence) }
}

// A rejected event uses up its number, so the messages that were sent after it can still be
// handled.
fn State.handle(edit self, message: Message) -> Rejection? fails OutOfSequence {
  @check_sequence(message)
  @sequence = message.sequence
  before = @book.top()
  @book.apply(message.event) catch rejection { return rejection }
  if message.event is :clear {
    for edit window in @windows { window.clear() }
    @model.end_day()
    @scoreboard.end_day(@sequence)
    return none
  }

  after = @book.top()

  // The model goes first, since it mustn't see the event that it's meant to predict.
  if features(@windows, before) is some(known) {
    score_and_train(edit @scoreboard, edit @model, known, mid_change(before, after))
  }

  contribution = flow.contribution(before, after)
  for edit window in @windows { window.push(contribution) }
  none
}

// Takes the features from just before an event, and how many half ticks it moved the mid price.
fn score_and_train(
  edit scoreboard: Scoreboard,
  edit predictor: Model,
  known: Vector,
  half_ticks: Int?,
) {
  proved require scoreboard.counted() < u64.max_value()

  scoreboard.add_prediction(predictor.predict(known))
  match half_ticks {
    some(0) => {}
    some(moved) if predictor.is_within_limit(moved) =>
      scoreboard.score_waiting(moved, predictor.is_training)
    else => scoreboard.drop_waiting()
  }

  // This comes last, so that no prediction is made with weights that have seen its answer.
  predictor.observe(known, half_ticks)
}

// There's nothing to predict unless the book has both sides.
fn features(windows: [Window; 3], top: Top) -> Vector? {
  proved require top.fits()

  model.features(
    [windows[0].imbalance, windows[1].imbalance, windows[2].imbalance],
    try top.depth(),
  )
}

// This is in half ticks, so that rounding can't hide a move, invent one or put it over the limit.
fn mid_change(before: Top, after: Top) -> Int? {
  claim (result else 0).abs() == half_ticks_moved(before, after)

  (try after.mid_in_half_ticks()) - (try before.mid_in_half_ticks())
}

// How far the mid price moved, up or down, or 0 unless there was one both before and after.
spec fn half_ticks_moved(before: Top, after: Top) -> Int {
  (some(old_bid), some(old_ask), some(bid), some(ask)) =
    (before.bid, before.ask, after.bid, after.ask) else return 0
  (Int(bid.price) + ask.price - old_bid.price - old_ask.price).abs()
}

// ## Queries

pub fn State.look_up(self, query: Query) -> Report {
  claim never panics

  // A client reads the book's own levels, the best first.
  claim if query is :book(depth) {
    result is :book(report)
      and report.sequence == @sequence
      and book.are_best_levels(report.bids, @book.orders, :bid, depth)
      and book.are_best_levels(report.asks, @book.orders, :ask, depth)
  }

  // No client is ever shown a crossed book.
  claim if result is :book(report) {
    every bid in report.bids {
      every ask in report.asks { bid.price < ask.price }
    }
  }

  // The imbalance that a client reads is the sum of the contributions inside that window.
  claim if query is :imbalances {
    result is :imbalances(report)
      and report.sequence == @sequence
      and report.windows.size == @windows.size
      and every i, shown in report.windows {
        inside = @windows[i].contributions.into_list()
        shown.length == @windows[i].length
          and shown.events == inside.size
          and shown.imbalance == inside.sum()
      }
  }

  // There's a prediction whenever the book has both sides. Paused or not, it uses the latest
  // weights.
  claim if query is :prediction {
    result is :prediction(report)
      and report.sequence == @sequence
      and if @book.top() is Top { bid: some(bid), ask: some(ask) } {
        report.mid == F64(Int(bid.price) + ask.price) / 2.0
          and report.features is some(known)
          and report.next_change is some(change)
          and identical(change, weighted_sum(@model.weights, known))
      } else {
        report.mid is none and report.features is none and report.next_change is none
      }
  }

  claim if query is :model {
    result is :model(report)
      and report.sequence == @sequence
      and report.is_training == @model.is_training
      and report.carries_weights == @model.carries_weights
      and report.move_limit == @model.move_limit
      and report.moves_learned == @model.moves_learned
      and report.moves_skipped == @model.moves_skipped
      and identical(report.weights, @model.weights)
  }

  claim if query is :score(days) {
    match result {
      :score(report) => @scoreboard.is_reported(days, @sequence, report)
      :no_such_day => @scoreboard.is_reported(days, @sequence, none)
      else => false
    }
  }

  match query {
    :book(depth) => reports.of_book(@book, depth, @sequence)
    :imbalances => reports.of_windows(@windows, @sequence)
    :prediction => {
      top = @book.top()
      reports.of_prediction(@model, top, features(@windows, top), @sequence)
    }
    :model => reports.of_model(@model, @sequence)
    :score(days) => reports.of_score(@scoreboard, days, @sequence)
  }
}

spec fn weighted_sum(weights: Vector, features: Vector) -> F64 {
  weights.bias * features.bias
    + weights.windows[0] * features.windows[0]
    + weights.windows[1] * features.windows[1]
    + weights.windows[2] * features.windows[2]
}
