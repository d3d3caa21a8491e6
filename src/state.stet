// Everything that's saved, and the commands and queries that the engine runs on it. A restart runs
// the logged commands again, so they must depend only on the State.
part rules

import bytes { Bytes }
import sorted
import ./book { Book, Top }
import ./event { Message, Order, OrderId, Rejection }
import ./flow { Window }
import ./model { Model, MoveLimit, Settings, Vector }
import ./reports { BoxedReport, Query, Report }
import ./score { Days, Scoreboard }

pub type State {
  sequence: u64 = 0,  // The number of the last message that was accepted or rejected.
  pub readonly book: Book,
  windows: [Window; 3],
  model: Model,
  scoreboard: Scoreboard = Scoreboard.new(),  // Data from before the scores has none.
}
  // Each prediction and each ended day took a message of its own, so no score can overflow.
  claim @scoreboard.counted() + (@scoreboard.today - 1) <= @sequence

pub State is Bytes

// **Saving and loading** gives back the same windows, and every bit of the model. The book's orders
// and the scores have proofs of their own, and putting the parts together is only tested.
pub proof fn parts_read_back(state: State) {
  claim bytes.try_decode<[Window; 3]>(bytes.encode(state.windows)) == state.windows
  claim bytes.try_decode<Model>(bytes.encode(state.model)) is some(loaded)
    and identical(loaded, state.model)
}

pub fn State.new() -> State {
  State {
    book: Book.new(),
    windows: [Window.new(10), Window.new(100), Window.new(1000)],
    model: Model.new(),
  }
}

pub fn State.without_orders(self) -> State {
  claim result.book.orders.is_empty() and identical(self, State { ..result, book: @book })

  State {
    sequence: @sequence,
    book: Book.new(),
    windows: @windows,
    model: @model,
    scoreboard: @scoreboard,
  }
}

pub fn State.restore_orders(edit self, orders: [(OrderId, Order)]) -> Bool { @book.restore(orders) }

// ## Commands

pub type Command = feed(Message) | pause | resume | reset | limit(MoveLimit) | carry(Bool)
pub Command is Bytes

// A restart replays the very commands that were logged.
pub proof fn commands_read_back(command: Command) {
  claim bytes.try_decode<Command>(bytes.encode(command)) == command
}

pub type Answer = handled(sequence: u64, rejection: Rejection?) | report(BoxedReport)

// A message that isn't the next one. Each case has the number of the last one that was handled.
pub type OutOfSequence = duplicate(last: u64) | gap(last: u64)

// Every change goes through here, whether it's new or is being replayed from the log. The rules
// that it claims are spelled out in rules.stet, in the same order.
pub fn State.execute(edit self, command: Command) -> Answer fails OutOfSequence {
  // A panic would end the server, and end it again at each replay. The exceptions are a window's
  // sum, which is tested at its largest, and counts that go up by one.
  claim never panics except [Window.push, Model.observe, sorted.SortedMap.count_one_more]

  // Only the next message is handled, and any other changes nothing.
  claim succeeds == is_due(command, old @sequence)
  claim if fails why {
    is_true_refusal(why, command, @sequence) and identical(self, old self)
  }

  claim if succeeds { gives_the_books_verdict(command, result, old self, self) }
  claim if succeeds { rejection_changes_nothing(command, result, old self, self) }
  claim if succeeds { accepted_event_is_applied(command, result, old self, self) }
  claim if succeeds { clear_empties_the_market(command, result, old self, self) }

  claim clear_keeps_or_zeroes_weights(command, old self, self)
  claim pause_holds_the_weights(command, old self, self)
  claim each_move_is_learned_or_skipped(command, old self, self)
  claim freak_move_teaches_nothing(old self, self)

  claim each_prediction_is_counted_once(command, old self, self)
  claim scores_follow_the_moves(command, old self, self)
  claim score.keeps_ended_days(old @scoreboard, @scoreboard)

  // **No hindsight.** What's scored is the `next_change` that a client would have been given.
  spec prediction = prediction_made_by(command, old self)
  claim before Scoreboard.add_prediction(_, value) { identical(prediction, some(value)) }

  claim if succeeds {
    client_leaves_the_market_alone(command, result, old self, self)
  }

  claim client_forgets_only_by_reset(command, old self, self)
  claim @model.settings() == settings_after(command, old @model.settings())

  match command {
    :feed(message) => return :handled(message.sequence, @handle(message))
    :pause => @model.set_training(false)
    :resume => @model.set_training(true)
    :reset => {
      @model.reset()
      @scoreboard.drop_waiting()
    }
    :limit(ticks) => @model.set_move_limit(ticks)
    :carry(is_on) => @model.set_carrying(is_on)
  }

  :report(Box.of(@look_up(:model)))
}

// The engine calls this first, so that a message that's out of sequence isn't logged.
pub fn State.precheck(self, command: Command) fails OutOfSequence {
  claim never panics

  // It refuses just what `execute` would, and for the same reason.
  claim succeeds == is_due(command, @sequence)
  claim if fails why { is_true_refusal(why, command, @sequence) }

  if command is :feed(message) { @check_sequence(message) }
}

fn State.check_sequence(self, message: Message) fails OutOfSequence {
  if message.sequence <= @sequence { fail :duplicate(@sequence) }
  if message.sequence - 1 > @sequence { fail :gap(@sequence) }
}

// A rejected event uses up its number, so the messages that were sent after it can still be
// handled.
fn State.handle(edit self, message: Message) -> Rejection? fails OutOfSequence {
  @check_sequence(message)
  @sequence = message.sequence
  before = @book.top()
  @book.apply(message.event) catch rejection { return rejection }
  if message.event is :clear {
    for edit window in @windows { window.clear() }
    @model.end_day()
    @scoreboard.end_day(@sequence)
    return none
  }

  after = @book.top()

  // The model goes first, since it mustn't see the event that it's meant to predict.
  if features(@windows, before) is some(known) {
    score_and_train(edit @scoreboard, edit @model, known, mid_change(before, after))
  }

  contribution = flow.contribution(before, after)
  for edit window in @windows { window.push(contribution) }
  none
}

// Takes the features from just before an event, and how many half ticks it moved the mid price.
fn score_and_train(
  edit scoreboard: Scoreboard,
  edit predictor: Model,
  known: Vector,
  half_ticks: Int?,
) {
  proved require scoreboard.counted() < u64.max_value()

  scoreboard.add_prediction(predictor.predict(known))
  match half_ticks {
    some(0) => {}
    some(moved) if predictor.is_within_limit(moved) =>
      scoreboard.score_waiting(moved, predictor.is_training)
    else => scoreboard.drop_waiting()
  }

  // This comes last, so that no prediction is made with weights that have seen its answer.
  predictor.observe(known, half_ticks)
}

// There's nothing to predict unless the book has both sides.
fn features(windows: [Window; 3], top: Top) -> Vector? {
  proved require top.fits()

  model.features(
    [windows[0].imbalance, windows[1].imbalance, windows[2].imbalance],
    try top.depth(),
  )
}

// This is in half ticks, so that rounding can't hide a move, invent one or put it over the limit.
fn mid_change(before: Top, after: Top) -> Int? {
  claim result == mid_move(before, after)

  (try after.mid_in_half_ticks()) - (try before.mid_in_half_ticks())
}

// ## Queries

pub fn State.look_up(self, query: Query) -> Report {
  claim never panics

  claim match query {
    :book(depth) => shows_the_book(result, self, depth)
    :imbalances => shows_the_imbalances(result, self)
    :prediction => shows_the_prediction(result, self)
    :model => shows_the_model(result, self)
    :score(days) => shows_the_score(result, self, days)
  }

  claim shows_no_crossed_book(result)

  match query {
    :book(depth) => reports.of_book(@book, depth, @sequence)
    :imbalances => reports.of_windows(@windows, @sequence)
    :prediction => {
      top = @book.top()
      reports.of_prediction(@model, top, features(@windows, top), @sequence)
    }
    :model => reports.of_model(@model, @sequence)
    :score(days) => reports.of_score(@scoreboard, days, @sequence)
  }
}
