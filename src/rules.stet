// The rules that `State.execute` and `State.look_up` are proved to keep. Where one works out what
// the code does too, as `mid_move` does, keep the two apart, or one slip would change both.
part of state

// ## Sequence numbers

spec fn is_due(command: Command, last: u64) -> Bool {
  if command is :feed(message) { message.sequence == last + 1 } else { true }
}

// A message is rightly called a duplicate or a gap, with the last number that was handled.
spec fn is_true_refusal(why: OutOfSequence, command: Command, last: u64) -> Bool {
  has_been_handled = command is :feed(message) and message.sequence <= last
  why == if has_been_handled { :duplicate(last) } else { :gap(last) }
}

// ## The book and the windows

// A message gets the book's verdict, under its own number.
spec fn gives_the_books_verdict(command: Command, answer: Answer, was: State, now: State) -> Bool {
  :feed(message) = command else return true
  now.sequence == message.sequence
    and answer is :handled(sequence, rejection)
    and sequence == message.sequence
    and (rejection is none) == book.is_acceptable(was.book.orders, message.event)
}

// A rejected event is given a true reason, and changes nothing but the sequence number.
spec fn rejection_changes_nothing(
  command: Command,
  answer: Answer,
  was: State,
  now: State,
) -> Bool {
  (:feed(message), :handled(_, some(reason))) = (command, answer) else return true
  book.has_fault(was.book.orders, message.event, reason)
    and identical(now, State { ..was, sequence: now.sequence })
}

// An accepted event is applied to the book. Unless it's a clear, it enters every window with what
// it did to the best levels.
spec fn accepted_event_is_applied(
  command: Command,
  answer: Answer,
  was: State,
  now: State,
) -> Bool {
  (:feed(message), :handled(_, none)) = (command, answer) else return true
  book.has_applied(was.book.orders, now.book.orders, message.event)
    and if message.event is not :clear {
      contribution = flow.contribution(was.book.top(), now.book.top())
      every i in 0..now.windows.size {
        flow.has_rolled(was.windows[i], now.windows[i], contribution)
      }
    }
}

// A clear is always accepted. It leaves no order, no flow and no waiting prediction.
spec fn clear_empties_the_market(command: Command, answer: Answer, was: State, now: State) -> Bool {
  if not is_due_clear(command, was) { return true }
  answer is :handled(_, none)
    and now.book.orders.is_empty()
    and (every i in 0..now.windows.size { flow.is_emptied(was.windows[i], now.windows[i]) })
    and now.model.awaits_nothing()
}

spec fn is_due_clear(command: Command, state: State) -> Bool {
  command is :feed(Message { event: :clear, .. }) and is_due(command, state.sequence)
}

// ## Training

// With carrying off, a clear during training leaves what a new model knows. Any other clear keeps
// the weights and both counts.
spec fn clear_keeps_or_zeroes_weights(command: Command, was: State, now: State) -> Bool {
  if not is_due_clear(command, was) { return true }
  if starts_from_zero(command, was) { return now.model.knows_same_as(Model.new()) }
  model.has_learned_just_if(false, was.model, now.model)
    and model.has_skipped_just_if(false, was.model, now.model)
}

spec fn starts_from_zero(command: Command, state: State) -> Bool {
  is_due_clear(command, state) and state.model.is_training and not state.model.carries_weights
}

// The feed can't end a pause, or change the weights during one.
spec fn pause_holds_the_weights(command: Command, was: State, now: State) -> Bool {
  if command is not :feed(_) or was.model.is_training { return true }
  not now.model.is_training and identical(now.model.weights, was.model.weights)
}

// During training, each move of the mid price is learned once if it's within the limit, and is
// otherwise counted as skipped. No other event is either.
spec fn each_move_is_learned_or_skipped(command: Command, was: State, now: State) -> Bool {
  if command is not :feed(_) or starts_from_zero(command, was) { return true }
  size = (mid_move(was.book.top(), now.book.top()) else 0).abs()
  limit = 2 * Int(was.model.move_limit)
  model.has_learned_just_if(now.model.is_training and 0 < size <= limit, was.model, now.model)
    and model.has_skipped_just_if(now.model.is_training and size > limit, was.model, now.model)
}

// Whatever makes the mid price jump by more than the limit, the weights stay, and the predictions
// that led up to it are dropped.
spec fn freak_move_teaches_nothing(was: State, now: State) -> Bool {
  half_ticks = mid_move(was.book.top(), now.book.top()) else return true
  if half_ticks.abs() <= 2 * Int(was.model.move_limit) { return true }
  identical(now.model.weights, was.model.weights) and now.model.awaits_nothing()
}

// How many half ticks the mid price rose, or none unless there was one both before and after.
spec fn mid_move(before: Top, after: Top) -> Int? {
  (some(old_bid), some(old_ask), some(bid), some(ask)) =
    (before.bid, before.ask, after.bid, after.ask) else return none
  Int(bid.price) + ask.price - old_bid.price - old_ask.price
}

// ## Scores

// Each prediction adds one to its day's count, and nothing else changes that.
spec fn each_prediction_is_counted_once(command: Command, was: State, now: State) -> Bool {
  day = was.scoreboard.today
  made = if prediction_made_by(command, was) is none { 0 } else { 1 }
  now.scoreboard.counted_on(day) == was.scoreboard.counted_on(day) + made
}

// A prediction waits, or is scored or dropped with the others. Otherwise only a reset or a clear
// changes a score, and only a clear ends a day.
spec fn scores_follow_the_moves(command: Command, was: State, now: State) -> Bool {
  (before, after) = (was.scoreboard, now.scoreboard)
  if prediction_made_by(command, was) is some(prediction) {
    outcome = fate(mid_move(was.book.top(), now.book.top()), was.model)
    after.today == before.today and score.has_recorded(before, after, prediction, outcome)
  } else if is_due_clear(command, was) and before.counted_on(before.today) > 0 {
    score.has_ended_day(before, after, now.sequence)
  } else if is_due_clear(command, was) or command is :reset {
    score.has_dropped_waiting(before, after)
  } else {
    identical(after, before)
  }
}

spec fn fate(move: Int?, predictor: Model) -> score.Fate {
  match move {
    some(0) => :wait
    some(half_ticks) if half_ticks.abs() <= 2 * predictor.move_limit =>
      :score(half_ticks, predictor.is_training)
    else => :drop
  }
}

// An accepted event other than a clear makes the prediction that a client would be given, if any.
spec fn prediction_made_by(command: Command, state: State) -> F64? {
  :feed(message) = command else return none
  is_accepted =
    is_due(command, state.sequence) and book.is_acceptable(state.book.orders, message.event)
  if not is_accepted or message.event is :clear { return none }
  :prediction(report) = state.look_up(:prediction) else return none
  report.next_change
}

// ## Clients' commands

// A client can't change the book, the windows or the sequence number, and is told what the model is
// now.
spec fn client_leaves_the_market_alone(
  command: Command,
  answer: Answer,
  was: State,
  now: State,
) -> Bool {
  if command is :feed(_) { return true }
  identical(now, State { ..was, model: now.model, scoreboard: now.scoreboard })
    and answer is :report(report)
    and identical(report.value, now.look_up(:model))
}

// A reset forgets all that the model knows, and a client's other commands forget nothing.
spec fn client_forgets_only_by_reset(command: Command, was: State, now: State) -> Bool {
  if command is :feed(_) { return true }
  now.model.knows_same_as(if command is :reset { Model.new() } else { was.model })
}

// Each setting is changed only by its own command.
spec fn settings_after(command: Command, settings: Settings) -> Settings {
  match command {
    :pause => Settings { ..settings, is_training: false }
    :resume => Settings { ..settings, is_training: true }
    :limit(ticks) => Settings { ..settings, move_limit: ticks }
    :carry(is_on) => Settings { ..settings, carries_weights: is_on }
    :feed(_) | :reset => settings
  }
}

// ## Clients' reads

// A client reads the book's own levels, the best first.
spec fn shows_the_book(shown: Report, state: State, depth: Size) -> Bool {
  :book(report) = shown else return false
  report.sequence == state.sequence
    and book.are_best_levels(report.bids, state.book.orders, :bid, depth)
    and book.are_best_levels(report.asks, state.book.orders, :ask, depth)
}

// The imbalance that a client reads is the sum of the contributions inside that window.
spec fn shows_the_imbalances(shown: Report, state: State) -> Bool {
  :imbalances(report) = shown else return false
  report.sequence == state.sequence
    and report.windows.size == state.windows.size
    and every i, window in report.windows {
      inside = state.windows[i].contributions.into_list()
      window.length == state.windows[i].length
        and window.events == inside.size
        and window.imbalance == inside.sum()
    }
}

// There's a prediction whenever the book has both sides. Paused or not, it uses the latest weights.
spec fn shows_the_prediction(shown: Report, state: State) -> Bool {
  :prediction(report) = shown else return false
  report.sequence == state.sequence
    and if state.book.top() is Top { bid: some(bid), ask: some(ask) } {
      report.mid == F64(Int(bid.price) + ask.price) / 2.0
        and report.features is some(known)
        and report.next_change is some(change)
        and identical(change, weighted_sum(state.model.weights, known))
    } else {
      report.mid is none and report.features is none and report.next_change is none
    }
}

spec fn weighted_sum(weights: Vector, features: Vector) -> F64 {
  weights.bias * features.bias
    + weights.windows[0] * features.windows[0]
    + weights.windows[1] * features.windows[1]
    + weights.windows[2] * features.windows[2]
}

spec fn shows_the_model(shown: Report, state: State) -> Bool {
  :model(report) = shown else return false
  report.sequence == state.sequence
    and report.is_training == state.model.is_training
    and report.carries_weights == state.model.carries_weights
    and report.move_limit == state.model.move_limit
    and report.moves_learned == state.model.moves_learned
    and report.moves_skipped == state.model.moves_skipped
    and identical(report.weights, state.model.weights)
}

spec fn shows_the_score(shown: Report, state: State, days: Days?) -> Bool {
  match shown {
    :score(report) => state.scoreboard.is_reported(days, state.sequence, report)
    :no_such_day => state.scoreboard.is_reported(days, state.sequence, none)
    else => false
  }
}

// No client is ever shown a crossed book.
spec fn shows_no_crossed_book(shown: Report) -> Bool {
  :book(report) = shown else return true
  every bid in report.bids {
    every ask in report.asks { bid.price < ask.price }
  }
}
