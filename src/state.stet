// Everything that's saved, and the commands and queries that the engine runs on it. A restart runs
// the logged commands again, so they must depend only on the State.
import bytes { Bytes }
import error
import json { Json }
import server/state_machine
import ./book { Book, Level }
import ./event { Message, Rejection }
import ./flow { Window }

pub shared port Engine = state_machine.Machine<State, Command, Query, Answer, OutOfSequence, Report>

pub type Call = state_machine.Call<Command, Query>
pub type Reply = state_machine.Reply<Answer, OutOfSequence, Report>

pub type State {
  sequence: u64 = 0,  // The number of the last message that was accepted or rejected.
  book: Book,
  windows: [Window; 3],
  is_training: Bool = true,
}

pub State is Bytes

fn State.new() -> State {
  State { book: Book.new(), windows: [Window.new(10), Window.new(100), Window.new(1000)] }
}

// Loads what's saved in `folder`, and runs the Engine for as long as `serve` runs.
pub fn run_engine(folder: Path, serve: concurrent fn() fails error.Error) {
  state_machine.run(
    Engine,
    folder,
    State.new,
    execute: State.execute,
    look_up: State.look_up,
    serve: serve,
    precheck: State.precheck,
  )
}

// ## Commands

pub type Command = feed(Message) | pause | resume
pub Command is Bytes

pub type Answer = handled(sequence: u64, rejection: Rejection?) | report(Report)

// A message that isn't the next one. Each case has the number of the last one that was handled.
pub type OutOfSequence = duplicate(last: u64) | gap(last: u64)

fn State.execute(edit self, command: Command) -> Answer fails OutOfSequence {
  match command {
    :feed(message) => return :handled(message.sequence, @handle(message))
    :pause => @is_training = false
    :resume => @is_training = true
  }

  :report(@look_up(:model))
}

// The engine calls this first, so that a message that's out of sequence isn't logged.
fn State.precheck(self, command: Command) fails OutOfSequence {
  if command is :feed(message) { @check_sequence(message) }
}

fn State.check_sequence(self, message: Message) fails OutOfSequence {
  if message.sequence <= @sequence { fail :duplicate(@sequence) }
  if message.sequence - 1 > @sequence { fail :gap(@sequence) }
}

// A rejected event uses up its number, so the messages that were sent after it can still be
// handled.
fn State.handle(edit self, message: Message) -> Rejection? fails OutOfSequence {
  // **Once, in order.** Only the next message is handled, and any other changes nothing.
  claim succeeds == (message.sequence == old @sequence + 1)
  claim if succeeds { @sequence == message.sequence } else { identical(self, old self) }

  // A rejected event changes nothing but the sequence number.
  claim if succeeds and result is not none {
    identical(self, State { ..old self, sequence: message.sequence })
  }

  // An accepted event enters every window, with what it did to the best levels.
  claim if succeeds and result is none {
    every i in 0..@windows.size {
      flow.has_rolled(old @windows[i], @windows[i], flow.contribution(old @book.top(), @book.top()))
    }
  }

  @check_sequence(message)
  @sequence = message.sequence
  before = @book.top()
  @book.apply(message.event) catch rejection { return rejection }
  contribution = flow.contribution(before, @book.top())
  for edit window in @windows { window.push(contribution) }
  none
}

// ## Queries

pub type Query = book(depth: Size) | imbalances | model

// Each report says which message it's as of, so that a client can line them up.
pub type Report = book(BookReport) | imbalances(ImbalancesReport) | model(ModelReport)
pub Report is Json { tag = :member("type") }

pub data BookReport { sequence: u64, bids: List<Level>, asks: List<Level> }
pub data ImbalancesReport { sequence: u64, windows: List<WindowReport> }
pub data WindowReport { length: Int, events: Size, imbalance: Int }
pub data ModelReport { sequence: u64, is_training: Bool }

fn State.look_up(self, query: Query) -> Report {
  sequence = @sequence
  match query {
    :book(depth) => {
      :book(BookReport {
        sequence,
        bids: @book.levels(:bid, depth),
        asks: @book.levels(:ask, depth),
      })
    }
    :imbalances => {
      windows = @windows.map(window => WindowReport {
        length: window.length,
        events: window.contributions.size,
        imbalance: window.imbalance,
      })

      :imbalances(ImbalancesReport { sequence, windows })
    }
    :model => :model(ModelReport { sequence, is_training: @is_training })
  }
}
