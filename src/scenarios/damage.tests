// These tests start the real main on data that's damaged, or that breaks a rule.
import bytes { Bytes }
import server/scenarios { kill, main_host, send_sigterm, start_command }
import server/state_machine
import ../event { Order, OrderId }
import ../flow { UncheckedWindow }
import ../model { Model }
import ../support/driver { ask, port_options, replay, with_server, with_stopped_server }
import ../support/plain_market { random_events }
import ../state { Command, OutOfSequence }

with scenarios

// Starts the server, and returns its exit code, or none if it keeps running.
fn try_to_start() -> Int? { start_command(port_options).wait_for_exit(30s) }

fn saved_files() -> Map<Text, List<u8>> { main_host().edit_disk(disk => copy disk.files) }

fn flip_a_saved_bit() {
  main_host().edit_disk((edit disk) => {
    longest = disk.files.keys().max_by(name => disk.files[name].size) else panic("nothing is saved")
    edit contents = disk.files[longest]

    // A log ends with zeros, which are room for later records.
    end = contents.find_last_where(byte => byte != 0) else panic("the file is blank")
    contents[end / 2] ^= 1
  })
}

test "a damaged snapshot or log stops the server with code 4, and is left as it was" {
  with_server(() => {
    // One at a time, so that the log has many writes.
    for i, event in random_events(1, 50) { _ = replay(i + 1, [event]) }

    // A clean stop leaves a snapshot, and a kill leaves the events in the log.
    if each(true, false) { send_sigterm() } else { kill() }
    flip_a_saved_bit()
    damaged = saved_files()
    expect try_to_start() == 4
    expect saved_files() == damaged
  })
}

// These are written as a State and its parts are, but they have no rules.
data UncheckedState is Bytes {
  sequence: u64,
  book: List<(OrderId, Order)>,
  windows: [UncheckedWindow; 3],
  model: Model,
  scoreboard: UncheckedScoreboard,
}

data UncheckedScoreboard is Bytes { today: u64, waiting: UncheckedWaiting }
data UncheckedWaiting is Bytes { count: u64, rises: u64 }

// The same, in rows. Each order has a row of its own, so no one row of them looks wrong.
type UncheckedRows { state: UncheckedState }
type UncheckedRow = rest(UncheckedState) | orders(List<(OrderId, Order)>)
UncheckedRow is Bytes

UncheckedRows is state_machine.InRows {
  Row = UncheckedRow

  fn each_row(self, save: fn(take UncheckedRow)) {
    save(:rest(UncheckedState { ..@state, book: [] }))
    for order in @state.book { save(:orders([order])) }
  }

  fn restore(edit self, _row: UncheckedRow) {}
}

shared port Forger = state_machine.Machine<UncheckedState, Command, (), (), OutOfSequence, ()>
shared port RowForger = state_machine.Machine<UncheckedRows, Command, (), (), OutOfSequence, ()>

// Earlier builds saved it whole.
type Layout = whole | in_rows

// Saves it with the real engine, so that the checksums are right.
fn save_unchecked(saved: UncheckedState, layout: Layout, is_killed: Bool) {
  main_host().run_function(() => {
    with Forger = state_machine.new(), RowForger = state_machine.new() {
      match layout {
        :whole => save_with(Forger, saved, is_killed)
        :in_rows => save_with(RowForger, UncheckedRows { state: saved }, is_killed)
      }
    }
  })
}

fn save_with<S: state_machine.Saved + Copy>(
  forger: port state_machine.Machine<S, Command, (), (), OutOfSequence, ()>,
  saved: S,
  is_killed: Bool,
) {
  state_machine.run(
    forger,
    "forged",
    () => copy saved,
    execute: (edit _, _) => {},
    look_up: (_, _) => {},
    serve: () => {
      state_machine.execute(forger, :pause) catch OutOfSequence(_) {}
      if is_killed { copy_forged_data() }
    },
  ) catch e {
    panic("it wasn't saved: {e}")
  }

  if not is_killed { copy_forged_data() }
}

// A copy that's made while the engine runs is what a kill would leave.
fn copy_forged_data() {
  main_host().edit_disk((edit disk) => {
    for name in ["state_machine.0", "state_machine.1"] {
      disk.files["data/{name}"] = disk.files["forged/{name}"]
    }
  })
}

type Flaw =
  | crossed_book
  | repeated_id
  | wrong_sum
  | overfull_window
  | lost_day
  | extra_predictions
  | extra_rises

test "a snapshot that has good checksums and breaks a rule stops the server with code 4" {
  bid = Order { side: :bid, price: 99, quantity: 5 }
  var saved = UncheckedState {
    sequence: 2,
    book: [(1, bid), (2, Order { side: :ask, price: 100, quantity: 7 })],
    windows: [UncheckedWindow { length: 10, contributions: [5, -7], imbalance: -2 }; 3],
    model: Model.new(),
    scoreboard: UncheckedScoreboard { today: 1, waiting: UncheckedWaiting { count: 1, rises: 1 } },
  }

  saved.windows[1].length = 100
  saved.windows[2].length = 1000

  flaw = each<Flaw?>(
    none, :crossed_book, :repeated_id, :wrong_sum, :overfull_window, :lost_day, :extra_predictions,
    :extra_rises,
  )
  match flaw {
    none => {}
    some(:crossed_book) => saved.book[1].1.price = bid.price
    some(:repeated_id) => saved.book[1].0 = 1
    some(:wrong_sum) => saved.windows[2].imbalance = 2
    some(:overfull_window) => saved.windows[0].contributions.grow_to(11, 0)
    some(:lost_day) => saved.scoreboard.today = 2
    some(:extra_predictions) => saved.scoreboard.waiting.count = 3
    some(:extra_rises) => saved.scoreboard.waiting.rises = 2
  }

  with_stopped_server(() => {
    is_killed = each(false, true)
    save_unchecked(saved, each(Layout.all), is_killed)
    if flaw is not none {
      damaged = saved_files()
      expect try_to_start() == 4

      // A start after a kill copies the log before it can check the orders. The damage stays.
      if is_killed { expect try_to_start() == 4 } else { expect saved_files() == damaged }
      return
    }

    expect try_to_start() is none
    expect ask("imbalances").contains(`"events":2,"imbalance":-2`)
    expect ask("score").contains(`"waiting":1}`)
  })
}
