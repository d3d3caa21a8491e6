// These tests start the real main on data that's damaged, or that breaks a rule.
import bytes { Bytes }
import server/scenarios { connect_to, kill, main_host, send_sigterm, start_command, write_bytes }
import server/state_machine
import ./event { Message, Order, OrderId }
import ./feed
import ./main
import ./model { Model }
import ./plain_market { random_events }
import ./state { Command, OutOfSequence }

with scenarios

// Starts the server, and returns its exit code, or none if it keeps running.
fn try_to_start() -> Int? {
  start_command("--feed-port 7001 --client-port 8090").wait_for_exit(30s)
}

fn saved_files() -> Map<Text, List<u8>> { main_host().edit_disk(disk => copy disk.files) }

fn flip_a_saved_bit() {
  main_host().edit_disk((edit disk) => {
    longest = disk.files.keys().max_by(name => disk.files[name].size) else panic("nothing is saved")
    edit contents = disk.files[longest]

    // A log ends with zeros, which are room for later records.
    end = contents.find_last_where(byte => byte != 0) else panic("the file is blank")
    contents[end / 2] ^= 1
  })
}

test "a damaged snapshot or log stops the server with code 4, and is left as it was" {
  scenarios.run(main.main, settings: ["--feed-port", "7001", "--client-port", "8090"], () => {
    connect_to("feed", 7001)
    for i, event in random_events(1, 50) {
      _ = write_bytes("feed", feed.encode(Message { sequence: u64(i + 1), event }), 1s)
    }

    // A clean stop leaves a snapshot, and a kill leaves the events in the log.
    if each(true, false) { send_sigterm() } else { kill() }
    flip_a_saved_bit()
    damaged = saved_files()
    expect try_to_start() == 4
    expect saved_files() == damaged
  })
}

// These are written as a State and its parts are, but they have no rules.
data UncheckedState is Bytes {
  sequence: u64,
  book: List<(OrderId, Order)>,
  windows: [UncheckedWindow; 3],
  model: Model,
  scoreboard: UncheckedScoreboard,
}

data UncheckedWindow is Bytes { length: Int, contributions: List<Int>, imbalance: Int }
data UncheckedScoreboard is Bytes { today: u64, waiting: UncheckedWaiting }
data UncheckedWaiting is Bytes { count: u64, rises: u64 }

shared port Forger = state_machine.Machine<UncheckedState, Command, (), (), OutOfSequence, ()>

// Saves it with the real engine, so that the checksums are right.
fn save_unchecked(saved: UncheckedState) {
  main_host().run_function(() => {
    with Forger = state_machine.new() {
      state_machine.run(
        Forger,
        "data",
        () => copy saved,
        execute: (edit _, _) => {},
        look_up: (_, _) => {},
        serve: () => {},
      ) catch e {
        panic("it wasn't saved: {e}")
      }
    }
  })
}

type Flaw = crossed_book | wrong_sum | overfull_window | lost_day | extra_predictions | extra_rises

test "a snapshot that has good checksums and breaks a rule stops the server with code 4" {
  bid = Order { side: :bid, price: 99, quantity: 5 }
  var saved = UncheckedState {
    sequence: 2,
    book: [(1, bid), (2, Order { side: :ask, price: 100, quantity: 7 })],
    windows: [UncheckedWindow { length: 10, contributions: [5, -7], imbalance: -2 }; 3],
    model: Model.new(),
    scoreboard: UncheckedScoreboard { today: 1, waiting: UncheckedWaiting { count: 1, rises: 1 } },
  }

  saved.windows[1].length = 100
  saved.windows[2].length = 1000

  flaw = each<Flaw?>(
    none, :crossed_book, :wrong_sum, :overfull_window, :lost_day, :extra_predictions, :extra_rises,
  )
  match flaw {
    none => {}
    some(:crossed_book) => saved.book[1].1.price = bid.price
    some(:wrong_sum) => saved.windows[2].imbalance = 2
    some(:overfull_window) => saved.windows[0].contributions.grow_to(11, 0)
    some(:lost_day) => saved.scoreboard.today = 2
    some(:extra_predictions) => saved.scoreboard.waiting.count = 3
    some(:extra_rises) => saved.scoreboard.waiting.rises = 2
  }

  scenarios.run(main.main, autostart: false, () => {
    save_unchecked(saved)
    if flaw is not none {
      expect try_to_start() == 4
      return
    }

    expect try_to_start() is none
    expect write_bytes("client", "imbalances\n", 1s).contains(`"events":2,"imbalance":-2`)
    expect write_bytes("client", "score\n", 1s).contains(`"waiting":1}`)
  })
}
