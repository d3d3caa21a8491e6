// Runs the State under server/state_machine, which logs each command before it's answered, takes
// snapshots, and loads them at a start.
import error
import tasks
import server/state_machine
import ./reports { BoxedReport, Query }
import ./snapshot { Stored }
import ./state { Answer, Command, OutOfSequence }

const last_snapshot_timeout = 20s

pub shared port Engine =
  state_machine.Machine<Stored, Command, Question, Answer, OutOfSequence, Finding>

pub type Call = state_machine.Call<Command, Question>
pub type Reply = state_machine.Reply<Answer, OutOfSequence, Finding>

// Clients ask for reports. Only `run` asks about damage, before any client can connect.
pub type Question = report(Query) | is_damaged
pub type Finding = report(BoxedReport) | is_damaged(Bool)

// Loads what's saved in `folder`, and runs the Engine for as long as `serve` runs.
pub fn run(folder: Path, serve: concurrent fn() fails error.Error) {
  state_machine.run(
    Engine,
    folder,
    Stored.new,
    config: state_machine.Config<Command> { may_grow: some(may_grow(_)) },
    execute: (edit stored, command) => stored.state.execute(command),
    look_up: look_up,
    serve: () => {
      refuse_damaged_data()
      serve()
    },
    precheck: (stored, command) => stored.state.precheck(command),
  )
}

// When memory is short the engine refuses just these, so the book can always be emptied. A modify
// can add a price level. All else that a command adds to, such as a window, has a small bound.
fn may_grow(command: Command) -> Bool {
  :feed(message) = command else return false
  match message.event {
    :add(_, _) | :modify(_, _, _) => true
    :cancel(_) | :trade(_, _) | :clear => false
  }
}

fn look_up(stored: Stored, question: Question) -> Finding {
  match question {
    :report(query) => :report(Box.of(stored.state.look_up(query)))
    :is_damaged => :is_damaged(stored.is_damaged)
  }
}

// The engine gives a row no way to fail as it's loaded, so this asks afterward.
fn refuse_damaged_data() {
  if state_machine.look_up(Engine, :is_damaged) is :is_damaged(false) { return }
  fail error.failed("the data is damaged: its orders don't make a book", :damaged, :app)
}

// Another build won't replay the log, so all of it has to be in a snapshot. The engine takes one as
// it closes, but doesn't fail if it can't.
pub fn save_for_later_builds() {
  if tasks.uncanceled(last_snapshot_timeout, () => state_machine.snapshot_now(Engine)) { return }
  fail error.other("""
    the data couldn't be saved for a later build, but nothing that was acknowledged is lost. Once the disk works and has room, start this same build again, and stop it before you switch builds
    """)
}
