// Everything that's saved, and the commands and queries that the engine runs on it. Nothing here
// waits, and a restart runs the logged commands again, so they must depend only on the State.
import bytes { Bytes }
import json { Json }
import server/state_machine

pub shared port Engine = state_machine.Machine<State, Command, Query, Report, Refusal, Report>

pub type Call = state_machine.Call<Command, Query>
pub type Reply = state_machine.Reply<Report, Refusal, Report>

pub type State { is_training: Bool = true }
pub State is Bytes

pub type Command = pause | resume
pub Command is Bytes

pub data Refusal {}

pub type Query = model

pub data Report { is_training: Bool }
pub Report is Json

pub fn State.new() -> State { State {} }

pub fn State.execute(edit self, command: Command) -> Report {
  match command {
    :pause => @is_training = false
    :resume => @is_training = true
  }

  @look_up(:model)
}

pub fn State.look_up(self, query: Query) -> Report {
  match query {
    :model => Report { is_training: @is_training }
  }
}
