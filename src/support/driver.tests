// Runs the real main on a simulated network, disk and clock, and talks to it as its peers do.
import json
import server/scenarios {
  connect_to, kill, power_loss, send_sigterm, start, write_bytes, write_bytes_until,
}
import ../event { Event }
import ../main
import ../score { ScoreReport }
import ./messages { Ack, ack_size, decode_acks, frames }

const feed_port = 7001
const client_port = scenarios.port  // A scenario's connections go here by default.

pub const port_options = "--feed-port {feed_port} --client-port {client_port}"

// ## Starting and stopping

pub fn with_server(scenario: fn()) {
  scenarios.run(main.main, settings: port_options.words().list(), scenario)
}

// The scenario can prepare the disk, and then call `start([])`.
pub fn with_stopped_server(scenario: fn()) {
  scenarios.run(main.main, autostart: false, settings: port_options.words().list(), scenario)
}

pub type Stop = kill | power_loss | sigterm

pub fn restart(stop: Stop) {
  match stop {
    :kill => kill()
    :power_loss => power_loss()
    :sigterm => send_sigterm()  // This one is followed by loading a snapshot.
  }

  start([])
}

// ## The feed

// Numbers the events from `first`, sends them on a new connection, and returns the acknowledgments
// that arrive.
pub fn replay(first: Int, events: [Event], connection: Str = "feed") -> List<Ack> {
  connect_to(connection, feed_port)
  reply = write_bytes_until(connection, frames(events, u64(first)), 60s, reply => {
    reply.bytes().size == ack_size * events.size
  })

  decode_acks(reply.bytes())
}

// The same, for events that all have to be accepted.
pub fn send(first: Int, events: [Event]) {
  expect replay(first, events) == List.filled_by(events.size, i => Ack(:accepted, first + i))
}

// ## Clients

// Sends one or more lines on the named connection, which stays open, and returns the replies.
// Neither has its last newline.
pub fn ask_on(connection: Str, requests: Str) -> Text {
  replies = write_bytes(connection, "{requests}\n", 10s).bytes().utf8_lossy()
  expect replies.is_empty() or replies.ends_with("\n")
  replies.trim_suffix("\n")
}

// The same on a new connection, so that it works after a restart.
pub fn ask(requests: Str) -> Text {
  connect_to("client", client_port)
  ask_on("client", requests)
}

pub fn ask_score(request: Str = "score") -> ScoreReport { json.decode<ScoreReport>(ask(request)) }

pub fn bias() -> F64 { json.parse(ask("model")).at("weights").at("bias").float() }

pub fn expect_bad_request(line: [u8]) {
  connect_to("stranger", client_port)
  reply = write_bytes("stranger", concat([line, "\n"]), 1s)
  expect reply.bytes() == "\{\"error\":\"bad_request\"}\n" and reply.is_closed()
}
