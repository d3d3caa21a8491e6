// What the server knows about one connection: the input that it hasn't answered yet, and whether it
// may answer more.
import ./client
import ./state { Call, Reply }

pub type Session {
  input: List<u8> = [],
  has_input_ended: Bool = false,
  is_over: Bool = false,
  // Replies that the connection had no room for. No more requests are taken until they've gone.
  pub held_replies: List<u8> = [],
}

// The requests that one session has in one round of the loop.
pub data Batch { calls: List<Call> = [], ending: Ending? = none }

// Why a session has no more requests after a batch.
pub type Ending = finished | malformed

pub fn Session.new() -> Session { Session {} }

pub fn Session.receive(edit self, bytes: [u8]) { @input.extend(bytes) }

pub fn Session.end_input(edit self) { @has_input_ended = true }

pub fn Session.has_batch(self) -> Bool {
  not @is_over and @held_replies.is_empty() and (@has_input_ended or client.has_request(@input))
}

// A session reads only once it has caught up, so a peer can't make it buffer without limit.
pub fn Session.is_behind(self) -> Bool { @has_batch() or not @held_replies.is_empty() }

// Returns true once the last reply has been handed to the connection.
pub fn Session.is_finished(self) -> Bool { @is_over and @held_replies.is_empty() }

// A client gets one request in each batch, since a short request can have a long reply.
pub fn Session.take_batch(edit self) -> Batch {
  batch = match client.take_request(edit @input) {
    :call(call) => Batch { calls: [call] }
    :malformed => Batch { ending: :malformed }
    :incomplete => Batch { ending: @ending_without_request() }
  }

  @is_over = batch.ending is not none
  batch
}

// A request that was cut off is never run, since it may be the start of a different one.
fn Session.ending_without_request(self) -> Ending? {
  if not @has_input_ended { none } else if @input.is_empty() { :finished } else { :malformed }
}

// Encodes the engine's replies to a batch, and then the reason that the session ended, if it did.
pub fn Session.hold_replies(edit self, replies: [Reply], ending: Ending?) {
  for reply in replies {
    match reply {
      :answered(report) | :looked_up(report) => @held_replies.extend(client.encode_report(report))
      :refused(_) | :failed(_) => @held_replies.extend(client.unavailable_reply)
    }
  }

  if ending == :malformed { @held_replies.extend(client.malformed_reply) }
}
