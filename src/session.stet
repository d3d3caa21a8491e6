// What the server knows about one connection: the input that it hasn't answered yet, and whether it
// may answer more.
import ./client
import ./engine { Call, Reply }
import ./feed

// Which port a peer connected to, and so which protocol it speaks.
pub type Role = feed | client

pub type Session {
  pub readonly role: Role,
  input: List<u8> = [],
  has_input_ended: Bool = false,
  is_over: Bool = false,
  // Replies that the connection had no room for. No more requests are taken until they've gone.
  pub held_replies: List<u8> = [],
  // The number of this connection's last message that was accepted or rejected.
  pub readonly last_handled: u64? = none,
}

// The requests that one session has in one round of the loop.
pub data Batch { calls: List<Call> = [], ending: Ending? = none }

// Why a session has no more requests after a batch.
pub type Ending = finished | malformed

pub fn Session.new(role: Role) -> Session { Session { role } }

// What follows a malformed request is dropped.
pub fn Session.receive(edit self, bytes: [u8]) {
  if not @is_over { @input.extend(bytes) }
}

pub fn Session.end_input(edit self) { @has_input_ended = true }

pub fn Session.has_batch(self) -> Bool {
  not @is_over and @held_replies.is_empty() and (@has_input_ended or @has_request())
}

fn Session.has_request(self) -> Bool {
  match @role {
    :feed => feed.has_frame(@input)
    :client => client.has_request(@input)
  }
}

// A session reads only once it has caught up, so a peer can't make it buffer without limit.
pub fn Session.is_behind(self) -> Bool { @has_batch() or not @held_replies.is_empty() }

// Returns true once the last reply has been handed to the connection.
pub fn Session.is_finished(self) -> Bool { @is_over and @held_replies.is_empty() }

pub fn Session.take_batch(edit self) -> Batch {
  batch = match @role {
    :feed => @take_messages()
    :client => @take_request()
  }

  @is_over = batch.ending is not none
  batch
}

fn Session.take_messages(edit self) -> Batch {
  calls = feed.take_messages(edit @input).map(message => Call.execute(:feed(message)))
  Batch {
    calls,
    ending: if feed.has_frame(@input) { :malformed } else { @ending_without_request() },
  }
}

// A client gets one request in each batch, since a short request can have a long reply.
fn Session.take_request(edit self) -> Batch {
  match client.take_request(edit @input) {
    :call(call) => Batch { calls: [call] }
    :malformed => Batch { ending: :malformed }
    :incomplete => Batch { ending: @ending_without_request() }
  }
}

// A request that was cut off is never run, since it may be the start of a different one.
fn Session.ending_without_request(self) -> Ending? {
  if not @has_input_ended { none } else if @input.is_empty() { :finished } else { :malformed }
}

// Encodes the engine's replies to a batch, and then the reason that the session ended, if it did.
pub fn Session.hold_replies(edit self, replies: [Reply], ending: Ending?) {
  for reply in replies {
    @held_replies.extend(encode_reply(@role, reply))
    if reply is :answered(:handled(sequence, _)) { @last_handled = sequence }
  }

  if ending == :malformed { @held_replies.extend(malformed_reply(@role)) }
}

fn encode_reply(role: Role, reply: Reply) -> List<u8> {
  match reply {
    :answered(:handled(sequence, none)) => feed.encode_ack(:accepted, sequence)
    :answered(:handled(sequence, some(reason))) => feed.encode_ack(:rejected(reason), sequence)
    :refused(:duplicate(last)) => feed.encode_ack(:duplicate, last)
    :refused(:gap(last)) => feed.encode_ack(:gap, last)
    :answered(:report(report)) | :looked_up(:report(report)) => client.encode_report(report.value)
    :looked_up(:is_damaged(_)) => panic("a session only asks for reports")
    :failed(_) => unavailable_reply(role)
  }
}

fn unavailable_reply(role: Role) -> List<u8> {
  match role {
    :feed => feed.encode_ack(:unavailable, 0)
    :client => client.encode_error("unavailable")
  }
}

fn malformed_reply(role: Role) -> List<u8> {
  match role {
    :feed => feed.encode_ack(:malformed, 0)
    :client => client.encode_error("bad_request")
  }
}
