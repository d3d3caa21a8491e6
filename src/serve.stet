// The one loop that owns every connection. Each round reads what has arrived, gives all the
// sessions' requests to the engine together, so that they share one wait for the disk, and replies.
import conns { Conns }
import net
import tasks
import server/state_machine
import ./engine { Call, Engine }
import ./session { Ending, Role, Session }

// Each port has its own places, so clients can't shut the feed out.
const max_sessions_per_port = 200
const engine_timeout = 30s
const shutdown_timeout = 3s  // How long peers have to read their last replies.

const limits = conns.Limits {
  max_unsent_bytes: 1 << 20,
  // At this limit, newcomers would wait unseen. It's never reached, so `admit` sees them all.
  max_connections: 2 * max_sessions_per_port + 1,
  idle_timeout: 1h,
  write_timeout: 60s,
}

pub data Listeners { feed: net.ConnId, clients: net.ConnId }

type Server {
  listeners: Listeners,
  sockets: Conns<Int>,
  sessions: Map<Int, Session> = Map(),
  next_key: Int = 0,
}

// One session's part of a round. Its calls are those from `start` up to `end`.
data Turn { key: Int, start: Size, end: Size, ending: Ending? }

// Serves until SIGTERM or SIGINT, and then finishes the round that has begun.
pub fn run(listeners: Listeners) {
  var server = Server { listeners, sockets: Conns<Int>.new(limits) }
  tasks.cancel_when(
    () => {
      while not tasks.is_canceled() {
        server.wait_for_work()
        server.answer_requests()
      }
    },
    () => { _ = Signal.wait_for_term() },
  )
  tasks.limit_waits(shutdown_timeout, () => server.close_all())
}

fn Server.wait_for_work(edit self) {
  timeout = if @sessions.any((_, session) => session.has_batch()) { 0s } else { forever }
  tasks.limit_waits(timeout, () => @sockets.wait_and_accept([@listeners.feed, @listeners.clients]))
  while @sockets.next() is some(event) {
    match take event {
      :accepted(socket, from) =>
        @admit(socket, if from == @listeners.feed { :feed } else { :client })
      :data(key, bytes) => @session(key).receive(bytes)
      :read_closed(key) => @session(key).end_input()
      :writable(key) => @send_replies(key)
      :closed(key, reason) => @end_session(key, reason)
    }
  }
}

// A connection that there's no place for is closed.
fn Server.admit(edit self, take socket: net.Conn, role: Role) {
  if @sessions.count((_, session) => session.role == role) >= max_sessions_per_port { return }
  if @sockets.add(@next_key, socket) { @sessions[@next_key] = Session.new(role) }
  @next_key += 1
}

fn Server.end_session(edit self, key: Int, reason: conns.CloseReason) {
  match reason {
    :reset | :aborted => warn_of_loss(@session(key), "was reset")
    :write_timeout => warn_of_loss(@session(key), "was closed for not reading")
    :closed | :idle_timeout => {}
  }

  @sessions.swap_remove(key)
}

// The server can't know what never reached it, and the feed may have seen no error.
fn warn_of_loss(session: Session, what_happened: Literal) {
  if session.role is not :feed { return }
  Log.line(match session.last_handled {
    some(last) => "a feed's connection {what_happened}, so messages may be lost. The last that was handled from it is number {last}"
    none => "a feed's connection {what_happened}, so messages may be lost. None was handled from it"
  })
}

fn Server.session(self, key: Int) -> edit Session {
  @sessions.get(key) else panic("a session lasts until its connection's last event")
}

fn Server.answer_requests(edit self) {
  var calls = List<Call>(), turns = List<Turn>()
  for key, edit session in @sessions {
    if not session.has_batch() { continue }
    batch = session.take_batch()
    start = calls.size
    calls.extend(batch.calls)
    turns.push(Turn { key, start, end: calls.size, ending: batch.ending })
  }

  if turns.is_empty() { return }

  // A shutdown waits for this, so that what was saved is also acknowledged.
  replies = tasks.uncanceled(engine_timeout, () => state_machine.call_all(Engine, calls))
  for turn in turns {
    @session(turn.key).hold_replies(replies[turn.start..turn.end], turn.ending)
    @send_replies(turn.key)
  }
}

// If the connection has no room for the replies, this is called again once it has.
fn Server.send_replies(edit self, key: Int) {
  edit session = @session(key)
  if @sockets.send(key, session.held_replies) is not :full { session.held_replies = [] }
  @sockets.pause(key, session.is_behind())

  // The peer has to close its own side. Once a socket is closed, any more input resets it, and that
  // loses the replies that are still on their way.
  if session.is_finished() { @sockets.shutdown(key) }
}

fn Server.close_all(edit self) {
  for key, session in @sessions {
    @sockets.set_max_unsent(key, @sockets.unsent_bytes(key) + session.held_replies.size)
    _ = @sockets.send(key, session.held_replies)
    @sockets.close(key)
  }

  while not @sockets.is_empty() and not tasks.is_canceled() {
    @sockets.wait()
    while @sockets.next() is some(event) {
      if event is :closed(key, reason) { @end_session(key, reason) }
    }
  }

  for key, session in @sessions {
    if @sockets.unsent_bytes(key) > 0 { warn_of_loss(session, "was closed for not reading") }
  }
}
