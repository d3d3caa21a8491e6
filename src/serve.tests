// Scripted peers talk to the loop and the real engine, on a simulated network and disk.
import fake_net
import json
import system { FakeDisk, FakeEnv, FakeLog }
import test_peers { Client, Step, with_peers }
import server/fakes { FakeSignal }
import ./event { Event }
import ./feed
import ./support/messages { Ack, ack_size, decode_acks, frame, frames }
import ./support/plain_market { add }

with fake_net, Env = FakeEnv.new(), Fs, Disk, FileInfo, FileControl = FakeDisk.new()

// Otherwise a test would be sent SIGTERM after 100 s.
with Signal = FakeSignal { at_ms: 24h.ms() }

const feed_port = 7001
const client_port = 7002

fn run_server() {
  with Engine = state_machine.new() {
    engine.run("data", () => {
      feeds = net.listen("127.0.0.1", feed_port)
      clients = net.listen("127.0.0.1", client_port)
      run(Listeners { feed: feeds.id(), clients: clients.id() })
    }) catch e {
      panic("the server failed: {e}")
    }
  }
}

// All that one peer received.
data Heard { bytes: List<u8> = [], closed_at: Duration? = none }

fn Heard.was_closed(self) -> Bool { @closed_at is not none }

fn Heard.acks(self) -> List<Ack> {
  expect @bytes.size % ack_size == 0
  decode_acks(@bytes)
}

fn Heard.lines(self) -> List<Text> { @bytes.utf8_lossy().lines().map(line => copy line) }

fn play(peers: [Client], lasting: Duration = 30s, must_finish: Bool = true) -> List<Heard> {
  var heard = peers.map(_ => Heard {})
  outcome = with_peers(lasting, [], peers, (event, received) => {
    edit peer = heard[peers.find_where(peer => peer.name == event.peer) else panic("no such peer")]
    peer.bytes.extend(received)
    received.clear()
    if event.kind is :ended | :reset { peer.closed_at = Duration.from_ms(event.at_ms) }
    []
  }, run_server)

  if must_finish { expect outcome.unfinished_steps.is_empty() }
  heard
}

fn peer(name: Str, port: Int, at_ms: Int, steps: [Step]) -> Client {
  Client { name, steps: [Step { after_ms: at_ms, action: :dial(port) }] + steps }
}

fn send(bytes: [u8]) -> Step { Step { after_ms: 10, action: :send(bytes) } }

// A client that reads the book once the other peers are done.
fn reader() -> Client { peer("reader", client_port, 20_000, [send("book\n")]) }

const bad_request = `{"error":"bad_request"}`
const no_orders = `{"type":"book","sequence":0,"bids":[],"asks":[]}`
const one_bid = `{"type":"book","sequence":1,"bids":[{"price":99,"quantity":5}],"asks":[]}`

test "each rejection has its own status, and leaves the book as it was" {
  events: List<Event> = [
    add(1, :bid, 99, 5),
    add(2, :ask, 101, 7),
    add(3, :bid, 101, 1),
    add(3, :ask, 98, 1),
    :modify(1, 102, 5),
    :cancel(3),
    add(1, :bid, 90, 1),
    :trade(2, 8),
    :trade(2, 3),
  ]
  heard = play([peer("feed", feed_port, 100, [send(frames(events))]), reader()])
  expect heard[0].acks() == [
    Ack(:accepted, 1),
    Ack(:accepted, 2),
    Ack(:would_cross, 3),
    Ack(:would_cross, 4),
    Ack(:would_cross, 5),
    Ack(:unknown_order, 6),
    Ack(:duplicate_order, 7),
    Ack(:overfill, 8),
    Ack(:accepted, 9),
  ]
  expect not heard[0].was_closed()
  expect heard[1].lines() == [
    `{"type":"book","sequence":9,"bids":[{"price":99,"quantity":5}],"asks":[{"price":101,"quantity":4}]}`,
  ]
}

test "a message may arrive a byte at a time" {
  steps = frames([add(1, :bid, 99, 5)]).map(byte => send([byte]))
  heard = play([peer("feed", feed_port, 100, steps), reader()])
  expect heard[0].acks() == [Ack(:accepted, 1)] and heard[1].lines() == [one_bid]
}

test "a duplicate or a gap changes nothing, and says where to resume" {
  steps =
    [1, 1, 3, 0, u64.max_value()].map(sequence => send(frame(sequence, add(sequence, :bid, 99, 5))))
  heard = play([peer("feed", feed_port, 100, steps), reader()])
  expect heard[0].acks()
    == [Ack(:accepted, 1), Ack(:duplicate, 1), Ack(:gap, 1), Ack(:duplicate, 1), Ack(:gap, 1)]
  expect heard[1].lines() == [one_bid]
}

test "a malformed message closes the feed, after the messages before it are acknowledged" {
  var bad = frame(2, add(2, :ask, 101, 1))

  // the kind, side or quantity
  (at, byte) = each<(Int, u8)>((0, 0), (0, 6), (0, 'P'), (17, 2), (25, 0))
  bad[at] = byte
  input = frame(1, add(1, :bid, 99, 5)) + bad + frame(2, :cancel(1))
  heard = play([peer("feed", feed_port, 100, [send(input)]), reader()])
  expect heard[0].acks() == [Ack(:accepted, 1), Ack(:malformed, 0)] and heard[0].was_closed()
  expect heard[1].lines() == [one_bid]
}

test "a feed that's behind with its reading, and still sending, hears of a malformed message" {
  steps = [
    Step { action: :limit_reads(900, 100) },
    send(frames(List.filled(5000, Event.cancel(1))) + [u8(0)]),
    Step { after_ms: 3000, action: :send(frame(5001, :cancel(1))) },
  ]
  acks = play([peer("feed", feed_port, 100, steps)])[0].acks()
  expect acks.size == 5001 and acks.last() == Ack(:malformed, 0)
}

type Count = Int where 0 <= it <= 200
type BytesPerSecond = Int where 50 <= it <= 1000
type Seconds = Int where 0 <= it <= 600

// How a peer's requests end. After a malformed one, it may wait and send more.
type Finish = shutdown | cut_off | malformed(waits: [Seconds; 2])

test "however its requests end, a peer that keeps reading gets every reply" (
  role: Role,
  count: Count,
  pace: BytesPerSecond,
  finish: Finish,
) {
  (port, request, reply, complaint) = match role {
    :feed => (
      feed_port,
      frame(0, :cancel(1)),
      feed.encode_ack(:duplicate, 0),
      feed.encode_ack(:malformed, 0),
    )
    :client =>
      (client_port, copy "book\n".bytes, concat([no_orders, "\n"]), concat([bad_request, "\n"]))
  }

  last_steps: List<Step> = match finish {
    :shutdown => [Step { action: :shutdown }]
    :cut_off => [send(request[..1]), Step { action: :shutdown }]
    :malformed(waits) =>
      [send("?\n")] + waits.map(wait => Step { after_ms: wait * 1000, action: :send(request) })
  }

  steps = [Step { action: :limit_reads(pace, 1000) }, send(List.filled(count, request).join([]))]
  heard = play([peer("slow", port, 100, steps + last_steps)], lasting: 30m, must_finish: false)
  replies = List.filled(count, reply).join([])
  expect heard[0].bytes == if finish is :shutdown { replies } else { replies + complaint }
  expect heard[0].was_closed()
}

test "a message that's cut off isn't applied" {
  input = frames([add(1, :bid, 99, 5), :cancel(1)])
  steps = [send(input[..input.size - each(1..17)]), Step { action: :shutdown }]
  heard = play([peer("feed", feed_port, 100, steps), reader()])
  expect heard[0].acks() == [Ack(:accepted, 1), Ack(:malformed, 0)] and heard[0].was_closed()
  expect heard[1].lines() == [one_bid]
}

test "a client gets the best 10 levels of each side, unless it names a number" {
  bids = List.filled_by(12, i => add(u64(i), :bid, u32(99 - i), 1))
  asks = List.filled_by(12, i => add(u64(100 + i), :ask, u32(101 + i), 1))
  (request, depth) = each(("book", 10), ("book 1", 1), ("book 11", 11), ("book 10000", 12))
  heard = play([
    peer("feed", feed_port, 100, [send(frames(bids + asks))]),
    peer("client", client_port, 1000, [send("{request}\n")]),
  ])
  expect heard[1].lines() == [
    `{"type":"book","sequence":24,"bids":[`
      + List.filled_by(depth, i => "\{\"price\":{99 - i},\"quantity\":1}").join(",")
      + `],"asks":[`
      + List.filled_by(depth, i => "\{\"price\":{101 + i},\"quantity\":1}").join(",")
      + "]}",
  ]
}

test "a line may have 256 bytes, and a longer one is refused without waiting for its end" {
  heard = play([
    peer("longest", client_port, 100, [send("model".pad_end(256)), send("\n")]),
    peer("too long", client_port, 100, [send("model".pad_end(257))]),
  ])
  expect heard[0].lines()[0].starts_with(`{"type":"model"`) and not heard[0].was_closed()
  expect heard[1].lines() == [bad_request] and heard[1].was_closed()
}

test "a clear is accepted on an empty book, and may arrive a byte at a time" {
  steps = frames([:clear, :clear]).map(byte => send([byte]))
  expect play([peer("feed", feed_port, 100, steps)])[0].acks()
    == [Ack(:accepted, 1), Ack(:accepted, 2)]
}

test "a client that stops reading is held back, holds nobody up, and loses no reply" {
  deep_book = frames(List.filled_by(2000, i => add(u64(i), :bid, u32(i), 1)))
  heard = play([
    peer("feed", feed_port, 100, [
      send(deep_book),
      Step { after_ms: 5000, action: :send(frame(2001, :cancel(0))) },
    ]),
    peer("slow", client_port, 1000, [
      Step { action: :limit_reads(0, 1) },
      send("book 2000\n".repeat(60)),
      Step { action: :shutdown },
      Step { after_ms: 10_000, action: :limit_reads(1 << 20, 1) },
    ]),
  ])
  expect heard[0].acks().last() == Ack(:accepted, 2001)

  // Its last requests waited until it read again, which was after the feed's last event.
  sequences = heard[1].lines().map(line => json.parse(line).at("sequence").int())
  expect sequences.size == 60 and sequences[0] == 2000 and sequences[59] == 2001
  expect heard[1].was_closed()
}

test "a request that's cut off isn't run" {
  heard = play([
    peer("client", client_port, 100, [send("pause"), Step { action: :shutdown }]),
    peer("other", client_port, 1000, [send("model\n")]),
  ])
  expect heard[0].lines() == [bad_request] and heard[0].was_closed()
  expect heard[1].lines()[0].contains(`"is_training":true`)
}

fn crowd(port: Int, size: Size) -> List<Client> {
  List.filled_by(size, i => peer("idle {i} on {port}", port, 100 + i, []))
}

test "a crowd of clients doesn't shut the feed out" {
  the_feed = peer("feed", feed_port, 1000, [send(frames([add(1, :bid, 99, 5)]))])
  heard = play([the_feed] + crowd(client_port, 450))
  expect heard[0].acks() == [Ack(:accepted, 1)]
  expect heard.count(peer => not peer.was_closed()) == 1 + max_sessions_per_port
}

test "each port takes 200 connections, and has room again when one closes" {
  (port, request) = each((feed_port, frame(0, :cancel(1))), (client_port, copy "model\n".bytes))
  first = peer("first", port, 100, [Step { after_ms: 2000, action: :shutdown }])
  heard = play(
    [peer("refused", port, 1000, []), peer("later", port, 3000, [send(request)]), first]
      + crowd(port, 199)
  )
  expect heard[0].was_closed() and heard[2].was_closed()
  expect not heard[1].bytes.is_empty()
  expect heard.count(peer => not peer.was_closed()) == 200
}

test "a newcomer is answered at once if its own port has room, and is otherwise closed at once" {
  set_time_limit(120s)
  (port, other_port, request) = each(
    (feed_port, client_port, frame(0, :cancel(1))),
    (client_port, feed_port, copy "model\n".bytes),
  )
  (own, others) = (each(0, 199, 200, 201), each(0, 199, 200, 201))
  newcomer = peer("newcomer", port, 1000, [send(request)])
  peers = [newcomer] + crowd(port, own) + crowd(other_port, others)
  heard = play(peers, lasting: 2s, must_finish: false)[0]
  expect heard.was_closed() == (own >= 200)
  expect heard.bytes.is_empty() == (own >= 200)
}

test "when both ports are full, one more client is closed, and its request is never run" {
  leaver = peer("leaver", client_port, 100, [Step { after_ms: 10_000, action: :close }])
  extra =
    peer("extra", client_port, 1000, [send("pause\n"), Step { after_ms: 5000, action: :close }])
  later = peer("later", client_port, 20_000, [send("model\n")])
  peers = [extra, later, leaver] + crowd(feed_port, 200) + crowd(client_port, 199)
  heard = play(peers, must_finish: false)
  expect heard[1].lines()[0].contains(`"is_training":true`)
  expect heard[0].closed_at is some(at) and at < 2s
}

test "a peer that sent a malformed request gives up its place by closing, or by an hour of silence" {
  (closes, later_ms) = each((true, 3000), (false, 61m.ms()))
  closing: List<Step> = if closes { [Step { after_ms: 1000, action: :close }] } else { [] }
  bad = List.filled_by(200, i => peer("bad {i}", client_port, 100 + i, [send("?\n")] + closing))
  heard = play([peer("later", client_port, later_ms, [send("book\n")])] + bad, lasting: 62m)
  expect heard[0].lines() == [no_orders]
}

test "a connection is closed after an hour of silence, counted from its last request" {
  (port, request) = each((feed_port, frame(0, :cancel(1))), (client_port, copy "model\n".bytes))
  peers = [
    peer("silent", port, 100, []),
    peer("slow", port, 100, [Step { after_ms: 59m.ms(), action: :send(request) }]),
  ]
  heard = play(peers, lasting: 3h)
  expect heard[0].closed_at is some(at) and 60m <= at <= 60m + 5s
  expect not heard[1].bytes.is_empty()
  expect heard[1].closed_at is some(later) and 119m <= later <= 119m + 5s
}

test "a connection is closed after a minute of not reading its replies" {
  deep_book = frames(List.filled_by(2000, i => add(u64(i), :bid, u32(i), 1)))
  stall = each(55s, 65s)
  peers = [
    peer("feed", feed_port, 100, [send(deep_book)]),
    peer("stalled", client_port, 1000, [
      Step { action: :limit_reads(0, 1) },
      send("book 2000\n".repeat(60)),
      Step { after_ms: stall.ms(), action: :limit_reads(1 << 20, 1) },
    ]),
  ]
  heard = play(peers, lasting: 2m)
  expect heard[1].was_closed() == (stall > 1m)
  expect (heard[1].lines().size == 60) == (stall < 1m)
}

// Their acknowledgments are more than the server will buffer.
fn flood() -> List<u8> { frames(List.filled(200_000, Event.cancel(1))) }

test "the server stops reading from a feed that doesn't read its acknowledgments" {
  deaf = peer("feed", feed_port, 100, [Step { action: :limit_reads(0, 1) }, send(flood())])
  outcome = with_peers(30s, [], [deaf], (_, _) => [], run_server)
  expect outcome.unfinished_steps.size == 1
}

test "a shutdown acknowledges all that's saved to a feed that's behind with its reading"
    with Signal = FakeSignal { at_ms: 10_000 } {
  behind = peer("feed", feed_port, 100, [
    Step { action: :limit_reads(0, 1) },
    send(flood()),
    Step { after_ms: 11_000, action: :limit_reads(1 << 20, 1) },
  ])
  var heard = Heard {}
  _ = with_peers(30s, [], [behind], (_, received) => {
    heard.bytes.extend(received)
    received.clear()
    []
  }, run_server)

  with Engine = state_machine.new() {
    engine.run("data", () => {
      :report(found) = state_machine.look_up(Engine, :report(:model)) else panic("no report")
      :model(saved) = found.value else panic("wrong report")
      expect 100_000 < saved.sequence < 200_000
      expect heard.acks() == List.filled_by(Int(saved.sequence), i => Ack(:unknown_order, i + 1))
    })
  }
}

// ## Lost messages

fn loss_warnings(log: [Text]) -> List<Text> { log.filter(line => line.contains("may be lost")) }

// Returns the number that each warning gives, if it gives one.
fn warned_numbers(log: [Text]) -> List<Int?> {
  loss_warnings(log).map(line => line.words().filter_map(word => word.to_int()).first().map(n => n))
}

type Few = Int where 0 <= it <= 5
type Farewell = reset | shutdown | close | cut_off | malformed | silence | stay

// Each feed resends some of the earlier messages, sends some new ones and skips ahead. The new ones
// are rejected unless they're clears.
data Visit { resent: Few, new: Few, skips: Bool, clears: Bool, farewell: Farewell }

test "each feed that's reset gets one warning with its own last message, and no other peer does" (
  visits: [Visit; 3],
) with Log = FakeLog.new() {
  var peers: List<Client> = [
    peer("client", client_port, 100, [send("model\n"), Step { after_ms: 50, action: :reset }]),
  ]
  var last = 0, expected = List<Int?>()
  for i, visit in visits {
    var input = List<u8>()
    for sequence in max(last - visit.resent + 1, 0)..=last + visit.new {
      input.extend(frame(u64(sequence), if visit.clears { :clear } else { :cancel(1) }))
    }

    last += visit.new
    if visit.skips { input.extend(frame(u64(last + 2), :clear)) }

    // The later feeds have sent their messages by then.
    farewell: List<Step> = match visit.farewell {
      :reset => [Step { after_ms: 5000, action: :reset }]
      :shutdown => [Step { after_ms: 5000, action: :shutdown }]
      :close => [Step { after_ms: 5000, action: :close }]
      :cut_off => [send([1]), Step { after_ms: 5000, action: :shutdown }]
      :malformed => [send([0]), Step { after_ms: 5000, action: :close }]
      :silence => []
      :stay => [Step { after_ms: 50m.ms(), action: :send(frame(0, :clear)) }]
    }

    peers.push(peer("feed {i}", feed_port, 1000 * (i + 1), [send(input)] + farewell))
    if visit.farewell is :reset {
      expected.push(if visit.new > 0 { last } else { none })
    }
  }

  _ = play(peers, lasting: 70m)
  expect warned_numbers(Log.lines) == expected
}

// The feed's messages are more than the server takes before it stops reading.
test "however a feed that doesn't read is cut off, one warning gives the last message handled"
    with Log = FakeLog.new() {
  // It's reset, it's closed for not reading, it's reset during a stop, or a stop gives up on it.
  (reset_at, stop_at) = each<(Duration?, Duration)>((5s, 2m), (none, 2m), (11s, 10s), (none, 10s))
  var peers: List<Client> = [
    peer("feed", feed_port, 100, [Step { action: :limit_reads(0, 1) }, send(flood())]),
    peer("client", client_port, 4000, [send("model\n")]),
  ]
  if reset_at is some(at) {
    peers.push(Client { name: "feed", steps: [Step { after_ms: at.ms(), action: :reset }] })
  }

  with Signal = FakeSignal { at_ms: stop_at.ms() } {
    heard = play(peers, lasting: 3m, must_finish: false)
    handled = json.parse(heard[1].lines()[0]).at("sequence").int()
    expect 0 < handled < 200_000 and warned_numbers(Log.lines) == [handled]
  }
}
