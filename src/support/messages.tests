// The feed's side of its protocol: numbering and encoding events, and reading acknowledgments.
import ../event { Event, Message }
import ../feed
import ./plain_market { add }

// The last two events each make a prediction of 0, and the last is a move of 10.
pub fn opening() -> List<Event> {
  [add(1, :bid, 100, 5), add(2, :ask, 200, 5), add(3, :bid, 90, 1), add(4, :bid, 120, 5)]
}

pub fn quotes_around_100() -> List<Event> { [add(1, :bid, 99, 5), add(2, :ask, 101, 5)] }

pub fn numbered(events: [Event], first: u64 = 1) -> List<Message> {
  List.filled_by(events.size, i => Message { sequence: first + u64(i), event: events[i] })
}

pub fn frames(events: [Event], first: u64 = 1) -> List<u8> {
  numbered(events, first).flat_map(message => feed.encode(message))
}

pub fn frame(sequence: u64, event: Event) -> List<u8> { frames([event], sequence) }

// The codes come from README.md, and not from the server's own table, which they check.
pub table Status  | code: u8 {
  accepted        | 0
  would_cross     | 1
  unknown_order   | 2
  duplicate_order | 3
  overfill        | 4
  book_full       | 5
  duplicate       | 6
  gap             | 7
  unavailable     | 8
  malformed       | 9
}

pub data Ack { status: Status, last_saved: Int }

pub fn Ack.new(status: Status, last_saved: Int) -> Ack { Ack { status, last_saved } }

pub const ack_size = 9

// One that a crash cut off is left out.
pub fn decode_acks(bytes: [u8]) -> List<Ack> {
  bytes.chunks(ack_size).filter_map(ack => {
    status = Status.all.first_where(known => known.code == ack[0]) else panic("no such status")
    Ack(status, Int(try ack.be64(1)))
  })
}
