// The feed's binary format. README.md has the layout, in which every number is big-endian.
must not panic

part proofs/feed

import ./event { Event, Message, Order, Quantity, Rejection, Side }

// A frame's first byte gives its kind, and so its size. None of these can begin HTTP, TLS or STUN,
// so a web page can't make a browser send events.
table Kind | code: u8 | size: Size {
  add      | 1        | 26
  modify   | 2        | 25
  cancel   | 3        | 17
  trade    | 4        | 21
  clear    | 5        | 9
}

fn kind_of(code: u8) -> Kind? {
  Kind.all.first_where(kind => kind.code == code).map(kind => kind)
}

// Returns the size of a frame that begins with this byte, or none if no frame does.
pub fn frame_size(first_byte: u8) -> Size? { kind_of(first_byte)?.size }

pub fn encode(message: Message) -> List<u8> {
  claim result == layout(message)

  match message.event {
    :add(id, order) => {
      var frame = header(:add, message.sequence, id)
      frame.push(if order.side is :bid { 0 } else { 1 })
      frame.put_be32(order.price)
      frame.put_be32(order.quantity)
      frame
    }
    :modify(id, price, quantity) => {
      var frame = header(:modify, message.sequence, id)
      frame.put_be32(price)
      frame.put_be32(quantity)
      frame
    }
    :cancel(id) => header(:cancel, message.sequence, id)
    :trade(id, quantity) => {
      var frame = header(:trade, message.sequence, id)
      frame.put_be32(quantity)
      frame
    }
    :clear => concat([[Kind.clear.code], message.sequence.be_bytes()])
  }
}

fn header(kind: Kind, sequence: u64, id: u64) -> List<u8> {
  var frame: List<u8> = [kind.code]
  frame.put_be64(sequence)
  frame.put_be64(id)
  frame
}

// Returns none unless `frame` is exactly one well-formed message.
pub fn decode(frame: [u8]) -> Message? {
  claim never panics
  claim if result is some(message) { frame == layout(message) }
  claim every message: Message {
    if frame == layout(message) { result == message }
  }

  kind = try kind_of(try frame.first())
  if frame.size != kind.size { return none }
  id = frame.be64(9)  // A clear has none.
  proof is_its_fields(frame, kind)
  event: Event = match kind {
    :add => {
      side = try side_at(frame, 17)
      :add(try id, Order { side, price: try frame.be32(18), quantity: try quantity_at(frame, 22) })
    }
    :modify => :modify(try id, try frame.be32(17), try quantity_at(frame, 21))
    :cancel => :cancel(try id)
    :trade => :trade(try id, try quantity_at(frame, 17))
    :clear => :clear
  }

  Message { sequence: try frame.be64(1), event }
}

fn side_at(frame: [u8], at: Size) -> Side? {
  match try frame.get(at) {
    0 => :bid
    1 => :ask
    else => none
  }
}

fn quantity_at(frame: [u8], at: Size) -> Quantity? { Quantity.of(try frame.be32(at)) }

// **Round trip.** Decoding an encoded message gives back the same message, and the first byte tells
// a reader exactly where that message ends.
pub proof fn messages_read_back(message: Message) {
  claim decode(encode(message)) == message
  claim frame_size(encode(message)[0]) == encode(message).size
}

// Returns true unless `input` is empty, or is the start of a frame whose rest is still to come.
pub fn has_frame(input: [u8]) -> Bool {
  claim never panics

  // A whole message is never overlooked, and part of one is never mistaken for a malformed frame.
  claim every message: Message {
    if layout(message).is_prefix_of(input) { result }
  }

  claim every message: Message {
    if input.is_prefix_of(layout(message)) and input.size < layout(message).size { not result }
  }

  first_byte = input.first() else return false
  size = frame_size(first_byte) else return true
  size <= input.size
}

// Removes the whole messages from the front of `input`, up to the first malformed one. So if
// `has_frame(input)` is still true afterward, that frame is malformed.
pub fn take_messages(edit input: List<u8>) -> List<Message> {
  claim never panics

  // No message is invented, dropped or reordered, and the rest of the input is kept.
  claim old input == result.flat_map(message => layout(message)) + input

  // No whole message is left waiting.
  claim every message: Message { not layout(message).is_prefix_of(input) }

  var messages = List<Message>(), at: Size = 0
  while input.get(at) is some(first_byte)
      and frame_size(first_byte) is some(size)
      and input.slice(at, at + size) is some(frame)
      and decode(frame) is some(message) {
    invariant at <= input.size and input[..at] == messages.flat_map(each => layout(each))

    messages.push(message)
    at += size
  }

  input.remove_range(0, at)
  messages
}

// ## Acknowledgments

pub type Status = accepted | rejected(Rejection) | duplicate | gap | unavailable | malformed

table status_code(status: Status) -> u8 {
  :accepted                   => 0
  :rejected(:would_cross)     => 1
  :rejected(:unknown_order)   => 2
  :rejected(:duplicate_order) => 3
  :rejected(:overfill)        => 4
  :rejected(:book_full)       => 5
  :duplicate                  => 6
  :gap                        => 7
  :unavailable                => 8
  :malformed                  => 9
}

// Every message up to `last_saved` is on disk. It's 0 if the engine didn't say how far it has got.
pub fn encode_ack(status: Status, last_saved: u64) -> List<u8> {
  var ack: List<u8> = [status_code(status)]
  ack.put_be64(last_saved)
  ack
}

// ## The terms of the claims

// The table in README.md.
spec fn layout(message: Message) -> [u8] {
  sequence = big_endian_bytes(message.sequence, 8)
  match message.event {
    :add(id, order) => {
      [1]
        + sequence
        + big_endian_bytes(id, 8)
        + [if order.side is :bid { 0 } else { 1 }]
        + big_endian_bytes(order.price, 4)
        + big_endian_bytes(order.quantity, 4)
    }
    :modify(id, price, quantity) => {
      [2]
        + sequence
        + big_endian_bytes(id, 8)
        + big_endian_bytes(price, 4)
        + big_endian_bytes(quantity, 4)
    }
    :cancel(id) => [3] + sequence + big_endian_bytes(id, 8)
    :trade(id, quantity) => [4] + sequence + big_endian_bytes(id, 8) + big_endian_bytes(quantity, 4)
    :clear => [5] + sequence
  }
}
