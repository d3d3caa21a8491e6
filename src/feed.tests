import codec

fn decode_hex(text: Str) -> Message? {
  decode(codec.from_hex(text.replace(" ", "")) else panic("that isn't hex"))
}

fn event_of(text: Str) -> Event? { decode_hex(text)?.event }

test "each kind has the layout that README.md gives" {
  expect decode_hex("03 0102030405060708 1112131415161718")
    == Message { sequence: 0x0102030405060708, event: :cancel(0x1112131415161718) }
  expect event_of("01 0000000000000001 0000000000000007 00 00000100 00000005")
    == :add(7, Order { side: :bid, price: 256, quantity: 5 })
  expect event_of("01 0000000000000001 0000000000000007 01 00000100 00000005")
    == :add(7, Order { side: :ask, price: 256, quantity: 5 })
  expect event_of("02 0000000000000001 0000000000000007 00000100 00000005") == :modify(7, 256, 5)
  expect event_of("04 0000000000000001 0000000000000007 00000005") == :trade(7, 5)
  expect decode_hex("05 0102030405060708")
    == Message { sequence: 0x0102030405060708, event: :clear }
}

test "a bad kind, side, quantity or size is malformed" {
  frame = each(
    "",
    "06 0000000000000001 0000000000000007",
    "06 0000000000000001",
    "05 0000000000000001 0000000000000007",
    "05 00000000000000",
    "01 0000000000000001 0000000000000007 02 00000100 00000005",
    "01 0000000000000001 0000000000000007 00 00000100 00000000",
    "02 0000000000000001 0000000000000007 00000100 00000000",
    "04 0000000000000001 0000000000000007 00000000",
    "03 0000000000000001 00000000000000",
    "03 0000000000000001 0000000000000007 00",
  )
  expect decode_hex(frame) is none
}

test "a damaged frame is malformed, or is exactly another message" (
  message: Message,
  at: u8,
  byte: u8,
) {
  var frame = encode(message)
  expect decode(frame) == message

  frame[Int(at) % frame.size] = byte
  if decode(frame) is some(other) { expect encode(other) == frame }
}
