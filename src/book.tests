import ./support/plain_market { PlainBook, SmallEvent, add }

fn book_of(events: [Event]) -> Book {
  var book = Book.new()
  for event in events { book.apply(event) }
  book
}

fn Book.pairs(self, side: Side, depth: Size = 100) -> List<(Int, Int)> {
  @levels(side, depth).map(level => (Int(level.price), level.quantity))
}

test "levels add up their orders, and come best first" {
  book =
    book_of([add(1, :bid, 98, 1), add(2, :bid, 99, 2), add(3, :bid, 99, 3), add(4, :ask, 101, 4)])
  expect book.pairs(:bid) == [(99, 5), (98, 1)]
  expect book.pairs(:bid, depth: 1) == [(99, 5)]
  expect book.pairs(:ask) == [(101, 4)]
}

test "an order at the other side's best price is a cross too" {
  var book = book_of([add(1, :bid, 99, 5), add(2, :ask, 101, 5)])
  crossing = each(add(3, :bid, 101, 1), add(3, :ask, 99, 1), :modify(1, 101, 5), :modify(2, 0, 5))
  expect book.apply(crossing) fails :would_cross
  expect book.pairs(:bid) == [(99, 5)] and book.pairs(:ask) == [(101, 5)]
}

test "the extreme prices and quantities fit" {
  most = u32.max_value()
  book = book_of([add(0, :bid, 0, most), add(1, :ask, most, most), add(2, :ask, most, most)])
  expect book.top().bid == Level { price: 0, quantity: most }
  expect book.top().ask == Level { price: most, quantity: 2 * Int(most) }
}

test "the book agrees with a plain list of orders, and so does a saved copy" (
  events: List<SmallEvent>,
) {
  var book = Book.new(), plain = PlainBook {}
  for small in events {
    match plain.apply(small.event()) {
      none => book.apply(small.event())
      some(expected) => expect book.apply(small.event()) fails rejection and rejection == expected
    }

    for side in Side.all { expect book.pairs(side) == plain.levels(side) }
  }

  loaded = bytes.try_decode<Book>(bytes.encode(book)) else panic("the book didn't load")
  expect loaded.orders == book.orders
  for side in Side.all { expect loaded.pairs(side) == plain.levels(side) }
}

test "saved orders that cross aren't loaded" {
  bid = Order { side: :bid, price: 5, quantity: 1 }
  expect Book.from_stand_in([(1, bid), (2, Order { ..bid, side: :ask })]) is none
}

test "saved orders that share an id aren't loaded" {
  bid = Order { side: :bid, price: 5, quantity: 1 }
  expect Book.from_stand_in([(1, bid), (1, bid)]) is none
}
