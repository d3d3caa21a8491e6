import ./event { Price }

fn level(price: Price, quantity: Int) -> Level? { Level { price, quantity } }

test pressure {
  :bid, level(99, 5), level(99, 8)   => 3
  :bid, level(99, 5), level(100, 2)  => 2
  :bid, level(99, 5), level(98, 7)   => -5
  :ask, level(101, 5), level(100, 2) => 2
  :ask, level(101, 5), level(102, 7) => -5
  :bid, none, level(99, 4)           => 4
  :ask, level(101, 4), none          => -4
  :ask, none, none                   => 0
}

test "a trade at the best ask is buying pressure" {
  before = Top { bid: level(99, 5), ask: level(101, 5) }
  expect contribution(before, Top { ..before, ask: level(101, 2) }) == 3
}

test "a window forgets its oldest event once it's full" {
  var window = Window.new(3)
  imbalances = [1, 10, -100, 1000, 0].map(contribution => {
    window.push(contribution)
    window.imbalance
  })

  expect imbalances == [1, 11, -89, 910, 900]
}

test "the longest window holds the largest contributions" {
  largest = book.max_orders * Int(u32.max_value()) * each(1, -1)
  var window = Window.new(2000)
  for _ in 0..2001 { window.push(largest) }
  expect window.imbalance == 2000 * largest
}

// It's written as a Window is, but it has no rules.
pub data UncheckedWindow is Bytes { length: Int, contributions: List<Int>, imbalance: Int }

fn is_loaded(length: Int, contributions: [Int], imbalance: Int) -> Bool {
  saved = bytes.encode(UncheckedWindow { length, contributions, imbalance })
  bytes.try_decode<Window>(saved) is not none
}

test is_loaded {
  3, [1, 2, 3], 6                           => true
  3, [1, 2, 3], 7                           => false
  2, [1, 2, 3], 6                           => false
  0, [], 0                                  => false
  2001, [], 0                               => false
  3, [Int.max_value(), Int.max_value()], -2 => false
}
