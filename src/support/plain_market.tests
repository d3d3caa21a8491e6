// A slow, obvious market to compare the real one with, and small events that often collide.
import random
import ../event { Event, Order, OrderId, Price, Quantity, Rejection, Side }

type Few = u8 where 1 <= it <= 6

pub type SmallEvent =
  | add(id: Few, side: Side, price: Few, quantity: Few)
  | modify(id: Few, price: Few, quantity: Few)
  | cancel(id: Few)
  | trade(id: Few, quantity: Few)

pub fn SmallEvent.event(self) -> Event {
  match self {
    :add(id, side, price, quantity) => :add(id, Order { side, price, quantity })
    :modify(id, price, quantity) => :modify(id, price, quantity)
    :cancel(id) => :cancel(id)
    :trade(id, quantity) => :trade(id, quantity)
  }
}

pub fn add(id: OrderId, side: Side, price: Price, quantity: Quantity) -> Event {
  :add(id, Order { side, price, quantity })
}

pub data PlainBook { orders: List<(OrderId, Order)> = [] }

// Makes the change on a copy, and keeps that unless it's crossed.
pub fn PlainBook.apply(edit self, event: Event) -> Rejection? {
  id = match event {
    :add(id, _) | :modify(id, _, _) | :cancel(id) | :trade(id, _) => id
    :clear => {
      @orders.clear()
      return none
    }
  }

  var orders = @orders.filter(entry => entry.0 != id)
  match (event, @orders.first_where(entry => entry.0 == id).map(entry => entry.1)) {
    (:add(_, order), none) => orders.push((id, order))
    (:add(_, _), some(_)) => return :duplicate_order
    (_, none) => return :unknown_order
    (:modify(_, price, quantity), some(was)) => orders.push((id, Order { ..was, price, quantity }))
    (:cancel(_) | :clear, some(_)) => {}
    (:trade(_, filled), some(was)) => {
      left = Int(was.quantity) - filled
      if left < 0 { return :overfill }
      if left > 0 { orders.push((id, Order { ..was, quantity: u32(left) })) }
    }
  }

  after = PlainBook { orders }
  if after.best(:bid) is some(bid) and after.best(:ask) is some(ask) and bid.0 >= ask.0 {
    return :would_cross
  }

  @orders = after.orders
  none
}

// Returns each price and its total quantity, the best first.
pub fn PlainBook.levels(self, side: Side) -> List<(Int, Int)> {
  orders = @orders.map(entry => entry.1).filter(order => order.side == side)
  var prices = orders.map(order => Int(order.price)).sorted()
  prices.dedup()
  if side is :bid { prices.reverse() }
  prices.map(price => {
    (price, orders.filter(order => order.price == price).sum(order => Int(order.quantity)))
  })
}

pub fn PlainBook.best(self, side: Side) -> (Int, Int)? { @levels(side).first().map(level => level) }

pub fn PlainBook.mid(self) -> F64? { F64((try @best(:bid)).0 + (try @best(:ask)).0) / 2.0 }

// The paper's formula. An empty side has no quantity, at a price that's worse than any other.
pub fn plain_contribution(before: PlainBook, after: PlainBook) -> Int {
  (old_bid, old_bid_size) = before.best(:bid) else (-1, 0)
  (bid, bid_size) = after.best(:bid) else (-1, 0)
  (old_ask, old_ask_size) = before.best(:ask) else (1 << 40, 0)
  (ask, ask_size) = after.best(:ask) else (1 << 40, 0)
  var total = 0
  if bid >= old_bid { total += bid_size }
  if bid <= old_bid { total -= old_bid_size }
  if ask <= old_ask { total -= ask_size }
  if ask >= old_ask { total += old_ask_size }
  total
}

// Random events among a dozen orders. About half of them are accepted.
pub fn random_events(seed: u64, count: Size) -> List<Event> {
  var rng = random.new(seed)
  List.filled_by(count, _ => {
    id = u64(rng.below(12))
    side: Side = if id % 2 == 0 { :bid } else { :ask }
    price = u32(rng.below(6) + if side is :bid { 96 } else { 100 })
    quantity = u32(1 + rng.below(9))
    match rng.below(6) {
      0 | 1 => add(id, side, price, quantity)
      2 | 3 => :modify(id, price, quantity)
      4 => :trade(id, quantity)
      else => :cancel(id)
    }
  })
}
