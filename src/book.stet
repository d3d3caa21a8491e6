// The limit order book: the resting orders, and the total quantity at each price.
part proofs/book

import bytes { Bytes }
import sorted { SortedMap }
import ./event { Event, Order, OrderId, Price, Quantity, Rejection, Side }

pub const max_orders = 1_000_000

pub type Orders = Map<OrderId, Order>
type Totals = SortedMap<Price, Int>

pub data Level { price: Price, quantity: Int }

// The best level on each side, which is none if that side is empty.
pub data Top { bid: Level?, ask: Level? }

pub fn Top.mid_in_half_ticks(self) -> Int? { Int((try @bid).price) + (try @ask).price }

// It's a whole number of half ticks, so the float is exact.
pub fn Top.mid(self) -> F64? { F64(try @mid_in_half_ticks()) / 2.0 }

pub fn Top.depth(self) -> Int? {
  proved require @fits()

  (try @bid).quantity + (try @ask).quantity
}

pub type Book { pub readonly orders: Orders, bids: Totals, asks: Totals }
  // **Never crossed.** Every resting bid is below every resting ask.
  claim every _, order in @orders { not crosses_any(@orders, order.side, order.price) }

  claim @bids.is_valid() and @asks.is_valid()
  claim totals_agree(@bids, @orders, :bid) and totals_agree(@asks, @orders, :ask)
  claim @orders.size <= max_orders

pub fn Book.new() -> Book {
  Book { orders: Map(), bids: SortedMap.new(), asks: SortedMap.new() }
}

// ## Reading

pub fn Book.top(self) -> Top {
  claim is_best(result.bid, @orders, :bid) and is_best(result.ask, @orders, :ask)
  claim if result.bid is some(bid) and result.ask is some(ask) { bid.price < ask.price }
  claim result.fits()

  Top { bid: best_level(@bids, @orders, :bid), ask: best_level(@asks, @orders, :ask) }
}

fn best_level(totals: Totals, orders: Orders, side: Side) -> Level? {
  proved require totals.is_valid() and totals_agree(totals, orders, side)
  claim is_best(result, orders, side)
  claim if orders.size <= max_orders { fits(result) }

  // No order on this side is missing from the totals, so none can be better than their best.
  prove every _, order in orders {
    if order.side == side { totals.has(order.price) }
  }

  best = try if side is :bid { totals.last() } else { totals.first() }
  Level { price: best.key, quantity: best.value }
}

// Returns up to `depth` levels of one side, the best first.
pub fn Book.levels(self, side: Side, depth: Size) -> List<Level> {
  claim are_best_levels(result, @orders, side, depth)

  match side {
    :bid => best_levels(@bids, @orders, :bid, depth)
    :ask => best_levels(@asks, @orders, :ask, depth)
  }
}

fn best_levels(totals: Totals, orders: Orders, side: Side, depth: Size) -> List<Level> {
  proved require totals.is_valid() and totals_agree(totals, orders, side)
  claim are_best_levels(result, orders, side, depth)

  spec all = totals.entries()
  best_first = if side is :bid { totals.iter().descending() } else { totals.iter() }
  var levels = List<Level>()
  for entry in best_first {
    invariant _rest.entries()
      == if side is :bid { all[..all.size - levels.size] } else { all[levels.size..] }

    // So far, the levels are a copy of the entries at the best end.
    invariant are_first_entries(levels, totals, side)

    if levels.size == depth { break }
    levels.push(Level { price: entry.key, quantity: entry.value })
  }

  proof first_entries_are_best(levels, totals, orders, side, depth)
  levels
}

// ## Changing

pub fn Book.apply(edit self, event: Event) fails Rejection {
  // An event is accepted exactly when it makes sense and wouldn't cross a resting order.
  claim succeeds == is_acceptable(old @orders, event)

  // It changes the order that it names, and no other. A clear removes them all.
  claim if succeeds { has_applied(old @orders, @orders, event) }

  // A rejected event leaves the book untouched.
  claim if fails { identical(self, old self) }

  // The reason that it's given is true.
  claim if fails reason { has_fault(old @orders, event, reason) }

  match event {
    :add(id, order) => {
      if @orders.has(id) { fail :duplicate_order }
      if @would_cross(order) { fail :would_cross }
      if @orders.size >= max_orders { fail :book_full }
      @insert(id, order)
    }
    :modify(id, price, quantity) => {
      order = Order { side: @order(id).side, price, quantity }
      if @would_cross(order) { fail :would_cross }
      @remove(id)
      @insert(id, order)
    }
    :cancel(id) => {
      if not @orders.has(id) { fail :unknown_order }
      @remove(id)
    }
    :trade(id, quantity) => {
      order = @order(id)
      if quantity > order.quantity { fail :overfill }
      @remove(id)
      if quantity < order.quantity {
        @insert(id, Order { ..order, quantity: order.quantity - quantity })
      }
    }
    :clear => self = Book.new()
  }
}

fn Book.order(self, id: OrderId) -> Order fails Rejection {
  @orders.get(id) else fail :unknown_order
}

fn Book.would_cross(self, order: Order) -> Bool {
  claim result == crosses_any(@orders, order.side, order.price)

  top = @top()
  match order.side {
    :bid => top.ask is some(best) and order.price >= best.price
    :ask => top.bid is some(best) and order.price <= best.price
  }
}

fn Book.insert(edit self, id: OrderId, order: Order) {
  proved require not @orders.has(id) and @orders.size < max_orders
  proved require not crosses_any(@orders, order.side, order.price)

  proof resting_counts_orders(@orders, order.side, order.price)
  @orders[id] = order
  match order.side {
    :bid => change_total(edit @bids, order.price, order.quantity)
    :ask => change_total(edit @asks, order.price, order.quantity)
  }
}

fn Book.remove(edit self, id: OrderId) {
  proved require @orders.has(id)
  claim @orders.size == old @orders.size - 1 and not @orders.has(id)
  claim every other: OrderId {
    other == id or @orders.get(other) == (old @orders).get(other)
  }

  proof resting_counts_orders(@orders, @orders[id].side, @orders[id].price)
  order = @orders.swap_remove(id) else panic("the order is in the book")
  match order.side {
    :bid => change_total(edit @bids, order.price, -Int(order.quantity))
    :ask => change_total(edit @asks, order.price, -Int(order.quantity))
  }
}

fn change_total(edit totals: Totals, price: Price, change: Int) {
  total = (totals.get(price) else 0) + change
  _ = if total == 0 { totals.remove(price) } else { totals.put(price, total) }
}

// ## Saving and loading

// Only the orders are saved, and snapshot.stet saves them in parts. This returns those from
// position `from` up to `to`.
pub fn Book.saved_orders(self, from: Size, to: Size) -> List<(OrderId, Order)> {
  require from <= to <= @orders.size
  claim result == @listed()[from..to]

  List.filled_by(to - from, i => (@orders.key_at(from + i), @orders.value_at(from + i)))
}

// Adds the next part of a saved book, which rebuilds the totals. Returns false if any of its orders
// is rejected.
pub fn Book.restore(edit self, orders: [(OrderId, Order)]) -> Bool {
  claim never panics except [sorted.SortedMap.count_one_more]

  // However a book was cut into parts, each part in turn is loaded, all of it.
  claim if result { @listed() == old @listed() + orders }
  claim every saved: Book {
    if (old @listed() + orders).is_prefix_of(saved.listed()) { result }
  }

  spec before = @listed()
  for done, (id, order) in orders {
    invariant @listed() == before + orders[..done]

    @apply(:add(id, order)) catch _ { return false }
  }

  true
}

// Inside a State, a book is written whole, as a single part. Earlier builds saved all their orders
// that way, and their data still has to open. This build only uses it for the empty book that's in
// a snapshot's first row.
pub Book is Bytes

pub Book is StandIn {
  fn stand_in(self) -> List<(OrderId, Order)> { @saved_orders(0, @orders.size) }

  fn from_stand_in(take orders: List<(OrderId, Order)>) -> Book? {
    claim never panics except [sorted.SortedMap.count_one_more]

    // The orders of any book are loaded, all of them.
    claim every saved: Book {
      if orders == saved.listed() { result is some(book) and book.listed() == orders }
    }

    var book = Book.new()
    if book.restore(orders) { book } else { none }
  }
}

// **Saved whole,** a book gives back the same orders, and so, by Book's claims, the same levels.
pub proof fn books_read_back(book: Book) {
  claim bytes.try_decode<List<(OrderId, Order)>>(bytes.encode(book.stand_in())) is some(saved)
    and Book.from_stand_in(saved) is some(loaded)
    and loaded.orders == book.orders
}

// ## The terms of the claims

spec fn is_at(order: Order, side: Side, price: Price) -> Bool {
  order.side == side and order.price == price
}

spec fn resting(orders: Orders, side: Side, price: Price) -> Int {
  orders.values().sum(order => if is_at(order, side, price) { Int(order.quantity) } else { 0 })
}

// Each price has the total of the orders there, and a price with no orders has no entry.
spec fn totals_agree(totals: Totals, orders: Orders, side: Side) -> Bool {
  every price: Price {
    (totals.get(price) else 0) == resting(orders, side, price) and totals.get(price) != 0
  }
}

pub spec fn Top.fits(self) -> Bool { fits(@bid) and fits(@ask) }

// A level is never empty, and has at most a million u32s.
pub spec fn fits(best: Level?) -> Bool {
  if best is some(level) { 0 < level.quantity < 1 << 52 } else { true }
}

spec fn is_best(best: Level?, orders: Orders, side: Side) -> Bool {
  level = best else return every _, order in orders { order.side != side }
  level.quantity == resting(orders, side, level.price)
    and (any _, order in orders { is_at(order, side, level.price) })
    and every _, order in orders {
      if order.side == side {
        if side is :bid { order.price <= level.price } else { order.price >= level.price }
      }
    }
}

pub spec fn are_best_levels(levels: [Level], orders: Orders, side: Side, depth: Int) -> Bool {
  levels.size <= depth
    // Each has the total of the orders at its price, and isn't empty.
    and (every level in levels {
      level.quantity == resting(orders, side, level.price) and level.quantity > 0
    })
    // The best comes first, and no price comes twice.
    and (every j in 0..levels.size {
      every i in 0..j { is_better(side, levels[i].price, levels[j].price) }
    })
    // An order is left out only if there are `depth` better levels.
    and every _, order in orders {
      if order.side == side and not any level in levels { level.price == order.price } {
        levels.size == depth and every level in levels { is_better(side, level.price, order.price) }
      }
    }
}

spec fn is_better(side: Side, price: Price, other: Price) -> Bool {
  if side is :bid { price > other } else { price < other }
}

spec fn crosses_any(orders: Orders, side: Side, price: Price) -> Bool {
  any _, other in orders {
    other.side != side and if side is :bid { price >= other.price } else { price <= other.price }
  }
}

pub spec fn is_acceptable(orders: Orders, event: Event) -> Bool {
  match event {
    :add(id, order) => {
      not orders.has(id)
        and orders.size < max_orders
        and not crosses_any(orders, order.side, order.price)
    }
    :modify(id, price, _) => {
      orders.get(id) is some(order) and not crosses_any(orders, order.side, price)
    }
    :cancel(id) => orders.has(id)
    :trade(id, quantity) => orders.get(id) is some(order) and quantity <= order.quantity
    :clear => true
  }
}

pub spec fn has_fault(orders: Orders, event: Event, fault: Rejection) -> Bool {
  match (fault, event) {
    (:would_cross, :add(_, order)) => crosses_any(orders, order.side, order.price)
    (:would_cross, :modify(id, price, _)) => {
      orders.get(id) is some(order) and crosses_any(orders, order.side, price)
    }
    (:unknown_order, :modify(id, _, _) | :cancel(id) | :trade(id, _)) => not orders.has(id)
    (:duplicate_order, :add(id, _)) => orders.has(id)
    (:overfill, :trade(id, quantity)) => orders.get(id) is some(order) and quantity > order.quantity
    (:book_full, :add(_, _)) => orders.size == 1_000_000  // as README.md promises
    else => false
  }
}

pub spec fn has_applied(before: Orders, after: Orders, event: Event) -> Bool {
  every id: OrderId { after.get(id) == order_after(event, id, before.get(id)) }
}

spec fn order_after(event: Event, id: OrderId, before: Order?) -> Order? {
  match event {
    :add(named, order) if named == id => order
    :modify(named, price, quantity) if named == id => Order { ..try before, price, quantity }
    :cancel(named) if named == id => none
    :trade(named, filled) if named == id => {
      order = try before
      if filled >= order.quantity { return none }
      Order { ..order, quantity: order.quantity - filled }
    }
    :clear => none
    else => before
  }
}

pub spec fn Book.listed(self) -> [(OrderId, Order)] {
  @orders.entry_list().map(entry => (entry.key, entry.value))
}
