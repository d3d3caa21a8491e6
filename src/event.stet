// What can happen in the market, and why the book may reject it.
import bytes { Bytes }

pub type OrderId = u64
pub type Price = u32  // in ticks
pub type Quantity = u32 where it > 0

pub type Side = bid | ask

pub data Order { side: Side, price: Price, quantity: Quantity }
pub Order is Bytes

pub type Event =
  | add(id: OrderId, order: Order)
  | modify(id: OrderId, price: Price, quantity: Quantity)  // The order stays on its side.
  | cancel(id: OrderId)
  | trade(id: OrderId, quantity: Quantity)  // This much of a resting order was filled.
  | clear                                   // The day is over, and every order is gone.

pub type Rejection = would_cross | unknown_order | duplicate_order | overfill | book_full

// The feed numbers its messages 1, 2, 3 and so on, for the whole life of the saved data.
pub data Message { sequence: u64, event: Event }
pub Message is Bytes
