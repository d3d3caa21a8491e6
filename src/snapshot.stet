// How a State is saved: a row at a time, so that saving a book needs little memory beyond its own.
import bytes { Bytes }
import server/state_machine
import ./event { Order, OrderId }
import ./state { State }

const orders_per_row = 1000

// What the engine holds. It's damaged if the orders that were loaded don't make a book.
pub type Stored { pub state: State, pub readonly is_damaged: Bool = false }

pub fn Stored.new() -> Stored { Stored { state: State.new() } }

// The first row is the state with no orders in its book, and the others have the orders.
pub type SavedRow = rest(State) | orders(List<(OrderId, Order)>)
pub SavedRow is Bytes

pub Stored is state_machine.InRows {
  Row = SavedRow

  fn each_row(self, save: fn(take SavedRow)) {
    if @is_damaged { panic("the data is damaged, and a snapshot would hide that") }

    save(:rest(@state.without_orders()))
    size = @state.book.orders.size
    for from in 0..size by orders_per_row {
      save(:orders(@state.book.saved_orders(from, min(from + orders_per_row, size))))
    }
  }

  fn restore(edit self, row: SavedRow) {
    match row {
      :rest(state) => @state = state
      :orders(orders) => if not @state.restore_orders(orders) { @is_damaged = true }
    }
  }

  // Earlier builds saved the State in one piece.
  fn restore_whole(edit self, saved: [u8]) -> Bool {
    @state = bytes.try_decode<State>(saved) else return false
    true
  }
}

// **Saving and loading** gives back any part of a book. The row around it is only tested.
pub proof fn orders_read_back(orders: List<(OrderId, Order)>) {
  claim bytes.try_decode<List<(OrderId, Order)>>(bytes.encode(orders)) == orders
}
