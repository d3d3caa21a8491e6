// Order-flow imbalance, as Cont, Kukanov and Stoikov define it in "The Price Impact of Order Book
// Events" (2014), added up over rolling windows.
import bytes { Bytes }
import ./book { Level, Top }
import ./event { Side }

// Returns what one event adds to the imbalance, given the best levels before and after it. Buying
// pressure is positive.
pub fn contribution(before: Top, after: Top) -> Int {
  proved require before.fits() and after.fits()

  // This is the paper's formula, for a book with two sides.
  claim if (before.bid, after.bid, before.ask, after.ask)
      is (some(old_bid), some(bid), some(old_ask), some(ask)) {
    result
      == only_if(bid.price >= old_bid.price, bid.quantity)
        - only_if(bid.price <= old_bid.price, old_bid.quantity)
        - only_if(ask.price <= old_ask.price, ask.quantity)
        + only_if(ask.price >= old_ask.price, old_ask.quantity)
  }

  // It holds for an empty side too, as one with no quantity, at a price that's worse than any
  // other.
  claim result == inflow(:bid, before.bid, after.bid) - inflow(:ask, before.ask, after.ask)

  // An event away from the best prices is never counted as pressure.
  claim if before == after { result == 0 }

  pressure(:bid, before.bid, after.bid) - pressure(:ask, before.ask, after.ask)
}

// The quantity that joined one side's best level, or minus the quantity that left it.
fn pressure(side: Side, before: Level?, after: Level?) -> Int {
  proved require book.fits(before) and book.fits(after)

  was = before else return after?.quantity else 0
  now = after else return -was.quantity
  if now.price == was.price { return now.quantity - was.quantity }
  has_improved = if side is :bid { now.price > was.price } else { now.price < was.price }
  if has_improved { now.quantity } else { -was.quantity }
}

// The contributions of the last `length` events, oldest first. A level holds under 2^52, so the sum
// of a window of up to 2,000 events fits in an Int.
pub type Window {
  pub readonly length: WindowLength,
  pub readonly contributions: Deque<Int> = Deque(),
  pub readonly imbalance: Int = 0,
}
  // **The sum.** A window's imbalance is the sum of the contributions that are inside it.
  claim @imbalance == @contributions.into_list().sum()
  claim @contributions.size <= @length

pub Window is Bytes

pub type WindowLength = Int where 1 <= it <= 2000

pub fn Window.new(length: WindowLength) -> Window { Window { length } }

pub fn Window.push(edit self, contribution: Int) {
  // The new event enters the window, and only the oldest leaves, once the window is full.
  claim has_rolled(old self, self, contribution)

  if @contributions.size == @length {
    @imbalance -= @contributions.pop_front() else panic("a full window isn't empty")
  }

  @contributions.push_back(contribution)
  @imbalance += contribution
}

pub fn Window.clear(edit self) {
  claim is_emptied(old self, self)

  self = Window.new(@length)
}

// ## The terms of the claims

spec fn only_if(condition: Bool, quantity: Int) -> Int {
  if condition { quantity } else { 0 }
}

spec fn inflow(side: Side, before: Level?, after: Level?) -> Int {
  only_if(rank(side, after) >= rank(side, before), after?.quantity else 0)
    - only_if(rank(side, after) <= rank(side, before), before?.quantity else 0)
}

// A better price has a higher rank.
spec fn rank(side: Side, best: Level?) -> Int {
  level = best else return -(1 << 32)
  if side is :bid { Int(level.price) } else { -Int(level.price) }
}

pub spec fn is_emptied(before: Window, after: Window) -> Bool {
  after.length == before.length and after.contributions.size == 0 and after.imbalance == 0
}

pub spec fn has_rolled(before: Window, after: Window, contribution: Int) -> Bool {
  after.length == before.length
    and after.contributions.into_list()
      == (before.contributions.into_list() + [contribution]).last_items(before.length)
}
