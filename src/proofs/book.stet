// The lemmas behind the book's claims.
part of book

proof fn resting_counts_orders(orders: Orders, side: Side, price: Price) {
  claim resting(orders, side, price) >= 0
  claim resting(orders, side, price) <= orders.size * u32.max_value()
  claim (resting(orders, side, price) > 0) == any _, order in orders { is_at(order, side, price) }
}

// The place among the entries, which go by rising price, of the level that has `rank` better ones.
spec fn place(totals: Totals, side: Side, rank: Int) -> Int {
  if side is :bid { totals.entries().size - 1 - rank } else { rank }
}

spec fn are_first_entries(levels: [Level], totals: Totals, side: Side) -> Bool {
  levels.size <= totals.entries().size and every rank, level in levels {
    entry = totals.entries()[place(totals, side, rank)]
    level.price == entry.key and level.quantity == entry.value
  }
}

// The entries are sorted and agree with the orders, so those at the best end are the best levels.
proof fn first_entries_are_best(
  levels: [Level],
  totals: Totals,
  orders: Orders,
  side: Side,
  depth: Int,
) {
  require totals.is_valid() and totals_agree(totals, orders, side)
  require are_first_entries(levels, totals, side)
  require levels.size == min(depth, totals.entries().size)
  claim are_best_levels(levels, orders, side, depth)

  all = totals.entries()
  totals.is_ascending_when_valid()
  prove every j in 0..all.size {
    every i in 0..j { all[i].key < all[j].key }
  }

  prove every level in levels { totals.get(level.price) == level.quantity }

  prove every _, order in orders {
    if order.side == side { totals.has(order.price) }
  }

  prove every _, order in orders {
    if order.side == side and not any level in levels { level.price == order.price } {
      levels.size == depth and every level in levels { is_better(side, level.price, order.price) }
    }
  } by {
    if order.side == side {
      at = sorted.index_of(all, order.price)
      rank = place(totals, side, at)
      prove if rank < levels.size { levels[rank].price == order.price }
    }
  }
}
