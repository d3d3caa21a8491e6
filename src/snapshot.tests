import ./event { Message }
import ./support/plain_market { add }

pub fn saved_and_loaded(state: State) -> State {
  var saved = Stored.new(), loaded = Stored.new()
  saved.state = state
  saved.each_row(row => {
    loaded.restore(bytes.try_decode<SavedRow>(bytes.encode(row)) else panic("a bad row"))
  })

  expect not loaded.is_damaged
  loaded.state
}

test "a book of any size is saved in small rows, and comes back with its orders in their order" {
  var saved = Stored.new()
  for i in 0..each(0, 1, 999, 1000, 1001, 2000, 2500) {
    message = Message { sequence: u64(i + 1), event: add(u64(i), :bid, u32(i % 7), 1) }
    expect saved.state.execute(:feed(message)) is :handled(_, none)
  }

  saved.each_row(row => { expect bytes.encode(row).size < 32_000 })
  expect saved_and_loaded(saved.state).book.stand_in() == saved.state.book.stand_in()
}
