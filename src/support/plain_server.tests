// A slow, obvious version of the whole server, written from README.md and NOTES.md.
import ../event { Event, Rejection }
import ../state { Command }
import ./plain_market { PlainBook, plain_contribution }
import ./plain_model { PlainModel }
import ./plain_scores { PlainScores }

pub data PlainServer {
  sequence: u64 = 0,
  book: PlainBook = PlainBook {},
  history: List<Int> = [],
  trainer: PlainModel = PlainModel {},
  is_paused: Bool = false,
  limit: Int = 50,
  carries: Bool = true,
  scores: PlainScores = PlainScores {},
}

pub fn PlainServer.execute(edit self, command: Command) -> Rejection? {
  match command {
    :feed(message) => return @handle(message.event)
    :pause => @is_paused = true
    :resume => @is_paused = false
    :reset => {
      @trainer = PlainModel {}
      @scores.drop()
    }
    :limit(ticks) => @limit = ticks
    :carry(is_on) => @carries = is_on
  }

  none
}

fn PlainServer.handle(edit self, event: Event) -> Rejection? {
  @sequence += 1
  before = copy @book
  known = @sample()
  if @book.apply(event) is some(rejection) { return rejection }
  if event is :clear {
    @history.clear()
    @trainer.samples.clear()
    if not @carries and not @is_paused { @trainer = PlainModel {} }
    @scores.clear(@sequence)
    return none
  }

  if known is some(sample) {
    @trainer.samples.push(sample)
    @scores.predict(@trainer.predict(sample))
  }

  @history.push(plain_contribution(before, @book))
  if @book.mid() == before.mid() { return none }
  if @book.mid() is some(mid) and before.mid() is some(was) and (mid - was).abs() <= F64(@limit) {
    @scores.score(mid - was, @is_paused)
  } else {
    @scores.drop()
  }

  if not @is_paused and @book.mid() is some(mid) and before.mid() is some(was) {
    if -F64(@limit) <= mid - was <= F64(@limit) {
      @trainer.learn(mid - was)
    } else {
      @trainer.skips += 1
    }
  }

  @trainer.samples.clear()
  none
}

// The features, if the book has both sides.
pub fn PlainServer.sample(self) -> [F64; 4]? {
  depth = (try @book.best(:bid)).1 + (try @book.best(:ask)).1
  var sample = [1.0; 4]
  for i, length in [10, 100, 1000] {
    imbalance = @history.last_items(length).sum()
    sample[i + 1] = F64(imbalance) / F64(imbalance.abs() + depth)
  }

  sample
}
