# Order flow imbalance predictor

This is a server for studying short-term price moves. You replay recorded days of a market feed into it, and it tells you how well order flow predicted the price on each of them.

It keeps a limit order book, and measures order-flow imbalance, which is the pressure at the best bid less that at the best ask, over the last 10, 100 and 1,000 events. From those it trains a linear model online to predict the next move of the mid price, and it scores the predictions day by day. All of that survives a restart. The rules of the book, the windows and the scores' counts are [proved](#whats-proved), while the model's arithmetic, the network and restarts are [only tested](#whats-only-tested).

## Replaying some days and reading their scores
Build the server and start it. It prints `ready` once it's listening.

    stet build
    tmp/main --feed-port 7001 --client-port 7002 --data data

Save this as days.py, and run `python3 days.py` in another terminal. It replays three made-up days, and ends each with a clear, which empties the book.

```python
import json, socket, struct, threading

# A message is its kind, and the bytes that follow its sequence number.
CLEAR = (5, b"")
BID, ASK = 0, 1

def add(order, side, price, quantity):
    return 1, struct.pack(">QBII", order, side, price, quantity)

def replay(messages):
    """Sends from one thread while another reads, and returns once all of them are on disk."""
    with socket.create_connection(("127.0.0.1", 7001)) as feed, feed.makefile("rb") as acks:
        feed.sendall(struct.pack(">BQ", 5, 0))  # Number 0 only asks for the last number.
        _, last = struct.unpack(">BQ", acks.read(9))
        frames = b"".join(
            struct.pack(">BQ", kind, number) + rest
            for number, (kind, rest) in enumerate(messages, last + 1)
        )
        threading.Thread(target=feed.sendall, args=[frames]).start()
        statuses = [struct.unpack(">BQ", acks.read(9))[0] for _ in messages]
    assert max(statuses) <= 5  # Each was accepted or rejected.

def ask(request):
    with socket.create_connection(("127.0.0.1", 7002)) as client:
        client.sendall(request.encode() + b"\n")
        return json.loads(client.makefile().readline())

def rising_day(price):
    """One ask, and then ten bids that are each a tick above the last."""
    return [add(1, ASK, price + 20, 5)] + [add(2 + i, BID, price + i, 5) for i in range(10)]

if __name__ == "__main__":
    replay([CLEAR])  # End any day that's under way.
    for price in [100, 110, 120]:
        day = ask("score")["first_day"]
        replay(rising_day(price) + [CLEAR])
        tally = ask(f"score {day}")["training"]
        print(f"day {day}: {tally['predictions']} predictions, r_squared {tally['r_squared']:.2f}")
```

On new data it prints this. An `r_squared` of 0 is no better than predicting that the price won't move, and 1 is perfect, so the model improves each day.

```text
day 1: 9 predictions, r_squared 0.14
day 2: 9 predictions, r_squared 0.39
day 3: 9 predictions, r_squared 0.57
```

To replay your own days, put their [messages](#the-feed) in place of `rising_day`. Two mistakes are easy to make.

- **Don't close the feed's connection until you've read the last acknowledgment.** Closing sooner resets it, and the rest of the day is lost, with no error on your side. `replay` waits for them all, however long the day is.
- **To test on a later day, pause before the clear that ends the last training day.** Otherwise that clear may zero the weights. [An example](#training-on-some-days-and-testing-on-another) shows how.

## Running the server
It listens on this machine only, and there's no sign-in. It keeps its data in the folder that `--data` names, and starts from nothing if that's empty or missing. So once you have data, set `DATA_THERE=1` in its environment. It then refuses such a folder with exit code 2, and creates nothing, so a mistyped path can't pass for a model that has learned nothing.

### Stopping and upgrading
Stop it with Ctrl-C or SIGTERM, and do that before you switch to a new build, which won't replay a log that another build left in a crash. **Check the stop's exit code.** 0 means that a later build can open the data. If it couldn't be saved for one, the code is 1, and nothing that was acknowledged is lost: once the disk works and has room, start the same build and stop it again.

This build opens the data of every earlier one. Data from before the carry setting opens with carrying on. If it's from before the scores, it's also on day 1 with nothing counted, and if it's from before the move limit, it has a limit of 50 and no moves skipped. An earlier build may not open the data again once this one has saved it, so keep a copy if you may go back.

### Memory
A million orders need 128 MB of memory, whatever their prices. The server's limit is `STET_MEMORY`, as in `STET_MEMORY=128M`, or else the container's or the machine's. With less, down to 32M, it keeps running, and an add or a modify that it has no room for gets status 8. Cancels, trades, clears and clients' commands still work. A clear gives the book's memory back at once, but after cancels most of it is only freed by a restart. It loads a saved book even if that's over `STET_MEMORY`, so a container needs room for the whole of it.

## The feed
Numbers are unsigned and big-endian. A message begins with its kind (1 byte), its sequence number (8) and, unless it's a clear, an order's id (8). A price is in ticks, and a quantity is at least 1.

| Kind | Then | Meaning |
|-|-|-|
| 1, add | side (1 byte: 0 bid, 1 ask), price (4), quantity (4) | A new resting order |
| 2, modify | price (4), quantity (4) | The order's new price and quantity |
| 3, cancel | | The order is gone |
| 4, trade | quantity (4) | That much of the order was filled |
| 5, clear | | The day is over. Every order is gone, and every window is emptied |

Sequence numbers go 1, 2, 3 and so on for the life of the data folder, so a second day's replay carries on from the first. To find out where to resume, send any message with the number 0.

Each message gets an acknowledgment, in order: a status (1 byte), and the number of the last message that's safely on disk (8). Send ahead as far as you like, but keep reading them, or the server stops reading too.

| Status | Meaning |
|-|-|
| 0 | Accepted |
| 1 to 5 | Rejected: 1 it would cross the book, 2 there's no such order, 3 the id is in use, 4 the trade is larger than the order, 5 the book has a million orders. Its sequence number is used up, and nothing else changes |
| 6 | A duplicate: that number was handled before, so it's ignored |
| 7 | A gap: an earlier number is missing, so it's ignored |
| 8 | Unavailable, as when the disk is full or memory is short. It may or may not be saved, so send it again. The number is 0 |
| 9 | Malformed. The number is 0, and the connection closes |

If a feed's connection is reset, which closing it early can do, or if it's closed for not reading, the server writes a line on standard error. It says that messages may be lost, and gives the number of the last one that was handled from that connection, if any.

### One day after another
A recorded day ends with orders still resting, so send a clear before the next one. In sequence it's always accepted, even on an empty book or during a pause. It frees every id, and nothing of the day before is carried over but the weights. The counts `moves_learned` and `moves_skipped` stay too, unless you [turn carrying off](#starting-each-day-from-zero), which zeroes them and the weights. The limit and a pause stay as they are. It also ends the day's [score](#scores).

## Clients
A request is a line of text, and its reply is a line of JSON with its `type` and the `sequence` number that it's as of.

| Request | Reply |
|-|-|
| `book`, `book N` | `bids` and `asks`: the best 10 or N (up to 10,000) levels, each a `price` and a `quantity` |
| `imbalances` | `windows`: each one's `length`, the `events` now in it, and its `imbalance` |
| `prediction` | `mid`, the expected `next_change` in ticks, and the `features`. They're null unless the book has both sides |
| `model` | `is_training`, `carries_weights`, `move_limit`, `moves_learned`, `moves_skipped` and the `weights` |
| `score`, `score A`, `score A B` | The [score](#scores) of today, of day A, or of days A to B together |
| `pause`, `resume`, `reset` | The same as `model`, once the change is on disk |
| `limit N` | The same. It sets `move_limit` to N ticks, from 1 to 4,294,967,295 |
| `carry off`, `carry on` | The same. They set `carries_weights`, which says whether the weights [outlast a clear](#starting-each-day-from-zero) |

Any other line gets `{"error":"bad_request"}`, and the connection closes. After `{"error":"unavailable"}`, a change may or may not have been saved.

## The model
An event's contribution is the quantity that it adds at the best bid or takes from the best ask, less the reverse, as in Cont, Kukanov and Stoikov, "The Price Impact of Order Book Events". The features are a constant 1 and, for each window, `imbalance / (|imbalance| + depth)`, where depth is the quantity at the two best levels. Each time the mid price moves, the weights take one gradient step of rate 0.01 on half the mean squared error of the predictions since its last move.

A move that's larger than `move_limit`, up or down, says nothing about order flow, so it's skipped: the weights stay as they are, and the predictions that were waiting for it are dropped. Its event enters the book and the windows as usual. The limit is 50 ticks until a client changes it, and a move is judged by the limit in force when it happens.

## Scores
Each accepted event other than a clear makes one prediction, if the book has both sides just before it. That's the `next_change` that a client would have been given then. It waits for the next move of the mid price, which may be that event's own. A move within the limit scores all the waiting predictions. A larger move drops them unscored, even during a pause, and so do the emptying of a side, a clear and a reset.

Days are numbered from 1. A clear ends the day if any prediction was made in it, and the ones that it drops belong to that day. Otherwise the day goes on, so an opening clear makes no empty day. Today and the last 1,000 ended days are kept.

In a request, a day is from 1 to 4,294,967,295, and A can't be above B. If any of the days hasn't begun or is no longer kept, the reply is `{"error":"no_such_day"}`, and the connection stays open. A range pools its days' predictions, and doesn't average their figures.

| In the reply | Meaning |
|-|-|
| `first_day`, `last_day` | The days that it covers |
| `ended_at` | The sequence number of the clear that ended the last of them, or null if that's today |
| `training`, `paused` | A tally of the predictions whose move came while training was on, and one of the rest |
| `dropped`, `waiting` | Counts of predictions. Only today has any waiting |

| In a tally | Meaning |
|-|-|
| `moves`, `predictions` | How many were scored |
| `hits`, `misses` | The predictions with their move's sign, and with the opposite sign. A prediction of 0 is neither |
| `hit_rate` | Hits over hits plus misses |
| `mean_squared_error` | The mean over predictions of (move − prediction)², with both in ticks |
| `r_squared` | 1 less the ratio of that error to the error of always predicting 0. It's negative if the model did worse than that |

A figure with nothing to divide by is null.

### Training on some days and testing on another
Replay the training days, **pause before the clear that ends the last of them,** replay the test day, and read its `paused` tally. With [carrying off](#starting-each-day-from-zero), a clear before the pause would zero the weights, and you'd test nothing. This way they're kept under either setting, though with carrying off they come from the last training day alone. Wait for a day's last acknowledgment before you pause, or the pause may overtake it.

Run this from the folder that has [days.py](#replaying-some-days-and-reading-their-scores).

```python
from days import CLEAR, ask, replay, rising_day

replay([CLEAR])  # End any day that's under way.
ask("resume")
first = ask("score")["first_day"]
replay(rising_day(100) + [CLEAR] + rising_day(110) + [CLEAR] + rising_day(120))

ask("pause")  # This comes before the third day's clear.
replay([CLEAR] + rising_day(130) + [CLEAR])
ask("resume")

print(f"training: {ask(f'score {first} {first + 2}')['training']['r_squared']:.2f}")
print(f"test: {ask(f'score {first + 3}')['paused']['r_squared']:.2f}")
```

On new data it prints the `r_squared` of the three training days together, and then that of the test day.

```text
training: 0.37
test: 0.64
```

### Starting each day from zero
To see whether the earlier days help, replay the same days after `carry off`, and compare the scores. Each clear then zeroes the weights, `moves_learned` and `moves_skipped`, as a reset does, even an opening clear that ends no day. Carrying is on until you turn it off. The two requests change only the setting, so the weights stay until the next clear, which goes by the setting in force when it's handled. A reset and a restart keep the setting.

**A clear during a pause keeps the weights and both counts, even with carrying off,** since the feed never changes the weights during a pause. To start from zero then, send `reset`.

This uses days.py too. It sends `reset`, so don't run it on weights that you want to keep.

```python
from days import CLEAR, ask, replay, rising_day

replay([CLEAR])
ask("resume")
for setting in ["off", "on"]:
    ask(f"carry {setting}")
    ask("reset")
    first = ask("score")["first_day"]
    for price in [100, 110, 120]:
        replay(rising_day(price) + [CLEAR])
    tally = ask(f"score {first} {first + 2}")["training"]
    print(f"carry {setting}: {tally['r_squared']:.2f}")
```

It prints the `r_squared` of the same three days under each setting.

```text
carry off: 0.14
carry on: 0.37
```

## What's proved
These rules are proved of the code that handles each message and request, and src/rules.stet has most of them. Two things around that code are only tested: carrying requests and replies over the network, and bringing everything back after a restart. The proofs also assume that memory doesn't run out, so what happens when it's short is only tested.

- **The book.** Every bid is below every ask. An event is rejected exactly when one of statuses 1 to 5 applies, and the reason that it's given is true. It then changes nothing but the sequence number. An accepted add, modify, cancel or trade does what it says to its own order, and touches no other.
- **The windows.** Each imbalance is the sum of the contributions in its window. Each accepted event other than a clear enters every window, and a full window loses only its oldest. A contribution follows the paper's formula, with an empty side counted as no quantity at the worst price.
- **Sequence numbers.** Only the message with the next number is handled. Any other changes nothing, and is rightly called a duplicate or a gap, with the last number that was handled.
- **Training.** The feed never changes the weights during a pause, and never changes a setting: the pause, the limit or carrying. While training is on, a move within the limit adds one to `moves_learned`. A larger move adds one to `moves_skipped`, leaves the weights alone and drops the waiting predictions. Apart from a clear, no other message changes the weights or either count.
- **A clear.** In sequence it's never rejected. It leaves no order in the book, no event in a window and no prediction waiting. If carrying is off and training is on, it zeroes the weights and both counts. Otherwise it keeps them.
- **Scoring.** Each prediction is counted exactly once, on its own day, as scored, dropped or waiting. It's the prediction that a client would have been given just before its event. The counts and the ends of days follow the rules under [Scores](#scores). What's stored of an ended day never changes while it's kept.
- **Clients' commands.** `pause`, `resume`, `limit` and `carry` each set their own setting, and change nothing else. `reset` zeroes the weights and both counts, drops the waiting predictions, and changes nothing else.
- **Clients' reads.** `book` shows the best levels in order, with the right totals and none skipped. `imbalances` and `model` show the current values. While the book has both sides, paused or not, `mid` is halfway between them and `next_change` is the weights times the features shown.
- **Reading a score.** It's refused exactly when one of its days hasn't begun or is no longer kept. Otherwise it has the right days and `ended_at`, and each count is the sum of those days' counts.

The model's arithmetic is only tested: the features, how far each weight moves in training, and a score's `hit_rate`, `mean_squared_error` and `r_squared`.

These are proved too.

- **The feed's format.** Decoding an encoded message gives back the same message, and exactly the layouts above are accepted. Splitting a connection's bytes into messages loses, invents and reorders none.
- **A client's lines.** A request uses up just its own line. What its words mean is only tested.
- **Saving.** Each of these reads back exactly as it was written: the book's orders, the windows, the weights with their counts and settings, one day's score, the waiting predictions, and a logged message or command. The orders are saved in parts, and however they're divided, loading each part in turn adds just its orders. Dividing them, and putting everything in a snapshot's rows with the sequence number and the list of days, are only tested.
- **Crashes.** No input can crash the code that decodes a message or a request, or that works out a report. Nor can it crash the code that applies a change, apart from adding to a window and training the model, which are tested with the largest values. This assumes that no 64-bit count overflows.

## What's checked at run time
Saved data is checked each time it's loaded: its checksums, that the book isn't crossed and repeats no id, that each window is within its length and adds up, that the right number of days is kept, and that the scores count no more predictions than there were messages. If it fails, the server exits with code 4. But after a crash, a log that has lost its end passes these checks, and the server starts without the events and the clients' commands that were in that part. So stop the server before you copy its data.

## What's only tested
- Restarts, after simulated kills, power cuts and disk faults, and a real kill with a full book. That includes keeping clears, limits, the carry setting and scores. So are the refusal of damaged or missing data, opening an earlier build's, and that a stop exits with 0 only if another build can open the data.
- That a million orders fit in 128 MB, and don't kill the server at any limit from 32M up, and that a shortage refuses only adds and modifies. test/memory.py tries a few limits, and slow/any_memory.py draws many.
- The features, the weights and a score's three figures, against a plain version of the server, through pauses, resets, new limits, carrying on and off, stub quotes and clears. So is that with carrying off a day is learned and scored as on a new server, that the mean squared error is never negative, and that an ended day's figures keep every digit.
- All that's between the sockets and the engine: passing requests to it and its replies back, what a client's words mean, the status numbers and the JSON, the default depth, timeouts, quotas, peers that read slowly and the warning of lost messages.
- The Python examples on this page, and what they print.
- That the windows' lengths are 10, 100 and 1,000.
