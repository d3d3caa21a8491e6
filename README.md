# Order flow imbalance predictor

A server to run beside a replayed market feed. It keeps a limit order book, measures order-flow imbalance over the last 10, 100 and 1,000 events, and trains a linear model online to predict the next move of the mid price. All of that survives a restart.

## Running it

    stet build
    tmp/main --feed-port 7001 --client-port 7002 --data data

It prints `ready` once it's listening, on this machine only, and there's no sign-in. Stop it with Ctrl-C or SIGTERM, and do that before you switch to a new build, which won't replay a log that another build left in a crash.

This sends three orders, and asks for the prediction:

```python
import socket, struct

feed = socket.create_connection(("127.0.0.1", 7001)).makefile("rwb")
for n, (side, price, quantity) in enumerate([(0, 99, 6), (1, 101, 2), (0, 100, 4)], 1):
    feed.write(struct.pack(">BQQBII", 1, n, n, side, price, quantity))
    feed.flush()
    print(struct.unpack(">BQ", feed.read(9)))  # (0, 1), (0, 2), (0, 3)

client = socket.create_connection(("127.0.0.1", 7002)).makefile("rw")
print("prediction", file=client, flush=True)
print(client.readline())  # {"type":"prediction","sequence":3,"mid":100.5,"next_change":0.00…
```

## The feed
Numbers are unsigned and big-endian. A message begins with its kind (1 byte), its sequence number (8) and an order's id (8). A price is in ticks, and a quantity is at least 1.

| Kind | Then | Meaning |
|-|-|-|
| 1, add | side (1 byte: 0 bid, 1 ask), price (4), quantity (4) | A new resting order |
| 2, modify | price (4), quantity (4) | The order's new price and quantity |
| 3, cancel | | The order is gone |
| 4, trade | quantity (4) | That much of the order was filled |

Sequence numbers go 1, 2, 3 and so on for the life of the data folder, so a second day's replay carries on from the first. To find out where to resume, send any message with the number 0.

Each message gets an acknowledgment, in order: a status (1 byte), and the number of the last message that's safely on disk (8). Send ahead as far as you like, but keep reading them, or the server stops reading too.

| Status | Meaning |
|-|-|
| 0 | Accepted |
| 1 to 5 | Rejected: 1 it would cross the book, 2 there's no such order, 3 the id is in use, 4 the trade is larger than the order, 5 the book has a million orders. Its sequence number is used up, and nothing else changes |
| 6 | A duplicate: that number was handled before, so it's ignored |
| 7 | A gap: an earlier number is missing, so it's ignored |
| 8 | Unavailable, as when the disk is full. It may or may not be saved, so send it again. The number is 0 |
| 9 | Malformed. The number is 0, and the connection closes |

## Clients
A request is a line of text, and its reply is a line of JSON with its `type` and the `sequence` number that it's as of.

| Request | Reply |
|-|-|
| `book`, `book N` | `bids` and `asks`: the best 10 or N (up to 10,000) levels, each a `price` and a `quantity` |
| `imbalances` | `windows`: each one's `length`, the `events` now in it, and its `imbalance` |
| `prediction` | `mid`, the expected `next_change` in ticks, and the `features`. They're null unless the book has both sides |
| `model` | `is_training`, `moves_learned` and the `weights` |
| `pause`, `resume`, `reset` | The same as `model`, once the change is on disk |

Any other line gets `{"error":"bad_request"}`, and the connection closes. After `{"error":"unavailable"}`, a change may or may not have been saved.

## The model
An event's contribution is the quantity that it adds at the best bid or takes from the best ask, less the reverse, as in Cont, Kukanov and Stoikov, "The Price Impact of Order Book Events". The features are a constant 1 and, for each window, `imbalance / (|imbalance| + depth)`, where depth is the quantity at the two best levels. Each time the mid price moves, the weights take one gradient step of rate 0.01 on the mean squared error of the predictions since its last move.

## What's proved
- Every resting bid is below every resting ask. An event is rejected exactly when it would cross the book or has one of the other faults above, and then the book, the windows and the model are untouched.
- An accepted event changes just the order that it names, as it says. The best bid and ask that the imbalances use are the real ones, with the total of their orders.
- Each window's imbalance is the sum of the contributions inside it. Each accepted event enters every window, and pushes out only the oldest. While the book has both sides, a contribution is the paper's formula.
- Decoding an encoded feed message gives back the same message, and no input makes the decoder crash.
- Only the message with the next number is handled, and any other changes nothing.
- While training is paused, no message changes the weights.

The rest is only tested. That includes restarts (after simulated kills, power cuts and disk faults, and a real kill with a full book), the features and training, contributions when a side is empty, splitting a stream into messages and passing them to those rules, which status a rejection gets, and the replies that clients see. Saved books and windows are also checked against their rules each time they're loaded.
