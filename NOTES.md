# Notes

## Open questions about the spec
- **What is the researcher's binary format?** SPEC.md doesn't give it, so this program defines one. It includes a sequence number, which rule 5 needs.
- **Is a window a span of time, or a number of events?** Here it's a number of accepted events, so the results don't depend on how fast the feed is replayed.
- **What about an event that was saved just before a crash, and whose acknowledgment never arrived?** No server can rule that out. Here it stays applied, whole, and is acknowledged as a duplicate when the feed sends it again. So a restart may be ahead of the last acknowledgment that the feed saw, and is never behind it.

## Rules that must always hold
1. The best bid is always below the best ask. An event that would cross the book is rejected, and leaves it untouched.
2. Each window's imbalance is the sum of the contributions of the events inside that window.
3. Decoding an encoded feed message gives back the same message.
4. After a restart, the book and the weights are exactly what they were after the last acknowledged event. No event is half applied.
5. No event is applied twice or out of order, however often the feed reconnects and resends.
6. While training is paused, the feed doesn't change my weights.
