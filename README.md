# Order flow imbalance predictor

A server that will keep an order book from a binary feed, and predict the next move of its mid price. SPEC.md describes it.
