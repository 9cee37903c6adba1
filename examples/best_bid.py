#!/usr/bin/env python3
"""A small analysis command: prints a symbol's best bid whenever that changes."""
import sys
from decimal import Decimal

symbol, bids, shown = sys.argv[1], {}, None
for line in sys.stdin:
    match line.split():
        case ["snapshot", _, _]:
            bids = {}
        case ["order", id, *terms] | ["add" | "change" | "remove", _, id, *terms]:
            bids.pop(id, None)
            if terms[:2] == [symbol, "buy"]:
                bids[id] = Decimal(terms[2])
        case ["end"]:
            sys.exit()

    if line.startswith(("snapshot", "order")):
        continue  # The list isn't whole until `ready`.
    best = "stale" if line.startswith("stale") else max(bids.values(), default="no bids")
    if best != shown:
        print(symbol, shown := best, flush=True)

sys.exit("the feed broke off")
