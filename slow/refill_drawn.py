#!/usr/bin/env python3
"""Whatever a full shard's articles are like, they can be deleted, and others take their place.

Run it in an empty folder, with PROGRAM and PORT set as test/shards.py says. Each case takes a
minute or two. To draw other cases, pass their seeds.
"""
import random
import sys
from pathlib import Path

sys.path.insert(0, str(Path(__file__).resolve().parent.parent / "test"))
from refill import check_refill, evenly_drawn
from shards import abstract

for seed in [int(arg) for arg in sys.argv[1:]] or range(12):
    rng = random.Random(seed)
    length, vocabulary = int(30 * 250 ** rng.random()), int(1000 * 50 ** rng.random())
    share = rng.choice([0.05, 0.25, 0.5, 1])
    is_ordinary = seed % 4 == 0
    shape = "ordinary abstracts" if is_ordinary else f"{length} words out of {vocabulary}"
    print(f"seed {seed}: {shape}, {share:.0%} deleted", flush=True)
    if is_ordinary:
        check_refill("128M", abstract, [share], editors=8)
    else:
        # These leave the most gaps in the index. So the rest have to go too before others are sure
        # to fit, and no more than half may go before a PUBLISH. NOTES.md says so.
        text_of = evenly_drawn(length, vocabulary)
        check_refill("128M", text_of, sorted({share, 0.5, 1}), editors=8 if length < 1000 else 1)
