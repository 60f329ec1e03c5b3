#!/usr/bin/env python3
"""Whatever a full shard's articles are like, they can be deleted, and others take their place.

Run it in an empty folder, with PROGRAM and PORT set as test/support/shards.py says. Each case takes a
minute or two. To draw other cases, pass their seeds.
"""
import random
import sys
from pathlib import Path

sys.path.insert(0, str(Path(__file__).resolve().parent.parent / "test"))
from support.full_shards import full_shard
from support.texts import evenly_drawn

for seed in [int(arg) for arg in sys.argv[1:]] or range(12):
    rng = random.Random(seed)
    length, vocabulary = int(30 * 250 ** rng.random()), int(1000 * 50 ** rng.random())
    share = rng.choice([0.05, 0.25, 0.5, 1])
    is_ordinary = seed % 4 == 0
    shape = "ordinary abstracts" if is_ordinary else f"{length} words out of {vocabulary}"
    print(f"seed {seed}: {shape}, {share:.0%} deleted", flush=True)
    if is_ordinary:
        with full_shard("128M", editors=8) as shard:
            shard.check_refills([share])
    else:
        # These leave the most gaps in the index. So the rest have to go too before others are sure
        # to fit, and no more than half may go before a PUBLISH.
        text_of = evenly_drawn(length, vocabulary)
        with full_shard("128M", text_of, editors=8 if length < 1000 else 1) as shard:
            shard.check_refills(sorted({share, 0.5, 1}))
