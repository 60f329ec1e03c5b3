#!/usr/bin/env python3
"""Whatever a full shard has been through, deleting up to a quarter of its abstracts makes room, and
it still publishes once it's filled again.

Run it in an empty folder, with PROGRAM and PORT set as test/support/shards.py says. Each case takes a few
minutes. To draw other cases, pass their seeds.
"""
import contextlib
import random
import sys
import time
from pathlib import Path

sys.path.insert(0, str(Path(__file__).resolve().parent.parent / "test"))
from support.full_shards import full_shard

REQUESTS = ["COUNT e word1*", "FIND e 1000 - w*", "SEARCH e 1000 - the word1 word2 word3"]


def run_round(shard, rng):
    def maybe_searched(step):
        if rng.random() < 0.5:
            return contextlib.nullcontext()
        request = rng.choice(REQUESTS)
        print(f"    {request} while {step}", flush=True)
        return shard.searched(request)

    is_restarted, share = rng.random() < 0.4, rng.choice([0.002, 0.05, 0.25, 0.25, 0.25])
    print(f"  {len(shard.held)} held, restarted: {is_restarted}, {share:.1%} deleted", flush=True)
    if is_restarted:
        shard.restart()

    held, count = sorted(shard.held), int(len(shard.held) * share)
    scattered = random.Random(rng.random()).sample(held, count)
    with maybe_searched("deleting"):
        shard.delete(rng.choice([held[:count], held[-count:], scattered]))
    with maybe_searched("sweeping"):
        shard.publish()
        time.sleep(5)
    shard.check_recovers(count)

    with maybe_searched("filling"):
        shard.fill(most=300)
    while shard.fill():
        time.sleep(3)  # The sweeper may be making more room.
    shard.publish()


for seed in [int(arg) for arg in sys.argv[1:]] or range(6):
    rng = random.Random(seed)
    memory = ["64M", "96M", "128M"][seed % 3]
    print(f"seed {seed}: {memory}", flush=True)
    with full_shard(memory) as shard:
        shard.publish()
        for _ in range(8):
            run_round(shard, rng)
