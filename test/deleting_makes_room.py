#!/usr/bin/env python3
"""Fills a built shard, deletes some of its articles, and checks that others can take their place."""
from support.full_shards import full_shard

for memory in ["64M", "96M"]:
    with full_shard(memory, editors=8) as shard:
        shard.check_refills(shares=[0.1])
