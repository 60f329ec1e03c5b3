#!/usr/bin/env python3
"""Empties a shard that's full of articles nearly as long as a line may be, and fills it again."""
from support.full_shards import full_shard
from support.texts import evenly_drawn

with full_shard("64M", evenly_drawn(8000, 30_000)) as shard:
    shard.check_refills(shares=[1])
