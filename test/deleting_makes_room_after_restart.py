#!/usr/bin/env python3
"""Restarts a full shard, and checks that deleting makes room."""
from support.full_shards import full_shard

with full_shard("96M") as shard:
    assert len(shard.held) >= 6950 * 0.9, "the room mustn't come from holding fewer articles"
    shard.publish()
    shard.restart()
    shard.check_recovers(shard.delete_every(4))
