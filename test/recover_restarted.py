#!/usr/bin/env python3
"""Restarts a full shard, and checks that deleting a quarter of its articles makes room."""
from recovery import FullShard

with FullShard("96M") as shard:
    assert len(shard.held) >= 6950 * 0.9
    shard.restart()
    shard.check_recovers(shard.delete_every(4))
