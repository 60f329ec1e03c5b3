#!/usr/bin/env python3
"""Searches a full shard while it's deleted from, swept and refilled, and checks that it recovers."""
import time

from support.full_shards import full_shard

with full_shard("64M") as shard:
    shard.publish()
    with shard.searched():
        deleted = shard.delete_every(4)
    with shard.searched():
        time.sleep(5)
    shard.check_recovers(deleted)
    with shard.searched():
        shard.fill(most=200)
    shard.check_recovers(deleted)
    shard.fill()
    shard.publish()
