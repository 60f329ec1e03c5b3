#!/usr/bin/env python3
"""Deletes from a full shard, fills it again, and checks that it publishes. It takes two minutes.

Run it in an empty folder, with PROGRAM and PORT set as test/support/shards.py says.
"""
import sys
import time
from pathlib import Path

sys.path.insert(0, str(Path(__file__).resolve().parent.parent / "test"))
from support.full_shards import full_shard

for memory in ["64M", "96M"]:
    with full_shard(memory) as shard:
        shard.publish()
        shard.delete_every(4)
        shard.publish()
        time.sleep(30)  # The sweeper makes all the room that it can.
        shard.fill()
        shard.publish()
