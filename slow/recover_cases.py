#!/usr/bin/env python3
"""Deletes from full shards that are restarted, searched or filled again. It takes a few minutes.

Run it in an empty folder, with PROGRAM and PORT set as test/support/shards.py says.
"""
import sys
import time
from pathlib import Path

sys.path.insert(0, str(Path(__file__).resolve().parent.parent / "test"))
from support.full_shards import full_shard


def check_restarted():
    with full_shard("256M") as shard:
        shard.publish()
        assert len(shard.held) >= 20_400 * 0.9
        shard.restart()
        shard.check_recovers(shard.delete_every(4))


def check_searched():
    with full_shard("256M") as shard:
        shard.publish()
        with shard.searched():
            deleted = shard.delete_every(20)
        shard.check_recovers(deleted)


def check_filled_again():
    for memory in ["64M", "96M"]:
        with full_shard(memory) as shard:
            shard.publish()
            shard.delete_every(4)
            shard.publish()
            time.sleep(30)
            shard.fill()
            shard.publish()


if __name__ == "__main__":
    check_restarted()
    check_searched()
    check_filled_again()
