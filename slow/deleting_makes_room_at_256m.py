#!/usr/bin/env python3
"""Deletes from larger full shards that are restarted or searched. It takes a few minutes.

Run it in an empty folder, with PROGRAM and PORT set as test/support/shards.py says.
"""
import sys
from pathlib import Path

sys.path.insert(0, str(Path(__file__).resolve().parent.parent / "test"))
from support.full_shards import full_shard


def check_restarted():
    with full_shard("256M") as shard:
        shard.publish()
        assert len(shard.held) >= 20_400 * 0.9, "the room mustn't come from holding fewer articles"
        shard.restart()
        shard.check_recovers(shard.delete_every(4))


def check_searched():
    with full_shard("256M") as shard:
        shard.publish()
        with shard.searched():
            deleted = shard.delete_every(20)
        shard.check_recovers(deleted)


check_restarted()
check_searched()
