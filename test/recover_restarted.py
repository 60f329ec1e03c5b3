#!/usr/bin/env python3
"""Sends a full shard an article that it has, restarts it, and checks that deleting makes room."""
from recovery import FullShard
from shards import Client, abstract

with FullShard("96M") as shard:
    assert len(shard.held) >= 6950 * 0.9
    editor = Client("north", "editor")
    for text in [abstract(1), abstract(1).upper()]:
        assert editor.ok(f"PUT 1 {text}") == [f"{len(shard.held)}"]

    shard.restart()
    shard.check_recovers(shard.delete_every(4))
