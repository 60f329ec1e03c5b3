#!/usr/bin/env python3
"""Sends a full shard an article that it has, restarts it, and checks that deleting makes room."""
from support.full_shards import full_shard
from support.texts import abstract

with full_shard("96M") as shard:
    shard.publish()
    assert len(shard.held) >= 6950 * 0.9
    editor = shard.editor()
    for text in [abstract(1), abstract(1).upper()]:
        assert editor.ok(f"PUT 1 {text}") == [f"{len(shard.held)}"]

    shard.restart()
    shard.check_recovers(shard.delete_every(4))
