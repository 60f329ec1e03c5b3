#!/usr/bin/env python3
"""Sends a full shard an article that it already has, and checks that it's confirmed."""
from support.full_shards import full_shard
from support.texts import abstract

with full_shard("96M") as shard:
    shard.publish()
    editor = shard.editor()
    for text in [abstract(1), abstract(1).upper()]:
        assert editor.ok(f"PUT 1 {text}") == [f"{len(shard.held)}"]
