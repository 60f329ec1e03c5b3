#!/usr/bin/env python3
"""Fills a built shard's memory, and checks that it can still search and be made to free some room."""
import time

from support.full_shards import full_shard
from support.shards import articles_of, make_edition

with full_shard("64M") as shard:
    articles = sorted(shard.held)
    make_edition("full", shard)
    assert articles_of(shard.coordinator().read_all("full", "the")) == articles

    shard.delete(articles[:len(articles) // 2])
    shard.coordinator().ok("DROP full")
    shard.coordinator().ok("PUBLISH")

    deadline = time.monotonic() + 60
    while not shard.fill(most=1):
        assert time.monotonic() < deadline
        time.sleep(0.5)
