#!/usr/bin/env python3
"""Sends a built shard requests that don't fit in its memory, and checks that each gets a reply."""
import itertools

from support.shards import DOWN, FULL, Shard
from support.texts import abstract


def check_kept_editions():
    """Each edition keeps a summary, until there's no room for the next. Dropping them makes some."""
    with Shard(memory="96M") as shard:
        held = shard.put_until_full(itertools.count(1), abstract, editors=8)
        coordinator, editions = shard.coordinator(), []
        for article in held:
            before = coordinator.listing("SHARDS")
            if (reply := shard.editor().ask(f"DELETE {article}"))[:1] != ["OK"]:
                assert reply in [FULL, DOWN], reply
                break
            if (reply := shard.coordinator().ask("PUBLISH"))[:1] != ["OK"]:
                assert reply == FULL and coordinator.listing("SHARDS") == before, reply
                break
            if (reply := shard.coordinator().ask(f"EDITION e{article} {reply[1]}"))[:1] != ["OK"]:
                assert reply in [FULL, DOWN], reply
                break
            editions.append(f"e{article}")

        for name in editions:
            coordinator.ok(f"DROP {name}")
        coordinator.ok("PUBLISH")


def check_large_vocabulary():
    """No two articles share a word, so the summary is too large even with no editions."""
    def text_of(article):
        return " ".join(f"w{article}x{at}" for at in range(200))

    with Shard(memory="64M") as shard:
        shard.put_until_full(itertools.count(1), text_of)
        for _ in range(3):
            reply = shard.coordinator().ask("PUBLISH")
            if reply[:1] != ["OK"]:
                assert reply == FULL and shard.coordinator().ask("SHARDS") == ["OK", "0"], reply


if __name__ == "__main__":
    check_kept_editions()
    check_large_vocabulary()
