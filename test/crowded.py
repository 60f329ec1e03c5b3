#!/usr/bin/env python3
"""Sends a built shard requests that don't fit in its memory, and checks that each gets a reply."""
import itertools

from refill import fill
from shards import Client, abstract, shard_with

FULL = ["ERR", "full"]


def ask(role, request):
    """ERR full closes a connection, so each request has its own."""
    return Client("north", role).ask(request)


def check_kept_editions():
    """Each edition keeps a summary, until there's no room for the next. Dropping them makes some."""
    with shard_with("96M"):
        held = fill(itertools.count(1), abstract, editors=8)
        coordinator, editions = Client("north", "coordinator"), []
        for article in held:
            before = coordinator.listing("SHARDS")
            if (reply := ask("editor", f"DELETE {article}"))[:1] != ["OK"]:
                assert reply in [FULL, ["ERR", "down"]], reply
                break
            if (reply := ask("coordinator", "PUBLISH"))[:1] != ["OK"]:
                assert reply == FULL and coordinator.listing("SHARDS") == before, reply
                break
            if (reply := ask("coordinator", f"EDITION e{article} {reply[1]}"))[:1] != ["OK"]:
                assert reply in [FULL, ["ERR", "down"]], reply
                break
            editions.append(f"e{article}")

        for name in editions:
            coordinator.ok(f"DROP {name}")
        coordinator.ok("PUBLISH")


def check_large_vocabulary():
    """No two articles share a word, so the summary is too large even with no editions."""
    def text_of(article):
        return " ".join(f"w{article}x{at}" for at in range(200))

    with shard_with("64M"):
        fill(itertools.count(1), text_of, editors=1)
        for _ in range(3):
            reply = ask("coordinator", "PUBLISH")
            if reply[:1] != ["OK"]:
                assert reply == FULL and ask("coordinator", "SHARDS") == ["OK", "0"], reply


if __name__ == "__main__":
    check_kept_editions()
    check_large_vocabulary()
