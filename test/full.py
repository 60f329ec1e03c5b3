#!/usr/bin/env python3
"""Fills a built shard's memory, and checks that it can still search and be made to free some room."""
import time

from shards import Client, abstract, shard_with


def check_full_shard():
    editor, coordinator = Client("north", "editor"), Client("north", "coordinator")
    article = 1
    while (reply := editor.ask(f"PUT {article} {abstract(article)}"))[0] == "OK":
        article += 1
    assert reply == ["ERR", "full"]

    coordinator.ok(f"EDITION full {coordinator.ok('PUBLISH')[0]}")
    assert len(coordinator.read_all("full", "the")) == article - 1
    editor = Client("north", "editor")
    for deleted in range(1, article // 2):
        editor.ok(f"DELETE {deleted}")
    coordinator.ok("DROP full")
    coordinator.ok("PUBLISH")

    deadline = time.monotonic() + 60
    while Client("north", "editor").ask(f"PUT {article} aspirin")[0] != "OK":
        assert time.monotonic() < deadline
        time.sleep(0.5)


with shard_with("64M"):
    check_full_shard()
