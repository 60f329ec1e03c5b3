#!/usr/bin/env python3
"""Fills a built shard, deletes some of its articles, and checks that others can take their place."""
import itertools
import random
import time
from concurrent.futures import ThreadPoolExecutor

from shards import Client, abstract, articles_of, shard_with


def in_parallel(editors, work):
    """Calls `work` with each of that many editors' connections, and joins the lists it returns."""
    with ThreadPoolExecutor(editors) as pool:
        jobs = [pool.submit(work, Client("north", "editor")) for _ in range(editors)]
        return [item for job in jobs for item in job.result()]


def fill(numbers, text_of, editors):
    """Puts these articles until the shard is full, and returns the ones that went in."""
    def put_until_full(editor):
        taken = []
        for article in numbers:
            reply = editor.ask(f"PUT {article} {text_of(article)}")
            if reply == ["ERR", "full"]:
                break
            assert reply[:1] == ["OK"], reply
            taken.append(article)
        return taken

    return in_parallel(editors, put_until_full)


def make_edition(name):
    """PUBLISH has to work at once. The edition adds data, so it may have to wait for the sweeper."""
    request = f"EDITION {name} {Client('north', 'coordinator').ok('PUBLISH')[0]}"
    deadline = time.monotonic() + 120
    while (reply := Client("north", "coordinator").ask(request)) == ["ERR", "full"]:
        assert time.monotonic() < deadline
        time.sleep(0.5)
    assert reply[:1] == ["OK"], reply


def check_refill(memory, text_of, shares, editors):
    """Deletes articles from a full shard until each of these shares is gone, and publishes after
    each. At least half as many new articles then have to go in. Every text needs the word "the".
    """
    with shard_with(memory):
        numbers = itertools.count(1)
        held = sorted(fill(numbers, text_of, editors))
        random.Random(0).shuffle(held)
        deleted = 0
        for share in shares:
            to_delete = iter(held[deleted:int(len(held) * share)])
            deleted += len(
                in_parallel(editors, lambda editor: [editor.ok(f"DELETE {it}") for it in to_delete])
            )

            make_edition("e")
            coordinator = Client("north", "coordinator")
            assert articles_of(coordinator.read_all("e", "the")) == sorted(held[deleted:])
            coordinator.ok("DROP e")

        added, deadline = 0, time.monotonic() + 120
        while added < deleted // 2:
            assert time.monotonic() < deadline, f"{added} went in for {deleted} deleted"
            time.sleep(0.5)
            most = itertools.islice(numbers, deleted // 2 - added)
            added += len(fill(most, text_of, editors))


def evenly_drawn(length, vocabulary):
    """Texts whose words are all as common, so that each is spread over the whole index."""
    def text_of(article):
        rng = random.Random(article)
        return "the " + " ".join(f"w{rng.randrange(vocabulary)}" for _ in range(length))

    return text_of


if __name__ == "__main__":
    for memory in ["64M", "96M"]:
        check_refill(memory, abstract, shares=[0.1], editors=8)
