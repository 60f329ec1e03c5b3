#!/usr/bin/env python3
"""Whatever runs out of memory, a request gets a reply, and the reply is true.

Callers of every role crowd a small shard at once, with drawn requests that they send several at a
time. To draw others, pass a seed.
"""
import collections
import itertools
import random
import socket
import sys
import time
from concurrent.futures import ThreadPoolExecutor

from support.shards import DOWN, FIRST_PORT, FULL, Shard, articles_of, make_edition, token_of
from support.texts import abstract

SEED = int(sys.argv[1]) if len(sys.argv) > 1 else 0
ARTICLES = 3000
LISTINGS = ("SEARCH", "SHARDS", "EDITIONS")
CLOSING = [FULL, DOWN]
NOT_RUN = None


def exchange(role, requests):
    """Sends them all, and only then reads. Returns each reply's lines, as lists of fields."""
    requests, replies = [f"AUTH {role} {token_of(role)}", *requests], []
    with socket.create_connection(("127.0.0.1", FIRST_PORT), timeout=120) as connection:
        connection.sendall("".join(f"{request}\n" for request in requests).encode())
        lines = connection.makefile(encoding="utf-8")
        for request in requests:
            reply = [lines.readline().split()]
            assert reply[0], f"no reply to {request[:20]}"
            if reply[0][0] == "OK" and request.startswith(LISTINGS):
                reply += [lines.readline().split() for _ in range(int(reply[0][1]))]
            replies.append(reply)
            if reply[0] in CLOSING:
                break

    return (replies + [NOT_RUN] * len(requests))[1:len(requests)]


def may_have(reply):
    """Whether the request may have been carried out, or not, or either."""
    if reply is NOT_RUN:
        return {False}
    return {True, False} if reply[0] == DOWN else {reply[0][0] == "OK"}


def listed(request):
    """The first field of each line of a listing, which is asked for until it fits."""
    deadline = time.monotonic() + 60
    while may_have(reply := exchange("coordinator", [request])[0]) != {True}:
        assert time.monotonic() < deadline
        time.sleep(0.05)
    return {fields[0] for fields in reply[1:]}


def own_source():
    return next(source for source in listed("SHARDS") if source.startswith("north:"))


def drawn_size(rng, most):
    return int(most ** rng.random())


class Crowd:
    """Each method is a caller's turn. No two callers change the same thing."""

    def __init__(self):
        self.new_numbers, self.old_articles = itertools.count(ARTICLES + 1), iter(range(1, ARTICLES))
        self.may_be_held = {}  # For each article that was edited, whether the shard may have it.
        self.tally = collections.Counter()

    def send(self, role, requests):
        replies = exchange(role, requests)
        for request, reply in zip(requests, replies):
            if reply is not NOT_RUN:
                self.tally[request[:8].split()[0], reply[0][1] if reply[0][0] == "ERR" else "OK"] += 1
        return replies

    def edit(self, rng):
        added, deleted = next(self.new_numbers), next(self.old_articles)
        words = " ".join(f"w{rng.randrange(30_000)}" for _ in range(drawn_size(rng, 8000)))
        delete, put = self.send("editor", [f"DELETE {deleted}", f"PUT {added} the {words}"])
        self.may_be_held[deleted] = {not is_done for is_done in may_have(delete)}
        self.may_be_held[added] = may_have(put)
        time.sleep(0.1)

    def send_summaries(self, rng):
        numbers = [next(self.new_numbers) for _ in range(2)]
        listings = [
            "".join(f"{at:0100} 1\n" for at in range(size))
            for size in [drawn_size(rng, 100), rng.randrange(1, rng.choice([30_000, 300_000]))]
        ]
        replies = self.send("peer", [
            f"SUMMARY {number} 1 1000000\n{listing}END" for number, listing in zip(numbers, listings)
        ])

        first, second = [f"peer:{number}" in listed("SHARDS") for number in numbers]
        assert second in may_have(replies[1]) and (second or first in may_have(replies[0])), replies

    def coordinate(self, rng):
        before = own_source()
        [reply] = self.send("coordinator", ["PUBLISH"])
        source = own_source()
        if may_have(reply) == {True}:
            assert reply == [["OK", source]]
        else:
            assert reply in [NOT_RUN, [FULL]] and source == before, reply

        name, kept = f"e{next(self.new_numbers)}", sorted(listed("EDITIONS") - {"first"})
        dropped = rng.choice(kept) if kept and rng.random() < 0.3 else "none"
        drop, make = self.send("coordinator", [f"DROP {dropped}", f"EDITION {name} {source}"])
        editions = listed("EDITIONS")
        assert (name in editions) in may_have(make), make
        assert dropped not in kept or (dropped not in editions) in may_have(drop), drop

    def search(self, rng):
        words = "\ufdfa" * drawn_size(rng, 20_000)  # Each of these is four words.
        for reply in self.send("coordinator", [f"SEARCH first 1000 - the {it}" for it in ["", words]]):
            assert reply in [NOT_RUN, [FULL]] or len(reply) == 1001, reply[0]


def check_crowd(shard, seconds):
    shard.put_all(range(1, ARTICLES + 1), abstract)
    make_edition("first", shard)

    crowd, deadline = Crowd(), time.monotonic() + seconds

    def take_turns(caller, turn):
        rng = random.Random(f"{SEED} {caller}")
        while time.monotonic() < deadline:
            turn(rng)

    turns = [crowd.send_summaries, crowd.coordinate] + [crowd.edit] * 3 + [crowd.search] * 6
    with ThreadPoolExecutor(len(turns)) as pool:
        list(pool.map(take_turns, itertools.count(), turns))
    print(sorted(crowd.tally.items()))
    assert crowd.tally["SUMMARY", "full"] and crowd.tally["PUBLISH", "full"], "it wasn't crowded"
    return crowd.may_be_held


def check_articles(shard, may_be_held):
    coordinator = shard.coordinator()
    coordinator.ok("DROP first")
    make_edition("last", shard)
    held = set(articles_of(coordinator.read_all("last", "the")))
    for article, allowed in may_be_held.items():
        assert (article in held) in allowed, article


with Shard(memory="64M") as shard:
    edited = check_crowd(shard, seconds=20)
    shard.kill()
    shard.memory = None
    shard.start()
    check_articles(shard, edited)
