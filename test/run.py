#!/usr/bin/env python3
"""Runs two built shards over real sockets, with many clients and the largest requests.

PROGRAM is the shard, and PORT and the next port are free. To measure a larger index, pass the
number of abstracts for each shard.
"""
import contextlib
import sys
import time
from concurrent.futures import ThreadPoolExecutor

from support.shards import NOT_RECEIVED, SECOND_PORT, Shard, articles_of, is_ranking, make_edition
from support.texts import abstract

ARTICLES = int(sys.argv[1]) if len(sys.argv) > 1 else 3000
EDITORS = 20
MAX_LINE = 64 << 10
MAX_LISTING = 32 << 20


@contextlib.contextmanager
def timed(label):
    began = time.monotonic()
    yield
    print(f"{label}: {time.monotonic() - began:.3f} s", flush=True)


def check_paging(north, south):
    # The shards hold different articles, apart from the last of north's, which is south's first.
    held = {north: range(1, ARTICLES + 1), south: range(ARTICLES, 2 * ARTICLES)}
    with timed(f"load {ARTICLES} abstracts on each shard"), ThreadPoolExecutor(2) as pool:
        list(pool.map(lambda shard: shard.put_all(held[shard], abstract, EDITORS), held))

    with timed("publish, deliver and make an edition"):
        make_edition("first", north, south, retry_after=NOT_RECEIVED)
    coordinator = north.coordinator()
    for query in ["word400 word9000", "the word9", abstract(1)]:
        with timed(f"search for {len(query.split())} words, starting with {query.split()[0]}"):
            coordinator.listing(f"SEARCH first 10 - {query}")

    query = "the word9 word400"
    ranking = coordinator.read_all("first", query)
    assert is_ranking(ranking)
    assert articles_of(ranking) == list(held[north])
    assert articles_of(set(ranking) & set(south.coordinator().read_all("first", query))) == [ARTICLES]

    editor = north.editor()
    for article in range(1, 200):
        editor.ok(f"DELETE {article}")
    make_edition("second", north, south, retry_after=NOT_RECEIVED)
    north.kill()
    with timed("restart"):
        north.start()
    assert north.coordinator().read_all("first", query) == ranking


def check_largest_requests(north):
    editor, coordinator = north.editor(), north.coordinator()
    distinct_words = " ".join(chr(0x4E00 + i) for i in range(MAX_LINE // 4 - 8))
    with timed("the longest abstracts"):
        editor.ok("PUT 1 " + distinct_words)
        editor.ok("PUT 2 " + "\ufdfa" * ((MAX_LINE - 6) // 3))  # Each of these is four words.
        editor.ok("PUT 3 " + "x™" * ((MAX_LINE - 6) // 4))
        editor.ok("PUT 4 " + "1½ß" * ((MAX_LINE - 6) // 5))
        editor.ok("PUT 5 " + "ε" * ((MAX_LINE - 6) // 2))

    lines = MAX_LISTING // 16
    listing = "".join(f"w{i:012} 1\n" for i in range(lines))
    with timed("the largest summary"):
        north.peer().ok(f"SUMMARY 1 {10**10} {10**14}\n{listing}END")
    too_long = f"SUMMARY 2 {10**10} {10**14}\n{listing}x 1\nEND"
    assert north.peer().ask(too_long) == ["ERR", "too_long"]

    coordinator.ok(f"EDITION large {coordinator.ok('PUBLISH')[0]} peer:1")
    with timed("the longest query"):
        _, page = coordinator.listing(f"SEARCH large 1000 - {distinct_words}")
    assert [article for article, _ in page] == ["1"]
    with timed("the query with the most trademark signs"):
        _, page = coordinator.listing("SEARCH large 1000 - " + "x℠" * ((MAX_LINE - 20) // 4))
    assert [article for article, _ in page] == ["3"]
    with timed("the query with the most fractions"):
        _, page = coordinator.listing("SEARCH large 1000 - " + "1½ß" * ((MAX_LINE - 20) // 5))
    assert [article for article, _ in page] == ["4"]
    with timed("the query with the most Greek letters"):
        _, page = coordinator.listing("SEARCH large 1000 - " + "ε" * ((MAX_LINE - 20) // 2))
    assert [article for article, _ in page] == ["5"]


with Shard("north") as north, Shard("south", SECOND_PORT) as south:
    check_paging(north, south)
    check_largest_requests(north)
    north.stop()
    south.stop()
