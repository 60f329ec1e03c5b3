#!/usr/bin/env python3
"""Runs two built shards over real sockets, with many clients, the largest requests and old data.

PROGRAM is the shard, and PORT and the next port are free. To measure a larger index, pass the
number of abstracts for each shard.
"""
import contextlib
import shutil
import sys
import time
from concurrent.futures import ThreadPoolExecutor
from pathlib import Path

from shards import PORTS, Client, abstract, articles_of, is_ranking, start

ARTICLES = int(sys.argv[1]) if len(sys.argv) > 1 else 3000
EDITORS = 20
MAX_LINE = 64 << 10
MAX_LISTING = 32 << 20


@contextlib.contextmanager
def timed(label):
    began = time.monotonic()
    yield
    print(f"{label}: {time.monotonic() - began:.3f} s", flush=True)


def load(shard, articles):
    editor = Client(shard, "editor")
    for article in articles:
        editor.ok(f"PUT {article} {abstract(article)}")


def make_edition(name, coordinators):
    sources = [coordinator.ok("PUBLISH")[0] for coordinator in coordinators]
    request, deadline = f"EDITION {name} {' '.join(sources)}", time.monotonic() + 120
    for coordinator in coordinators:
        while coordinator.ask(request) == ["ERR", "not_received"]:
            assert time.monotonic() < deadline
            time.sleep(0.05)
    assert coordinators[0].ok(request) == coordinators[1].ok(request)


def check_paging(shards):
    # The shards hold different articles, apart from the last of north's, which is south's first.
    held = {"north": range(1, ARTICLES + 1), "south": range(ARTICLES, 2 * ARTICLES)}
    with timed(f"load {ARTICLES} abstracts on each shard"), ThreadPoolExecutor(2 * EDITORS) as pool:
        jobs = [pool.submit(load, s, held[s][i::EDITORS]) for s in held for i in range(EDITORS)]
        for job in jobs:
            job.result()

    north, south = Client("north", "coordinator"), Client("south", "coordinator")
    with timed("publish, deliver and make an edition"):
        make_edition("first", [north, south])
    for query in ["word400 word9000", "the word9", abstract(1)]:
        with timed(f"search for {len(query.split())} words, starting with {query.split()[0]}"):
            north.listing(f"SEARCH first 10 - {query}")

    query = "the word9 word400"
    ranking = north.read_all("first", query)
    assert is_ranking(ranking)
    assert articles_of(ranking) == list(held["north"])
    assert articles_of(set(ranking) & set(south.read_all("first", query))) == [ARTICLES]

    editor = Client("north", "editor")
    for article in range(1, 200):
        editor.ok(f"DELETE {article}")
    make_edition("second", [north, south])
    shards["north"].kill()
    shards["north"].wait()
    with timed("restart"):
        shards["north"] = start("north")
    assert Client("north", "coordinator").read_all("first", query) == ranking


def check_largest_requests():
    editor, coordinator = Client("north", "editor"), Client("north", "coordinator")
    distinct_words = " ".join(chr(0x4E00 + i) for i in range(MAX_LINE // 4 - 8))
    with timed("the longest abstracts"):
        editor.ok("PUT 1 " + distinct_words)
        editor.ok("PUT 2 " + "\ufdfa" * ((MAX_LINE - 6) // 3))  # Each of these is four words.
        editor.ok("PUT 3 " + "x™" * ((MAX_LINE - 6) // 4))
        editor.ok("PUT 4 " + "1½ß" * ((MAX_LINE - 6) // 5))
        editor.ok("PUT 5 " + "ε" * ((MAX_LINE - 6) // 2))

    lines = MAX_LISTING // 16
    listing = "".join(f"w{i:012} 1\n" for i in range(lines))
    with timed("the largest summary"):
        Client("north", "peer").ok(f"SUMMARY 1 {10**10} {10**14}\n{listing}END")
    too_long = f"SUMMARY 2 {10**10} {10**14}\n{listing}x 1\nEND"
    assert Client("north", "peer").ask(too_long) == ["ERR", "too_long"]

    coordinator.ok(f"EDITION large {coordinator.ok('PUBLISH')[0]} peer:1")
    with timed("the longest query"):
        _, page = coordinator.listing(f"SEARCH large 1000 - {distinct_words}")
    assert [article for article, _ in page] == ["1"]
    with timed("the query with the most trademark signs"):
        _, page = coordinator.listing("SEARCH large 1000 - " + "x℠" * ((MAX_LINE - 20) // 4))
    assert [article for article, _ in page] == ["3"]
    with timed("the query with the most fractions"):
        _, page = coordinator.listing("SEARCH large 1000 - " + "1½ß" * ((MAX_LINE - 20) // 5))
    assert [article for article, _ in page] == ["4"]
    with timed("the query with the most Greek letters"):
        _, page = coordinator.listing("SEARCH large 1000 - " + "ε" * ((MAX_LINE - 20) // 2))
    assert [article for article, _ in page] == ["5"]


def check_old_data(shards):
    """Opens a data folder that was saved by the first release, which read ™ as the letters "tm".

    Articles 1 to 3 are "Keytruda™ in melanoma", and the same with ® and with no sign. The edition e
    has all three. The fingerprint, the position and e's scores are the ones that release gave.
    """
    shutil.rmtree("north")
    shutil.unpack_archive(Path(__file__).parent / "data" / "first_release.tar.xz")
    shards["north"] = start("north")
    editor, coordinator = Client("north", "editor"), Client("north", "coordinator")

    def check_old_edition():
        for query in ["keytruda", "Keytruda™"]:
            assert coordinator.read_all("e", query) == [(2, 470003629), (3, 470003629)]
        assert coordinator.read_all("e", "keytrudatm") == [(1, 980829253)]
        position = "2:470003629:e140d92924a03e2d8918f965344a796d"
        fields, page = coordinator.listing(f"SEARCH e 1 {position} keytruda")
        assert fields == ["1271e937b934ec8c4a3f40271154fdb2", "-", "-"]
        assert page == [["3", "470003629"]]

        # This query has other words now, so going on with it could skip or repeat a match.
        position = "1:1114360645:429790476634dbda8d810dd01c80fbeb"
        reply = coordinator.ask(f"SEARCH e 1 {position} Keytruda™ melanoma")
        assert reply == ["ERR", "wrong_position"]

    check_old_edition()
    assert editor.ok("PUT 2 Keytruda® in melanoma") == ["3"]
    assert editor.ok("PUT 1 Keytruda™ in melanoma") == ["4"]
    assert coordinator.ok("PUBLISH") == ["north:4"]
    coordinator.ok("EDITION g north:4")
    assert coordinator.read_all("g", "keytruda") == [(article, 133531392) for article in [1, 2, 3]]
    check_old_edition()
    shards["north"].terminate()
    assert shards["north"].wait(30) == 0


def main():
    shards = {}
    try:
        for name in PORTS:
            shards[name] = start(name)
        check_paging(shards)
        check_largest_requests()
        for shard in shards.values():
            shard.terminate()
            assert shard.wait(30) == 0
        check_old_data(shards)
    finally:
        for shard in shards.values():
            shard.kill()


main()
