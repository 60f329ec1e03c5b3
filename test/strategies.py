#!/usr/bin/env python3
"""Runs the largest expressions through a built shard, and more at once than fit in its memory.

To measure a larger index, pass the number of abstracts.
"""
import itertools
import sys
import time
from concurrent.futures import ThreadPoolExecutor

from refill import fill
from shards import Client, abstract, articles_of, is_ranking, shard_with

ARTICLES = int(sys.argv[1]) if len(sys.argv) > 1 else 1500
EDITORS = 20
MAX_EXPRESSION = (64 << 10) - 100
LONGEST_TERM = "\ufdfa" * (MAX_EXPRESSION // 3)  # Each of these is four words.


def check(label, coordinator, expression, expected):
    began = time.monotonic()
    assert coordinator.ok(f"COUNT e {expression}")[1] == f"{len(expected)}", label
    matches = coordinator.read_all("e", expression, "FIND")
    assert is_ranking(matches), label
    assert articles_of(matches) == sorted(expected), label
    print(f"{label}: {time.monotonic() - began:.3f} s to count and page", flush=True)
    return matches


def load(articles):
    editor = Client("north", "editor")
    for article, text in articles:
        editor.ok(f"PUT {article} {text}")


def make_edition(*peers):
    coordinator = Client("north", "coordinator")
    coordinator.ok(" ".join(["EDITION e", *coordinator.ok("PUBLISH"), *peers]))
    return coordinator


def check_many_terms():
    texts = [(article, abstract(article)) for article in range(1, ARTICLES + 1)]
    with ThreadPoolExecutor(EDITORS) as pool:
        list(pool.map(load, [texts[i::EDITORS] for i in range(EDITORS)]))
    coordinator, everything = make_edition(), range(1, ARTICLES + 1)

    words = ["the", *(f"word{rank}" for rank in range(1, 1000))]
    matches = check("1,000 words", coordinator, " OR ".join(words), everything)
    assert matches == coordinator.read_all("e", " ".join(words))
    check("1,000 prefixes", coordinator, " OR ".join(f"{word}*" for word in words), everything)
    check("the widest prefix 1,000 times", coordinator, " AND ".join(["w*"] * 1000), everything)
    check("32 levels", coordinator, "the NOT (" * 32 + "w*" + ")" * 32, everything)

    pairs = set(itertools.product(words[1:11], words[100:200]))
    expected = [article for article, text in texts if pairs & set(itertools.pairwise(text.split()))]
    check("1,000 phrases", coordinator, " OR ".join(f"{a}-{b}" for a, b in pairs), expected)


def check_long_terms():
    letters = [chr(0x4E00 + i) for i in range(MAX_EXPRESSION // 5)]
    run = "a " * (MAX_EXPRESSION // 4)
    greek = "-".join(["ε" * 29] * (MAX_EXPRESSION // 59))  # Each of these fills a word's 200 bytes.
    load([(1, LONGEST_TERM), (2, " ".join(letters)), (3, f"{run}b {run}"), (4, greek)])
    coordinator = make_edition()
    check("the longest term", coordinator, LONGEST_TERM, [1])
    check("the most prefixes", coordinator, '"' + "* ".join(letters) + '"', [2])
    check("a phrase that nearly matches everywhere", coordinator, f'"{run}a"', [])
    check("a phrase of the longest Greek words", coordinator, greek, [4])
    invisible = "\u2060" * (MAX_EXPRESSION // 9)
    check("the most invisible characters", coordinator, f"{invisible}(b{invisible}*){invisible}", [3])


def check_largest_summary():
    """The prefix stands for two million words, and the last is the commonest."""
    words = [f"w{i:012}" for i in range((32 << 20) // 16)]
    listing = "".join(f"{word} 1\n" for word in words[:-1]) + f"{words[-1]} 9\n"
    Client("north", "peer").ok(f"SUMMARY 1 {10**10} {10**14}\n{listing}END")
    load([(1, words[0]), (2, words[-1])])
    coordinator = make_edition("peer:1")
    [(_, score)] = coordinator.read_all("e", words[-1])
    assert check("two million words", coordinator, "w*", [1, 2]) == [(1, score), (2, score)]


def check_full_shard():
    held = fill(itertools.count(1), abstract, editors=8)
    coordinator = make_edition()

    # The long term takes megabytes, and the slow phrase makes the callers hold them all at once.
    slow_phrase = '"' + "w* " * 140 + '"'
    for start in ["FIND e 1 -", "COUNT e"]:
        request = f"{start} ({' AND '.join([slow_phrase] * 9)}) NOT {LONGEST_TERM[:20_000]}"
        answer = ["OK", *Client("north", "coordinator").ok(request)]
        callers = [Client("north", "coordinator") for _ in range(16)]
        with ThreadPoolExecutor(len(callers)) as pool:
            replies = list(pool.map(lambda caller: caller.ask(request), callers))
        assert {" ".join(reply) for reply in replies if reply != answer} == {"ERR full"}, replies
    check("a full shard", coordinator, "the AND w*", held)


for run_check in [check_many_terms, check_long_terms, check_largest_summary]:
    with shard_with("8G"):
        run_check()
with shard_with("64M"):
    check_full_shard()
