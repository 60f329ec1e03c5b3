#!/usr/bin/env python3
"""Runs the largest expressions through a built shard, and more at once than fit in its memory.

To measure a larger index, pass the number of abstracts.
"""
import itertools
import sys
import time
from concurrent.futures import ThreadPoolExecutor

from support.shards import Shard, articles_of, is_ranking, make_edition
from support.texts import abstract

ARTICLES = int(sys.argv[1]) if len(sys.argv) > 1 else 1500
EDITORS = 20
MAX_EXPRESSION = (64 << 10) - 100
LONGEST_TERM = "\ufdfa" * (MAX_EXPRESSION // 3)  # Each of these is four words.


def check(label, coordinator, expression, expected):
    began = time.monotonic()
    assert coordinator.ok(f"COUNT e {expression}")[1] == f"{len(expected)}", label
    matches = coordinator.read_all("e", expression, "FIND")
    assert is_ranking(matches), label
    assert articles_of(matches) == sorted(expected), label
    print(f"{label}: {time.monotonic() - began:.3f} s to count and page", flush=True)
    return matches


def load_edition(shard, texts, editors=1, other_sources=()):
    """Puts the texts as articles 1, 2, 3 and so on, and makes the edition e."""
    shard.put_all(range(1, len(texts) + 1), lambda article: texts[article - 1], editors)
    make_edition("e", shard, other_sources=other_sources)


def check_many_terms(shard):
    everything = range(1, ARTICLES + 1)
    texts = [abstract(article) for article in everything]
    load_edition(shard, texts, EDITORS)
    coordinator = shard.coordinator()

    words = ["the", *(f"word{rank}" for rank in range(1, 1000))]
    matches = check("1,000 words", coordinator, " OR ".join(words), everything)
    assert matches == coordinator.read_all("e", " ".join(words))
    check("1,000 prefixes", coordinator, " OR ".join(f"{word}*" for word in words), everything)
    check("the widest prefix 1,000 times", coordinator, " AND ".join(["w*"] * 1000), everything)
    check("32 levels", coordinator, "the NOT (" * 32 + "w*" + ")" * 32, everything)

    pairs = set(itertools.product(words[1:11], words[100:200]))
    expected = [at for at, text in enumerate(texts, 1) if pairs & set(itertools.pairwise(text.split()))]
    check("1,000 phrases", coordinator, " OR ".join(f"{a}-{b}" for a, b in pairs), expected)


def check_long_terms(shard):
    letters = [chr(0x4E00 + i) for i in range(MAX_EXPRESSION // 5)]
    run = "a " * (MAX_EXPRESSION // 4)
    greek = "-".join(["ε" * 29] * (MAX_EXPRESSION // 59))  # Each of these fills a word's 200 bytes.
    load_edition(shard, [LONGEST_TERM, " ".join(letters), f"{run}b {run}", greek])
    coordinator = shard.coordinator()
    check("the longest term", coordinator, LONGEST_TERM, [1])
    check("the most prefixes", coordinator, '"' + "* ".join(letters) + '"', [2])
    check("a phrase that nearly matches everywhere", coordinator, f'"{run}a"', [])
    check("a phrase of the longest Greek words", coordinator, greek, [4])
    invisible = "\u2060" * (MAX_EXPRESSION // 9)
    check("the most invisible characters", coordinator, f"{invisible}(b{invisible}*){invisible}", [3])


def check_largest_summary(shard):
    """The prefix stands for two million words, and the last is the commonest."""
    words = [f"w{i:012}" for i in range((32 << 20) // 16)]
    listing = "".join(f"{word} 1\n" for word in words[:-1]) + f"{words[-1]} 9\n"
    shard.peer().ok(f"SUMMARY 1 {10**10} {10**14}\n{listing}END")
    load_edition(shard, [words[0], words[-1]], other_sources=["peer:1"])
    coordinator = shard.coordinator()
    [(_, score)] = coordinator.read_all("e", words[-1])
    assert check("two million words", coordinator, "w*", [1, 2]) == [(1, score), (2, score)]


def check_full_shard(shard):
    held = shard.put_until_full(itertools.count(1), abstract, editors=8)
    make_edition("e", shard)
    coordinator = shard.coordinator()

    # The long term takes megabytes, and the slow phrase makes the callers hold them all at once.
    slow_phrase = '"' + "w* " * 140 + '"'
    for start in ["FIND e 1 -", "COUNT e"]:
        request = f"{start} ({' AND '.join([slow_phrase] * 9)}) NOT {LONGEST_TERM[:20_000]}"
        answer = ["OK", *shard.coordinator().ok(request)]
        callers = [shard.coordinator() for _ in range(16)]
        with ThreadPoolExecutor(len(callers)) as pool:
            replies = list(pool.map(lambda caller: caller.ask(request), callers))
        assert {" ".join(reply) for reply in replies if reply != answer} == {"ERR full"}, replies
    check("a full shard", coordinator, "the AND w*", held)


for run_check in [check_many_terms, check_long_terms, check_largest_summary]:
    with Shard(memory="8G") as shard:
        run_check(shard)
with Shard(memory="64M") as shard:
    check_full_shard(shard)
