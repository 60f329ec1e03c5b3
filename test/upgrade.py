#!/usr/bin/env python3
"""Opens a data folder that was saved by the second release, which told "Løken" from "Loken".

It's the shard a, with these articles in the edition e. The fingerprint, the position and e's scores
are the ones that release gave.
"""
import shutil
from pathlib import Path

from support.shards import Shard

ARTICLES = {
    1: "Senior-Løken syndrome",
    2: "Senior-Loken syndrome",
    3: "Gießen cohort, 10⁶ cells",
    4: "Ruthenium-106 plaque",
}
FINGERPRINT = "f5465e6a747036b18549fc5511c6c97e"
POSITION = "4:715668207:cb4df69c1ac224c457571655941ef40d"

# Each edition's matches for some queries.
ANSWERS = {
    "e": {
        "loken": [(2, 1243091053)],
        "LØKEN": [(1, 1243091053)],
        "10⁶": [(4, 715668207), (3, 633354931)],
        "Gießen": [(3, 1100115725)],
        "GIESSEN 10^6": [],
    },
    "g": {"LØKEN": [(2, 1243091053)]},
    "h": {
        "loken": [(1, 736170108), (2, 736170108)],
        "LØKEN": [(1, 736170108), (2, 736170108)],
        "GIESSEN": [(3, 1024374650)],
        "Gießen": [(3, 1024374650)],
        "106": [(4, 1278702150)],
        "10^6": [(3, 2048749300)],
        "10⁶": [(3, 2048749300)],
    },
}

# And for the expression `Senior-Løk*`.
FOUND = {"e": [(1, 1958759260)], "g": [(2, 1958759260)], "h": [(1, 1472340216), (2, 1472340216)]}


def check_answers(editions):
    coordinator = shard.coordinator()
    for edition in editions:
        for query, matches in ANSWERS[edition].items():
            found = coordinator.read_all(edition, query)
            assert found == matches, (edition, query, found)

        found = coordinator.read_all(edition, "Senior-Løk*", "FIND")
        assert found == FOUND[edition], (edition, found)
        assert coordinator.ok(f"COUNT {edition} Senior-Løk*")[1] == f"{len(found)}"
        assert coordinator.ask(f"FIND {edition} 9 - loken[tiab]") == ["ERR", "bad_query"]

    # In that release, an invisible character ended a word.
    assert coordinator.read_all("e", "senior\u2060loken", "FIND") == [(2, 1958759260)]
    assert coordinator.ask("FIND e 9 - \ufeff(loken)") == ["ERR", "bad_query"]

    assert coordinator.ok("EDITION e a:4") == [FINGERPRINT]
    assert coordinator.listing("SEARCH e 1 - 10⁶")[0] == [FINGERPRINT, "633354931", POSITION]
    assert coordinator.listing(f"SEARCH e 1 {POSITION} 10⁶")[1] == [["3", "633354931"]]


def make_new_editions():
    editor, coordinator = shard.editor(), shard.coordinator()
    assert coordinator.ok("EDITION g a:4") != [FINGERPRINT], "g has e's fingerprint"
    assert coordinator.ask(f"SEARCH g 1 {POSITION} 106") == ["ERR", "wrong_position"]

    # The first summaries still have the old words of article 3.
    for (article, text), revision in zip(ARTICLES.items(), [5, 5, 6, 6]):
        assert editor.ok(f"PUT {article} {text}") == [f"{revision}"]
        assert coordinator.ok("PUBLISH") == [f"a:{revision}"]
    coordinator.ok("EDITION h a:6")


shutil.unpack_archive(Path(__file__).parent / "data" / "second_release.tar.xz")
with Shard("a") as shard:
    check_answers(["e"])
    make_new_editions()
    check_answers(["e", "g", "h"])
    shard.kill()
    shard.start()
    check_answers(["e", "g", "h"])
