#!/usr/bin/env python3
"""Opens a data folder that was saved by the third release, which told "TNF-α" from "TNF-alpha".

It's the shard a, with these articles in the edition e. The fingerprint, the positions and e's scores
are the ones that release gave.
"""
import shutil
from pathlib import Path

from support.shards import Shard

ARTICLES = {
    1: "TNF-α blockade in arthritis",
    2: "TNF-alpha blockade in arthritis",
    3: "IL-1β activates NF-κB",
    4: "IL-1beta activates NF-kappaB",
    5: "β-blockers and beta agonists",
    6: "ΔF508 in γδ T cells",
    7: "5 \u00b5g of a μ-opioid",
    8: "A mug of coffee in Gießen",
}
FINGERPRINT = "35ec652fd8d13739598f5cdfe294ca30"
SEARCH_POSITION = "1:3133740200:6dd1e4747195cfedb60f290adcd70323"
FIND_POSITION = "1:1827357339:afeff3a5a54eef2952277f7e9efbe6b8"

# Each edition's matches for some expressions.
ANSWERS = {
    "e": {
        "TNF-α": [(1, 3133740200)],
        "TNF-alpha": [(2, 3133740200)],
        "κ*": [(3, 1827357339)],
        "kap*": [(4, 1827357339)],
        '"β block*"': [(5, 3133740200)],
        '"beta block*"': [],
        "Gießen": [(8, 1692827964)],
    },
    "g": {"TNF-α": [(2, 3133740200)], "TNF-alpha": [(2, 3133740200)]},
    "h": {
        "TNF-α": [(1, 2612765722), (2, 2612765722)],
        "TNF-alpha": [(1, 2612765722), (2, 2612765722)],
        "κ*": [(3, 1306382861), (4, 1306382861)],
        '"beta block*"': [(5, 3803495605)],
    },
}


def check_answers(editions):
    coordinator = shard.coordinator()
    for edition in editions:
        for expression, matches in ANSWERS[edition].items():
            found = coordinator.read_all(edition, expression, "FIND")
            assert found == matches, (edition, expression)
            assert coordinator.ok(f"COUNT {edition} {expression}")[1] == f"{len(matches)}"

    assert coordinator.ok("EDITION e a:8") == [FINGERPRINT]
    assert coordinator.listing(f"SEARCH e 1 {SEARCH_POSITION} TNF-α")[1] == [["2", "1306382861"]]
    assert coordinator.listing(f"FIND e 1 {FIND_POSITION} α OR alpha")[1] == [["2", "1827357339"]]


def make_new_editions():
    """g is made before the articles are sent again, and h after."""
    editor, coordinator = shard.editor(), shard.coordinator()
    assert coordinator.ok("EDITION g a:8") != [FINGERPRINT], "g has e's fingerprint"
    assert coordinator.ask(f"SEARCH g 1 {SEARCH_POSITION} TNF-α") == ["ERR", "wrong_position"]

    # The first summaries still have the later articles' Greek letters.
    for (article, text), revision in zip(ARTICLES.items(), [9, 9, 10, 10, 11, 12, 12, 12]):
        assert editor.ok(f"PUT {article} {text}") == [f"{revision}"]
        assert coordinator.ok("PUBLISH") == [f"a:{revision}"]
    coordinator.ok("EDITION h a:12")


shutil.unpack_archive(Path(__file__).parent / "data" / "third_release.tar.xz")
with Shard("a") as shard:
    check_answers(["e"])
    make_new_editions()
    check_answers(["e", "g", "h"])
    shard.kill()
    shard.start()
    check_answers(["e", "g", "h"])
