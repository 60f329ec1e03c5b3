#!/usr/bin/env python3
"""Opens a data folder from each earlier release, and upgrades it as README.md says to.

Each folder has the edition e, whose fingerprint, positions and scores are the ones that its release
gave. The edition g is made before the articles are sent again, and h after.
"""
import shutil
from dataclasses import dataclass, field
from pathlib import Path

from support.shards import Shard, make_edition


@dataclass
class Answers:
    """What one edition has to answer. A match is (article, score)."""

    searches: dict = field(default_factory=dict)  # All of the matches for each query of SEARCH.
    finds: dict = field(default_factory=dict)  # And for each expression, with which COUNT agrees.
    pages: dict = field(default_factory=dict)  # The matches, bound and position for each request.
    bad_queries: list = field(default_factory=list)  # Expressions.
    wrong_positions: list = field(default_factory=list)  # Requests.


@dataclass
class Release:
    archive: str
    source: str  # The one summary that e was made from.
    fingerprint: str
    articles: list  # Each one's number and text, and the revision once it has been sent again.
    editions: dict


# It read ™ as the letters "tm".
FIRST = Release(
    archive="first_release.tar.xz",
    source="north:3",
    fingerprint="1271e937b934ec8c4a3f40271154fdb2",
    articles=[
        (3, "Keytruda in melanoma", 3),
        (2, "Keytruda® in melanoma", 3),
        (1, "Keytruda™ in melanoma", 4),
    ],
    editions={
        "e": Answers(
            searches={
                "keytruda": [(2, 470003629), (3, 470003629)],
                "Keytruda™": [(2, 470003629), (3, 470003629)],
                "keytrudatm": [(1, 980829253)],
            },
            finds={
                "Keytruda™": [(2, 470003629), (3, 470003629)],
                "keytruda*": [(1, 470003629), (2, 470003629), (3, 470003629)],
            },
            bad_queries=["keytruda[tiab]"],
            pages={
                "SEARCH e 1 2:470003629:e140d92924a03e2d8918f965344a796d keytruda":
                    ([(3, 470003629)], "-", "-"),
            },
            # This query has other words now, so going on with it could skip or repeat a match.
            wrong_positions=[
                "SEARCH e 1 1:1114360645:429790476634dbda8d810dd01c80fbeb Keytruda™ melanoma",
            ],
        ),
        "h": Answers(searches={"keytruda": [(1, 133531392), (2, 133531392), (3, 133531392)]}),
    },
)

# It told "Løken" from "Loken", and an invisible character ended a word.
SECOND_POSITION = "4:715668207:cb4df69c1ac224c457571655941ef40d"
SECOND = Release(
    archive="second_release.tar.xz",
    source="a:4",
    fingerprint="f5465e6a747036b18549fc5511c6c97e",
    articles=[
        (1, "Senior-Løken syndrome", 5),
        (2, "Senior-Loken syndrome", 5),
        (3, "Gießen cohort, 10⁶ cells", 6),
        (4, "Ruthenium-106 plaque", 6),
    ],
    editions={
        "e": Answers(
            searches={
                "loken": [(2, 1243091053)],
                "LØKEN": [(1, 1243091053)],
                "10⁶": [(4, 715668207), (3, 633354931)],
                "Gießen": [(3, 1100115725)],
                "GIESSEN 10^6": [],
            },
            finds={
                "Senior-Løk*": [(1, 1958759260)],
                "senior\u2060loken": [(2, 1958759260)],
                "\ufeff-loken": [(2, 1243091053)],
            },
            pages={
                "SEARCH e 1 - 10⁶": ([(4, 715668207)], "633354931", SECOND_POSITION),
                f"SEARCH e 1 {SECOND_POSITION} 10⁶": ([(3, 633354931)], "-", "-"),
            },
            bad_queries=["loken[tiab]", "\ufeff(loken)", "-loken"],
        ),
        "g": Answers(
            searches={"LØKEN": [(2, 1243091053)]},
            finds={"Senior-Løk*": [(2, 1958759260)]},
            bad_queries=["loken[tiab]"],
            wrong_positions=[f"SEARCH g 1 {SECOND_POSITION} 106"],
        ),
        "h": Answers(
            searches={
                "loken": [(1, 736170108), (2, 736170108)],
                "LØKEN": [(1, 736170108), (2, 736170108)],
                "GIESSEN": [(3, 1024374650)],
                "Gießen": [(3, 1024374650)],
                "106": [(4, 1278702150)],
                "10^6": [(3, 2048749300)],
                "10⁶": [(3, 2048749300)],
            },
            finds={"Senior-Løk*": [(1, 1472340216), (2, 1472340216)]},
            bad_queries=["loken[tiab]"],
        ),
    },
)

# It told "TNF-α" from "TNF-alpha".
THIRD_POSITION = "1:3133740200:6dd1e4747195cfedb60f290adcd70323"
THIRD = Release(
    archive="third_release.tar.xz",
    source="a:8",
    fingerprint="35ec652fd8d13739598f5cdfe294ca30",
    articles=[
        (1, "TNF-α blockade in arthritis", 9),
        (2, "TNF-alpha blockade in arthritis", 9),
        (3, "IL-1β activates NF-κB", 10),
        (4, "IL-1beta activates NF-kappaB", 10),
        (5, "β-blockers and beta agonists", 11),
        (6, "ΔF508 in γδ T cells", 12),
        (7, "5 \u00b5g of a μ-opioid", 12),
        (8, "A mug of coffee in Gießen", 12),
    ],
    editions={
        "e": Answers(
            finds={
                "TNF-α": [(1, 3133740200)],
                "TNF-alpha": [(2, 3133740200)],
                "κ*": [(3, 1827357339)],
                "kap*": [(4, 1827357339)],
                '"β block*"': [(5, 3133740200)],
                '"beta block*"': [],
                "Gießen": [(8, 1692827964)],
                "\ufeff(TNF-alpha)": [(2, 3133740200)],
            },
            bad_queries=["\ufeff-TNF"],
            pages={
                f"SEARCH e 1 {THIRD_POSITION} TNF-α": ([(2, 1306382861)], "-", "-"),
                "FIND e 1 1:1827357339:afeff3a5a54eef2952277f7e9efbe6b8 α OR alpha":
                    ([(2, 1827357339)], "-", "-"),
            },
        ),
        "g": Answers(
            finds={"TNF-α": [(2, 3133740200)], "TNF-alpha": [(2, 3133740200)]},
            wrong_positions=[f"SEARCH g 1 {THIRD_POSITION} TNF-α"],
        ),
        "h": Answers(
            finds={
                "TNF-α": [(1, 2612765722), (2, 2612765722)],
                "TNF-alpha": [(1, 2612765722), (2, 2612765722)],
                "κ*": [(3, 1306382861), (4, 1306382861)],
                '"beta block*"': [(5, 3803495605)],
            },
        ),
    },
)


def check_answers(coordinator, edition, fingerprint, answers):
    for query, matches in answers.searches.items():
        assert coordinator.read_all(edition, query) == matches, (edition, query)
    for expression, matches in answers.finds.items():
        assert coordinator.read_all(edition, expression, "FIND") == matches, (edition, expression)
        assert coordinator.ok(f"COUNT {edition} {expression}") == [fingerprint, f"{len(matches)}"]
    for request, (matches, bound, position) in answers.pages.items():
        lines = [[f"{article}", f"{score}"] for article, score in matches]
        assert coordinator.listing(request) == ([fingerprint, bound, position], lines), request
    for expression in answers.bad_queries:
        for request in [f"FIND {edition} 9 - {expression}", f"COUNT {edition} {expression}"]:
            assert coordinator.ask(request) == ["ERR", "bad_query"], request
    for request in answers.wrong_positions:
        assert coordinator.ask(request) == ["ERR", "wrong_position"], request


def check_editions(shard, release, fingerprints):
    coordinator = shard.coordinator()
    assert coordinator.ok(f"EDITION e {release.source}") == [release.fingerprint]
    for edition, answers in release.editions.items():
        if edition in fingerprints:
            check_answers(coordinator, edition, fingerprints[edition], answers)


def check_upgrade(release):
    print(release.archive, flush=True)
    shutil.unpack_archive(Path(__file__).parent / "data" / release.archive)
    with Shard(release.source.split(":")[0]) as shard:
        fingerprints = {"e": release.fingerprint}
        check_editions(shard, release, fingerprints)

        [fingerprints["g"]] = shard.coordinator().ok(f"EDITION g {release.source}")
        assert fingerprints["g"] != fingerprints["e"]

        # Each summary but the last still has the old words of the articles that come later.
        for article, text, revision in release.articles:
            assert shard.editor().ok(f"PUT {article} {text}") == [f"{revision}"]
            assert shard.coordinator().ok("PUBLISH") == [f"{shard.name}:{revision}"]
        fingerprints["h"] = make_edition("h", shard)
        check_editions(shard, release, fingerprints)

        shard.kill()
        shard.start()
        check_editions(shard, release, fingerprints)
        shard.stop()


for release in [FIRST, SECOND, THIRD]:
    check_upgrade(release)
