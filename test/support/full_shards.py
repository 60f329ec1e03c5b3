"""The steps in the life of a full shard, for the scripts that check that deleting makes room."""
import contextlib
import itertools
import math
import random
import threading
import time
from concurrent.futures import ThreadPoolExecutor

from support.shards import FULL, Shard, articles_of, make_edition
from support.texts import abstract


@contextlib.contextmanager
def full_shard(memory, text_of=abstract, editors=1):
    """A fresh shard, which so many editors have filled. It hasn't published yet."""
    with RefillableShard(memory, text_of, editors) as shard:
        shard.fill()
        yield shard


class RefillableShard(Shard):
    """Numbers its own articles, and keeps track of those that it holds."""

    def __init__(self, memory, text_of, editors):
        super().__init__(memory=memory)
        self.text_of, self.editors = text_of, editors
        self.numbers, self.held = itertools.count(1), set()

    def fill(self, most=None):
        """Puts new articles until ERR full, or until that many are in. Returns how many went in."""
        added = self.put_until_full(itertools.islice(self.numbers, most), self.text_of, self.editors)
        self.held.update(added)
        return len(added)

    def delete(self, articles):
        deleted = self.edit_until_full(articles, lambda it: f"DELETE {it}", self.editors)
        assert len(deleted) == len(articles), "DELETE got ERR full"
        self.held -= set(deleted)
        return len(deleted)

    def delete_every(self, nth):
        return self.delete(sorted(self.held)[nth - 1::nth])

    def publish(self):
        """It may have to wait for the sweeper to make room."""
        return self.coordinate("PUBLISH", retry_after=FULL, seconds=30)[0]

    @contextlib.contextmanager
    def searched(self, request="COUNT e word1*"):
        """Publishes the edition e, and has two coordinators repeat the request. Then drops it."""
        self.coordinator().ok(f"EDITION e {self.publish()}")
        is_over = threading.Event()

        def repeat():
            while not is_over.is_set():
                self.coordinator().ok(request)

        with ThreadPoolExecutor(2) as pool:
            jobs = [pool.submit(repeat) for _ in range(2)]
            try:
                yield
            finally:
                is_over.set()
            for job in jobs:
                job.result()
        self.coordinator().ok("DROP e")

    def check_takes(self, wanted):
        """So many new articles have to go in, though they may have to wait for the sweeper."""
        added, deadline = 0, time.monotonic() + 120
        while (added := added + self.fill(wanted - added)) < wanted:
            assert time.monotonic() < deadline, f"only {added} of {wanted} went in"
            time.sleep(0.5)

    def check_recovers(self, deleted):
        """Whatever it has been through, it publishes, and takes a quarter as many as were deleted."""
        self.publish()
        self.check_takes(math.ceil(deleted / 4))

    def check_refills(self, shares):
        """More is asked of a shard that has only been filled. Articles are deleted until each of
        these shares is gone, and it publishes at once after each. Then it takes half as many as
        were deleted. Every text needs the word "the".
        """
        articles, deleted = sorted(self.held), 0
        random.Random(0).shuffle(articles)
        for share in shares:
            deleted += self.delete(articles[deleted:int(len(articles) * share)])

            # The edition adds data, so it may have to wait for the sweeper.
            make_edition("e", self, retry_after=FULL)
            assert articles_of(self.coordinator().read_all("e", "the")) == sorted(self.held)
            self.coordinator().ok("DROP e")

        self.check_takes(deleted // 2)
