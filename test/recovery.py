"""The steps in the life of a full shard, for the scripts that check that deleting makes room."""
import contextlib
import itertools
import shutil
import threading
import time
from concurrent.futures import ThreadPoolExecutor

from shards import Client, abstract, start

FULL = ["ERR", "full"]


def coordinator():
    """ERR full closes a connection, so each step has its own."""
    return Client("north", "coordinator")


class FullShard:
    """A fresh shard, which one editor has filled with ordinary abstracts, and which has published."""

    def __init__(self, memory):
        self.memory, self.numbers, self.held = memory, itertools.count(1), set()

    def __enter__(self):
        self.process = start("north", STET_MEMORY=self.memory)
        try:
            self.fill()
            self.publish()
        except BaseException:
            self.__exit__()
            raise
        return self

    def __exit__(self, *_):
        self.process.kill()
        self.process.wait()
        shutil.rmtree("north")

    def restart(self):
        self.process.terminate()
        assert self.process.wait(30) == 0
        self.process = start("north", STET_MEMORY=self.memory)

    def fill(self, most=None):
        """Puts new articles until ERR full, or until that many are in. Returns how many went in."""
        editor, before = Client("north", "editor"), len(self.held)
        for article in itertools.islice(self.numbers, most):
            if (reply := editor.ask(f"PUT {article} {abstract(article)}")) == FULL:
                break
            assert reply[:1] == ["OK"], reply
            self.held.add(article)
        return len(self.held) - before

    def delete(self, articles):
        editor = Client("north", "editor")
        for article in articles:
            editor.ok(f"DELETE {article}")
        self.held -= set(articles)
        return len(articles)

    def delete_every(self, nth):
        return self.delete(sorted(self.held)[nth - 1::nth])

    def publish(self):
        deadline = time.monotonic() + 30
        while (reply := coordinator().ask("PUBLISH")) == FULL:
            assert time.monotonic() < deadline, "PUBLISH got ERR full for 30 s"
            time.sleep(0.5)
        assert reply[:1] == ["OK"], reply
        return reply[1]

    @contextlib.contextmanager
    def searched(self, request="COUNT e word1*"):
        """Publishes the edition e, and has two coordinators repeat the request. Then drops it."""
        coordinator().ok(f"EDITION e {self.publish()}")
        is_over = threading.Event()

        def repeat():
            while not is_over.is_set():
                coordinator().ok(request)

        with ThreadPoolExecutor(2) as pool:
            jobs = [pool.submit(repeat) for _ in range(2)]
            try:
                yield
            finally:
                is_over.set()
            for job in jobs:
                job.result()
        coordinator().ok("DROP e")

    def check_recovers(self, deleted):
        """It has to publish, and then take a quarter as many abstracts as were deleted."""
        self.publish()
        wanted, added, deadline = -(-deleted // 4), 0, time.monotonic() + 120
        while (added := added + self.fill(wanted - added)) < wanted:
            assert time.monotonic() < deadline, f"{added} went in for {deleted} deleted"
            time.sleep(0.5)
