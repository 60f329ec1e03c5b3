"""Starts built shards and talks to them. PROGRAM is the shard, and PORT and the next port are free."""
import collections
import os
import shutil
import socket
import subprocess
import time
from concurrent.futures import ThreadPoolExecutor

FIRST_PORT = int(os.environ["PORT"])
SECOND_PORT = FIRST_PORT + 1

FULL = ["ERR", "full"]
DOWN = ["ERR", "down"]
NOT_RECEIVED = ["ERR", "not_received"]

Match = collections.namedtuple("Match", ["article", "score"])


def is_ranking(matches):
    """Whether they're in the protocol's order: by falling score, and then by rising article."""
    return matches == sorted(matches, key=lambda match: (-match.score, match.article))


def articles_of(matches):
    return sorted(match.article for match in matches)


def token_of(name):
    return f"the-secret-token-of-{name}"


class Client:
    """A connection that has signed in."""

    def __init__(self, port, role):
        self.socket = socket.create_connection(("127.0.0.1", port), timeout=120)
        self.replies = self.socket.makefile(encoding="utf-8")
        self.ok(f"AUTH {role} {token_of(role)}")

    def ask(self, request):
        self.socket.sendall(f"{request}\n".encode())
        return self.replies.readline().split()

    def ok(self, request):
        status, *fields = self.ask(request)
        assert status == "OK", (request[:50], status, fields)
        return fields

    def listing(self, request):
        count, *fields = self.ok(request)
        return fields, [self.replies.readline().split() for _ in range(int(count))]

    def read_all(self, edition, query, request="SEARCH"):
        """Follows the positions to the end, and returns the matches as they were shown."""
        matches, position = [], "-"
        while True:
            (_, _, position), page = self.listing(f"{request} {edition} 1000 {position} {query}")
            matches += [Match(int(article), int(score)) for article, score in page]
            if position == "-":
                return matches


class Shard:
    """Runs for the length of a `with`, and then its data folder, which has its name, is removed.

    Its peer is whatever listens on the other port.
    """

    def __init__(self, name="north", port=FIRST_PORT, memory=None):
        self.name, self.port, self.memory = name, port, memory

    def __enter__(self):
        self.start()
        return self

    def __exit__(self, *_):
        self.kill()
        shutil.rmtree(self.name)

    def start(self):
        settings = {
            "EDITOR_TOKENS": f"editor:{token_of('editor')}",
            "COORDINATOR_TOKENS": f"coordinator:{token_of('coordinator')}",
            "PEER_TOKENS": ",".join(f"{it}:{token_of(it)}" for it in ["north", "south", "peer"]),
            "SHARD_TOKEN": token_of(self.name),
        }
        if self.memory:
            settings["STET_MEMORY"] = self.memory
        [peer_port] = {FIRST_PORT, SECOND_PORT} - {self.port}
        command = [
            os.environ["PROGRAM"],
            *f"--name {self.name} --data {self.name}".split(),
            *f"--listen 127.0.0.1:{self.port} --peer 127.0.0.1:{peer_port}".split(),
        ]
        self.process = subprocess.Popen(command, env=os.environ | settings, stdout=subprocess.PIPE)
        assert self.process.stdout.readline().startswith(b"listening")

    def stop(self):
        self.process.terminate()
        assert self.process.wait(30) == 0

    def restart(self):
        self.stop()
        self.start()

    def kill(self):
        self.process.kill()
        self.process.wait()

    # Each of these opens a new connection, which a script needs after ERR full has closed one.
    def editor(self):
        return Client(self.port, "editor")

    def coordinator(self):
        return Client(self.port, "coordinator")

    def peer(self):
        return Client(self.port, "peer")

    def edit_until_full(self, articles, request_for, editors=1):
        """Shares the articles among so many editors, each of whom stops at ERR full.

        Returns those whose requests got OK.
        """
        remaining, confirmed = iter(articles), []

        def work(editor):
            for article in remaining:
                if (reply := editor.ask(request_for(article))) == FULL:
                    return
                assert reply[:1] == ["OK"], reply
                confirmed.append(article)

        with ThreadPoolExecutor(editors) as pool:
            list(pool.map(work, [self.editor() for _ in range(editors)]))
        return confirmed

    def put_until_full(self, articles, text_of, editors=1):
        return self.edit_until_full(articles, lambda it: f"PUT {it} {text_of(it)}", editors)

    def put_all(self, articles, text_of, editors=1):
        assert len(self.put_until_full(articles, text_of, editors)) == len(articles), "it's full"

    def coordinate(self, request, retry_after=None, seconds=120):
        """Returns the fields after OK. Until then it may only get `retry_after`, for so long."""
        deadline = time.monotonic() + seconds
        while (reply := self.coordinator().ask(request)) == retry_after:
            assert time.monotonic() < deadline, f"{request} got {reply} for {seconds} s"
            time.sleep(0.5 if reply == FULL else 0.05)
        assert reply[:1] == ["OK"], (request, reply)
        return reply[1:]


def make_edition(name, *shards, other_sources=(), retry_after=None):
    """Every PUBLISH has to work at once. Returns the fingerprint, which they have to agree on."""
    sources = [shard.coordinate("PUBLISH")[0] for shard in shards]
    request = " ".join(["EDITION", name, *sources, *other_sources])
    [fingerprint] = {shard.coordinate(request, retry_after)[0] for shard in shards}
    return fingerprint
