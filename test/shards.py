"""Starts built shards and talks to them. PROGRAM is the shard, and PORT and the next port are free."""
import collections
import contextlib
import os
import random
import shutil
import socket
import subprocess

PORTS = {"north": int(os.environ["PORT"]), "south": int(os.environ["PORT"]) + 1}


def token_of(name):
    return f"the-secret-token-of-{name}"


def start(name, known_as=None, **extra_settings):
    """`known_as` is another --name and --data, for a folder that was saved under that name."""
    [peer_port] = [port for other, port in PORTS.items() if other != name]
    settings = {
        "EDITOR_TOKENS": f"editor:{token_of('editor')}",
        "COORDINATOR_TOKENS": f"coordinator:{token_of('coordinator')}",
        "PEER_TOKENS": ",".join(f"{peer}:{token_of(peer)}" for peer in [*PORTS, "peer"]),
        "SHARD_TOKEN": token_of(name),
    } | extra_settings
    flags = f"--name {known_as or name} --data {known_as or name} --listen 127.0.0.1:{PORTS[name]}"
    command = [os.environ["PROGRAM"], *flags.split(), "--peer", f"127.0.0.1:{peer_port}"]
    shard = subprocess.Popen(command, env=os.environ | settings, stdout=subprocess.PIPE)
    assert shard.stdout.readline().startswith(b"listening")
    return shard


@contextlib.contextmanager
def shard_with(memory):
    shard = start("north", STET_MEMORY=memory)
    try:
        yield
    finally:
        shard.kill()
        shard.wait()
        shutil.rmtree("north")


Match = collections.namedtuple("Match", ["article", "score"])


def is_ranking(matches):
    """Whether they're in the protocol's order: by falling score, and then by rising article."""
    return matches == sorted(matches, key=lambda match: (-match.score, match.article))


def articles_of(matches):
    return sorted(match.article for match in matches)


class Client:
    def __init__(self, shard, role):
        self.socket = socket.create_connection(("127.0.0.1", PORTS[shard]), timeout=120)
        self.replies = self.socket.makefile(encoding="utf-8")
        self.ok(f"AUTH {role} {token_of(role)}")

    def ask(self, request):
        self.socket.sendall(f"{request}\n".encode())
        return self.replies.readline().split()

    def ok(self, request):
        status, *fields = self.ask(request)
        assert status == "OK", (request[:50], status, fields)
        return fields

    def listing(self, request):
        count, *fields = self.ok(request)
        return fields, [self.replies.readline().split() for _ in range(int(count))]

    def read_all(self, edition, query, request="SEARCH"):
        """Follows the positions to the end, and returns the matches as they were shown."""
        matches, position = [], "-"
        while True:
            (_, _, position), page = self.listing(f"{request} {edition} 1000 {position} {query}")
            matches += [Match(int(article), int(score)) for article, score in page]
            if position == "-":
                return matches


def abstract(article):
    """Has up to 250 words, whose frequencies follow Zipf's law, and always the word "the"."""
    rng = random.Random(article)
    ranks = (int(500_000 ** rng.random()) for _ in range(rng.randrange(150, 250)))
    return "the " + " ".join(f"word{rank}" for rank in ranks)
