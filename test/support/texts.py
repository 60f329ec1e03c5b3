"""Texts for articles. An article's number decides its text."""
import random


def abstract(article):
    """Has up to 250 words, whose frequencies follow Zipf's law, and always the word "the"."""
    rng = random.Random(article)
    ranks = (int(500_000 ** rng.random()) for _ in range(rng.randrange(150, 250)))
    return "the " + " ".join(f"word{rank}" for rank in ranks)


def evenly_drawn(length, vocabulary):
    """Texts whose words are all as common, so that each is spread over the whole index."""
    def text_of(article):
        rng = random.Random(article)
        return "the " + " ".join(f"w{rng.randrange(vocabulary)}" for _ in range(length))

    return text_of
