#!/usr/bin/env python3
"""Long sentences don't keep a job from opening, in a memory of 20,000 pairs.

Comparing two sentences takes the product of their lengths, so nearly every pair that doesn't match
has to be ruled out before that. These are as long as a contract's, in English and in Chinese.
"""
import random
import time

from built_server import running

# The server gives up at 30 seconds. This leaves room for a machine that's slow or busy.
MOST_SECONDS = 15
randomness = random.Random(1)


def rank():
    # As in real text, a few words are very common.
    return int(3000 ** randomness.random())


def english():
    return " ".join(f"w{rank()}" for _ in range(randomness.randint(100, 160)))


def chinese():
    return "".join(chr(0x4E00 + rank()) for _ in range(randomness.randint(100, 180)))


def check(manager, sentence):
    client_id = manager.call("clients/add", name=sentence.__name__)
    sources = [sentence() for _ in range(20_000)]
    for first in range(0, len(sources), 2500):
        rows = "\n".join(f"{sources[i]}\t{i}" for i in range(first, first + 2500))
        manager.paste(client_id, rows)

    number = manager.create_job(client_id, "\n".join(sources[:20]))
    started = time.monotonic()
    page = manager.timed.call("work/matches", number=number, page=1)
    assert time.monotonic() - started < MOST_SECONDS
    assert [[match["target"] for match in found["closest"]] for found in page] == [[f"{i}"] for i in range(20)]


with running() as manager:
    check(manager, english)
    check(manager, chinese)
