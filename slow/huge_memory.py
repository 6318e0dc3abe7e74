#!/usr/bin/env python3
"""A job opens, saves, is filed, counted and filled when it may draw on 300,000 pairs, and a client's
300,000 are reversed. It takes over a minute.

    stet build && PROGRAM=$PWD/tmp/main slow/huge_memory.py
"""
import os
import random
import sys
import tempfile
import time

sys.path.append(os.path.join(os.path.dirname(os.path.abspath(__file__)), "../test"))
from built_server import LANGUAGES, invite_freelancer, running

PAIR_COUNT = 300_000
randomness = random.Random(1)


def clause(n):
    return (
        f"Clause {n}: The supplier shall notify the customer in writing of any change to the delivery "
        "schedule within five working days.",
        f"Klausel {n}: Der Lieferant teilt dem Kunden jede Änderung des Lieferplans binnen fünf "
        "Werktagen schriftlich mit.",
    )


def unrelated_pair(_):
    # As in real text, a few words are very common.
    source = " ".join(f"word{int(3000 ** randomness.random())}" for _ in range(randomness.randint(25, 90)))
    return source, source.upper()


def add_client(manager, pairs):
    client_id = manager.call("clients/add", name="Birch")
    for first in range(0, PAIR_COUNT, 1500):
        rows = "\n".join("\t".join(pair) for pair in pairs[first : first + 1500])
        manager.paste(client_id, rows)
    return client_id


def give_job(manager, pairs, sentences):
    """Pastes the pairs for a new client, and gives the freelancer a job of theirs."""
    client_id = add_client(manager, pairs)
    number = manager.create_job(client_id, "\n".join(sentences))
    manager.assign(number)
    return number


def open_job(manager, freelancer, pair, job_lines):
    """Pastes `pair(n)` for each n, and gives the freelancer a job of those on `job_lines`."""
    pairs = [pair(n) for n in range(1, PAIR_COUNT + 1)]
    number = give_job(manager, pairs, [pairs[n - 1][0] for n in job_lines])
    page = freelancer.timed.look(number, page=1)
    assert [found["closest"][0]["target"] for found in page] == [pairs[n - 1][1] for n in job_lines]
    assert all(found["closest"][0]["is_exact"] for found in page)
    return number, page


def check(pair, job_lines, count):
    print(f"{pair.__name__}, in a job of {len(job_lines)}:")
    with tempfile.TemporaryDirectory() as folder:
        os.chdir(folder)
        with running() as manager:
            freelancer = invite_freelancer(manager)
            number, page = open_job(manager, freelancer, pair, job_lines)
            assert [found["count"] for found in page] == [count] * len(job_lines)

            freelancer.timed.write(number, 0, "Neu.")
            for position in range(1, len(job_lines)):
                freelancer.write(number, position, "Neu.")
            freelancer.finish(number)
            assert manager.timed.file(number) == len(job_lines)


def in_ten_seconds(person, name, /, **arguments):
    started = time.monotonic()
    result = person.timed.call(name, **arguments)
    assert time.monotonic() - started < 10
    return result


def check_fill():
    print("2,000 clauses, of which half are known:")
    with tempfile.TemporaryDirectory() as folder:
        os.chdir(folder)
        with running() as manager:
            freelancer = invite_freelancer(manager)
            pairs = [(clause(n)[0], f"Klausel {n}.") for n in range(1, PAIR_COUNT + 1)]
            number = give_job(manager, pairs, [clause(n)[0] for n in range(299_001, 301_001)])

            def translations():
                sheets = [freelancer.call("work/sheet", number=number, page=page) for page in range(1, 101)]
                return [row["translation"]["text"] for sheet in sheets for row in sheet["rows"]]

            half, nothing = {"sentences": 1000, "words": 21_000}, {"sentences": 0, "words": 0}
            quote = in_ten_seconds(manager, "quotes/count", number=number)
            assert quote == {"exact": half, "repeats": nothing, "to_translate": half}
            assert in_ten_seconds(freelancer, "work/fill_known", number=number) == {"changed": 1000, "disputed": 0}
            expected = [target for _, target in pairs[299_000:]] + [""] * 1000
            assert translations() == expected

            [found] = manager.list_pairs(search="299500")["rows"]
            manager.timed.call("memory/delete", seen=[found["pair"]])
            expected[499] = ""
            assert translations() == expected


def check_reversing():
    print("Reversing every clause:")
    with tempfile.TemporaryDirectory() as folder:
        os.chdir(folder)
        with running() as manager:
            client_id = add_client(manager, [clause(n) for n in range(1, PAIR_COUNT + 1)])
            for done in range(0, PAIR_COUNT + 1, 5000):
                added = min(5000, PAIR_COUNT - done)
                outcome = in_ten_seconds(manager, "reversing/add", client_id=client_id, languages=LANGUAGES)
                assert outcome == {"added": added, "already_there": done, "too_long": 0, "left": PAIR_COUNT - done - added}


os.environ.setdefault("PORT", "8097")
check_reversing()
check_fill()
check(clause, [7], count=PAIR_COUNT)
check(unrelated_pair, range(1, 21), count=1)
