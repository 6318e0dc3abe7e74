#!/usr/bin/env python3
"""Runs the built server at a real agency's size: 20,000 pairs, and the longest job that's allowed.

It checks a page of matches against a plain version of the rules, and prints how long calls take.
"""
import random

from built_server import invite_freelancer, running

randomness = random.Random(1)


def random_word():
    # As in real text, a few words are very common.
    return f"word{int(3000 ** randomness.random())}"


def variation_of(sentence):
    return " ".join(random_word() if randomness.random() < 0.2 else word for word in sentence.split())


def add_client(manager, name, allows_reuse, sources):
    client_id = manager.call("clients/add", name=name)
    manager.set_terms(client_id, allows_reuse=allows_reuse)
    manager.timed.paste(client_id, "\n".join(f"{source}\t{source.upper()}" for source in sources))
    return client_id


def changes(past, wanted):
    row = list(range(len(wanted) + 1))
    for i, old in enumerate(past):
        above, row = row, [i + 1]
        for j, new in enumerate(wanted):
            row.append(min(above[j] + (old != new), above[j + 1] + 1, row[j] + 1))
    return row[-1]


def expected_matches(sentence, own, lent):
    wanted = sentence.split()
    scored = [(changes(past.split(), wanted), past not in own, past) for past in own | lent]
    return [(count, past.upper()) for count, _, past in sorted(scored) if 2 * count <= len(wanted)]


def check(manager):
    freelancer = invite_freelancer(manager)

    themes = [" ".join(random_word() for _ in range(randomness.randint(6, 25))) for _ in range(2000)]
    own, lent, more_lent, secret = (
        {variation_of(themes[i % len(themes)]) for i in range(5000)} for _ in range(4)
    )
    client_id = add_client(manager, "Alder", False, own)
    add_client(manager, "Birch", False, secret)
    add_client(manager, "Cedar", True, lent)
    add_client(manager, "Elm", True, more_lent)

    number = manager.timed.create_job(client_id, "\n".join(themes))
    manager.assign(number)

    last_page = freelancer.timed.look(number, page=100)
    assert len(last_page) == 20
    for found in last_page[:3]:
        expected = expected_matches(themes[found["position"]], own, lent | more_lent)
        assert found["count"] == len(expected) > 0
        assert [(match["changes"], match["target"]) for match in found["closest"]] == expected[:3]

    freelancer.timed.write(number, 1999, "Halt.")
    manager.timed.list_pairs(search="word77")


with running() as manager:
    check(manager)
