#!/usr/bin/env python3
"""No amount of pairs can use up the memory of a job's requests, whether or not it may use them.

One client gets more text than a request could hold. It's then kept from another client's job in each
of the ways that a pair's own client can, and the job has to go on just as if it weren't there. Then
it's all lent, and every pair is a match, so the job can't afford to keep those either.
"""
from built_server import LANGUAGES, invite_freelancer, running

REQUEST_MEMORY = 256 << 20
SENTENCE = "Close the lid."


def add_more_than_a_request_holds(manager, client_id):
    """Returns how many pairs that took."""
    count = size = 0
    while size < REQUEST_MEMORY * 1.1:
        rows = "\n".join(f"{SENTENCE}\t{size} {i} {'語' * 460}" for i in range(5000))
        manager.paste(client_id, rows)
        count, size = count + 5000, size + len(rows.encode())
    return count


def carry_out_job(manager, freelancer, client_id, languages):
    """Takes a job from its matches to the memory, and returns those matches."""
    number = manager.create_job(client_id, SENTENCE, languages)
    manager.assign(number)

    matches = freelancer.timed.look(number, page=1)
    assert manager.timed.call("quotes/count", number=number)["exact"]["sentences"] == 1
    assert freelancer.timed.call("work/fill_known", number=number) == {"changed": 1, "disputed": 0}
    freelancer.timed.write(number, 0, "Zu.")
    freelancer.finish(number)
    assert manager.file(number) == 0
    return matches


def check(manager):
    freelancer = invite_freelancer(manager)
    alder, birch = (manager.call("clients/add", name=name) for name in ["Alder", "Birch"])
    into_french = {**LANGUAGES, "target": "french"}
    for languages in [LANGUAGES, into_french]:
        manager.paste(alder, f"{SENTENCE}\tZu.", languages)
    expected = carry_out_job(manager, freelancer, alder, LANGUAGES)
    assert [found["count"] for found in expected] == [1]

    # Birch shares nothing at first.
    count = add_more_than_a_request_holds(manager, birch)
    assert carry_out_job(manager, freelancer, alder, LANGUAGES) == expected

    manager.set_terms(birch, allows_reuse=True, competitors=[{"id": alder}])
    assert carry_out_job(manager, freelancer, alder, LANGUAGES) == expected

    manager.set_terms(birch, competitors=[])
    assert carry_out_job(manager, freelancer, alder, into_french) == expected

    [found] = carry_out_job(manager, freelancer, alder, LANGUAGES)
    assert found["count"] == 1 + count and found["closest"][0] == expected[0]["closest"][0]


with running() as manager:
    check(manager)
