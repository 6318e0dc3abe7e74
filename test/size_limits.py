#!/usr/bin/env python3
"""Whatever is within the limits that README.md states is accepted, and a refusal for size names one.

Each limit is tried at its very edge, with characters of every width. Python escapes all that aren't
ASCII, so these requests are larger than any that a browser sends.
"""
import itertools

from built_server import LANGUAGES, Refused, invite_freelancer, running

MOST = 2_500_000
FAR_TOO_MANY = 40_000_000
CHARACTERS = ["a", "\\", "я", "語", "𠮷"]
serial = itertools.count()


def unique(character, length):
    return f"{next(serial):07}".ljust(length, character)


def full_paste(character, row_count=5000, source_length=200):
    target_length = MOST // row_count - source_length - len("\t\n")
    rows = (f"{unique(character, source_length)}\t{character * target_length}" for _ in range(row_count))
    return "\n".join(rows).ljust(MOST, character)


def full_job(character):
    return "\n".join(unique(character, 1000) for _ in range(2000)).ljust(MOST, "\u3000")


def expect_refusal(message, attempt):
    try:
        attempt()
    except Refused as refusal:
        assert str(refusal) == message, refusal
    else:
        raise AssertionError(f"wasn't refused with: {message}")


def check_pastes(manager):
    client_id = manager.call("clients/add", name="Pastes")

    def paste(rows):
        return manager.paste(client_id, rows)

    before = manager.list_pairs(page_size=1)["total"]
    for rows in [full_paste(character) + character for character in CHARACTERS] + ["a" * FAR_TOO_MANY]:
        expect_refusal("Paste up to 2,500,000 characters at a time.", lambda: paste(rows))
    expect_refusal("Paste up to 5,000 rows at a time.", lambda: paste("a\tb\n" * (MOST // 4)))
    assert manager.list_pairs(page_size=1)["total"] == before

    assert paste("Go.\tLos.".ljust(MOST, "\n")) == 1
    for character in CHARACTERS:
        assert paste(full_paste(character)) == 5000
        assert paste(full_paste(character, row_count=625, source_length=1000)) == 625

    # The limits are the same however much the client already has.
    for _ in range(24):
        assert paste(full_paste("𠮷")) == 5000
    entry = {"client_id": client_id, "languages": LANGUAGES, "source": "𠮷" * 1000, "target": "𠮷" * 3000}
    manager.call("memory/add", typed=entry)


def check_jobs(manager, freelancer):
    client_id = manager.call("clients/add", name="Jobs")

    def create(text):
        return manager.create_job(client_id, text, by_lines=False, title="𠮷" * 120, instructions="𠮷" * 2000)

    for text in [full_job(character) + " " for character in CHARACTERS] + ["a" * FAR_TOO_MANY]:
        expect_refusal("A job can have up to 2,500,000 characters. Split this one.", lambda: create(text))
    expect_refusal("A job can have up to 2,000 sentences. Split this one.", lambda: create("a\n" * (MOST // 2)))
    assert manager.call("work/list") == []

    create("Go.".ljust(MOST, "\n"))
    for character in CHARACTERS:
        number = create(full_job(character))
        assert manager.call("work/sheet", number=number, page=1)["job"]["sentence_count"] == 2000

    # The largest job goes all the way into the memory.
    manager.assign(number)
    for length in [3001, MOST]:
        expect_refusal("A translation can have up to 3,000 characters.", lambda: freelancer.write(number, 0, "a" * length))
    for position in range(2000):
        freelancer.write(number, position, "𠮷" * 3000)
    freelancer.finish(number)
    assert manager.call("handover/translated_text", number=number).count("𠮷") == 2000 * 3000
    assert manager.file(number) == 2000

    # The same text again is all filled from those, and a page of it is accepted.
    sources = [row["source"] for page in range(1, 101) for row in manager.call("work/sheet", number=number, page=page)["rows"]]
    again = create("\n".join(sources))
    manager.assign(again)
    assert manager.timed.call("quotes/count", number=again)["exact"]["sentences"] == 2000
    assert freelancer.timed.call("work/fill_known", number=again) == {"changed": 2000, "disputed": 0}
    seen = [{"position": position, "text": "𠮷" * 3000} for position in range(20)]
    assert freelancer.timed.call("work/accept", number=again, seen=seen) == 20

    # 500 of those pairs are deleted at once.
    manager.call("memory/delete", seen=[row["pair"] for row in manager.list_pairs(page_size=500)["rows"]])
    left = manager.call("work/sheet", number=again, page=1)["job"]["to_check_count"]
    assert left == 2000 - 20 - 500


def check_reversing(manager):
    client_id = manager.call("clients/add", name="Reversing")
    for _ in range(5):
        rows = "\n".join(f"{unique('𠮷', 1000)}\t{'𠮷' * 1000}" for _ in range(1200))
        manager.paste(client_id, rows)

    outcome = manager.timed.call("reversing/add", client_id=client_id, languages=LANGUAGES)
    assert outcome == {"added": 5000, "already_there": 0, "too_long": 0, "left": 1000}


def check_other_calls(manager):
    expect_refusal("Send up to 2 MB at a time.", lambda: manager.call("clients/add", name="a" * MOST))
    expect_refusal("Send up to 31 MB at a time.", lambda: manager.call("memory/delete", seen="a" * FAR_TOO_MANY))


with running() as manager:
    check_jobs(manager, invite_freelancer(manager))
    check_pastes(manager)
    check_reversing(manager)
    check_other_calls(manager)
