#!/usr/bin/env python3
"""A manager can page through, search and filter a memory that's larger than a request could hold."""
from built_server import running

REQUEST_MEMORY = 512 << 20
PAGE_SIZE = 25


def check(manager):
    client_id = manager.call("clients/add", name="Alder")
    count = size = 0
    while size < REQUEST_MEMORY * 1.05:
        rows = "\n".join(f"Row {count + i}\t{'𠮷' * 480}" for i in range(5000))
        manager.paste(client_id, rows)
        count, size = count + 5000, size + len(rows.encode())

    last_page = count // PAGE_SIZE
    for search, chosen, page, shown_page in [
        ("", "", 1, 1),
        ("row", "", 2, 2),
        ("", f"client:{client_id}", last_page + 1, last_page),
    ]:
        found = manager.timed.list_pairs(search, chosen, page, PAGE_SIZE)
        newest = count - 1 - (shown_page - 1) * PAGE_SIZE
        assert found["total"] == count
        assert [row["pair"]["entry"]["source"] for row in found["rows"]] == [
            f"Row {newest - i}" for i in range(PAGE_SIZE)
        ]


with running() as manager:
    check(manager)
