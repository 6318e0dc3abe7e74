#!/usr/bin/env python3
"""A manager can page through, search and filter a memory that's larger than a request could hold."""
from built_server import LANGUAGES, running

REQUEST_MEMORY = 512 << 20
PAGE_SIZE = 25


def check(manager):
    client_id = manager.call("clients/add", name="Alder")
    count = size = 0
    while size < REQUEST_MEMORY * 1.05:
        rows = "\n".join(f"Row {count + i}\t{'𠮷' * 480}" for i in range(5000))
        manager.call("memory/add_batch", batch={"client_id": client_id, "languages": LANGUAGES, "rows": rows})
        count, size = count + 5000, size + len(rows.encode())

    last_page = count // PAGE_SIZE
    for search, chosen, page, shown_page in [
        ("", "", 1, 1),
        ("row", "", 2, 2),
        ("", f"client:{client_id}", last_page + 1, last_page),
    ]:
        query = {"search": search, "filter": chosen, "sort": "", "page": page, "page_size": PAGE_SIZE}
        found = manager.timed_call("memory/list", query=query)
        newest = count - 1 - (shown_page - 1) * PAGE_SIZE
        assert found["total"] == count
        assert [row["pair"]["entry"]["source"] for row in found["rows"]] == [
            f"Row {newest - i}" for i in range(PAGE_SIZE)
        ]


with running() as manager:
    check(manager)
