#!/usr/bin/env python3
"""Members keep adding files through two copies of the server, while their folder is merged."""
import os
import threading
from concurrent.futures import ThreadPoolExecutor

from support.service import Client, running

FILES_EACH = 40
port = int(os.environ["PORT"])

with running(port) as admin, running(port + 1):
    ann = admin.join("ann")
    source, target = ann.folder("Draft"), ann.folder("Final")
    inner = ann.folder("Inner", source)
    members = [admin.join(f"member {n}") for n in range(6)]
    for member in members:
        for top in (source, target):
            ann.share(top, member, "editor")
    proposal = ann.propose_merge(source, target)
    preview = ann.preview(proposal)
    under_way = threading.Event()

    def add_files(n):
        """Everyone wants the same names, in one case or another. Returns the ids that they got."""
        member = Client(port + n % 2, members[n].token)
        added, seen, position = set(), set(), 0
        for number in range(FILES_EACH):
            name = f"file {number}" if n % 2 else f"FILE {number}"
            status, reply = member.try_file(name, inner if n < 4 else target, f"{n}")
            assert status == 201 or reply["code"] == "name_taken", (status, reply)
            added |= {reply["id"]} if status == 201 else set()
            entries, position = member.changes(position)
            seen |= {entry["id"] for entry in entries if entry.get("kind") == "file"}
            if number == FILES_EACH // 4:
                under_way.set()
        return added, seen, position

    with ThreadPoolExecutor(len(members)) as pool:
        work = pool.map(add_files, range(len(members)))
        under_way.wait(60)
        assert ann.confirm(proposal, preview) == "applied"
        results = list(work)

    added = set().union(*(result[0] for result in results))
    listed = [ann.call("GET", f"/items/{id}/children")["items"] for id in (inner, target)]
    assert [len(items) for items in listed] == [FILES_EACH, FILES_EACH + 1]
    assert {item["id"] for items in listed for item in items} == added | {inner}

    # Nobody who followed their feed meanwhile has skipped a file.
    for member, (_, seen, position) in zip(members, results):
        rest = {entry["id"] for entry in member.changes(position)[0] if entry.get("kind") == "file"}
        assert seen | rest == added
