#!/usr/bin/env python3
"""Merges, shares and deletes trees of the largest size. MEMBERS is how many share each side."""
import contextlib
import os
import threading
import time
from concurrent.futures import ThreadPoolExecutor

from support.service import filled, running, sql, timed

SIZE = 49_800  # With 100 shares and a top folder, this nearly fills a tree.
MEMBERS = int(os.environ.get("MEMBERS", 10))


@contextlib.contextmanager
def kept_busy(member):
    """The member keeps renaming a folder of their own, which adds to their feed each time."""
    folder, stop = member.folder("Busy"), threading.Event()

    def rename():
        longest = 0
        while not stop.wait(0.05):
            start = time.monotonic()
            member.call("PUT", f"/items/{folder}/name", {"name": f"Busy {start}"})
            longest = max(longest, time.monotonic() - start)
        return longest

    with ThreadPoolExecutor(1) as pool:
        renaming = pool.submit(rename)
        try:
            yield
        finally:
            stop.set()
        print(f"longest other write: {renaming.result():.1f} s")


def merge(title, owner, source, target, requester=None, **lists):
    """Returns the owner's preview. If someone else is the requester, they confirm first."""
    sql("analyze node")  # as Postgres soon would by itself
    request = {"source_id": source, "target_id": target, **lists}
    with timed(f"request for {title}"):
        proposal = (requester or owner).call("POST", "/merges", request)["id"]
    if requester:
        digest = requester.call("GET", f"/proposals/{proposal}/preview")["digest"]
        requester.call("POST", f"/proposals/{proposal}/confirm", {"digest": digest})
    with timed(f"preview of {title}"):
        preview = owner.call("GET", f"/proposals/{proposal}/preview")
    with timed(f"merge of {title}"):
        done = owner.call("POST", f"/proposals/{proposal}/confirm", {"digest": preview["digest"]})
    assert done["status"] == "applied"
    return preview


def actions(preview, action):
    return sum(step["action"] == action for step in preview["steps"])


with running(int(os.environ["PORT"])) as admin:
    ann = admin.join("ann")
    leaving = [admin.join(f"leaving {n}") for n in range(MEMBERS)]
    joining = [admin.join(f"joining {n}") for n in range(MEMBERS)]

    # Everyone on one side loses every file, and everyone on the other gains it.
    source = filled(ann, leaving, SIZE, "top", "file", "'file ' || n", "n::text")
    target = filled(ann, joining, 0, "top", "file", "''", "''")
    position = joining[0].changes()[1]
    preview = merge("files that move", ann, source, target)
    assert sum(len(group["files"]) for group in preview["access"]) == 2 * MEMBERS * SIZE
    with timed("reading the feed"):
        entries = joining[0].changes(position)[0]
    assert len({entry["id"] for entry in entries}) == SIZE
    with timed("reading it with a limit"):
        assert joining[0].changes(position, limit=499)[0] == entries

    source = filled(ann, leaving, SIZE, "top", "file", "'copy ' || n", "n::text")
    with kept_busy(joining[0]), kept_busy(leaving[0]):
        assert actions(merge("files that fold", ann, source, target), "fold") == SIZE

    # Their one visible star comes after a whole tree of hidden ones.
    sql(f"insert into star select {joining[0].id}, id from node where parent_id = {target}")
    with timed("ending a share"):
        ann.call("DELETE", f"/items/{target}/shares/{joining[0].id}")
    own = joining[0].folder("Own")
    joining[0].call("PUT", f"/items/{own}/star")
    with timed("listing stars"):
        page = joining[0].call("GET", "/starred?limit=1")
    assert [item["id"] for item in page["items"]] == [own] and "next" not in page

    with timed("sharing"):
        ann.call("POST", f"/items/{target}/shares", {"member_id": leaving[0].id, "role": "editor"})
    with timed("deleting"):
        ann.call("DELETE", f"/items/{target}")

    # The names are all cut to the same stem, so each needs the next number.
    half, long_name = SIZE // 2, "repeat('a', 250) || n"
    source = filled(ann, [], half, "top", "file", long_name, "'old ' || n")
    target = filled(ann, [], half, "top", "file", long_name, "'new ' || n")
    assert actions(merge("long names that clash", ann, source, target), "rename") == half

    # Bo can't see Ann's files. Each one either arrives, or folds and leaves her a share.
    bo = admin.join("bo")
    for title, count, folded in [("unseen files", SIZE, 0), ("files that make shares", half, half)]:
        source = filled(ann, [], count, "top", "file", "'file ' || n", "n::text")
        target = filled(bo, [], folded, "top", "file", "'file ' || n", "n::text")
        bo.call("POST", f"/items/{target}/shares", {"member_id": ann.id, "role": "editor"})
        preview = merge(title, bo, source, target, requester=ann)
        assert preview["arriving"] == {"folders": 0, "files": count - folded, "comments": 0}
        assert [share["item_id"] - target for share in preview["shares"]] == [*range(1, folded + 1)]

    # Everyone is kept, and gains all of the target. Every folder pairs, but for those that are left.
    team = [member.id for member in leaving]
    source = filled(ann, leaving, SIZE, "top", "folder", "'folder ' || n", "null")
    target = filled(ann, [], SIZE, "top", "folder", "'folder ' || n", "null")
    left = [source + n for n in range(1, 1_001)]
    preview = merge("both lists", ann, source, target, keep_member_ids=team, leave_ids=left)
    assert actions(preview, "leave") == 1_000 and actions(preview, "pair") == SIZE - 1_000 + 1
    assert [(share["item_id"], share["member_id"]) for share in preview["shares"]] == [
        (target, member_id) for member_id in team]

    # Every folder above the deepest one stays.
    source = filled(ann, leaving, SIZE, "id - 1", "folder", "'a'", "null")
    target = filled(ann, [], SIZE, "id - 1", "folder", "'a'", "null")
    lists = {"keep_member_ids": team, "leave_ids": [source + SIZE]}
    preview = merge("a chain that stays", ann, source, target, **lists)
    assert sum("stays" in step for step in preview["steps"]) == SIZE

    source, target = (filled(ann, [], SIZE, "id - 1", "folder", "'a'", "null") for _ in range(2))
    assert actions(merge("two chains of folders", ann, source, target), "pair") == SIZE + 1
    with timed("adding to the deepest folder"):
        deepest = ann.folder("b", target + SIZE)
    with timed("reading it"):
        assert ann.call("GET", f"/items/{deepest}")["role"] == "owner"

    sql(f"insert into star select {bo.id}, id from node where id between {target} and {deepest}")
    with timed("listing hidden stars on the whole chain"):
        assert bo.call("GET", "/starred?limit=1") == {"items": []}
