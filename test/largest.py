#!/usr/bin/env python3
"""Merges, shares and deletes trees of the largest size. MEMBERS is how many share each side."""
import contextlib
import os
import threading
import time
from concurrent.futures import ThreadPoolExecutor

from support import trees
from support.service import running, sql
from support.timing import timed, timed_merge

SIZE = 49_800  # With 100 shares and a top folder, this nearly fills a tree.
MEMBERS = int(os.environ.get("MEMBERS", 10))


@contextlib.contextmanager
def kept_busy(member):
    """The member keeps renaming a folder of their own, which adds to their feed each time."""
    folder, stop = member.folder("Busy"), threading.Event()

    def rename():
        longest = 0
        while not stop.wait(0.05):
            start = time.monotonic()
            member.call("PUT", f"/items/{folder}/name", {"name": f"Busy {start}"})
            longest = max(longest, time.monotonic() - start)
        return longest

    with ThreadPoolExecutor(1) as pool:
        renaming = pool.submit(rename)
        try:
            yield
        finally:
            stop.set()
        print(f"longest other write: {renaming.result():.1f} s")


def actions(preview, action):
    return sum(step["action"] == action for step in preview["steps"])


with running(int(os.environ["PORT"])) as admin:
    ann = admin.join("ann")
    leaving = [admin.join(f"leaving {n}") for n in range(MEMBERS)]
    joining = [admin.join(f"joining {n}") for n in range(MEMBERS)]

    # Everyone on one side loses every file, and everyone on the other gains it.
    source = trees.files(ann, SIZE, viewers=leaving)
    target = trees.files(ann, 0, viewers=joining)
    position = joining[0].changes()[1]
    [preview] = timed_merge("files that move", source, target, ann)
    assert sum(len(group["files"]) for group in preview["access"]) == 2 * MEMBERS * SIZE
    with timed("reading the feed"):
        entries = joining[0].changes(position)[0]
    assert len({entry["id"] for entry in entries}) == SIZE
    with timed("reading it with a limit"):
        assert joining[0].changes(position, limit=499)[0] == entries

    source = trees.files(ann, SIZE, viewers=leaving, name="'copy ' || n")
    with kept_busy(joining[0]), kept_busy(leaving[0]):
        [preview] = timed_merge("files that fold", source, target, ann)
        assert actions(preview, "fold") == SIZE

    # Their one visible star comes after a whole tree of hidden ones.
    sql(f"insert into star select {joining[0].id}, id from node where parent_id = {target}")
    with timed("ending a share"):
        ann.end_share(target, joining[0])
    own = joining[0].folder("Own")
    joining[0].call("PUT", f"/items/{own}/star")
    with timed("listing stars"):
        page = joining[0].call("GET", "/starred?limit=1")
    assert [item["id"] for item in page["items"]] == [own] and "next" not in page

    with timed("sharing"):
        ann.share(target, leaving[0], "editor")
    with timed("deleting"):
        ann.delete(target)

    # The names are all cut to the same stem, so each needs the next number.
    half, long_name = SIZE // 2, "repeat('a', 250) || n"
    source = trees.files(ann, half, name=long_name, content="'old ' || n")
    target = trees.files(ann, half, name=long_name, content="'new ' || n")
    [preview] = timed_merge("long names that clash", source, target, ann)
    assert actions(preview, "rename") == half

    # Bo can't see Ann's files. Each one either arrives, or folds and leaves her a share.
    bo = admin.join("bo")
    for title, count, folded in [("unseen files", SIZE, 0), ("files that make shares", half, half)]:
        source = trees.files(ann, count)
        target = trees.files(bo, folded)
        bo.share(target, ann, "editor")
        _, preview = timed_merge(title, source, target, ann, bo)
        assert preview["arriving"] == {"folders": 0, "files": count - folded, "comments": 0}
        assert [share["item_id"] - target for share in preview["shares"]] == [*range(1, folded + 1)]

    # Everyone is kept, and gains all of the target. Every folder pairs, but for those that are left.
    team = [member.id for member in leaving]
    source = trees.folders(ann, SIZE, viewers=leaving)
    target = trees.folders(ann, SIZE)
    left = [source + n for n in range(1, 1_001)]
    lists = {"keep_member_ids": team, "leave_ids": left}
    [preview] = timed_merge("both lists", source, target, ann, **lists)
    assert actions(preview, "leave") == 1_000 and actions(preview, "pair") == SIZE - 1_000 + 1
    assert [(share["item_id"], share["member_id"]) for share in preview["shares"]] == [
        (target, member_id) for member_id in team]

    # Every folder above the deepest one stays.
    source = trees.chain(ann, SIZE, viewers=leaving)
    target = trees.chain(ann, SIZE)
    lists = {"keep_member_ids": team, "leave_ids": [source + SIZE]}
    [preview] = timed_merge("a chain that stays", source, target, ann, **lists)
    assert sum("stays" in step for step in preview["steps"]) == SIZE

    source, target = (trees.chain(ann, SIZE) for _ in range(2))
    [preview] = timed_merge("two chains of folders", source, target, ann)
    assert actions(preview, "pair") == SIZE + 1
    with timed("adding to the deepest folder"):
        deepest = ann.folder("b", target + SIZE)
    with timed("reading it"):
        assert ann.call("GET", f"/items/{deepest}")["role"] == "owner"

    sql(f"insert into star select {bo.id}, id from node where id between {target} and {deepest}")
    with timed("listing hidden stars on the whole chain"):
        assert bo.call("GET", "/starred?limit=1") == {"items": []}
