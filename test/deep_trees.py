#!/usr/bin/env python3
"""Each list that spans trees can be read to its end, however deep those trees are."""
import os

from support import trees
from support.service import running, sql

TREES, DEPTH = 6, 49_800


def listed(member, path):
    ids, after = [], ""
    while after is not None:
        page = member.call("GET", f"{path}?limit=500&after={after}")
        ids += [item["id"] for item in page["items"]]
        after = page.get("next")
    return ids


def told(member):
    entries = member.changes()[0]
    assert member.changes(limit=500)[0] == entries
    return [(entry["type"], entry["id"]) for entry in entries]


with running(int(os.environ["PORT"])) as admin:
    ann, bo = admin.join("ann"), admin.join("bo")
    bottoms = []
    for _ in range(TREES):
        bottom = trees.chain(ann, DEPTH, name="repeat('a', 255)") + DEPTH
        ann.share(bottom, bo, "viewer")
        bottoms.append(bottom)
    own = bo.folder("Own")
    sql(f"insert into star select {bo.id}, unnest(array{bottoms + [own]})")

    assert listed(bo, "/shared") == bottoms
    assert listed(bo, "/starred") == bottoms + [own]
    assert told(bo) == [("item", id) for id in bottoms + [own]]

    # A merge's list of items to leave can span them too.
    request = {"source_id": ann.folder("S"), "target_id": ann.folder("T"), "leave_ids": bottoms}
    assert ann.send("POST", "/merges", request)[1]["code"] == "cannot_leave"

    # The trees are still loaded once they're hidden, to find that out.
    sql("delete from share")
    assert listed(bo, "/starred") == [own]
    assert told(bo) == [("removed", id) for id in bottoms] + [("item", own)]
