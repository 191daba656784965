#!/usr/bin/env python3
"""Nobody can break a member's feed by sharing the bottoms of the deepest trees with them."""
import os

from support.service import filled, running

TREES, DEPTH = 6, 49_800

with running(int(os.environ["PORT"])) as admin:
    ann, bo = admin.join("ann"), admin.join("bo")
    bottoms = []
    for _ in range(TREES):
        bottom = filled(ann, [], DEPTH, "id - 1", "folder", "repeat('a', 255)", "null") + DEPTH
        ann.call("POST", f"/items/{bottom}/shares", {"member_id": bo.id, "role": "viewer"})
        bottoms.append(bottom)

    assert [entry["id"] for entry in bo.changes()[0]] == bottoms
