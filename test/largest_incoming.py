#!/usr/bin/env python3
"""Merges the most folders that can each bring a share with a different member."""
import os

from support.service import filled, running, sql, timed

COUNT = 24_999  # With their shares, the target and its one share, this fills a tree.


def confirm(title, member, proposal):
    """Returns the member's preview, and the proposal's status."""
    path = f"/proposals/{proposal}"
    with timed(f"preview for {title}"):
        preview = member.call("GET", f"{path}/preview")
    with timed(f"confirmation by {title}"):
        return preview, member.call("POST", f"{path}/confirm", {"digest": preview["digest"]})["status"]


with running(int(os.environ["PORT"])) as admin:
    ann, bo = admin.join("ann"), admin.join("bo")
    source = filled(ann, [], COUNT, "top", "folder", "'folder ' || n", "null")
    sql(f"""
        insert into account (name) select 'guest' from generate_series(1, {COUNT});
        insert into share select {source - bo.id} + id, id, 'viewer' from account where id > {bo.id};
        update tree set size = size + {COUNT} where id = {source};
        analyze node""")
    target = bo.folder("Final")
    bo.call("POST", f"/items/{target}/shares", {"member_id": ann.id, "role": "editor"})

    proposal = ann.call("POST", "/merges", {"source_id": source, "target_id": target})["id"]
    preview, status = confirm("the source's owner", ann, proposal)
    assert status == "open" and "incoming_shares" not in preview
    preview, status = confirm("the target's owner", bo, proposal)
    assert status == "applied" and preview["incoming_shares"] == [
        {"member_id": bo.id + n, "role": "viewer", "folders": 1} for n in range(1, COUNT + 1)]
