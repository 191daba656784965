#!/usr/bin/env python3
"""Merges the most folders that can each bring a share with a different member."""
import os

from support import trees
from support.service import running, sql
from support.timing import timed_merge

COUNT = 24_999  # With their shares, the target and its one share, this fills a tree.

with running(int(os.environ["PORT"])) as admin:
    ann, bo = admin.join("ann"), admin.join("bo")
    source = trees.folders(ann, COUNT)
    sql(f"""
        insert into account (name) select 'guest' from generate_series(1, {COUNT});
        insert into share select {source - bo.id} + id, id, 'viewer' from account where id > {bo.id};
        update tree set size = size + {COUNT} where id = {source}""")
    target = bo.folder("Final")
    bo.share(target, ann, "editor")

    anns, bos = timed_merge("folders that each bring a share", source, target, ann, bo)
    assert "incoming_shares" not in anns and bos["incoming_shares"] == [
        {"member_id": bo.id + n, "role": "viewer", "folders": 1} for n in range(1, COUNT + 1)]
