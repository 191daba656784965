#!/usr/bin/env python3
"""Ends shares in the widest and the deepest trees. MEMBERS is how many share each."""
import os

from support import trees
from support.service import running, sql
from support.timing import timed

SIZE = 49_800
MEMBERS = int(os.environ.get("MEMBERS", 10))


def link_files(top, member):
    """Gives the member a link to each file in a top folder, as folds would."""
    sql(f"""
        with added as (
            insert into link select nextval('link_ids'), id, {member.id}
            from node where parent_id = {top} and kind = 'file' returning id)
        update tree set size = size + (select count(*) from added) where id = {top}""")


def links_of(member):
    return int(sql(f"select count(*) from link where creator_id = {member.id}"))


with running(int(os.environ["PORT"])) as admin:
    ann, bo = admin.join("ann"), admin.join("bo")
    team = [admin.join(f"member {n}") for n in range(MEMBERS - 1)]  # A link is the last grant.

    # Bo has a link to every file of two trees, and can see none of them.
    half = SIZE // 2
    top, other = (trees.files(ann, half, viewers=team) for _ in range(2))
    for tree in (top, other):
        link_files(tree, bo)
    small = ann.folder("Small", top)
    ann.share(small, bo, "viewer")
    with timed("ending a share beside the most links", analyze=True):
        ann.end_share(small, bo)
    assert links_of(bo) == half
    with timed("ending a share that isn't there, above the most links", analyze=True):
        ann.end_share(other, bo)
    assert links_of(bo) == 0

    top = trees.files(ann, SIZE, viewers=team)
    with timed("ending a share of one file among the most", analyze=True):
        ann.end_share(top + 1, bo)

    top = trees.chain(ann, SIZE, viewers=team)
    small = ann.folder("Small", top)
    with timed("ending a share beside the longest chain", analyze=True):
        ann.end_share(small, bo)
    assert ann.try_file("f", top + SIZE, "c")[0] == 201
    link_files(top + SIZE, bo)
    assert links_of(bo) == 1
    with timed("ending a share far from a link at that chain's end", analyze=True):
        ann.end_share(small, bo)
    assert links_of(bo) == 0
