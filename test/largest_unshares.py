#!/usr/bin/env python3
"""Ends shares in the widest and the deepest trees. MEMBERS is how many share each."""
import os

from support.service import filled, running, sql, timed

SIZE = 49_800
MEMBERS = int(os.environ.get("MEMBERS", 10))


def end_share(title, owner, item, member):
    sql("analyze node, link")  # as Postgres soon would by itself
    with timed(f"ending a share {title}"):
        owner.call("DELETE", f"/items/{item}/shares/{member.id}")


def link_files(top, member):
    """Gives the member a link to each file in a top folder, as folds would."""
    sql(f"""
        with added as (
            insert into link select nextval('link_ids'), id, {member.id}
            from node where parent_id = {top} and kind = 'file' returning id)
        update tree set size = size + (select count(*) from added) where id = {top}""")


def links_of(member):
    return int(sql(f"select count(*) from link where creator_id = {member.id}"))


with running(int(os.environ["PORT"])) as admin:
    ann, bo = admin.join("ann"), admin.join("bo")
    team = [admin.join(f"member {n}") for n in range(MEMBERS - 1)]  # A link is the last grant.

    # Bo has a link to every file of two trees, and can see none of them.
    half = SIZE // 2
    top, other = (filled(ann, team, half, "top", "file", "'file ' || n", "n::text") for _ in range(2))
    for tree in (top, other):
        link_files(tree, bo)
    small = ann.folder("Small", top)
    ann.call("POST", f"/items/{small}/shares", {"member_id": bo.id, "role": "viewer"})
    end_share("beside the most links", ann, small, bo)
    assert links_of(bo) == half
    end_share("that isn't there, above the most links", ann, other, bo)
    assert links_of(bo) == 0

    top = filled(ann, team, SIZE, "top", "file", "'file ' || n", "n::text")
    end_share("of one file among the most", ann, top + 1, bo)

    top = filled(ann, team, SIZE, "id - 1", "folder", "'a'", "null")
    small = ann.folder("Small", top)
    end_share("beside the longest chain", ann, small, bo)
    ann.call("POST", "/files", {"parent_id": top + SIZE, "name": "f", "content_id": "c"})
    link_files(top + SIZE, bo)
    assert links_of(bo) == 1
    end_share("far from a link at that chain's end", ann, small, bo)
    assert links_of(bo) == 0
