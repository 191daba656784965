#!/usr/bin/env python3
"""Work on a whole tree reads each row a few times, whatever statistics Postgres has gathered."""
import contextlib
import os
import time

from support.service import filled, running, sql

SIZE = 1_000
MOST_READS_PER_ITEM = 100
TABLES = "node, comment_text, share, share_decision, link, link_token, star, tree"
port = int(os.environ["PORT"])


def rows_read():
    """A connection may only report its counts as it closes, so call this with no server running."""
    while sql("""select count(*) from pg_stat_activity
            where datname = current_database() and backend_type = 'client backend'""") != "1":
        time.sleep(0.05)
    return int(sql("""select (select sum(seq_tup_read) from pg_stat_user_tables)
        + (select sum(idx_tup_read) from pg_stat_user_indexes)"""))


@contextlib.contextmanager
def measured(title):
    """Postgres analyzes its tables by itself, within a minute or so of a change."""
    sql(f"analyze {TABLES}")
    start = rows_read()
    with running(port):
        yield
    per_item = (rows_read() - start) // SIZE
    if per_item > MOST_READS_PER_ITEM:
        too_many.append(f"{title} read {per_item} rows for each item")


def files(owner, _):
    return filled(owner, [], SIZE, "top", "file", "'file ' || n", "n::text")


def chain(owner, _):
    return filled(owner, [], SIZE, "id - 1", "folder", "'a'", "null")


def comments(owner, _):
    top = filled(owner, [], SIZE, "top", "comment", "null", "null")
    sql(f"insert into comment_text select id, 'Hello' from node where parent_id = {top}")
    return top


def marked_files(owner, other):
    """Each has a share, a link and a star."""
    top = files(owner, other)
    inside = f"from node where parent_id = {top}"
    sql(f"""
        insert into share select id, {other.id}, 'viewer' {inside};
        insert into share_decision select id, {other.id}, nextval('turns') {inside};
        insert into link select nextval('link_ids'), id, {owner.id} {inside};
        insert into star select {other.id}, id {inside};
        update tree set size = size + {2 * SIZE} where id = {top}""")
    return top


with running(port) as admin:
    ann, bo = admin.join("ann"), admin.join("bo")

# The database has just one shape at a time, so that its statistics are as lopsided as they can be.
too_many = []
for shape in [files, chain, comments, marked_files]:
    with running(port):
        source, target = shape(ann, bo), shape(ann, bo)
        proposal = ann.call("POST", "/merges", {"source_id": source, "target_id": target})["id"]

    with measured(f"previewing {shape.__name__}"):
        digest = ann.call("GET", f"/proposals/{proposal}/preview")["digest"]
    with measured(f"merging {shape.__name__}"):
        ann.call("POST", f"/proposals/{proposal}/confirm", {"digest": digest})
    with running(port):
        moved, into = ann.folder("Moved", target), ann.folder("Into", target)
    sql(f"update node set parent_id = {moved} where parent_id = {target} and id < {moved}")
    with measured(f"moving {shape.__name__}"):
        ann.call("PUT", f"/items/{moved}/parent", {"parent_id": into})
    with measured(f"sharing {shape.__name__}"):
        ann.call("POST", f"/items/{target}/shares", {"member_id": bo.id, "role": "editor"})
    with measured(f"unsharing {shape.__name__}"):
        ann.call("DELETE", f"/items/{target}/shares/{bo.id}")
    with measured(f"deleting {shape.__name__}"):
        ann.call("DELETE", f"/items/{target}")

assert not too_many, "\n".join(too_many)
