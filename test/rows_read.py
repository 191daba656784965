#!/usr/bin/env python3
"""Work on a whole tree reads each row a few times, whatever statistics Postgres has gathered."""
import contextlib
import os
import time

from support import trees
from support.service import running, sql

SIZE = 1_000
MOST_READS_PER_ITEM = 100
TABLES = "node, comment_text, share, share_decision, link, link_token, star, tree"
port = int(os.environ["PORT"])


def rows_read():
    """A connection may only report its counts as it closes, so call this with no server running."""
    while sql("""select count(*) from pg_stat_activity
            where datname = current_database() and backend_type = 'client backend'""") != "1":
        time.sleep(0.05)
    return int(sql("""select (select sum(seq_tup_read) from pg_stat_user_tables)
        + (select sum(idx_tup_read) from pg_stat_user_indexes)"""))


@contextlib.contextmanager
def measured(title):
    """Postgres analyzes its tables by itself, within a minute or so of a change."""
    sql(f"analyze {TABLES}")
    start = rows_read()
    with running(port):
        yield
    per_item = (rows_read() - start) // SIZE
    if per_item > MOST_READS_PER_ITEM:
        too_many.append(f"{title} read {per_item} rows for each item")


def marked_files(owner, count):
    """Each has a link, and a share and a star of Bo's."""
    top = trees.files(owner, count)
    inside = f"from node where parent_id = {top}"
    sql(f"""
        insert into share select id, {bo.id}, 'viewer' {inside};
        insert into share_decision select id, {bo.id}, nextval('turns') {inside};
        insert into link select nextval('link_ids'), id, {owner.id} {inside};
        insert into star select {bo.id}, id {inside};
        update tree set size = size + {2 * count} where id = {top}""")
    return top


with running(port) as admin:
    ann, bo = admin.join("ann"), admin.join("bo")

# The database has just one shape at a time, so that its statistics are as lopsided as they can be.
too_many = []
for shape in [trees.files, trees.chain, trees.comments, marked_files]:
    with running(port):
        source, target = shape(ann, SIZE), shape(ann, SIZE)
        proposal = ann.propose_merge(source, target)

    with measured(f"previewing {shape.__name__}"):
        preview = ann.preview(proposal)
    with measured(f"merging {shape.__name__}"):
        ann.confirm(proposal, preview)
    with running(port):
        moved, into = ann.folder("Moved", target), ann.folder("Into", target)
    sql(f"update node set parent_id = {moved} where parent_id = {target} and id < {moved}")
    with measured(f"moving {shape.__name__}"):
        assert ann.move(moved, into) == 204
    with measured(f"sharing {shape.__name__}"):
        ann.share(target, bo, "editor")
    with measured(f"unsharing {shape.__name__}"):
        ann.end_share(target, bo)
    with measured(f"deleting {shape.__name__}"):
        ann.delete(target)

assert not too_many, "\n".join(too_many)
