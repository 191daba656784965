#!/usr/bin/env python3
"""Work on a whole tree reads each row a few times, whatever statistics Postgres has gathered."""
import os
import time

from support.service import filled, running, sql

SIZE = 2_000
MOST_READS_PER_ITEM = 50
port = int(os.environ["PORT"])


def rows_read():
    """A connection may only report its counts as it closes, so call this with no server running."""
    while sql("""select count(*) from pg_stat_activity
            where datname = current_database() and backend_type = 'client backend'""") != "1":
        time.sleep(0.05)
    return int(sql("""select (select sum(seq_tup_read) from pg_stat_user_tables)
        + (select sum(idx_tup_read) from pg_stat_user_indexes)"""))


with running(port) as admin:
    ann = admin.join("ann")
    source = filled(ann, [], SIZE, "top", "file", "'file ' || n", "n::text")
    request = {"source_id": source, "target_id": ann.folder("Empty")}
    proposal = ann.call("POST", "/merges", request)["id"]

sql("analyze node")  # Postgres does this by itself, within a minute or so.
start = rows_read()
with running(port):
    ann.call("GET", f"/proposals/{proposal}/preview")
per_item = (rows_read() - start) // SIZE
assert per_item <= MOST_READS_PER_ITEM, f"it read {per_item} rows for each item"
