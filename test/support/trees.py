"""Makes large trees. Each function adds a top folder, shared with any viewers, and returns its id.

The nodes in it have the next ids, in order, so the last is the folder's id plus their count. They
go straight into the database, since that many requests would take minutes. A name or a content is
SQL, in which n is the node's number, from 1.
"""
from .service import sql


def files(owner, count, viewers=(), name="'file ' || n", content="n::text"):
    """They're side by side."""
    return _filled(owner, count, viewers, "file", name=name, content=content)


def folders(owner, count, viewers=()):
    """They're side by side, and empty."""
    return _filled(owner, count, viewers, "folder", name="'folder ' || n")


def chain(owner, count, viewers=(), name="'a'"):
    """Each folder is inside the one before."""
    return _filled(owner, count, viewers, "folder", parent="id - 1", name=name)


def comments(owner, count):
    """They're all on the top folder."""
    top = _filled(owner, count, (), "comment")
    sql(f"insert into comment_text select id, 'Hello' from node where parent_id = {top}")
    return top


def _filled(owner, count, viewers, kind, parent="top", name="null", content="null"):
    top = owner.folder("Project")
    for viewer in viewers:
        owner.share(top, viewer, "viewer")
    sql(f"""
        insert into node (id, parent_id, owner_id, kind, name, name_key, content_id)
        select id, {parent}, {owner.id}, '{kind}', {name}, {name}, {content}
        from (select {top} as top, {top} + n as id, n from generate_series(1, {count}) n) numbered;
        select setval('node_ids', {top + count});
        update tree set size = size + {count} where id = {top}""")
    return top
