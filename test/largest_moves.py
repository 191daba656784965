#!/usr/bin/env python3
"""Moves the widest and the deepest folders. MEMBERS is how many share each side."""
import os

from support.service import filled, running, sql, timed

SIZE = 49_796  # With 200 shares and four folders, this fills a tree.
MEMBERS = int(os.environ.get("MEMBERS", 10))


def move(title, mover, item, parent):
    """Returns the status, or a 409's code."""
    sql("analyze node")  # as Postgres soon would by itself
    with timed(f"move of {title}"):
        status, reply = mover.send("PUT", f"/items/{item}/parent", {"parent_id": parent})
    return reply["code"] if status == 409 else status


with running(int(os.environ["PORT"])) as admin:
    ann = admin.join("ann")
    leaving = [admin.join(f"leaving {n}") for n in range(MEMBERS)]
    joining = [admin.join(f"joining {n}") for n in range(MEMBERS)]

    # Everyone on one side loses every file, and everyone on the other gains it.
    top = filled(ann, [], SIZE, "top", "file", "'file ' || n", "n::text")
    here, there = ann.folder("Here", top), ann.folder("There", top)
    moved = ann.folder("Moved", here)
    for folder, members in [(here, leaving), (there, joining)]:
        for member in members:
            ann.call("POST", f"/items/{folder}/shares", {"member_id": member.id, "role": "viewer"})
    sql(f"update node set parent_id = {moved} where parent_id = {top} and kind = 'file'")
    readers = [(member, member.changes()[1]) for member in (leaving[0], joining[0])]
    assert move("a folder of files", ann, moved, there) == 204
    for (member, position), told in zip(readers, ["removed", "item"]):
        assert [entry["type"] for entry in member.changes(position)[0]] == [told] * (SIZE + 1)
    assert move("one of those files", ann, top + 1, top) == 204

    top, other = (filled(ann, leaving, SIZE, "id - 1", "folder", "'a'", "null") for _ in range(2))
    assert move("a chain into its own end", ann, top + 1, top + SIZE) == "nested"
    assert move("one chain's end to another's", ann, top + SIZE, other + SIZE) == "other_tree"
    assert move("a chain", ann, top + 1, ann.folder("b", top)) == 204
    assert move("a folder to the chain's end", ann, ann.folder("c", top), top + SIZE) == 204

    # An editor would open every folder of a chain.
    top = filled(ann, leaving[2:], SIZE, "id - 1", "folder", "'a'", "null")
    there = ann.folder("There", top)
    for folder, member in [(top, leaving[0]), (there, joining[0])]:
        ann.call("POST", f"/items/{folder}/shares", {"member_id": member.id, "role": "editor"})
    assert move("someone else's chain", leaving[0], top + 1, there) == 403
