#!/usr/bin/env python3
"""Moves the widest and the deepest folders. MEMBERS is how many share each side."""
import os

from support import trees
from support.service import running, sql
from support.timing import timed

SIZE = 49_796  # With 200 shares and four folders, this fills a tree.
MEMBERS = int(os.environ.get("MEMBERS", 10))

with running(int(os.environ["PORT"])) as admin:
    ann = admin.join("ann")
    leaving = [admin.join(f"leaving {n}") for n in range(MEMBERS)]
    joining = [admin.join(f"joining {n}") for n in range(MEMBERS)]

    # Everyone on one side loses every file, and everyone on the other gains it.
    top = trees.files(ann, SIZE)
    here, there = ann.folder("Here", top), ann.folder("There", top)
    moved = ann.folder("Moved", here)
    for folder, members in [(here, leaving), (there, joining)]:
        for member in members:
            ann.share(folder, member, "viewer")
    sql(f"update node set parent_id = {moved} where parent_id = {top} and kind = 'file'")
    readers = [(member, member.changes()[1]) for member in (leaving[0], joining[0])]
    with timed("move of a folder of files", analyze=True):
        assert ann.move(moved, there) == 204
    for (member, position), told in zip(readers, ["removed", "item"]):
        assert [entry["type"] for entry in member.changes(position)[0]] == [told] * (SIZE + 1)
    with timed("move of one of those files", analyze=True):
        assert ann.move(top + 1, top) == 204

    top, other = (trees.chain(ann, SIZE, viewers=leaving) for _ in range(2))
    with timed("move of a chain into its own end", analyze=True):
        assert ann.move(top + 1, top + SIZE) == "nested"
    with timed("move of one chain's end to another's", analyze=True):
        assert ann.move(top + SIZE, other + SIZE) == "other_tree"
    beside = ann.folder("b", top)
    with timed("move of a chain", analyze=True):
        assert ann.move(top + 1, beside) == 204
    small = ann.folder("c", top)
    with timed("move of a folder to the chain's end", analyze=True):
        assert ann.move(small, top + SIZE) == 204

    # An editor would open every folder of a chain.
    top = trees.chain(ann, SIZE, viewers=leaving[2:])
    there = ann.folder("There", top)
    for folder, member in [(top, leaving[0]), (there, joining[0])]:
        ann.share(folder, member, "editor")
    with timed("move of someone else's chain", analyze=True):
        assert leaving[0].move(top + 1, there) == 403
