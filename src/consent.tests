import ./samples { add, add_link, ann, bo, cy, di }

test "sharing a folder needs everyone who has a file or a comment in it" {
  var sample = Catalog {}
  top = add(edit sample, none, ann, :folder("Project"))
  file = add(edit sample, top, bo, :file("plan.txt", "x"))
  _ = add(edit sample, file, cy, :comment)

  review = Review(Change(sample, after => after.shares[(top, di)] = :viewer))
  expect review.owners_to_ask() == Set.of([ann, bo, cy])
  expect approve(review, Set.of(each([ann, bo], [ann, cy], [bo, cy]))) is none
  expect approve(review, Set.of([ann, bo, cy])) is not none
}

test "a higher role and a new link are gains, and a lower role isn't" {
  var sample = Catalog {}
  top = add(edit sample, none, ann, :folder("Project"))
  file = add(edit sample, top, bo, :file("plan.txt", "x"))
  sample.shares[(file, cy)] = :viewer
  sample.shares[(file, di)] = :editor

  raised = Review(Change(sample, after => after.shares[(file, cy)] = :editor))
  expect raised.owners_to_ask() == Set.of([bo])
  linked = Review(Change(sample, after => { _ = add_link(edit after, file) }))
  expect linked.owners_to_ask() == Set.of([bo])
  lowered = Review(Change(sample, after => after.shares[(file, di)] = :viewer))
  expect lowered.owners_to_ask().is_empty()
  expect lowered.access_changes
    == [AccessChange { holder: :member(di), node_id: file, before: :editor, after: :viewer }]
}

test "whoever sees a folded file's heir gains that file" {
  var before = Catalog {}
  top = add(edit before, none, ann, :folder("Project"))
  kept = add(edit before, top, ann, :file("a", "x"))
  folded = add(edit before, top, bo, :file("b", "x"))
  before.shares[(kept, cy)] = :viewer
  var change = Change(before, after => { _ = after.nodes.swap_remove(folded) })
  change.heirs.add(folded, kept)

  expect Review(change).access_changes == [
    AccessChange { holder: :member(ann), node_id: folded, before: :editor, after: :owner },
    AccessChange { holder: :member(bo), node_id: folded, before: :owner, after: :no_access },
    AccessChange { holder: :member(cy), node_id: folded, before: :no_access, after: :viewer },
  ]
}

test "a move needs the owners of the folders, files and comments that it opens" {
  var sample = Catalog {}
  top = add(edit sample, none, ann, :folder("Project"))
  moved = add(edit sample, top, ann, :folder("Art"))
  into = add(edit sample, top, ann, :folder("Docs"))
  _ = (add(edit sample, moved, bo, :file("plan.txt", "x")), add(edit sample, moved, cy, :comment))
  sample.shares[(into, di)] = :viewer

  change = Change.of_move(sample, moved, into) else panic("they aren't nested")
  expect Review(change).owners_to_ask() == Set.of([ann, bo, cy])
}

// Ann's folder, which Cy edits, with a file of Bo's.
const folder_id = NodeId(1)
const file_id = NodeId(2)

fn review_of(make: fn(edit Catalog)) -> Review {
  var sample = Catalog {}
  _ = add(edit sample, none, ann, :folder("Project"))
  _ = add(edit sample, folder_id, bo, :file("plan.txt", "x"))
  sample.shares[(folder_id, cy)] = :editor
  Review(Change(sample, make))
}

test "a member is kept unless they lose a role, and an owner may become an editor" {
  lowered = review_of(after => after.shares[(folder_id, cy)] = :viewer)
  expect lowered.keeps(Set.of([ann, bo, di])) and not lowered.keeps(Set.of([ann, cy]))
  handed_over = review_of(after => after.nodes[folder_id].owner_id = cy)
  expect handed_over.keeps(Set.of([cy])) and not handed_over.keeps(Set.of([ann]))
  expect review_of(after => {
    after.nodes[folder_id].owner_id = cy
    after.shares[(folder_id, ann)] = :editor
  }).keeps(Set.of([ann]))
}

test "a node isn't spared if it changes, or its shares do, or anyone's role on it" {
  way = each(0..4)
  review = review_of(after => match way {
    0 => after.nodes[file_id].rename("other.txt")
    1 => after.shares[(file_id, cy)] = :viewer
    2 => { _ = add_link(edit after, file_id) }
    else => after.shares[(folder_id, di)] = :viewer
  })

  expect not review.spares(Set.of([file_id])) and review.spares(Set.of([folder_id])) == (way < 3)
}
