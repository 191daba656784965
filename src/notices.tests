import ./samples { add, ann, bo, cy }

expect json.encode(Notice.merged(NodeId(1), NodeId(2))) == `{"folded":[1,2]}`

test "a member only hears of what looks different to them" {
  var sample = Catalog {}
  (old_top, new_top) =
    (add(edit sample, none, ann, :folder("Old")), add(edit sample, none, ann, :folder("New")))
  file = add(edit sample, old_top, ann, :file("plan.txt", "x"))
  sample.shares[(file, bo)] = :viewer
  sample.shares[(old_top, cy)] = :viewer

  var change = Change(sample, after => {
    after.nodes[file].parent_id = new_top
    after.delete(old_top)
  })

  change.heirs.add(old_top, new_top)

  told = of_change(change)
  expect told[ann] == [:node(file), :merged(old_top, new_top)]
  expect not told.has(bo)
  expect told[cy] == [:node(old_top), :node(file)]
}
