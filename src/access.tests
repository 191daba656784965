import ./samples { add, add_link, ann, bo, cy }

test "a share reaches what's inside a folder, and a link reaches only its file" {
  var sample = Catalog {}
  top = add(edit sample, none, ann, :folder("Project"))
  art = add(edit sample, top, ann, :folder("Art"))
  logo = add(edit sample, art, bo, :file("logo.svg", "x"))
  remark = add(edit sample, logo, ann, :comment)
  sample.shares[(art, cy)] = :editor
  sample.shares[(logo, cy)] = :viewer
  link = add_link(edit sample, logo)

  found = Access(sample)
  roles = [Holder.member(ann), :member(bo), :member(cy), :link(link)].map(holder => {
    [top, art, logo, remark].map(id => role_in(found.roles_of(holder), id))
  })

  expect roles[0] == [:owner, :owner, :editor, :owner]
  expect roles[1] == [:no_access, :no_access, :owner, :viewer]
  expect roles[2] == [:no_access, :editor, :editor, :viewer]
  expect roles[3] == [:no_access, :no_access, :viewer, :no_access]
}

test "roles agree with the plain model" (steps: List<samples.Step>) {
  sample = samples.grown(steps)
  found = Access(sample)
  for holder in samples.all_holders(sample) {
    roles = found.roles_of(holder)
    expect roles.all((_, role) => role != :no_access)
    expect roles.is_empty() or holders_of_either(found, found).has(holder)
    for id, _ in sample.nodes {
      expect role_in(roles, id) == samples.model_role(sample, id, holder)
    }
  }
}
