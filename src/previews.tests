import ./catalog { Catalog }
import ./pour
import ./samples { add, ann, bo, cy, dee }

const top = NodeId(1)

// Ann's folder, with a file of Bo's that Cy has commented on.
fn project() -> Catalog {
  var sample = Catalog {}
  _ = add(edit sample, none, ann, :folder("Project"))
  file = add(edit sample, top, bo, :file("plan.txt", "x"))
  _ = add(edit sample, file, cy, :comment)
  sample
}

fn shared_with_dee(sample: Catalog) -> Draft {
  Draft(Change(sample, after => after.shares[(top, dee)] = :viewer), Set.of([ann]))
}

test "whoever decides sees every change, and another owner only those to what's theirs" {
  draft = shared_with_dee(project())
  gain = RoleChange { member_id: dee, link_id: none, before: :no_access, after: :viewer }
  expect draft.preview_for(ann).access
    == [RoleChange { ..gain, folders: [top], files: [NodeId(2)], comments: [NodeId(3)] }]
  expect draft.preview_for(bo).access == [RoleChange { ..gain, files: [NodeId(2)] }]
  expect draft.preview_for(cy).access == [RoleChange { ..gain, comments: [NodeId(3)] }]
  expect draft.preview_for(dee).access.is_empty()
  expect draft.waiting_for(Set.of([bo])) == [ann, cy]
}

test "a confirmation lapses only if its own preview changes" {
  var sample = project()
  first = shared_with_dee(sample)
  digests = Map.of([ann, bo, cy], id => (id, first.digest_for(id)))
  expect first.confirmed_by(digests) == Set.of([ann, bo, cy])

  _ = add(edit sample, top, bo, :file("secret.txt", "y"))
  expect shared_with_dee(sample).confirmed_by(digests) == Set.of([cy])
}

const target = NodeId(2)

// Ann's top folder, poured into Bo's.
fn merge_of(steps: [samples.Step]) -> Draft {
  Draft.of_merge(pour.pour(samples.grown(steps), top, target), Set.of([ann, bo]), target)
}

fn arrivals_in(draft: Draft) -> (Int, Int, Int) {
  samples.model_arrivals(draft.review.change.before, draft.review.change.after, target)
}

test "whatever happens next, a confirmation only counts for the same arrivals and shares" (
  steps: List<samples.Step>,
  next: samples.Step,
) {
  (first, second) = (merge_of(steps), merge_of(steps + [next]))
  digests = Map.of([ann, bo, cy, dee], id => (id, first.digest_for(id)))
  confirmed_by = second.confirmed_by(digests)
  if confirmed_by.has(bo) { expect arrivals_in(second) == arrivals_in(first) }
  for gain in second.review.share_gains() {
    owner_id = second.review.change.before.node(gain.item_id).owner_id
    if confirmed_by.has(owner_id) { expect first.preview_for(owner_id).shares.has(gain) }
  }
}
