import ./catalog { Catalog, Node, Role }
import ./confirmations { matching, waiting_for }
import ./pour
import ./samples { add, ann, bo, cy, di }

const top = NodeId(1)

// Ann's folder, with a file of Bo's that Cy has commented on.
fn project() -> Catalog {
  var sample = Catalog {}
  _ = add(edit sample, none, ann, :folder("Project"))
  file = add(edit sample, top, bo, :file("plan.txt", "x"))
  _ = add(edit sample, file, cy, :comment)
  sample
}

fn shared_with_di(sample: Catalog) -> Draft {
  Draft(Change(sample, after => after.shares[(top, di)] = :viewer), Set.of([ann]))
}

test "whoever decides sees every change, and another owner only those to what's theirs" {
  draft = shared_with_di(project())
  gain = RoleChange { member_id: di, link_id: none, before: :no_access, after: :viewer }
  expect draft.preview_for(ann).access
    == [RoleChange { ..gain, folders: [top], files: [NodeId(2)], comments: [NodeId(3)] }]
  expect draft.preview_for(bo).access == [RoleChange { ..gain, files: [NodeId(2)] }]
  expect draft.preview_for(cy).access == [RoleChange { ..gain, comments: [NodeId(3)] }]
  expect draft.preview_for(di).access.is_empty()
  expect waiting_for(draft, Set.of([bo])) == [ann, cy]
}

test "a confirmation lapses only if its own preview changes" {
  var sample = project()
  first = shared_with_di(sample)
  digests = Map.of([ann, bo, cy], id => (id, first.digest_for(id)))
  expect matching(digests, first) == Set.of([ann, bo, cy])

  _ = add(edit sample, top, bo, :file("secret.txt", "y"))
  expect matching(digests, shared_with_di(sample)) == Set.of([cy])
}

const target = NodeId(2)

// Ann's top folder, poured into Bo's.
fn draft_of(sample: Catalog) -> Draft {
  Draft.of_merge(pour.pour(sample, top, target), Set.of([ann, bo]), target)
}

fn merge_of(steps: [samples.Step]) -> Draft { draft_of(samples.grown(steps)) }

fn arrivals_in(draft: Draft) -> (Int, Int, Int) {
  samples.model_arrivals(draft.review.change.before, draft.review.change.after, target)
}

test "whatever happens next, a confirmation only counts for the same arrivals and shares" (
  steps: List<samples.Step>,
  next: samples.Step,
) {
  (first, second) = (merge_of(steps), merge_of(steps + [next]))
  digests = Map.of([ann, bo, cy, di], id => (id, first.digest_for(id)))
  confirmed_by = matching(digests, second)
  if confirmed_by.has(bo) { expect arrivals_in(second) == arrivals_in(first) }
  for gain in second.review.share_gains() {
    owner_id = second.review.change.before.node(gain.item_id).owner_id
    if confirmed_by.has(owner_id) {
      expect first.preview_for(owner_id).shares is some(shown) and shown.has(gain)
    }
  }
}

fn incoming_in(draft: Draft) -> List<(MemberId, Role, Int)> {
  samples.model_incoming(draft.review.change.before, draft.review.change.after, bo)
}

test "a confirmation only counts while the folders that become mine would have the same shares" (
  steps: List<samples.Step>,
  next: samples.Step,
) {
  // Ann has a folder that pairs with none of Bo's at first, and another inside that.
  start: List<samples.Step> = [:folder(0, 4), :folder(2, 0)]
  (first, second) = (merge_of(start + steps), merge_of(start + steps + [next]))
  if second.digest_for(bo) == first.digest_for(bo) {
    expect incoming_in(second) == incoming_in(first)
  }
}

// The same catalog, with other names and contents for each file that's hidden from the member, and
// without the comments that are. A new name is picked by `shift`, if it's free.
fn with_other_secrets(sample: Catalog, me: MemberId, shift: samples.NameIndex) -> Catalog {
  var other = copy sample
  for id, node in sample.nodes {
    if samples.model_role(sample, id, :member(me)) != :no_access { continue }
    if node.kind is :comment { _ = other.nodes.swap_remove(id) }
    if node.kind is not :file(_, _) { continue }
    changed = Node { ..node, kind: :file(samples.sample_names[(Int(id) + shift) % 6], "secret") }
    if not other.nodes.any((_, sibling) => samples.clash(changed, sibling)) {
      other.nodes[id] = changed
    }
  }

  other
}

test "the target's owner is shown the same steps, whatever the hidden files are" (
  steps: List<samples.Step>,
  shift: samples.NameIndex,
) {
  // Bo sees one file of Ann's, whose name clashes with one of his.
  start: List<samples.Step> = [:file(0, 2, 0, 1), :file(1, 3, 1, 2), :share(2, 2, false)]
  first = samples.grown(start + steps)
  second = with_other_secrets(first, bo, shift)
  expect draft_of(first).preview_for(bo).steps == draft_of(second).preview_for(bo).steps
}
