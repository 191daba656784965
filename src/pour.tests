import ./consent { AccessChange, Review }
import ./samples { Someone, add, add_link, ann, bo, cy, di, is_within }

const source = NodeId(1)
const target = NodeId(2)

// Ann's source and Bo's target. A file is written "Art/logo.svg=content", after its folder "Art".
fn two_folders(source_paths: [Str], target_paths: [Str]) -> Catalog {
  var sample = samples.grown([])
  for (top_id, paths) in [(source, source_paths), (target, target_paths)] {
    owner_id = sample.node(top_id).owner_id
    var folders = Map<Text, NodeId>()
    for text in paths {
      (path, content) = text.cut('=')
      (first, last) = path.cut_last('/')
      parent_id = if last is none { top_id } else { folders[first] }
      name: Name = last else first
      kind: catalog.Kind = if content is some(found) { :file(name, found) } else { :folder(name) }
      folders[path] = add(edit sample, parent_id, owner_id, kind)
    }
  }

  sample
}

fn paths_in(sample: Catalog, folder_id: NodeId) -> List<Text> {
  var paths = List<Text>()
  for id, node in sample.nodes {
    if node.parent_id != folder_id { continue }
    match node.kind {
      :folder(name) => paths += [copy name[..]] + paths_in(sample, id).map(path => "{name}/{path}")
      :file(name, content_id) => paths.push("{name}={content_id}")
      :comment => {}
    }
  }

  paths.sorted()
}

fn poured(source_paths: [Str], target_paths: [Str]) -> List<Text> {
  paths_in(pour(two_folders(source_paths, target_paths), source, target).after, target)
}

expect poured([], []).is_empty()
expect poured(["a=1", "Art", "Art/b=2"], []) == ["Art", "Art/b=2", "a=1"]

test "subfolders pair by name at any depth, and keep the target's spelling" {
  expect poured(["ART", "ART/x", "ART/x/a=1"], ["Art", "Art/X", "Art/X/b=2"])
    == ["Art", "Art/X", "Art/X/a=1", "Art/X/b=2"]
}

test "files fold by content, within a pair of folders" {
  expect poured(["A=1", "copy=1"], ["a=1"]) == ["a=1"]
  expect poured(["a=1"], ["a=2", "b=1"]) == ["a=2", "b=1"]
  expect poured(["a=1", "b=1"], []) == ["a=1", "b=1"]
  expect poured(["a=1"], ["Art", "Art/a=1"]) == ["Art", "Art/a=1", "a=1"]
}

test "a true clash renames the source's item, and displaces nothing" {
  expect poured(["A.txt=1"], ["a.txt=2"]) == ["A (2).txt=1", "a.txt=2"]
  expect poured(["a.txt=1", "A (2).txt=3"], ["a.txt=2", "a (3).TXT=4"])
    == ["A (2).txt=3", "a (3).TXT=4", "a (4).txt=1", "a.txt=2"]
  expect poured(["v1.0", "v1.0/a=1", "b=2"], ["v1.0=3", "B"])
    == ["B", "b (2)=2", "v1.0 (2)", "v1.0 (2)/a=1", "v1.0=3"]
}

test "a file folds into its namesake, or else the oldest copy" {
  heirs = pour(two_folders(["b=1", "c=1"], ["a=1", "B=1"]), source, target).heirs
  expect heirs.of(NodeId(3)) == NodeId(6) and heirs.of(NodeId(4)) == NodeId(5)
}

test "a folded file's own people keep it, and a paired folder's don't" {
  var sample = two_folders(["a=1"], ["a=1"])
  (folded, heir) = (NodeId(3), NodeId(4))
  sample.shares[(source, cy)] = :editor
  sample.shares[(folded, di)] = :viewer
  link = add_link(edit sample, folded)
  remark = add(edit sample, folded, cy, :comment)

  after = pour(sample, source, target).after
  expect after.shares == Map.of_pairs([((heir, ann), Role.editor), ((heir, di), :viewer)])
  expect after.links[link].file_id == heir and after.node(remark).parent_id == heir
}

test "a kept member gets a share of each pair where they'd otherwise have less" {
  var sample = two_folders(["a", "a/b", "a/b/c"], ["a", "a/b", "a/b/c"])
  (a, b) = (NodeId(6), NodeId(7))
  sample.shares = Map.of_pairs([
    ((source, cy), Role.viewer),
    ((NodeId(4), cy), :editor),
    ((NodeId(5), cy), :editor),
    ((b, cy), :viewer),
    ((NodeId(5), di), :viewer),
    ((a, di), :editor),
  ])

  after = pour(sample, source, target, Terms { kept_ids: Set.of([ann, bo, cy, di]) }).after
  expect after.shares == Map.of_pairs([
    ((target, ann), Role.editor),
    ((target, cy), :viewer),
    ((b, cy), :editor),
    ((a, di), :editor),
  ])
}

test "a role that comes from above the source is kept too" {
  var sample = two_folders(["a"], [])
  sample.shares[(source, cy)] = :viewer
  after = pour(sample, NodeId(3), target, Terms { kept_ids: Set.of([cy, di]) }).after
  expect after.shares == Map.of_pairs([((source, cy), Role.viewer), ((target, cy), :viewer)])
}

test "a left item doesn't pair, fold, move or take up a name, and the folders above it stay" {
  sample = two_folders(
    ["a", "a/b", "a/b/x=1", "a/b/y=2", "c", "c/z=3", "d", "p=4", "p (2)=5"],
    ["a", "a/b", "a/b/x=1", "c", "d", "p=6"],
  )
  left_ids = Set.of([5, 7, 11].map(id => NodeId(id)))
  after = pour(sample, source, target, Terms { left_ids }).after
  expect paths_in(after, source) == ["a", "a/b", "a/b/x=1", "c", "c/z=3", "p (2)=5"]
  expect paths_in(after, target) == ["a", "a/b", "a/b/x=1", "a/b/y=2", "c", "d", "p (2)=4", "p=6"]
}

test "an item can be left just where the plain model says" (
  steps: List<samples.Step>,
  picks: List<u8>,
) {
  before = samples.paired(steps)
  left_ids = picks.map(at => NodeId(Int(at) % (before.nodes.size + 1)))
  model = samples.model_merge(before, source, target, left_ids: left_ids)
  expect first_misfit(before, source, target, Set.of(left_ids))
    == left_ids.first_where(id => not model.can_leave(before, id))
}

test "the check refuses a fold that would lose something" {
  var sample = two_folders(["a=1"], ["a=2", "b=1"])
  _ = add(edit sample, source, ann, :comment)
  var heirs = Heirs.new()
  heirs.add(NodeId(3), NodeId(5))
  expect loses_nothing(sample, heirs)

  (id, heir_id) = each((3, 4), (3, 2), (3, 3), (3, 99), (5, 3), (6, 2))
  heirs.add(NodeId(id), NodeId(heir_id))
  expect not loses_nothing(sample, heirs)
}

// The second kind has folders that pair.
fn sample_of(steps: [samples.Step]) -> Catalog {
  if each(false, true) { samples.paired(steps) } else { samples.grown(steps) }
}

test "any merge keeps the rules" (
  steps: List<samples.Step>,
  from: u8,
  into: u8,
  kept: List<Someone>,
  left: List<u8>,
) {
  before = sample_of(steps)
  picked = (samples.pick_folder(before, from), samples.pick_folder(before, into))
  are_nested = is_within(before, picked.0, picked.1) or is_within(before, picked.1, picked.0)
  (from_id, into_id) = if are_nested { (source, target) } else { picked }
  left_ids = samples.pick_left(before, from_id, into_id, left)
  model = samples.model_merge(before, from_id, into_id, left_ids: left_ids)
  terms = Terms { kept_ids: Set.of(kept.map(who => MemberId(who))), left_ids: Set.of(left_ids) }
  change = pour(before, from_id, into_id, terms)
  after = change.after

  expect after.nodes.has(from_id) == not left_ids.is_empty()
  for id, node in before.nodes {
    heir_id = change.heirs.of(id)
    expect after.node(heir_id).content_id() == node.content_id()
    if is_within(before, id, from_id) and not model.stays(before, id) {
      expect is_within(after, heir_id, into_id)
    } else {
      expect after.node(id) == node
    }
  }

  for id, node in after.nodes {
    expect after.nodes.all((other_id, other) => other_id == id or not samples.clash(node, other))
    if node.kind is :folder(_) and node.parent_id is some(parent_id) {
      expect node.owner_id == after.node(parent_id).owner_id
    }
  }

  expect after.shares.all(((id, _), _) => after.nodes.has(id))

  var expected = Set<AccessChange>()
  for holder in samples.all_holders(before) {
    for node_id, _ in before.nodes {
      had = samples.model_role(before, node_id, holder)
      has = samples.model_role(after, change.heirs.of(node_id), holder)
      if holder is :member(id) and terms.kept_ids.has(id) {
        expect has.includes(samples.short_of_owner(had))
      }

      if model.stays(before, node_id) { expect has == had }
      if had != has {
        expected.add(AccessChange { holder, node_id, before: had, after: has })
      }
    }
  }

  review = Review(change)
  expect Set.of(review.access_changes) == expected
  for (id, member_id), role in after.shares {
    if before.shares.get((id, member_id)) != role {
      expect review.owners_to_ask().has(before.node(id).owner_id)
    }
  }
}

test "a merge folds, moves, renames and shares just what the plain model does" (
  steps: List<samples.Step>,
  kept: List<Someone>,
  left: List<u8>,
) {
  (before, kept_ids) = (sample_of(steps), kept.map(who => MemberId(who)))
  left_ids = samples.pick_left(before, source, target, left)
  model = samples.model_merge(before, source, target, kept_ids, left_ids)
  change =
    pour(before, source, target, Terms { kept_ids: Set.of(kept_ids), left_ids: Set.of(left_ids) })
  gone_folders = model.heirs.filter((id, _) => before.node(id).kind is :folder(_))
  expect change.pairs.filter((id, _) => change.after.nodes.has(id)) == model.staying
  expect change.pairs.filter((id, _) => not change.after.nodes.has(id)) == gone_folders
  expect change.heirs.by_item == model.heirs and change.after.shares == model.shares
  for id, node in change.after.nodes {
    name = node.name() else continue
    was = before.node(id)
    if model.moves.get(id) is some((into_id, new_name)) {
      expect node.parent_id == into_id and name == new_name
    } else {
      expect node.parent_id == was.parent_id and node.name() == was.name()
    }
  }
}
