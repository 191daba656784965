// Pours one folder into another. `plan` decides what folds and what's renamed, and `carry_out`
// makes the catalog that follows from that.
import ./catalog { Catalog, Children, ContentId, Link, Node, Role }
import ./changes { Change, Folds }
import ./ids { LinkId, MemberId, NodeId }
import ./names { Name, Taken }

// `before` has both folders and all that's in them, and neither is inside the other.
pub fn pour(take before: Catalog, source_id: NodeId, target_id: NodeId) -> Change {
  // Every file's content is still there, in that file or in its heir.
  claim every id, node in (old before).nodes {
    result.after.nodes.get(result.folds.heir(id)) is some(kept)
      and kept.content_id() == node.content_id()
  }

  // Every link opens the same content.
  claim every id, link in (old before).links {
    if (old before).nodes.get(link.file_id) is some(opened) {
      result.after.links.get(id) is some(kept)
        and result.after.nodes.get(kept.file_id) is some(file)
        and file.content_id() == opened.content_id()
    }
  }

  // Every comment keeps its author, and is on its item or that item's heir.
  claim every id, node in (old before).nodes {
    if node.kind is :comment and node.parent_id is some(item_id) {
      result.after.nodes.get(id) == Node { ..node, parent_id: result.folds.heir(item_id) }
    }
  }

  claim identical(result.before, old before)

  planned = plan(before, source_id, target_id)
  if not loses_nothing(before, planned.folds) { panic("a merge only folds like into like") }
  after = carry_out(before, planned)
  prove every id, node in before.nodes {
    if node.kind is :comment { not planned.folds.heirs.has(id) }
  }

  prove every id, node in before.nodes {
    not planned.folds.heirs.has(planned.folds.heir(id))
      and before.nodes.get(planned.folds.heir(id)) is some(heir)
      and heir.content_id() == node.content_id()
  }

  prove every id, node in before.nodes {
    after.nodes.get(planned.folds.heir(id)) is some(kept) and kept.content_id() == node.content_id()
  }

  Change { after, before, folds: planned.folds }
}

// Each heir stays, and has the same content as what's folded into it. No comment is folded away.
fn loses_nothing(before: Catalog, folds: Folds) -> Bool {
  every id, heir_id in folds.heirs {
    not folds.heirs.has(heir_id)
      and before.nodes.get(id) is some(node)
      and before.nodes.get(heir_id) is some(heir)
      and node.kind is not :comment
      and node.content_id() == heir.content_id()
  }
}

// ## Planning

type Plan {
  poured: Set<NodeId>,  // the source, and all that's in it
  new_owner_id: MemberId,
  folds: Folds = Folds.new(),
  new_names: Map<NodeId, Name> = Map(),
}

fn plan(before: Catalog, source_id: NodeId, target_id: NodeId) -> Plan {
  children = before.children()
  var planned = Plan {
    poured: Set.of(children.tree_of(source_id)),
    new_owner_id: before.node(target_id).owner_id,
  }

  planned.folds.add(source_id, target_id)
  var pairs: List<(NodeId, NodeId)> = [(source_id, target_id)]
  while pairs.pop() is some((from_id, into_id)) {
    var folder = Destination(before, children.of(into_id))
    var clashing = List<(NodeId, Name)>()
    for id in children.of(from_id) {
      node = before.node(id)
      name = node.name() else continue  // A comment just follows its folder.
      if folder.twin_of(before, name, node.content_id()) is some(twin_id) {
        planned.folds.add(id, twin_id)
        if node.kind is :folder(_) { pairs.push((id, twin_id)) }
      } else if not folder.taken.add(name) {
        clashing.push((id, name))
      }
    }

    // These go last, so that a new name never displaces an item that could have kept its own.
    for (id, name) in clashing {
      is_file = before.node(id).kind is :file(_, _)
      planned.new_names[id] = folder.taken.add_numbered(name, keeps_extension: is_file)
    }
  }

  planned
}

// What a folder of the target already holds.
type Destination {
  taken: Taken = Taken.new(),
  by_key: Map<Text, NodeId> = Map(),
  oldest_by_content: Map<ContentId, NodeId> = Map(),
}

fn Destination.new(before: Catalog, child_ids: [NodeId]) -> Destination {
  var folder = Destination {}
  for id in child_ids {
    node = before.node(id)
    name = node.name() else continue
    _ = folder.taken.add(name)
    folder.by_key[names.key(name)] = id
    if node.content_id() is some(content_id) {
      _ = folder.oldest_by_content.get_or_insert(content_id, id)
    }
  }

  folder
}

// A folder's twin is the folder of the same name. A file's is one with the same content, and of the
// same name if there's a choice.
fn Destination.twin_of(self, before: Catalog, name: Name, content_id: ContentId?) -> NodeId? {
  if @by_key.get(names.key(name)) is some(id) and before.node(id).content_id() == content_id {
    return id
  }

  @oldest_by_content.get(try content_id)
}

// ## Carrying out

fn carry_out(before: Catalog, planned: Plan) -> Catalog {
  claim every id, node in before.nodes {
    planned.folds.heirs.has(id)
      or (result.nodes.get(id) is some(kept) and is_kept(node, kept, planned.folds))
  }

  claim every id, link in before.links {
    result.links.get(id) is some(kept) and kept.file_id == planned.folds.heir(link.file_id)
  }

  var nodes = Map<NodeId, Node>()
  for id, node in before.nodes {
    if not planned.folds.heirs.has(id) { nodes[id] = planned.settled(id, node) }
  }

  var links = Map<LinkId, Link>()
  for id, link in before.links {
    links[id] = Link { ..link, file_id: planned.folds.heir(link.file_id) }
  }

  Catalog { nodes, links, shares: shares_after(before, planned) }
}

spec fn is_kept(node: Node, kept: Node, folds: Folds) -> Bool {
  kept.content_id() == node.content_id()
    and if node.kind is :comment and node.parent_id is some(item_id) {
      kept == Node { ..node, parent_id: folds.heir(item_id) }
    }
}

// A node that isn't folded away, as it is after the merge.
fn Plan.settled(self, id: NodeId, take node: Node) -> Node {
  claim is_kept(old node, result, @folds)

  if node.parent_id is some(parent_id) { node.parent_id = @folds.heir(parent_id) }
  if node.kind is :folder(_) and @poured.has(id) { node.owner_id = @new_owner_id }
  if @new_names.get(id) is some(name) { node.rename(name) }
  node
}

// Whoever owned a folded file, or was given that file itself, keeps it by a share of its heir. A
// folded folder's shares end, since they would open all that the target has.
fn shares_after(before: Catalog, planned: Plan) -> Map<(NodeId, MemberId), Role> {
  var shares = copy before.shares
  shares.retain(((id, _), _) => not planned.folds.heirs.has(id))

  owners = planned.folds.heirs.keys().map(id => (id, before.node(id).owner_id, Role.editor))
  given = before.shares.map(((id, member_id), role) => (id, member_id, role))
  for (id, member_id, role) in owners + given {
    heir_id = planned.folds.heirs.get(id) else continue
    heir = before.node(heir_id)
    if heir.kind is :folder(_) { continue }
    if member_id == heir.owner_id or member_id == planned.new_owner_id { continue }
    edit kept = shares.get_or_insert((heir_id, member_id), role)
    if role.includes(kept) { kept = role }
  }

  shares
}
