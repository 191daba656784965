// Pours one folder into another. `plan` decides what folds and what's renamed, and `carry_out`
// makes the catalog that follows from that.
import ./access { Access, role_in }
import ./catalog { Catalog, Children, ContentId, Link, Node, Role }
import ./changes { Change, Folds, Remains }
import ./ids { LinkId, MemberId, NodeId }
import ./names { Name, Taken }

// Whom the requester keeps, and what they leave behind.
pub data Terms { kept_ids: Set<MemberId> = Set(), left_ids: Set<NodeId> = Set() }

// The first of these that can't be left, since it's no item in the source or in a folder that
// pairs.
pub fn first_misfit(
  before: Catalog,
  source_id: NodeId,
  target_id: NodeId,
  left_ids: Set<NodeId>,
) -> NodeId? {
  if left_ids.is_empty() { return none }
  twins = find_twins(before, before.children(), source_id, target_id, left_ids)
  left_ids.keys().first_where(id => {
    node = before.nodes.get(id) else return true
    node.kind is :comment or not (node.parent_id is some(parent_id) and twins.has(parent_id))
  })
}

// `before` has both folders and all that's in them, neither is inside the other, and none of the
// left items is a misfit.
pub fn pour(
  take before: Catalog,
  source_id: NodeId,
  target_id: NodeId,
  terms: Terms = Terms {},
) -> Change {
  // Every file's content is still there, in that file or in its heir.
  claim every id, node in (old before).nodes {
    result.after.nodes.get(result.folds.heir(id)) is some(kept)
      and kept.content_id() == node.content_id()
  }

  // Every link opens the same content.
  claim every id, link in (old before).links {
    if (old before).nodes.get(link.file_id) is some(opened) {
      result.after.links.get(id) is some(kept)
        and result.after.nodes.get(kept.file_id) is some(file)
        and file.content_id() == opened.content_id()
    }
  }

  // Every comment keeps its author, and is on its item or that item's heir.
  claim every id, node in (old before).nodes {
    if node.kind is :comment and node.parent_id is some(item_id) {
      result.after.nodes.get(id) == Node { ..node, parent_id: result.folds.heir(item_id) }
    }
  }

  // If no folder had two names that clash, none has now.
  claim if has_unique_names(old before) { has_unique_names(result.after) }

  claim identical(result.before, old before)

  planned = plan(before, source_id, target_id, terms)
  if not loses_nothing(before, planned.folds) { panic("a merge only folds like into like") }
  after = carry_out(before, planned)
  prove every id, node in before.nodes {
    if node.kind is :comment { not planned.folds.heirs.has(id) }
  }

  prove every id, node in before.nodes {
    not planned.folds.heirs.has(planned.folds.heir(id))
      and before.nodes.get(planned.folds.heir(id)) is some(heir)
      and heir.content_id() == node.content_id()
  }

  prove every id, node in before.nodes {
    after.nodes.get(planned.folds.heir(id)) is some(kept) and kept.content_id() == node.content_id()
  }

  Change { after, before, folds: planned.folds, remains: planned.remains }
}

pub spec fn has_unique_names(within: Catalog) -> Bool {
  every id, node in within.nodes {
    every other_id, other in within.nodes {
      if id != other_id and node.parent_id is not none and node.parent_id == other.parent_id {
        not is_clash(node.name(), other.name())
      }
    }
  }
}

spec fn is_clash(first: Name?, second: Name?) -> Bool {
  first is some(one) and second is some(other) and names.key(one) == names.key(other)
}

// Each heir stays, and has the same content as what's folded into it. No comment is folded away.
fn loses_nothing(before: Catalog, folds: Folds) -> Bool {
  every id, heir_id in folds.heirs {
    not folds.heirs.has(heir_id)
      and before.nodes.get(id) is some(node)
      and before.nodes.get(heir_id) is some(heir)
      and node.kind is not :comment
      and node.content_id() == heir.content_id()
  }
}

// ## Planning

type Plan {
  folds: Folds,
  remains: Remains,
  new_names: Map<NodeId, Name>,  // of each item that moves to another folder
  moved: Set<NodeId>,            // those items, and all that's in them
  new_owner_id: MemberId,
  kept_shares: Shares,
}

type Shares = Map<(NodeId, MemberId), Role>

fn plan(before: Catalog, source_id: NodeId, target_id: NodeId, terms: Terms) -> Plan {
  claim names_every_mover(before, result.folds, result.remains, result.new_names)
  claim clash_with_nothing(before, result.folds, result.remains, result.new_names)

  children = before.children()
  twins = find_twins(before, children, source_id, target_id, terms.left_ids)
  remains = remains_of(before, twins, terms.left_ids)
  var folds = Folds.new()
  for id, twin_id in twins {
    if not remains.has(id) { folds.add(id, twin_id) }
  }

  new_names = settle_names(before, children, folds, remains)
  Plan {
    moved: Set.of(new_names.keys().flat_map(id => children.tree_of(id))),
    new_owner_id: before.node(target_id).owner_id,
    kept_shares: shares_to_keep(before, twins, terms.kept_ids),
    folds,
    remains,
    new_names,
  }
}

// What each folder pairs with, and what each file folds into.
type Twins = Map<NodeId, NodeId>

fn find_twins(
  before: Catalog,
  children: Children,
  source_id: NodeId,
  target_id: NodeId,
  left_ids: Set<NodeId>,
) -> Twins {
  var twins = Twins(), pairs: List<(NodeId, NodeId)> = [(source_id, target_id)]
  twins[source_id] = target_id
  while pairs.pop() is some((from_id, into_id)) {
    folder = Destination(before, children.of(into_id))
    for id in children.of(from_id) {
      if left_ids.has(id) { continue }
      node = before.node(id)
      name = node.name() else continue  // A comment just follows its folder.
      twin_id = folder.twin_of(before, name, node.content_id()) else continue
      twins[id] = twin_id
      if node.kind is :folder(_) { pairs.push((id, twin_id)) }
    }
  }

  twins
}

fn remains_of(before: Catalog, twins: Twins, left_ids: Set<NodeId>) -> Remains {
  var remains = Remains { left_ids }
  for id in left_ids {
    var above = before.node(id).parent_id
    while above is some(folder_id) and not remains.pairs.has(folder_id) {
      remains.pairs[folder_id] = twins.get(folder_id) else break
      above = before.node(folder_id).parent_id
    }
  }

  remains
}

// What a folder of the target already holds.
type Destination {
  by_key: Map<Text, NodeId> = Map(),
  oldest_by_content: Map<ContentId, NodeId> = Map(),
}

fn Destination.new(before: Catalog, child_ids: [NodeId]) -> Destination {
  var folder = Destination {}
  for id in child_ids {
    node = before.node(id)
    name = node.name() else continue
    folder.by_key[names.key(name)] = id
    if node.content_id() is some(content_id) {
      _ = folder.oldest_by_content.get_or_insert(content_id, id)
    }
  }

  folder
}

// A folder's twin is the folder of the same name. A file's is one with the same content, and of the
// same name if there's a choice.
fn Destination.twin_of(self, before: Catalog, name: Name, content_id: ContentId?) -> NodeId? {
  if @by_key.get(names.key(name)) is some(id) and before.node(id).content_id() == content_id {
    return id
  }

  @oldest_by_content.get(try content_id)
}

// A kept member gets their role on each folder as a share of its twin, unless they'd have it
// anyway.
fn shares_to_keep(before: Catalog, twins: Twins, kept_ids: Set<MemberId>) -> Shares {
  var shares = Shares()
  if kept_ids.is_empty() { return shares }
  found = Access(before)
  pairs = twins.filter((id, _) => before.node(id).kind is :folder(_))
  for member_id in kept_ids {
    roles = found.roles_of(:member(member_id))
    for id, twin_id in pairs {
      role = if role_in(roles, id) == :owner { Role.editor } else { role_in(roles, id) }

      // They keep their role on a parent that pairs, and it comes down from that parent's twin.
      comes_down = before.node(id).parent_id is some(parent_id)
        and pairs.has(parent_id)
        and role_in(roles, parent_id).includes(role)
      if not comes_down and not role_in(roles, twin_id).includes(role) {
        shares[(twin_id, member_id)] = role
      }
    }
  }

  shares
}

// ## Naming

// The folder that an item moves to, if its own pairs, and it neither stays nor is folded away.
fn new_folder(before: Catalog, folds: Folds, remains: Remains, id: NodeId) -> NodeId? {
  node = try before.nodes.get(id)
  if folds.heirs.has(id) or remains.has(id) or node.kind is :comment { return none }
  parent_id = try node.parent_id
  folds.heirs.get(parent_id) else remains.pairs.get(parent_id)
}

spec fn names_every_mover(
  before: Catalog,
  folds: Folds,
  remains: Remains,
  new_names: Map<NodeId, Name>,
) -> Bool {
  every id, _ in before.nodes {
    new_folder(before, folds, remains, id) is none or new_names.has(id)
  }
}

// No new name clashes with one that's in its folder already, or with another that's going there.
spec fn clash_with_nothing(
  before: Catalog,
  folds: Folds,
  remains: Remains,
  new_names: Map<NodeId, Name>,
) -> Bool {
  every id, name in new_names {
    new_folder(before, folds, remains, id) is some(into_id)
      and (every _, node in before.nodes {
        node.parent_id != into_id or not is_clash(node.name(), name)
      })
      and every other_id, other in new_names {
        other_id == id
          or new_folder(before, folds, remains, other_id) != into_id
          or not is_clash(other, name)
      }
  }
}

// An item keeps its name if that's free in its new folder, and is numbered otherwise.
fn settle_names(
  before: Catalog,
  children: Children,
  folds: Folds,
  remains: Remains,
) -> Map<NodeId, Name> {
  proved require children.agree_with(before)
  claim names_every_mover(before, folds, remains, result)
  claim clash_with_nothing(before, folds, remains, result)

  var taken = Map<NodeId, Taken>(), new_names = Map<NodeId, Name>()
  var clashing = List<NodeId>()
  in_order = ids.oldest_first(before.nodes.keys())
  prove every id, _ in before.nodes { in_order.has(id) }
  for at, id in in_order {
    invariant are_taken(before, folds, remains, new_names, taken)
    invariant clash_with_nothing(before, folds, remains, new_names)
    invariant every done in in_order[..at] {
      new_folder(before, folds, remains, done) is none or new_names.has(done) or clashing.has(done)
    }

    into_id = new_folder(before, folds, remains, id) else continue
    name = before.node(id).name() else panic("only items move")
    if not taken.has(into_id) { taken[into_id] = names_in(before, children, into_id) }
    if taken[into_id].add(name) { new_names[id] = name } else { clashing.push(id) }
  }

  // These go last, so that a new name never displaces an item that could have kept its own.
  for at, id in clashing {
    invariant are_taken(before, folds, remains, new_names, taken)
    invariant clash_with_nothing(before, folds, remains, new_names)
    invariant every other_id, _ in before.nodes {
      new_folder(before, folds, remains, other_id) is none
        or new_names.has(other_id)
        or clashing[at..].has(other_id)
    }

    node = before.node(id)
    into_id = new_folder(before, folds, remains, id) else panic("only an item that moves can clash")
    name = node.name() else panic("only items move")
    new_names[id] = taken[into_id].add_numbered(name, keeps_extension: node.kind is :file(_, _))
  }

  new_names
}

// Each folder in `taken` has the names that were in it, and those that have been given out there.
spec fn are_taken(
  before: Catalog,
  folds: Folds,
  remains: Remains,
  new_names: Map<NodeId, Name>,
  taken: Map<NodeId, Taken>,
) -> Bool {
  (every _, node in before.nodes {
    if node.parent_id is some(parent_id)
        and taken.get(parent_id) is some(folder)
        and node.name() is some(name) {
      folder.keys.has(names.key(name))
    }
  })
    and every id, name in new_names {
      new_folder(before, folds, remains, id) is some(into_id)
        and taken.get(into_id) is some(folder)
        and folder.keys.has(names.key(name))
    }
}

fn names_in(before: Catalog, children: Children, folder_id: NodeId) -> Taken {
  proved require children.agree_with(before)
  claim every _, node in before.nodes {
    if node.parent_id == folder_id and node.name() is some(name) {
      result.keys.has(names.key(name))
    }
  }

  var taken = Taken.new()
  for at, id in children.of(folder_id) {
    invariant every done in children.of(folder_id)[..at] {
      if before.nodes.get(done) is some(node) and node.name() is some(name) {
        taken.keys.has(names.key(name))
      }
    }

    if before.node(id).name() is some(name) { _ = taken.add(name) }
  }

  taken
}

// ## Carrying out

fn carry_out(before: Catalog, planned: Plan) -> Catalog {
  claim every id, node in before.nodes {
    planned.folds.heirs.has(id)
      or (result.nodes.get(id) is some(kept) and is_kept(node, kept, planned.folds))
  }

  claim every id, link in before.links {
    result.links.get(id) is some(kept) and kept.file_id == planned.folds.heir(link.file_id)
  }

  claim every id, kept in result.nodes {
    not planned.folds.heirs.has(id)
      and before.nodes.get(id) is some(node)
      and is_placed(before, id, node, kept, planned)
  }

  var nodes = Map<NodeId, Node>()
  for id, node in before.nodes {
    if not planned.folds.heirs.has(id) { nodes[id] = planned.settled(before, id, node) }
  }

  var links = Map<LinkId, Link>()
  for id, link in before.links {
    links[id] = Link { ..link, file_id: planned.folds.heir(link.file_id) }
  }

  Catalog { nodes, links, shares: shares_after(before, planned) }
}

spec fn is_kept(node: Node, kept: Node, folds: Folds) -> Bool {
  kept.content_id() == node.content_id()
    and if node.kind is :comment and node.parent_id is some(item_id) {
      kept == Node { ..node, parent_id: folds.heir(item_id) }
    }
}

spec fn is_placed(before: Catalog, id: NodeId, node: Node, kept: Node, planned: Plan) -> Bool {
  (node.kind is :comment
      or kept.parent_id
        == (new_folder(before, planned.folds, planned.remains, id) else node.parent_id))
    and kept.name()
      == if planned.new_names.has(id) { planned.new_names.get(id) } else { node.name() }
}

// A node that isn't folded away, as it is after the merge.
fn Plan.settled(self, before: Catalog, id: NodeId, take node: Node) -> Node {
  claim is_kept(old node, result, @folds)
  claim is_placed(before, id, old node, result, self)

  node.parent_id = if node.kind is :comment {
    node.parent_id.map(item_id => @folds.heir(item_id))
  } else {
    new_folder(before, @folds, @remains, id) else node.parent_id
  }

  if node.kind is :folder(_) and @moved.has(id) { node.owner_id = @new_owner_id }
  if @new_names.get(id) is some(name) { node.rename(name) }
  node
}

// Whoever owned a folded file, or was given that file itself, keeps it by a share of its heir. A
// folded folder's shares end, since they would open all that the target has to those who aren't
// kept.
fn shares_after(before: Catalog, planned: Plan) -> Shares {
  var shares = copy before.shares
  shares.retain(((id, _), _) => not planned.folds.heirs.has(id))
  for key, role in planned.kept_shares { shares[key] = role }

  owners = planned.folds.heirs.keys().map(id => (id, before.node(id).owner_id, Role.editor))
  given = before.shares.map(((id, member_id), role) => (id, member_id, role))
  for (id, member_id, role) in owners + given {
    heir_id = planned.folds.heirs.get(id) else continue
    heir = before.node(heir_id)
    if heir.kind is :folder(_) { continue }
    if member_id == heir.owner_id or member_id == planned.new_owner_id { continue }
    edit kept = shares.get_or_insert((heir_id, member_id), role)
    if role.includes(kept) { kept = role }
  }

  shares
}
