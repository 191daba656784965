// Pours one folder into another. `plan` decides what pairs, folds, moves and is renamed, and
// `carry_out` makes the catalog that follows from that.
import ./access { Access, role_in }
import ./catalog { Catalog, Children, ContentId, Link, Node, Role }
import ./changes { Change, Heirs, Pairs }
import ./ids { LinkId, MemberId, NodeId }
import ./names { Name, Taken }

// Whom the requester keeps, and what they leave behind.
pub data Terms { kept_ids: Set<MemberId> = Set(), left_ids: Set<NodeId> = Set() }

// The first of these that can't be left, since it's no item in the source or in a folder that
// pairs.
pub fn first_misfit(
  before: Catalog,
  source_id: NodeId,
  target_id: NodeId,
  left_ids: Set<NodeId>,
) -> NodeId? {
  if left_ids.is_empty() { return none }
  pairs = match_up(before, before.children(), source_id, target_id, left_ids).pairs
  left_ids.keys().first_where(id => {
    node = before.nodes.get(id) else return true
    node.kind is :comment or not (node.parent_id is some(parent_id) and pairs.has(parent_id))
  })
}

// `before` has both folders and all that's in them, neither is inside the other, and none of the
// left items is a misfit.
pub fn pour(
  take before: Catalog,
  source_id: NodeId,
  target_id: NodeId,
  terms: Terms = Terms {},
) -> Change {
  // Every file's content is still there, in that file or in its heir.
  claim every id, node in (old before).nodes {
    result.after.nodes.get(result.heirs.of(id)) is some(kept)
      and kept.content_id() == node.content_id()
  }

  // Every link opens the same content.
  claim every id, link in (old before).links {
    if (old before).nodes.get(link.file_id) is some(opened) {
      result.after.links.get(id) is some(kept)
        and result.after.nodes.get(kept.file_id) is some(file)
        and file.content_id() == opened.content_id()
    }
  }

  // Every comment keeps its author, and is on its item or that item's heir.
  claim every id, node in (old before).nodes {
    if node.kind is :comment and node.parent_id is some(item_id) {
      result.after.nodes.get(id) == Node { ..node, parent_id: result.heirs.of(item_id) }
    }
  }

  // If no folder had two names that clash, none has now.
  claim if has_unique_names(old before) { has_unique_names(result.after) }

  claim identical(result.before, old before)

  planned = plan(before, source_id, target_id, terms)
  if not loses_nothing(before, planned.heirs) {
    panic("each heir is like the item that it replaces")
  }

  after = carry_out(before, planned)
  prove every id, node in before.nodes {
    if node.kind is :comment { not planned.heirs.by_item.has(id) }
  }

  prove every id, node in before.nodes {
    not planned.heirs.by_item.has(planned.heirs.of(id))
      and before.nodes.get(planned.heirs.of(id)) is some(heir)
      and heir.content_id() == node.content_id()
  }

  prove every id, node in before.nodes {
    after.nodes.get(planned.heirs.of(id)) is some(kept) and kept.content_id() == node.content_id()
  }

  Change { after, before, heirs: planned.heirs, pairs: planned.pairs, left_ids: terms.left_ids }
}

pub spec fn has_unique_names(within: Catalog) -> Bool {
  every id, node in within.nodes {
    every other_id, other in within.nodes {
      if id != other_id and node.parent_id is not none and node.parent_id == other.parent_id {
        not is_clash(node.name(), other.name())
      }
    }
  }
}

spec fn is_clash(first: Name?, second: Name?) -> Bool {
  first is some(one) and second is some(other) and names.key(one) == names.key(other)
}

// Each heir stays, and has the same content as what's merged into it. No comment is merged away.
fn loses_nothing(before: Catalog, heirs: Heirs) -> Bool {
  every id, heir_id in heirs.by_item {
    not heirs.by_item.has(heir_id)
      and before.nodes.get(id) is some(node)
      and before.nodes.get(heir_id) is some(heir)
      and node.kind is not :comment
      and node.content_id() == heir.content_id()
  }
}

// ## Planning

type Plan {
  pairs: Pairs,
  heirs: Heirs,
  moves: Moves,
  new_names: Map<NodeId, Name>,  // of each item in `moves`
  moved: Set<NodeId>,            // those items, and all that's in them
  new_owner_id: MemberId,
  kept_shares: Shares,
}

// Each item that moves out of a folder that pairs, with its new folder.
type Moves = Map<NodeId, NodeId>

type Shares = Map<(NodeId, MemberId), Role>

fn plan(before: Catalog, source_id: NodeId, target_id: NodeId, terms: Terms) -> Plan {
  claim names_every_mover(result.moves, result.new_names)
  claim clash_with_nothing(before, result.moves, result.new_names)

  children = before.children()
  Matches { pairs, folds, moves } = match_up(before, children, source_id, target_id, terms.left_ids)
  staying_ids = folders_above(before, pairs, terms.left_ids)
  var heirs = Heirs.new()
  for id, pair_id in pairs {
    if not staying_ids.has(id) { heirs.add(id, pair_id) }
  }

  for id, copy_id in folds { heirs.add(id, copy_id) }

  Plan {
    new_names: settle_names(before, children, moves),
    moved: Set.of(moves.keys().flat_map(id => children.tree_of(id))),
    new_owner_id: before.node(target_id).owner_id,
    kept_shares: shares_to_keep(before, pairs, terms.kept_ids),
    pairs,
    heirs,
    moves,
  }
}

// The source pairs with the target. Each item in a folder that pairs then does just one of these,
// unless it's left.
data Matches {
  pairs: Pairs = Pairs(),
  folds: Map<NodeId, NodeId> = Map(),  // each file, with the copy that it folds into
  moves: Moves = Moves(),
}

fn match_up(
  before: Catalog,
  children: Children,
  source_id: NodeId,
  target_id: NodeId,
  left_ids: Set<NodeId>,
) -> Matches {
  var matches = Matches {}, pending: List<(NodeId, NodeId)> = [(source_id, target_id)]
  while pending.pop() is some((from_id, into_id)) {
    matches.pairs[from_id] = into_id
    folder = Destination(before, children.of(into_id))
    for id in children.of(from_id) {
      if left_ids.has(id) { continue }
      node = before.node(id)
      name = node.name() else continue  // A comment just follows its folder.
      match folder.match_for(before, name, node.content_id()) {
        some(pair_id) if node.kind is :folder(_) => pending.push((id, pair_id))
        some(copy_id) => matches.folds[id] = copy_id
        none => matches.moves[id] = into_id
      }
    }
  }

  matches
}

// The folders above the left items, up to the source. They pair, but stay where they are too.
fn folders_above(before: Catalog, pairs: Pairs, left_ids: Set<NodeId>) -> Set<NodeId> {
  var found = Set<NodeId>()
  for id in left_ids {
    var above = before.node(id).parent_id
    while above is some(folder_id) and pairs.has(folder_id) and not found.has(folder_id) {
      found.add(folder_id)
      above = before.node(folder_id).parent_id
    }
  }

  found
}

// What a folder of the target already holds.
type Destination {
  by_key: Map<Text, NodeId> = Map(),
  oldest_by_content: Map<ContentId, NodeId> = Map(),
}

fn Destination.new(before: Catalog, child_ids: [NodeId]) -> Destination {
  var folder = Destination {}
  for id in child_ids {
    node = before.node(id)
    name = node.name() else continue
    folder.by_key[names.key(name)] = id
    if node.content_id() is some(content_id) {
      _ = folder.oldest_by_content.get_or_insert(content_id, id)
    }
  }

  folder
}

// A folder pairs with the folder of the same name. A file folds into one with the same content, and
// of the same name if there's a choice.
fn Destination.match_for(self, before: Catalog, name: Name, content_id: ContentId?) -> NodeId? {
  if @by_key.get(names.key(name)) is some(id) and before.node(id).content_id() == content_id {
    return id
  }

  @oldest_by_content.get(try content_id)
}

// A kept member gets their role on each folder as a share of its pair, unless they'd have it
// anyway.
fn shares_to_keep(before: Catalog, pairs: Pairs, kept_ids: Set<MemberId>) -> Shares {
  var shares = Shares()
  if kept_ids.is_empty() { return shares }
  found = Access(before)
  for member_id in kept_ids {
    roles = found.roles_of(:member(member_id))
    for id, pair_id in pairs {
      role = if role_in(roles, id) == :owner { Role.editor } else { role_in(roles, id) }

      // They keep their role on a parent that pairs, and it comes down from that parent's pair.
      comes_down = before.node(id).parent_id is some(parent_id)
        and pairs.has(parent_id)
        and role_in(roles, parent_id).includes(role)
      if not comes_down and not role_in(roles, pair_id).includes(role) {
        shares[(pair_id, member_id)] = role
      }
    }
  }

  shares
}

// ## Naming

spec fn names_every_mover(moves: Moves, new_names: Map<NodeId, Name>) -> Bool {
  every id, _ in moves { new_names.has(id) }
}

// No new name clashes with one that's in its folder already, or with another that's going there.
spec fn clash_with_nothing(before: Catalog, moves: Moves, new_names: Map<NodeId, Name>) -> Bool {
  every id, name in new_names {
    moves.get(id) is some(into_id)
      and (every _, node in before.nodes {
        node.parent_id != into_id or not is_clash(node.name(), name)
      })
      and every other_id, other in new_names {
        other_id == id or moves.get(other_id) != into_id or not is_clash(other, name)
      }
  }
}

// An item keeps its name if that's free in its new folder, and is numbered otherwise.
fn settle_names(before: Catalog, children: Children, moves: Moves) -> Map<NodeId, Name> {
  proved require children.agree_with(before)
  claim names_every_mover(moves, result)
  claim clash_with_nothing(before, moves, result)

  var taken = Map<NodeId, Taken>(), new_names = Map<NodeId, Name>()
  var clashing = List<NodeId>()
  in_order = ids.oldest_first(moves.keys())
  prove every id, _ in moves { in_order.has(id) }
  for at, id in in_order {
    invariant are_taken(before, moves, new_names, taken)
    invariant clash_with_nothing(before, moves, new_names)
    invariant every done in in_order[..at] { new_names.has(done) or clashing.has(done) }

    into_id = moves[id]
    name = before.node(id).name() else panic("only items move")
    if not taken.has(into_id) { taken[into_id] = names_in(before, children, into_id) }
    if taken[into_id].add(name) { new_names[id] = name } else { clashing.push(id) }
  }

  // These go last, so that a new name never displaces an item that could have kept its own.
  for at, id in clashing {
    invariant are_taken(before, moves, new_names, taken)
    invariant clash_with_nothing(before, moves, new_names)
    invariant every other_id, _ in moves { new_names.has(other_id) or clashing[at..].has(other_id) }

    node = before.node(id)
    name = node.name() else panic("only items move")
    new_names[id] = taken[moves[id]].add_numbered(name, keeps_extension: node.kind is :file(_, _))
  }

  new_names
}

// Each folder in `taken` has the names that were in it, and those that have been given out there.
spec fn are_taken(
  before: Catalog,
  moves: Moves,
  new_names: Map<NodeId, Name>,
  taken: Map<NodeId, Taken>,
) -> Bool {
  (every _, node in before.nodes {
    if node.parent_id is some(parent_id)
        and taken.get(parent_id) is some(folder)
        and node.name() is some(name) {
      folder.keys.has(names.key(name))
    }
  })
    and every id, name in new_names {
      moves.get(id) is some(into_id)
        and taken.get(into_id) is some(folder)
        and folder.keys.has(names.key(name))
    }
}

fn names_in(before: Catalog, children: Children, folder_id: NodeId) -> Taken {
  proved require children.agree_with(before)
  claim every _, node in before.nodes {
    if node.parent_id == folder_id and node.name() is some(name) {
      result.keys.has(names.key(name))
    }
  }

  var taken = Taken.new()
  for at, id in children.of(folder_id) {
    invariant every done in children.of(folder_id)[..at] {
      if before.nodes.get(done) is some(node) and node.name() is some(name) {
        taken.keys.has(names.key(name))
      }
    }

    if before.node(id).name() is some(name) { _ = taken.add(name) }
  }

  taken
}

// ## Carrying out

fn carry_out(before: Catalog, planned: Plan) -> Catalog {
  claim every id, node in before.nodes {
    planned.heirs.by_item.has(id)
      or (result.nodes.get(id) is some(kept) and is_kept(node, kept, planned.heirs))
  }

  claim every id, link in before.links {
    result.links.get(id) is some(kept) and kept.file_id == planned.heirs.of(link.file_id)
  }

  claim every id, kept in result.nodes {
    not planned.heirs.by_item.has(id)
      and before.nodes.get(id) is some(node)
      and is_placed(id, node, kept, planned)
  }

  var nodes = Map<NodeId, Node>()
  for id, node in before.nodes {
    if not planned.heirs.by_item.has(id) { nodes[id] = planned.settled(id, node) }
  }

  var links = Map<LinkId, Link>()
  for id, link in before.links {
    links[id] = Link { ..link, file_id: planned.heirs.of(link.file_id) }
  }

  Catalog { nodes, links, shares: shares_after(before, planned) }
}

spec fn is_kept(node: Node, kept: Node, heirs: Heirs) -> Bool {
  kept.content_id() == node.content_id()
    and if node.kind is :comment and node.parent_id is some(item_id) {
      kept == Node { ..node, parent_id: heirs.of(item_id) }
    }
}

spec fn is_placed(id: NodeId, node: Node, kept: Node, planned: Plan) -> Bool {
  (kept.name() is none or kept.parent_id == (planned.moves.get(id) else node.parent_id))
    and kept.name()
      == if planned.new_names.has(id) { planned.new_names.get(id) } else { node.name() }
}

// A node that isn't merged away, as it is after the merge.
fn Plan.settled(self, id: NodeId, take node: Node) -> Node {
  claim is_kept(old node, result, @heirs)
  claim is_placed(id, old node, result, self)

  node.parent_id = if node.kind is :comment {
    node.parent_id.map(item_id => @heirs.of(item_id))
  } else {
    @moves.get(id) else node.parent_id
  }

  if node.kind is :folder(_) and @moved.has(id) { node.owner_id = @new_owner_id }
  if @new_names.get(id) is some(name) { node.rename(name) }
  node
}

// Whoever owned a folded file, or was given that file itself, keeps it by a share of its heir. A
// paired folder's shares end with it, since they would open all that the target has to those who
// aren't kept.
fn shares_after(before: Catalog, planned: Plan) -> Shares {
  var shares = copy before.shares
  shares.retain(((id, _), _) => not planned.heirs.by_item.has(id))
  for key, role in planned.kept_shares { shares[key] = role }

  owners = planned.heirs.by_item.keys().map(id => (id, before.node(id).owner_id, Role.editor))
  given = before.shares.map(((id, member_id), role) => (id, member_id, role))
  for (id, member_id, role) in owners + given {
    heir_id = planned.heirs.by_item.get(id) else continue
    heir = before.node(heir_id)
    if heir.kind is :folder(_) { continue }
    if member_id == heir.owner_id or member_id == planned.new_owner_id { continue }
    edit kept = shares.get_or_insert((heir_id, member_id), role)
    if role.includes(kept) { kept = role }
  }

  shares
}
