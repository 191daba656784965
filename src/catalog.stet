// The folder trees, as plain values. A request loads just the part that it needs.
import json { Json }
import sql { Row }
import ./ids { LinkId, MemberId, NodeId }
import ./names { Name }

// The client supplies it, as a hash for instance. It's only ever compared with another.
pub type ContentId = Text where 1 <= it.size <= 255

// A comment is a child of its file or folder, so it's inherited, moved and deleted as a file is.
// Files and folders are together called items.
pub type Kind = folder(Name) | file(Name, ContentId) | comment

// A top folder has no parent.
pub data Node { parent_id: NodeId?, owner_id: MemberId, kind: Kind }

pub fn Node.name(self) -> Name? {
  match @kind {
    :folder(name) | :file(name, _) => name
    :comment => none
  }
}

pub fn Node.content_id(self) -> ContentId? {
  if @kind is :file(_, content_id) { content_id } else { none }
}

pub fn Node.rename(edit self, name: Name) {
  match @kind {
    :folder(_) => @kind = :folder(name)
    :file(_, content_id) => @kind = :file(name, content_id)
    :comment => panic("a comment has no name")
  }
}

pub table Role | rank: Int {
  no_access    | 0
  viewer       | 1
  editor       | 2
  owner        | 3
}

pub Role is Json
pub Role is Row

pub fn Role.includes(self, other: Role) -> Bool { @rank >= other.rank }

pub data Link is Row { file_id: NodeId, creator_id: MemberId }

// Whenever it has a node, it has that node's ancestors, and the shares and links of them all.
pub data Catalog {
  nodes: Map<NodeId, Node> = Map(),
  shares: Map<(NodeId, MemberId), Role> = Map(),
  links: Map<LinkId, Link> = Map(),
}

pub fn Catalog.node(self, id: NodeId) -> read Node {
  @nodes.get(id) else panic("the node was loaded")
}

// The role that a member was given on this very item, whatever they have through its folders.
pub fn Catalog.share_of(self, id: NodeId, member_id: MemberId) -> Role {
  @shares.get((id, member_id)) else :no_access
}

// A folder counts as being within itself.
pub fn Catalog.is_within(self, id: NodeId, folder_id: NodeId) -> Bool {
  // Otherwise its way up ends at a top folder, so it leaves any group without passing that folder.
  claim every group: Set<NodeId> {
    if not result and group.has(id) {
      any at in group { at != folder_id and not @has_parent_in(at, group) }
    }
  }

  var at = id
  while at != folder_id {
    invariant every group: Set<NodeId> {
      if group.has(id) {
        group.has(at)
          or any below in group { below != folder_id and not @has_parent_in(below, group) }
      }
    }

    at = @node(at).parent_id else return false
  }

  true
}

pub spec fn Catalog.has_parent_in(self, id: NodeId, group: Set<NodeId>) -> Bool {
  @nodes.get(id) is some(node) and node.parent_id is some(parent_id) and group.has(parent_id)
}

// Each of these is directly inside one of them. Only folders that are inside themselves allow that,
// unless the group is empty.
pub spec fn Catalog.is_ring(self, group: Set<NodeId>) -> Bool {
  every id in group { @has_parent_in(id, group) }
}

pub fn Catalog.top_of(self, id: NodeId) -> NodeId {
  var at = id
  while @node(at).parent_id is some(parent_id) { at = parent_id }
  at
}

// Deletes a node and all that's inside it, with their shares and links.
pub fn Catalog.delete(edit self, id: NodeId) {
  doomed = Set.of(@children().tree_of(id))
  @nodes.retain((node_id, _) => not doomed.has(node_id))
  @shares.retain(((node_id, _), _) => not doomed.has(node_id))
  @links.retain((_, link) => not doomed.has(link.file_id))
}

// What's directly inside each node, oldest first.
pub type Children { by_parent: Map<NodeId, List<NodeId>> }

pub spec fn Children.agree_with(self, within: Catalog) -> Bool {
  opaque
  (every id, node in within.nodes {
    if node.parent_id is some(parent_id) { @of(parent_id).has(id) }
  })
    and every parent_id: NodeId {
      every id in @of(parent_id) {
        within.nodes.get(id) is some(node) and node.parent_id == parent_id
      }
    }
}

pub fn Catalog.children(self) -> Children {
  claim result.agree_with(self)

  var by_parent = Map<NodeId, List<NodeId>>()
  in_order = ids.oldest_first(@nodes.keys())
  prove every id, _ in @nodes { in_order.has(id) }
  for at, id in in_order {
    invariant every done in in_order[..at] {
      if @nodes.get(done) is some(node) and node.parent_id is some(parent_id) {
        by_parent.get(parent_id) is some(child_ids) and child_ids.has(done)
      }
    }

    invariant every parent_id, child_ids in by_parent {
      every child_id in child_ids {
        @nodes.get(child_id) is some(node) and node.parent_id == parent_id
      }
    }

    if @node(id).parent_id is some(parent_id) { by_parent.get_or_insert(parent_id, []).push(id) }
  }

  Children { by_parent }
}

pub fn Children.of(self, id: NodeId) -> [NodeId] {
  if @by_parent.get(id) is some(child_ids) { child_ids } else { [] }
}

// A node and all that's inside it, at any depth.
pub fn Children.tree_of(self, id: NodeId) -> List<NodeId> {
  var found = List<NodeId>(), pending: List<NodeId> = [id]
  while pending.pop() is some(next) {
    found.push(next)
    pending.extend(@of(next))
  }

  found
}
