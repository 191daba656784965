// A change to the catalog, before it's saved. Every write is described as one of these.
import ./catalog { Catalog, Node }
import ./ids { NodeId }

// `after` has any node of `before` that's neither deleted nor merged into another. Only a merge has
// the other fields. In a merge, a folder *pairs* with a folder of the target, and a file *folds*
// into a copy of itself there.
pub data Change {
  before: Catalog,
  after: Catalog,
  heirs: Heirs = Heirs.new(),
  pairs: Pairs = Pairs(),
  left_ids: Set<NodeId> = Set(),
}

// Each folder that pairs, with its pair in the target, whether or not it stays in the source too.
pub type Pairs = Map<NodeId, NodeId>

pub fn Change.new(before: Catalog, make: fn(edit Catalog)) -> Change {
  var after = copy before
  make(edit after)
  Change { before, after }
}

// Puts an item in another folder. It's none if that folder is the item, or is inside it.
pub fn Change.of_move(take before: Catalog, id: NodeId, parent_id: NodeId) -> Change? {
  claim if result is some(change) { identical(change.before, old before) }

  // The item has its new parent, and every node, share and link is otherwise just as it was.
  claim if result is some(change) {
    (old before).nodes.get(id) is some(node)
      and change.after.nodes.get(id) == Node { ..node, parent_id }
      and (every other_id: NodeId {
        other_id == id or change.after.nodes.get(other_id) == (old before).nodes.get(other_id)
      })
      and change.after.shares == (old before).shares
      and change.after.links == (old before).links
      and change.heirs.by_item.is_empty()
  }

  // If no folder was inside itself, none is now.
  claim every group: Set<NodeId> {
    if result is some(change) and change.after.is_ring(group) { (old before).is_ring(group) }
  }

  if before.is_within(parent_id, id) { return none }
  var after = copy before
  after.nodes[id].parent_id = parent_id
  Change { before, after }
}

// The items that are merged away, each with its *heir*, which takes over its comments, stars and
// links. They're the files that fold, and the folders that pair and don't stay.
pub type Heirs {
  pub readonly by_item: Map<NodeId, NodeId> = Map(),
  by_heir: Map<NodeId, List<NodeId>> = Map(),
}
  claim every id, heir_id in @by_item { @by_heir.get(heir_id) is some(ids) and ids.has(id) }

pub fn Heirs.new() -> Heirs { Heirs {} }

pub fn Heirs.add(edit self, id: NodeId, heir_id: NodeId) {
  @by_heir.get_or_insert(heir_id, []).push(id)
  @by_item[id] = heir_id
}

// A node that isn't merged away is its own heir.
pub fn Heirs.of(self, id: NodeId) -> NodeId { @by_item.get(id) else id }

pub fn Heirs.merged_into(self, heir_id: NodeId) -> List<NodeId> {
  copy @by_heir.get(heir_id) else []
}
