// A change to the catalog, before it's saved. Every write is described as one of these.
import ./catalog { Catalog, Node }
import ./ids { NodeId }

// `after` has any node of `before` that's neither deleted nor folded into another.
pub data Change {
  before: Catalog,
  after: Catalog,
  folds: Folds = Folds.new(),
  remains: Remains = Remains {},
}

pub fn Change.new(before: Catalog, make: fn(edit Catalog)) -> Change {
  var after = copy before
  make(edit after)
  Change { before, after }
}

// Puts an item in another folder. It's none if that folder is the item, or is inside it.
pub fn Change.of_move(take before: Catalog, id: NodeId, parent_id: NodeId) -> Change? {
  claim if result is some(change) { identical(change.before, old before) }

  // The item has its new parent, and every node, share and link is otherwise just as it was.
  claim if result is some(change) {
    (old before).nodes.get(id) is some(node)
      and change.after.nodes.get(id) == Node { ..node, parent_id }
      and (every other_id: NodeId {
        other_id == id or change.after.nodes.get(other_id) == (old before).nodes.get(other_id)
      })
      and change.after.shares == (old before).shares
      and change.after.links == (old before).links
      and change.folds.heirs.is_empty()
  }

  // If no folder was inside itself, none is now.
  claim every group: Set<NodeId> {
    if result is some(change) and change.after.is_ring(group) { (old before).is_ring(group) }
  }

  if before.is_within(parent_id, id) { return none }
  var after = copy before
  after.nodes[id].parent_id = parent_id
  Change { before, after }
}

// The items that a merge folds away, each with its heir, which is the item that it becomes.
pub type Folds {
  pub readonly heirs: Map<NodeId, NodeId> = Map(),
  by_heir: Map<NodeId, List<NodeId>> = Map(),
}
  claim every id, heir_id in @heirs { @by_heir.get(heir_id) is some(ids) and ids.has(id) }

pub fn Folds.new() -> Folds { Folds {} }

pub fn Folds.add(edit self, id: NodeId, heir_id: NodeId) {
  @by_heir.get_or_insert(heir_id, []).push(id)
  @heirs[id] = heir_id
}

// A node that isn't folded away is its own heir.
pub fn Folds.heir(self, id: NodeId) -> NodeId { @heirs.get(id) else id }

pub fn Folds.folded_into(self, heir_id: NodeId) -> List<NodeId> {
  copy @by_heir.get(heir_id) else []
}

// What a merge leaves in its source. The folders above the left items stay too, each with the
// folder that it pairs with, and aren't folded away.
pub data Remains { left_ids: Set<NodeId> = Set(), pairs: Map<NodeId, NodeId> = Map() }

pub fn Remains.has(self, id: NodeId) -> Bool { @left_ids.has(id) or @pairs.has(id) }
