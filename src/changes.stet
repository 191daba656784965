// A change to the catalog, before it's saved. Every write is described as one of these.
import ./catalog { Catalog }
import ./ids { NodeId }

// `after` has any node of `before` that's neither deleted nor folded into another.
pub data Change {
  before: Catalog,
  after: Catalog,
  folds: Folds = Folds.new(),
  remains: Remains = Remains {},
  is_move: Bool = false,
}

pub fn Change.new(before: Catalog, make: fn(edit Catalog)) -> Change {
  var after = copy before
  make(edit after)
  Change { before, after }
}

// Puts an item in another folder. It's none if that folder is the item, or is inside it.
pub fn Change.of_move(take before: Catalog, id: NodeId, parent_id: NodeId) -> Change? {
  if before.is_within(parent_id, id) { return none }
  var after = copy before
  after.nodes[id].parent_id = parent_id
  Change { before, after, is_move: true }
}

// The items that a merge folds away, each with its heir, which is the item that it becomes.
pub type Folds {
  pub readonly heirs: Map<NodeId, NodeId> = Map(),
  by_heir: Map<NodeId, List<NodeId>> = Map(),
}
  claim every id, heir_id in @heirs { @by_heir.get(heir_id) is some(ids) and ids.has(id) }

pub fn Folds.new() -> Folds { Folds {} }

pub fn Folds.add(edit self, id: NodeId, heir_id: NodeId) {
  @by_heir.get_or_insert(heir_id, []).push(id)
  @heirs[id] = heir_id
}

// A node that isn't folded away is its own heir.
pub fn Folds.heir(self, id: NodeId) -> NodeId { @heirs.get(id) else id }

pub fn Folds.folded_into(self, heir_id: NodeId) -> List<NodeId> {
  copy @by_heir.get(heir_id) else []
}

// What a merge leaves in its source. The folders above the left items stay too, each with the
// folder that it pairs with, and aren't folded away.
pub data Remains { left_ids: Set<NodeId> = Set(), pairs: Map<NodeId, NodeId> = Map() }

pub fn Remains.has(self, id: NodeId) -> Bool { @left_ids.has(id) or @pairs.has(id) }
