// Limits on what members store. The first two also bound the work of a merge, which is about the
// number of nodes times the number of people who can see each.
import error
import sql { Row }
import server/db { Tx }
import server/http
import server/tables
import ./catalog { Catalog }
import ./changes { Change }
import ./ids { NodeId }

// The nodes, shares and links under one top folder.
const max_tree_size = 50_000

// The shares and links on an item and on the folders above it.
const max_grants = 100

// For each member.
pub const max_top_folders = 1_000
pub const max_open_proposals = 100

// For the routes that load whole trees. The largest merge takes about 10 s and 700 MB.
pub const whole_trees = http.Options { cpu: 60s, memory: 2 << 30, time_limit: 3m }

pub fn exceeded(reason: error.Sentence) -> error.Error {
  error.conflict(reason, code: "over_quota")
}

// Each top folder's size is kept, since a request only loads a part of its tree.
type Trees {}
Trees is tables.Shared { name = "tree" }
pub data Tree is Row { id: NodeId, size: Int }

// Fails if the change would pass a limit. Otherwise it returns the sizes to save with the change.
pub fn check(edit tx: Tx, change: Change) -> List<Tree> {
  (before, after) = (usage_of(change.before), usage_of(change.after))
  if after.most_grants > max_grants {
    fail exceeded("An item can have 100 shares and links, with those of the folders above it.")
  }

  stored = tx.all<Tree>("select * from {Trees.rows()} where id = any({after.sizes.keys()})")
  var trees = List<Tree>()
  for id, size in after.sizes {
    growth = size - (before.sizes.get(id) else 0)
    if growth == 0 { continue }
    total = (stored.first_where(tree => tree.id == id)?.size else 0) + growth
    if total > max_tree_size {
      fail exceeded("A top folder can hold 50,000 items, comments, shares and links in all.")
    }

    trees.push(Tree { id, size: total })
  }

  trees
}

pub fn save(edit tx: Tx, trees: [Tree]) {
  _ = tx.insert_all(Trees.rows(), trees, "(id) do update set size = excluded.size")
}

data Usage { sizes: Map<NodeId, Int> = Map(), most_grants: Int = 0 }

fn usage_of(loaded: Catalog) -> Usage {
  var own_grants = Map<NodeId, Int>()
  for (id, _), _ in loaded.shares { own_grants.increment(id) }
  for _, link in loaded.links { own_grants.increment(link.file_id) }

  children = loaded.children()
  var usage = Usage {}
  for top_id, top in loaded.nodes {
    if top.parent_id is not none { continue }
    var size = 0, pending: List<(NodeId, Int)> = [(top_id, 0)]
    while pending.pop() is some((id, inherited)) {
      own = own_grants.get(id) else 0
      size += 1 + own
      usage.most_grants = max(usage.most_grants, inherited + own)
      for child_id in children.of(id) { pending.push((child_id, inherited + own)) }
    }

    usage.sizes[top_id] = size
  }

  usage
}
