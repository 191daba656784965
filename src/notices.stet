// Who has to be told of a change. A member hears of a node only if it now looks different to them.
import json { Json }
import ./access { Access, Roles, role_in }
import ./catalog { Catalog, Node, Role }
import ./changes { Change }
import ./ids { MemberId, NodeId, ProposalId }

// A notice only has ids. What it shows is decided when it's read, by what its member may see then.
pub type Notice = node(NodeId) | folded(id: NodeId, heir_id: NodeId) | proposal(ProposalId)
pub Notice is Json { is_saved = true }

pub type Notices = Map<MemberId, List<Notice>>

pub fn of_change(change: Change) -> Notices {
  (before, after) = (Access(change.before), Access(change.after))
  var all = Notices()
  for holder in access.holders_of_either(before, after) {
    :member(member_id) = holder else continue
    found = for_member(change, before.roles_of(holder), after.roles_of(holder))
    if not found.is_empty() { all[member_id] = found }
  }

  all
}

// What's new or different comes first, so that a client has moved things out of a folder by the
// time it hears that the folder is gone.
fn for_member(change: Change, had: Roles, has: Roles) -> List<Notice> {
  var found = List<Notice>()
  for id in ids.oldest_first(has.keys()) {
    if not had.has(id) or look(change.before, had, id) != look(change.after, has, id) {
      found.push(:node(id))
    }
  }

  for id in ids.oldest_first(had.keys()) {
    if has.has(id) { continue }
    heir_id = change.folds.heir(id)
    found.push(if has.has(heir_id) { :folded(id, heir_id) } else { :node(id) })
  }

  found
}

// A node as it looks to someone who sees it. They can't tell one hidden parent from another.
fn look(within: Catalog, roles: Roles, id: NodeId) -> (Node, Role) {
  node = within.node(id)
  sees_parent = node.parent_id is some(parent_id) and roles.has(parent_id)
  (Node { ..node, parent_id: if sees_parent { node.parent_id } else { none } }, role_in(roles, id))
}
