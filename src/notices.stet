// Who has to be told of a change. A member hears of a node only if it now looks different to them.
import json { Json }
import ./access { Access, Roles, role_in }
import ./catalog { Catalog, Node, Role }
import ./changes { Change }
import ./ids { MemberId, NodeId, ProposalId }

// A notice only has ids. What it shows is decided when it's read, by what its member may see then.
pub type Notice = node(NodeId) | merged(id: NodeId, heir_id: NodeId) | proposal(ProposalId)

pub Notice is Json {
  merged as "folded"  // Stored feeds have this name.
  is_saved = true
}

pub type Notices = Map<MemberId, List<Notice>>

pub fn of_change(change: Change) -> Notices {
  claim every id: MemberId {
    had = Access(change.before).roles_of(:member(id))
    has = Access(change.after).roles_of(:member(id))
    if result.get(id) is some(found) {
      are_due(found, change, had, has)
    } else {
      are_due([], change, had, has)
    }
  }

  (before, after) = (Access(change.before), Access(change.after))
  var all = Notices()
  holders = access.holders_of_either(before, after)
  for holder in holders {
    invariant every id, _ in all { holders.has(:member(id)) and not _rest.has(:member(id)) }
    invariant every id: MemberId {
      if holders.has(:member(id)) and not _rest.has(:member(id)) {
        (had, has) = (before.roles_of(:member(id)), after.roles_of(:member(id)))
        if all.get(id) is some(found) {
          are_due(found, change, had, has)
        } else {
          are_due([], change, had, has)
        }
      }
    }

    :member(member_id) = holder else continue
    found = for_member(change, before.roles_of(holder), after.roles_of(holder))
    if not found.is_empty() { all[member_id] = found }
  }

  all
}

// A member is told of each node that now looks different to them, and of nothing else. They only
// hear what an item was merged into if they can see that.
spec fn are_due(found: [Notice], change: Change, had: Roles, has: Roles) -> Bool {
  (every id: NodeId {
    looks_the_same(change, had, has, id)
      or found.has(:node(id))
      or found.has(:merged(id, change.heirs.of(id)))
  }) and every notice in found { is_due(notice, change, had, has) }
}

spec fn is_due(notice: Notice, change: Change, had: Roles, has: Roles) -> Bool {
  match notice {
    :node(id) => not looks_the_same(change, had, has, id)
    :merged(id, heir_id) =>
      had.has(id) and not has.has(id) and has.has(heir_id) and heir_id == change.heirs.of(id)
    :proposal(_) => false
  }
}

spec fn looks_the_same(change: Change, had: Roles, has: Roles, id: NodeId) -> Bool {
  if not had.has(id) and not has.has(id) { return true }
  was = change.before.nodes.get(id) else return false
  now = change.after.nodes.get(id) else return false
  had.get(id) == has.get(id)
    and was.owner_id == now.owner_id
    and was.kind == now.kind
    and visible(was.parent_id, had) == visible(now.parent_id, has)
}

spec fn visible(parent_id: NodeId?, roles: Roles) -> NodeId? {
  if parent_id is some(id) and roles.has(id) { id } else { none }
}

// What's new or different comes first, so that a client has moved things out of a folder by the
// time it hears that the folder is gone.
fn for_member(change: Change, had: Roles, has: Roles) -> List<Notice> {
  claim are_due(result, change, had, has)

  var found = List<Notice>()
  (seen_now, seen_before) = (ids.oldest_first(has.keys()), ids.oldest_first(had.keys()))
  prove every id: NodeId {
    seen_now.has(id) == has.has(id) and seen_before.has(id) == had.has(id)
  }

  for at, id in seen_now {
    invariant every notice in found { is_due(notice, change, had, has) }
    invariant every done in seen_now[..at] {
      looks_the_same(change, had, has, done) or found.has(:node(done))
    }

    if not had.has(id) or look(change.before, had, id) != look(change.after, has, id) {
      found.push(:node(id))
    }
  }

  for at, id in seen_before {
    invariant every notice in found { is_due(notice, change, had, has) }
    invariant every done in seen_now {
      looks_the_same(change, had, has, done) or found.has(:node(done))
    }

    invariant every done in seen_before[..at] {
      has.has(done) or found.has(:node(done)) or found.has(:merged(done, change.heirs.of(done)))
    }

    if has.has(id) { continue }
    heir_id = change.heirs.of(id)
    found.push(if has.has(heir_id) { :merged(id, heir_id) } else { :node(id) })
  }

  found
}

// A node as it looks to someone who sees it. They can't tell one hidden parent from another.
fn look(within: Catalog, roles: Roles, id: NodeId) -> (Node, Role) {
  node = within.node(id)
  sees_parent = node.parent_id is some(parent_id) and roles.has(parent_id)
  (Node { ..node, parent_id: if sees_parent { node.parent_id } else { none } }, role_in(roles, id))
}
