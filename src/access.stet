// Who has which role on each node. Routes, previews and feeds all ask here.
import ./catalog { Catalog, Children, Kind, Role }
import ./ids { LinkId, MemberId, NodeId }

// A link counts too, since it stands for whoever has it.
pub type Holder = member(MemberId) | link(LinkId)

// The nodes that one holder can see, and no others.
pub type Roles = Map<NodeId, Role>

pub fn role_in(roles: Roles, id: NodeId) -> Role { roles.get(id) else :no_access }

// The role that a member has on a child, because of their role on its parent.
table inherited(on_parent: Role, child: Kind) -> Role {
  :no_access | _        => :no_access
  _          | :comment => :viewer
  :viewer    | _        => :viewer
  _          | _        => :editor
}

// ## The rule
// It's written apart from the code below, and shares only the ranks of the roles with that.

// A holder's role on each node is the higher of what they were given on it, and what comes down to
// it from their role on its parent.
pub spec fn follow_the_rule(roles: Roles, within: Catalog, holder: Holder) -> Bool {
  opaque
  (every _, role in roles { role != :no_access }) and every id: NodeId {
    role_in(roles, id).rank == rank_due(roles, within, holder, id)
  }
}

spec fn rank_due(roles: Roles, within: Catalog, holder: Holder, id: NodeId) -> Int {
  max(given(within, holder, id).rank, rank_from_parent(roles, within, holder, id))
}

// By owning the node, by a share of it, or by being a link to it.
pub spec fn given(within: Catalog, holder: Holder, id: NodeId) -> Role {
  match holder {
    :member(member_id) if within.nodes.get(id)?.owner_id == member_id => :owner
    :member(member_id) => within.shares.get((id, member_id)) else :no_access
    :link(link_id) => if within.links.get(link_id)?.file_id == id { :viewer } else { :no_access }
  }
}

// Nothing comes down to a link. A member is at most an editor that way, or a comment's viewer.
spec fn rank_from_parent(roles: Roles, within: Catalog, holder: Holder, id: NodeId) -> Int {
  if holder is :link(_) { return 0 }
  node = within.nodes.get(id) else return 0
  parent_id = node.parent_id else return 0
  most = if node.kind is :comment { Role.viewer } else { Role.editor }
  min(role_in(roles, parent_id).rank, most.rank)
}

// A node, its parent, and so on up to a top folder.
pub spec fn is_path_up(within: Catalog, path: [NodeId]) -> Bool {
  path.size > 0 and every at, id in path {
    within.nodes.get(id) is some(node) and node.parent_id == path.get(at + 1)
  }
}

// What the rule comes to. Nothing off a node's own path to the top can open it or close it, so it's
// enough to load that path.
pub proof fn roles_come_from_above(
  roles: Roles,
  within: Catalog,
  member_id: MemberId,
  path: [NodeId],
) {
  require follow_the_rule(roles, within, :member(member_id)), is_path_up(within, path)
  decreases path.size

  // A member sees just what they own or were given, and all that's inside that.
  claim (role_in(roles, path[0]) != :no_access)
    == any id in path { given(within, :member(member_id), id) != :no_access }

  // They edit an item just if they own it or something above it, or were made an editor of that.
  claim if every id in path { within.nodes[id].kind is not :comment } {
    role_in(roles, path[0]).includes(:editor)
      == any id in path { given(within, :member(member_id), id).includes(:editor) }
  }

  // Ownership is never inherited.
  claim (role_in(roles, path[0]) == :owner)
    == (given(within, :member(member_id), path[0]) == :owner)

  if path.size > 1 { roles_come_from_above(roles, within, member_id, path[1..]) }
}

// ## Working it out

// By ownership, a share or a link.
type Grants = Map<Holder, List<(NodeId, Role)>>

pub type Access { catalog: read Catalog, children: Children, direct: Grants }
  claim @children.agree_with(@catalog)
  claim has_only_given(@direct, @catalog)
  claim has_all_given(@direct, @catalog)

spec fn has_only_given(direct: Grants, within: Catalog) -> Bool {
  opaque
  every holder, grants in direct {
    every grant in grants { grant.1.rank <= given(within, holder, grant.0).rank }
  }
}

spec fn has_all_given(direct: Grants, within: Catalog) -> Bool {
  opaque
  every holder: Holder {
    every id: NodeId {
      role = given(within, holder, id)
      role == :no_access or has_grant(direct, holder, id, role)
    }
  }
}

spec fn has_grant(direct: Grants, holder: Holder, id: NodeId, role: Role) -> Bool {
  direct.get(holder) is some(grants) and grants.has((id, role))
}

pub fn Access.new(catalog: Catalog) -> Access {
  claim identical(result.catalog, catalog)

  var direct = Grants()
  for id, node in catalog.nodes {
    invariant every at, done in catalog.nodes {
      _rest.has(at) or has_grant(direct, :member(done.owner_id), at, :owner)
    }

    direct.get_or_insert(:member(node.owner_id), []).push((id, :owner))
  }

  for (id, member_id), role in catalog.shares {
    invariant every at, node in catalog.nodes {
      has_grant(direct, :member(node.owner_id), at, :owner)
    }

    invariant every key, shared in catalog.shares {
      _rest.has(key) or has_grant(direct, :member(key.1), key.0, shared)
    }

    direct.get_or_insert(:member(member_id), []).push((id, role))
  }

  for link_id, link in catalog.links {
    invariant every at, node in catalog.nodes {
      has_grant(direct, :member(node.owner_id), at, :owner)
    }

    invariant every key, shared in catalog.shares {
      has_grant(direct, :member(key.1), key.0, shared)
    }

    invariant every key, done in catalog.links {
      _rest.has(key) or has_grant(direct, :link(key), done.file_id, :viewer)
    }

    direct[:link(link_id)] = [(link.file_id, :viewer)]
  }

  Access { catalog, children: catalog.children(), direct }
}

// The members who can see anything, in order.
pub fn Access.members(self) -> List<MemberId> {
  member_ids = @direct.keys().filter_map(holder => if holder is :member(id) { id } else { none })
  member_ids.sorted_by(id => Int(id))
}

// Everyone who can see anything in one catalog or the other.
pub fn holders_of_either(first: Access, second: Access) -> Set<Holder> {
  var holders = Set.of(first.direct.keys())
  holders.extend(second.direct.keys())
  holders
}

pub fn Access.roles_of(self, holder: Holder) -> Roles {
  claim follow_the_rule(result, @catalog, holder)

  if @direct.has(holder) { @spread_grants(holder) } else { Roles() }
}

// A holder has the highest of their roles, direct or inherited. This only visits what they can see,
// so a folder whose files are each shared with someone else is still quick.
fn Access.spread_grants(self, holder: Holder) -> Roles {
  claim follow_the_rule(result, @catalog, holder)

  var roles = Roles(), pending = copy @direct[holder]
  while pending.pop() is some((id, role)) {
    invariant every _, held in roles { held != :no_access }

    // Nothing that's been found is more than is due.
    invariant every at: NodeId {
      role_in(roles, at).rank <= rank_due(roles, @catalog, holder, at)
    }

    invariant every grant in pending { grant.1.rank <= rank_due(roles, @catalog, holder, grant.0) }

    // All that's due has been found.
    invariant every at: NodeId {
      has_or_awaits(roles, pending, at, given(@catalog, holder, at))
    }

    invariant every at, node in @catalog.nodes {
      if holder is :member(_) and node.parent_id is some(parent_id) {
        has_or_awaits(roles, pending, at, inherited(role_in(roles, parent_id), node.kind))
      }
    }

    if role_in(roles, id).includes(role) { continue }
    roles[id] = role
    if holder is :link(_) { continue }  // A link doesn't show its file's comments.

    spec earlier = pending
    for index, child_id in @children.of(id) {
      invariant every grant in earlier { pending.has(grant) }
      invariant every done in @children.of(id)[..index] {
        @catalog.nodes.get(done) is some(child) and pending.has((done, inherited(role, child.kind)))
      }

      pending.push((child_id, inherited(role, @catalog.node(child_id).kind)))
    }
  }

  roles
}

spec fn has_or_awaits(roles: Roles, pending: [(NodeId, Role)], id: NodeId, role: Role) -> Bool {
  role_in(roles, id).rank >= role.rank or pending.has((id, role))
}
