// Who has which role on each node. Routes, previews and feeds all ask here.
import ./catalog { Catalog, Children, Kind, Role }
import ./ids { LinkId, MemberId, NodeId }

// A link counts too, since it stands for whoever has it.
pub type Holder = member(MemberId) | link(LinkId)

// The nodes that one holder can see, and no others.
pub type Roles = Map<NodeId, Role>

pub fn role_in(roles: Roles, id: NodeId) -> Role { roles.get(id) else :no_access }

// The role that a member has on a child, because of their role on its parent.
table inherited(on_parent: Role, child: Kind) -> Role {
  :no_access | _        => :no_access
  _          | :comment => :viewer
  :viewer    | _        => :viewer
  _          | _        => :editor
}

pub type Access {
  catalog: read Catalog,
  children: Children,
  direct: Map<Holder, List<(NodeId, Role)>>,  // by ownership, a share or a link
}

pub fn Access.new(catalog: Catalog) -> Access {
  var direct = Map<Holder, List<(NodeId, Role)>>()
  for id, node in catalog.nodes {
    direct.get_or_insert(:member(node.owner_id), []).push((id, :owner))
  }

  for (id, member_id), role in catalog.shares {
    direct.get_or_insert(:member(member_id), []).push((id, role))
  }

  for link_id, link in catalog.links { direct[:link(link_id)] = [(link.file_id, :viewer)] }

  Access { catalog, children: catalog.children(), direct }
}

// The members who can see anything, in order.
pub fn Access.members(self) -> List<MemberId> {
  member_ids = @direct.keys().filter_map(holder => if holder is :member(id) { id } else { none })
  member_ids.sorted_by(id => Int(id))
}

// Everyone who can see anything in one catalog or the other.
pub fn holders_of_either(first: Access, second: Access) -> Set<Holder> {
  var holders = Set.of(first.direct.keys())
  holders.extend(second.direct.keys())
  holders
}

// A holder has the highest of their roles, direct or inherited. This only visits what they can see,
// so a folder whose files are each shared with someone else is still quick.
pub fn Access.roles_of(self, holder: Holder) -> Roles {
  var roles = Roles(), pending = copy @direct.get(holder) else return Roles()
  while pending.pop() is some((id, role)) {
    if role_in(roles, id).includes(role) { continue }
    roles[id] = role
    if holder is :link(_) { continue }  // A link doesn't show its file's comments.

    for child_id in @children.of(id) {
      pending.push((child_id, inherited(role, @catalog.node(child_id).kind)))
    }
  }

  roles
}
