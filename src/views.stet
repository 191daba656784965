// What one member may see of a catalog, and may do to it. Replies about nodes are made here.
import error
import json { Json }
import ./access { Access, Roles }
import ./catalog { Catalog, Node, Role }
import ./ids { MemberId, NodeId }

pub type View { pub readonly catalog: Catalog, pub readonly member_id: MemberId, roles: Roles }

pub fn View.new(take within: Catalog, member_id: MemberId) -> View {
  roles = Access(within).roles_of(:member(member_id))
  View { catalog: within, member_id, roles }
}

pub fn View.role(self, id: NodeId) -> Role { access.role_in(@roles, id) }

pub fn View.sees(self, id: NodeId) -> Bool { @role(id) != :no_access }

// Returns a file or a folder on which the member has at least this role. One that they can't see
// gets 404, as if it didn't exist.
pub fn View.item(self, id: NodeId, needed: Role) -> Node {
  claim if succeeds { @sees(id) and @role(id).includes(needed) }

  if not @sees(id) or @catalog.node(id).kind is :comment { fail error.not_found() }
  if not @role(id).includes(needed) { fail error.forbidden("Your role doesn't allow that.") }
  @catalog.node(id)
}

pub fn View.folder(self, id: NodeId, needed: Role) -> Node {
  node = @item(id, needed)
  if node.kind is not :folder(_) {
    fail error.conflict("That isn't a folder.", code: "not_a_folder")
  }

  node
}

// A parent that the member can't see is left out.
fn View.shown_parent(self, node: Node) -> NodeId? {
  if node.parent_id is some(id) and @sees(id) { id } else { none }
}

pub type ItemKind = folder | file

pub data ShownItem is Json {
  id: NodeId,
  kind: ItemKind,
  parent_id: NodeId?,
  name: Text,
  content_id: Text?,
  owner_id: MemberId,
  role: Role,
}

pub fn View.show_item(self, id: NodeId) -> ShownItem? {
  claim if result is some(shown) { shown.id == id and @sees(id) }
  claim if result is some(shown) and shown.parent_id is some(parent_id) { @sees(parent_id) }

  if not @sees(id) { return none }
  node = @catalog.node(id)
  ShownItem {
    id,
    kind: if node.kind is :folder(_) { :folder } else { :file },
    parent_id: @shown_parent(node),
    name: try node.name(),
    content_id: node.content_id().map(content_id => copy content_id[..]),
    owner_id: node.owner_id,
    role: @role(id),
  }
}
