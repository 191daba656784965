// What one member may see of a catalog, and may do to it. Replies about nodes are made here.
import error
import json { Json }
import sql { Row }
import ./access { Access, Roles }
import ./catalog { Catalog, ContentId, Node, Role }
import ./ids { MemberId, NodeId }
import ./names { Name }

pub type View { pub readonly catalog: Catalog, pub readonly member_id: MemberId, roles: Roles }
  claim access.follow_the_rule(@roles, @catalog, :member(@member_id))

pub fn View.new(take within: Catalog, member_id: MemberId) -> View {
  roles = Access(within).roles_of(:member(member_id))
  View { catalog: within, member_id, roles }
}

pub fn View.role(self, id: NodeId) -> Role { access.role_in(@roles, id) }

pub fn View.sees(self, id: NodeId) -> Bool { @role(id) != :no_access }

// Returns a file or a folder on which the member has at least this role. One that they can't see
// gets 404, as if it didn't exist.
pub fn View.item(self, id: NodeId, needed: Role) -> Node {
  claim if succeeds { @sees(id) and @role(id).includes(needed) }

  if not @sees(id) or @catalog.node(id).kind is :comment { fail error.not_found() }
  if not @role(id).includes(needed) { fail error.forbidden("Your role doesn't allow that.") }
  @catalog.node(id)
}

pub fn View.folder(self, id: NodeId, needed: Role) -> Node {
  node = @item(id, needed)
  if node.kind is not :folder(_) {
    fail error.conflict("That isn't a folder.", code: "not_a_folder")
  }

  node
}

pub fn View.file(self, id: NodeId, needed: Role) -> (Name, ContentId) {
  :file(name, content_id) =
    @item(id, needed).kind else fail error.conflict("That isn't a file.", code: "not_a_file")
  (name, content_id)
}

// Owning a file isn't enough, since a clash would give away what else is in its folder.
pub fn View.may_rename(self, id: NodeId) -> Bool {
  if @catalog.node(id).parent_id is none { @role(id) == :owner } else { @edits_parent_of(id) }
}

pub fn View.may_move(self, id: NodeId) -> Bool { @edits_parent_of(id) }

pub fn View.may_delete(self, id: NodeId) -> Bool { @role(id) == :owner or @edits_parent_of(id) }

fn View.edits_parent_of(self, id: NodeId) -> Bool {
  @catalog.node(id).parent_id is some(parent_id) and @role(parent_id).includes(:editor)
}

// A parent that the member can't see is left out.
fn View.shown_parent(self, node: Node) -> NodeId? {
  if node.parent_id is some(id) and @sees(id) { id } else { none }
}

pub data ShownComment is Json {
  id: NodeId,
  item_id: NodeId?,
  author_id: MemberId,
  text: Text,
  created_at: Moment,
}

pub data Remark is Row { id: NodeId, text: Text, created_at: Moment }

pub fn View.show_comment(self, remark: Remark) -> ShownComment? {
  claim (result is not none) == @sees(remark.id)
  claim if result is some(shown) { shown.id == remark.id and @sees(remark.id) }
  claim if result is some(shown) and shown.item_id is some(item_id) { @sees(item_id) }

  if not @sees(remark.id) { return none }
  node = @catalog.node(remark.id)
  ShownComment {
    id: remark.id,
    item_id: @shown_parent(node),
    author_id: node.owner_id,
    text: remark.text,
    created_at: remark.created_at,
  }
}

pub type ItemKind = folder | file

pub data ShownItem is Json {
  id: NodeId,
  kind: ItemKind,
  parent_id: NodeId?,
  name: Text,
  content_id: Text?,
  owner_id: MemberId,
  role: Role,
  is_starred: Bool,
}

pub fn View.show_item(self, id: NodeId, is_starred: Bool) -> ShownItem? {
  claim if @sees(id) and @catalog.nodes.get(id) is some(node) and node.kind is not :comment {
    result is not none
  }

  claim if result is some(shown) { shown.id == id and @sees(id) }
  claim if result is some(shown) and shown.parent_id is some(parent_id) { @sees(parent_id) }

  if not @sees(id) { return none }
  node = @catalog.node(id)
  ShownItem {
    id,
    kind: if node.kind is :folder(_) { :folder } else { :file },
    parent_id: @shown_parent(node),
    name: try node.name(),
    content_id: node.content_id().map(content_id => copy content_id[..]),
    owner_id: node.owner_id,
    role: @role(id),
    is_starred,
  }
}
