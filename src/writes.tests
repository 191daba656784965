// A plain model of the writes that need nobody's word but their caller's. It follows NOTES.md and
// README.md, and shares nothing with the routes.
import ./audit { Heirs }
import ./catalog { Catalog, ContentId, Link, Node }
import ./ids { LinkId, MemberId, NodeId }
import ./names { Name }
import ./samples { is_within, model_role, share_a_tree }

// What a member does to one node. For a link, that's its file.
pub type Write =
  | add_folder(Name)
  | add_file(Name, ContentId)
  | rename(Name)
  | replace(ContentId)
  | comment
  | delete_comment
  | star
  | unstar
  | link
  | end_link(LinkId)
  | delete
  | end_share(of: MemberId)

pub fn is_allowed(stored: Catalog, me: MemberId, id: NodeId, write: Write) -> Bool {
  (node, role) = (stored.node(id), model_role(stored, id, :member(me)))
  edits_parent = node.parent_id is some(parent_id)
    and model_role(stored, parent_id, :member(me)).includes(:editor)
  may_delete = role == :owner or edits_parent
  match write {
    :add_folder(name) | :add_file(name, _) =>
      role.includes(:editor) and bearer_of(stored, id, name) is none
    :rename(name) => {
      parent_id = node.parent_id else return role == :owner
      edits_parent and (bearer_of(stored, parent_id, name) else id) == id
    }
    :replace(_) => role.includes(:editor)
    :comment | :star | :unstar => role != :no_access
    :link => role == :owner and node.kind is :file(_, _)
    :end_link(link_id) => may_delete or stored.links[link_id].creator_id == me
    :delete | :delete_comment => may_delete
    :end_share(member_id) if role == :owner and me != member_id => true
    :end_share(member_id) => stored.shares.has((id, member_id)) and (may_delete or me == member_id)
  }
}

fn bearer_of(stored: Catalog, folder_id: NodeId, name: Name) -> NodeId? {
  samples.items_in(stored, folder_id).first_where(item => item.1.equals_no_case_ascii(name))?.0
}

// The catalog after a write that's allowed. `new_id` is the id of anything that it adds.
pub fn written(before: Catalog, me: MemberId, id: NodeId, write: Write, new_id: Int) -> Catalog {
  var after = copy before
  child = Node { parent_id: id, owner_id: me, kind: :comment }
  match write {
    :add_folder(name) => after.nodes[NodeId(new_id)] = Node {
      ..child,
      owner_id: before.node(id).owner_id,
      kind: :folder(name),
    }
    :add_file(name, content_id) => after.nodes[NodeId(new_id)] = Node {
      ..child,
      kind: :file(name, content_id),
    }
    :comment => after.nodes[NodeId(new_id)] = child
    :rename(name) => after.nodes[id].rename(name)
    :replace(content_id) => if before.node(id).kind is :file(name, _) {
      after.nodes[id].kind = :file(name, content_id)
    }
    :star | :unstar => {}
    :link => after.links[LinkId(new_id)] = Link { file_id: id, creator_id: me }
    :end_link(ended_id) => after.links.retain((link_id, _) => link_id != ended_id)
    :delete | :delete_comment => {
      after.nodes.retain((node_id, _) => not is_within(before, node_id, id))
      after.shares.retain((key, _) => not is_within(before, key.0, id))
      after.links.retain((_, link) => not is_within(before, link.file_id, id))
    }
    :end_share(leaver_id) => {
      _ = after.shares.swap_remove((id, leaver_id))
      after.links = before.links.filter((_, link) => {
        link.creator_id != leaver_id
          or not share_a_tree(before, link.file_id, id)
          or audit.sees(after, leaver_id, link.file_id)
      })
    }
  }

  after
}

// ## Moves

pub fn with_parent(take stored: Catalog, id: NodeId, parent_id: NodeId) -> Catalog {
  stored.nodes[id].parent_id = parent_id
  stored
}

// The reply to a move into a folder, as README.md gives it. No history reaches a quota.
pub fn move_verdict(stored: Catalog, me: MemberId, id: NodeId, into_id: NodeId) -> Text {
  if not audit.sees(stored, me, id) or not audit.sees(stored, me, into_id) { return "404" }
  from_id = stored.node(id).parent_id else return "403"
  if [from_id, into_id].any(at => not model_role(stored, at, :member(me)).includes(:editor)) {
    return "403"
  }

  if from_id == into_id { return "204" }
  if not share_a_tree(stored, id, into_id) { return "409 other_tree" }
  if is_within(stored, into_id, id) { return "409 nested" }
  after = with_parent(stored, id, into_id)
  if stored.nodes.any((_, other) => samples.clash(after.node(id), other)) {
    return "409 name_taken"
  }

  opens_anothers = audit.shifts_between(stored, after, Heirs())
    .any(((_, at, had, has)) => { not had.includes(has) and stored.node(at).owner_id != me })

  if opens_anothers { "403" } else { "204" }
}
