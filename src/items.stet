// The routes for files and folders.
import error
import json { Json }
import server/db { Page, Tx }
import server/http { Created }
import server/verbs { Verbs }
import ./accounts { Member, Paging }
import ./catalog { Catalog, ContentId, Node }
import ./changes { Change }
import ./ids { Added, NodeId }
import ./names { GivenName }
import ./quotas
import ./stars
import ./storage { Listed }
import ./views { ShownItem, View }

pub fn add_routes(edit router: http.Router<Text>) {
  router.change("POST /folders", add_folder)
  router.change("POST /files", add_file)
  router.query("GET /folders", list_top_folders)
  router.query("GET /items/:id", show_item)
  router.query("GET /items/:id/children", list_children)
  router.change("PUT /items/:id/name", rename)
  router.change("PUT /items/:id/content", replace_content)
  router.with(quotas.whole_trees, group => {
    group.change("PUT /items/:id/parent", move_item)
    group.change("DELETE /items/:id", delete_item)
  })
}

pub fn view_of(edit tx: Tx, me: Member, node_ids: [NodeId]) -> View {
  View(storage.load(edit tx, node_ids), me.id)
}

// Locks the node's tree first, so that what the view shows is still true at the commit.
pub fn view_to_change(edit tx: Tx, me: Member, id: NodeId) -> View {
  storage.lock(edit tx, [id])
  view_of(edit tx, me, [id])
}

data NewFolder is Json { parent_id: NodeId?, name: GivenName }

// Every folder in a tree has the same owner, so that an editor whose share ends doesn't keep seeing
// what others put in a folder that they once made.
fn add_folder(me: Member, edit tx: Tx, new: NewFolder) -> Created<Added<NodeId>> {
  parent_id = new.parent_id else {
    if storage.lock_top_folders(edit tx, me.id) >= quotas.max_top_folders {
      fail quotas.exceeded("You have too many top folders.")
    }

    node = Node { parent_id: none, owner_id: me.id, kind: :folder(new.name) }
    return add_node(edit tx, me, Catalog {}, node)
  }

  seen = view_to_change(edit tx, me, parent_id)
  owner_id = seen.folder(parent_id, :editor).owner_id
  add_node(edit tx, me, seen.catalog, Node { parent_id, owner_id, kind: :folder(new.name) })
}

data NewFile is Json { parent_id: NodeId, name: GivenName, content_id: ContentId }

fn add_file(me: Member, edit tx: Tx, new: NewFile) -> Created<Added<NodeId>> {
  seen = view_to_change(edit tx, me, new.parent_id)
  _ = seen.folder(new.parent_id, :editor)
  node = Node { parent_id: new.parent_id, owner_id: me.id, kind: :file(new.name, new.content_id) }
  add_node(edit tx, me, seen.catalog, node)
}

fn add_node(edit tx: Tx, me: Member, before: Catalog, node: Node) -> Created<Added<NodeId>> {
  id = storage.new_node_id(edit tx)
  check_name_is_free(edit tx, id, node)
  storage.save_for(edit tx, me.id, Change(before, after => after.nodes[id] = node))
  Created(Added { id })
}

// The table's unique key would refuse a clash too, but less clearly.
fn check_name_is_free(edit tx: Tx, id: NodeId, node: Node) {
  (some(parent_id), some(name)) = (node.parent_id, node.name()) else return
  if storage.find_by_name(edit tx, parent_id, name) is some(other_id) and other_id != id {
    fail error.conflict("The folder already has that name.", code: "name_taken")
  }
}

data NewName is Json { name: GivenName }

fn rename(me: Member, edit tx: Tx, id: NodeId, new: NewName) {
  seen = view_to_change(edit tx, me, id)
  var node = seen.item(id, :viewer)
  if not seen.may_rename(id) {
    fail error.forbidden("Only an editor of its folder can rename it.")
  }

  node.rename(new.name)
  check_name_is_free(edit tx, id, node)
  storage.save_for(edit tx, me.id, Change(seen.catalog, after => after.nodes[id] = node))
}

// The client names the content that it replaces, so that it can't overwrite a version it never saw.
data NewContent is Json { content_id: ContentId, replaces: ContentId }

fn replace_content(me: Member, edit tx: Tx, id: NodeId, new: NewContent) {
  seen = view_to_change(edit tx, me, id)
  (name, content_id) = seen.file(id, :editor)
  if content_id != new.replaces {
    fail error.conflict("The file has other content by now.", code: "content_changed")
  }

  node = Node { ..seen.catalog.node(id), kind: :file(name, new.content_id) }
  storage.save_for(edit tx, me.id, Change(seen.catalog, after => after.nodes[id] = node))
}

data NewParent is Json { parent_id: NodeId }

// Saving refuses a move that would give anyone a new or higher role on what isn't the mover's.
fn move_item(me: Member, edit tx: Tx, id: NodeId, new: NewParent) {
  // It saves nothing but the move that was asked for.
  claim before storage.save_for(_, _, saved) {
    any Change.of_move(_, moved_id, parent_id) returned moved {
      moved_id == id
        and parent_id == new.parent_id
        and moved is some(change)
        and identical(change, saved)
    }
  }

  storage.lock(edit tx, [id, new.parent_id])
  seen = view_of(edit tx, me, [id, new.parent_id])
  check_may_move(seen, id, new.parent_id)
  if seen.catalog.node(id).parent_id == new.parent_id { return }

  before = storage.load_to_move(edit tx, id, new.parent_id)
  change = Change.of_move(before, id, new.parent_id)
    else fail error.conflict("A folder can't go inside itself.", code: "nested")
  check_name_is_free(edit tx, id, change.after.node(id))
  storage.save_for(edit tx, me.id, change)
}

// Each 404 comes first, as it does for an id that doesn't exist.
fn check_may_move(seen: View, id: NodeId, parent_id: NodeId) {
  _ = seen.item(id, :viewer)
  _ = seen.item(parent_id, :viewer)
  if not seen.may_move(id) {
    fail error.forbidden("Only an editor of its folder can move it.")
  }

  _ = seen.folder(parent_id, :editor)
  if seen.catalog.top_of(id) != seen.catalog.top_of(parent_id) {
    fail error.conflict("That folder is under another top folder.", code: "other_tree")
  }
}

fn delete_item(me: Member, edit tx: Tx, id: NodeId) {
  seen = view_to_change(edit tx, me, id)
  _ = seen.item(id, :viewer)
  delete_node(edit tx, seen, id)
}

pub fn delete_node(edit tx: Tx, seen: View, id: NodeId) {
  if not seen.may_delete(id) {
    fail error.forbidden("Only its owner, or an editor of what it's in, can delete it.")
  }

  before = storage.load_trees(edit tx, [id])
  storage.save_for(edit tx, seen.member_id, Change(before, after => after.delete(id)))
}

fn show_item(me: Member, edit tx: Tx, id: NodeId) -> ShownItem {
  seen = view_of(edit tx, me, [id])
  [shown] = show_all(edit tx, seen, [id]) else fail error.not_found()
  shown
}

fn list_top_folders(me: Member, edit tx: Tx, paging: Paging) -> Page<ShownItem> {
  page = storage.top_folders(edit tx, me.id, paging.page())
  show_page(edit tx, me, page)
}

fn list_children(me: Member, edit tx: Tx, id: NodeId, paging: Paging) -> Page<ShownItem> {
  _ = view_of(edit tx, me, [id]).folder(id, :viewer)
  page = storage.items_in(edit tx, id, paging.page())
  show_page(edit tx, me, page)
}

pub fn show_page(edit tx: Tx, me: Member, page: Page<Listed>) -> Page<ShownItem> {
  item_ids = page.items.map(listed => listed.id)
  seen = view_of(edit tx, me, item_ids)
  Page { items: show_all(edit tx, seen, item_ids), next: page.next }
}

// Leaves out any id that isn't an item's, or that the member can't see.
pub fn show_all(edit tx: Tx, seen: View, node_ids: [NodeId]) -> List<ShownItem> {
  starred = stars.among(edit tx, seen.member_id, node_ids)
  node_ids.filter_map(id => seen.show_item(id, is_starred: starred.has(id)))
}
