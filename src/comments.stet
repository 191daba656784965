// Comments on files and folders. Each is a node of the catalog, and its text is kept here.
import error
import json { Json }
import server/db { Page, Tx }
import server/http { Created }
import server/tables
import server/verbs { Verbs }
import ./accounts { Member, Paging }
import ./catalog { Node }
import ./changes { Change }
import ./ids { Added, NodeId }
import ./items
import ./storage
import ./views { Remark, ShownComment, View }

pub fn add_routes(edit router: http.Router<Text>) {
  router.change("POST /items/:id/comments", add_comment)
  router.query("GET /items/:id/comments", list_comments)
  router.query("GET /comments/:id", show_comment)
  router.change("DELETE /comments/:id", delete_comment)
}

type Remarks {}
Remarks is tables.Shared { name = "comment_text" }

type CommentText = Text where 1 <= it.char_count() <= 10_000
data NewComment is Json { text: CommentText }

fn add_comment(me: Member, edit tx: Tx, id: NodeId, new: NewComment) -> Created<Added<NodeId>> {
  seen = items.view_to_change(edit tx, me, id)
  _ = seen.item(id, :viewer)
  comment_id = storage.new_node_id(edit tx)
  node = Node { parent_id: id, owner_id: me.id, kind: :comment }
  storage.save_for(edit tx, me.id, Change(seen.catalog, after => after.nodes[comment_id] = node))
  tx.execute("insert into {Remarks.rows()} (id, text) values ({comment_id}, {new.text})")
  Created(Added { id: comment_id })
}

// Leaves out any id that isn't a comment's, or that the member can't see.
pub fn show_all(edit tx: Tx, seen: View, node_ids: [NodeId]) -> List<ShownComment> {
  remarks = tx.all<Remark>("select * from {Remarks.rows()} where id = any({node_ids}) order by id")
  remarks.filter_map(remark => seen.show_comment(remark))
}

fn list_comments(me: Member, edit tx: Tx, id: NodeId, paging: Paging) -> Page<ShownComment> {
  _ = items.view_of(edit tx, me, [id]).item(id, :viewer)
  page = storage.comments_on(edit tx, id, paging.page())
  comment_ids = page.items.map(listed => listed.id)
  seen = items.view_of(edit tx, me, comment_ids)
  Page { items: show_all(edit tx, seen, comment_ids), next: page.next }
}

fn show_comment(me: Member, edit tx: Tx, id: NodeId) -> ShownComment {
  seen = items.view_of(edit tx, me, [id])
  [shown] = show_all(edit tx, seen, [id]) else fail error.not_found()
  shown
}

fn delete_comment(me: Member, edit tx: Tx, id: NodeId) {
  seen = items.view_to_change(edit tx, me, id)
  if not seen.sees(id) or seen.catalog.node(id).kind is not :comment { fail error.not_found() }
  items.delete_node(edit tx, seen, id)
}
