// Stars, which only their own member sees. One on an item that they can't see is kept, but hidden.
import sql { Row }
import server/db { Page, Tx }
import server/http
import server/tables
import server/verbs { Verbs }
import ./access { Access }
import ./accounts { Member, Paging }
import ./changes { Change }
import ./feed
import ./ids { MemberId, NodeId }
import ./items
import ./notices { Notice, Notices }
import ./storage { Listed }
import ./views { ShownItem }

pub fn add_routes(edit router: http.Router<Text>) {
  router.change("PUT /items/:id/star", add_star)
  router.change("DELETE /items/:id/star", remove_star)
  router.query("GET /starred", list_starred)
}

type Stars {}
Stars is tables.Shared { name = "star" }
data Star is Row { member_id: MemberId, node_id: NodeId }

fn of_member(member_id: MemberId) -> sql.Writable<Stars, sql.Everyone> {
  Stars.rows().where("member_id = {member_id}")
}

fn add_star(me: Member, edit tx: Tx, id: NodeId) {
  _ = items.view_to_change(edit tx, me, id).item(id, :viewer)
  added = tx.insert_all(Stars.rows(), [Star { member_id: me.id, node_id: id }], "do nothing")
  if added > 0 { feed.tell(edit tx, [me.id], :node(id)) }
}

fn remove_star(me: Member, edit tx: Tx, id: NodeId) {
  _ = items.view_to_change(edit tx, me, id).item(id, :viewer)
  removed = tx.execute_and_count("delete from {of_member(me.id)} where node_id = {id}")
  if removed > 0 { feed.tell(edit tx, [me.id], :node(id)) }
}

// Copies each star on an item that's folded away to its heir. Returns the notices to publish.
pub fn carry_over(edit tx: Tx, change: Change) -> Notices {
  if change.folds.heirs.is_empty() { return Notices() }
  folded_ids = change.folds.heirs.keys()
  found = tx.all<Star>("select * from {Stars.rows()} where node_id = any({folded_ids})")
  carried =
    Set.of(found.map(star => Star { ..star, node_id: change.folds.heir(star.node_id) })).keys()
  _ = tx.insert_all(Stars.rows(), carried, "do nothing")

  after = Access(change.after)
  var news = Notices()
  for member_id, own in carried.group_by(star => star.member_id) {
    roles = after.roles_of(:member(member_id))
    seen = own.filter(star => roles.has(star.node_id))
    if not seen.is_empty() {
      news[member_id] = seen.map(star => Notice.node(star.node_id))
    }
  }

  news
}

pub fn among(edit tx: Tx, member_id: MemberId, node_ids: [NodeId]) -> Set<NodeId> {
  Set.of(
    tx.all<NodeId>("select node_id from {of_member(member_id)} where node_id = any({node_ids})")
  )
}

fn list_starred(me: Member, edit tx: Tx, paging: Paging) -> Page<ShownItem> {
  rows: sql.Rows<Listed> = "select node_id as id from {of_member(me.id)}"
  page = tx.page<Listed>(rows, "id", paging.page())
  items.show_page(edit tx, me, page)
}
