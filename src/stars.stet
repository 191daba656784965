// Stars, which only their own member sees. One on an item that they can't see is kept, but hidden.
import sql { Row }
import server/db { Page, PageRequest, Tx }
import server/http
import server/tables
import server/verbs { Verbs }
import ./access { Access }
import ./accounts { Member, Paging }
import ./changes { Change, Heirs }
import ./feed
import ./ids { MemberId, NodeId }
import ./items
import ./notices { Notice, Notices }
import ./storage { Listed }
import ./views { ShownItem }

pub fn add_routes(edit router: http.Router<Text>) {
  router.change("PUT /items/:id/star", add_star)
  router.change("DELETE /items/:id/star", remove_star)
  router.query("GET /starred", list_starred)
}

type Stars {}
Stars is tables.Shared { name = "star" }
data Star is Row { member_id: MemberId, node_id: NodeId }

fn of_member(member_id: MemberId) -> sql.Writable<Stars, sql.Everyone> {
  Stars.rows().where("member_id = {member_id}")
}

fn add_star(me: Member, edit tx: Tx, id: NodeId) {
  _ = items.view_to_change(edit tx, me, id).item(id, :viewer)
  is_new = save_one(edit tx, Star { member_id: me.id, node_id: id })
  if is_new { feed.tell(edit tx, [me.id], :node(id)) }
}

fn remove_star(me: Member, edit tx: Tx, id: NodeId) {
  _ = items.view_to_change(edit tx, me, id).item(id, :viewer)
  removed = tx.execute_and_count("delete from {of_member(me.id)} where node_id = {id}")
  if removed > 0 { feed.tell(edit tx, [me.id], :node(id)) }
}

// Copies each star on an item that's merged away to its heir. Returns the notices to publish.
pub fn carry_over(edit tx: Tx, change: Change) -> Notices {
  // It looks on every such item, and saves each star that it finds there, and no other.
  claim if succeeds and not change.heirs.by_item.is_empty() {
    any stars_on(_, node_ids) returned found {
      (every id, _ in change.heirs.by_item { node_ids.has(id) })
        and any save_all(_, saved) returned _ { are_carried(found, change.heirs, saved) }
    }
  }

  if change.heirs.by_item.is_empty() { return Notices() }
  found = stars_on(edit tx, change.heirs.by_item.keys())
  carried = on_heirs(found, change.heirs)
  _ = save_all(edit tx, carried)

  after = Access(change.after)
  var news = Notices()
  for member_id, own in carried.group_by(star => star.member_id) {
    roles = after.roles_of(:member(member_id))
    seen = own.filter(star => roles.has(star.node_id))
    if not seen.is_empty() {
      news[member_id] = seen.map(star => Notice.node(star.node_id))
    }
  }

  news
}

spec fn are_carried(found: [Star], heirs: Heirs, carried: [Star]) -> Bool {
  (every star in found {
    carried.has(Star { ..star, node_id: heirs.of(star.node_id) })
  })
    and every star in carried {
      any was in found {
        was.member_id == star.member_id and heirs.of(was.node_id) == star.node_id
      }
    }
}

fn on_heirs(found: [Star], heirs: Heirs) -> List<Star> {
  claim are_carried(found, heirs, result)

  Set.of(found.map(star => Star { ..star, node_id: heirs.of(star.node_id) })).keys()
}

fn stars_on(edit tx: Tx, node_ids: [NodeId]) -> List<Star> {
  tx.all<Star>("select * from {Stars.rows()} where node_id = any({node_ids})")
}

// Returns how many were new.
fn save_all(edit tx: Tx, stars: [Star]) -> Int { tx.insert_all(Stars.rows(), stars, "do nothing") }

fn save_one(edit tx: Tx, star: Star) -> Bool { save_all(edit tx, [star]) > 0 }

pub fn among(edit tx: Tx, member_id: MemberId, node_ids: [NodeId]) -> Set<NodeId> {
  Set.of(
    tx.all<NodeId>("select node_id from {of_member(member_id)} where node_id = any({node_ids})")
  )
}

// The page is cut from visible stars alone, so neither its size nor its `next` tells of the others.
fn list_starred(me: Member, edit tx: Tx, paging: Paging) -> Page<ShownItem> {
  visible_ids = first_visible(edit tx, me, paging.page())
  rows: sql.Rows<Listed> = "select unnest({visible_ids}::bigint[]) as id"
  page = storage.loadable_page(edit tx, rows, paging.page())
  items.show_page(edit tx, me, page)
}

// Each batch is twice the last, up to this, so that a long run of hidden stars takes few queries.
const max_batch_size = 16_000

// The visible stars from the page's start on: enough to fill it and begin the next, if they exist.
fn first_visible(edit tx: Tx, me: Member, wanted: PageRequest) -> List<NodeId> {
  rows: sql.Rows<Listed> = "select node_id as id from {of_member(me.id)}"
  first = tx.page<Listed>(rows, "id", PageRequest { ..wanted, limit: 1 })
  var from = Int(first.items.first()?.id else return [])
  var visible_ids = List<NodeId>(), batch_size = wanted.limit + 1
  loop {
    batch = tx.all<NodeId>("""
      select node_id from {of_member(me.id)} where node_id >= {from}
      order by node_id limit {batch_size}
      """)
    if not storage.can_load(edit tx, batch) {
      batch_size = batch.size / 2
      continue
    }

    seen = items.view_of(edit tx, me, batch)
    visible_ids.extend(batch.filter(id => seen.sees(id)))
    if visible_ids.size > wanted.limit or batch.size < batch_size { return visible_ids }
    from = Int(batch[batch.size - 1]) + 1
    batch_size = min(2 * batch_size, max_batch_size)
  }
}
