// Shared links. Whoever has one may read its file's name and content identifier, and nothing else.
import error
import json { Json }
import sha256
import server/auth
import server/db { Tx }
import server/http { Anyone }
import server/tables
import server/verbs { Verbs }
import ./accounts { Member }
import ./catalog { Link }
import ./changes { Change }
import ./ids { Added, LinkId, MemberId, NodeId }
import ./items
import ./storage
import ./views { View }

pub fn add_routes(edit router: http.Router<Text>) {
  // A token is never stored, so a retry can't be sent the same one. It makes another link.
  router.change("POST /items/:id/links", add_link, key: :ignored)
  router.query("GET /items/:id/links", list_links)
  router.change("DELETE /links/:id", delete_link)
  router.query("GET /open/:token", open_link)
}

type Tokens {}
Tokens is tables.Shared { name = "link_token" }

fn add_link(me: Member, edit tx: Tx, id: NodeId) -> http.Response {
  seen = items.view_to_change(edit tx, me, id)
  _ = seen.file(id, :owner)
  link_id = storage.new_link_id(edit tx)
  link = Link { file_id: id, creator_id: me.id }
  storage.save_for(edit tx, me.id, Change(seen.catalog, after => after.links[link_id] = link))

  token = auth.new_token()
  tx.execute("insert into {Tokens.rows()} (id, hash) values ({link_id}, {token.hash})")
  http.json(201, json.encode(Added { id: link_id })).with_token("token", token)
}

// After a merge, a link's creator may not own its file.
fn may_manage(seen: View, link: Link) -> Bool {
  link.creator_id == seen.member_id or seen.may_delete(link.file_id)
}

data ShownLink is Json { id: LinkId, creator_id: MemberId }

fn list_links(me: Member, edit tx: Tx, id: NodeId) -> List<ShownLink> {
  seen = items.view_of(edit tx, me, [id])
  _ = seen.file(id, :viewer)
  seen.catalog.links.filter_map((link_id, link) => {
    if not may_manage(seen, link) { return none }
    ShownLink { id: link_id, creator_id: link.creator_id }
  })
}

fn delete_link(me: Member, edit tx: Tx, id: LinkId) {
  seen = view_with_link(edit tx, me, id)
  if not may_manage(seen, seen.catalog.links[id]) { fail error.not_found() }
  storage.save_for(edit tx, me.id, Change(seen.catalog, after => {
    _ = after.links.swap_remove(id)
  }))
}

// A merge may move the link to another file while this waits for its lock.
fn view_with_link(edit tx: Tx, me: Member, id: LinkId) -> View {
  loop {
    file_id = error.found(storage.file_of_link(edit tx, id))
    seen = items.view_to_change(edit tx, me, file_id) catch error.Error { status: 404, .. } {
      continue
    }

    if seen.catalog.links.has(id) { return seen }
  }
}

data OpenedFile is Json { name: Text, content_id: Text }

fn open_link(_: Anyone, edit tx: Tx, token: Str) -> OpenedFile {
  hash = sha256.sha256(token)
  link_id = error.found(tx.one<LinkId>("select id from {Tokens.rows()} where hash = {hash}"))
  file_id = storage.file_of_link(edit tx, link_id) else panic("a token is deleted with its link")
  some(:file(name, content_id)) =
    storage.find_node(edit tx, file_id)?.kind else panic("a link is to a file")
  OpenedFile { name, content_id }
}
