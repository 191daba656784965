// What the tests in this folder share. The calls that members make are in src/clients.tests.
import json
import keys { FakeKeys }
import sql
import server/db { Db, Schema }
import server/test_db
import ../audit
import ../catalog { Catalog }
import ../clients { Person, admin_token, join, verdict }
import ../database
import ../ids { MemberId, NodeId }
import ../main

// Each file of scenes has to provide these. The test database's password is empty.
pub fn fake_keys() -> FakeKeys {
  FakeKeys.with_keys([("DATABASE_URL", "".bytes), ("ADMIN_TOKEN", admin_token.bytes)])
}

// Runs the real server beside an empty database, on a simulated network and clock.
pub fn with_server(scene: fn()) { test_db.run(main.main, database.Migrations.steps, scene) }

// ## The database

// Sends a statement straight to the scene's database.
pub fn force(statement: sql.Statement) -> Int {
  with db.Pool = db.new_pool(), Db = test_db.of_scene() { db.execute(statement) }
}

// Adds files straight to the database, so nobody's feed has them.
pub fn fill(folder_id: Int, owner: Person, count: Int) {
  _ = force("""
    insert into node (id, parent_id, owner_id, kind, name, name_key, content_id)
    select nextval('node_ids'), {folder_id}, {owner.id}, 'file', n::text, n::text, 'c1'
    from generate_series(1, {count}::bigint) n
    """)
}

// The catalog, the stars, and where each feed ends.
pub fn all_stored() -> (Catalog, Set<(MemberId, NodeId)>, List<List<Text?>>) {
  feeds = test_db.rows("select member_id, position from feed order by member_id")
  (audit.stored_catalog(), audit.stored_stars(), feeds)
}

// Returns the reply's verdict. No row of the catalog, star or feed may have changed.
pub fn move_in_vain(mover: Person, item_id: Int, parent_id: Int) -> Text {
  before = all_stored()
  reply = mover.move(item_id, parent_id)
  expect all_stored() == before
  verdict(reply)
}

// ## Where scenes start

// Ann owns the top folders Draft and Final.
pub fn two_of_anns() -> (Person, Int, Int) {
  ann = join("ann")
  (ann, ann.folder(none, "Draft"), ann.folder(none, "Final"))
}

// Ann owns Draft, which Bo can't see. Bo owns Final, and Ann is an editor of it.
pub fn draft_and_final() -> (Person, Person, Int, Int) {
  (ann, bo) = (join("ann"), join("bo"))
  (source, target) = (ann.folder(none, "Draft"), bo.folder(none, "Final"))
  _ = bo.share(target, ann, "editor")
  (ann, bo, source, target)
}

// Docs pairs, logo.png folds, plan.txt is renamed and Art moves. Returns Draft's plan.txt.
pub fn add_docs_and_art(ann: Person, bo: Person, source: Int, target: Int) -> Int {
  (old_docs, docs) = (ann.folder(source, "Docs"), bo.folder(target, "docs"))
  plan = ann.file(old_docs, "plan.txt", "c1")
  _ = ann.comment(ann.file(old_docs, "logo.png", "c2"), "Too blue")
  _ = ann.file(ann.folder(source, "Art"), "a.png", "c3")
  _ = (bo.file(docs, "Plan.txt", "c9"), bo.file(docs, "logo.png", "c2"))
  plan
}

// Ann's file folds into Bo's and would pass on Di's share. It waits for Ed, whose comment Bo gains.
// Returns the proposal, Bo's file, and Ann, Bo, Di and Ed.
pub fn merge_that_passes_a_share() -> (Int, Int, [Person; 4]) {
  (ann, bo, source, target) = draft_and_final()
  (di, ed) = (join("di"), join("ed"))
  (folded, kept) = (ann.file(source, "f", "c1"), bo.file(target, "g", "c1"))
  _ = (ann.share(folded, di, "viewer"), ann.share(source, ed, "viewer"), ed.comment(source, "Hi"))
  id = ann.merge(source, target)
  _ = ann.confirm(id)
  expect bo.confirm(id).text_at("status") == "open"
  (id, kept, [ann, bo, di, ed])
}

// Ann owns the top folder T. Bo is an editor of it, and has a file there. Returns T, and Ann, Bo,
// Cy and Di.
pub fn folder_with_bos_file() -> (Int, [Person; 4]) {
  [ann, bo, cy, di] = ["ann", "bo", "cy", "di"].map(name => join(name)) else panic("there are four")
  top = ann.folder(none, "T")
  _ = (ann.share(top, bo, "editor"), bo.file(top, "b", "c1"))
  (top, [ann, bo, cy, di])
}

// Ann owns the top folder T, which has the folders Art and Docs. Art has her file logo.png.
pub data Project { ann: Person, top: Int, art: Int, docs: Int, logo: Int }

pub fn Project.new() -> Project {
  ann = join("ann")
  top = ann.folder(none, "T")
  (art, docs) = (ann.folder(top, "Art"), ann.folder(top, "Docs"))
  Project { ann, top, art, docs, logo: ann.file(art, "logo.png", "c1") }
}

// ## Parts of replies

// An entry of a preview's `shares`.
pub fn share_entry(item_id: Int, member: Person, before: Str, after: Str) -> Text {
  entry = json.object().put("item_id", item_id).put("member_id", member.id)
  entry.put("before", before).put("after", after).finish()
}

// An entry of a preview's `incoming_shares`.
pub fn incoming_entry(member: Person, role: Str, folders: Int) -> Text {
  json.object().put("member_id", member.id).put("role", role).put("folders", folders).finish()
}

// The proposal's request, from each place where it's shown.
pub fn requests_shown(reader: Person, id: Int) -> List<Text> {
  changes = reader.get("/changes")
  [
    reader.get("/proposals/{id}").json_at("request"),
    reader.get("/proposals").json_at("items.0.request"),
    changes.json_at("changes.{changes.int_at("changes.size") - 1}.request"),
  ]
}
