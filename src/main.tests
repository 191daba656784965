// These tests run the real server beside an empty database, on a simulated network and clock.
import keys { FakeKeys }
import tasks
import server/db { Schema }
import server/scenarios { anonymous }
import server/test_db
import ./clients { admin, admin_token, join, open_link }

with scenarios

// The test database accepts any client, so its password is empty.
with Keys, KeyChecks =
  FakeKeys.with_keys([("DATABASE_URL", "".bytes), ("ADMIN_TOKEN", admin_token.bytes)])

fn with_server(scene: fn()) { test_db.run(main, database.Migrations.steps, scene) }

test "only the admin hands out tokens, and a new token ends the last one" {
  with_server(() => {
    ann = join("ann")
    expect ann.http.get("/members").text_at("items.0.name") == "ann"
    expect anonymous().get("/members").status() == 401
    expect ann.http.post("/members", `{"name":"bo"}`).status() == 403
    expect ann.http.post("/members/{ann.id}/token", "").status() == 403
    expect admin().post("/members/{ann.id}/token", "").status() == 201
    expect ann.http.get("/members").status() == 401
  })
}

test "folders hold files and folders, which only their owner sees" {
  with_server(() => {
    (ann, bo) = (join("ann"), join("bo"))
    top = ann.folder(none, "Project")
    art = ann.folder(top, "Art")
    logo = ann.file(art, "logo.svg", "c1")

    expect ann.get("/items/{logo}").body
      == `{"id":3,"kind":"file","parent_id":2,"name":"logo.svg","content_id":"c1","owner_id":1,"role":"owner","is_starred":false}`
    expect ann.get("/folders").int_at("items.0.id") == top and ann.names_in(top) == ["Art"]

    expect bo.get("/folders").int_at("items.size") == 0
    expect bo.get("/items/{logo}").status() == 404
    expect bo.get("/items/{top}/children").status() == 404
    expect bo.try_file(top, "x", "c1").status() == 404
    expect ann.try_file(logo, "x", "c1").status() == 409
    expect ann.try_file(top, "a/b", "c1").status() == 400
    expect admin().get("/items/{logo}").status() == 403
  })
}

test "a folder refuses a name that differs only in case, even if both come at once" {
  with_server(() => {
    ann = join("ann")
    top = ann.folder(none, "Project")
    _ = ann.folder(top, "Été")
    expect ann.try_file(top, "éTÉ", "c1").text_at("code") == "name_taken"

    statuses = tasks.map_index(2, i => ann.try_file(top, ["a.txt", "A.TXT"][i], "c1").status())
    expect statuses.sorted() == [201, 409]
  })
}

test "a file is renamed, and its content is only replaced by someone who knows it" {
  with_server(() => {
    ann = join("ann")
    top = ann.folder(none, "Project")
    (plan, _) = (ann.file(top, "plan.txt", "c1"), ann.file(top, "notes.txt", "c2"))

    expect ann.http.put("/items/{plan}/name", `{"name":"NOTES.txt"}`).status() == 409
    expect ann.http.put("/items/{plan}/name", `{"name":"Plan.txt"}`).status() == 204
    expect ann.names_in(top) == ["Plan.txt", "notes.txt"]

    update = `{"content_id":"c3","replaces":"c1"}`
    expect ann.http.put("/items/{plan}/content", update).status() == 204
    expect ann.http.put("/items/{plan}/content", update).text_at("code") == "content_changed"
    expect ann.http.put("/items/{top}/content", update).text_at("code") == "not_a_file"
    expect ann.get("/items/{plan}").text_at("content_id") == "c3"
  })
}

test "comments are listed apart from files, and go with a deleted folder" {
  with_server(() => {
    (ann, bo) = (join("ann"), join("bo"))
    top = ann.folder(none, "Project")
    art = ann.folder(top, "Art")
    (first, second) = (ann.comment(art, "Too blue"), ann.comment(art, "Better"))
    expect ann.get("/items/{art}/comments").text_at("items.1.text") == "Better"
    expect ann.names_in(art).is_empty()
    expect ann.get("/items/{first}").status() == 404 and ann.get("/comments/{art}").status() == 404
    expect bo.get("/comments/{first}").status() == 404
    expect bo.http.delete("/comments/{first}").status() == 404

    expect ann.http.delete("/comments/{first}").status() == 204
    expect ann.get("/items/{art}/comments").int_at("items.size") == 1
    expect ann.http.delete("/items/{art}").status() == 204
    expect ann.get("/comments/{second}").status() == 404 and ann.names_in(top).is_empty()
    expect test_db.rows("select id from comment_text").is_empty()
  })
}

test "the feed has a member's own changes in order, as things are now" {
  with_server(() => {
    (ann, bo) = (join("ann"), join("bo"))
    top = ann.folder(none, "Project")
    plan = ann.file(top, "plan.txt", "c1")
    _ = ann.comment(plan, "Draft")

    first = ann.get("/changes")
    expect [0, 1, 2].map(i => first.text_at("changes.{i}.type")) == ["item", "item", "comment"]
    expect first.int_at("next") == 3 and first.json_at("has_more") == "false"
    expect bo.get("/changes").body == `{"changes":[],"next":0,"has_more":false}`
    expect ann.get("/changes?after=3").int_at("changes.size") == 0
    expect ann.get("/changes?after=4").text_at("code") == "bad_position"

    _ = ann.http.delete("/items/{plan}")
    expect ann.get("/changes?after=3").json_at("changes")
      == `[{"type":"removed","id":2},{"type":"removed","id":3}]`
    expect not ann.get("/changes").contains("plan.txt")
  })
}

test "a share gives its role and no more, until it ends" {
  with_server(() => {
    (ann, bo, cy) = (join("ann"), join("bo"), join("cy"))
    top = ann.folder(none, "Project")
    art = ann.folder(top, "Art")
    logo = ann.file(art, "logo.svg", "c1")
    expect ann.share(art, bo, "viewer").text_at("status") == "applied"
    expect [top, art, logo].map(id => bo.role_on(id)) == ["no_access", "viewer", "viewer"]
    expect bo.get("/shared").int_at("items.0.id") == art
    expect not bo.get("/items/{art}").contains("parent_id")
    expect bo.get("/items/{logo}/members").body
      == `[{"member_id":1,"role":"owner"},{"member_id":2,"role":"viewer"}]`
    expect bo.try_file(art, "x", "c2").status() == 403
    expect bo.http.delete("/items/{logo}").status() == 403
    expect bo.http.put("/items/{logo}/name", `{"name":"x"}`).status() == 403
    expect bo.http.put("/items/{logo}/content", `{"content_id":"x","replaces":"c1"}`).status()
      == 403

    _ = ann.share(art, bo, "editor")
    (drafts, sketch) = (bo.folder(art, "Drafts"), bo.file(art, "sketch.svg", "c2"))
    expect bo.share(art, cy, "viewer").status() == 403
    expect bo.http.delete("/items/{art}").status() == 403
    expect ann.share(art, ann, "viewer").text_at("code") == "bad_member"

    expect ann.http.delete("/items/{art}/shares/{bo.id}").status() == 204
    expect [logo, drafts, sketch].map(id => bo.role_on(id)) == ["no_access", "no_access", "owner"]
    expect bo.http.put("/items/{sketch}/name", `{"name":"logo.svg"}`).status() == 403
    expect not bo.get("/changes").contains("logo.svg")
  })
}

test "sharing a colleague's comment waits for them, and they can decline" {
  with_server(() => {
    (ann, bo, cy) = (join("ann"), join("bo"), join("cy"))
    top = ann.folder(none, "Project")
    _ = ann.share(top, bo, "viewer")
    remark = bo.comment(top, "Don't tell Cy")
    position = bo.get("/changes").int_at("next")

    asked = ann.share(top, cy, "viewer")
    id = asked.int_at("id")
    expect asked.json_at("waiting_for") == "[{bo.id}]" and cy.role_on(top) == "no_access"
    expect bo.get("/changes?after={position}").int_at("changes.0.id") == id
    expect bo.get("/proposals").text_at("items.0.request.type") == "share"
    expect bo.preview(id).json_at("access.0.comments") == "[{remark}]"
    expect cy.preview(id).status() == 404 and cy.get("/proposals").int_at("items.size") == 0
    expect bo.confirm_digest(id, ann.preview(id).text_at("digest")).text_at("code")
      == "preview_changed"

    expect bo.http.post("/proposals/{id}/decline", "").status() == 204
    expect bo.preview(id).text_at("code") == "closed" and cy.role_on(top) == "no_access"

    again = ann.share(top, cy, "viewer").int_at("id")
    expect bo.confirm(again).text_at("status") == "applied"
    expect cy.get("/comments/{remark}").text_at("text") == "Don't tell Cy"
  })
}

test "only a file's owner links to it, and a link opens just that file until it's deleted" {
  with_server(() => {
    (ann, bo, cy) = (join("ann"), join("bo"), join("cy"))
    top = ann.folder(none, "Project")
    _ = (ann.share(top, bo, "editor"), ann.share(top, cy, "viewer"))
    plan = bo.file(top, "plan.txt", "c1")
    expect ann.http.post("/items/{plan}/links", "").status() == 403
    expect ann.http.post("/items/{top}/links", "").text_at("code") == "not_a_file"

    (first, second) = (bo.link(plan), bo.link(plan))
    expect open_link(first).body == `{"name":"plan.txt","content_id":"c1"}`
    expect open_link("made-up").status() == 404
    expect cy.get("/items/{plan}/links").body == "[]"

    id = ann.get("/items/{plan}/links").int_at("0.id")
    expect cy.http.delete("/links/{id}").status() == 404
    expect ann.http.delete("/links/{id}").status() == 204
    expect open_link(first).status() == 404 and open_link(second).status() == 200
    _ = ann.http.delete("/items/{top}")
    expect open_link(second).status() == 404
  })
}

test "a star is its member's alone, and is hidden while its item is" {
  with_server(() => {
    (ann, bo) = (join("ann"), join("bo"))
    top = ann.folder(none, "Project")
    expect bo.http.put("/items/{top}/star", "").status() == 404
    _ = ann.share(top, bo, "viewer")
    position = ann.get("/changes").int_at("next")
    for _ in 0..2 { bo.star(top) }
    expect bo.get("/starred").json_at("items.0.is_starred") == "true"
    expect ann.get("/items/{top}").json_at("is_starred") == "false"
    expect ann.get("/changes?after={position}").int_at("changes.size") == 0

    _ = bo.http.delete("/items/{top}/shares/{bo.id}")
    expect bo.get("/starred").int_at("items.size") == 0
    _ = ann.share(top, bo, "viewer")
    expect bo.get("/starred").int_at("items.size") == 1
    expect bo.http.delete("/items/{top}/star").status() == 204
    expect bo.get("/starred").int_at("items.size") == 0
  })
}
