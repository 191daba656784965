// These tests run the real server beside an empty database, on a simulated network and clock.
import keys { FakeKeys }
import tasks
import server/db { Schema }
import server/scenarios { anonymous }
import server/test_db
import ./clients { admin, admin_token, join }

with scenarios

// The test database accepts any client, so its password is empty.
with Keys, KeyChecks =
  FakeKeys.with_keys([("DATABASE_URL", "".bytes), ("ADMIN_TOKEN", admin_token.bytes)])

fn with_server(scene: fn()) { test_db.run(main, database.Migrations.steps, scene) }

test "only the admin hands out tokens, and a new token ends the last one" {
  with_server(() => {
    ann = join("ann")
    expect ann.http.get("/members").text_at("items.0.name") == "ann"
    expect anonymous().get("/members").status() == 401
    expect ann.http.post("/members", `{"name":"bo"}`).status() == 403
    expect ann.http.post("/members/{ann.id}/token", "").status() == 403
    expect admin().post("/members/{ann.id}/token", "").status() == 201
    expect ann.http.get("/members").status() == 401
  })
}

test "folders hold files and folders, which only their owner sees" {
  with_server(() => {
    (ann, bo) = (join("ann"), join("bo"))
    top = ann.folder(none, "Project")
    art = ann.folder(top, "Art")
    logo = ann.file(art, "logo.svg", "c1")

    expect ann.get("/items/{logo}").body
      == `{"id":3,"kind":"file","parent_id":2,"name":"logo.svg","content_id":"c1","owner_id":1,"role":"owner"}`
    expect ann.get("/folders").int_at("items.0.id") == top and ann.names_in(top) == ["Art"]

    expect bo.get("/folders").int_at("items.size") == 0
    expect bo.get("/items/{logo}").status() == 404
    expect bo.get("/items/{top}/children").status() == 404
    expect bo.try_file(top, "x", "c1").status() == 404
    expect ann.try_file(logo, "x", "c1").status() == 409
    expect ann.try_file(top, "a/b", "c1").status() == 400
    expect admin().get("/items/{logo}").status() == 403
  })
}

test "a folder refuses a name that differs only in case, even if both come at once" {
  with_server(() => {
    ann = join("ann")
    top = ann.folder(none, "Project")
    _ = ann.folder(top, "Été")
    expect ann.try_file(top, "éTÉ", "c1").text_at("code") == "name_taken"

    statuses = tasks.map_index(2, i => ann.try_file(top, ["a.txt", "A.TXT"][i], "c1").status())
    expect statuses.sorted() == [201, 409]
  })
}

test "a file is renamed, and its content is only replaced by someone who knows it" {
  with_server(() => {
    ann = join("ann")
    top = ann.folder(none, "Project")
    (plan, _) = (ann.file(top, "plan.txt", "c1"), ann.file(top, "notes.txt", "c2"))

    expect ann.http.put("/items/{plan}/name", `{"name":"NOTES.txt"}`).status() == 409
    expect ann.http.put("/items/{plan}/name", `{"name":"Plan.txt"}`).status() == 204
    expect ann.names_in(top) == ["Plan.txt", "notes.txt"]

    update = `{"content_id":"c3","replaces":"c1"}`
    expect ann.http.put("/items/{plan}/content", update).status() == 204
    expect ann.http.put("/items/{plan}/content", update).text_at("code") == "content_changed"
    expect ann.http.put("/items/{top}/content", update).text_at("code") == "not_a_file"
    expect ann.get("/items/{plan}").text_at("content_id") == "c3"
  })
}

test "comments are listed apart from files, and go with a deleted folder" {
  with_server(() => {
    (ann, bo) = (join("ann"), join("bo"))
    top = ann.folder(none, "Project")
    art = ann.folder(top, "Art")
    (first, second) = (ann.comment(art, "Too blue"), ann.comment(art, "Better"))
    expect ann.get("/items/{art}/comments").text_at("items.1.text") == "Better"
    expect ann.names_in(art).is_empty()
    expect ann.get("/items/{first}").status() == 404 and ann.get("/comments/{art}").status() == 404
    expect bo.get("/comments/{first}").status() == 404
    expect bo.http.delete("/comments/{first}").status() == 404

    expect ann.http.delete("/comments/{first}").status() == 204
    expect ann.get("/items/{art}/comments").int_at("items.size") == 1
    expect ann.http.delete("/items/{art}").status() == 204
    expect ann.get("/comments/{second}").status() == 404 and ann.names_in(top).is_empty()
    expect test_db.rows("select id from comment_text").is_empty()
  })
}

test "the feed has a member's own changes in order, as things are now" {
  with_server(() => {
    (ann, bo) = (join("ann"), join("bo"))
    top = ann.folder(none, "Project")
    plan = ann.file(top, "plan.txt", "c1")
    _ = ann.comment(plan, "Draft")

    first = ann.get("/changes")
    expect [0, 1, 2].map(i => first.text_at("changes.{i}.type")) == ["item", "item", "comment"]
    expect first.int_at("next") == 3 and first.json_at("has_more") == "false"
    expect bo.get("/changes").body == `{"changes":[],"next":0,"has_more":false}`
    expect ann.get("/changes?after=3").int_at("changes.size") == 0
    expect ann.get("/changes?after=4").text_at("code") == "bad_position"

    _ = ann.http.delete("/items/{plan}")
    expect ann.get("/changes?after=3").json_at("changes")
      == `[{"type":"removed","id":2},{"type":"removed","id":3}]`
    expect not ann.get("/changes").contains("plan.txt")
  })
}
