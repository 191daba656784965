// Members, and the files, folders, comments, links and stars that they add.
import error
import keys
import server/scenarios { anonymous }
import server/test_db
import ../clients { admin, ids_in, join, open_link }
import ./setup { force, two_of_anns, with_server }

with scenarios
with Keys, keys.KeyChecks = setup.fake_keys()

// ## Members

test "only the admin hands out tokens, and a new token ends the last one" {
  with_server(() => {
    ann = join("ann")
    expect ann.get("/members").text_at("items.0.name") == "ann"
    expect anonymous().get("/members").status() == 401
    expect ann.http.post("/members", `{"name":"bo"}`).status() == 403
    expect ann.http.post("/members/{ann.id}/token", "").status() == 403
    expect admin().post("/members/{ann.id}/token", "").status() == 201
    expect ann.get("/members").status() == 401
  })
}

// ## Files and folders

test "folders hold files and folders, which only their owner sees" {
  with_server(() => {
    (ann, bo) = (join("ann"), join("bo"))
    top = ann.folder(none, "Project")
    art = ann.folder(top, "Art")
    logo = ann.file(art, "logo.svg", "c1")

    expect ann.get("/items/{logo}").body
      == `{"id":3,"kind":"file","parent_id":2,"name":"logo.svg","content_id":"c1","owner_id":1,"role":"owner","is_starred":false}`
    expect ann.get("/folders").int_at("items.0.id") == top and ann.names_in(top) == ["Art"]

    expect bo.get("/folders").int_at("items.size") == 0
    expect bo.get("/items/{logo}").status() == 404
    expect bo.get("/items/{top}/children").status() == 404
    expect bo.try_file(top, "x", "c1").status() == 404
    expect ann.try_file(logo, "x", "c1").status() == 409
    expect ann.try_file(top, "a/b", "c1").status() == 400
    expect admin().get("/items/{logo}").status() == 403
  })
}

test "a file is renamed, and its content is only replaced by someone who knows it" {
  with_server(() => {
    ann = join("ann")
    top = ann.folder(none, "Project")
    (plan, _) = (ann.file(top, "plan.txt", "c1"), ann.file(top, "notes.txt", "c2"))

    expect ann.rename(plan, "NOTES.txt").status() == 409
    expect ann.rename(plan, "Plan.txt").status() == 204
    expect ann.names_in(top) == ["Plan.txt", "notes.txt"]

    expect ann.replace(plan, from: "c1", to: "c3").status() == 204
    expect ann.replace(plan, from: "c1", to: "c3").text_at("code") == "content_changed"
    expect ann.replace(top, from: "c1", to: "c3").text_at("code") == "not_a_file"
    expect ann.get("/items/{plan}").text_at("content_id") == "c3"
  })
}

test "a retry under one key adds one file, but makes a second link" {
  with_server(() => {
    ann = join("ann")
    top = ann.folder(none, "T")
    added = List.filled_by(2, _ => ann.with_key("first").try_file(top, "a", "c1"))
    file = added[0].int_at("id")
    expect added.all(reply => reply.status() == 201 and reply.int_at("id") == file)
    expect ann.names_in(top) == ["a"]

    links = List.filled_by(2, _ => ann.with_key("second").try_link(file))
    expect links[0].int_at("id") != links[1].int_at("id")
    expect links.all(reply => open_link(reply.text_at("token")).status() == 200)
  })
}

test "a content identifier has 1 to 255 bytes" {
  with_server(() => {
    ann = join("ann")
    top = ann.folder(none, "T")
    expect ann.try_file(top, "a", "c".repeat(255)).status() == 201
    expect ann.try_file(top, "b", "é".repeat(128)).status() == 400
    expect ann.try_file(top, "b", "").status() == 400
  })
}

test "every list of any length accepts and refuses the same limits" {
  with_server(() => {
    ann = join("ann")
    top = ann.folder(none, "T")
    lists: List<Text> = ["/members", "/shared", "/starred", "/proposals", "/changes"]
    for limit in ["", "0", "1", "500", "501", "-1", "%2B1", "01", "1.5", "x", "1&limit=2"] {
      due = ann.get("/folders?limit={limit}")
      for path in lists + ["/items/{top}/children", "/items/{top}/comments"] {
        reply = ann.get("{path}?limit={limit}")
        expect (path, limit, reply.status()) == (path, limit, due.status())
        expect reply.status() == 200 or reply.body == due.body
      }
    }
  })
}

// ## Names

test "no route takes a name with a control character" {
  with_server(() => {
    ann = join("ann")
    top = ann.folder(none, "Project")
    for control in "\u{1}\u{1f}\u{7f}\u{80}\u{85}\u{9b}\u{9f}".chars {
      name = "a{control}b"
      expect ann.try_folder(top, name).status() == 400
      expect ann.try_file(top, name, "c1").status() == 400
      expect ann.rename(top, name).status() == 400
    }

    expect ann.try_file(top, "a\u{a0}b", "c1").status() == 201
  })
}

test "a name may have a backslash" {
  with_server(() => {
    ann = join("ann")
    top = ann.folder(none, "T")
    expect ann.try_file(top, `..\run.bat`, "c1").status() == 201
    expect ann.names_in(top) == [`..\run.bat`]
  })
}

test "a stored name with a control character can still be merged and renamed" {
  with_server(() => {
    (ann, source, target) = two_of_anns()
    (file, _) = (ann.file(source, "a", "c1"), ann.file(target, "a", "c2"))
    name = "a\u{9b}"
    _ = force("update node set name = {name}, name_key = {name} where kind = 'file'")
    expect ann.confirm(ann.merge(source, target)).text_at("status") == "applied"
    expect ann.names_in(target) == [name, "{name} (2)"]
    expect ann.rename(file, "b").status() == 204
  })
}

test "the database itself refuses two names with one key" {
  with_server(() => {
    ann = join("ann")
    top = ann.folder(none, "Project")
    (_, second) = (ann.file(top, "a", "c1"), ann.file(top, "b", "c2"))
    expect force(
      "update node set name = 'A', name_key = 'a' where id = {second}"
    ) fails error.Error { status: 409, .. }
  })
}

// ## Comments, links and stars

test "comments are listed apart from files, and go with a deleted folder" {
  with_server(() => {
    (ann, bo) = (join("ann"), join("bo"))
    top = ann.folder(none, "Project")
    art = ann.folder(top, "Art")
    (first, second) = (ann.comment(art, "Too blue"), ann.comment(art, "Better"))
    expect ann.get("/items/{art}/comments").text_at("items.1.text") == "Better"
    expect ann.names_in(art).is_empty()
    expect ann.get("/items/{first}").status() == 404 and ann.get("/comments/{art}").status() == 404
    expect bo.get("/comments/{first}").status() == 404
    expect bo.delete_comment(first).status() == 404

    expect ann.delete_comment(first).status() == 204
    expect ann.get("/items/{art}/comments").int_at("items.size") == 1
    expect ann.delete(art).status() == 204
    expect ann.get("/comments/{second}").status() == 404 and ann.names_in(top).is_empty()
    expect test_db.rows("select id from comment_text").is_empty()
  })
}

test "a comment has 1 to 10,000 characters" {
  with_server(() => {
    ann = join("ann")
    top = ann.folder(none, "T")
    expect ann.try_comment(top, "é".repeat(10_000)).status() == 201
    expect ann.try_comment(top, "é".repeat(10_001)).status() == 400
    expect ann.try_comment(top, "").status() == 400
  })
}

test "only a file's owner links to it, and a link opens just that file until it's deleted" {
  with_server(() => {
    (ann, bo, cy) = (join("ann"), join("bo"), join("cy"))
    top = ann.folder(none, "Project")
    _ = (ann.share(top, bo, "editor"), ann.share(top, cy, "viewer"))
    plan = bo.file(top, "plan.txt", "c1")
    expect ann.try_link(plan).status() == 403
    expect ann.try_link(top).text_at("code") == "not_a_file"

    (first, second) = (bo.link(plan), bo.link(plan))
    expect open_link(first).body == `{"name":"plan.txt","content_id":"c1"}`
    expect open_link("made-up").status() == 404
    expect cy.get("/items/{plan}/links").body == "[]"

    id = ann.get("/items/{plan}/links").int_at("0.id")
    expect cy.end_link(id).status() == 404
    expect ann.end_link(id).status() == 204
    expect open_link(first).status() == 404 and open_link(second).status() == 200
    _ = ann.delete(top)
    expect open_link(second).status() == 404
  })
}

test "a star is its member's alone, and is hidden while its item is" {
  with_server(() => {
    (ann, bo) = (join("ann"), join("bo"))
    top = ann.folder(none, "Project")
    expect bo.try_star(top).status() == 404
    _ = ann.share(top, bo, "viewer")
    position = ann.feed_end()
    for _ in 0..2 { bo.star(top) }
    expect bo.get("/starred").json_at("items.0.is_starred") == "true"
    expect ann.get("/items/{top}").json_at("is_starred") == "false"
    expect ann.feed_after(position).int_at("changes.size") == 0

    _ = bo.end_share(top, bo)
    expect bo.get("/starred").int_at("items.size") == 0
    _ = ann.share(top, bo, "viewer")
    expect bo.get("/starred").int_at("items.size") == 1
    expect bo.unstar(top).status() == 204
    expect bo.get("/starred").int_at("items.size") == 0
  })
}

test "pages of stars are full, and end at the last one that's visible" {
  with_server(() => {
    (ann, bo) = (join("ann"), join("bo"))
    tops = List.filled_by(12, _ => ann.folder(none, "Project"))
    kept = [tops[5], tops[6], tops[7], tops[10]]
    for top in tops {
      _ = ann.share(top, bo, "viewer")
      bo.star(top)
      if not kept.has(top) { _ = ann.end_share(top, bo) }
    }

    for limit in 1..=5 {
      pages = bo.pages("/starred", limit).map(page => ids_in(page))
      expect pages == kept.chunks(limit).map(chunk => copy chunk)
    }
  })
}
