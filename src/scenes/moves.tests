// Moving an item to another folder.
import keys
import server/scenarios
import ../audit
import ../clients { ids_in, join, list_at, open_link }
import ./setup { Project, move_in_vain, with_server }

with scenarios
with Keys, keys.KeyChecks = setup.fake_keys()

// ## What moves

test "a file moves with its link, star and comment, and moving it there again changes nothing" {
  with_server(() => {
    Project { ann, top, art, docs, logo } = Project()
    bo = join("bo")
    _ = ann.share(top, bo, "viewer")
    bo.star(logo)
    (remark, token) = (bo.comment(logo, "Too blue"), ann.link(logo))
    position = bo.feed_end()

    expect ann.move(logo, docs).status() == 204
    expect ids_in(ann.get("/items/{docs}/children")) == [logo]
    expect ann.names_in(art).is_empty()
    expect open_link(token).body == `{"name":"logo.png","content_id":"c1"}`
    expect ids_in(bo.get("/starred")) == [logo]
    expect ids_in(bo.get("/items/{logo}/comments")) == [remark]
    expect bo.news_since(position) == [
      `{"type":"item","id":4,"kind":"file","parent_id":3,"name":"logo.png","content_id":"c1","owner_id":1,"role":"viewer","is_starred":true}`,
    ]

    expect move_in_vain(ann, logo, docs) == "204" and bo.feed_end() == position + 1
    expect move_in_vain(bo, logo, docs) == "403"
  })
}

test "a folder moves with a colleague's file in it, and an editor can move it too" {
  with_server(() => {
    Project { ann, top, art, docs, .. } = Project()
    (cy, old_things) = (join("cy"), ann.folder(art, "Old"))
    _ = ann.share(top, cy, "editor")
    file = cy.file(old_things, "c.txt", "c2")

    expect ann.move(old_things, docs).status() == 204 and ann.names_in(docs) == ["Old"]
    expect ann.names_in(old_things) == ["c.txt"] and cy.role_on(file) == "owner"
    expect cy.move(old_things, top).status() == 204 and ann.names_in(top) == ["Art", "Docs", "Old"]
    expect ann.role_on(old_things) == "owner"
  })
}

test "what moves inherits roles from its new place alone, and keeps its own shares" {
  with_server(() => {
    Project { ann, art, docs, logo, .. } = Project()
    (bo, di, ed) = (join("bo"), join("di"), join("ed"))
    _ = (ann.share(art, bo, "viewer"), ann.share(docs, di, "editor"), ann.share(logo, ed, "viewer"))
    positions = [bo, di, ed].map(person => person.feed_end())

    expect ann.move(logo, docs).status() == 204
    expect [bo, di, ed].map(person => person.role_on(logo)) == ["no_access", "editor", "viewer"]
    expect bo.news_since(positions[0]) == [`{"type":"removed","id":4}`]
    expect di.news_since(positions[1]) == [
      `{"type":"item","id":4,"kind":"file","parent_id":3,"name":"logo.png","content_id":"c1","owner_id":1,"role":"editor","is_starred":false}`,
    ]
    expect ed.news_since(positions[2]).is_empty()  // He sees neither folder.
  })
}

test "a move keeps the link and the star of someone who no longer sees the file" {
  with_server(() => {
    Project { ann, top, art, docs, logo } = Project()
    (bo, inbox) = (join("bo"), ann.folder(top, "Inbox"))
    _ = (ann.share(inbox, bo, "editor"), ann.share(art, bo, "editor"))
    token = bo.link(bo.file(inbox, "copy.png", "c1"))
    id = ann.merge(inbox, art)
    _ = ann.confirm(id)
    expect bo.confirm(id).text_at("status") == "applied"
    expect ann.end_share(logo, bo).status() == 204
    bo.star(logo)

    expect ann.move(logo, docs).status() == 204 and bo.role_on(logo) == "no_access"
    expect open_link(token).text_at("name") == "logo.png" and audit.stored_stars().size == 1
    expect bo.end_link(1).status() == 204
  })
}

// ## Where it can go, and who can move it

test "a move doesn't fold, pair or rename what has the same name" {
  is_folder = each(false, true)
  with_server(() => {
    Project { ann, docs, logo, .. } = Project()
    _ = if is_folder { ann.folder(docs, "LOGO.PNG") } else { ann.file(docs, "LOGO.PNG", "c1") }
    expect move_in_vain(ann, logo, docs) == "409 name_taken"
  })
}

test "an item only moves to a folder that's in its own tree and outside itself" {
  with_server(() => {
    Project { ann, top, art, docs, logo } = Project()
    (old_things, other) = (ann.folder(art, "Old"), ann.folder(none, "U"))
    for inside in [art, old_things, ann.folder(old_things, "Older")] {
      expect move_in_vain(ann, art, inside) == "409 nested"
    }

    expect move_in_vain(ann, old_things, logo) == "409 not_a_folder"
    expect move_in_vain(ann, logo, logo) == "409 not_a_folder"
    expect move_in_vain(ann, art, other) == "409 other_tree"
    for into in [other, top, docs] { expect move_in_vain(ann, top, into) == "403" }

    for no_item in [99, ann.comment(logo, "Hello")] {
      expect move_in_vain(ann, logo, no_item) == "404" and move_in_vain(ann, no_item, docs) == "404"
    }

    expect ann.http.put("/items/{art}/parent", `{"parent_id":null}`).status() == 400
  })
}

test "a move needs an editor of both folders, and a hidden one looks like one that's missing" {
  with_server(() => {
    Project { ann, top, art, docs, logo } = Project()
    (bo, di, file) = (join("bo"), join("di"), ann.file(docs, "d.txt", "c2"))
    _ = (ann.share(top, bo, "viewer"), ann.share(art, bo, "editor"), ann.share(art, di, "editor"))
    expect move_in_vain(bo, logo, docs) == "403" and move_in_vain(bo, file, art) == "403"
    expect move_in_vain(di, logo, docs) == "404" and move_in_vain(di, file, art) == "404"

    // Di may not move Art or her own file, since she doesn't edit the folders that they're in.
    expect di.move(art, docs).body == di.move(art, 99).body
    own = di.file(art, "own.txt", "c3")
    _ = (ann.end_share(art, di), ann.share(docs, di, "editor"))
    expect move_in_vain(di, own, docs) == "403" and move_in_vain(di, own, art) == "404"
  })
}

// ## What it may open

test "a move can't open a colleague's file or comment to anyone, or raise a role on their file" {
  way = each(0..4)
  with_server(() => {
    Project { ann, top, art, docs, logo } = Project()
    (bo, cy) = (join("bo"), join("cy"))
    _ = (ann.share(top, cy, "editor"), ann.share(docs, bo, "editor"))
    if way == 3 { _ = ann.share(logo, bo, "viewer") }
    if way == 0 { _ = cy.file(ann.folder(art, "Old"), "c.txt", "c2") }
    if way == 1 { _ = cy.comment(logo, "Don't tell Bo") }
    mover = if way < 2 { ann } else { cy }
    expect move_in_vain(mover, art, docs) == "403"
    if way > 0 { expect move_in_vain(mover, logo, docs) == "403" }
  })
}

test "an editor's move can't open a folder to anyone, though its owner's can" {
  with_server(() => {
    (ann, bo, cy) = (join("ann"), join("bo"), join("cy"))
    top = ann.folder(none, "T")
    (x, y, layoffs) = (ann.folder(top, "X"), ann.folder(top, "Y"), ann.folder(top, "Layoffs"))
    _ = (ann.share(top, bo, "editor"), ann.share(x, cy, "editor"))

    expect bo.move(layoffs, y).status() == 204
    expect bo.move(layoffs, x).status() == 403 and cy.get("/items/{layoffs}").status() == 404
    expect bo.move(bo.file(top, "b", "c1"), x).status() == 204
    expect ann.move(layoffs, x).status() == 204 and cy.role_on(layoffs) == "editor"
  })
}

test "an editor's move can't raise a role on a folder, but may leave it as it was" {
  inner_role = each("viewer", "editor")
  with_server(() => {
    Project { ann, top, docs, .. } = Project()
    (bo, cy, outer) = (join("bo"), join("cy"), ann.folder(top, "Outer"))
    _ = (
      ann.share(top, bo, "editor"),
      ann.share(docs, cy, "editor"),
      ann.share(outer, cy, "viewer"),
    )
    inner = ann.folder(outer, "Inner")
    _ = ann.share(inner, cy, inner_role)

    expect move_in_vain(bo, outer, docs) == "403"
    expect bo.move(inner, docs).status() == if inner_role == "editor" { 204 } else { 403 }
  })
}

test "an editor's move may open their own files and comments, but not a folder that they added" {
  with_server(() => {
    Project { ann, top, art, docs, .. } = Project()
    (bo, cy) = (join("bo"), join("cy"))
    _ = (ann.share(top, cy, "editor"), ann.share(docs, bo, "viewer"))
    drafts = cy.folder(art, "Drafts")
    file = cy.file(drafts, "c.txt", "c2")
    remark = cy.comment(file, "Ready")

    expect move_in_vain(cy, drafts, docs) == "403"
    expect cy.move(file, docs).status() == 204
    expect bo.role_on(file) == "viewer" and bo.get("/comments/{remark}").status() == 200
  })
}

test "a move that needs a colleague goes through once they've confirmed a share of it" {
  with_server(() => {
    Project { ann, top, docs, logo, .. } = Project()
    (bo, cy) = (join("bo"), join("cy"))
    _ = (ann.share(top, cy, "viewer"), ann.share(docs, bo, "viewer"), cy.comment(logo, "Hello"))
    id = ann.share(logo, bo, "viewer").int_at("id")
    expect move_in_vain(ann, logo, docs) == "403"
    expect cy.confirm(id).text_at("status") == "applied"
    expect ann.move(logo, docs).status() == 204
  })
}

// ## While a merge is open

test "an open merge goes on from the folders as they are after a move" {
  with_server(() => {
    Project { ann, top, logo, .. } = Project()
    other = ann.folder(none, "U")
    _ = ann.file(other, "mark.png", "c1")
    id = ann.merge(top, other)
    preview = ann.preview(id)
    steps: List<Text> = [
      `{"action":"pair","id":1,"name":"T","into_id":5}`,
      `{"action":"move","id":2,"name":"Art","into_id":5}`,
      `{"action":"move","id":3,"name":"Docs","into_id":5}`,
      `{"action":"fold","id":4,"name":"logo.png","into_id":6}`,
    ]
    expect list_at(preview, "steps") == steps[..3]

    expect ann.move(logo, top).status() == 204
    expect ann.confirm_digest(id, preview.text_at("digest")).text_at("code") == "preview_changed"
    expect list_at(ann.preview(id), "steps") == steps
    expect ann.confirm(id).text_at("status") == "applied"
  })
}

test "a merge can't go on while a move has nested its folders, or taken away what it leaves" {
  with_server(() => {
    Project { ann, top, art, docs, logo } = Project()
    id = ann.merge(art, docs, leave: [logo])
    digest = ann.digest(id)
    for (moved, into, home, code) in [
      (art, docs, top, "nested"),
      (docs, art, top, "nested"),
      (logo, docs, art, "lapsed"),
    ] {
      expect ann.move(moved, into).status() == 204
      expect ann.confirm_digest(id, digest).text_at("code") == code
      expect ann.move(moved, home).status() == 204
    }

    expect ann.confirm_digest(id, digest).text_at("status") == "applied"
  })
}
