// These tests run the real server beside an empty database, on a simulated network and clock.
import server/scenarios
import server/test_db
import ./audit
import ./clients { Person, ids_in, join, list_at, open_link }
import ./ids { NodeId }
import ./scenes/setup {
  Project, draft_and_final, force, move_in_vain, requests_shown, share_entry, two_of_anns,
  with_server,
}

with scenarios
with Keys, KeyChecks = setup.fake_keys()

test "a full tree refuses to grow, even by a merge, until there's room" {
  with_server(() => {
    (ann, source, target) = two_of_anns()
    _ = ann.file(source, "a", "c1")
    _ = force("update tree set size = 49999 where id = {target}")
    last = ann.file(target, "b", "c2")
    expect ann.try_file(target, "c", "c3").text_at("code") == "over_quota"

    id = ann.merge(source, target)
    expect ann.preview(id).text_at("code") == "over_quota"
    _ = ann.delete(last)
    expect ann.confirm(id).text_at("status") == "applied"
    expect test_db.rows("select size from tree") == [[some("50000")]]
  })
}

test "links, proposals and top folders have their quotas" {
  with_server(() => {
    (ann, source, target) = two_of_anns()
    bo = join("bo")
    file = ann.file(source, "a", "c1")
    _ = force(
      "insert into link select nextval('link_ids'), {file}, {ann.id} from generate_series(1, 99)"
    )
    _ = ann.link(file)
    expect ann.share(source, bo, "viewer").text_at("code") == "over_quota"

    _ = force(
      "insert into proposal (requester_id, request, status) select {ann.id}, '', 'open' from generate_series(1, 99)"
    )
    _ = ann.merge(source, target)
    expect ann.try_merge(source, target).text_at("code") == "over_quota"

    _ = force("""
      insert into node (id, owner_id, kind, name, name_key)
      select nextval('node_ids'), {ann.id}, 'folder', 'a', 'a' from generate_series(1, 997)
      """)
    _ = ann.folder(none, "Last")
    expect ann.try_folder(none, "More").text_at("code") == "over_quota"
  })
}

// ## Keeping members

test "a kept member joins the target, and one who isn't kept loses the source" {
  with_server(() => {
    (ann, source, target) = two_of_anns()
    (cy, di) = (join("cy"), join("di"))
    (a, b) = (ann.file(source, "a.txt", "c1"), ann.file(target, "b.txt", "c2"))
    _ = (ann.share(source, cy, "editor"), ann.share(source, di, "viewer"))
    id = ann.merge(source, target, keep: [cy.id])

    expect list_at(ann.preview(id), "shares") == [share_entry(target, cy, "no_access", "editor")]
    expect list_at(ann.preview(id), "access") == [
      `{"member_id":2,"before":"no_access","after":"editor","folders":[2],"files":[4],"comments":[]}`,
      `{"member_id":3,"before":"viewer","after":"no_access","folders":[1],"files":[3],"comments":[]}`,
    ]
    expect ann.confirm(id).text_at("status") == "applied"
    for (file, content_id) in [(a, "c1"), (b, "c2")] {
      expect cy.replace(file, from: content_id, to: "c3").status() == 204
      expect di.get("/items/{file}").status() == 404
    }
  })
}

test "kept members get shares of just the pairs where they need them" {
  is_cy_in_target = each(false, true)
  with_server(() => {
    (ann, source, target) = two_of_anns()
    (cy, di, ed) = (join("cy"), join("di"), join("ed"))
    (old_docs, art) = (ann.folder(source, "Docs"), ann.folder(source, "Art"))
    docs = ann.folder(target, "docs")
    _ = (ann.share(source, cy, "viewer"), ann.share(old_docs, cy, "editor"))
    _ = (ann.share(old_docs, di, "editor"), ann.share(art, ed, "viewer"))
    if is_cy_in_target { _ = ann.share(target, cy, "editor") }
    id = ann.merge(source, target, keep: [cy.id, di.id, ed.id])

    entries = [
      share_entry(target, cy, "no_access", "viewer"),
      share_entry(docs, cy, "no_access", "editor"),
      share_entry(docs, di, "no_access", "editor"),
    ]
    expect list_at(ann.preview(id), "shares") == entries[if is_cy_in_target { 2 } else { 0 }..]
    expect ann.confirm(id).text_at("status") == "applied" and ed.role_on(art) == "viewer"
    expect [di, ed].all(person => person.get("/items/{target}").status() == 404)
  })
}

// Ann keeps herself and Cy, who edits her folder. Ed has a file in Bo's. Ann has confirmed.
fn merge_that_keeps_cy() -> (Int, Int, [Person; 4]) {
  (ann, bo, source, target) = draft_and_final()
  (cy, ed) = (join("cy"), join("ed"))
  _ = (bo.share(target, ed, "editor"), ed.file(target, "e.txt", "c1"))
  _ = ann.share(source, cy, "editor")
  id = ann.merge(source, target, keep: [ann.id, cy.id])
  expect ann.preview(id).json_at("waiting_for") == "[{ann.id},{bo.id},{ed.id}]"
  _ = ann.confirm(id)
  (id, target, [ann, bo, cy, ed])
}

test "what a kept member gains waits for its owners, who aren't shown the list" {
  with_server(() => {
    (id, target, [ann, bo, cy, ed]) = merge_that_keeps_cy()
    for person in [ann, bo] {
      expect list_at(person.preview(id), "shares")
        == [share_entry(target, cy, "no_access", "editor")]
    }

    expect ed.preview(id).json_at("shares") == "[]"
      and list_at(ed.preview(id), "access") == [
        `{"member_id":3,"before":"no_access","after":"editor","folders":[],"files":[3],"comments":[]}`,
      ]
    expect bo.confirm(id).text_at("status") == "open"
    expect ed.decline(id).status() == 204
    expect cy.get("/items/{target}").status() == 404

    for request in requests_shown(bo, id) + requests_shown(ed, id) {
      expect request == `{"type":"merge","source_id":1,"target_id":2}`
    }

    for request in requests_shown(ann, id) {
      expect request == `{"type":"merge","source_id":1,"target_id":2,"keep_member_ids":[1,3]}`
    }
  })
}

test "keeping a member doesn't bring back a share that the folder's owner gave and ended" {
  with_server(() => {
    (id, target, [_, bo, cy, ed]) = merge_that_keeps_cy()
    _ = bo.confirm(id)
    expect ed.confirm(bo.share(target, cy, "viewer").int_at("id")).text_at("status") == "applied"
    expect bo.end_share(target, cy).status() == 204

    expect ed.confirm(id).text_at("status") == "open" and cy.get("/items/{target}").status() == 404
    expect bo.confirm(id).text_at("status") == "applied" and cy.role_on(target) == "editor"
  })
}

test "up to 100 members can be listed, each counts once, and an outsider gains nothing" {
  with_server(() => {
    (ann, source, target) = two_of_anns()
    cy = join("cy")
    refusal = ann.try_merge(source, target, keep: [cy.id, 99])
    expect refusal.status() == 409 and refusal.text_at("code") == "bad_member"
    expect ann.try_merge(source, target, keep: List.filled(101, cy.id)).status() == 400
    expect ann.get("/proposals").int_at("items.size") == 0

    id = ann.merge(source, target, keep: List.filled(100, cy.id))
    expect ann.get("/proposals/{id}").json_at("request.keep_member_ids") == "[{cy.id}]"
    expect ann.confirm(id).text_at("status") == "applied" and cy.role_on(target) == "no_access"
  })
}

test "a kept member's share counts toward both quotas" {
  is_tree_full = each(false, true)
  with_server(() => {
    (ann, source, target) = two_of_anns()
    (cy, file) = (join("cy"), ann.file(target, "a", "c1"))
    _ = ann.share(source, cy, "viewer")
    _ = if is_tree_full {
      force("update tree set size = 50000 where id = {target}")
    } else {
      force(
        "insert into link select nextval('link_ids'), {file}, {ann.id} from generate_series(1, 100)"
      )
    }

    expect ann.preview(ann.merge(source, target, keep: [cy.id])).text_at("code") == "over_quota"
    expect ann.preview(ann.merge(source, target)).status() == 200
  })
}

// ## Leaving items

test "a merge that leaves an absent colleague's file doesn't wait for them, or touch what's theirs" {
  with_server(() => {
    (ann, source, target) = two_of_anns()
    (bo, cy) = (join("bo"), join("cy"))
    (old_docs, _) = (ann.folder(source, "Docs"), ann.folder(target, "Docs"))
    _ = (ann.share(source, cy, "editor"), ann.share(target, bo, "viewer"))
    (c, d) = (cy.file(old_docs, "c.txt", "c1"), ann.file(old_docs, "d.txt", "c2"))
    remark = cy.comment(old_docs, "Mine")
    cy.star(old_docs)
    (before, stars) = (audit.stored_catalog(), audit.stored_stars())
    position = cy.feed_end()

    id = ann.merge(source, target, leave: [c])
    expect list_at(ann.preview(id), "steps") == [
      `{"action":"pair","id":1,"name":"Draft","into_id":2,"stays":true}`,
      `{"action":"pair","id":3,"name":"Docs","into_id":4,"stays":true}`,
      `{"action":"leave","id":5,"name":"c.txt"}`,
      `{"action":"move","id":6,"name":"d.txt","into_id":4}`,
    ]
    expect ann.confirm(id).text_at("status") == "applied"

    var expected = before
    expected.nodes[NodeId(d)].parent_id = NodeId(4)
    expect audit.stored_catalog() == expected and audit.stored_stars() == stars
    expect bo.role_on(d) == "viewer" and bo.get("/items/{c}").status() == 404
    expect bo.get("/comments/{remark}").status() == 404
    expect cy.feed_after(position).json_at("changes") == `[{"type":"removed","id":6}]`
  })
}

test "a left file doesn't take up a name or fold" {
  with_server(() => {
    (ann, source, target) = two_of_anns()
    plan = ann.file(source, "plan.txt", "c1")
    left = [ann.file(source, "plan (2).txt", "c2"), ann.file(source, "copy.txt", "c3")]
    (token, _) = (ann.link(left[1]), ann.file(target, "plan.txt", "c3"))
    expect ann.confirm(ann.merge(source, target, leave: left)).text_at("status") == "applied"

    expect ann.get("/items/{plan}").text_at("name") == "plan (2).txt"
    expect ann.names_in(target) == ["plan (2).txt", "plan.txt"]
    expect ann.names_in(source) == ["copy.txt", "plan (2).txt"]
    expect open_link(token).text_at("name") == "copy.txt"
  })
}

test "the target's owner is only told of what's left if they can see it" {
  with_server(() => {
    (ann, bo, source, target) = draft_and_final()
    _ = (bo.folder(target, "Docs"), bo.folder(target, "Old"))
    (docs, old_things) = (ann.folder(source, "Docs"), ann.folder(source, "Old"))
    (_, y) = (ann.file(docs, "x", "c1"), ann.file(docs, "y", "c2"))
    _ = (ann.comment(docs, "Hello"), ann.file(old_things, "z", "c3"))
    id = ann.merge(source, target, leave: [y, old_things])
    expect list_at(ann.preview(id), "steps") == [
      `{"action":"pair","id":1,"name":"Draft","into_id":2,"stays":true}`,
      `{"action":"pair","id":5,"name":"Docs","into_id":3,"stays":true}`,
      `{"action":"leave","id":6,"name":"Old"}`,
      `{"action":"move","id":7,"name":"x","into_id":3}`,
      `{"action":"leave","id":8,"name":"y"}`,
    ]

    _ = ann.confirm(id)
    expect bo.preview(id).json_at("steps") == "[]"
    expect bo.preview(id).json_at("arriving") == `{"folders":0,"files":1,"comments":0}`
    for request in requests_shown(bo, id) {
      expect request == `{"type":"merge","source_id":1,"target_id":2}`
    }

    expect ann.get("/proposals/{id}").json_at("request.leave_ids") == "[{y},{old_things}]"
    _ = ann.share(y, bo, "viewer")
    expect bo.preview(id).json_at("steps") == `[{"action":"leave","id":8,"name":"y"}]`
  })
}

test "only what's in the source or in a folder that pairs can be left" {
  with_server(() => {
    (ann, source, target) = two_of_anns()
    (bo, art) = (join("bo"), ann.folder(source, "Art"))
    (x, b) = (ann.file(art, "x", "c1"), ann.file(target, "b.txt", "c2"))
    misfits: List<List<Int>> = [[x], [art, x], [source], [b], [ann.folder(none, "Other")]]
    for leave in misfits {
      refusal = ann.try_merge(source, target, leave: leave)
      expect refusal.status() == 409 and refusal.text_at("code") == "cannot_leave"
    }

    hidden = bo.file(bo.folder(none, "Own"), "f", "c3")
    for id in [hidden, 99, ann.comment(source, "Hello")] {
      refusal = ann.try_merge(source, target, leave: [id])
      expect refusal.status() == 404 and refusal.body == ann.get("/items/99").body
    }

    expect ann.try_merge(source, target, leave: List.filled(1_001, art)).status() == 400
    expect ann.get("/proposals").int_at("items.size") == 0

    _ = ann.folder(target, "Art")
    expect ann.try_merge(source, target, leave: [art, x]).text_at("code") == "cannot_leave"
    id = ann.merge(source, target, leave: List.filled(1_000, x))
    expect ann.get("/proposals/{id}").json_at("request.leave_ids") == "[{x}]"
  })
}

test "a proposal lapses if what it leaves is deleted, or stops fitting" {
  is_deleted = each(false, true)
  with_server(() => {
    (ann, source, target) = two_of_anns()
    (old_art, art) = (ann.folder(source, "Art"), ann.folder(target, "Art"))
    x = ann.file(old_art, "x", "c1")
    id = ann.merge(source, target, leave: [x])
    digest = ann.digest(id)
    _ = if is_deleted { ann.delete(x) } else { ann.rename(art, "Other") }

    for refusal in [ann.preview(id), ann.confirm_digest(id, digest)] {
      expect refusal.status() == 409 and refusal.text_at("code") == "lapsed"
    }
  })
}

test "a kept member gets a share of the pair of a folder that stays, and the folder keeps its owner" {
  with_server(() => {
    (ann, bo, source, target) = draft_and_final()
    (cy, old_docs, docs) = (join("cy"), ann.folder(source, "Docs"), bo.folder(target, "Docs"))
    (left, _) = (ann.folder(old_docs, "Old"), ann.share(old_docs, cy, "editor"))
    id = ann.merge(source, target, keep: [cy.id], leave: [left])
    _ = ann.confirm(id)
    expect list_at(bo.preview(id), "shares") == [share_entry(docs, cy, "no_access", "editor")]
    expect bo.confirm(id).text_at("status") == "applied"

    expect [old_docs, left, docs].all(item => cy.role_on(item) == "editor")
    for item in [source, old_docs, left] {
      expect ann.role_on(item) == "owner" and bo.role_on(item) == "no_access"
    }
  })
}

// ## Moving items

test "a file moves with its link, star and comment, and moving it there again changes nothing" {
  with_server(() => {
    Project { ann, top, art, docs, logo } = Project()
    bo = join("bo")
    _ = ann.share(top, bo, "viewer")
    bo.star(logo)
    (remark, token) = (bo.comment(logo, "Too blue"), ann.link(logo))
    position = bo.feed_end()

    expect ann.move(logo, docs).status() == 204
    expect ids_in(ann.get("/items/{docs}/children")) == [logo]
    expect ann.names_in(art).is_empty()
    expect open_link(token).body == `{"name":"logo.png","content_id":"c1"}`
    expect ids_in(bo.get("/starred")) == [logo]
    expect ids_in(bo.get("/items/{logo}/comments")) == [remark]
    expect bo.news_since(position) == [
      `{"type":"item","id":4,"kind":"file","parent_id":3,"name":"logo.png","content_id":"c1","owner_id":1,"role":"viewer","is_starred":true}`,
    ]

    expect move_in_vain(ann, logo, docs) == "204" and bo.feed_end() == position + 1
    expect move_in_vain(bo, logo, docs) == "403"
  })
}

test "a folder moves with a colleague's file in it, and an editor can move it too" {
  with_server(() => {
    Project { ann, top, art, docs, .. } = Project()
    (cy, old_things) = (join("cy"), ann.folder(art, "Old"))
    _ = ann.share(top, cy, "editor")
    file = cy.file(old_things, "c.txt", "c2")

    expect ann.move(old_things, docs).status() == 204 and ann.names_in(docs) == ["Old"]
    expect ann.names_in(old_things) == ["c.txt"] and cy.role_on(file) == "owner"
    expect cy.move(old_things, top).status() == 204 and ann.names_in(top) == ["Art", "Docs", "Old"]
    expect ann.role_on(old_things) == "owner"
  })
}

test "what moves inherits roles from its new place alone, and keeps its own shares" {
  with_server(() => {
    Project { ann, art, docs, logo, .. } = Project()
    (bo, di, ed) = (join("bo"), join("di"), join("ed"))
    _ = (ann.share(art, bo, "viewer"), ann.share(docs, di, "editor"), ann.share(logo, ed, "viewer"))
    positions = [bo, di, ed].map(person => person.feed_end())

    expect ann.move(logo, docs).status() == 204
    expect [bo, di, ed].map(person => person.role_on(logo)) == ["no_access", "editor", "viewer"]
    expect bo.news_since(positions[0]) == [`{"type":"removed","id":4}`]
    expect di.news_since(positions[1]) == [
      `{"type":"item","id":4,"kind":"file","parent_id":3,"name":"logo.png","content_id":"c1","owner_id":1,"role":"editor","is_starred":false}`,
    ]
    expect ed.news_since(positions[2]).is_empty()  // He sees neither folder.
  })
}

test "a move keeps the link and the star of someone who no longer sees the file" {
  with_server(() => {
    Project { ann, top, art, docs, logo } = Project()
    (bo, inbox) = (join("bo"), ann.folder(top, "Inbox"))
    _ = (ann.share(inbox, bo, "editor"), ann.share(art, bo, "editor"))
    token = bo.link(bo.file(inbox, "copy.png", "c1"))
    id = ann.merge(inbox, art)
    _ = ann.confirm(id)
    expect bo.confirm(id).text_at("status") == "applied"
    expect ann.end_share(logo, bo).status() == 204
    bo.star(logo)

    expect ann.move(logo, docs).status() == 204 and bo.role_on(logo) == "no_access"
    expect open_link(token).text_at("name") == "logo.png" and audit.stored_stars().size == 1
    expect bo.end_link(1).status() == 204
  })
}

test "a move doesn't fold, pair or rename what has the same name" {
  is_folder = each(false, true)
  with_server(() => {
    Project { ann, docs, logo, .. } = Project()
    _ = if is_folder { ann.folder(docs, "LOGO.PNG") } else { ann.file(docs, "LOGO.PNG", "c1") }
    expect move_in_vain(ann, logo, docs) == "409 name_taken"
  })
}

test "an item only moves to a folder that's in its own tree and outside itself" {
  with_server(() => {
    Project { ann, top, art, docs, logo } = Project()
    (old_things, other) = (ann.folder(art, "Old"), ann.folder(none, "U"))
    for inside in [art, old_things, ann.folder(old_things, "Older")] {
      expect move_in_vain(ann, art, inside) == "409 nested"
    }

    expect move_in_vain(ann, old_things, logo) == "409 not_a_folder"
    expect move_in_vain(ann, logo, logo) == "409 not_a_folder"
    expect move_in_vain(ann, art, other) == "409 other_tree"
    for into in [other, top, docs] { expect move_in_vain(ann, top, into) == "403" }

    for no_item in [99, ann.comment(logo, "Hello")] {
      expect move_in_vain(ann, logo, no_item) == "404" and move_in_vain(ann, no_item, docs) == "404"
    }

    expect ann.http.put("/items/{art}/parent", `{"parent_id":null}`).status() == 400
  })
}

test "a move needs an editor of both folders, and a hidden one looks like one that's missing" {
  with_server(() => {
    Project { ann, top, art, docs, logo } = Project()
    (bo, di, file) = (join("bo"), join("di"), ann.file(docs, "d.txt", "c2"))
    _ = (ann.share(top, bo, "viewer"), ann.share(art, bo, "editor"), ann.share(art, di, "editor"))
    expect move_in_vain(bo, logo, docs) == "403" and move_in_vain(bo, file, art) == "403"
    expect move_in_vain(di, logo, docs) == "404" and move_in_vain(di, file, art) == "404"

    // Di may not move Art or her own file, since she doesn't edit the folders that they're in.
    expect di.move(art, docs).body == di.move(art, 99).body
    own = di.file(art, "own.txt", "c3")
    _ = (ann.end_share(art, di), ann.share(docs, di, "editor"))
    expect move_in_vain(di, own, docs) == "403" and move_in_vain(di, own, art) == "404"
  })
}

test "a move can't put too many shares and links on a file, even one that's inside what moves" {
  is_folder = each(false, true)
  with_server(() => {
    Project { ann, art, docs, logo, .. } = Project()
    _ = ann.share(docs, join("bo"), "viewer")
    for _ in 0..100 { _ = ann.link(logo) }
    moved = if is_folder { art } else { logo }
    expect move_in_vain(ann, moved, docs) == "409 over_quota"
    expect ann.end_link(1).status() == 204
    expect ann.move(moved, docs).status() == 204
  })
}

test "a move takes no room in a full tree" {
  with_server(() => {
    Project { ann, art, docs, .. } = Project()
    _ = force("update tree set size = 50000")
    expect ann.move(art, docs).status() == 204
    expect test_db.rows("select size from tree") == [[some("50000")]]
  })
}

test "an open merge goes on from the folders as they are after a move" {
  with_server(() => {
    Project { ann, top, logo, .. } = Project()
    other = ann.folder(none, "U")
    _ = ann.file(other, "mark.png", "c1")
    id = ann.merge(top, other)
    preview = ann.preview(id)
    steps: List<Text> = [
      `{"action":"pair","id":1,"name":"T","into_id":5}`,
      `{"action":"move","id":2,"name":"Art","into_id":5}`,
      `{"action":"move","id":3,"name":"Docs","into_id":5}`,
      `{"action":"fold","id":4,"name":"logo.png","into_id":6}`,
    ]
    expect list_at(preview, "steps") == steps[..3]

    expect ann.move(logo, top).status() == 204
    expect ann.confirm_digest(id, preview.text_at("digest")).text_at("code") == "preview_changed"
    expect list_at(ann.preview(id), "steps") == steps
    expect ann.confirm(id).text_at("status") == "applied"
  })
}

test "a merge can't go on while a move has nested its folders, or taken away what it leaves" {
  with_server(() => {
    Project { ann, top, art, docs, logo } = Project()
    id = ann.merge(art, docs, leave: [logo])
    digest = ann.digest(id)
    for (moved, into, home, code) in [
      (art, docs, top, "nested"),
      (docs, art, top, "nested"),
      (logo, docs, art, "lapsed"),
    ] {
      expect ann.move(moved, into).status() == 204
      expect ann.confirm_digest(id, digest).text_at("code") == code
      expect ann.move(moved, home).status() == 204
    }

    expect ann.confirm_digest(id, digest).text_at("status") == "applied"
  })
}

test "a move can't open a colleague's file or comment to anyone, or raise a role on their file" {
  way = each(0..4)
  with_server(() => {
    Project { ann, top, art, docs, logo } = Project()
    (bo, cy) = (join("bo"), join("cy"))
    _ = (ann.share(top, cy, "editor"), ann.share(docs, bo, "editor"))
    if way == 3 { _ = ann.share(logo, bo, "viewer") }
    if way == 0 { _ = cy.file(ann.folder(art, "Old"), "c.txt", "c2") }
    if way == 1 { _ = cy.comment(logo, "Don't tell Bo") }
    mover = if way < 2 { ann } else { cy }
    expect move_in_vain(mover, art, docs) == "403"
    if way > 0 { expect move_in_vain(mover, logo, docs) == "403" }
  })
}

test "an editor's move can't open a folder to anyone, though its owner's can" {
  with_server(() => {
    (ann, bo, cy) = (join("ann"), join("bo"), join("cy"))
    top = ann.folder(none, "T")
    (x, y, layoffs) = (ann.folder(top, "X"), ann.folder(top, "Y"), ann.folder(top, "Layoffs"))
    _ = (ann.share(top, bo, "editor"), ann.share(x, cy, "editor"))

    expect bo.move(layoffs, y).status() == 204
    expect bo.move(layoffs, x).status() == 403 and cy.get("/items/{layoffs}").status() == 404
    expect bo.move(bo.file(top, "b", "c1"), x).status() == 204
    expect ann.move(layoffs, x).status() == 204 and cy.role_on(layoffs) == "editor"
  })
}

test "an editor's move can't raise a role on a folder, but may leave it as it was" {
  inner_role = each("viewer", "editor")
  with_server(() => {
    Project { ann, top, docs, .. } = Project()
    (bo, cy, outer) = (join("bo"), join("cy"), ann.folder(top, "Outer"))
    _ = (
      ann.share(top, bo, "editor"),
      ann.share(docs, cy, "editor"),
      ann.share(outer, cy, "viewer"),
    )
    inner = ann.folder(outer, "Inner")
    _ = ann.share(inner, cy, inner_role)

    expect move_in_vain(bo, outer, docs) == "403"
    expect bo.move(inner, docs).status() == if inner_role == "editor" { 204 } else { 403 }
  })
}

test "an editor's move may open their own files and comments, but not a folder that they added" {
  with_server(() => {
    Project { ann, top, art, docs, .. } = Project()
    (bo, cy) = (join("bo"), join("cy"))
    _ = (ann.share(top, cy, "editor"), ann.share(docs, bo, "viewer"))
    drafts = cy.folder(art, "Drafts")
    file = cy.file(drafts, "c.txt", "c2")
    remark = cy.comment(file, "Ready")

    expect move_in_vain(cy, drafts, docs) == "403"
    expect cy.move(file, docs).status() == 204
    expect bo.role_on(file) == "viewer" and bo.get("/comments/{remark}").status() == 200
  })
}

test "a move that needs a colleague goes through once they've confirmed a share of it" {
  with_server(() => {
    Project { ann, top, docs, logo, .. } = Project()
    (bo, cy) = (join("bo"), join("cy"))
    _ = (ann.share(top, cy, "viewer"), ann.share(docs, bo, "viewer"), cy.comment(logo, "Hello"))
    id = ann.share(logo, bo, "viewer").int_at("id")
    expect move_in_vain(ann, logo, docs) == "403"
    expect cy.confirm(id).text_at("status") == "applied"
    expect ann.move(logo, docs).status() == 204
  })
}
