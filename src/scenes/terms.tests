// Merges that keep members, or leave items behind.
import keys
import server/scenarios
import ../audit
import ../clients { Person, join, list_at, open_link }
import ../ids { NodeId }
import ./setup { draft_and_final, requests_shown, share_entry, two_of_anns, with_server }

with scenarios
with Keys, keys.KeyChecks = setup.fake_keys()

// ## Keeping members

test "a kept member joins the target, and one who isn't kept loses the source" {
  with_server(() => {
    (ann, source, target) = two_of_anns()
    (cy, di) = (join("cy"), join("di"))
    (a, b) = (ann.file(source, "a.txt", "c1"), ann.file(target, "b.txt", "c2"))
    _ = (ann.share(source, cy, "editor"), ann.share(source, di, "viewer"))
    id = ann.merge(source, target, keep: [cy.id])

    expect list_at(ann.preview(id), "shares") == [share_entry(target, cy, "no_access", "editor")]
    expect list_at(ann.preview(id), "access") == [
      `{"member_id":2,"before":"no_access","after":"editor","folders":[2],"files":[4],"comments":[]}`,
      `{"member_id":3,"before":"viewer","after":"no_access","folders":[1],"files":[3],"comments":[]}`,
    ]
    expect ann.confirm(id).text_at("status") == "applied"
    for (file, content_id) in [(a, "c1"), (b, "c2")] {
      expect cy.replace(file, from: content_id, to: "c3").status() == 204
      expect di.get("/items/{file}").status() == 404
    }
  })
}

test "kept members get shares of just the pairs where they need them" {
  is_cy_in_target = each(false, true)
  with_server(() => {
    (ann, source, target) = two_of_anns()
    (cy, di, ed) = (join("cy"), join("di"), join("ed"))
    (old_docs, art) = (ann.folder(source, "Docs"), ann.folder(source, "Art"))
    docs = ann.folder(target, "docs")
    _ = (ann.share(source, cy, "viewer"), ann.share(old_docs, cy, "editor"))
    _ = (ann.share(old_docs, di, "editor"), ann.share(art, ed, "viewer"))
    if is_cy_in_target { _ = ann.share(target, cy, "editor") }
    id = ann.merge(source, target, keep: [cy.id, di.id, ed.id])

    entries = [
      share_entry(target, cy, "no_access", "viewer"),
      share_entry(docs, cy, "no_access", "editor"),
      share_entry(docs, di, "no_access", "editor"),
    ]
    expect list_at(ann.preview(id), "shares") == entries[if is_cy_in_target { 2 } else { 0 }..]
    expect ann.confirm(id).text_at("status") == "applied" and ed.role_on(art) == "viewer"
    expect [di, ed].all(person => person.get("/items/{target}").status() == 404)
  })
}

// Ann keeps herself and Cy, who edits her folder. Ed has a file in Bo's. Ann has confirmed.
fn merge_that_keeps_cy() -> (Int, Int, [Person; 4]) {
  (ann, bo, source, target) = draft_and_final()
  (cy, ed) = (join("cy"), join("ed"))
  _ = (bo.share(target, ed, "editor"), ed.file(target, "e.txt", "c1"))
  _ = ann.share(source, cy, "editor")
  id = ann.merge(source, target, keep: [ann.id, cy.id])
  expect ann.preview(id).json_at("waiting_for") == "[{ann.id},{bo.id},{ed.id}]"
  _ = ann.confirm(id)
  (id, target, [ann, bo, cy, ed])
}

test "what a kept member gains waits for its owners, who aren't shown the list" {
  with_server(() => {
    (id, target, [ann, bo, cy, ed]) = merge_that_keeps_cy()
    for person in [ann, bo] {
      expect list_at(person.preview(id), "shares")
        == [share_entry(target, cy, "no_access", "editor")]
    }

    expect ed.preview(id).json_at("shares") == "[]"
      and list_at(ed.preview(id), "access") == [
        `{"member_id":3,"before":"no_access","after":"editor","folders":[],"files":[3],"comments":[]}`,
      ]
    expect bo.confirm(id).text_at("status") == "open"
    expect ed.decline(id).status() == 204
    expect cy.get("/items/{target}").status() == 404

    for request in requests_shown(bo, id) + requests_shown(ed, id) {
      expect request == `{"type":"merge","source_id":1,"target_id":2}`
    }

    for request in requests_shown(ann, id) {
      expect request == `{"type":"merge","source_id":1,"target_id":2,"keep_member_ids":[1,3]}`
    }
  })
}

test "keeping a member doesn't bring back a share that the folder's owner gave and ended" {
  with_server(() => {
    (id, target, [_, bo, cy, ed]) = merge_that_keeps_cy()
    _ = bo.confirm(id)
    expect ed.confirm(bo.share(target, cy, "viewer").int_at("id")).text_at("status") == "applied"
    expect bo.end_share(target, cy).status() == 204

    expect ed.confirm(id).text_at("status") == "open" and cy.get("/items/{target}").status() == 404
    expect bo.confirm(id).text_at("status") == "applied" and cy.role_on(target) == "editor"
  })
}

test "up to 100 members can be listed, each counts once, and an outsider gains nothing" {
  with_server(() => {
    (ann, source, target) = two_of_anns()
    cy = join("cy")
    refusal = ann.try_merge(source, target, keep: [cy.id, 99])
    expect refusal.status() == 409 and refusal.text_at("code") == "bad_member"
    expect ann.try_merge(source, target, keep: List.filled(101, cy.id)).status() == 400
    expect ann.get("/proposals").int_at("items.size") == 0

    id = ann.merge(source, target, keep: List.filled(100, cy.id))
    expect ann.get("/proposals/{id}").json_at("request.keep_member_ids") == "[{cy.id}]"
    expect ann.confirm(id).text_at("status") == "applied" and cy.role_on(target) == "no_access"
  })
}

// ## Leaving items

test "a merge that leaves an absent colleague's file doesn't wait for them, or touch what's theirs" {
  with_server(() => {
    (ann, source, target) = two_of_anns()
    (bo, cy) = (join("bo"), join("cy"))
    (old_docs, _) = (ann.folder(source, "Docs"), ann.folder(target, "Docs"))
    _ = (ann.share(source, cy, "editor"), ann.share(target, bo, "viewer"))
    (c, d) = (cy.file(old_docs, "c.txt", "c1"), ann.file(old_docs, "d.txt", "c2"))
    remark = cy.comment(old_docs, "Mine")
    cy.star(old_docs)
    (before, stars) = (audit.stored_catalog(), audit.stored_stars())
    position = cy.feed_end()

    id = ann.merge(source, target, leave: [c])
    expect list_at(ann.preview(id), "steps") == [
      `{"action":"pair","id":1,"name":"Draft","into_id":2,"stays":true}`,
      `{"action":"pair","id":3,"name":"Docs","into_id":4,"stays":true}`,
      `{"action":"leave","id":5,"name":"c.txt"}`,
      `{"action":"move","id":6,"name":"d.txt","into_id":4}`,
    ]
    expect ann.confirm(id).text_at("status") == "applied"

    var expected = before
    expected.nodes[NodeId(d)].parent_id = NodeId(4)
    expect audit.stored_catalog() == expected and audit.stored_stars() == stars
    expect bo.role_on(d) == "viewer" and bo.get("/items/{c}").status() == 404
    expect bo.get("/comments/{remark}").status() == 404
    expect cy.feed_after(position).json_at("changes") == `[{"type":"removed","id":6}]`
  })
}

test "a left file doesn't take up a name or fold" {
  with_server(() => {
    (ann, source, target) = two_of_anns()
    plan = ann.file(source, "plan.txt", "c1")
    left = [ann.file(source, "plan (2).txt", "c2"), ann.file(source, "copy.txt", "c3")]
    (token, _) = (ann.link(left[1]), ann.file(target, "plan.txt", "c3"))
    expect ann.confirm(ann.merge(source, target, leave: left)).text_at("status") == "applied"

    expect ann.get("/items/{plan}").text_at("name") == "plan (2).txt"
    expect ann.names_in(target) == ["plan (2).txt", "plan.txt"]
    expect ann.names_in(source) == ["copy.txt", "plan (2).txt"]
    expect open_link(token).text_at("name") == "copy.txt"
  })
}

test "the target's owner is only told of what's left if they can see it" {
  with_server(() => {
    (ann, bo, source, target) = draft_and_final()
    _ = (bo.folder(target, "Docs"), bo.folder(target, "Old"))
    (docs, old_things) = (ann.folder(source, "Docs"), ann.folder(source, "Old"))
    (_, y) = (ann.file(docs, "x", "c1"), ann.file(docs, "y", "c2"))
    _ = (ann.comment(docs, "Hello"), ann.file(old_things, "z", "c3"))
    id = ann.merge(source, target, leave: [y, old_things])
    expect list_at(ann.preview(id), "steps") == [
      `{"action":"pair","id":1,"name":"Draft","into_id":2,"stays":true}`,
      `{"action":"pair","id":5,"name":"Docs","into_id":3,"stays":true}`,
      `{"action":"leave","id":6,"name":"Old"}`,
      `{"action":"move","id":7,"name":"x","into_id":3}`,
      `{"action":"leave","id":8,"name":"y"}`,
    ]

    _ = ann.confirm(id)
    expect bo.preview(id).json_at("steps") == "[]"
    expect bo.preview(id).json_at("arriving") == `{"folders":0,"files":1,"comments":0}`
    for request in requests_shown(bo, id) {
      expect request == `{"type":"merge","source_id":1,"target_id":2}`
    }

    expect ann.get("/proposals/{id}").json_at("request.leave_ids") == "[{y},{old_things}]"
    _ = ann.share(y, bo, "viewer")
    expect bo.preview(id).json_at("steps") == `[{"action":"leave","id":8,"name":"y"}]`
  })
}

test "only what's in the source or in a folder that pairs can be left" {
  with_server(() => {
    (ann, source, target) = two_of_anns()
    (bo, art) = (join("bo"), ann.folder(source, "Art"))
    (x, b) = (ann.file(art, "x", "c1"), ann.file(target, "b.txt", "c2"))
    misfits: List<List<Int>> = [[x], [art, x], [source], [b], [ann.folder(none, "Other")]]
    for leave in misfits {
      refusal = ann.try_merge(source, target, leave: leave)
      expect refusal.status() == 409 and refusal.text_at("code") == "cannot_leave"
    }

    hidden = bo.file(bo.folder(none, "Own"), "f", "c3")
    for id in [hidden, 99, ann.comment(source, "Hello")] {
      refusal = ann.try_merge(source, target, leave: [id])
      expect refusal.status() == 404 and refusal.body == ann.get("/items/99").body
    }

    expect ann.try_merge(source, target, leave: List.filled(1_001, art)).status() == 400
    expect ann.get("/proposals").int_at("items.size") == 0

    _ = ann.folder(target, "Art")
    expect ann.try_merge(source, target, leave: [art, x]).text_at("code") == "cannot_leave"
    id = ann.merge(source, target, leave: List.filled(1_000, x))
    expect ann.get("/proposals/{id}").json_at("request.leave_ids") == "[{x}]"
  })
}

test "a proposal lapses if what it leaves is deleted, or stops fitting" {
  is_deleted = each(false, true)
  with_server(() => {
    (ann, source, target) = two_of_anns()
    (old_art, art) = (ann.folder(source, "Art"), ann.folder(target, "Art"))
    x = ann.file(old_art, "x", "c1")
    id = ann.merge(source, target, leave: [x])
    digest = ann.digest(id)
    _ = if is_deleted { ann.delete(x) } else { ann.rename(art, "Other") }

    for refusal in [ann.preview(id), ann.confirm_digest(id, digest)] {
      expect refusal.status() == 409 and refusal.text_at("code") == "lapsed"
    }
  })
}

test "a kept member gets a share of the pair of a folder that stays, and the folder keeps its owner" {
  with_server(() => {
    (ann, bo, source, target) = draft_and_final()
    (cy, old_docs, docs) = (join("cy"), ann.folder(source, "Docs"), bo.folder(target, "Docs"))
    (left, _) = (ann.folder(old_docs, "Old"), ann.share(old_docs, cy, "editor"))
    id = ann.merge(source, target, keep: [cy.id], leave: [left])
    _ = ann.confirm(id)
    expect list_at(bo.preview(id), "shares") == [share_entry(docs, cy, "no_access", "editor")]
    expect bo.confirm(id).text_at("status") == "applied"

    expect [old_docs, left, docs].all(item => cy.role_on(item) == "editor")
    for item in [source, old_docs, left] {
      expect ann.role_on(item) == "owner" and bo.role_on(item) == "no_access"
    }
  })
}
