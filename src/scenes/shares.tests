// Giving a share, and ending it.
import keys
import server/scenarios
import ../clients { ids_in, join, open_link }
import ./setup { all_stored, folder_with_bos_file, with_server }

with scenarios
with Keys, keys.KeyChecks = setup.fake_keys()

// ## Giving

test "a share gives its role and no more, until it ends" {
  with_server(() => {
    (ann, bo, cy) = (join("ann"), join("bo"), join("cy"))
    top = ann.folder(none, "Project")
    art = ann.folder(top, "Art")
    logo = ann.file(art, "logo.svg", "c1")
    expect ann.share(art, bo, "viewer").text_at("status") == "applied"
    expect [top, art, logo].map(id => bo.role_on(id)) == ["no_access", "viewer", "viewer"]
    expect bo.get("/shared").int_at("items.0.id") == art
    expect not bo.get("/items/{art}").contains("parent_id")
    expect bo.get("/items/{logo}/members").body
      == `[{"member_id":1,"role":"owner"},{"member_id":2,"role":"viewer"}]`
    expect bo.try_file(art, "x", "c2").status() == 403
    expect bo.delete(logo).status() == 403
    expect bo.rename(logo, "x").status() == 403
    expect bo.replace(logo, from: "c1", to: "x").status() == 403

    _ = ann.share(art, bo, "editor")
    (drafts, sketch) = (bo.folder(art, "Drafts"), bo.file(art, "sketch.svg", "c2"))
    expect bo.share(art, cy, "viewer").status() == 403
    expect bo.delete(art).status() == 403
    expect ann.share(art, ann, "viewer").text_at("code") == "bad_member"

    expect ann.end_share(art, bo).status() == 204
    expect [logo, drafts, sketch].map(id => bo.role_on(id)) == ["no_access", "no_access", "owner"]
    expect bo.rename(sketch, "logo.svg").status() == 403
    expect not bo.get("/changes").contains("logo.svg")
  })
}

test "sharing a colleague's comment waits for them, and they can decline" {
  with_server(() => {
    (ann, bo, cy) = (join("ann"), join("bo"), join("cy"))
    top = ann.folder(none, "Project")
    _ = ann.share(top, bo, "viewer")
    remark = bo.comment(top, "Don't tell Cy")
    position = bo.feed_end()

    asked = ann.share(top, cy, "viewer")
    id = asked.int_at("id")
    expect asked.json_at("waiting_for") == "[{bo.id}]" and cy.role_on(top) == "no_access"
    expect bo.feed_after(position).int_at("changes.0.id") == id
    expect bo.get("/proposals").text_at("items.0.request.type") == "share"
    expect bo.preview(id).json_at("access.0.comments") == "[{remark}]"
    expect not ann.preview(id).contains("shares") and not ann.preview(id).contains("arriving")
    expect cy.preview(id).status() == 404 and cy.get("/proposals").int_at("items.size") == 0
    expect bo.confirm_digest(id, ann.digest(id)).text_at("code") == "preview_changed"

    expect bo.decline(id).status() == 204
    expect bo.preview(id).text_at("code") == "closed" and cy.role_on(top) == "no_access"

    again = ann.share(top, cy, "viewer").int_at("id")
    expect bo.confirm(again).text_at("status") == "applied"
    expect cy.get("/comments/{remark}").text_at("text") == "Don't tell Cy"
  })
}

// ## Ending

test "only an item's owner can end a share that isn't there, and only another member's" {
  with_server(() => {
    (top, [ann, bo, cy, di]) = folder_with_bos_file()
    before = all_stored()
    expect ann.end_share(top, di).status() == 204 and all_stored() == before
    expect ann.http.delete("/items/{top}/shares/99").status() == 404
    expect ann.end_share(top, ann).status() == 404

    // Nobody else's request stops the share that's waiting.
    inner = ann.folder(top, "A")
    _ = bo.comment(inner, "Hello")
    id = ann.share(inner, di, "viewer").int_at("id")
    expect [bo, cy, di].all(person => person.end_share(inner, di).status() == 404)
    expect bo.end_share(inner, bo).status() == 404 and bo.end_share(top, di).status() == 403
    expect bo.confirm(id).text_at("status") == "applied"
  })
}

test "ending a share deletes its member's link to a file that has moved out of their sight" {
  with_server(() => {
    (ann, bo) = (join("ann"), join("bo"))
    top = ann.folder(none, "T")
    (shared, hidden) = (ann.folder(top, "A"), ann.folder(top, "Private"))
    (file, source) = (ann.file(shared, "f", "c1"), bo.folder(none, "S"))
    (anns_link, _) = (ann.link(file), ann.share(shared, bo, "editor"))
    (own_link, folded_link) =
      (bo.link(bo.file(shared, "b", "c2")), bo.link(bo.file(source, "f", "c1")))
    id = bo.merge(source, shared)
    _ = bo.confirm(id)
    expect ann.confirm(id).text_at("status") == "applied"

    expect ann.end_share(file, bo).status() == 204 and ann.move(file, hidden).status() == 204
    expect open_link(folded_link).status() == 200
    expect ann.end_share(shared, bo).status() == 204 and open_link(folded_link).status() == 404
    expect open_link(own_link).status() == 200 and open_link(anns_link).status() == 200
  })
}

test "lowering a share or deleting its item leaves a link, and ending any share in the tree doesn't" {
  with_server(() => {
    (ann, bo) = (join("ann"), join("bo"))
    top = ann.folder(none, "T")
    (shared, hidden) = (ann.folder(top, "A"), ann.folder(top, "Private"))
    (file, source) = (ann.file(shared, "f", "c1"), bo.folder(none, "S"))
    (token, _) = (bo.link(bo.file(source, "f", "c1")), ann.share(shared, bo, "editor"))
    id = bo.merge(source, shared)
    _ = (bo.confirm(id), ann.confirm(id))
    expect ann.end_share(file, bo).status() == 204 and ann.move(file, hidden).status() == 204

    expect ann.share(shared, bo, "viewer").text_at("status") == "applied"
    expect open_link(token).status() == 200
    expect ann.delete(shared).status() == 204 and open_link(token).status() == 200
    expect ann.end_share(top, bo).status() == 204 and open_link(token).status() == 404
  })
}

test "someone whose share has ended still follows the file that they added, until it's deleted" {
  with_server(() => {
    (ann, bo) = (join("ann"), join("bo"))
    top = ann.folder(none, "T")
    _ = ann.share(top, bo, "editor")
    plan = bo.file(top, "plan.txt", "c1")
    _ = (ann.end_share(top, bo), ann.replace(plan, from: "c1", to: "c2"))
    remark = ann.comment(plan, "Better")

    seen = bo.get("/items/{plan}")
    expect seen.text_at("content_id") == "c2" and seen.text_at("role") == "owner"
    expect not seen.contains("parent_id") and ids_in(bo.get("/items/{plan}/comments")) == [remark]

    expect ann.delete(plan).status() == 204
    own = ann.file(top, "plan.txt", "c2")
    expect [plan, own].all(id => bo.get("/items/{id}").status() == 404)
  })
}
