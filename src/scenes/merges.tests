// Asking for a merge, and what each person's preview has.
import keys
import server/scenarios
import ../audit
import ../clients { join, list_at, open_link }
import ./setup {
  add_docs_and_art, draft_and_final, force, incoming_entry, requests_shown, share_entry,
  two_of_anns, with_server,
}

with scenarios
with Keys, keys.KeyChecks = setup.fake_keys()

// ## From the request to the feed

test "a merge is previewed, confirmed by each owner, and then told to each member" {
  with_server(() => {
    (ann, source, target) = two_of_anns()
    (bo, cy) = (join("bo"), join("cy"))
    _ = (ann.share(source, bo, "editor"), ann.share(target, cy, "viewer"))
    (old_art, art) = (ann.folder(source, "ART"), ann.folder(target, "Art"))
    (old_logo, logo) = (ann.file(old_art, "old.svg", "c1"), ann.file(art, "logo.svg", "c1"))
    (plan, _) = (ann.file(source, "Plan.txt", "c2"), ann.file(target, "plan.txt", "c3"))
    remark = bo.comment(old_logo, "Too blue")
    (folded_link, renamed_link) = (ann.link(old_logo), ann.link(plan))
    ann.star(old_logo)
    positions = [ann, bo, cy].map(person => person.feed_end())

    id = ann.merge(source, target)
    preview = ann.preview(id)
    expect list_at(preview, "steps") == [
      `{"action":"pair","id":1,"name":"Draft","into_id":2}`,
      `{"action":"pair","id":3,"name":"ART","into_id":4}`,
      `{"action":"fold","id":5,"name":"old.svg","into_id":6}`,
      `{"action":"rename","id":7,"name":"Plan.txt","into_id":2,"new_name":"Plan (2).txt"}`,
    ]
    expect [0, 1, 2].map(i => preview.json_at("access.{i}")) == [
      `{"member_id":2,"before":"editor","after":"no_access","folders":[1,3],"files":[5,7],"comments":[]}`,
      `{"member_id":3,"before":"no_access","after":"viewer","folders":[1,3],"files":[5,7],"comments":[9]}`,
      `{"link_id":1,"before":"no_access","after":"viewer","folders":[],"files":[6],"comments":[]}`,
    ]
    expect preview.int_at("access.size") == 3 and bo.preview(id).status() == 404

    expect ann.confirm(id).json_at("waiting_for") == "[{bo.id}]"
    expect ann.names_in(source) == ["ART", "Plan.txt"] and cy.role_on(plan) == "no_access"
    expect bo.preview(id).json_at("steps") == "[]" and bo.preview(id).int_at("access.size") == 1
    expect bo.confirm(id).text_at("status") == "applied"

    expect ann.role_on(source) == "no_access"
    expect cy.names_in(target) == ["Art", "Plan (2).txt", "plan.txt"]
      and cy.names_in(art) == ["logo.svg"]
    expect cy.get("/items/{logo}/comments").int_at("items.0.id") == remark
    expect ann.get("/starred").int_at("items.0.id") == logo
    expect open_link(folded_link).text_at("content_id") == "c1"
    expect open_link(renamed_link).text_at("content_id") == "c2"

    expect ann.feed_after(positions[0]).contains(`{"type":"removed","id":5,"merged_into":6}`)
    told_bo = bo.feed_after(positions[1])
    expect told_bo.contains(`{"type":"removed","id":5}`) and not told_bo.contains("Plan (2).txt")
    told_cy = cy.feed_after(positions[2])
    expect [0, 1].map(i => told_cy.int_at("changes.{i}.id")) == [plan, remark]
    expect told_cy.int_at("changes.size") == 2
  })
}

test "a merge needs an owner of one folder who edits the other, and both owners' word" {
  with_server(() => {
    (ann, bo, cy) = (join("ann"), join("bo"), join("cy"))
    (source, target) = (ann.folder(none, "Draft"), bo.folder(none, "Final"))
    art = ann.folder(source, "Art")
    expect ann.try_merge(source, target).status() == 404
    _ = bo.share(target, ann, "viewer")
    expect ann.try_merge(source, target).status() == 403
    _ = (
      bo.share(target, ann, "editor"),
      bo.share(target, cy, "editor"),
      ann.share(source, cy, "editor"),
    )
    expect cy.try_merge(source, target).status() == 403
    for (from, into) in [(source, source), (source, art), (art, source)] {
      expect ann.try_merge(from, into).text_at("code") == "nested"
    }

    id = ann.merge(source, target)
    expect ann.confirm(id).json_at("waiting_for") == "[{bo.id}]"
    expect not bo.preview(id).contains("Art")
    digest = bo.digest(id)

    _ = bo.end_share(target, ann)
    expect bo.confirm_digest(id, digest).text_at("code") == "lapsed"
    _ = bo.share(target, ann, "editor")
    expect bo.confirm(id).text_at("status") == "applied"
    expect bo.role_on(art) == "owner" and ann.role_on(art) == "editor"
  })
}

test "a merge that shares a colleague's file waits for them, and they can decline" {
  with_server(() => {
    (ann, bo, source, target) = draft_and_final()
    di = join("di")
    _ = bo.share(target, di, "editor")
    (_, kept) = (ann.file(source, "f", "c1"), di.file(target, "g", "c1"))
    (id, before) = (ann.merge(source, target), audit.stored_catalog())
    expect ann.confirm(id).json_at("waiting_for") == "[{bo.id},{di.id}]"

    preview = di.preview(id)
    expect preview.json_at("shares") == "[{share_entry(kept, ann, "no_access", "editor")}]"
    expect preview.json_at("access") == "[]" and not preview.contains("arriving")
    expect bo.confirm(id).text_at("status") == "open"
    expect di.decline(id).status() == 204
    expect audit.stored_catalog() == before
  })
}

test "a proposal from before the lists has neither, and can still be applied" {
  with_server(() => {
    (ann, source, target) = two_of_anns()
    (id, request) = (ann.merge(source, target), `{"type":"merge","source_id":1,"target_id":2}`)
    _ = force("update proposal set request = {request}")
    expect ann.confirm(id).text_at("status") == "applied"
    expect requests_shown(ann, id).all(shown => shown == request)
  })
}

// ## `shares`

test "a share that a fold creates is previewed, even if its member has that role already" {
  with_server(() => {
    (ann, bo, source, target) = draft_and_final()
    (_, kept) = (ann.file(source, "f", "c1"), bo.file(target, "g", "c1"))
    id = ann.merge(source, target)
    expect ann.confirm(id).json_at("waiting_for") == "[{bo.id}]"

    entry = share_entry(kept, ann, "no_access", "editor")
    for person in [ann, bo] { expect person.preview(id).json_at("shares") == "[{entry}]" }
    expect bo.preview(id).json_at("arriving") == `{"folders":0,"files":0,"comments":0}`
    expect bo.confirm(id).text_at("status") == "applied"
    expect bo.get("/items/{kept}/members").json_at("0")
      == `{"member_id":1,"role":"editor","share":"editor"}`
  })
}

test "a share that a fold raises is previewed, and one that stays the same isn't" {
  role = each("viewer", "editor")
  with_server(() => {
    (ann, bo, source, target) = draft_and_final()
    (_, kept) = (ann.file(source, "f", "c1"), bo.file(target, "g", "c1"))
    _ = bo.share(kept, ann, role)
    id = ann.merge(source, target)
    _ = ann.confirm(id)

    entries = if role == "viewer" { share_entry(kept, ann, "viewer", "editor") } else { "" }
    for person in [ann, bo] { expect person.preview(id).json_at("shares") == "[{entries}]" }
  })
}

test "a folded file's shares are previewed in order, and their members aren't asked" {
  with_server(() => {
    (ann, bo, source, target) = draft_and_final()
    cy = join("cy")
    (folded, kept) = (ann.file(source, "f", "c1"), bo.file(target, "g", "c1"))
    _ = ann.share(folded, cy, "viewer")
    id = ann.merge(source, target)
    expect ann.confirm(id).json_at("waiting_for") == "[{bo.id}]"

    preview = bo.preview(id)
    entries = [
      share_entry(kept, ann, "no_access", "editor"),
      share_entry(kept, cy, "no_access", "viewer"),
    ]
    expect preview.json_at("shares") == "[{entries.join(",")}]"
    expect preview.json_at("access")
      == `[{"member_id":3,"before":"no_access","after":"viewer","folders":[],"files":[4],"comments":[]}]`
    expect cy.preview(id).status() == 404
  })
}

test "the source's owner isn't shown a share of a file that they can't see" {
  with_server(() => {
    (ann, bo) = (join("ann"), join("bo"))
    (source, target) = (ann.folder(none, "Draft"), bo.folder(none, "Final"))
    _ = ann.share(source, bo, "editor")
    (_, kept) = (ann.file(source, "f", "c1"), bo.file(target, "g", "c1"))
    id = bo.merge(source, target)
    _ = bo.confirm(id)
    expect bo.preview(id).int_at("shares.size") == 1 and ann.preview(id).json_at("shares") == "[]"

    _ = bo.share(kept, ann, "viewer")
    expect ann.preview(id).json_at("shares") == "[{share_entry(kept, ann, "viewer", "editor")}]"
  })
}

// ## `arriving` and `incoming_shares`

test "the target's owner is told how much arrives unseen, and not what it is" {
  with_server(() => {
    (ann, bo, source, target) = draft_and_final()
    _ = ann.comment(add_docs_and_art(ann, bo, source, target), "Too long")
    id = ann.merge(source, target)
    _ = ann.confirm(id)

    expect bo.preview(id).body.cut(',').1
      == `"waiting_for":[2],"steps":[],"access":[],"shares":[{"item_id":11,"member_id":1,"before":"no_access","after":"editor"}],"arriving":{"folders":1,"files":2,"comments":2},"incoming_shares":[]}`
    expect not ann.preview(id).contains("arriving")
  })
}

test "someone who owns it all is shown no shares, and nothing arriving unseen" {
  with_server(() => {
    (ann, source, target) = two_of_anns()
    _ = (ann.file(source, "f", "c1"), ann.file(source, "h", "c2"), ann.file(target, "g", "c1"))
    id = ann.merge(source, target)
    expect ann.preview(id).json_at("shares") == "[]"
    expect ann.preview(id).json_at("arriving") == `{"folders":0,"files":0,"comments":0}`
    expect ann.confirm(id).text_at("status") == "applied"
  })
}

test "what the target's owner can see already isn't counted, even in a hidden folder" {
  with_server(() => {
    (ann, bo, source, target) = draft_and_final()
    art = ann.folder(source, "Art")
    (seen, _) = (ann.file(art, "a", "c1"), ann.file(art, "b", "c2"))
    _ = (ann.comment(seen, "Seen"), ann.comment(source, "Unseen"), ann.share(seen, bo, "viewer"))
    id = ann.merge(source, target)
    _ = ann.confirm(id)
    expect bo.preview(id).json_at("arriving") == `{"folders":1,"files":1,"comments":1}`
  })
}

test "the target's owner is told of other members' shares of just the folders that become theirs" {
  with_server(() => {
    (ann, bo, cy, di) = (join("ann"), join("bo"), join("cy"), join("di"))
    (target, source) = (ann.folder(none, "T"), bo.folder(none, "S"))
    _ = (ann.folder(target, "Art"), ann.share(target, bo, "editor"))
    [art, old_things, invoices] =
      ["Art", "Old", "Invoices"].map(name => bo.folder(source, name)) else panic("there are three")
    (paid, due) = (bo.folder(invoices, "Paid"), bo.folder(invoices, "Due"))
    file = bo.file(invoices, "f", "c1")
    for item in [paid, due] { _ = bo.share(item, di, "editor") }
    for item in [source, art, old_things, file] { _ = bo.share(item, cy, "editor") }
    _ = (bo.share(invoices, di, "viewer"), bo.share(paid, cy, "viewer"))
    _ = bo.share(due, ann, "viewer")
    id = bo.merge(source, target, leave: [old_things])
    _ = bo.confirm(id)
    expect list_at(ann.preview(id), "incoming_shares") == [
      incoming_entry(cy, "viewer", 1),
      incoming_entry(di, "viewer", 1),
      incoming_entry(di, "editor", 2),
    ]

    own = ann.folder(none, "U")
    _ = ann.share(ann.folder(own, "Inner"), di, "editor")
    expect ann.preview(ann.merge(own, target)).json_at("incoming_shares") == "[]"
  })
}
