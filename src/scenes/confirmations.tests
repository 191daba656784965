// When a confirmation stops counting.
import codec
import keys
import sha256
import server/scenarios
import ../clients { join, list_at, verdict }
import ./setup {
  add_docs_and_art, draft_and_final, folder_with_bos_file, force, incoming_entry,
  merge_that_passes_a_share, two_of_anns, with_server,
}

with scenarios
with Keys, keys.KeyChecks = setup.fake_keys()

// ## Its preview has changed

test "a confirmation doesn't cover someone who joins the target afterward" {
  with_server(() => {
    (ann, source, target) = two_of_anns()
    (bo, cy, di) = (join("bo"), join("cy"), join("di"))
    _ = (ann.share(source, bo, "editor"), ann.share(target, cy, "viewer"))
    secret = bo.file(source, "secret.txt", "c1")
    id = ann.merge(source, target)
    _ = ann.confirm(id)
    seen_by_bo = bo.digest(id)

    _ = ann.share(target, di, "viewer")
    expect bo.confirm_digest(id, seen_by_bo).text_at("code") == "preview_changed"
    position = ann.feed_end()
    expect bo.confirm(id).text_at("status") == "open" and di.role_on(secret) == "no_access"
    expect ann.feed_after(position).int_at("changes.0.id") == id

    _ = ann.end_share(target, cy)
    expect ann.confirm(id).json_at("waiting_for") == "[{bo.id}]"
    expect bo.confirm(id).text_at("status") == "applied" and di.role_on(secret) == "viewer"
  })
}

test "a confirmation doesn't cover a share that wasn't in its preview" {
  with_server(() => {
    (ann, bo, source, target) = draft_and_final()
    (cy, di) = (join("cy"), join("di"))
    _ = (bo.share(target, cy, "viewer"), bo.share(target, di, "editor"))
    (folded, _) = (ann.file(source, "f", "c1"), di.file(target, "g", "c1"))
    id = ann.merge(source, target)
    _ = ann.confirm(id)
    digest = di.digest(id)
    _ = di.confirm_digest(id, digest)

    _ = ann.share(folded, cy, "viewer")  // Cy sees Di's file already, so only `shares` shows this.
    expect ann.confirm(id).json_at("waiting_for") == "[{bo.id},{di.id}]"
    expect di.confirm_digest(id, digest).text_at("code") == "preview_changed"
    expect bo.confirm(id).text_at("status") == "open"
    expect di.confirm(id).text_at("status") == "applied"
  })
}

test "a confirmation doesn't cover a file that's added to the source afterward" {
  with_server(() => {
    (ann, bo, source, target) = draft_and_final()
    cy = join("cy")
    _ = ann.share(source, cy, "viewer")
    _ = cy.comment(add_docs_and_art(ann, bo, source, target), "Too long")
    id = ann.merge(source, target)
    _ = ann.confirm(id)
    digest = bo.digest(id)
    expect bo.confirm_digest(id, digest).text_at("status") == "open"

    _ = ann.file(source, "new.txt", "c4")
    expect ann.confirm(id).json_at("waiting_for") == "[{bo.id},{cy.id}]"
    refusal = bo.confirm_digest(id, digest)
    expect refusal.status() == 409 and refusal.text_at("code") == "preview_changed"
    expect bo.preview(id).json_at("arriving") == `{"folders":1,"files":3,"comments":2}`
  })
}

test "a confirmation doesn't cover a share that's added to an arriving folder afterward" {
  with_server(() => {
    (ann, bo, _, di) = (join("ann"), join("bo"), join("cy"), join("di"))
    (target, source) = (ann.folder(none, "T"), bo.folder(none, "S"))
    (invoices, _) = (bo.folder(source, "Invoices"), ann.share(target, bo, "editor"))
    id = bo.merge(source, target)
    _ = bo.confirm(id)
    first = ann.preview(id)

    _ = bo.share(invoices, di, "editor")
    expect verdict(ann.confirm_digest(id, first.text_at("digest"))) == "409 preview_changed"
    expect first.json_at("incoming_shares") == "[]"
    expect list_at(ann.preview(id), "incoming_shares") == [incoming_entry(di, "editor", 1)]
    expect not bo.preview(id).contains("incoming_shares")
    expect ann.confirm(id).text_at("status") == "applied" and di.role_on(invoices) == "editor"
  })
}

test "a confirmation from before `incoming_shares` counts just if no share comes with a folder" {
  is_shared = each(false, true)
  with_server(() => {
    (ann, bo, source, target) = draft_and_final()
    (cy, invoices) = (join("cy"), ann.folder(source, "Invoices"))
    if is_shared { _ = ann.share(invoices, cy, "editor") }
    id = ann.merge(source, target)
    _ = ann.confirm(id)
    preview = `{"steps":[],"access":[],"shares":[],"arriving":{"folders":1,"files":0,"comments":0}}`
    digest = codec.hex(sha256.sha256(preview))
    _ = force("update party set digest = {digest} where member_id = {bo.id} and proposal_id = {id}")
    expect ann.confirm(id).text_at("status") == if is_shared { "open" } else { "applied" }
  })
}

// ## A share that it covers has been set or ended

test "a proposal that was left open doesn't bring back a share that was ended since" {
  with_server(() => {
    (ann, bo, cy) = (join("ann"), join("bo"), join("cy"))
    top = ann.folder(none, "Project")
    _ = (ann.share(top, bo, "viewer"), bo.comment(top, "Hello"))
    (first, second) = (ann.share(top, cy, "editor"), ann.share(top, cy, "editor"))
    expect bo.confirm(second.int_at("id")).text_at("status") == "applied"
    expect ann.end_share(top, cy).status() == 204

    (id, position) = (first.int_at("id"), ann.feed_end())
    expect bo.confirm(id).text_at("status") == "open" and cy.role_on(top) == "no_access"
    expect ann.feed_after(position).int_at("changes.0.id") == id
    expect ann.confirm(id).text_at("status") == "applied" and cy.role_on(top) == "editor"
  })
}

test "a share that's ended while it waits isn't made until its item's owner confirms again" {
  is_by_merge = each(false, true)
  with_server(() => {
    (top, [ann, bo, cy, _]) = folder_with_bos_file()
    id = if is_by_merge {
      source = ann.folder(none, "S")
      _ = ann.share(source, cy, "viewer")
      merge = ann.merge(source, top, keep: [cy.id])
      _ = ann.confirm(merge)
      merge
    } else {
      ann.share(top, cy, "viewer").int_at("id")
    }

    ended = ann.end_share(top, cy)
    expect bo.confirm(id).text_at("status") == "open" and cy.get("/items/{top}").status() == 404
    expect ended.status() == 204
    expect ann.confirm(id).text_at("status") == "applied" and cy.role_on(top) == "viewer"
  })
}

test "a fold doesn't bring back a share that its file's owner gave and ended after confirming" {
  (is_ended_by_di, is_from_before_turns) = (each(false, true), each(false, true))
  with_server(() => {
    (id, kept, [ann, bo, di, ed]) = merge_that_passes_a_share()
    if is_from_before_turns { _ = force("update party set turn = default") }
    _ = bo.share(kept, di, "viewer")
    ender = if is_ended_by_di { di } else { bo }
    expect ender.end_share(kept, di).status() == 204
    expect ann.preview(id).json_at("waiting_for") == "[{bo.id},{ed.id}]"

    position = bo.feed_end()
    expect ed.confirm(id).text_at("status") == "open" and di.role_on(kept) == "no_access"
    expect bo.feed_after(position).int_at("changes.0.id") == id
    expect bo.confirm(id).text_at("status") == "applied" and di.role_on(kept) == "viewer"
  })
}

test "a share that a merge would raise needs a new word once it's set, even to what it was" {
  with_server(() => {
    (id, kept, [ann, bo, _, ed]) = merge_that_passes_a_share()
    _ = (bo.share(kept, ann, "viewer"), ann.confirm(id), bo.confirm(id))
    expect ann.preview(id).json_at("waiting_for") == "[{ed.id}]"
    _ = bo.share(kept, ann, "viewer")
    expect ann.preview(id).json_at("waiting_for") == "[{bo.id},{ed.id}]"
  })
}

test "a confirmation outlasts a share that the merge wouldn't make" {
  is_from_before_turns = each(false, true)
  with_server(() => {
    (id, kept, [_, bo, _, ed]) = merge_that_passes_a_share()
    if is_from_before_turns { _ = force("update party set turn = default") }
    _ = (bo.share(kept, ed, "viewer"), bo.end_share(kept, ed))
    expect ed.confirm(id).text_at("status") == "applied"
  })
}
