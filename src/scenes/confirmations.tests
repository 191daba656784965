// When a confirmation stops counting.
import codec
import keys
import sha256
import server/scenarios
import ../clients { Person, join, list_at, verdict }
import ./setup {
  add_docs_and_art, draft_and_final, folder_with_bos_file, force, incoming_entry,
  merge_that_passes_a_share, two_of_anns, with_server,
}

with scenarios
with Keys, keys.KeyChecks = setup.fake_keys()

// ## Its preview has changed

test "a confirmation doesn't cover someone who joins the target afterward" {
  with_server(() => {
    (ann, source, target) = two_of_anns()
    (bo, cy, di) = (join("bo"), join("cy"), join("di"))
    _ = (ann.share(source, bo, "editor"), ann.share(target, cy, "viewer"))
    secret = bo.file(source, "secret.txt", "c1")
    id = ann.merge(source, target)
    _ = ann.confirm(id)
    seen_by_bo = bo.digest(id)

    _ = ann.share(target, di, "viewer")
    expect bo.confirm_digest(id, seen_by_bo).text_at("code") == "preview_changed"
    position = ann.feed_end()
    expect bo.confirm(id).text_at("status") == "open" and di.role_on(secret) == "no_access"
    expect ann.feed_after(position).int_at("changes.0.id") == id

    _ = ann.end_share(target, cy)
    expect ann.confirm(id).json_at("waiting_for") == "[{bo.id}]"
    expect bo.confirm(id).text_at("status") == "applied" and di.role_on(secret) == "viewer"
  })
}

test "a confirmation doesn't cover a share that wasn't in its preview" {
  with_server(() => {
    (ann, bo, source, target) = draft_and_final()
    (cy, di) = (join("cy"), join("di"))
    _ = (bo.share(target, cy, "viewer"), bo.share(target, di, "editor"))
    (folded, _) = (ann.file(source, "f", "c1"), di.file(target, "g", "c1"))
    id = ann.merge(source, target)
    _ = ann.confirm(id)
    digest = di.digest(id)
    _ = di.confirm_digest(id, digest)

    _ = ann.share(folded, cy, "viewer")  // Cy sees Di's file already, so only `shares` shows this.
    expect ann.confirm(id).json_at("waiting_for") == "[{bo.id},{di.id}]"
    expect di.confirm_digest(id, digest).text_at("code") == "preview_changed"
    expect bo.confirm(id).text_at("status") == "open"
    expect di.confirm(id).text_at("status") == "applied"
  })
}

test "a confirmation doesn't cover a file that's added to the source afterward" {
  with_server(() => {
    (ann, bo, source, target) = draft_and_final()
    cy = join("cy")
    _ = ann.share(source, cy, "viewer")
    _ = cy.comment(add_docs_and_art(ann, bo, source, target), "Too long")
    id = ann.merge(source, target)
    _ = ann.confirm(id)
    digest = bo.digest(id)
    expect bo.confirm_digest(id, digest).text_at("status") == "open"

    _ = ann.file(source, "new.txt", "c4")
    expect ann.confirm(id).json_at("waiting_for") == "[{bo.id},{cy.id}]"
    refusal = bo.confirm_digest(id, digest)
    expect refusal.status() == 409 and refusal.text_at("code") == "preview_changed"
    expect bo.preview(id).json_at("arriving") == `{"folders":1,"files":3,"comments":2}`
  })
}

test "a confirmation doesn't cover a share that's added to an arriving folder afterward" {
  with_server(() => {
    (ann, bo, _, di) = (join("ann"), join("bo"), join("cy"), join("di"))
    (target, source) = (ann.folder(none, "T"), bo.folder(none, "S"))
    (invoices, _) = (bo.folder(source, "Invoices"), ann.share(target, bo, "editor"))
    id = bo.merge(source, target)
    _ = bo.confirm(id)
    first = ann.preview(id)

    _ = bo.share(invoices, di, "editor")
    expect verdict(ann.confirm_digest(id, first.text_at("digest"))) == "409 preview_changed"
    expect first.json_at("incoming_shares") == "[]"
    expect list_at(ann.preview(id), "incoming_shares") == [incoming_entry(di, "editor", 1)]
    expect not bo.preview(id).contains("incoming_shares")
    expect ann.confirm(id).text_at("status") == "applied" and di.role_on(invoices) == "editor"
  })
}

test "a confirmation stands if a share only goes from one arriving folder to another" {
  with_server(() => {
    (ann, bo, _, di) = (join("ann"), join("bo"), join("cy"), join("di"))
    (target, source) = (ann.folder(none, "T"), bo.folder(none, "S"))
    (x, y) = (bo.folder(source, "X"), bo.folder(source, "Y"))
    _ = (ann.share(target, bo, "editor"), bo.share(x, di, "editor"))
    id = bo.merge(source, target)
    _ = bo.confirm(id)
    digest = ann.digest(id)
    expect digest == "2e8087b6b220f06c1adf6efb2a705d45b7cbd914887240da7f82aa6e721e5216"

    _ = (bo.end_share(x, di), bo.share(y, di, "editor"))
    expect ann.digest(id) == digest and ann.confirm(id).text_at("status") == "applied"
    expect di.role_on(y) == "editor" and di.get("/items/{x}").status() == 404
  })
}

// Stored confirmations would stop counting if this changed.
test "a share's digest is of its steps, its changes in access and an empty list of shares" {
  with_server(() => {
    (top, [ann, bo, cy, _]) = folder_with_bos_file()
    id = ann.share(top, cy, "viewer").int_at("id")
    parts = `"steps":[],"access":[{"member_id":3,"before":"no_access","after":"viewer","folders":[],"files":[2],"comments":[]}]`
    digest = codec.hex(sha256.sha256("\{{parts},\"shares\":[]}"))
    expect bo.preview(id).body == "\{\"digest\":\"{digest}\",\"waiting_for\":[2],{parts}}"
  })
}

test "someone who's no longer needed for a merge has an empty preview of it" {
  with_server(() => {
    (ann, bo, source, target) = draft_and_final()
    cy = join("cy")
    _ = ann.share(source, cy, "viewer")
    (remark, id) = (cy.comment(source, "Hello"), ann.merge(source, target))
    _ = (ann.confirm(id), ann.delete_comment(remark))
    parts = `"steps":[],"access":[],"shares":[]`
    digest = codec.hex(sha256.sha256("\{{parts}}"))
    expect cy.preview(id).body == "\{\"digest\":\"{digest}\",\"waiting_for\":[],{parts}}"
    expect ann.preview(id).json_at("waiting_for") == "[{ann.id},{bo.id}]"
  })
}

test "a confirmation from before `incoming_shares` counts just if no share comes with a folder" {
  is_shared = each(false, true)
  with_server(() => {
    (ann, bo, source, target) = draft_and_final()
    (cy, invoices) = (join("cy"), ann.folder(source, "Invoices"))
    if is_shared { _ = ann.share(invoices, cy, "editor") }
    id = ann.merge(source, target)
    _ = ann.confirm(id)
    preview = `{"steps":[],"access":[],"shares":[],"arriving":{"folders":1,"files":0,"comments":0}}`
    digest = codec.hex(sha256.sha256(preview))
    _ = force("update party set digest = {digest} where member_id = {bo.id} and proposal_id = {id}")
    expect ann.confirm(id).text_at("status") == if is_shared { "open" } else { "applied" }
  })
}

// ## A share that it covers has been set or ended

test "a proposal that was left open doesn't bring back a share that was ended since" {
  with_server(() => {
    (ann, bo, cy) = (join("ann"), join("bo"), join("cy"))
    top = ann.folder(none, "Project")
    _ = (ann.share(top, bo, "viewer"), bo.comment(top, "Hello"))
    (first, second) = (ann.share(top, cy, "editor"), ann.share(top, cy, "editor"))
    expect bo.confirm(second.int_at("id")).text_at("status") == "applied"
    expect ann.end_share(top, cy).status() == 204

    (id, position) = (first.int_at("id"), ann.feed_end())
    expect bo.confirm(id).text_at("status") == "open" and cy.role_on(top) == "no_access"
    expect ann.feed_after(position).int_at("changes.0.id") == id
    expect ann.confirm(id).text_at("status") == "applied" and cy.role_on(top) == "editor"
  })
}

test "a share that's ended while it waits isn't made until its item's owner confirms again" {
  is_by_merge = each(false, true)
  with_server(() => {
    (top, [ann, bo, cy, _]) = folder_with_bos_file()
    id = if is_by_merge {
      source = ann.folder(none, "S")
      _ = ann.share(source, cy, "viewer")
      merge = ann.merge(source, top, keep: [cy.id])
      _ = ann.confirm(merge)
      merge
    } else {
      ann.share(top, cy, "viewer").int_at("id")
    }

    ended = ann.end_share(top, cy)
    expect bo.confirm(id).text_at("status") == "open" and cy.get("/items/{top}").status() == 404
    expect ended.status() == 204
    expect ann.confirm(id).text_at("status") == "applied" and cy.role_on(top) == "viewer"
  })
}

test "a fold doesn't bring back a share that its file's owner gave and ended after confirming" {
  (is_ended_by_di, is_from_before_turns) = (each(false, true), each(false, true))
  with_server(() => {
    (id, kept, [ann, bo, di, ed]) = merge_that_passes_a_share()
    if is_from_before_turns { _ = force("update party set turn = default") }
    _ = bo.share(kept, di, "viewer")
    ender = if is_ended_by_di { di } else { bo }
    expect ender.end_share(kept, di).status() == 204
    expect ann.preview(id).json_at("waiting_for") == "[{bo.id},{ed.id}]"

    position = bo.feed_end()
    expect ed.confirm(id).text_at("status") == "open" and di.role_on(kept) == "no_access"
    expect bo.feed_after(position).int_at("changes.0.id") == id
    expect bo.confirm(id).text_at("status") == "applied" and di.role_on(kept) == "viewer"
  })
}

test "a share that a merge would raise needs a new word once it's set, even to what it was" {
  with_server(() => {
    (id, kept, [ann, bo, _, ed]) = merge_that_passes_a_share()
    _ = (bo.share(kept, ann, "viewer"), ann.confirm(id), bo.confirm(id))
    expect ann.preview(id).json_at("waiting_for") == "[{ed.id}]"
    _ = bo.share(kept, ann, "viewer")
    expect ann.preview(id).json_at("waiting_for") == "[{bo.id},{ed.id}]"
  })
}

test "a confirmation outlasts a share that the merge wouldn't make" {
  is_from_before_turns = each(false, true)
  with_server(() => {
    (id, kept, [_, bo, _, ed]) = merge_that_passes_a_share()
    if is_from_before_turns { _ = force("update party set turn = default") }
    _ = (bo.share(kept, ed, "viewer"), bo.end_share(kept, ed))
    expect ed.confirm(id).text_at("status") == "applied"
  })
}

// Bo and Di are editors of Ann's T, and each has a file in it.
fn folder_with_two_editors() -> (Int, [Person; 4]) {
  (top, [ann, bo, cy, di]) = folder_with_bos_file()
  _ = (bo.confirm(ann.share(top, di, "editor").int_at("id")), di.file(top, "d", "c2"))
  (top, [ann, bo, cy, di])
}

// Returns the types of the entries that each person gets while `act` runs.
fn told_during(people: [Person], act: fn()) -> List<List<Text>> {
  positions = people.map(person => person.feed_end())
  act()
  List.filled_by(people.size, i => {
    page = people[i].feed_after(positions[i])
    List.filled_by(page.int_at("changes.size"), at => page.text_at("changes.{at}.type"))
  })
}

test "ending a share voids everyone's confirmation of that share" {
  with_server(() => {
    (top, [ann, bo, cy, di]) = folder_with_two_editors()
    id = ann.share(top, cy, "viewer").int_at("id")
    _ = bo.confirm(id)
    expect ann.preview(id).json_at("waiting_for") == "[{di.id}]"

    _ = ann.end_share(top, cy)
    expect ann.preview(id).json_at("waiting_for") == "[{ann.id},{bo.id},{di.id}]"
    told = told_during([ann, bo], () => { expect di.confirm(id).text_at("status") == "open" })
    expect told == [["proposal"], ["proposal"]]
  })
}

test "ending a share voids only its item's owner's confirmation of a merge that would make it" {
  with_server(() => {
    (top, [ann, bo, cy, di]) = folder_with_two_editors()
    source = ann.folder(none, "S")
    _ = ann.share(source, cy, "viewer")
    id = ann.merge(source, top, keep: [cy.id])
    _ = (ann.confirm(id), bo.confirm(id))

    _ = ann.end_share(top, cy)
    expect ann.preview(id).json_at("waiting_for") == "[{ann.id},{di.id}]"
    [told_ann, told_bo] =
      told_during([ann, bo], () => { _ = di.confirm(id) }) else panic("there are two")
    expect told_ann == ["proposal"] and told_bo.is_empty()
  })
}

test "ending a share of a folder doesn't stop a waiting share of the folder above it" {
  with_server(() => {
    (ann, bo, cy) = (join("ann"), join("bo"), join("cy"))
    top = ann.folder(none, "T")
    inner = ann.folder(top, "A")
    _ = (ann.share(top, bo, "editor"), bo.file(inner, "b", "c1"))
    id = ann.share(top, cy, "viewer").int_at("id")
    expect ann.end_share(inner, cy).status() == 204
    expect bo.confirm(id).text_at("status") == "applied" and cy.role_on(inner) == "viewer"
  })
}

// Ann's folder X passes to Ed by one merge, and back by another, while her share of it waits.
test "a share that's ended while its folder is someone else's voids only the requester's word" {
  (is_ended_before, is_ended_after) = (each(false, true), each(false, true))
  with_server(() => {
    (ann, bo, cy, di, ed) = (join("ann"), join("bo"), join("cy"), join("di"), join("ed"))
    (first, eds) = (ann.folder(none, "First"), ed.folder(none, "Ed's"))
    x = ann.folder(first, "X")
    _ = (ed.share(eds, ann, "editor"), ann.share(x, bo, "viewer"), ann.share(x, di, "viewer"))
    _ = (bo.comment(x, "Hello"), di.comment(x, "Hello"))
    id = ann.share(x, cy, "viewer").int_at("id")
    _ = bo.confirm(id)
    if is_ended_before { _ = ann.end_share(x, cy) }

    away = ann.merge(first, eds)
    for person in [ann, bo, di, ed] { _ = person.confirm(away) }
    expect ed.end_share(x, cy).status() == 204
    back = ann.merge(eds, ann.folder(none, "Last"))
    for person in [ann, ed] { _ = person.confirm(back) }
    if is_ended_after { _ = ann.end_share(x, cy) }

    expect ann.preview(id).json_at("waiting_for")
      == if is_ended_before or is_ended_after {
        "[{ann.id},{bo.id},{di.id}]"
      } else {
        "[{ann.id},{di.id}]"
      }
  })
}

// These are the rows that an older version left when it ended the share.
test "a confirmation that was stored as void doesn't count, and its member is asked again" {
  is_void = each(false, true)
  with_server(() => {
    (top, [ann, bo, cy, di]) = folder_with_two_editors()
    id = ann.share(top, cy, "viewer").int_at("id")
    _ = bo.confirm(id)
    _ = force("""
      insert into share_decision (node_id, member_id, turn) values ({top}, {cy.id}, nextval('turns'))
      """)
    if is_void {
      _ = force("update party set digest = 'void' where digest is not null")
    }

    [told_ann, told_bo] =
      told_during([ann, bo], () => { _ = di.confirm(id) }) else panic("there are two")
    expect told_ann == ["proposal"] and told_bo.size == if is_void { 1 } else { 0 }
    expect ann.confirm(id).text_at("status") == if is_void { "open" } else { "applied" }
  })
}
