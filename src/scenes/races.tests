// Requests that come at the same time, and ones that are cut off.
import keys
import tasks
import server/db { Db }
import server/scenarios { Reply, wait }
import server/test_db
import ../audit
import ../clients { join, open_link, verdict }
import ../ids { NodeId }
import ./setup {
  Project, all_stored, draft_and_final, folder_with_bos_file, merge_that_passes_a_share,
  two_of_anns, with_server,
}

with scenarios
with Keys, keys.KeyChecks = setup.fake_keys()

// ## Names

test "a folder refuses a name that differs only in case, even if both come at once" {
  with_server(() => {
    ann = join("ann")
    top = ann.folder(none, "Project")
    _ = ann.folder(top, "Été")
    expect ann.try_file(top, "éTÉ", "c1").text_at("code") == "name_taken"

    statuses = tasks.map_index(2, i => ann.try_file(top, ["a.txt", "A.TXT"][i], "c1").status())
    expect statuses.sorted() == [201, 409]
  })
}

test "of a move and a new file that want one name at once, just one gets it" {
  with_server(() => {
    Project { ann, docs, logo, .. } = Project()
    (moved, added) = simulate(only: [], () => {
      tasks.all(() => ann.move(logo, docs), () => ann.try_file(docs, "LOGO.PNG", "c2"))
    })

    (loser, name) = if moved.status() == 204 { (added, "logo.png") } else { (moved, "LOGO.PNG") }
    expect loser.text_at("code") == "name_taken" and ann.names_in(docs) == [name]
  })
}

// ## Shares

test "the last two owners confirm at once, and it's applied once" {
  with_server(() => {
    (ann, others) = (join("ann"), [join("bo"), join("cy")])
    (top, di) = (ann.folder(none, "Project"), join("di"))
    for other in others { _ = ann.share(top, other, "viewer") }
    for other in others { _ = other.comment(top, "Hello") }
    id = ann.share(top, di, "viewer").int_at("id")

    statuses =
      simulate(only: [], () => tasks.map_index(2, i => others[i].confirm(id).text_at("status")))
    expect statuses.sorted() == ["applied", "open"] and di.role_on(top) == "viewer"
  })
}

test "a waiting share that's ended as its last confirmation comes in is gone either way" {
  with_server(() => {
    (top, [ann, bo, cy, _]) = folder_with_bos_file()
    id = ann.share(top, cy, "viewer").int_at("id")
    digest = bo.digest(id)
    (confirmed, ended) = simulate(only: [], () => {
      tasks.all(() => bo.confirm_digest(id, digest), () => ann.end_share(top, cy))
    })

    expect confirmed.status() == 200 and ended.status() == 204 and cy.role_on(top) == "no_access"
  })
}

test "a share that's ended as the last confirmation comes in stays ended" {
  with_server(() => {
    (id, kept, [_, bo, di, ed]) = merge_that_passes_a_share()
    digest = ed.digest(id)
    _ = bo.share(kept, di, "viewer")
    _ = simulate(
      only: [],
      () => tasks.all(() => ed.confirm_digest(id, digest), () => bo.end_share(kept, di)),
    )

    expect di.role_on(kept) == "no_access"
  })
}

// ## Merges

test "a share that races with a merge never opens a file behind its owner's back" {
  with_server(() => {
    (ann, source, target) = two_of_anns()
    (bo, cy) = (join("bo"), join("cy"))
    _ = (ann.share(source, bo, "editor"), ann.share(target, bo, "editor"))
    secret = bo.file(source, "secret.txt", "c1")
    id = ann.merge(source, target)
    digest = ann.digest(id)

    (merged, shared) = simulate(only: [], () => {
      tasks.all(() => ann.confirm_digest(id, digest), () => ann.share(target, cy, "viewer"))
    })

    expect cy.role_on(secret) == "no_access"
    if merged.status() == 200 {
      expect merged.text_at("status") == "applied" and shared.json_at("waiting_for") == "[{bo.id}]"
    } else {
      expect merged.text_at("code") == "preview_changed" and shared.text_at("status") == "applied"
    }
  })
}

test "what's added during a merge is either carried over or refused" {
  with_server(() => {
    (ann, source, target) = two_of_anns()
    inner = ann.folder(source, "Inner")
    (folded, heir) = (ann.file(source, "a", "c1"), ann.file(target, "a", "c1"))
    id = ann.merge(source, target)
    digest = ann.digest(id)

    statuses = simulate(only: [], () => tasks.map_index(4, i => match i {
      0 => ann.confirm_digest(id, digest).status()
      1 => ann.try_star(folded).status()
      2 => ann.try_comment(folded, "Late").status()
      else => ann.try_file(inner, "b", "c2").status()
    }))

    expect statuses[0] == 200 and statuses[3] == 201 and ann.names_in(inner) == ["b"]
    expect statuses[1] == if ann.get("/starred").int_at("items.size") == 1 { 204 } else { 404 }
    comments = ann.get("/items/{heir}/comments").int_at("items.size")
    expect statuses[2] == if comments == 1 { 201 } else { 404 }
    expect test_db.rows("select size from tree") == test_db.rows("select count(*) from node")
  })
}

test "a file that races with the target's owner's confirmation never arrives uncounted" {
  with_server(() => {
    (ann, bo, source, target) = draft_and_final()
    id = ann.merge(source, target)
    _ = ann.confirm(id)
    digest = bo.digest(id)

    (merged, added) = simulate(only: [], () => {
      tasks.all(() => bo.confirm_digest(id, digest), () => ann.try_file(source, "late", "c1"))
    })

    expect bo.names_in(target).is_empty()
    if merged.status() == 200 {
      expect merged.text_at("status") == "applied" and added.status() == 404
    } else {
      expect merged.text_at("code") == "preview_changed" and added.status() == 201
    }
  })
}

test "a share that races with the target's owner's confirmation never arrives uncounted" {
  with_server(() => {
    (ann, bo, source, target) = draft_and_final()
    (cy, invoices) = (join("cy"), ann.folder(source, "Invoices"))
    id = ann.merge(source, target)
    _ = ann.confirm(id)
    digest = bo.digest(id)
    (merged, shared) = simulate(only: [], () => {
      tasks.all(() => bo.confirm_digest(id, digest), () => ann.share(invoices, cy, "editor"))
    })

    expect (verdict(merged), shared.status(), bo.role_on(invoices), cy.role_on(invoices)) is ((
      "200",
      403,
      "owner",
      "no_access",
    ) | ("409 preview_changed", 201, "no_access", "editor"))
  })
}

test "of two folders that are poured into each other at once, one is left with everything" {
  with_server(() => {
    ann = join("ann")
    tops = [ann.folder(none, "One"), ann.folder(none, "Two")]
    _ = (ann.file(tops[0], "a", "c1"), ann.file(tops[1], "b", "c2"))
    merges = [ann.merge(tops[0], tops[1]), ann.merge(tops[1], tops[0])]
    digests = merges.map(id => ann.digest(id))

    replies =
      simulate(only: [], () => tasks.map_index(2, i => ann.confirm_digest(merges[i], digests[i])))
    loser = replies.find_where(reply => reply.status() == 409) else panic("both were applied")
    expect replies[loser].text_at("code") == "lapsed" and replies[1 - loser].status() == 200
    expect ann.names_in(tops[loser]) == ["a", "b"]
  })
}

test "a left file that's deleted during the merge is never half dealt with" {
  with_server(() => {
    (ann, source, target) = two_of_anns()
    (left, _) = (ann.file(source, "a", "c1"), ann.file(source, "b", "c2"))
    id = ann.merge(source, target, leave: [left])
    digest = ann.digest(id)
    (merged, deleted) = simulate(only: [], () => {
      tasks.all(() => ann.confirm_digest(id, digest), () => ann.delete(left))
    })

    expect deleted.status() == 204
    if merged.status() == 200 {
      expect ann.names_in(source).is_empty() and ann.names_in(target) == ["b"]
    } else {
      expect merged.text_at("code") == "lapsed" and ann.names_in(source) == ["b"]
    }
  })
}

// ## Moves

test "of folders that are moved into one another at once, the last to close the ring is refused" {
  count = each(2, 3)
  with_server(() => {
    ann = join("ann")
    top = ann.folder(none, "T")
    outer = List.filled_by(count, i => ann.folder(top, "{i}"))
    inner = outer.map(id => ann.folder(id, "Inner"))
    replies = simulate(only: [], () => {
      tasks.map_index(count, i => ann.move(outer[i], inner[(i + 1) % count]))
    })

    [refusal] = replies.filter(reply => reply.status() != 204) else panic("just one is refused")
    expect refusal.text_at("code") == "nested" and ann.names_in(top).size == 1
    audit.expect_tidy(audit.stored_catalog())
  })
}

test "a share that races with a move never opens a comment behind its author's back" {
  with_server(() => {
    Project { ann, art, docs, logo, .. } = Project()
    (bo, cy) = (join("bo"), join("cy"))
    _ = ann.share(art, cy, "viewer")
    remark = cy.comment(logo, "Don't tell Bo")
    (moved, shared) = simulate(only: [], () => {
      tasks.all(() => ann.move(logo, docs), () => ann.share(docs, bo, "viewer"))
    })

    expect bo.get("/comments/{remark}").status() == 404
    expect (moved.status(), shared.text_at("status")) is ((204, "open") | (403, "applied"))
  })
}

test "a file that's moved out of a folder as that's deleted is either kept whole or never moved" {
  with_server(() => {
    Project { ann, art, docs, logo, .. } = Project()
    token = ann.link(logo)
    (moved, deleted) =
      simulate(only: [], () => { tasks.all(() => ann.move(logo, docs), () => ann.delete(art)) })

    expect deleted.status() == 204
    expect (moved.status(), open_link(token).status()) is ((204, 200) | (404, 404))
    audit.expect_tidy(audit.stored_catalog())
  })
}

test "a move that races with a merge comes wholly before it or wholly after" {
  with_server(() => {
    Project { ann, top, docs, logo, .. } = Project()
    other = ann.folder(none, "U")
    (_, own_docs) = (ann.file(other, "mark.png", "c1"), ann.folder(other, "Docs"))
    id = ann.merge(top, other)
    digest = ann.digest(id)
    (merged, moved) = simulate(only: [], () => {
      tasks.all(() => ann.confirm_digest(id, digest), () => ann.move(logo, docs))
    })

    if merged.status() == 200 {
      expect moved.status() == 404 and ann.names_in(own_docs).is_empty()
    } else {
      expect merged.text_at("code") == "preview_changed" and ann.names_in(docs) == ["logo.png"]
    }

    expect ann.get("/items/{logo}").text_at("content_id") == "c1"
  })
}

// ## Locks

// Holds a tree's lock for a while, as another write would. It may then move a node to a new parent.
fn hold_tree(top_id: Int, duration: Duration, moved: (Int, Int)? = none) {
  with db.Pool = db.new_pool(), Db = test_db.of_scene() {
    db.transaction_no_retry(tx => {
      _ = tx.one<Int>("select id from node where id = {top_id} for no key update")
      _ = tasks.sleep(duration)
      if moved is some((id, parent_id)) {
        tx.execute("update node set parent_id = {parent_id} where id = {id}")
      }
    })
  }
}

// Sends a write soon after `hold` has begun, and returns how long after that it was answered.
fn time_behind(hold: concurrent fn(), write: concurrent fn() -> Reply) -> Duration {
  start = Clock.now()
  (_, end) = tasks.all(hold, () => {
    _ = tasks.sleep(500ms)
    expect write().status() is 200..=204
    Clock.now()
  })

  end - start
}

test "each write waits for the trees that it changes, and for no other" {
  held = each(0..3)
  with_server(() => {
    (ann, bo) = (join("ann"), join("bo"))
    tops = ["Draft", "Final", "Other"].map(name => ann.folder(none, name))
    (source, target) = (ann.folder(tops[0], "Inner"), ann.folder(tops[1], "Inner"))
    (file, spare) = (ann.file(source, "a", "c1"), ann.file(source, "b", "c2"))
    (remark, _) = (ann.comment(file, "Hello"), ann.link(file))
    for step in 0..14 {
      took = time_behind(
        () => hold_tree(tops[held], 2s),
        () => match step {
          0 => ann.try_folder(source, "c")
          1 => ann.try_file(source, "d", "c3")
          2 => ann.rename(file, "e")
          3 => ann.replace(file, from: "c1", to: "c4")
          4 => ann.delete(spare)
          5 => ann.try_comment(file, "Hello")
          6 => ann.delete_comment(remark)
          7 => ann.try_star(file)
          8 => ann.unstar(file)
          9 => ann.try_link(file)
          10 => ann.end_link(1)
          11 => ann.share(file, bo, "viewer")
          12 => ann.end_share(file, bo)
          else => ann.move(file, tops[0])
        },
      )

      expect (took >= 2s) == (held == 0)
    }

    id = ann.merge(source, target)
    expect (time_behind(() => hold_tree(tops[held], 2s), () => ann.confirm(id)) >= 2s) == (held < 2)
  })
}

test "a write whose item moves to another tree while it waits then waits for that tree" {
  with_server(() => {
    (ann, source, target) = two_of_anns()
    inner = ann.folder(source, "Inner")
    took = time_behind(
      () => {
        _ = tasks.all(
          () => hold_tree(source, 1s, moved: (inner, target)),
          () => hold_tree(target, 2s),
        )
      },
      () => ann.try_comment(inner, "Hello"),
    )

    expect took >= 2s
  })
}

// ## Crashes and network faults

test "whatever fails, a merge is all done or not at all, and a retry finishes it" {
  set_time_limit(5m)
  with_server(() => {
    (ann, source, target) = two_of_anns()
    folded = ann.file(source, "a", "c1")
    _ = (ann.file(source, "b", "c2"), ann.file(target, "a", "c1"), ann.file(target, "B", "c3"))
    token = ann.link(folded)
    ann.star(folded)
    id = ann.merge(source, target)
    (digest, before) = (ann.digest(id), audit.stored_catalog())
    retrying = ann.with_key("k")

    _ = simulate(() => retrying.confirm_digest(id, digest))
    wait(31s)  // By now the database has ended any transaction that was cut off.
    is_applied = ann.get("/proposals/{id}").text_at("status") == "applied"
    expect is_applied == (audit.stored_catalog() != before)

    expect retrying.confirm_digest(id, digest).text_at("status") == "applied"
    expect ann.names_in(target) == ["B", "a", "b (2)"]
    expect open_link(token).text_at("content_id") == "c1" and audit.stored_stars().size == 1
    expect ann.get("/changes").body.count("merged_into") == 2
  })
}

test "whatever fails, a move is all done or not at all, and a retry finishes it" {
  set_time_limit(5m)
  with_server(() => {
    Project { ann, art, docs, logo, .. } = Project()
    bo = join("bo")
    _ = (ann.share(docs, bo, "viewer"), ann.link(logo), ann.comment(logo, "Hello"))
    ann.star(logo)
    (before, position) = (all_stored(), bo.feed_end())
    var moved = copy before.0
    moved.nodes[NodeId(art)].parent_id = NodeId(docs)

    reply = simulate(() => ann.move(art, docs))
    wait(31s)  // By now the database has ended any transaction that was cut off.
    if reply.end is :status(204) or all_stored() != before {
      expect audit.stored_catalog() == moved and bo.feed_end() == position + 3
    }

    expect ann.move(art, docs).status() == 204
    expect audit.stored_catalog() == moved and audit.stored_stars() == before.1
    expect bo.feed_end() == position + 3
  })
}
