// The limits on what members store.
import keys
import server/scenarios
import server/test_db
import ../clients { join }
import ./setup { Project, force, move_in_vain, two_of_anns, with_server }

with scenarios
with Keys, keys.KeyChecks = setup.fake_keys()

test "a full tree refuses to grow, even by a merge, until there's room" {
  with_server(() => {
    (ann, source, target) = two_of_anns()
    _ = ann.file(source, "a", "c1")
    _ = force("update tree set size = 49999 where id = {target}")
    last = ann.file(target, "b", "c2")
    expect ann.try_file(target, "c", "c3").text_at("code") == "over_quota"

    id = ann.merge(source, target)
    expect ann.preview(id).text_at("code") == "over_quota"
    _ = ann.delete(last)
    expect ann.confirm(id).text_at("status") == "applied"
    expect test_db.rows("select size from tree") == [[some("50000")]]
  })
}

test "links, proposals and top folders have their quotas" {
  with_server(() => {
    (ann, source, target) = two_of_anns()
    bo = join("bo")
    file = ann.file(source, "a", "c1")
    _ = force(
      "insert into link select nextval('link_ids'), {file}, {ann.id} from generate_series(1, 99)"
    )
    _ = ann.link(file)
    expect ann.share(source, bo, "viewer").text_at("code") == "over_quota"

    _ = force(
      "insert into proposal (requester_id, request, status) select {ann.id}, '', 'open' from generate_series(1, 99)"
    )
    _ = ann.merge(source, target)
    expect ann.try_merge(source, target).text_at("code") == "over_quota"

    _ = force("""
      insert into node (id, owner_id, kind, name, name_key)
      select nextval('node_ids'), {ann.id}, 'folder', 'a', 'a' from generate_series(1, 997)
      """)
    _ = ann.folder(none, "Last")
    expect ann.try_folder(none, "More").text_at("code") == "over_quota"
  })
}

test "a kept member's share counts toward both quotas" {
  is_tree_full = each(false, true)
  with_server(() => {
    (ann, source, target) = two_of_anns()
    (cy, file) = (join("cy"), ann.file(target, "a", "c1"))
    _ = ann.share(source, cy, "viewer")
    _ = if is_tree_full {
      force("update tree set size = 50000 where id = {target}")
    } else {
      force(
        "insert into link select nextval('link_ids'), {file}, {ann.id} from generate_series(1, 100)"
      )
    }

    expect ann.preview(ann.merge(source, target, keep: [cy.id])).text_at("code") == "over_quota"
    expect ann.preview(ann.merge(source, target)).status() == 200
  })
}

test "a move can't put too many shares and links on a file, even one that's inside what moves" {
  is_folder = each(false, true)
  with_server(() => {
    Project { ann, art, docs, logo, .. } = Project()
    _ = ann.share(docs, join("bo"), "viewer")
    for _ in 0..100 { _ = ann.link(logo) }
    moved = if is_folder { art } else { logo }
    expect move_in_vain(ann, moved, docs) == "409 over_quota"
    expect ann.end_link(1).status() == 204
    expect ann.move(moved, docs).status() == 204
  })
}

test "a move takes no room in a full tree" {
  with_server(() => {
    Project { ann, art, docs, .. } = Project()
    _ = force("update tree set size = 50000")
    expect ann.move(art, docs).status() == 204
    expect test_db.rows("select size from tree") == [[some("50000")]]
  })
}
