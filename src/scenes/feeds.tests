// Reading a member's feed, and its pages.
import json
import keys
import server/scenarios
import ../clients { ids_in, join }
import ./setup { fill, with_server }

with scenarios
with Keys, keys.KeyChecks = setup.fake_keys()

test "the feed has a member's own changes in order, as things are now" {
  with_server(() => {
    (ann, bo) = (join("ann"), join("bo"))
    top = ann.folder(none, "Project")
    plan = ann.file(top, "plan.txt", "c1")
    _ = ann.comment(plan, "Draft")

    first = ann.get("/changes")
    expect [0, 1, 2].map(i => first.text_at("changes.{i}.type")) == ["item", "item", "comment"]
    expect first.int_at("next") == 3 and first.json_at("has_more") == "false"
    expect bo.get("/changes").body == `{"changes":[],"next":0,"has_more":false}`
    expect ann.feed_after(3).int_at("changes.size") == 0
    expect ann.feed_after(4).text_at("code") == "bad_position"

    _ = ann.delete(plan)
    expect ann.feed_after(3).json_at("changes")
      == `[{"type":"removed","id":2},{"type":"removed","id":3}]`
    expect not ann.get("/changes").contains("plan.txt")
  })
}

test "an older entry says that a folder is removed before the merge's entries say where it went" {
  with_server(() => {
    ann = join("ann")
    (top, draft) = (ann.folder(none, "T"), ann.folder(none, "Draft"))
    _ = ann.file(ann.folder(draft, "Art"), "logo.png", "c1")
    position = ann.feed_end()
    _ = (ann.rename(draft, "Old"), ann.confirm(ann.merge(draft, top)))
    expect ann.news_since(position) == [
      `{"type":"removed","id":2}`,
      `{"type":"item","id":3,"kind":"folder","parent_id":1,"name":"Art","owner_id":1,"role":"owner","is_starred":false}`,
      `{"type":"removed","id":2,"merged_into":1}`,
      `{"type":"proposal","id":1,"requester_id":1,"request":{"type":"merge","source_id":2,"target_id":1},"status":"applied"}`,
    ]
  })
}

test "the feed goes on from any position, even among the entries of one change" {
  with_server(() => {
    (ann, bo) = (join("ann"), join("bo"))
    top = ann.folder(none, "Project")
    for name in ["a", "b"] { _ = ann.file(top, name, "c1") }
    _ = (ann.share(top, bo, "viewer"), ann.file(top, "c", "c1"))
    for after in 0..=4 {
      page = bo.feed_after(after)
      expect ids_in(page, "changes") == [1, 2, 3, 4][after..]
      expect page.int_at("next") == 4
    }
  })
}

test "the feed takes a limit from 1 to 500" {
  with_server(() => {
    cy = join("cy")
    tops = ["a", "b", "c"].map(name => cy.folder(none, name))
    first = cy.get("/changes?after=0&limit=1")
    expect ids_in(first, "changes") == tops[..1]
    expect first.int_at("next") == 1 and first.json_at("has_more") == "true"
    rest = cy.get("/changes?after=1&limit=2")
    expect ids_in(rest, "changes") == tops[1..]
    expect rest.int_at("next") == 3 and rest.json_at("has_more") == "false"
    for limit in ["0", "501", "x"] { expect cy.get("/changes?limit={limit}").status() == 400 }
  })
}

test "one change's entries come in pages of the size that's asked for" {
  with_server(() => {
    (ann, bo) = (join("ann"), join("bo"))
    top = ann.folder(none, "T")
    fill(top, ann, 600)
    _ = ann.share(top, bo, "viewer")

    (small, whole) = (bo.feed_pages(0, limit: 250), bo.feed_pages(0, limit: none))
    expect small.map(page => page.size) == [250, 250, 101]
    expect whole.map(page => page.size) == [500, 101]
    expect small.flat_map(page => copy page) == whole.flat_map(page => copy page)
  })
}

type FileCount = Int where 0 <= it <= 600
type Limit = Int where 1 <= it <= 500

// Bo is given a folder with each number of files. He then reads a page from each position, with its
// limit, and has to get just that part of his whole feed.
fn check_feed_pages(counts: [FileCount], reads: [(u16, Limit)]) {
  with_server(() => {
    (ann, bo) = (join("ann"), join("bo"))
    for count in counts {
      top = ann.folder(none, "T")
      fill(top, ann, count)
      _ = ann.share(top, bo, "viewer")
    }

    whole = bo.feed_pages(0, limit: none).flat_map(page => copy page)
    expect whole.size == counts.sum() + counts.size
    for (at, limit) in reads {
      after = Int(at) % (whole.size + 1)
      end = min(after + limit, whole.size)
      page = json.parse(bo.get("/changes?after={after}&limit={limit}").body)
      expect page.at("changes").items().map(entry => entry.json()) == whole[after..end]
      expect page.at("next").int() == end and page.at("has_more").bool() == (end < whole.size)
    }
  })
}

test "a feed has the same entries in the same order, wherever its pages begin and end" (
  counts: [FileCount; 3],
  reads: [(u16, Limit); 8],
) {
  set_time_limit(5m)
  check_feed_pages(counts, reads)
}

// A large change is stored 250 entries to a row.
test "a page of the feed can begin and end on either side of a stored row" {
  (positions, limits): (List<u16>, List<Limit>) = ([0, 1, 2, 250, 251, 601], [1, 250, 251, 500])
  check_feed_pages([0, 600, 0], positions.flat_map(at => limits.map(limit => (at, limit))))
}
