// Judges a running server from outside, by its rows, its replies and the plain model of access.
import json
import sql
import server/scenarios { Reply }
import server/test_db
import ./access { Holder }
import ./catalog { Catalog, Kind, Link, Node, Role }
import ./clients { Person }
import ./ids { LinkId, MemberId, NodeId }
import ./samples { model_role }

fn text(cell: Text?) -> Text { cell else panic("it isn't null") }
fn number(cell: Text?) -> Int { text(cell).to_int() else panic("it's a number") }
fn role(name: Str) -> Role { Role.from_name(name) else panic("it's a role") }

pub fn stored_catalog() -> Catalog {
  var stored = Catalog {}
  query: Sql = "select id, parent_id, owner_id, name, content_id from node order by id"
  for cells in test_db.rows(query) {
    stored.nodes[NodeId(number(cells[0]))] = Node {
      parent_id: cells[1].map(cell => NodeId(number(cell))),
      owner_id: MemberId(number(cells[2])),
      kind: match (cells[3], cells[4]) {
        (some(name), some(content_id)) => :file(name, content_id)
        (some(name), none) => :folder(name)
        else => :comment
      },
    }
  }

  for cells in test_db.rows("select node_id, member_id, role from share") {
    stored.shares[(NodeId(number(cells[0])), MemberId(number(cells[1])))] = role(text(cells[2]))
  }

  for cells in test_db.rows("select id, file_id, creator_id from link") {
    link = Link { file_id: NodeId(number(cells[1])), creator_id: MemberId(number(cells[2])) }
    stored.links[LinkId(number(cells[0]))] = link
  }

  stored
}

// Each is a member and an item.
pub fn stored_stars() -> Set<(MemberId, NodeId)> {
  rows = test_db.rows("select member_id, node_id from star")
  Set.of(rows.map(cells => (MemberId(number(cells[0])), NodeId(number(cells[1])))))
}

pub fn expect_tidy(stored: Catalog) {
  for id, node in stored.nodes {
    expect stored.nodes.all((other_id, other) => other_id == id or not samples.clash(node, other))
  }

  counted = test_db.rows("select size from tree").sum(cells => number(cells[0]))
  expect counted == stored.nodes.size + stored.shares.size + stored.links.size
}

// ## Changes in access

pub type Heirs = Map<NodeId, NodeId>
pub type Shift = (Holder, NodeId, Role, Role)

pub fn heirs_in(preview: Reply) -> Heirs {
  var heirs = Heirs()
  for i in 0..preview.int_at("steps.size") {
    if preview.text_at("steps.{i}.action") is not ("pair" | "fold") { continue }
    heirs[NodeId(preview.int_at("steps.{i}.id"))] = NodeId(preview.int_at("steps.{i}.into_id"))
  }

  heirs
}

pub fn shifts_in(preview: Reply) -> Set<Shift> {
  var shifts = Set<Shift>()
  document = json.parse(preview.body)
  for group in document.at("access").items() {
    holder: Holder = if group.at("link_id").opt_int() is some(id) {
      :link(LinkId(id))
    } else {
      :member(MemberId(group.at("member_id").int()))
    }

    (had, has) = (role(group.at("before").text()), role(group.at("after").text()))
    for list in ["folders", "files", "comments"] {
      for id in group.at(list).items() { shifts.add((holder, NodeId(id.int()), had, has)) }
    }
  }

  shifts
}

pub fn shifts_between(before: Catalog, after: Catalog, heirs: Heirs) -> Set<Shift> {
  var shifts = Set<Shift>()
  for holder in samples.all_holders(before) + samples.all_holders(after) {
    for id, _ in before.nodes {
      (had, has) =
        (model_role(before, id, holder), model_role(after, heirs.get(id) else id, holder))
      if had != has { shifts.add((holder, id, had, has)) }
    }
  }

  shifts
}

// ## What a merge's previews promised

// An item, a member, and their share's role before and after.
type Raise = (NodeId, MemberId, Role, Role)

fn raises_in(preview: Reply) -> List<Raise> {
  document = json.parse(preview.body)
  document.at("shares")
    .items()
    .map(
      entry => (
        NodeId(entry.at("item_id").int()),
        MemberId(entry.at("member_id").int()),
        role(entry.at("before").text()),
        role(entry.at("after").text()),
      )
    )
}

fn raises_between(before: Catalog, after: Catalog) -> List<Raise> {
  var raises = List<Raise>()
  for (id, member_id), has in after.shares {
    had = before.shares.get((id, member_id)) else :no_access
    if not had.includes(has) { raises.push((id, member_id, had, has)) }
  }

  raises.sorted_by(raise => (Int(raise.0), Int(raise.1)))
}

fn sees(stored: Catalog, member_id: MemberId, id: NodeId) -> Bool {
  model_role(stored, id, :member(member_id)) != :no_access
}

// A merge that was applied, with the preview that each person confirmed.
pub data Merged {
  before: Catalog,
  after: Catalog,
  source_id: NodeId,
  target_id: NodeId,
  previews: Map<MemberId, Reply>,
}

// Each new or higher share was confirmed by its file's owner, and shown to just the right people.
pub fn Merged.expect_shares_shown(self) {
  raises = raises_between(@before, @after)
  for (id, _, _, _) in raises { expect @previews.has(@before.node(id).owner_id) }

  folder_owners = [@source_id, @target_id].map(id => @before.node(id).owner_id)
  for me, preview in @previews {
    expect raises_in(preview) == raises.filter(((id, _, _, _)) => {
      @before.node(id).owner_id == me or (folder_owners.has(me) and sees(@before, me, id))
    })
  }
}

// The target's owner confirmed just as much as arrived unseen, and nobody else was told of it.
pub fn Merged.expect_arrivals_counted(self) {
  owner_id = @before.node(@target_id).owner_id
  (folders, files, comments) = samples.model_arrivals(@before, @after, @target_id)
  counts = json.object().put("folders", folders).put("files", files).put("comments", comments)
  expect @previews[owner_id].json_at("arriving") == counts.finish()
  expect @previews.all((me, preview) => me == owner_id or not preview.contains("arriving"))
}

// ## A client's copy

// A comment has no role here, since its JSON has none.
data Copied { node: Node, role: Role?, is_starred: Bool }

// All that a member knows, if they only ever read their feed.
pub type Replica { person: Person, position: Int = 0, known: Map<NodeId, Copied> = Map() }

pub fn Replica.new(person: Person) -> Replica { Replica { person } }

pub fn Replica.catch_up(edit self) {
  page = json.parse(@person.get("/changes?after={@position}").body)
  expect not page.at("has_more").bool()
  @position = page.at("next").int()
  for entry in page.at("changes").items() {
    id = NodeId(entry.at("id").int())
    match entry.at("type").text() {
      "item" => @known[id] = copied_item(entry)
      "comment" => @known[id] = copied_comment(entry)
      "removed" => { expect @known.swap_remove(id) is not none }
      else => {}
    }
  }
}

fn copied_item(entry: json.Node) -> Copied {
  name = entry.at("name").text()
  kind: Kind = if entry.at("content_id").opt_text() is some(id) {
    :file(name, id)
  } else {
    :folder(name)
  }

  parent_id = entry.at("parent_id").opt_int().map(id => NodeId(id))
  Copied {
    node: Node { parent_id, owner_id: MemberId(entry.at("owner_id").int()), kind },
    role: role(entry.at("role").text()),
    is_starred: entry.at("is_starred").bool(),
  }
}

fn copied_comment(entry: json.Node) -> Copied {
  parent_id = entry.at("item_id").opt_int().map(id => NodeId(id))
  node = Node { parent_id, owner_id: MemberId(entry.at("author_id").int()), kind: :comment }
  Copied { node, role: none, is_starred: false }
}

// It has all that its member may see, and nothing else.
pub fn Replica.expect_exact(self, stored: Catalog, stars: Set<(MemberId, NodeId)>) {
  me = MemberId(@person.id)
  var expected = Map<NodeId, Copied>()
  for id, node in stored.nodes {
    has = model_role(stored, id, :member(me))
    if has == :no_access { continue }
    sees_parent = node.parent_id is some(up) and sees(stored, me, up)
    expected[id] = Copied {
      node: Node { ..node, parent_id: if sees_parent { node.parent_id } else { none } },
      role: if node.kind is :comment { none } else { has },
      is_starred: stars.has((me, id)),
    }
  }

  expect @known == expected
}
