// Judges a running server from outside, by its rows, its replies and the plain model of access.
import json
import sql
import server/scenarios { Reply }
import server/test_db
import ./access { Holder }
import ./catalog { Catalog, Kind, Link, Node, Role }
import ./clients { Person }
import ./ids { LinkId, MemberId, NodeId }
import ./samples { Modeled, model_role }

fn text(cell: Text?) -> Text { cell else panic("it isn't null") }
fn number(cell: Text?) -> Int { text(cell).to_int() else panic("it's a number") }
fn role(name: Str) -> Role { Role.from_name(name) else panic("it's a role") }

pub fn stored_catalog() -> Catalog {
  var stored = Catalog {}
  query: Sql = "select id, parent_id, owner_id, name, content_id from node order by id"
  for cells in test_db.rows(query) {
    stored.nodes[NodeId(number(cells[0]))] = Node {
      parent_id: cells[1].map(cell => NodeId(number(cell))),
      owner_id: MemberId(number(cells[2])),
      kind: match (cells[3], cells[4]) {
        (some(name), some(content_id)) => :file(name, content_id)
        (some(name), none) => :folder(name)
        else => :comment
      },
    }
  }

  for cells in test_db.rows("select node_id, member_id, role from share") {
    stored.shares[(NodeId(number(cells[0])), MemberId(number(cells[1])))] = role(text(cells[2]))
  }

  for cells in test_db.rows("select id, file_id, creator_id from link") {
    link = Link { file_id: NodeId(number(cells[1])), creator_id: MemberId(number(cells[2])) }
    stored.links[LinkId(number(cells[0]))] = link
  }

  stored
}

// Each is a member and an item.
pub fn stored_stars() -> Set<(MemberId, NodeId)> {
  rows = test_db.rows("select member_id, node_id from star")
  Set.of(rows.map(cells => (MemberId(number(cells[0])), NodeId(number(cells[1])))))
}

pub fn expect_tidy(stored: Catalog) {
  for id, node in stored.nodes {
    expect stored.nodes.all((other_id, other) => other_id == id or not samples.clash(node, other))

    // Only a ring of folders could make a longer way up than this.
    var above = node.parent_id
    for _ in 0..stored.nodes.size { above = stored.node(above else break).parent_id }
    expect above is none
  }

  counted = test_db.rows("select size from tree").sum(cells => number(cells[0]))
  expect counted == stored.nodes.size + stored.shares.size + stored.links.size
}

// ## Changes in access

pub type Heirs = Map<NodeId, NodeId>
pub type Shift = (Holder, NodeId, Role, Role)

fn shifts_in(preview: Reply, before: Catalog) -> Set<Shift> {
  var shifts = Set<Shift>()
  document = json.parse(preview.body)
  for group in document.at("access").items() {
    holder: Holder = if group.at("link_id").opt_int() is some(id) {
      :link(LinkId(id))
    } else {
      :member(MemberId(group.at("member_id").int()))
    }

    (had, has) = (role(group.at("before").text()), role(group.at("after").text()))
    for list in ["folders", "files", "comments"] {
      for listed in group.at(list).items() {
        id = NodeId(listed.int())
        expect list == list_for(before.node(id).kind) and shifts.add((holder, id, had, has))
      }
    }
  }

  shifts
}

table list_for(kind: Kind) -> Str {
  :folder(_)  => "folders"
  :file(_, _) => "files"
  :comment    => "comments"
}

pub fn shifts_between(before: Catalog, after: Catalog, heirs: Heirs) -> Set<Shift> {
  var shifts = Set<Shift>()
  for holder in samples.all_holders(before) + samples.all_holders(after) {
    for id, _ in before.nodes {
      (had, has) =
        (model_role(before, id, holder), model_role(after, heirs.get(id) else id, holder))
      if had != has { shifts.add((holder, id, had, has)) }
    }
  }

  shifts
}

// ## What a proposal's previews promised

// An item, a member, and their share's role before and after.
type Raise = (NodeId, MemberId, Role, Role)

fn raises_in(preview: Reply) -> List<Raise> {
  document = json.parse(preview.body)
  document.at("shares")
    .items()
    .map(
      entry => (
        NodeId(entry.at("item_id").int()),
        MemberId(entry.at("member_id").int()),
        role(entry.at("before").text()),
        role(entry.at("after").text()),
      )
    )
}

fn raises_between(before: Catalog, after: Catalog) -> List<Raise> {
  var raises = List<Raise>()
  for (id, member_id), has in after.shares {
    had = before.shares.get((id, member_id)) else :no_access
    if not had.includes(has) { raises.push((id, member_id, had, has)) }
  }

  raises.sorted_by(raise => (Int(raise.0), Int(raise.1)))
}

pub fn sees(stored: Catalog, member_id: MemberId, id: NodeId) -> Bool {
  model_role(stored, id, :member(member_id)) != :no_access
}

// A proposal that was applied, with the last preview that each person confirmed.
pub data Applied {
  before: Catalog,
  after: Catalog,
  deciders: List<MemberId>,  // a share's requester, or the owners of a merge's folders
  model: Modeled = Modeled {},
  previews: Map<MemberId, Reply>,
}

// Those whose word it needed. Anyone else's confirmation may be out of date.
pub fn Applied.needed(self) -> Set<MemberId> {
  var needed = Set.of(@deciders)
  for (_, id, had, has) in shifts_between(@before, @after, @model.heirs) {
    if not had.includes(has) { needed.add(@before.node(id).owner_id) }
  }

  for (id, _, _, _) in raises_between(@before, @after) { needed.add(@before.node(id).owner_id) }
  needed
}

fn Applied.decides_on(self, me: MemberId, id: NodeId) -> Bool {
  @deciders.has(me) and sees(@before, me, id)
}

fn Applied.is_told_of(self, me: MemberId, id: NodeId) -> Bool {
  @before.node(id).owner_id == me or @decides_on(me, id)
}

// Each of them confirmed just the steps and the changes in access that then happened.
pub fn Applied.expect_as_confirmed(self) {
  shifts = shifts_between(@before, @after, @model.heirs)
  for me in @needed() {
    expect @previews.has(me)
    expect shifts_in(@previews[me], @before) == shifts.filter(shift => @is_told_of(me, shift.1))
    steps = ids.oldest_first(@before.nodes.keys()).filter_map(id => @step_for(me, id))
    expect @previews[me].json_at("steps") == "[{steps.join(",")}]"
  }
}

fn Applied.step_for(self, me: MemberId, id: NodeId) -> Text? {
  (was, now) = (@before.node(id), @after.nodes.get(id))
  name = try was.name()
  if @model.left_ids.has(id) and @decides_on(me, id) {
    return json.object().put("action", "leave").put("id", id).put("name", name).finish()
  }

  (action, into_id) = if @model.staying.get(id) is some(pair_id) {
    ("pair", pair_id)
  } else if now is some(moved) {
    if moved.parent_id == was.parent_id and moved.name() == name { return none }
    (if moved.name() == name { "move" } else { "rename" }, try moved.parent_id)
  } else {
    (if was.kind is :folder(_) { "pair" } else { "fold" }, @model.heirs[id])
  }

  if not @decides_on(me, id) or not @decides_on(me, into_id) { return none }
  step = json.object().put("action", action).put("id", id).put("name", name).put("into_id", into_id)
  sees_folder = was.parent_id is some(parent_id) and @decides_on(me, parent_id)
  if action == "rename" and sees_folder {
    step.put("new_name", now?.name()).finish()
  } else if @model.staying.has(id) {
    step.put("stays", true).finish()
  } else {
    step.finish()
  }
}

// Each new or higher share was confirmed by its item's owner, and shown to just the right people.
pub fn Applied.expect_shares_shown(self) {
  raises = raises_between(@before, @after)
  for me in @needed() {
    expect raises_in(@previews[me]) == raises.filter(raise => @is_told_of(me, raise.0))
  }
}

// Of these shares, it created or raised none that's of the member's own item.
pub fn Applied.expect_none_raised(self, me: MemberId, shares: Set<(NodeId, MemberId)>) {
  for (id, member_id, _, _) in raises_between(@before, @after) {
    expect @before.node(id).owner_id != me or not shares.has((id, member_id))
  }
}

// The target's owner confirmed just as much as arrived unseen, and nobody else was told of it.
pub fn Applied.expect_arrivals_counted(self, target_id: NodeId) {
  owner_id = @before.node(target_id).owner_id
  (folders, files, comments) = samples.model_arrivals(@before, @after, target_id)
  counts = json.object().put("folders", folders).put("files", files).put("comments", comments)
  expect @previews[owner_id].json_at("arriving") == counts.finish()
  expect @needed().all(me => me == owner_id or not @previews[me].contains("arriving"))
}

// They confirmed just the shares that their new folders came with, and nobody else was told of
// those.
pub fn Applied.expect_incoming_counted(self, target_id: NodeId) {
  owner_id = @before.node(target_id).owner_id
  entries = samples.model_incoming(@before, @after, owner_id).map(((member_id, held, count)) => {
    json.object().put("member_id", member_id).put("role", held).put("folders", count).finish()
  })

  expect @previews[owner_id].json_at("incoming_shares") == "[{entries.join(",")}]"
  expect @needed().all(me => me == owner_id or not @previews[me].contains("incoming_shares"))
}

// It folded, moved and renamed what the model does, and lost nothing.
pub fn Applied.expect_all_kept(self) {
  expect @after.nodes.size == @before.nodes.size - @model.heirs.size
  for id, node in @before.nodes {
    expect @after.node(@heir(id)).content_id() == node.content_id()
    if @model.heirs.has(id) { continue }
    kept = @after.node(id)
    expect kept.parent_id
      == (@model.moves.get(id)?.0 else node.parent_id.map(parent_id => @heir(parent_id)))
    expect kept.owner_id
      == if node.kind is :folder(_) and kept.parent_id is some(parent_id) {
        @after.node(parent_id).owner_id
      } else {
        node.owner_id
      }

    if node.name() is some(name) {
      expect kept.name() is some(now) and now == (@model.moves.get(id)?.1 else copy name[..])
    }
  }

  for link_id, link in @before.links {
    expect @after.links[link_id] == Link { ..link, file_id: @heir(link.file_id) }
    expect @after.node(@heir(link.file_id)).content_id() == @before.node(link.file_id).content_id()
  }
}

// It made the model's shares. No kept member lost a role, and nothing that stays was touched.
pub fn Applied.expect_terms_kept(self) {
  expect @after.shares == @model.shares
  for (holder, id, had, has) in shifts_between(@before, @after, @model.heirs) {
    expect not @model.stays(@before, id)
    if holder is :member(member_id) and @model.kept_ids.has(member_id) {
      expect has.includes(samples.short_of_owner(had))
    }
  }

  for id, node in @before.nodes {
    if @model.stays(@before, id) { expect @after.nodes.get(id) == node }
  }
}

pub fn Applied.heir(self, id: NodeId) -> NodeId { @model.heirs.get(id) else id }

// ## A client's copy

// A comment has no role here, since its JSON has none.
data Copied { node: Node, role: Role?, is_starred: Bool }

// All that a member knows, if they only ever read their feed.
pub type Replica { person: Person, position: Int = 0, known: Map<NodeId, Copied> = Map() }

pub fn Replica.new(person: Person) -> Replica { Replica { person } }

pub fn Replica.catch_up(edit self) {
  page = json.parse(@person.get("/changes?after={@position}").body)
  expect not page.at("has_more").bool()
  @position = page.at("next").int()
  for entry in page.at("changes").items() {
    id = NodeId(entry.at("id").int())
    match entry.at("type").text() {
      "item" => @known[id] = copied_item(entry)
      "comment" => @known[id] = copied_comment(entry)
      "removed" => { expect @known.swap_remove(id) is not none }
      else => {}
    }
  }
}

fn copied_item(entry: json.Node) -> Copied {
  name = entry.at("name").text()
  kind: Kind = if entry.at("content_id").opt_text() is some(id) {
    :file(name, id)
  } else {
    :folder(name)
  }

  parent_id = entry.at("parent_id").opt_int().map(id => NodeId(id))
  Copied {
    node: Node { parent_id, owner_id: MemberId(entry.at("owner_id").int()), kind },
    role: role(entry.at("role").text()),
    is_starred: entry.at("is_starred").bool(),
  }
}

fn copied_comment(entry: json.Node) -> Copied {
  parent_id = entry.at("item_id").opt_int().map(id => NodeId(id))
  node = Node { parent_id, owner_id: MemberId(entry.at("author_id").int()), kind: :comment }
  Copied { node, role: none, is_starred: false }
}

// It has all that its member may see, and nothing else.
pub fn Replica.expect_exact(self, stored: Catalog, stars: Set<(MemberId, NodeId)>) {
  me = MemberId(@person.id)
  var expected = Map<NodeId, Copied>()
  for id, node in stored.nodes {
    has = model_role(stored, id, :member(me))
    if has == :no_access { continue }
    sees_parent = node.parent_id is some(up) and sees(stored, me, up)
    expected[id] = Copied {
      node: Node { ..node, parent_id: if sees_parent { node.parent_id } else { none } },
      role: if node.kind is :comment { none } else { has },
      is_starred: stars.has((me, id)),
    }
  }

  expect @known == expected
}
