// Loads parts of the catalog from the database, and saves changes to them. No other module can name
// these tables, and `save` only takes a change that has been approved.
import error
import sql { Row }
import server/db { Page, PageRequest, Tx }
import server/row
import server/tables
import ./accounts
import ./catalog { Catalog, ContentId, Kind, Link, Node, Role }
import ./changes { Change }
import ./consent { Approved, Review }
import ./feed
import ./ids { LinkId, MemberId, NodeId }
import ./names { Name }
import ./notices { Notices }
import ./quotas

type Nodes {}
Nodes is tables.Shared { name = "node" }

type StoredKind = folder | file | comment
StoredKind is Row

data NodeRow is Row {
  id: NodeId,
  parent_id: NodeId?,
  owner_id: MemberId,
  kind: StoredKind,
  name: Name?,
  name_key: Text?,
  content_id: ContentId?,
}

fn NodeRow.new(id: NodeId, node: Node) -> NodeRow {
  NodeRow {
    id,
    parent_id: node.parent_id,
    owner_id: node.owner_id,
    kind: match node.kind {
      :folder(_) => :folder
      :file(_, _) => :file
      :comment => :comment
    },
    name: node.name(),
    name_key: node.name().map(name => names.key(name)),
    content_id: node.content_id(),
  }
}

fn NodeRow.node(self) -> Node {
  kind: Kind = match (@kind, @name, @content_id) {
    (:folder, some(name), none) => :folder(name)
    (:file, some(name), some(content_id)) => :file(name, content_id)
    (:comment, none, none) => :comment
    else => panic("the table's constraints tie these columns to the kind")
  }

  Node { parent_id: @parent_id, owner_id: @owner_id, kind }
}

type Shares {}
Shares is tables.Shared { name = "share" }
data ShareRow is Row { node_id: NodeId, member_id: MemberId, role: Role }

type Links {}
Links is tables.Shared { name = "link" }
data LinkRow is Row { id: LinkId, link: Link }

// ## Loading
// The recursive queries take each step by a subquery, so that it uses an index. Postgres may run a
// join as a scan of the whole table for each level of the tree.

// The ids of these nodes and their ancestors, as a subquery.
fn ids_above(node_ids: [NodeId]) -> sql.Rows<Listed> {
  """
    with recursive above (id) as (
      select unnest({node_ids}::bigint[])
      union
      select (select node.parent_id from {Nodes.rows()} where node.id = above.id) from above)
    select id from above where id is not null
    """
}

fn with_ancestors(node_ids: [NodeId]) -> sql.Rows<NodeRow> {
  """
    select * from {Nodes.rows()}
    where node.id = any(array(select path.id from {ids_above(node_ids)} path))
    """
}

// This is two whole trees, and takes under half of a request's memory.
const max_loaded = 100_000

// Ask this before loading nodes from many trees, since each of them may be very deep.
pub fn can_load(edit tx: Tx, node_ids: [NodeId]) -> Bool {
  node_ids.size <= 1
    or tx.one<NodeId>("select id from {ids_above(node_ids)} path offset {max_loaded} limit 1")
      is none
}

// Keeps every other write out of these nodes' trees until the commit. A write has to call this
// before it loads what it will change. A node that doesn't exist gets 404, since it could otherwise
// appear before that load, in a tree that isn't locked.
pub fn lock(edit tx: Tx, node_ids: [NodeId]) {
  var locked = Set<NodeId>()

  // A merge may move a node to another tree while this waits, so it looks again afterward.
  loop {
    found = tx.all<NodeRow>("""
      select * from {with_ancestors(node_ids)} found where parent_id is null or id = any({node_ids})
      """)
    if not node_ids.all(id => found.any(stored => stored.id == id)) { fail error.not_found() }
    top_ids = found.filter(stored => stored.parent_id is none).map(stored => stored.id)
    if top_ids.all(id => locked.has(id)) { return }
    locked.extend(
      tx.all<NodeId>(
        "select id from {Nodes.rows()} where id = any({top_ids}) order by id for no key update"
      )
    )
  }
}

// These nodes and their ancestors. Any that doesn't exist is left out.
pub fn load(edit tx: Tx, node_ids: [NodeId]) -> Catalog {
  rows = tx.all<NodeRow>("select * from {with_ancestors(node_ids)} found")
  loaded = rows.map(stored => stored.id)
  shares = tx.all<ShareRow>("select * from {Shares.rows()} where node_id = any({loaded})")
  links = tx.all<LinkRow>("select * from {Links.rows()} where file_id = any({loaded}) order by id")
  Catalog {
    nodes: Map.of(rows, stored => (stored.id, stored.node())),
    shares: Map.of(shares, stored => ((stored.node_id, stored.member_id), stored.role)),
    links: Map.of(links, stored => (stored.id, stored.link)),
  }
}

// Like `load`, with everything that's inside those nodes too.
pub fn load_trees(edit tx: Tx, node_ids: [NodeId]) -> Catalog {
  inside = ids_within(edit tx, node_ids)
  load(edit tx, inside)
}

// An item with all that's inside it, and the folder that it's going to without what's in that.
pub fn load_to_move(edit tx: Tx, id: NodeId, parent_id: NodeId) -> Catalog {
  inside = ids_within(edit tx, [id])
  load(edit tx, inside + [parent_id])
}

// An item with all that's inside it, and each file under its top folder that the member has linked
// to. It searches down from that folder, since nothing limits their links in other trees.
pub fn load_to_unshare(edit tx: Tx, id: NodeId, top_id: NodeId, member_id: MemberId) -> Catalog {
  in_tree = ids_within(edit tx, [top_id])
  linked = tx.all<NodeId>(
    "select file_id from {Links.rows()} where file_id = any({in_tree}) and creator_id = {member_id}"
  )
  inside = if id == top_id { in_tree } else { ids_within(edit tx, [id]) }
  load(edit tx, inside + linked)
}

fn ids_within(edit tx: Tx, node_ids: [NodeId]) -> List<NodeId> {
  // If most nodes are in a few folders, Postgres expects every node to have that many children, and
  // scans the whole table for each. It would do so to delete them too, so this lasts to the commit.
  _ = tx.one<Text>("select set_config('enable_seqscan', 'off', true)")

  tx.all<NodeId>("""
    with recursive below (id) as (
      select unnest({node_ids}::bigint[])
      union
      select unnest(array(select node.id from {Nodes.rows()} where node.parent_id = below.id))
      from below)
    select id from below where id is not null
    """)
}

pub data Listed is Row { id: NodeId }

pub fn items_in(edit tx: Tx, folder_id: NodeId, wanted: PageRequest) -> Page<Listed> {
  tx.page<Listed>(Nodes.rows().where("parent_id = {folder_id} and kind <> 'comment'"), "id", wanted)
}

pub fn comments_on(edit tx: Tx, item_id: NodeId, wanted: PageRequest) -> Page<Listed> {
  tx.page<Listed>(Nodes.rows().where("parent_id = {item_id} and kind = 'comment'"), "id", wanted)
}

pub fn top_folders(edit tx: Tx, owner_id: MemberId, wanted: PageRequest) -> Page<Listed> {
  tx.page<Listed>(Nodes.rows().where("owner_id = {owner_id} and parent_id is null"), "id", wanted)
}

// Keeps a member from adding another until the commit, and returns how many they have.
pub fn lock_top_folders(edit tx: Tx, owner_id: MemberId) -> Int {
  accounts.lock(edit tx, owner_id)
  row.required(
    tx.one<Int>(
      "select count(*) from {Nodes.rows()} where owner_id = {owner_id} and parent_id is null"
    )
  )
}

pub fn shared_with(edit tx: Tx, member_id: MemberId, wanted: PageRequest) -> Page<Listed> {
  rows: sql.Rows<Listed> = "select node_id as id from {Shares.rows()} where member_id = {member_id}"
  loadable_page(edit tx, rows, wanted)
}

// A page of nodes from any trees. It's shorter than was wanted if that many couldn't be loaded.
pub fn loadable_page(edit tx: Tx, rows: sql.Rows<Listed>, wanted: PageRequest) -> Page<Listed> {
  var limit = wanted.limit
  loop {
    page = tx.page<Listed>(rows, "id", PageRequest { ..wanted, limit })
    if can_load(edit tx, page.items.map(listed => listed.id)) { return page }
    limit = page.items.size / 2
  }
}

pub fn find_by_name(edit tx: Tx, folder_id: NodeId, name: Name) -> NodeId? {
  tx.one<NodeId>(
    "select id from {Nodes.rows()} where parent_id = {folder_id} and name_key = {names.key(name)}"
  )
}

// One node, without the ancestors that say who may see it.
pub fn find_node(edit tx: Tx, id: NodeId) -> Node? {
  tx.find<NodeRow>(Nodes.rows(), id).map(stored => stored.node())
}

pub fn file_of_link(edit tx: Tx, id: LinkId) -> NodeId? {
  tx.one<NodeId>("select file_id from {Links.rows()} where id = {id}")
}

// ## Saving

pub fn new_node_id(edit tx: Tx) -> NodeId {
  row.required(tx.execute_one<NodeId>("select nextval('node_ids')"))
}

pub fn new_link_id(edit tx: Tx) -> LinkId {
  row.required(tx.execute_one<LinkId>("select nextval('link_ids')"))
}

// Saves what a member has asked for directly. Asking is their own confirmation, and nobody else's.
pub fn save_for(edit tx: Tx, member_id: MemberId, take change: Change) {
  proved require change.heirs.by_item.is_empty()
  claim before save(_, approved, _) {
    identical(approved.review.change, old change)
      and every id in approved.confirmed_by { id == member_id }
  }

  approved = consent.approve(Review(change), Set.of([member_id]))
    else fail error.forbidden("Only its owner can give access to that.")
  save(edit tx, approved, Notices())
}

// `other_news` is published along with the change's own notices.
pub fn save(edit tx: Tx, approved: Approved, other_news: Notices) {
  // It publishes each notice of the change.
  claim if succeeds {
    any notices.of_change(change) returned due {
      identical(change, approved.review.change)
        and any feed.publish(_, news) returned _ { has_all_of(news, due) }
    }
  }

  (before, after) = (approved.review.change.before, approved.review.change.after)
  trees = quotas.check(edit tx, approved.review.change)
  nodes = written(before.nodes, after.nodes).map(id => NodeRow(id, after.node(id)))
  _ = tx.insert_all(Nodes.rows(), nodes, on_conflict: """
    (id) do update set parent_id = excluded.parent_id, owner_id = excluded.owner_id,
      name = excluded.name, name_key = excluded.name_key, content_id = excluded.content_id
    """)

  save_shares(edit tx, before, after)
  save_links(edit tx, before, after)

  gone = removed(before.nodes, after.nodes)
  if not gone.is_empty() {
    tx.execute("delete from {Nodes.rows()} where id = any({gone})")
  }

  quotas.save(edit tx, trees)
  feed.publish(edit tx, joined(notices.of_change(approved.review.change), other_news))
}

fn joined(take news: Notices, other_news: Notices) -> Notices {
  claim has_all_of(result, old news)

  for member_id, more in other_news { news.get_or_insert(member_id, []).extend(more) }
  news
}

spec fn has_all_of(news: Notices, due: Notices) -> Bool {
  every member_id, own in due { news.get(member_id) is some(told) and own.is_prefix_of(told) }
}

fn save_shares(edit tx: Tx, before: Catalog, after: Catalog) {
  rows = written(before.shares, after.shares).map(((node_id, member_id)) => {
    ShareRow { node_id, member_id, role: after.shares[(node_id, member_id)] }
  })

  _ = tx.insert_all(Shares.rows(), rows, "(node_id, member_id) do update set role = excluded.role")

  gone = removed(before.shares, after.shares)
  if gone.is_empty() { return }
  (node_ids, member_ids) = (gone.map(key => key.0), gone.map(key => key.1))
  tx.execute("""
    delete from {Shares.rows()} where (node_id, member_id) in
      (select * from unnest({node_ids}::bigint[], {member_ids}::bigint[]))
    """)
}

fn save_links(edit tx: Tx, before: Catalog, after: Catalog) {
  rows = written(before.links, after.links).map(id => LinkRow { id, link: after.links[id] })
  _ = tx.insert_all(Links.rows(), rows, "(id) do update set file_id = excluded.file_id")

  gone = removed(before.links, after.links)
  if not gone.is_empty() {
    tx.execute("delete from {Links.rows()} where id = any({gone})")
  }
}

fn written<K: Key + Copy + Owned, V: Equal + Owned>(
  before: Map<K, V>,
  after: Map<K, V>,
) -> List<K> {
  after.keys().filter(key => not before.has(key) or before[key] != after[key])
}

fn removed<K: Key + Copy + Owned, V: Owned>(before: Map<K, V>, after: Map<K, V>) -> List<K> {
  before.keys().filter(key => not after.has(key))
}
