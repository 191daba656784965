// Catalogs for tests, built by hand or from generated steps, and a plain model of access to them.
import ./access { Holder }
import ./catalog { Catalog, Kind, Link, Node, Role }
import ./ids { LinkId, MemberId, NodeId }
import ./names { Name }

pub const ann = MemberId(1)
pub const bo = MemberId(2)
pub const cy = MemberId(3)
pub const di = MemberId(4)

pub fn add(edit sample: Catalog, parent_id: NodeId?, owner_id: MemberId, kind: Kind) -> NodeId {
  id = NodeId(sample.nodes.size + 1)
  sample.nodes[id] = Node { parent_id, owner_id, kind }
  id
}

pub fn add_link(edit sample: Catalog, file_id: NodeId) -> LinkId {
  id = LinkId(sample.links.size + 1)
  sample.links[id] = Link { file_id, creator_id: sample.node(file_id).owner_id }
  id
}

// There are few of each, so that names and contents often meet.
pub const sample_names: List<Name> = ["a", "A", "b.txt", "B.TXT", "a (2)", "b (2).txt"]
pub type NameIndex = Int where 0 <= it < 6
pub type ContentIndex = Int where 0 <= it < 3
pub type Someone = Int where 1 <= it <= 4

// Each acts on a folder or an item that's picked by its `u8`.
pub type Step =
  | folder(u8, NameIndex)
  | file(u8, NameIndex, ContentIndex, Someone)
  | comment(u8, Someone)
  | share(u8, Someone, Bool)
  | link(u8)

// Two top folders, 1 of Ann's and 2 of Bo's, with whatever the steps add to them.
pub fn grown(steps: [Step]) -> Catalog {
  var sample = Catalog {}
  for owner_id in [ann, bo] { _ = add(edit sample, none, owner_id, :folder("top")) }
  for step in steps {
    match step {
      :folder(at, name) => {
        parent_id = pick_folder(sample, at)
        owner_id = sample.node(parent_id).owner_id
        add_if_free(edit sample, Node { parent_id, owner_id, kind: :folder(sample_names[name]) })
      }
      :file(at, name, content, who) => {
        kind = Kind.file(sample_names[name], "content {content}")
        node = Node { parent_id: pick_folder(sample, at), owner_id: MemberId(who), kind }
        add_if_free(edit sample, node)
      }
      :comment(at, who) => {
        id = pick_item(sample, at)
        _ = add(edit sample, id, MemberId(who), :comment)
      }
      :share(at, who, may_edit) => {
        id = pick_item(sample, at)
        sample.shares[(id, MemberId(who))] = if may_edit { :editor } else { :viewer }
      }
      :link(at) => {
        id = pick_item(sample, at)
        if sample.node(id).kind is :file(_, _) { _ = add_link(edit sample, id) }
      }
    }
  }

  sample
}

// Generated lists seldom make folders that pair, so this starts with three levels of them.
pub fn paired(steps: [Step]) -> Catalog {
  levels: List<Step> = List.filled_by(6, at => :folder(u8(at), at % 2))
  files: List<Step> = List.filled_by(8, at => :file(u8(at), 2 + at % 2, at % 3, at % 4 + 1))
  grown(levels + files + steps)
}

pub fn pick_folder(sample: Catalog, at: u8) -> NodeId {
  folder_ids = sample.nodes.keys().filter(id => sample.node(id).kind is :folder(_))
  folder_ids[Int(at) % folder_ids.size]
}

pub fn pick_item(sample: Catalog, at: u8) -> NodeId {
  choices = item_ids(sample)
  choices[Int(at) % choices.size]
}

pub fn item_ids(sample: Catalog) -> List<NodeId> {
  sample.nodes.keys().filter(id => sample.node(id).kind is not :comment)
}

fn add_if_free(edit sample: Catalog, node: Node) {
  if sample.nodes.any((_, other) => clash(node, other)) { return }
  _ = add(edit sample, node.parent_id, node.owner_id, node.kind)
}

pub fn clash(a: Node, b: Node) -> Bool {
  a.parent_id is not none
    and a.parent_id == b.parent_id
    and a.name() is some(first)
    and b.name() is some(second)
    and first.equals_no_case_ascii(second)
}

pub fn is_within(sample: Catalog, id: NodeId, folder_id: NodeId) -> Bool {
  id == folder_id
    or (sample.node(id).parent_id is some(parent_id) and is_within(sample, parent_id, folder_id))
}

pub fn share_a_tree(sample: Catalog, id: NodeId, other_id: NodeId) -> Bool {
  sample.nodes.any((at, _) => is_within(sample, id, at) and is_within(sample, other_id, at))
}

// The folders, files and comments that end up in the target, and that its owner didn't see before.
pub fn model_arrivals(before: Catalog, after: Catalog, target_id: NodeId) -> (Int, Int, Int) {
  owner = Holder.member(before.node(target_id).owner_id)
  kinds = after.nodes.filter_map((id, node) => {
    is_unseen = model_role(before, id, owner) == :no_access
    if is_unseen and is_within(after, id, target_id) { node.kind } else { none }
  })

  (
    kinds.count(kind => kind is :folder(_)),
    kinds.count(kind => kind is :file(_, _)),
    kinds.count(kind => kind is :comment),
  )
}

// For each other member and role, how many folders become the receiver's with such a share.
pub fn model_incoming(
  before: Catalog,
  after: Catalog,
  receiver_id: MemberId,
) -> List<(MemberId, Role, Int)> {
  gained_ids = after.nodes.filter_map((id, node) => {
    is_gained = node.owner_id == receiver_id and before.node(id).owner_id != receiver_id
    if is_gained and node.kind is :folder(_) { id } else { none }
  })

  var counts = List<(MemberId, Role, Int)>()
  for member_id in [ann, bo, cy, di] {
    for role in [Role.viewer, :editor] {
      count = gained_ids.count(id => after.shares.get((id, member_id)) == role)
      if count > 0 and member_id != receiver_id { counts.push((member_id, role, count)) }
    }
  }

  counts
}

pub fn all_holders(sample: Catalog) -> List<Holder> {
  members: List<Holder> = [:member(ann), :member(bo), :member(cy), :member(di)]
  members + sample.links.keys().map(id => Holder.link(id))
}

// The rule in its own words. It looks upward from the node, and shares nothing with access.stet.
pub fn model_role(sample: Catalog, id: NodeId, holder: Holder) -> Role {
  node = sample.nodes.get(id) else return :no_access
  :member(member_id) = holder else {
    opens_it = sample.links.any((link_id, link) => holder == :link(link_id) and link.file_id == id)
    return if opens_it { :viewer } else { :no_access }
  }

  if node.owner_id == member_id { return :owner }
  var may_view = false, may_edit = false, at = some(id)
  while at is some(above) {
    share = sample.shares.get((above, member_id))
    if share == :viewer { may_view = true }
    if share == :editor or sample.node(above).owner_id == member_id { may_edit = true }
    at = sample.node(above).parent_id
  }

  if may_edit and node.kind is not :comment { return :editor }
  if may_edit or may_view { :viewer } else { :no_access }
}

// ## A plain model of a merge
// It follows NOTES.md, and shares nothing with pour.stet.

// `moves` has the new folder and name of each item that moves out of a folder that pairs.
pub data Modeled {
  kept_ids: List<MemberId> = [],
  left_ids: List<NodeId> = [],
  staying: Map<NodeId, NodeId> = Map(),  // the folders that pair, but stay
  heirs: Map<NodeId, NodeId> = Map(),
  moves: Map<NodeId, (NodeId, Text)> = Map(),
  shares: Map<(NodeId, MemberId), Role> = Map(),
}

pub fn model_merge(
  before: Catalog,
  source_id: NodeId,
  target_id: NodeId,
  kept_ids: [MemberId] = [],
  left_ids: [NodeId] = [],
) -> Modeled {
  var model = Modeled { kept_ids: copy kept_ids, left_ids: copy left_ids, shares: before.shares }
  model.pour(before, source_id, target_id)
  model.shares.retain((key, _) => not model.heirs.has(key.0))
  model
}

pub fn Modeled.can_leave(self, before: Catalog, id: NodeId) -> Bool {
  @staying.keys().any(folder_id => items_in(before, folder_id).any(item => item.0 == id))
}

// What's left with all that's in it, and the folders that stay with their comments.
pub fn Modeled.stays(self, before: Catalog, id: NodeId) -> Bool {
  node = before.node(id)
  @left_ids.any(left_id => is_within(before, id, left_id))
    or @staying.has(id)
    or (node.kind is :comment and node.parent_id is some(item_id) and @staying.has(item_id))
}

// Of the items that these pick in the source, as many as can be left together.
pub fn pick_left(
  sample: Catalog,
  source_id: NodeId,
  target_id: NodeId,
  picks: [u8],
) -> List<NodeId> {
  inside = sample.nodes.keys().filter(id => is_within(sample, id, source_id))
  var left_ids = List<NodeId>()
  for at in picks {
    more = left_ids + [inside[Int(at) % inside.size]]
    model = model_merge(sample, source_id, target_id, left_ids: more)
    if more.all(id => model.can_leave(sample, id)) { left_ids = more }
  }

  left_ids
}

// A role as a share can give it.
pub fn short_of_owner(role: Role) -> Role {
  if role == :owner { :editor } else { role }
}

fn Modeled.keep_members(edit self, before: Catalog, from_id: NodeId, into_id: NodeId) {
  for member_id in @kept_ids {
    role = short_of_owner(model_role(before, from_id, :member(member_id)))
    anyway = model_role(Catalog { ..before, shares: @shares }, into_id, :member(member_id))
    if not anyway.includes(role) { @shares[(into_id, member_id)] = role }
  }
}

fn Modeled.fold(edit self, before: Catalog, id: NodeId, copy_id: NodeId, folder_id: NodeId) {
  @heirs[id] = copy_id
  for member_id in [ann, bo, cy, di] {
    if [copy_id, folder_id].any(at => before.node(at).owner_id == member_id) { continue }
    role = if before.node(id).owner_id == member_id {
      Role.editor
    } else {
      before.share_of(id, member_id)
    }

    if not (@shares.get((copy_id, member_id)) else :no_access).includes(role) {
      @shares[(copy_id, member_id)] = role
    }
  }
}

pub fn items_in(sample: Catalog, folder_id: NodeId) -> List<(NodeId, Text)> {
  sample.nodes.filter_map((id, node) => {
    if node.parent_id == folder_id { (id, copy (try node.name())[..]) } else { none }
  })
}

fn Modeled.pour(edit self, before: Catalog, from_id: NodeId, into_id: NodeId) {
  if @left_ids.any(id => before.nodes.has(id) and is_within(before, id, from_id)) {
    @staying[from_id] = into_id
  } else {
    @heirs[from_id] = into_id
  }

  @keep_members(before, from_id, into_id)
  present = items_in(before, into_id)
  var moving = List<(NodeId, Text)>()
  for (id, name) in items_in(before, from_id) {
    if @left_ids.has(id) { continue }
    content_id = before.node(id).content_id()
    alike = present.filter(item => before.node(item.0).content_id() == content_id)
    namesake = alike.first_where(item => item.1.equals_no_case_ascii(name))?.0
    match (content_id, namesake else alike.first()?.0) {
      (some(_), some(copy_id)) => @fold(before, id, copy_id, into_id)
      _ if namesake is some(folder_id) => @pour(before, id, folder_id)
      else => moving.push((id, name))
    }
  }

  var in_use = (present + moving).map(item => item.1.lower_ascii())
  for (id, name) in moving {
    var new_name = copy name
    if present.any(item => item.1.equals_no_case_ascii(name)) {
      (stem, extension) = if before.node(id).kind is :file(_, _) {
        name.cut_last('.')
      } else {
        (name[..], none)
      }

      for number in 2..99 {
        new_name = "{stem} ({number}){extension.map(text => ".{text}") else ""}"
        if not in_use.has(new_name.lower_ascii()) { break }
      }

      in_use.push(new_name.lower_ascii())
    }

    @moves[id] = (into_id, new_name)
  }
}
