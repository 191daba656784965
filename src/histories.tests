// Plays a list of actions on a running server, and checks the rules after each one.
import json
import random
import server/scenarios { Reply }
import ./audit { Applied, Heirs, Replica }
import ./catalog { Catalog, Link, Node, Role }
import ./clients { Person, join }
import ./ids { LinkId, MemberId, NodeId }
import ./samples {
  ContentIndex, NameIndex, Someone, is_within, model_role, pick_folder, pick_item, sample_names,
}

// Each acts on a folder, an item, a link or an open proposal that's picked by its `u8`.
pub type Action =
  | add_folder(u8, NameIndex, Someone)
  | add_file(u8, NameIndex, ContentIndex, Someone)
  | rename(u8, NameIndex, Someone)
  | move(u8, into: u8, Someone?)  // by the destination's owner, unless it names another
  | replace(u8, ContentIndex, Someone)
  | comment(u8, Someone)
  | delete_comment(u8, Someone)
  | star(u8, Someone)
  | unstar(u8, Someone)
  | link(u8)
  | end_link(u8, Someone)
  | delete(u8, Someone)
  | end_share(u8, of: Someone, by: Someone?)  // by its item's owner, unless it names another
  | share(u8, may_edit: Bool, to: Someone, Pace)
  | merge(u8, into: u8, by_target_owner: Bool, Lists, Pace)
  | read_preview(u8, Someone)
  | confirm(u8, Someone)  // the preview that they last read, however old, or else a new one
  | finish(u8, Pace)
  | take_back(u8, share: u8)  // A share that it would make is ended by its item's owner.

// Whom a merge keeps and what it leaves. `left` only picks what fits, and `stray` picks any item.
pub data Lists { kept: KeptPicks = [], left: LeftPicks = [], stray: u8? = none }

// A history has few members and items. Other tests try the longest lists, and longer ones.
pub type KeptPicks = List<Someone> where it.size <= 8
pub type LeftPicks = List<u8> where it.size <= 8

// Who answers a proposal straight away. If it stays open, later actions may answer it.
pub type Pace = everyone | all_but(Someone) | nobody

// Two projects that overlap. Ann owns the first, and edits the second, which is Bo's.
fn set_up_projects(people: [Person]) {
  [ann, bo, cy, di] = people else panic("there are four")
  (source, target) = (ann.folder(none, "Draft"), bo.folder(none, "Final"))
  _ = (
    bo.share(target, ann, "editor"),
    bo.share(target, di, "viewer"),
    ann.share(source, cy, "editor"),
  )
  (old_art, art) = (ann.folder(source, "A"), bo.folder(target, "a"))
  folded = cy.file(old_art, "b.txt", "content 0")
  _ = (
    bo.file(art, "a", "content 0"),
    ann.file(source, "b.txt", "content 1"),
    bo.file(target, "B.TXT", "content 2"),
  )
  _ = (cy.link(folded), ann.comment(folded, "Hello"))
  cy.star(folded)
}

type Request =
  | share(item_id: NodeId, MemberId, Role)
  | merge(source_id: NodeId, target_id: NodeId, kept_ids: List<MemberId>, left_ids: List<NodeId>)

data Pending {
  id: Int,
  requester: Person,
  request: Request,
  read: Map<MemberId, Reply> = Map(),
  confirmed: Map<MemberId, Reply> = Map(),
  // the shares, since each confirmed
  decided_since: Map<MemberId, Set<(NodeId, MemberId)>> = Map(),
}

// Who confirmed an action, what it folded, and the share that it was asked to set or end.
data Outcome {
  confirmed_by: Set<MemberId> = Set(),
  heirs: Heirs = Heirs(),
  share: (NodeId, MemberId)? = none,
}

// `stored` and `stars` are as the last action left them.
pub type History {
  people: List<Person>,
  replicas: List<Replica>,
  stored: Catalog,
  stars: Set<(MemberId, NodeId)>,
  open: List<Pending> = [],
}

pub fn History.new() -> History {
  people = ["ann", "bo", "cy", "di"].map(name => join(name))
  set_up_projects(people)
  var replicas = people.map(person => Replica(person))
  for edit replica in replicas { replica.catch_up() }
  History { people, replicas, stored: audit.stored_catalog(), stars: audit.stored_stars() }
}

// It ends by finishing each proposal that can still be applied, and then with a merge.
pub fn check(actions: [Action]) {
  var history = History()
  for action in actions { history.play(action) }
  for at in reverse 0..history.open.size { history.play(:finish(u8(at), :everyone)) }
  history.play(:merge(0, 1, false, Lists {}, :everyone))
}

// Generated lists are short, and often delete all there is. These keep adding more than they
// remove.
pub fn drawn(seed: u64, count: Int) -> List<Action> {
  var rng = random.new(seed)
  List.filled_by(count, _ => {
    (at, who, other) = (u8(rng.below(256)), rng.below(4) + 1, rng.below(4) + 1)
    (name, content) = (rng.below(6), rng.below(3))
    pace = [Pace.everyone, :all_but(other), :nobody][rng.below(3)]
    match rng.below(48) {
      0..=4 => :add_folder(at, name, who)
      5..=11 => :add_file(at, name, content, who)
      12 => :rename(at, name, who)
      13..=14 => :replace(at, content, who)
      15..=16 => :comment(at, who)
      17 => :delete_comment(at, who)
      18..=19 => :star(at, who)
      20 => :unstar(at, who)
      21 => :link(at)
      22 => :end_link(at, who)
      23 => :delete(at, who)
      24..=25 => :end_share(at, other, if at % 2 == 0 { who } else { none })
      26..=29 => :share(at, rng.below(3) > 0, who, pace)
      30..=33 => :merge(at, u8(rng.below(256)), rng.below(3) == 0, drawn_lists(edit rng), pace)
      34..=35 => :read_preview(at, who)
      36..=38 => :confirm(at, who)
      39..=46 => :move(at, u8(rng.below(256)), if rng.below(2) == 0 { who } else { none })
      else => :finish(at, pace)
    }
  })
}

fn drawn_lists(edit rng: random.Rng) -> Lists {
  (kept_count, left_count) = (rng.below(4), rng.below(4))
  Lists {
    kept: List.filled_by(kept_count, _ => rng.below(4) + 1),
    left: List.filled_by(left_count, _ => u8(rng.below(256))),
    stray: if rng.below(8) == 0 { u8(rng.below(256)) } else { none },
  }
}

pub fn History.play(edit self, action: Action) {
  if @stored.nodes.is_empty() { return }
  outcome = @act(action)
  (after, stars) = (audit.stored_catalog(), audit.stored_stars())
  audit.expect_tidy(after)
  for (_, id, had, has) in audit.shifts_between(@stored, after, outcome.heirs) {
    expect had.includes(has) or outcome.confirmed_by.has(@stored.node(id).owner_id)
  }

  for edit replica in @replicas {
    replica.catch_up()
    replica.expect_exact(after, stars)
  }

  // Once a share has been taken back, nobody's earlier word is enough to give it again.
  for edit pending in @open {
    :share(id, member_id, _) = pending.request else continue
    is_lowered = not after.share_of(id, member_id).includes(@stored.share_of(id, member_id))
    if is_lowered or outcome.share == (id, member_id) { pending.confirmed.clear() }
  }

  var decided = Set.of(@stored.shares.keys() + after.shares.keys())
  decided.retain(key => @stored.shares.get(key) != after.shares.get(key))
  if outcome.share is some(key) { decided.add(key) }
  for edit pending in @open {
    for _, edit shares in pending.decided_since { shares.add_all(decided) }
  }

  (@stored, @stars) = (after, stars)
}

fn History.owner_of(self, id: NodeId) -> Person { @people[Int(@stored.node(id).owner_id) - 1] }

fn History.act(edit self, action: Action) -> Outcome {
  match action {
    :share(at, may_edit, other, pace) => {
      id = pick_item(@stored, at)
      role: Role = if may_edit { :editor } else { :viewer }
      @propose(@owner_of(id), :share(id, MemberId(other), role), pace)
    }
    :merge(from, into, by_target_owner, lists, pace) => {
      (source_id, target_id) = (pick_folder(@stored, from), pick_folder(@stored, into))
      requester = @owner_of(if by_target_owner { target_id } else { source_id })
      var left_ids = samples.pick_left(@stored, source_id, target_id, lists.left)
      if lists.stray is some(at) { left_ids.push(pick_item(@stored, at)) }
      kept_ids = lists.kept.map(who => MemberId(who))
      @propose(requester, :merge(source_id, target_id, kept_ids, left_ids), pace)
    }
    :read_preview(_, _) | :confirm(_, _) | :finish(_, _) | :take_back(_, _)
      if @open.is_empty() => Outcome {}
    :read_preview(at, who) => {
      edit pending = @open[Int(at) % @open.size]
      preview = @people[who - 1].preview(pending.id)
      if preview.status() == 200 { pending.read[MemberId(who)] = preview }
      Outcome {}
    }
    :confirm(at, who) => @confirm(Int(at) % @open.size, @people[who - 1]) else Outcome {}
    :finish(at, pace) => @gather(Int(at) % @open.size, pace)
    :take_back(at, share) => {
      (id, member_id) = pick(@shares_due(@open[Int(at) % @open.size]), share) else return Outcome {}
      @write(:end_share(@pick_of(id), Int(member_id), none))
    }
    :move(at, into, who) => {
      (id, parent_id) = pick_move(@stored, at, into)
      @move(if who is some(n) { @people[n - 1] } else { @owner_of(parent_id) }, id, parent_id)
    }
    else => @write(action)
  }
}

// ## Writes that need nobody else

// The reply and the rows have to be just what the plain rules say.
fn History.write(self, action: Action) -> Outcome {
  (id, actor) = @subject_of(action) else return Outcome {}
  reply = @send(action, id, actor)
  me = MemberId(actor.id)
  if not is_allowed(@stored, me, id, action) {
    // A link is hidden from those who may not end it.
    is_hidden = action is :end_link(_, _) or not audit.sees(@stored, me, id)
    expect if is_hidden { reply.status() == 404 } else { reply.status() is (403 | 404 | 409) }
    return @unchanged()
  }

  expect reply.status() is (201 | 204)
  after =
    written(@stored, me, id, action, if reply.status() == 201 { reply.int_at("id") } else { 0 })
  var stars = @stars.filter(star => after.nodes.has(star.1))
  if action is :star(_, _) { stars.add((me, id)) }
  if action is :unstar(_, _) { _ = stars.swap_remove((me, id)) }
  expect audit.stored_catalog() == after and audit.stored_stars() == stars
  Outcome {
    confirmed_by: Set.of([me]),
    share: if action is :end_share(_, other, _) { (id, MemberId(other)) } else { none },
  }
}

// The number by which an action picks this item.
fn History.pick_of(self, id: NodeId) -> u8 {
  item_ids = @stored.nodes.keys().filter(other_id => @stored.node(other_id).kind is not :comment)
  u8(item_ids.find(id) else panic("it's an item"))
}

fn pick<T: Copy>(choices: [T], at: u8) -> T? {
  if choices.is_empty() { none } else { copy choices[Int(at) % choices.size] }
}

fn pick_link(stored: Catalog, at: u8) -> LinkId? {
  pick(stored.links.keys().sorted_by(id => Int(id)), at)
}

// The node that it acts on, and who acts.
fn History.subject_of(self, action: Action) -> (NodeId, Person)? {
  files = @stored.nodes.keys().filter(id => @stored.node(id).kind is :file(_, _))
  comments = @stored.nodes.keys().filter(id => @stored.node(id).kind is :comment)
  (id, who): (NodeId, Someone?) = match action {
    :add_folder(at, _, who) | :add_file(at, _, _, who) => (pick_folder(@stored, at), some(who))
    :rename(at, _, who)
      | :comment(at, who)
      | :star(at, who)
      | :unstar(at, who)
      | :delete(at, who) => (pick_item(@stored, at), some(who))
    :replace(at, _, who) => (try pick(files, at), some(who))
    :delete_comment(at, who) => (try pick(comments, at), some(who))
    :link(at) => (pick_item(@stored, at), none)
    :end_link(at, who) => (@stored.links[try pick_link(@stored, at)].file_id, some(who))
    :end_share(at, _, who) => (pick_item(@stored, at), who)
    else => panic("it's about a proposal")
  }

  (id, if who is some(n) { @people[n - 1] } else { @owner_of(id) })
}

fn History.send(self, action: Action, id: NodeId, actor: Person) -> Reply {
  match action {
    :add_folder(_, name, _) => actor.try_folder(Int(id), sample_names[name])
    :add_file(_, name, content, _) =>
      actor.try_file(Int(id), sample_names[name], "content {content}")
    :rename(_, name, _) =>
      actor.http.put("/items/{id}/name", json.object().put("name", sample_names[name]).finish())
    :replace(_, content, _) => {
      body = json.object().put("content_id", "content {content}")
      actor.http.put(
        "/items/{id}/content",
        body.put("replaces", @stored.node(id).content_id()).finish(),
      )
    }
    :comment(_, _) => actor.http.post("/items/{id}/comments", `{"text":"Hello"}`)
    :delete_comment(_, _) => actor.http.delete("/comments/{id}")
    :star(_, _) => actor.http.put("/items/{id}/star", "")
    :unstar(_, _) => actor.http.delete("/items/{id}/star")
    :link(_) => actor.http.post("/items/{id}/links", "")
    :end_link(at, _) =>
      actor.http.delete("/links/{pick_link(@stored, at) else panic("it has one")}")
    :delete(_, _) => actor.http.delete("/items/{id}")
    :end_share(_, other, _) => actor.http.delete("/items/{id}/shares/{other}")
    else => panic("it's about a proposal")
  }
}

// Who may do what, as NOTES.md says.
fn is_allowed(stored: Catalog, me: MemberId, id: NodeId, action: Action) -> Bool {
  (node, role) = (stored.node(id), model_role(stored, id, :member(me)))
  edits_parent = node.parent_id is some(parent_id)
    and model_role(stored, parent_id, :member(me)).includes(:editor)
  may_delete = role == :owner or edits_parent
  match action {
    :add_folder(_, name, _) | :add_file(_, name, _, _) =>
      role.includes(:editor) and bearer_of(stored, id, name) is none
    :rename(_, name, _) => {
      parent_id = node.parent_id else return role == :owner
      edits_parent and (bearer_of(stored, parent_id, name) else id) == id
    }
    :replace(_, _, _) => role.includes(:editor)
    :link(_) => role == :owner and node.kind is :file(_, _)
    :end_link(at, _) => may_delete
      or (pick_link(stored, at) is some(link_id) and stored.links[link_id].creator_id == me)
    :delete(_, _) | :delete_comment(_, _) => may_delete
    :end_share(_, other, _) if role == :owner and me != MemberId(other) => true
    :end_share(_, other, _) =>
      stored.shares.has((id, MemberId(other))) and (may_delete or me == MemberId(other))
    else => role != :no_access
  }
}

fn bearer_of(stored: Catalog, folder_id: NodeId, name: NameIndex) -> NodeId? {
  samples.items_in(stored, folder_id)
    .first_where(item => item.1.equals_no_case_ascii(sample_names[name]))?.0
}

// The catalog after a write that's allowed. `new_id` is the id of anything that it adds.
fn written(before: Catalog, me: MemberId, id: NodeId, action: Action, new_id: Int) -> Catalog {
  var after = copy before
  child = Node { parent_id: id, owner_id: me, kind: :comment }
  match action {
    :add_folder(_, name, _) => after.nodes[NodeId(new_id)] = Node {
      ..child,
      owner_id: before.node(id).owner_id,
      kind: :folder(sample_names[name]),
    }
    :add_file(_, name, content, _) => after.nodes[NodeId(new_id)] = Node {
      ..child,
      kind: :file(sample_names[name], "content {content}"),
    }
    :comment(_, _) => after.nodes[NodeId(new_id)] = child
    :rename(_, name, _) => after.nodes[id].rename(sample_names[name])
    :replace(_, content, _) => if before.node(id).kind is :file(name, _) {
      after.nodes[id].kind = :file(name, "content {content}")
    }
    :link(_) => after.links[LinkId(new_id)] = Link { file_id: id, creator_id: me }
    :end_link(at, _) => after.links.retain((link_id, _) => link_id != pick_link(before, at))
    :delete(_, _) | :delete_comment(_, _) => {
      after.nodes.retain((node_id, _) => not is_within(before, node_id, id))
      after.shares.retain((key, _) => not is_within(before, key.0, id))
      after.links.retain((_, link) => not is_within(before, link.file_id, id))
    }
    :end_share(_, other, _) => {
      leaver_id = MemberId(other)
      _ = after.shares.swap_remove((id, leaver_id))
      after.links = before.links.filter((_, link) => {
        link.creator_id != leaver_id
          or not share_a_tree(before, link.file_id, id)
          or audit.sees(after, leaver_id, link.file_id)
      })
    }
    else => {}
  }

  after
}

fn History.unchanged(self) -> Outcome {
  expect audit.stored_catalog() == @stored and audit.stored_stars() == @stars
  Outcome {}
}

// ## Moves

// An item and a folder. Few such pairs fit, so most picks are from those that do.
fn pick_move(stored: Catalog, at: u8, into: u8) -> (NodeId, NodeId) {
  any_pair = (pick_item(stored, at), pick_folder(stored, into))
  if into < 96 { return any_pair }
  var fitting = List<(NodeId, NodeId)>()
  for id, node in stored.nodes {
    for into_id, folder in stored.nodes {
      if node.kind is :comment or folder.kind is not :folder(_) { continue }
      if node.parent_id == into_id or is_within(stored, into_id, id) { continue }
      if share_a_tree(stored, id, into_id) { fitting.push((id, into_id)) }
    }
  }

  pick(fitting, at) else any_pair
}

fn share_a_tree(stored: Catalog, id: NodeId, other_id: NodeId) -> Bool {
  stored.nodes.any((at, _) => is_within(stored, id, at) and is_within(stored, other_id, at))
}

fn History.move(self, mover: Person, id: NodeId, parent_id: NodeId) -> Outcome {
  me = MemberId(mover.id)
  due = move_verdict(@stored, me, id, parent_id)
  expect clients.verdict(mover.move(Int(id), Int(parent_id))) == due
  if due != "204" { return @unchanged() }
  expect audit.stored_catalog() == with_parent(@stored, id, parent_id)
  expect audit.stored_stars() == @stars
  Outcome { confirmed_by: Set.of([me]) }
}

fn with_parent(take stored: Catalog, id: NodeId, parent_id: NodeId) -> Catalog {
  stored.nodes[id].parent_id = parent_id
  stored
}

// The reply to a move into a folder, as README.md gives it. No history reaches a quota.
fn move_verdict(stored: Catalog, me: MemberId, id: NodeId, into_id: NodeId) -> Text {
  if not audit.sees(stored, me, id) or not audit.sees(stored, me, into_id) { return "404" }
  from_id = stored.node(id).parent_id else return "403"
  if [from_id, into_id].any(at => not model_role(stored, at, :member(me)).includes(:editor)) {
    return "403"
  }

  if from_id == into_id { return "204" }
  if not share_a_tree(stored, id, into_id) { return "409 other_tree" }
  if is_within(stored, into_id, id) { return "409 nested" }
  after = with_parent(stored, id, into_id)
  if stored.nodes.any((_, other) => samples.clash(after.node(id), other)) {
    return "409 name_taken"
  }

  opens_anothers = audit.shifts_between(stored, after, Heirs())
    .any(((_, at, had, has)) => { not had.includes(has) and stored.node(at).owner_id != me })

  if opens_anothers { "403" } else { "204" }
}

// ## Proposals

fn History.may_ask(self, requester: Person, request: Request) -> Bool {
  me = MemberId(requester.id)
  match request {
    :share(id, member_id, _) => member_id != me and model_role(@stored, id, :member(me)) == :owner
    :merge(source_id, target_id, _, left_ids) => {
      roles = [source_id, target_id].map(id => model_role(@stored, id, :member(me)))
      roles.all(role => role.includes(:editor))
        and roles.has(:owner)
        and not is_within(@stored, source_id, target_id)
        and not is_within(@stored, target_id, source_id)
        and left_ids.all(
          id => samples.model_merge(@stored, source_id, target_id, left_ids: left_ids)
            .can_leave(@stored, id)
        )
    }
  }
}

// The shares that a proposal would create or raise, if it were applied now.
fn History.shares_due(self, pending: Pending) -> List<(NodeId, MemberId)> {
  if not @may_ask(pending.requester, pending.request) { return [] }
  shares = match pending.request {
    :share(id, member_id, role) => with_share(@stored, id, member_id, role).shares
    :merge(source_id, target_id, kept_ids, left_ids) =>
      samples.model_merge(@stored, source_id, target_id, kept_ids, left_ids).shares
  }

  shares.keys().filter(key => not @stored.share_of(key.0, key.1).includes(shares[key]))
}

fn History.propose(edit self, requester: Person, request: Request, pace: Pace) -> Outcome {
  reply = match request {
    :share(id, member_id, role) => requester.share(Int(id), @people[Int(member_id) - 1], role.name)
    :merge(source_id, target_id, kept_ids, left_ids) => requester.try_merge(
      Int(source_id),
      Int(target_id),
      kept_ids.map(id => Int(id)),
      left_ids.map(id => Int(id)),
    )
  }

  if not @may_ask(requester, request) {
    expect reply.status() is (403 | 404 | 409)
    return @unchanged()
  }

  expect reply.status() == 201
  (id, at) = (reply.int_at("id"), @open.size)
  if request is :share(item_id, member_id, role) and reply.text_at("status") == "applied" {
    expect audit.stored_catalog() == with_share(@stored, item_id, member_id, role)
    return Outcome { confirmed_by: Set.of([MemberId(requester.id)]), share: (item_id, member_id) }
  }

  @open.push(Pending { id, requester, request })
  if request is :share(_, _, _) {
    // Asking was their confirmation.
    @open[at].confirmed[MemberId(requester.id)] = requester.preview(id)
  } else if @confirm(at, requester) is some(outcome) {
    return outcome
  }

  @gather(at, pace)
}

fn with_share(take stored: Catalog, id: NodeId, member_id: MemberId, role: Role) -> Catalog {
  stored.shares[(id, member_id)] = role
  stored
}

// Of the others, only those that it's waiting for answer, so an old confirmation may still count.
fn History.gather(edit self, at: Int, pace: Pace) -> Outcome {
  Pending { id, requester, request, .. } = copy @open[at]
  preview = requester.preview(id)
  if not @may_ask(requester, request) {
    expect preview.text_at("code") is ("lapsed" | "nested")
    return @unchanged()
  }

  // The requester goes first, since that asks anyone who has come to be needed.
  waiting_for = json.parse(preview.body).at("waiting_for").items().map(entry => entry.int())
  asked = @people.filter(person => waiting_for.has(person.id) and person.id != requester.id)
  for person in [copy requester] + asked {
    if pace == :nobody or pace == :all_but(person.id) { continue }
    _ = @open[at].read.swap_remove(MemberId(person.id))
    if @confirm(at, person) is some(outcome) { return outcome }
  }

  expect pace != :everyone
  @unchanged()
}

// Returns none unless this applies it.
fn History.confirm(edit self, at: Int, person: Person) -> Outcome? {
  edit pending = @open[at]
  me = MemberId(person.id)
  preview = pending.read.swap_remove(me) else person.preview(pending.id)
  reply = if preview.status() == 200 {
    person.confirm_digest(pending.id, preview.text_at("digest"))
  } else {
    copy preview
  }

  if reply.status() == 200 {
    pending.confirmed[me] = preview
    pending.decided_since[me] = Set()
  }

  if reply.status() == 200 and reply.text_at("status") == "applied" {
    return @judge(@open.remove(at))
  }

  expect reply.status() is (200 | 404 | 409)
  _ = @unchanged()
  none
}

// Compares what was saved with what each person confirmed, however long ago that was.
fn History.judge(self, pending: Pending) -> Outcome {
  expect @may_ask(pending.requester, pending.request)
  expect pending.requester.get("/proposals/{pending.id}").text_at("status") == "applied"
  var applied = Applied {
    before: @stored,
    after: audit.stored_catalog(),
    deciders: [MemberId(pending.requester.id)],
    previews: pending.confirmed,
  }

  match pending.request {
    :share(id, member_id, role) => {
      expect applied.after == with_share(@stored, id, member_id, role)
      applied.expect_as_confirmed()
    }
    :merge(source_id, target_id, kept_ids, left_ids) => {
      applied.deciders = [source_id, target_id].map(id => @stored.node(id).owner_id)
      applied.model = samples.model_merge(@stored, source_id, target_id, kept_ids, left_ids)
      applied.expect_all_kept()
      applied.expect_terms_kept()
      applied.expect_as_confirmed()
      applied.expect_shares_shown()
      applied.expect_arrivals_counted(target_id)
      applied.expect_incoming_counted(target_id)
      for me, shares in pending.decided_since { applied.expect_none_raised(me, shares) }
    }
  }

  expect audit.stored_stars()
    == Set.of(@stars.map(((member_id, on)) => (member_id, applied.heir(on))))
  Outcome {
    confirmed_by: Set.of(pending.confirmed.keys()),
    heirs: applied.model.heirs,
    share: if pending.request is :share(id, member_id, _) { (id, member_id) } else { none },
  }
}

// ## What's hidden

// After some history, the others do things that are hidden from the watcher. None of the watcher's
// replies may change.
pub fn check_hidden(start: [Action], watcher: Someone, later: [Action]) {
  var history = History()
  for action in start { history.play(action) }
  history.leave_traces(watcher)

  // The ids include those that are hidden, deleted or not yet given out.
  last_id = (history.stored.nodes.keys().map(id => Int(id)).max() else 0) + 3
  before = all_reads(history.people[watcher - 1], last_id)
  for action in later {
    if history.is_hidden_from(watcher, action) { history.play(action) }
  }

  for path, reply in all_reads(history.people[watcher - 1], last_id) {
    expect (path, reply) == (path, before[path])
  }
}

// They star all that they see, and then leave one share, so their stars and feed name hidden
// things.
fn History.leave_traces(edit self, watcher: Someone) {
  item_ids = @stored.nodes.keys().filter(id => @stored.node(id).kind is not :comment)
  for at, id in item_ids {
    if audit.sees(@stored, MemberId(watcher), id) { @play(:star(u8(at), watcher)) }
  }

  if item_ids.find_where(id => @stored.shares.has((id, MemberId(watcher)))) is some(at) {
    @play(:end_share(u8(at), watcher, watcher))
  }
}

fn History.is_hidden_from(self, watcher: Someone, action: Action) -> Bool {
  if @stored.nodes.is_empty() { return false }
  me = MemberId(watcher)
  match action {
    :read_preview(_, _) | :confirm(_, _) | :finish(_, _) | :take_back(_, _) => false
    :share(at, _, other, _) => other != watcher and @sees_nothing_in(me, pick_item(@stored, at))
    :merge(from, into, _, _, _) =>
      [from, into].all(at => @sees_nothing_in(me, pick_folder(@stored, at)))
    :move(at, into, _) => {
      (id, parent_id) = pick_move(@stored, at, into)
      @sees_nothing_in(me, id) and not audit.sees(@stored, me, parent_id)
    }
    else => {
      (id, actor) = @subject_of(action) else return false
      role = model_role(@stored, id, :member(me))
      actor.id != watcher and match action {
        :star(_, _) | :unstar(_, _) => true
        :link(_) => not role.includes(:editor)
        :delete(_, _) | :end_share(_, _, _) => @sees_nothing_in(me, id)
        else => role == :no_access
      }
    }
  }
}

fn History.sees_nothing_in(self, me: MemberId, top_id: NodeId) -> Bool {
  not @stored.nodes.any((id, _) => is_within(@stored, id, top_id) and audit.sees(@stored, me, id))
}

// Each route that reads, apart from a preview, which may count what's hidden.
fn all_reads(reader: Person, last_id: Int) -> Map<Text, Text> {
  var paths: List<Text> = ["/changes"]
  var lists: List<Text> = ["/folders", "/shared", "/starred", "/proposals"]
  for id in 1..=last_id {
    paths += [
      "/items/{id}",
      "/items/{id}/members",
      "/items/{id}/links",
      "/comments/{id}",
      "/proposals/{id}",
    ]
    lists += ["/items/{id}/children", "/items/{id}/comments"]
  }

  var replies = Map.of(paths, path => (copy path, shown(reader.get(path))))
  for path in lists {
    replies[path] = reader.pages(path, limit: 1).map(page => shown(page)).join("\n")
  }

  replies
}

fn shown(reply: Reply) -> Text { "{reply.status()} {reply.body}" }
