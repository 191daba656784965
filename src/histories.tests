// Plays steps on a running server, and checks the rules after each one.
import json
import server/scenarios { Reply }
import ./audit { Applied, Heirs, Replica }
import ./catalog { Catalog, Role }
import ./clients { Person, join }
import ./ids { MemberId, NodeId }
import ./samples { is_within, model_role }
import ./writes { Write }

// Each names the member who acts, and then what they act on.
pub type Step =
  | write(MemberId, NodeId, Write)
  | move(MemberId, NodeId, into: NodeId)
  | propose(MemberId, Request, Pace)
  | read_preview(MemberId, Open)
  | confirm(MemberId, Open)  // the preview that they last read, however old, or else a new one
  | finish(Open, Pace)       // Those whom it's waiting for confirm it.

pub type Request =
  | share(item_id: NodeId, MemberId, Role)
  | merge(source_id: NodeId, target_id: NodeId, kept_ids: List<MemberId>, left_ids: List<NodeId>)

// A place among the proposals that are still open. If none is, the step does nothing.
pub type Open = Int
pub const oldest: Open = 0

// Who answers a proposal straight away. If it stays open, later steps may answer it.
pub type Pace = everyone | all_but(MemberId) | nobody

// Every history starts with two projects that overlap, and these are their paths:
//   Draft           Ann's, and Cy is an editor
//   Draft/A
//   Draft/A/b.txt   Cy's, with her link and star, and a comment of Ann's
//   Draft/b.txt     Ann's
//   Final           Bo's. Ann is an editor, and Di is a viewer.
//   Final/a         which Draft/A pairs with
//   Final/a/a       Bo's file, which Draft/A/b.txt folds into
//   Final/B.TXT     Bo's, which Draft/b.txt clashes with
fn set_up_projects(people: [Person]) {
  [ann, bo, cy, di] = people else panic("there are four")
  (source, target) = (ann.folder(none, "Draft"), bo.folder(none, "Final"))
  _ = (
    bo.share(target, ann, "editor"),
    bo.share(target, di, "viewer"),
    ann.share(source, cy, "editor"),
  )
  (old_art, art) = (ann.folder(source, "A"), bo.folder(target, "a"))
  folded = cy.file(old_art, "b.txt", "content 0")
  _ = (
    bo.file(art, "a", "content 0"),
    ann.file(source, "b.txt", "content 1"),
    bo.file(target, "B.TXT", "content 2"),
  )
  _ = (cy.link(folded), ann.comment(folded, "Hello"))
  cy.star(folded)
}

data Pending {
  id: Int,
  requester: Person,
  request: Request,
  read: Map<MemberId, Reply> = Map(),
  confirmed: Map<MemberId, Reply> = Map(),
  // the shares, since each confirmed
  decided_since: Map<MemberId, Set<(NodeId, MemberId)>> = Map(),
}

// Who confirmed a step, what it merged away, and the share that it was asked to set or end.
data Outcome {
  confirmed_by: Set<MemberId> = Set(),
  heirs: Heirs = Heirs(),
  share: (NodeId, MemberId)? = none,
}

// `stored` and `stars` are as the last step left them.
pub type History {
  people: List<Person>,
  replicas: List<Replica>,
  pub readonly stored: Catalog,
  stars: Set<(MemberId, NodeId)>,
  open: List<Pending> = [],
}

pub fn History.new() -> History {
  people = ["ann", "bo", "cy", "di"].map(name => join(name))
  set_up_projects(people)
  var replicas = people.map(person => Replica(person))
  for edit replica in replicas { replica.catch_up() }
  History { people, replicas, stored: audit.stored_catalog(), stars: audit.stored_stars() }
}

pub fn History.play(edit self, step: Step) {
  outcome = @act(step)
  (after, stars) = (audit.stored_catalog(), audit.stored_stars())
  audit.expect_tidy(after)
  for (_, id, had, has) in audit.shifts_between(@stored, after, outcome.heirs) {
    expect had.includes(has) or outcome.confirmed_by.has(@stored.node(id).owner_id)
  }

  for edit replica in @replicas {
    replica.catch_up()
    replica.expect_exact(after, stars)
  }

  // Once a share has been taken back, nobody's earlier word is enough to give it again.
  for edit pending in @open {
    :share(id, member_id, _) = pending.request else continue
    is_lowered = not after.share_of(id, member_id).includes(@stored.share_of(id, member_id))
    if is_lowered or outcome.share == (id, member_id) { pending.confirmed.clear() }
  }

  var decided = Set.of(@stored.shares.keys() + after.shares.keys())
  decided.retain(key => @stored.shares.get(key) != after.shares.get(key))
  if outcome.share is some(key) { decided.add(key) }
  for edit pending in @open {
    for _, edit shares in pending.decided_since { shares.add_all(decided) }
  }

  (@stored, @stars) = (after, stars)
}

pub fn History.person(self, id: MemberId) -> Person { @people[Int(id) - 1] }

// The item that has this path now.
pub fn History.at(self, path: Str) -> NodeId {
  var found: NodeId? = none
  for name in path.split('/') {
    found = @stored.nodes.keys().first_where(id => {
      node = @stored.node(id)
      node.parent_id == found and node.name() is some(own) and own == name
    })

    if found is none { break }
  }

  found else panic("an item has that path")
}

pub fn History.open_count(self) -> Int { @open.size }

fn History.act(edit self, step: Step) -> Outcome {
  match step {
    :write(me, id, write) => @write(me, id, write)
    :move(me, id, parent_id) => @move(me, id, parent_id)
    :propose(me, request, pace) => @propose(@person(me), request, pace)
    :read_preview(_, _) | :confirm(_, _) | :finish(_, _) if @open.is_empty() => Outcome {}
    :read_preview(me, at) => {
      preview = @person(me).preview(@open[at].id)
      if preview.status() == 200 { @open[at].read[me] = preview }
      Outcome {}
    }
    :confirm(me, at) => @confirm(at, @person(me)) else Outcome {}
    :finish(at, pace) => @gather(at, pace)
  }
}

// ## Writes that need nobody else
// The reply and the rows have to be just what the plain rules say.

fn History.write(self, me: MemberId, id: NodeId, write: Write) -> Outcome {
  reply = @send(@person(me), id, write)
  if not writes.is_allowed(@stored, me, id, write) {
    // A link is hidden from those who may not end it.
    is_hidden = write is :end_link(_) or not audit.sees(@stored, me, id)
    expect if is_hidden { reply.status() == 404 } else { reply.status() is (403 | 404 | 409) }
    return @unchanged()
  }

  expect reply.status() is (201 | 204)
  new_id = if reply.status() == 201 { reply.int_at("id") } else { 0 }
  after = writes.written(@stored, me, id, write, new_id)
  var stars = @stars.filter(star => after.nodes.has(star.1))
  if write is :star { stars.add((me, id)) }
  if write is :unstar { _ = stars.swap_remove((me, id)) }
  expect audit.stored_catalog() == after and audit.stored_stars() == stars
  Outcome {
    confirmed_by: Set.of([me]),
    share: if write is :end_share(member_id) { (id, member_id) } else { none },
  }
}

fn History.send(self, actor: Person, node_id: NodeId, write: Write) -> Reply {
  id = Int(node_id)
  match write {
    :add_folder(name) => actor.try_folder(id, name)
    :add_file(name, content_id) => actor.try_file(id, name, content_id)
    :rename(name) => actor.rename(id, name)
    :replace(content_id) => {
      present = @stored.node(node_id).content_id() else panic("only a file is replaced")
      actor.replace(id, from: present, to: content_id)
    }
    :comment => actor.try_comment(id, "Hello")
    :delete_comment => actor.delete_comment(id)
    :star => actor.try_star(id)
    :unstar => actor.unstar(id)
    :link => actor.try_link(id)
    :end_link(link_id) => actor.end_link(Int(link_id))
    :delete => actor.delete(id)
    :end_share(member_id) => actor.end_share(id, @person(member_id))
  }
}

fn History.move(self, me: MemberId, id: NodeId, parent_id: NodeId) -> Outcome {
  due = writes.move_verdict(@stored, me, id, parent_id)
  expect clients.verdict(@person(me).move(Int(id), Int(parent_id))) == due
  if due != "204" { return @unchanged() }
  expect audit.stored_catalog() == writes.with_parent(@stored, id, parent_id)
  expect audit.stored_stars() == @stars
  Outcome { confirmed_by: Set.of([me]) }
}

fn History.unchanged(self) -> Outcome {
  expect audit.stored_catalog() == @stored and audit.stored_stars() == @stars
  Outcome {}
}

// ## Proposals

fn History.may_ask(self, requester: Person, request: Request) -> Bool {
  me = MemberId(requester.id)
  match request {
    :share(id, member_id, _) => member_id != me and model_role(@stored, id, :member(me)) == :owner
    :merge(source_id, target_id, _, left_ids) => {
      roles = [source_id, target_id].map(id => model_role(@stored, id, :member(me)))
      roles.all(role => role.includes(:editor))
        and roles.has(:owner)
        and not is_within(@stored, source_id, target_id)
        and not is_within(@stored, target_id, source_id)
        and left_ids.all(
          id => samples.model_merge(@stored, source_id, target_id, left_ids: left_ids)
            .can_leave(@stored, id)
        )
    }
  }
}

// The shares that a proposal would create or raise, if it were applied now.
pub fn History.shares_due(self, at: Open) -> List<(NodeId, MemberId)> {
  pending = @open[at]
  if not @may_ask(pending.requester, pending.request) { return [] }
  shares = match pending.request {
    :share(id, member_id, role) => with_share(@stored, id, member_id, role).shares
    :merge(source_id, target_id, kept_ids, left_ids) =>
      samples.model_merge(@stored, source_id, target_id, kept_ids, left_ids).shares
  }

  shares.keys().filter(key => not @stored.share_of(key.0, key.1).includes(shares[key]))
}

fn History.propose(edit self, requester: Person, request: Request, pace: Pace) -> Outcome {
  reply = match request {
    :share(id, member_id, role) => requester.share(Int(id), @person(member_id), role.name)
    :merge(source_id, target_id, kept_ids, left_ids) => requester.try_merge(
      Int(source_id),
      Int(target_id),
      kept_ids.map(id => Int(id)),
      left_ids.map(id => Int(id)),
    )
  }

  if not @may_ask(requester, request) {
    expect reply.status() is (403 | 404 | 409)
    return @unchanged()
  }

  expect reply.status() == 201
  (id, at) = (reply.int_at("id"), @open.size)
  if request is :share(item_id, member_id, role) and reply.text_at("status") == "applied" {
    expect audit.stored_catalog() == with_share(@stored, item_id, member_id, role)
    return Outcome { confirmed_by: Set.of([MemberId(requester.id)]), share: (item_id, member_id) }
  }

  @open.push(Pending { id, requester, request })
  if request is :share(_, _, _) {
    // Asking was their confirmation.
    @open[at].confirmed[MemberId(requester.id)] = requester.preview(id)
  } else if @confirm(at, requester) is some(outcome) {
    return outcome
  }

  @gather(at, pace)
}

fn with_share(take stored: Catalog, id: NodeId, member_id: MemberId, role: Role) -> Catalog {
  stored.shares[(id, member_id)] = role
  stored
}

// Of the others, only those that it's waiting for answer, so an old confirmation may still count.
fn History.gather(edit self, at: Open, pace: Pace) -> Outcome {
  Pending { id, requester, request, .. } = copy @open[at]
  preview = requester.preview(id)
  if not @may_ask(requester, request) {
    expect preview.text_at("code") is ("lapsed" | "nested")
    return @unchanged()
  }

  // The requester goes first, since that asks anyone who has come to be needed.
  waiting_for = json.parse(preview.body).at("waiting_for").items().map(entry => entry.int())
  asked = @people.filter(person => waiting_for.has(person.id) and person.id != requester.id)
  for person in [copy requester] + asked {
    if pace == :nobody or pace == :all_but(MemberId(person.id)) { continue }
    _ = @open[at].read.swap_remove(MemberId(person.id))
    if @confirm(at, person) is some(outcome) { return outcome }
  }

  expect pace != :everyone
  @unchanged()
}

// Returns none unless this applies it.
fn History.confirm(edit self, at: Open, person: Person) -> Outcome? {
  edit pending = @open[at]
  me = MemberId(person.id)
  preview = pending.read.swap_remove(me) else person.preview(pending.id)
  reply = if preview.status() == 200 {
    person.confirm_digest(pending.id, preview.text_at("digest"))
  } else {
    copy preview
  }

  if reply.status() == 200 {
    pending.confirmed[me] = preview
    pending.decided_since[me] = Set()
  }

  if reply.status() == 200 and reply.text_at("status") == "applied" {
    return @judge(@open.remove(at))
  }

  expect reply.status() is (200 | 404 | 409)
  _ = @unchanged()
  none
}

// Compares what was saved with what each person confirmed, however long ago that was.
fn History.judge(self, pending: Pending) -> Outcome {
  expect @may_ask(pending.requester, pending.request)
  expect pending.requester.get("/proposals/{pending.id}").text_at("status") == "applied"
  var applied = Applied {
    before: @stored,
    after: audit.stored_catalog(),
    deciders: [MemberId(pending.requester.id)],
    previews: pending.confirmed,
  }

  match pending.request {
    :share(id, member_id, role) => {
      expect applied.after == with_share(@stored, id, member_id, role)
      applied.expect_as_confirmed()
    }
    :merge(source_id, target_id, kept_ids, left_ids) => {
      applied.deciders = [source_id, target_id].map(id => @stored.node(id).owner_id)
      applied.model = samples.model_merge(@stored, source_id, target_id, kept_ids, left_ids)
      applied.expect_all_kept()
      applied.expect_terms_kept()
      applied.expect_as_confirmed()
      applied.expect_shares_shown()
      applied.expect_arrivals_counted(target_id)
      applied.expect_incoming_counted(target_id)
      for me, shares in pending.decided_since { applied.expect_none_raised(me, shares) }
    }
  }

  expect audit.stored_stars()
    == Set.of(@stars.map(((member_id, on)) => (member_id, applied.heir(on))))
  Outcome {
    confirmed_by: Set.of(pending.confirmed.keys()),
    heirs: applied.model.heirs,
    share: if pending.request is :share(id, member_id, _) { (id, member_id) } else { none },
  }
}
