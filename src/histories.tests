// Plays a list of actions on a running server, and checks the rules after each one.
import json
import server/scenarios { Reply }
import ./audit { Applied, Heirs, Replica }
import ./catalog { Catalog, Role }
import ./clients { Person, join }
import ./ids { MemberId, NodeId }
import ./samples {
  ContentIndex, NameIndex, Someone, is_within, model_role, pick_folder, pick_item, sample_names,
}

// Each acts on a folder, an item or an open proposal that's picked by its `u8`.
pub type Action =
  | add_folder(u8, NameIndex)
  | add_file(u8, NameIndex, ContentIndex, Someone)
  | rename(u8, NameIndex, Someone)
  | comment(u8, Someone)
  | star(u8, Someone)
  | link(u8)
  | delete(u8, Someone)
  | end_share(u8, Someone)
  | share(u8, may_edit: Bool, to: Someone, Pace)
  | merge(u8, into: u8, by_target_owner: Bool, Pace)
  | read_preview(u8, Someone)
  | confirm(u8, Someone)  // the preview that they last read, however old, or else a new one
  | finish(u8, Pace)

// Who answers a proposal straight away. If it stays open, later actions may answer it.
pub type Pace = everyone | all_but(Someone) | nobody

// Two projects that overlap. Ann owns the first, and edits the second, which is Bo's.
fn set_up_projects(people: [Person]) {
  [ann, bo, cy, dee] = people else panic("there are four")
  (source, target) = (ann.folder(none, "Draft"), bo.folder(none, "Final"))
  _ = (
    bo.share(target, ann, "editor"),
    bo.share(target, dee, "viewer"),
    ann.share(source, cy, "editor"),
  )
  (old_art, art) = (ann.folder(source, "A"), bo.folder(target, "a"))
  folded = cy.file(old_art, "b.txt", "content 0")
  _ = (
    bo.file(art, "a", "content 0"),
    ann.file(source, "b.txt", "content 1"),
    bo.file(target, "B.TXT", "content 2"),
  )
  _ = (cy.link(folded), ann.comment(folded, "Hello"))
  cy.star(folded)
}

type Request = share(item_id: NodeId, MemberId, Role) | merge(source_id: NodeId, target_id: NodeId)

data Pending {
  id: Int,
  requester: Person,
  request: Request,
  read: Map<MemberId, Reply> = Map(),
  confirmed: Map<MemberId, Reply> = Map(),
}

// Who confirmed an action, and what it folded.
data Outcome { confirmed_by: Set<MemberId> = Set(), heirs: Heirs = Heirs() }

// `stored` and `stars` are as the last action left them.
pub type History {
  people: List<Person>,
  replicas: List<Replica>,
  stored: Catalog,
  stars: Set<(MemberId, NodeId)>,
  open: List<Pending> = [],
}

pub fn History.new() -> History {
  people = ["ann", "bo", "cy", "dee"].map(name => join(name))
  set_up_projects(people)
  var replicas = people.map(person => Replica(person))
  for edit replica in replicas { replica.catch_up() }
  History { people, replicas, stored: audit.stored_catalog(), stars: audit.stored_stars() }
}

// It ends by finishing each proposal that can still be applied, and then with a merge.
pub fn check(actions: [Action]) {
  var history = History()
  for action in actions { history.play(action) }
  for at in reverse 0..history.open.size { history.play(:finish(u8(at), :everyone)) }
  history.play(:merge(0, 1, false, :everyone))
}

pub fn History.play(edit self, action: Action) {
  if @stored.nodes.is_empty() { return }
  outcome = @act(action)
  (after, stars) = (audit.stored_catalog(), audit.stored_stars())
  audit.expect_tidy(after)
  for (_, id, had, has) in audit.shifts_between(@stored, after, outcome.heirs) {
    expect had.includes(has) or outcome.confirmed_by.has(@stored.node(id).owner_id)
  }

  for edit replica in @replicas {
    replica.catch_up()
    replica.expect_exact(after, stars)
  }

  (@stored, @stars) = (after, stars)
}

fn History.owner_of(self, id: NodeId) -> Person { @people[Int(@stored.node(id).owner_id) - 1] }

fn History.act(edit self, action: Action) -> Outcome {
  match action {
    :share(at, may_edit, other, pace) => {
      id = pick_item(@stored, at)
      role: Role = if may_edit { :editor } else { :viewer }
      @propose(@owner_of(id), :share(id, MemberId(other), role), pace)
    }
    :merge(from, into, by_target_owner, pace) => {
      (source_id, target_id) = (pick_folder(@stored, from), pick_folder(@stored, into))
      requester = @owner_of(if by_target_owner { target_id } else { source_id })
      @propose(requester, :merge(source_id, target_id), pace)
    }
    :read_preview(_, _) | :confirm(_, _) | :finish(_, _) if @open.is_empty() => Outcome {}
    :read_preview(at, who) => {
      edit pending = @open[Int(at) % @open.size]
      preview = @people[who - 1].preview(pending.id)
      if preview.status() == 200 { pending.read[MemberId(who)] = preview }
      Outcome {}
    }
    :confirm(at, who) => @confirm(Int(at) % @open.size, @people[who - 1]) else Outcome {}
    :finish(at, pace) => @gather(Int(at) % @open.size, pace)
    else => @write(action)
  }
}

// ## Writes that need nobody else

fn History.write(self, action: Action) -> Outcome {
  (id, who): (NodeId, Someone?) = match action {
    :add_folder(at, _) => (pick_folder(@stored, at), none)
    :add_file(at, _, _, who) => (pick_folder(@stored, at), some(who))
    :link(at) | :end_share(at, _) => (pick_item(@stored, at), none)
    :rename(at, _, who) | :comment(at, who) | :star(at, who) | :delete(at, who) =>
      (pick_item(@stored, at), some(who))
    else => panic("it's about a proposal")
  }

  actor = if who is some(n) { @people[n - 1] } else { @owner_of(id) }
  reply = match action {
    :add_folder(_, name) => actor.try_folder(Int(id), sample_names[name])
    :add_file(_, name, content, _) =>
      actor.try_file(Int(id), sample_names[name], "content {content}")
    :rename(_, name, _) =>
      actor.http.put("/items/{id}/name", json.object().put("name", sample_names[name]).finish())
    :comment(_, _) => actor.http.post("/items/{id}/comments", `{"text":"Hello"}`)
    :star(_, _) => actor.http.put("/items/{id}/star", "")
    :link(_) => actor.http.post("/items/{id}/links", "")
    :delete(_, _) => actor.http.delete("/items/{id}")
    :end_share(_, other) => actor.http.delete("/items/{id}/shares/{other}")
    else => panic("it's about a proposal")
  }

  expect reply.status() is (201 | 204 | 403 | 404 | 409)
  if reply.status() >= 400 { return @unchanged() }
  expect audit.sees(@stored, MemberId(actor.id), id)
  Outcome { confirmed_by: Set.of([MemberId(actor.id)]) }
}

fn History.unchanged(self) -> Outcome {
  expect audit.stored_catalog() == @stored
  Outcome {}
}

// ## Proposals

fn History.may_ask(self, requester: Person, request: Request) -> Bool {
  me = MemberId(requester.id)
  match request {
    :share(id, member_id, _) => member_id != me and model_role(@stored, id, :member(me)) == :owner
    :merge(source_id, target_id) => {
      roles = [source_id, target_id].map(id => model_role(@stored, id, :member(me)))
      roles.all(role => role.includes(:editor))
        and roles.has(:owner)
        and not is_within(@stored, source_id, target_id)
        and not is_within(@stored, target_id, source_id)
    }
  }
}

fn History.propose(edit self, requester: Person, request: Request, pace: Pace) -> Outcome {
  reply = match request {
    :share(id, member_id, role) => requester.share(Int(id), @people[Int(member_id) - 1], role.name)
    :merge(source_id, target_id) => requester.try_merge(Int(source_id), Int(target_id))
  }

  if not @may_ask(requester, request) {
    expect reply.status() is (403 | 404 | 409)
    return @unchanged()
  }

  expect reply.status() == 201
  (id, at) = (reply.int_at("id"), @open.size)
  if request is :share(item_id, member_id, role) and reply.text_at("status") == "applied" {
    expect audit.stored_catalog() == with_share(@stored, item_id, member_id, role)
    return Outcome { confirmed_by: Set.of([MemberId(requester.id)]) }
  }

  @open.push(Pending { id, requester, request })
  if request is :share(_, _, _) {
    // Asking was their confirmation.
    @open[at].confirmed[MemberId(requester.id)] = requester.preview(id)
  } else if @confirm(at, requester) is some(outcome) {
    return outcome
  }

  @gather(at, pace)
}

fn with_share(take stored: Catalog, id: NodeId, member_id: MemberId, role: Role) -> Catalog {
  stored.shares[(id, member_id)] = role
  stored
}

// Of the others, only those that it's waiting for answer, so an old confirmation may still count.
fn History.gather(edit self, at: Int, pace: Pace) -> Outcome {
  Pending { id, requester, request, .. } = copy @open[at]
  preview = requester.preview(id)
  if not @may_ask(requester, request) {
    expect preview.text_at("code") is ("lapsed" | "nested")
    return @unchanged()
  }

  // The requester goes first, since that asks anyone who has come to be needed.
  waiting_for = json.parse(preview.body).at("waiting_for").items().map(entry => entry.int())
  asked = @people.filter(person => waiting_for.has(person.id) and person.id != requester.id)
  for person in [copy requester] + asked {
    if pace == :nobody or pace == :all_but(person.id) { continue }
    _ = @open[at].read.swap_remove(MemberId(person.id))
    if @confirm(at, person) is some(outcome) { return outcome }
  }

  expect pace != :everyone
  @unchanged()
}

// Returns none unless this applies it.
fn History.confirm(edit self, at: Int, person: Person) -> Outcome? {
  edit pending = @open[at]
  me = MemberId(person.id)
  preview = pending.read.swap_remove(me) else person.preview(pending.id)
  reply = if preview.status() == 200 {
    person.confirm_digest(pending.id, preview.text_at("digest"))
  } else {
    copy preview
  }

  if reply.status() == 200 { pending.confirmed[me] = preview }
  if reply.status() == 200 and reply.text_at("status") == "applied" {
    return @judge(@open.remove(at))
  }

  expect reply.status() is (200 | 404 | 409)
  _ = @unchanged()
  none
}

// Compares what was saved with what each person confirmed, however long ago that was.
fn History.judge(self, pending: Pending) -> Outcome {
  expect @may_ask(pending.requester, pending.request)
  expect pending.requester.get("/proposals/{pending.id}").text_at("status") == "applied"
  var applied = Applied {
    before: @stored,
    after: audit.stored_catalog(),
    deciders: [MemberId(pending.requester.id)],
    previews: pending.confirmed,
  }

  match pending.request {
    :share(id, member_id, role) => {
      expect applied.after == with_share(@stored, id, member_id, role)
      applied.expect_as_confirmed()
    }
    :merge(source_id, target_id) => {
      applied.deciders = [source_id, target_id].map(id => @stored.node(id).owner_id)
      applied.model = samples.model_merge(@stored, source_id, target_id)
      applied.expect_all_kept()
      applied.expect_as_confirmed()
      applied.expect_shares_shown()
      applied.expect_arrivals_counted(target_id)
    }
  }

  expect audit.stored_stars()
    == Set.of(@stars.map(((member_id, on)) => (member_id, applied.heir(on))))
  Outcome { confirmed_by: Set.of(pending.confirmed.keys()), heirs: applied.model.heirs }
}
