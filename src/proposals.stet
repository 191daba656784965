// A proposal is a change that may need several people's confirmation. Only the request is stored.
// It's worked out afresh each time, and applied in the transaction of the last confirmation.
import error
import format { Flat }
import json { Json }
import sql { Row }
import server/db { Page, Tx }
import server/http
import server/row
import server/tables
import server/verbs { Verbs }
import ./accounts { Member, Paging }
import ./confirmations
import ./consent
import ./feed
import ./ids { MemberId, NodeId, ProposalId }
import ./merges { MergeRequest }
import ./previews { Draft, Preview }
import ./quotas
import ./sharing { ShareRequest }
import ./stars
import ./storage

pub fn add_routes(edit router: http.Router<Text>) {
  router.query("GET /proposals", list_proposals)
  router.query("GET /proposals/:id", show_proposal)
  router.change("POST /proposals/:id/decline", decline)
  router.with(quotas.whole_trees, group => {
    group.query("GET /proposals/:id/preview", show_preview)
    group.change("POST /proposals/:id/confirm", confirm)
  })
}

pub type Request = share(ShareRequest) | merge(MergeRequest)

pub Request is Json {
  tag = :member("type")
  is_saved = true
}

fn Request.item_ids(self) -> List<NodeId> {
  match self {
    :share(request) => [request.item_id]
    :merge(request) => [request.source_id, request.target_id]
  }
}

pub type Status = open | applied | declined
pub Status is Json
pub Status is Row

pub data Proposal is Row {
  id: ProposalId,
  requester_id: MemberId,
  request: json.AsText<Request>,
  status: Status,
}

pub type ShownProposal {
  pub readonly id: ProposalId,
  requester_id: MemberId,
  request: Request,
  status: Status,
}

pub ShownProposal is Json

// A merge's lists may name what's hidden from the others.
fn Proposal.show(self, reader_id: MemberId) -> ShownProposal {
  claim if reader_id == @requester_id { result.request == @request.value }
  claim if reader_id != @requester_id and result.request is :merge(shown) {
    shown.keep_member_ids is none and shown.leave_ids is none
  }

  request: Request = match @request.value {
    :merge(asked) if reader_id != @requester_id =>
      :merge(MergeRequest { ..asked, keep_member_ids: none, leave_ids: none })
    else => @request.value
  }

  ShownProposal { id: @id, requester_id: @requester_id, request, status: @status }
}

type Proposals {}
Proposals is tables.Shared { name = "proposal" }

fn known_to(me: Member) -> sql.Writable<Proposals, sql.Everyone> {
  mine = confirmations.of_member(me.id)
  Proposals.rows().where("id in (select party.proposal_id from {mine})")
}

pub fn show_all(edit tx: Tx, me: Member, proposal_ids: [ProposalId]) -> List<ShownProposal> {
  found = tx.all<Proposal>("select * from {known_to(me)} where id = any({proposal_ids})")
  found.map(proposal => proposal.show(me.id))
}

fn list_proposals(me: Member, edit tx: Tx, paging: Paging) -> Page<ShownProposal> {
  page = tx.page<Proposal>(known_to(me), "id desc", paging.page())
  Page { items: page.items.map(proposal => proposal.show(me.id)), next: page.next }
}

fn show_proposal(me: Member, edit tx: Tx, id: ProposalId) -> ShownProposal {
  error.found(tx.find<Proposal>(known_to(me), id)).show(me.id)
}

fn still_open(take found: Proposal?) -> Proposal {
  proposal = error.found(found)
  if proposal.status != :open {
    fail error.conflict("It has already been applied or declined.", code: "closed")
  }

  proposal
}

fn lock_open(edit tx: Tx, me: Member, id: ProposalId) -> Proposal {
  still_open(tx.find_for_update<Proposal>(known_to(me), id))
}

// The requester's right to ask is checked each time, so a proposal doesn't outlast it.
fn draft_of(edit tx: Tx, proposal: Proposal) -> Draft {
  match proposal.request.value {
    :share(request) => sharing.draft(edit tx, proposal.requester_id, request)
    :merge(request) => merges.draft(edit tx, proposal.requester_id, request)
  } catch error.Error { status: 403 | 404, .. } {
    fail lapsed()
  }
}

// It's the same whatever the cause, which may be hidden from whoever is told.
pub fn lapsed() -> error.Error {
  error.conflict("It's about something that its requester no longer has.", code: "lapsed")
}

// Who else is being asked would show who has things in folders that are hidden from a party.
fn shown_to(me: Member, proposal: Proposal, waiting_for: [MemberId]) -> List<MemberId> {
  waiting_for.filter(id => id == me.id or proposal.requester_id == me.id)
}

data ShownPreview is Json { digest: Text, waiting_for: List<MemberId>, parts: Flat<Preview> }

// It's encoded here, since a preview borrows from its draft.
fn show_preview(me: Member, edit tx: Tx, id: ProposalId) -> http.Response {
  proposal = still_open(tx.find<Proposal>(known_to(me), id))
  draft = draft_of(edit tx, proposal)
  digests = confirmations.digests_of(edit tx, proposal, draft.review)
  waiting_for = confirmations.waiting_for(draft, confirmations.matching(digests, draft))
  shown = ShownPreview {
    digest: draft.digest_for(me.id),
    waiting_for: shown_to(me, proposal, waiting_for),
    parts: Flat(draft.preview_for(me.id)),
  }

  http.json(200, json.encode(shown))
}

// Nobody else hears of it until the requester has confirmed it.
pub fn open(edit tx: Tx, me: Member, request: Request) -> Proposal {
  accounts.lock(edit tx, me.id)
  pending = tx.one<Int>(
    "select count(*) from {Proposals.rows()} where requester_id = {me.id} and status = 'open'"
  )
  if row.required(pending) >= quotas.max_open_proposals {
    fail quotas.exceeded("You have too many open proposals. Decline some.")
  }

  proposal = row.required(tx.execute_one<Proposal>("""
    insert into {Proposals.rows()} (requester_id, request, status)
    values ({me.id}, {json.AsText(request)}, 'open') returning *
    """))
  confirmations.add_requester(edit tx, proposal.id, me.id)
  proposal
}

pub data Progress is Json { id: ProposalId, status: Status, waiting_for: List<MemberId> }

type Digest = Text where it.size == 64
data Confirmation is Json { digest: Digest }

fn confirm(me: Member, edit tx: Tx, id: ProposalId, sent: Confirmation) -> Progress {
  // A confirmation is only recorded for its sender, and for the preview that they named.
  claim before confirm_draft(_, member, _, draft) {
    member.id == me.id and sent.digest == draft.digest_for(me.id)
  }

  proposal = lock_open(edit tx, me, id)
  storage.lock(edit tx, proposal.request.value.item_ids()) catch error.Error { status: 404, .. } {
    fail lapsed()
  }

  draft = draft_of(edit tx, proposal)
  if sent.digest != draft.digest_for(me.id) {
    fail error.conflict("The preview has changed. Read it again.", code: "preview_changed")
  }

  confirm_draft(edit tx, me, proposal, draft)
}

// Records the member's confirmation. Then it applies the draft, or asks those who are still needed.
pub fn confirm_draft(edit tx: Tx, me: Member, proposal: Proposal, take draft: Draft) -> Progress {
  // What's saved is this draft, and everyone who's needed or counted has the digest of their own
  // preview of it on record.
  claim before storage.save(_, approved, _) {
    identical(approved.review, (old draft).review)
      and approved.confirmed_by.has_all((old draft).needed)
      and any confirmations.digests_of(_, asked, review) returned digests {
        identical(asked, proposal)
          and identical(review, (old draft).review)
          and every member_id in approved.confirmed_by {
            digests.get(member_id) == (old draft).digest_for(member_id)
          }
      }
  }

  id = proposal.id
  confirmations.record(edit tx, id, me.id, draft.digest_for(me.id))
  digests = confirmations.digests_of(edit tx, proposal, draft.review)
  confirmed_by = confirmations.matching(digests, draft)
  waiting_for = confirmations.waiting_for(draft, confirmed_by)
  if not waiting_for.is_empty() {
    confirmations.ask(edit tx, id, waiting_for)
    return Progress { id, status: :open, waiting_for: shown_to(me, proposal, waiting_for) }
  }

  approved = consent.approve(draft.review, confirmed_by) else panic("every owner has confirmed")

  // The stars go first, since saving deletes the items that they're on.
  var news = stars.carry_over(edit tx, approved.review.change)
  for party_id in close(edit tx, id, :applied) {
    news.get_or_insert(party_id, []).push(:proposal(id))
  }

  if proposal.request.value is :share(request) {
    confirmations.record_decision(
      edit tx,
      proposal.requester_id,
      request.item_id,
      request.member_id,
    )
  }

  storage.save(edit tx, approved, news)
  Progress { id, status: :applied, waiting_for: [] }
}

// Any party may, which is also how the requester cancels it, or an owner takes their word back.
fn decline(me: Member, edit tx: Tx, id: ProposalId) {
  _ = lock_open(edit tx, me, id)
  party_ids = close(edit tx, id, :declined)
  feed.tell(edit tx, party_ids, :proposal(id))
}

// Returns the parties, who are to be told.
fn close(edit tx: Tx, id: ProposalId, status: Status) -> List<MemberId> {
  tx.must_change("update {Proposals.rows()} set status = {status} where id = {id}")
  confirmations.party_ids(edit tx, id)
}
