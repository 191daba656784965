// Who has been asked about each proposal, what they confirmed, and whether that still counts. A
// confirmation counts while its member's preview has the same digest, unless a decision voids it.
import sql { Row }
import server/db { Tx }
import server/tables
import ./consent { Review, ShareGain }
import ./feed
import ./ids { MemberId, NodeId, ProposalId }
import ./previews { Draft }
import ./proposals { Proposal, Request }

// Confirmations and decisions are numbered together, under their trees' locks, to tell which came
// first.
type Turn = Int

// ## Parties

// The requester, and everyone who has been asked.
pub type Parties {}
Parties is tables.Shared { name = "party" }

// `digest` is of the preview that they confirmed, and is none if they've been asked since. An older
// row may have "void", which is the digest of no preview.
data Party is Row { proposal_id: ProposalId, member_id: MemberId, digest: Text?, turn: Turn = 0 }

pub fn of_member(member_id: MemberId) -> sql.Rows<Parties> {
  Parties.rows().where("member_id = {member_id}").read_only()
}

pub fn party_ids(edit tx: Tx, id: ProposalId) -> List<MemberId> {
  tx.all<MemberId>("select member_id from {Parties.rows()} where proposal_id = {id}")
}

pub fn add_requester(edit tx: Tx, id: ProposalId, member_id: MemberId) {
  tx.insert(Parties.rows(), Party { proposal_id: id, member_id, digest: none })
}

// Tells those who haven't been asked yet, and those whose confirmation no longer counts.
pub fn ask(edit tx: Tx, id: ProposalId, member_ids: [MemberId]) {
  already_asked = tx.all<MemberId>(
    "select member_id from {Parties.rows()} where proposal_id = {id} and digest is null"
  )
  to_ask = member_ids.filter(member_id => not already_asked.has(member_id))
  parties = to_ask.map(member_id => Party { proposal_id: id, member_id, digest: none })
  _ = tx.insert_all(Parties.rows(), parties, "(proposal_id, member_id) do update set digest = null")
  feed.tell(edit tx, to_ask, :proposal(id))
}

pub fn record(edit tx: Tx, id: ProposalId, member_id: MemberId, digest: Str) {
  tx.must_change("""
    update {Parties.rows()} set digest = {digest}, turn = nextval('turns')
    where proposal_id = {id} and member_id = {member_id}
    """)
}

// ## Decisions
// A request that sets or ends a share is a decision. It can leave the preview of an older proposal
// just as it once was, so the digest alone would let that proposal undo it.

type Decisions {}
Decisions is tables.Shared { name = "share_decision" }

// The last decision on one share. A folder can change hands, so `turn_under_requester` is that of
// the last one while its item belonged to the proposal's requester.
data Decision is Row { node_id: NodeId, turn: Turn, turn_under_requester: Turn? }

// Whose confirmation is voided by a later decision on a share that the proposal would make. Its
// item's owner's always is. For a share, so is everyone else's, unless the item wasn't the
// requester's at the time. For a merge, nobody else's is.
fn Decision.voids(self, party: Party, owner_id: MemberId, request: Request) -> Bool {
  if party.member_id == owner_id { return party.turn <= @turn }
  match request {
    :share(_) => @turn_under_requester is some(turn) and party.turn <= turn
    :merge(_) => false
  }
}

// Call this under the item's lock whenever its share is set or ended. A merge needn't, since it
// only raises a share, and previews show that until the share is lowered or ended.
pub fn record_decision(edit tx: Tx, owner_id: MemberId, item_id: NodeId, member_id: MemberId) {
  tx.execute("""
    insert into {Decisions.rows()} (node_id, member_id, turn, turns_by_owner)
    select {item_id}, {member_id}, turn, jsonb_build_object({owner_id}::bigint, turn)
    from (select nextval('turns') as turn) taken
    on conflict (node_id, member_id) do update set turn = excluded.turn,
      turns_by_owner = share_decision.turns_by_owner || excluded.turns_by_owner
    """)
}

fn decisions_on(edit tx: Tx, gains: [ShareGain], requester_id: MemberId) -> List<Decision> {
  if gains.is_empty() { return [] }
  (node_ids, member_ids) = (gains.map(gain => gain.item_id), gains.map(gain => gain.member_id))
  tx.all<Decision>("""
    select node_id, turn,
      (turns_by_owner ->> {requester_id}::bigint::text)::bigint as turn_under_requester
    from {Decisions.rows()} where (node_id, member_id) in
      (select * from unnest({node_ids}::bigint[], {member_ids}::bigint[]))
    """)
}

// ## Which confirmations count

// The digests that the parties have confirmed, apart from those that a decision has voided.
pub fn digests_of(edit tx: Tx, proposal: Proposal, review: Review) -> Map<MemberId, Text> {
  var parties = tx.all<Party>("select * from {Parties.rows()} where proposal_id = {proposal.id}")
  for decision in decisions_on(edit tx, review.share_gains(), proposal.requester_id) {
    owner_id = review.change.before.node(decision.node_id).owner_id
    parties.retain(party => not decision.voids(party, owner_id, proposal.request.value))
  }

  Map.of_pairs(parties.filter_map(party => (party.member_id, try party.digest)))
}

// The members whose digests still match their previews.
pub fn matching(digests: Map<MemberId, Text>, draft: Draft) -> Set<MemberId> {
  claim every id: MemberId {
    result.has(id) == (digests.get(id) is some(digest) and digest == draft.digest_for(id))
  }

  Set.of(digests.keys().filter(id => digests[id] == draft.digest_for(id)))
}

pub fn waiting_for(draft: Draft, confirmed_by: Set<MemberId>) -> List<MemberId> {
  claim result.is_empty() == confirmed_by.has_all(draft.needed)

  draft.needed.difference(confirmed_by).keys().sorted_by(id => Int(id))
}
