// Asking for a merge. The proposal's routes then preview it and confirm it.
import error
import json { Json }
import server/db { Tx }
import server/http { Created }
import server/verbs { Verbs }
import ./accounts { Member }
import ./catalog { Catalog }
import ./consent { Review }
import ./ids { Added, MemberId, NodeId, ProposalId }
import ./items
import ./pour { Terms }
import ./previews { Draft }
import ./proposals
import ./quotas
import ./storage
import ./views { View }

pub fn add_routes(edit router: http.Router<Text>) {
  router.with(quotas.whole_trees, group => group.change("POST /merges", propose))
}

pub type KeptIds = List<MemberId> where it.size <= 100
pub type LeftIds = List<NodeId> where it.size <= 1_000

pub data MergeRequest is Json {
  source_id: NodeId,
  target_id: NodeId,
  keep_member_ids: KeptIds? = none,
  leave_ids: LeftIds? = none,
}

fn MergeRequest.without_repeats(self) -> MergeRequest {
  MergeRequest {
    ..self,
    keep_member_ids: @keep_member_ids.map(listed => Set.of(listed).keys()),
    leave_ids: @leave_ids.map(listed => Set.of(listed).keys()),
  }
}

fn MergeRequest.terms(self) -> Terms {
  claim if @keep_member_ids is some(listed) {
    every id in listed { result.kept_ids.has(id) }
  }

  claim if @leave_ids is some(listed) {
    every id in listed { result.left_ids.has(id) }
  }

  Terms { kept_ids: Set.of(@keep_member_ids else []), left_ids: Set.of(@leave_ids else []) }
}

fn propose(me: Member, edit tx: Tx, request: MergeRequest) -> Created<Added<ProposalId>> {
  _ = folder_owners(edit tx, me.id, request)
  for member_id in request.terms().kept_ids {
    if not accounts.exists(edit tx, member_id) {
      fail error.conflict("Only a member can be kept.", code: "bad_member")
    }
  }

  check_can_leave(edit tx, me, request)
  Created(Added { id: proposals.open(edit tx, me, :merge(request.without_repeats())).id })
}

// The requester sees all of both folders, so whether an item fits tells them nothing that's hidden.
fn check_can_leave(edit tx: Tx, me: Member, request: MergeRequest) {
  left_ids = request.terms().left_ids
  if left_ids.is_empty() { return }
  trees = storage.load_trees(edit tx, [request.source_id, request.target_id])
  id = pour.first_misfit(trees, request.source_id, request.target_id, left_ids) else return
  _ = items.view_of(edit tx, me, [id]).item(id, :viewer)
  fail error.conflict(
    "Only what's directly in the source, or in a folder that pairs, can be left.",
    code: "cannot_leave",
  )
}

pub fn draft(edit tx: Tx, requester_id: MemberId, request: MergeRequest) -> Draft {
  claim if succeeds {
    any storage.load_trees(_, node_ids) returned loaded {
      node_ids == [request.source_id, request.target_id]
        and identical(loaded, result.review.change.before)
    }
  }

  claim if succeeds {
    any check_terms(review, asked) returned _ {
      identical(review, result.review) and asked == request
    }
  }

  deciders = folder_owners(edit tx, requester_id, request)
  before = storage.load_trees(edit tx, [request.source_id, request.target_id])
  terms = request.terms()
  if pour.first_misfit(before, request.source_id, request.target_id, terms.left_ids) is not none {
    fail proposals.lapsed()
  }

  change = pour.pour(before, request.source_id, request.target_id, terms)
  _ = quotas.check(edit tx, change)
  drafted = Draft.of_merge(change, deciders, request.target_id)
  check_terms(drafted.review, request)
  drafted
}

// Kept members lose nothing, and what's left is untouched, or else the draft isn't made.
fn check_terms(review: Review, request: MergeRequest) {
  claim if request.keep_member_ids is some(listed) {
    every id in listed { review.loses_no_role(id) }
  }

  claim if request.leave_ids is some(listed) {
    every id in listed { review.is_untouched(id) }
  }

  terms = request.terms()
  if not review.keeps(terms.kept_ids) { panic("a kept member loses no role") }
  if not review.spares(all_within(review.change.before, terms.left_ids)) {
    panic("what's left is untouched")
  }
}

// These items, and all that's in them.
fn all_within(loaded: Catalog, item_ids: Set<NodeId>) -> Set<NodeId> {
  claim result.has_all(item_ids)

  if item_ids.is_empty() { return Set() }
  children = loaded.children()
  item_ids.union(Set.of(item_ids.keys().flat_map(id => children.tree_of(id))))
}

// Fails unless the requester may ask for this merge.
fn folder_owners(edit tx: Tx, requester_id: MemberId, request: MergeRequest) -> Set<MemberId> {
  folder_ids = [request.source_id, request.target_id]
  seen = View(storage.load(edit tx, folder_ids), requester_id)
  var owners = Set<MemberId>()
  for id in folder_ids { owners.add(seen.folder(id, :editor).owner_id) }
  if not owners.has(requester_id) { fail error.forbidden("You have to own one of the folders.") }

  if seen.catalog.is_within(request.source_id, request.target_id)
      or seen.catalog.is_within(request.target_id, request.source_id) {
    fail error.conflict("One folder is the other, or is inside it.", code: "nested")
  }

  owners
}
