// Sharing a file or a folder with a member.
import error
import json { Json }
import server/db { Page, Tx }
import server/http { Created }
import server/verbs { Verbs }
import ./access { Access }
import ./accounts { Member, Paging }
import ./catalog { Role }
import ./changes { Change }
import ./confirmations
import ./ids { MemberId, NodeId }
import ./items
import ./previews { Draft }
import ./proposals { Progress }
import ./quotas
import ./storage
import ./views { ShownItem, View }

pub fn add_routes(edit router: http.Router<Text>) {
  router.query("GET /items/:id/members", list_members)
  router.query("GET /shared", list_shared)
  router.with(quotas.whole_trees, group => {
    group.change("POST /items/:id/shares", share)
    group.change("DELETE /items/:id/shares/:member_id", end_share)
  })
}

pub type SharedRole = viewer | editor
data NewShare is Json { member_id: MemberId, role: SharedRole }
pub data ShareRequest { item_id: NodeId, member_id: MemberId, role: SharedRole }

// Asking is the requester's confirmation, so it applies at once if all that it opens is theirs.
fn share(me: Member, edit tx: Tx, id: NodeId, new: NewShare) -> Created<Progress> {
  request = ShareRequest { item_id: id, member_id: new.member_id, role: new.role }
  storage.lock(edit tx, [id])
  drafted = draft(edit tx, me.id, request)
  proposal = proposals.open(edit tx, me, :share(request))
  Created(proposals.confirm_draft(edit tx, me, proposal, drafted))
}

pub fn draft(edit tx: Tx, requester_id: MemberId, request: ShareRequest) -> Draft {
  claim if succeeds {
    any storage.load_trees(_, node_ids) returned loaded {
      node_ids == [request.item_id] and identical(loaded, result.review.change.before)
    }
  }

  _ = View(storage.load(edit tx, [request.item_id]), requester_id).item(request.item_id, :owner)
  if request.member_id == requester_id or not accounts.exists(edit tx, request.member_id) {
    fail error.conflict("It can only be shared with another member.", code: "bad_member")
  }

  role: Role = match request.role {
    :viewer => :viewer
    :editor => :editor
  }

  before = storage.load_trees(edit tx, [request.item_id])
  change = Change(before, after => after.shares[(request.item_id, request.member_id)] = role)
  _ = quotas.check(edit tx, change)
  Draft(change, deciders: Set.of([requester_id]))
}

fn end_share(me: Member, edit tx: Tx, id: NodeId, member_id: MemberId) {
  seen = items.view_to_change(edit tx, me, id)
  _ = seen.item(id, :viewer)
  if member_id != me.id and not seen.may_delete(id) {
    fail error.forbidden("Only someone who could delete it can end another member's share.")
  }

  // Its owner may end a share that isn't there yet, since a waiting proposal could still make it.
  may_forestall = seen.role(id) == :owner and member_id != me.id
  if not seen.catalog.shares.has((id, member_id))
      and not (may_forestall and accounts.exists(edit tx, member_id)) {
    fail error.not_found()
  }

  confirmations.record_decision(edit tx, seen.catalog.node(id).owner_id, id, member_id)
  before = storage.load_to_unshare(edit tx, id, seen.catalog.top_of(id), member_id)
  storage.save_for(edit tx, me.id, Change(before, after => {
    _ = after.shares.swap_remove((id, member_id))

    // Otherwise they could go on following a file through a link of their own.
    kept = Access(after).roles_of(:member(member_id))
    after.links.retain((_, link) => link.creator_id != member_id or kept.has(link.file_id))
  }))
}

// `share` is the role that they were given on this very item, if any.
data Seat is Json { member_id: MemberId, role: Role, share: Role? }

// Anyone who sees an item may ask, since that's who would read their comments on it.
fn list_members(me: Member, edit tx: Tx, id: NodeId) -> List<Seat> {
  seen = items.view_of(edit tx, me, [id])
  _ = seen.item(id, :viewer)
  found = Access(seen.catalog)
  found.members().map(member_id => Seat {
    member_id,
    role: access.role_in(found.roles_of(:member(member_id)), id),
    share: seen.catalog.shares.get((id, member_id)),
  })
}

fn list_shared(me: Member, edit tx: Tx, paging: Paging) -> Page<ShownItem> {
  page = storage.shared_with(edit tx, me.id, paging.page())
  items.show_page(edit tx, me, page)
}
