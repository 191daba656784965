// Who is shown which part of a proposed change, and what their confirmation's digest covers. Each
// part is worked out in a module of its own.
import codec
import json { Json }
import sha256
import ./access { follow_the_rule }
import ./arrivals { Arrivals, IncomingShare, counts_all_incoming }
import ./changes { Change }
import ./consent { AccessChange, Review, ShareGain }
import ./ids { MemberId, NodeId }
import ./share_lists { ShareLists, tells_no_outsider, tells_owners }
import ./sights { Sights, is_for, sights_of }
import ./steps { Step, StepLists, have_seen_ends }
import ./tallies { AccessLists, RoleChange, are_listing, lists_what_is_due }

// ## A member's preview

// Just as it's sent. A part that's none is left out.
pub data Preview is Json {
  steps: [Step] = [],
  access: [RoleChange],
  shares: [ShareGain]? = none,
  arriving: Arrivals? = none,
  incoming_shares: [IncomingShare]? = none,
}

// Everyone gets `access`. A merge adds `shares` for everyone, `steps` for its deciders, and the two
// kinds of count for the target's owner.
pub fn Draft.preview_for(self, reader_id: MemberId) -> Preview {
  // A decider is shown just the changes in access to what they see, and anyone else just those to
  // what they own.
  claim every entry: AccessChange {
    are_listing(result.access, entry)
      == (@review.access_changes.has(entry)
        and is_for(reader_id, entry.node_id, @review.change.before, @sights))
  }

  // Only a decider is shown a step, and only if they see each of its ends.
  claim every step in result.steps {
    @sights.get(reader_id) is some(sight) and step.has_ends_in(sight)
  }

  // In a merge, they're shown each new or higher share of what they own. They're shown no other,
  // unless they're a decider who can see its item.
  claim if @merge is not none {
    every gain in @review.share_gains() {
      @review.change.before.nodes.get(gain.item_id) is some(item)
        and if item.owner_id == reader_id { result.shares is some(shown) and shown.has(gain) }
    }
  }

  claim if result.shares is some(shown) {
    every gain in shown {
      @review.change.before.nodes.get(gain.item_id)?.owner_id == reader_id
        or (@sights.get(reader_id) is some(sight) and sight.has(gain.item_id))
    }
  }

  // The target's owner is told of every share that comes with their new folders, and nobody else
  // gets the counts.
  claim if @merge is some(merge) and merge.target_owner_id == reader_id {
    result.incoming_shares is some(shown) and counts_all_incoming(shown, @review.change, reader_id)
  } else {
    result.arriving is none and result.incoming_shares is none
  }

  access = listed_for(@access, reader_id)
  merge = @merge else return Preview { access }
  owns_target = reader_id == merge.target_owner_id
  Preview {
    steps: listed_for(merge.steps, reader_id),
    access,
    shares: listed_for(merge.shares, reader_id),
    arriving: if owns_target { merge.arriving } else { none },
    incoming_shares: if owns_target { merge.incoming_shares[..] } else { none },
  }
}

fn listed_for<T>(lists: Map<MemberId, List<T>>, reader_id: MemberId) -> [T] {
  if lists.get(reader_id) is some(listed) { listed } else { [] }
}

// A confirmation names its preview by this, so it doesn't count for any other outcome. It covers
// every part. Stored digests depend on how two of them are written when they have nothing in them:
// `shares` is always there, and an empty `incoming_shares` never is.
pub fn Draft.digest_for(self, reader_id: MemberId) -> Text {
  var covered = @preview_for(reader_id)
  if covered.shares is none { covered.shares = some([]) }
  if covered.incoming_shares is some([]) { covered.incoming_shares = none }
  codec.hex(sha256.sha256(json.encode(covered)))
}

// ## Working out the parts

// A proposal, worked out on the catalog as it is now.
pub type Draft {
  pub readonly review: Review,
  pub readonly needed: Set<MemberId>,  // whose confirmation it takes
  sights: Sights,
  access: AccessLists,
  merge: MergeParts? = none,
}
  // What a decider is taken to see is what the rule gives them.
  claim every id, sight in @sights { follow_the_rule(sight, @review.change.before, :member(id)) }

  claim lists_what_is_due(@access, @review, @sights)
  claim if @merge is some(merge) {
    have_seen_ends(merge.steps, @sights)
      and tells_owners(@review, merge.shares)
      and tells_no_outsider(@review, @sights, merge.shares)
      and counts_all_incoming(merge.incoming_shares, @review.change, merge.target_owner_id)
  }

data MergeParts {
  steps: StepLists,
  shares: ShareLists,
  target_owner_id: MemberId,
  arriving: Arrivals,
  incoming_shares: List<IncomingShare>,
}

// The `deciders` have to confirm in any case.
pub fn Draft.new(take change: Change, deciders: Set<MemberId>) -> Draft {
  claim identical(result.review.change, old change)
  claim result.merge is none
  claim every id: MemberId { result.sights.has(id) == deciders.has(id) }
  claim result.needed.has_all(deciders)

  review = Review(change)
  sights = sights_of(review.change.before, deciders)
  Draft {
    needed: deciders.union(review.owners_to_ask()),
    access: tallies.by_reader(review, sights),
    review,
    sights,
  }
}

// The `deciders` are the two folders' owners.
pub fn Draft.of_merge(take change: Change, deciders: Set<MemberId>, target_id: NodeId) -> Draft {
  claim identical(result.review.change, old change)
  claim every id: MemberId { result.sights.has(id) == deciders.has(id) }
  claim result.needed.has_all(deciders)
  claim result.review.change.before.nodes.get(target_id) is some(target)
    and result.merge is some(merge)
    and merge.target_owner_id == target.owner_id

  var draft = Draft(change, deciders)
  review = draft.review
  target_owner_id = review.change.before.node(target_id).owner_id
  draft.merge = MergeParts {
    steps: steps.by_reader(review.change, draft.sights),
    shares: share_lists.by_reader(review, draft.sights),
    target_owner_id,
    arriving: arrivals.unseen(review.change.after, target_id, draft.sights[target_owner_id]),
    incoming_shares: arrivals.incoming_shares(review.change, target_owner_id),
  }

  draft
}
