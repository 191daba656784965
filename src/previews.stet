// What each person is shown of a proposed change.
import codec
import json { Json }
import sha256
import ./access
import ./arrivals { Arrivals, IncomingShare, counts_all_incoming }
import ./catalog { Catalog }
import ./changes { Change }
import ./consent { AccessChange, Review, ShareGain }
import ./ids { MemberId, NodeId }
import ./sights { Sights, is_for, sights_of }
import ./steps { Step, step_of }
import ./tallies { RoleChange, are_listing, tallies_of }

pub data Preview is Json {
  steps: List<Step> = [],
  access: List<RoleChange> = [],
  shares: List<ShareGain> = [],  // only in a merge
  arriving: Arrivals? = none,    // only for the owner of a merge's target
  // Only for them too. It's none if it's empty, so a stored digest that lacks it still counts then.
  incoming_shares: List<IncomingShare>? = none,
}

// A confirmation names its preview by this, so it doesn't count for any other outcome.
pub fn Preview.digest(self) -> Text { codec.hex(sha256.sha256(json.encode(self))) }

// A proposal, worked out on the catalog as it is now.
pub type Draft {
  pub readonly review: Review,
  pub readonly needed: Set<MemberId>,
  sights: Sights,
  previews: Map<MemberId, Preview>,
}
  // A decider is shown just the changes in access to what they see, and anyone else just those to
  // what they own.
  claim shows_what_is_due(@previews, @review, @sights)

  // Only a decider is shown a step, and only if they see each of its ends.
  claim every id, preview in @previews {
    every step in preview.steps {
      @sights.get(id) is some(sight)
        and sight.has(step.id)
        and if step.into_id is some(into_id) { sight.has(into_id) }
    }
  }

  // What a decider is taken to see is what the rule gives them.
  claim every id, sight in @sights {
    access.follow_the_rule(sight, @review.change.before, :member(id))
  }

spec fn shows_what_is_due(
  previews: Map<MemberId, Preview>,
  review: Review,
  sights: Sights,
) -> Bool {
  every id: MemberId {
    every entry: AccessChange {
      (previews.get(id) is some(preview) and are_listing(preview.access, entry))
        == (review.access_changes.has(entry)
          and is_for(id, entry.node_id, review.change.before, sights))
    }
  }
}

// The `deciders` have to confirm in any case, and are shown the changes to all that they can see.
// Anyone else is shown the changes to what they own, so no other change undoes their confirmation.
pub fn Draft.new(take change: Change, deciders: Set<MemberId>) -> Draft {
  claim identical(result.review.change, old change)
  claim every _, preview in result.previews { preview.shares.is_empty() }
  claim every id: MemberId { result.sights.has(id) == deciders.has(id) }
  claim result.needed.has_all(deciders)

  review = Review(change)
  sights = sights_of(review.change.before, deciders)
  var previews = Map<MemberId, Preview>()
  tallies = tallies_of(review, sights)
  for id, tally in tallies {
    invariant every reader_id: MemberId {
      every entry: AccessChange {
        (previews.get(reader_id) is some(preview) and are_listing(preview.access, entry))
          == (tallies.get(reader_id) is some(done) and not _rest.has(reader_id) and done.has(entry))
      }
    }

    previews[id] = Preview { access: tally.role_changes() }
  }

  steps =
    ids.oldest_first(review.change.before.nodes.keys()).filter_map(id => step_of(review.change, id))
  for id, sight in sights {
    invariant shows_what_is_due(previews, review, sights)

    previews.get_or_insert(id, Preview {}).steps =
      steps.filter_map(step => step.as_seen(review.change.before, sight))
  }

  Draft { needed: deciders.union(review.owners_to_ask()), review, sights, previews }
}

// The `deciders` are the two folders' owners.
pub fn Draft.of_merge(take change: Change, deciders: Set<MemberId>, target_id: NodeId) -> Draft {
  claim identical(result.review.change, old change)
  claim every id: MemberId { result.sights.has(id) == deciders.has(id) }
  claim result.needed.has_all(deciders)
  claim tells_owners(result.review, result.previews)
  claim tells_no_outsider(result.review, result.sights, result.previews)

  // The target's owner is told of every share that comes with their new folders.
  claim result.review.change.before.nodes.get(target_id) is some(target)
    and result.previews.get(target.owner_id) is some(shown)
    and counts_all_incoming(shown.incoming_shares else [], result.review.change, target.owner_id)

  var draft = Draft(change, deciders)
  draft.list_shares()
  receiver_id = draft.review.change.before.node(target_id).owner_id
  arriving = arrivals.unseen(draft.review.change.after, target_id, draft.sights[receiver_id])
  incoming = arrivals.incoming_shares(draft.review.change, receiver_id)
  edit preview = draft.previews.get_or_insert(receiver_id, Preview {})
  preview.arriving = arriving
  preview.incoming_shares = if incoming.is_empty() { none } else { incoming }
  draft
}

// A merge's previews list the shares that it creates or raises, since nobody asked for those.
fn Draft.list_shares(edit self) {
  proved require every _, preview in @previews { preview.shares.is_empty() }
  claim tells_owners(@review, @previews)
  claim tells_no_outsider(@review, @sights, @previews)

  gains = @review.share_gains()
  for at, gain in gains {
    invariant are_told(gains[..at], @review.change.before, @previews)
    invariant tells_no_outsider(@review, @sights, @previews)

    owner_id = @review.change.before.node(gain.item_id).owner_id
    @previews.get_or_insert(owner_id, Preview {}).shares.push(gain)
    for id, sight in @sights {
      invariant are_told(gains[..at + 1], @review.change.before, @previews)
      invariant tells_no_outsider(@review, @sights, @previews)

      if id != owner_id and sight.has(gain.item_id) {
        @previews.get_or_insert(id, Preview {}).shares.push(gain)
      }
    }
  }
}

// Each of those shares is in the preview of its item's owner.
spec fn tells_owners(review: Review, previews: Map<MemberId, Preview>) -> Bool {
  are_told(review.share_gains(), review.change.before, previews)
}

spec fn are_told(gains: [ShareGain], before: Catalog, previews: Map<MemberId, Preview>) -> Bool {
  every gain in gains {
    before.nodes.get(gain.item_id) is some(item)
      and previews.get(item.owner_id) is some(preview)
      and preview.shares.has(gain)
  }
}

// Nobody is shown a share of an item that they neither own nor can see as a decider.
spec fn tells_no_outsider(
  review: Review,
  sights: Sights,
  previews: Map<MemberId, Preview>,
) -> Bool {
  every id, preview in previews {
    every gain in preview.shares {
      review.change.before.nodes.get(gain.item_id)?.owner_id == id
        or (sights.get(id) is some(sight) and sight.has(gain.item_id))
    }
  }
}

pub fn Draft.preview_for(self, member_id: MemberId) -> Preview {
  @previews.get(member_id) else Preview {}
}

pub fn Draft.digest_for(self, member_id: MemberId) -> Text {
  if @previews.get(member_id) is some(preview) { preview.digest() } else { Preview {}.digest() }
}
