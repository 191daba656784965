// The shares that a merge would create or raise, as they're listed for each reader of its preview.
import ./catalog { Catalog }
import ./consent { Review, ShareGain }
import ./ids { MemberId }
import ./sights { Sights }

pub type ShareLists = Map<MemberId, List<ShareGain>>

pub fn by_reader(review: Review, sights: Sights) -> ShareLists {
  claim tells_owners(review, result)
  claim tells_no_outsider(review, sights, result)

  var lists = ShareLists()
  gains = review.share_gains()
  for at, gain in gains {
    invariant are_told(gains[..at], review.change.before, lists)
    invariant tells_no_outsider(review, sights, lists)

    owner_id = review.change.before.node(gain.item_id).owner_id
    lists.get_or_insert(owner_id, []).push(gain)
    for id, sight in sights {
      invariant are_told(gains[..at + 1], review.change.before, lists)
      invariant tells_no_outsider(review, sights, lists)

      if id != owner_id and sight.has(gain.item_id) { lists.get_or_insert(id, []).push(gain) }
    }
  }

  lists
}

// Each of those shares is listed for its item's owner.
pub spec fn tells_owners(review: Review, lists: ShareLists) -> Bool {
  are_told(review.share_gains(), review.change.before, lists)
}

spec fn are_told(gains: [ShareGain], before: Catalog, lists: ShareLists) -> Bool {
  every gain in gains {
    before.nodes.get(gain.item_id) is some(item)
      and lists.get(item.owner_id) is some(listed)
      and listed.has(gain)
  }
}

// Nobody is shown a share of an item that they neither own nor can see as a decider.
pub spec fn tells_no_outsider(review: Review, sights: Sights, lists: ShareLists) -> Bool {
  every id, listed in lists {
    every gain in listed {
      review.change.before.nodes.get(gain.item_id)?.owner_id == id
        or (sights.get(id) is some(sight) and sight.has(gain.item_id))
    }
  }
}
