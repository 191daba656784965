// The counts of what a merge brings to the target's owner, who may not see the source.
import json { Json }
import ./access { Roles }
import ./catalog { Catalog, Role }
import ./changes { Change }
import ./ids { MemberId, NodeId }

// How much would come into the target that its owner can't see now. They're told no more of it.
pub data Arrivals is Json { folders: Int, files: Int, comments: Int }

// Of the folders that would pass to the target's owner, this many have such a share.
pub data IncomingShare is Json { member_id: MemberId, role: Role, folders: Int }

// What pairs or folds is gone from `after`, so it isn't counted, though its comments are.
pub fn unseen(after: Catalog, target_id: NodeId, sight: Roles) -> Arrivals {
  hidden = after.children().tree_of(target_id).filter(id => not sight.has(id))
  Arrivals {
    folders: hidden.count(id => after.node(id).kind is :folder(_)),
    files: hidden.count(id => after.node(id).kind is :file(_, _)),
    comments: hidden.count(id => after.node(id).kind is :comment),
  }
}

// Other members' shares of what passes to the receiver, in order of member and then of role. Only
// folders change hands.
pub fn incoming_shares(change: Change, receiver_id: MemberId) -> List<IncomingShare> {
  claim counts_all_incoming(result, change, receiver_id)

  var counts = Map<(MemberId, Role), Int>()
  shares = change.after.shares.entry_list()
  for at, share in shares {
    invariant every key: (MemberId, Role) {
      (counts.get(key) else 0) == count_incoming(shares[..at], change, receiver_id, key.0, key.1)
    }

    invariant every _, count in counts { 0 < count <= at }

    (id, member_id) = share.key
    passes = change.before.node(id).owner_id != receiver_id
      and change.after.node(id).owner_id == receiver_id
    if passes and member_id != receiver_id { counts.increment((member_id, share.value)) }
  }

  entries = counts.map(((member_id, role), folders) => IncomingShare { member_id, role, folders })
  entries.sorted_by(entry => (Int(entry.member_id), entry.role.rank))
}

// There's an entry for just the members and roles that have such shares, with the number of them.
pub spec fn counts_all_incoming(
  entries: [IncomingShare],
  change: Change,
  receiver_id: MemberId,
) -> Bool {
  opaque
  shares = change.after.shares.entry_list()
  (every entry in entries {
    entry.folders > 0
      and entry.folders == count_incoming(shares, change, receiver_id, entry.member_id, entry.role)
  })
    and every key: (MemberId, Role) {
      count_incoming(shares, change, receiver_id, key.0, key.1) == 0
        or any entry in entries { entry.member_id == key.0 and entry.role == key.1 }
    }
}

spec fn count_incoming(
  shares: [MapEntry<(NodeId, MemberId), Role>],
  change: Change,
  receiver_id: MemberId,
  member_id: MemberId,
  role: Role,
) -> Int {
  shares.count(share => {
    share.key.1 == member_id
      and member_id != receiver_id
      and share.value == role
      and change.before.nodes.get(share.key.0)?.owner_id != receiver_id
      and change.after.nodes.get(share.key.0)?.owner_id == receiver_id
  })
}
