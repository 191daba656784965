// What each person is shown of a proposed change.
import codec
import json { Json }
import sha256
import ./access { Access, Holder, Roles }
import ./catalog { Catalog, Kind, Role }
import ./changes { Change }
import ./consent { AccessChange, Review, ShareGain }
import ./ids { LinkId, MemberId, NodeId }

// One holder's role goes from `before` to `after` on each of these nodes.
pub data RoleChange is Json {
  member_id: MemberId?,
  link_id: LinkId?,
  before: Role,
  after: Role,
  folders: List<NodeId> = [],
  files: List<NodeId> = [],
  comments: List<NodeId> = [],
}

// A folder pairs and a file folds into the item `into_id`. Anything else moves into that folder
// with all that's in it, and is renamed if it has to be, unless it's left where it is.
pub type Action = pair | fold | move | rename | leave

pub data Step is Json {
  action: Action,
  id: NodeId,
  name: Text,
  into_id: NodeId?,  // none if it's left
  new_name: Text? = none,
  stays: Bool? = none,  // only on the pair of a folder that has something left in it
}

// How much would come into the target that its owner can't see now. They're told no more of it.
pub data Arrivals is Json { folders: Int, files: Int, comments: Int }

// Of the folders that would pass to the target's owner, this many have such a share.
pub data IncomingShare is Json { member_id: MemberId, role: Role, folders: Int }

pub data Preview is Json {
  steps: List<Step> = [],
  access: List<RoleChange> = [],
  shares: List<ShareGain> = [],  // only in a merge
  arriving: Arrivals? = none,    // only for the owner of a merge's target
  // Only for them too. It's none if it's empty, so a stored digest that lacks it still counts then.
  incoming_shares: List<IncomingShare>? = none,
}

// A confirmation names its preview by this, so it doesn't count for any other outcome.
pub fn Preview.digest(self) -> Text { codec.hex(sha256.sha256(json.encode(self))) }

// A proposal, worked out on the catalog as it is now.
pub type Draft {
  pub readonly review: Review,
  pub readonly needed: Set<MemberId>,
  sights: Sights,
  previews: Map<MemberId, Preview>,
}
  // A decider is shown just the changes in access to what they see, and anyone else just those to
  // what they own.
  claim shows_what_is_due(@previews, @review, @sights)

  // Only a decider is shown a step, and only if they see each of its ends.
  claim every id, preview in @previews {
    every step in preview.steps {
      @sights.get(id) is some(sight)
        and sight.has(step.id)
        and if step.into_id is some(into_id) { sight.has(into_id) }
    }
  }

  // What a decider is taken to see is what the rule gives them.
  claim every id, sight in @sights {
    access.follow_the_rule(sight, @review.change.before, :member(id))
  }

// What each decider can see now.
type Sights = Map<MemberId, Roles>

spec fn shows_what_is_due(
  previews: Map<MemberId, Preview>,
  review: Review,
  sights: Sights,
) -> Bool {
  every id: MemberId {
    every entry: AccessChange {
      (previews.get(id) is some(preview) and are_listing(preview.access, entry))
        == (review.access_changes.has(entry)
          and is_for(id, entry.node_id, review.change.before, sights))
    }
  }
}

spec fn are_listing(groups: [RoleChange], entry: AccessChange) -> Bool {
  opaque
  any group in groups {
    group.is_of(entry.holder, entry.before, entry.after) and group.names(entry.node_id)
  }
}

spec fn is_for(id: MemberId, node_id: NodeId, before: Catalog, sights: Sights) -> Bool {
  if sights.get(id) is some(sight) {
    sight.has(node_id)
  } else {
    before.nodes.get(node_id)?.owner_id == id
  }
}

spec fn RoleChange.names(self, id: NodeId) -> Bool {
  @folders.has(id) or @files.has(id) or @comments.has(id)
}

spec fn RoleChange.is_of(self, holder: Holder, before: Role, after: Role) -> Bool {
  @before == before and @after == after and match holder {
    :member(id) => @member_id == id and @link_id is none
    :link(id) => @link_id == id and @member_id is none
  }
}

// The `deciders` have to confirm in any case, and are shown the changes to all that they can see.
// Anyone else is shown the changes to what they own, so no other change undoes their confirmation.
pub fn Draft.new(take change: Change, deciders: Set<MemberId>) -> Draft {
  claim identical(result.review.change, old change)
  claim every _, preview in result.previews { preview.shares.is_empty() }
  claim every id: MemberId { result.sights.has(id) == deciders.has(id) }
  claim result.needed.has_all(deciders)

  review = Review(change)
  sights = sights_of(review.change.before, deciders)
  var previews = Map<MemberId, Preview>()
  tallies = tallies_of(review, sights)
  for id, tally in tallies {
    invariant every reader_id: MemberId {
      every entry: AccessChange {
        (previews.get(reader_id) is some(preview) and are_listing(preview.access, entry))
          == (tallies.get(reader_id) is some(done) and not _rest.has(reader_id) and done.has(entry))
      }
    }

    previews[id] = Preview { access: tally.role_changes() }
  }

  steps =
    ids.oldest_first(review.change.before.nodes.keys()).filter_map(id => step_of(review.change, id))
  for id, sight in sights {
    invariant shows_what_is_due(previews, review, sights)

    previews.get_or_insert(id, Preview {}).steps =
      steps.filter_map(step => step.as_seen(review.change.before, sight))
  }

  Draft { needed: deciders.union(review.owners_to_ask()), review, sights, previews }
}

fn sights_of(before: Catalog, deciders: Set<MemberId>) -> Sights {
  claim every id: MemberId { result.has(id) == deciders.has(id) }
  claim every id, sight in result { access.follow_the_rule(sight, before, :member(id)) }

  found = Access(before)
  var sights = Sights()
  for id in deciders { sights[id] = found.roles_of(:member(id)) }
  sights
}

fn tallies_of(review: Review, sights: Sights) -> Map<MemberId, Tally> {
  claim has_tallied(result, review.access_changes, review.change.before, sights)
  claim has_nothing_else(result, review, sights)

  before = review.change.before
  var tallies = Map<MemberId, Tally>()
  for at, entry in review.access_changes {
    invariant has_tallied(tallies, review.access_changes[..at], before, sights)
    invariant has_nothing_else(tallies, review, sights)

    node = before.node(entry.node_id)
    if not sights.has(node.owner_id) {
      tallies.get_or_insert(node.owner_id, Tally {}).add(entry, node.kind)
    }

    for id, sight in sights {
      invariant has_tallied(tallies, review.access_changes[..at], before, sights)
      invariant has_nothing_else(tallies, review, sights)
      invariant every reader_id: MemberId {
        if is_for(reader_id, entry.node_id, before, sights) and not _rest.has(reader_id) {
          tallies.get(reader_id) is some(tally) and tally.has(entry)
        }
      }

      if sight.has(entry.node_id) { tallies.get_or_insert(id, Tally {}).add(entry, node.kind) }
    }
  }

  tallies
}

spec fn has_tallied(
  tallies: Map<MemberId, Tally>,
  entries: [AccessChange],
  before: Catalog,
  sights: Sights,
) -> Bool {
  every entry in entries {
    every id: MemberId {
      if is_for(id, entry.node_id, before, sights) {
        tallies.get(id) is some(tally) and tally.has(entry)
      }
    }
  }
}

spec fn has_nothing_else(tallies: Map<MemberId, Tally>, review: Review, sights: Sights) -> Bool {
  every id, tally in tallies {
    every entry: AccessChange {
      if tally.has(entry) {
        review.access_changes.has(entry) and is_for(id, entry.node_id, review.change.before, sights)
      }
    }
  }
}

// The `deciders` are the two folders' owners.
pub fn Draft.of_merge(take change: Change, deciders: Set<MemberId>, target_id: NodeId) -> Draft {
  claim identical(result.review.change, old change)
  claim every id: MemberId { result.sights.has(id) == deciders.has(id) }
  claim result.needed.has_all(deciders)
  claim tells_owners(result.review, result.previews)
  claim tells_no_outsider(result.review, result.sights, result.previews)

  // The target's owner is told of every share that comes with their new folders.
  claim result.review.change.before.nodes.get(target_id) is some(target)
    and result.previews.get(target.owner_id) is some(shown)
    and counts_all_incoming(shown.incoming_shares else [], result.review.change, target.owner_id)

  var draft = Draft(change, deciders)
  draft.list_shares()
  receiver_id = draft.review.change.before.node(target_id).owner_id
  arriving = arrivals(draft.review.change.after, target_id, draft.sights[receiver_id])
  incoming = incoming_shares(draft.review.change, receiver_id)
  edit preview = draft.previews.get_or_insert(receiver_id, Preview {})
  preview.arriving = arriving
  preview.incoming_shares = if incoming.is_empty() { none } else { incoming }
  draft
}

// A merge's previews list the shares that it creates or raises, since nobody asked for those.
fn Draft.list_shares(edit self) {
  proved require every _, preview in @previews { preview.shares.is_empty() }
  claim tells_owners(@review, @previews)
  claim tells_no_outsider(@review, @sights, @previews)

  gains = @review.share_gains()
  for at, gain in gains {
    invariant are_told(gains[..at], @review.change.before, @previews)
    invariant tells_no_outsider(@review, @sights, @previews)

    owner_id = @review.change.before.node(gain.item_id).owner_id
    @previews.get_or_insert(owner_id, Preview {}).shares.push(gain)
    for id, sight in @sights {
      invariant are_told(gains[..at + 1], @review.change.before, @previews)
      invariant tells_no_outsider(@review, @sights, @previews)

      if id != owner_id and sight.has(gain.item_id) {
        @previews.get_or_insert(id, Preview {}).shares.push(gain)
      }
    }
  }
}

// Each of those shares is in the preview of its item's owner.
spec fn tells_owners(review: Review, previews: Map<MemberId, Preview>) -> Bool {
  are_told(review.share_gains(), review.change.before, previews)
}

spec fn are_told(gains: [ShareGain], before: Catalog, previews: Map<MemberId, Preview>) -> Bool {
  every gain in gains {
    before.nodes.get(gain.item_id) is some(item)
      and previews.get(item.owner_id) is some(preview)
      and preview.shares.has(gain)
  }
}

// Nobody is shown a share of an item that they neither own nor can see as a decider.
spec fn tells_no_outsider(
  review: Review,
  sights: Sights,
  previews: Map<MemberId, Preview>,
) -> Bool {
  every id, preview in previews {
    every gain in preview.shares {
      review.change.before.nodes.get(gain.item_id)?.owner_id == id
        or (sights.get(id) is some(sight) and sight.has(gain.item_id))
    }
  }
}

// What pairs or folds is gone from `after`, so it isn't counted, though its comments are.
fn arrivals(after: Catalog, target_id: NodeId, sight: Roles) -> Arrivals {
  unseen = after.children().tree_of(target_id).filter(id => not sight.has(id))
  Arrivals {
    folders: unseen.count(id => after.node(id).kind is :folder(_)),
    files: unseen.count(id => after.node(id).kind is :file(_, _)),
    comments: unseen.count(id => after.node(id).kind is :comment),
  }
}

// Other members' shares of what passes to the receiver, in order of member and then of role. Only
// folders change hands.
fn incoming_shares(change: Change, receiver_id: MemberId) -> List<IncomingShare> {
  claim counts_all_incoming(result, change, receiver_id)

  var counts = Map<(MemberId, Role), Int>()
  shares = change.after.shares.entry_list()
  for at, share in shares {
    invariant every key: (MemberId, Role) {
      (counts.get(key) else 0) == count_incoming(shares[..at], change, receiver_id, key.0, key.1)
    }

    invariant every _, count in counts { 0 < count <= at }

    (id, member_id) = share.key
    passes = change.before.node(id).owner_id != receiver_id
      and change.after.node(id).owner_id == receiver_id
    if passes and member_id != receiver_id { counts.increment((member_id, share.value)) }
  }

  entries = counts.map(((member_id, role), folders) => IncomingShare { member_id, role, folders })
  entries.sorted_by(entry => (Int(entry.member_id), entry.role.rank))
}

// There's an entry for just the members and roles that have such shares, with the number of them.
spec fn counts_all_incoming(
  entries: [IncomingShare],
  change: Change,
  receiver_id: MemberId,
) -> Bool {
  opaque
  shares = change.after.shares.entry_list()
  (every entry in entries {
    entry.folders > 0
      and entry.folders == count_incoming(shares, change, receiver_id, entry.member_id, entry.role)
  })
    and every key: (MemberId, Role) {
      count_incoming(shares, change, receiver_id, key.0, key.1) == 0
        or any entry in entries { entry.member_id == key.0 and entry.role == key.1 }
    }
}

spec fn count_incoming(
  shares: [MapEntry<(NodeId, MemberId), Role>],
  change: Change,
  receiver_id: MemberId,
  member_id: MemberId,
  role: Role,
) -> Int {
  shares.count(share => {
    share.key.1 == member_id
      and member_id != receiver_id
      and share.value == role
      and change.before.nodes.get(share.key.0)?.owner_id != receiver_id
      and change.after.nodes.get(share.key.0)?.owner_id == receiver_id
  })
}

fn step_of(change: Change, id: NodeId) -> Step? {
  was = change.before.node(id)
  name = try was.name()
  if change.remains.left_ids.has(id) { return Step { action: :leave, id, name, into_id: none } }
  if change.remains.pairs.get(id) is some(into_id) {
    return Step { action: :pair, id, name, into_id, stays: true }
  }

  if change.folds.heirs.get(id) is some(into_id) {
    action: Action = if was.kind is :folder(_) { :pair } else { :fold }
    return Step { action, id, name, into_id }
  }

  now = change.after.node(id)
  if now.parent_id == was.parent_id { return none }
  (into_id, new_name) = (try now.parent_id, try now.name())
  if new_name == name { return Step { action: :move, id, name, into_id } }

  Step { action: :rename, id, name, into_id, new_name }
}

// A step tells what the target holds, so it's only shown to someone who sees each of its ends. A
// new name's number skips those of the item's siblings, so that takes seeing its present folder
// too.
fn Step.as_seen(self, before: Catalog, sight: Roles) -> Step? {
  if not sight.has(@id) or (@into_id is some(into_id) and not sight.has(into_id)) { return none }
  sees_siblings = before.node(@id).parent_id is some(parent_id) and sight.has(parent_id)
  if sees_siblings { self } else { Step { ..self, new_name: none } }
}

type Tally { groups: Map<(Holder, Role, Role), RoleChange> = Map() }
  claim every key, group in @groups { group.is_of(key.0, key.1, key.2) }

spec fn Tally.has(self, entry: AccessChange) -> Bool {
  @groups.get((entry.holder, entry.before, entry.after)) is some(group)
    and group.names(entry.node_id)
}

fn Tally.role_changes(self) -> List<RoleChange> {
  claim every entry: AccessChange { are_listing(result, entry) == @has(entry) }

  @groups.values()
}

fn Tally.add(edit self, entry: AccessChange, kind: Kind) {
  claim every other: AccessChange { @has(other) == (other == entry or (old self).has(other)) }

  edit group = @groups.get_or_insert_by(
    (entry.holder, entry.before, entry.after),
    () => RoleChange {
      member_id: if entry.holder is :member(id) { id } else { none },
      link_id: if entry.holder is :link(id) { id } else { none },
      before: entry.before,
      after: entry.after,
    },
  )

  match kind {
    :folder(_) => group.folders.push(entry.node_id)
    :file(_, _) => group.files.push(entry.node_id)
    :comment => group.comments.push(entry.node_id)
  }
}

pub fn Draft.preview_for(self, member_id: MemberId) -> Preview {
  @previews.get(member_id) else Preview {}
}

pub fn Draft.digest_for(self, member_id: MemberId) -> Text {
  if @previews.get(member_id) is some(preview) { preview.digest() } else { Preview {}.digest() }
}
