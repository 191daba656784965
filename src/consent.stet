// How a change alters access, and whose confirmation it needs. Only an Approved can be saved.
import json { Json }
import ./access { Access, Holder, Roles, role_in }
import ./catalog { Catalog, Role }
import ./changes { Change }
import ./ids { MemberId, NodeId }

// For an item that's merged away, `after` is the role on its heir.
pub data AccessChange { holder: Holder, node_id: NodeId, before: Role, after: Role }

pub fn AccessChange.is_gain(self) -> Bool { @after.rank > @before.rank }

// A change, with all that it does to access. New nodes aren't listed: whoever adds one chooses to
// show it to those who can see its parent.
pub type Review { pub readonly change: Change, pub readonly access_changes: List<AccessChange> }
  // It lists every change in anyone's role on any node.
  claim every holder: Holder {
    lists_all(
      @access_changes,
      @change,
      holder,
      roles(@change.before, holder),
      roles(@change.after, holder),
    )
  }

  // It lists nothing that won't happen.
  claim every entry in @access_changes {
    is_accurate(
      entry,
      @change,
      roles(@change.before, entry.holder),
      roles(@change.after, entry.holder),
    )
  }

spec fn is_accurate(entry: AccessChange, change: Change, had: Roles, has: Roles) -> Bool {
  change.before.nodes.has(entry.node_id)
    and entry.before == role_in(had, entry.node_id)
    and entry.after == role_in(has, change.heirs.of(entry.node_id))
    and entry.before != entry.after
}

// `roles_of` is proved to follow the rule in access.stet.
spec fn roles(within: Catalog, holder: Holder) -> Roles { Access(within).roles_of(holder) }

spec fn lists_all(
  entries: [AccessChange],
  change: Change,
  holder: Holder,
  had: Roles,
  has: Roles,
) -> Bool {
  every node_id, _ in change.before.nodes {
    (before, after) = (role_in(had, node_id), role_in(has, change.heirs.of(node_id)))
    before == after or entries.has(AccessChange { holder, node_id, before, after })
  }
}

// The list is in order of holder and node, so the same outcome always gives the same list.
pub fn Review.new(take change: Change) -> Review {
  claim identical(result.change, old change)

  (before, after) = (Access(change.before), Access(change.after))
  holders = access.holders_of_either(before, after)
  var access_changes = List<AccessChange>()

  // Anyone else sees nothing, before or after.
  prove every holder: Holder {
    holders.has(holder) or roles(change.before, holder).is_empty()
  }

  prove every holder: Holder {
    holders.has(holder) or roles(change.after, holder).is_empty()
  }

  in_order = holders.keys().sorted_by(sort_key)
  for at, holder in in_order {
    invariant every entry in access_changes {
      is_accurate(
        entry,
        change,
        roles(change.before, entry.holder),
        roles(change.after, entry.holder),
      )
    }

    invariant every done in in_order[..at] {
      lists_all(access_changes, change, done, roles(change.before, done), roles(change.after, done))
    }

    access_changes.append(
      changes_for(change, holder, before.roles_of(holder), after.roles_of(holder))
    )
  }

  prove every holder: Holder { holders.has(holder) == in_order.has(holder) }
  Review { change, access_changes }
}

fn sort_key(holder: Holder) -> (Int, Int) {
  match holder {
    :member(id) => (0, Int(id))
    :link(id) => (1, Int(id))
  }
}

fn changes_for(change: Change, holder: Holder, had: Roles, has: Roles) -> List<AccessChange> {
  claim lists_all(result, change, holder, had, has)
  claim every entry in result {
    entry.holder == holder and is_accurate(entry, change, had, has)
  }

  seen_at_some_time(change, had, has).filter_map(node_id => {
    (before, after) = (role_in(had, node_id), role_in(has, change.heirs.of(node_id)))
    if before == after or not change.before.nodes.has(node_id) { return none }
    AccessChange { holder, node_id, before, after }
  })
}

// The nodes that a holder saw before, or whose heirs they see afterward.
fn seen_at_some_time(change: Change, had: Roles, has: Roles) -> List<NodeId> {
  claim every id: NodeId {
    if had.has(id) or has.has(change.heirs.of(id)) { result.has(id) }
  }

  var seen = Set.of(had.keys())
  seen.extend(has.keys())
  seen.extend(has.keys().flat_map(id => change.heirs.merged_into(id)))
  ids.oldest_first(seen.keys())
}

// A share that's created or raised. If its member has that role through a folder, it changes no
// access yet, but it keeps the item open to them once the folder no longer does.
pub data ShareGain is Json { item_id: NodeId, member_id: MemberId, before: Role, after: Role }

// They're in order of item, and then of member.
pub fn Review.share_gains(self) -> List<ShareGain> {
  // It lists every one.
  claim every (item_id, member_id), after in @change.after.shares {
    before = @change.before.share_of(item_id, member_id)
    after.rank <= before.rank or result.has(ShareGain { item_id, member_id, before, after })
  }

  // It lists nothing else.
  claim every gain in result {
    gain.before == @change.before.share_of(gain.item_id, gain.member_id)
      and gain.after == @change.after.share_of(gain.item_id, gain.member_id)
      and gain.after.rank > gain.before.rank
  }

  in_order = @change.after.shares.keys().sorted_by(key => (Int(key.0), Int(key.1)))
  in_order.filter_map(((item_id, member_id)) => {
    before = @change.before.share_of(item_id, member_id)
    after = @change.after.share_of(item_id, member_id)
    if after.rank > before.rank { ShareGain { item_id, member_id, before, after } } else { none }
  })
}

// The owners of everything that someone would gain access to, or a share of.
pub fn Review.owners_to_ask(self) -> Set<MemberId> {
  claim every entry in @access_changes {
    if entry.is_gain() and @change.before.nodes.get(entry.node_id) is some(node) {
      result.has(node.owner_id)
    }
  }

  claim every member_id: MemberId {
    every id, node in @change.before.nodes {
      (had, has) = (@change.before.share_of(id, member_id), @change.after.share_of(id, member_id))
      has.rank <= had.rank or result.has(node.owner_id)
    }
  }

  var owners = Set<MemberId>()
  for entry in @access_changes {
    if entry.is_gain() { owners.add(@change.before.node(entry.node_id).owner_id) }
  }

  gains = @share_gains()
  for gain in gains { owners.add(@change.before.node(gain.item_id).owner_id) }
  prove every gain in gains {
    if @change.before.nodes.get(gain.item_id) is some(node) { owners.has(node.owner_id) }
  }

  owners
}

// A member still sees all that they saw and edits all that they edited, or else its heir.
pub spec fn Review.loses_no_role(self, member_id: MemberId) -> Bool {
  opaque
  every id, _ in @change.before.nodes {
    had = role_in(roles(@change.before, :member(member_id)), id)
    has = role_in(roles(@change.after, :member(member_id)), @change.heirs.of(id))
    has.rank >= min(had.rank, Role.editor.rank)
  }
}

pub fn Review.keeps(self, member_ids: Set<MemberId>) -> Bool {
  claim if result {
    every member_id in member_ids { @loses_no_role(member_id) }
  }

  member_ids.is_empty() or @access_changes.all(entry => {
    entry.is_gain()
      or entry.after.includes(:editor)
      or not (entry.holder is :member(id) and member_ids.has(id))
  })
}

// A node is just as it was, with the same shares, and every member and link has the same role on
// it.
pub spec fn Review.is_untouched(self, id: NodeId) -> Bool {
  opaque
  @change.after.nodes.get(id) == @change.before.nodes.get(id)
    and (every member_id: MemberId {
      @change.after.share_of(id, member_id) == @change.before.share_of(id, member_id)
    })
    and every holder: Holder {
      role_in(roles(@change.after, holder), id) == role_in(roles(@change.before, holder), id)
    }
}

pub fn Review.spares(self, node_ids: Set<NodeId>) -> Bool {
  claim if result {
    every id in node_ids { @is_untouched(id) }
  }

  (before, after) = (@change.before, @change.after)
  node_ids.is_empty()
    or (node_ids.all(id => {
      before.nodes.has(id)
        and @change.heirs.of(id) == id
        and after.nodes.get(id) == before.nodes.get(id)
    })
      and before.shares.all((key, role) => not node_ids.has(key.0) or after.shares.get(key) == role)
      and after.shares.all((key, _) => not node_ids.has(key.0) or before.shares.has(key))
      and @access_changes.all(entry => not node_ids.has(entry.node_id)))
}

pub type Approved { pub readonly review: Review, pub readonly confirmed_by: Set<MemberId> }
  // Nobody gains access to a node without its owner's confirmation.
  claim every holder: Holder {
    every id, node in @review.change.before.nodes {
      had = role_in(roles(@review.change.before, holder), id)
      has = role_in(roles(@review.change.after, holder), @review.change.heirs.of(id))
      has.rank <= had.rank or @confirmed_by.has(node.owner_id)
    }
  }

  // Nor a share of it, which would outlast any role that they have through a folder.
  claim every member_id: MemberId {
    every id, node in @review.change.before.nodes {
      had = @review.change.before.share_of(id, member_id)
      has = @review.change.after.share_of(id, member_id)
      has.rank <= had.rank or @confirmed_by.has(node.owner_id)
    }
  }

pub fn approve(take review: Review, take confirmed_by: Set<MemberId>) -> Approved? {
  claim (result is not none) == (old confirmed_by).has_all((old review).owners_to_ask())

  if not confirmed_by.has_all(review.owners_to_ask()) { return none }
  Approved { review, confirmed_by }
}
