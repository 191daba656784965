// The changes in access that each reader of a preview is shown, in groups.
import json { Json }
import ./access { Holder }
import ./catalog { Catalog, Kind, Role }
import ./consent { AccessChange, Review }
import ./ids { LinkId, MemberId, NodeId }
import ./sights { Sights, is_for }

// One holder's role goes from `before` to `after` on each of these nodes.
pub data RoleChange is Json {
  member_id: MemberId?,
  link_id: LinkId?,
  before: Role,
  after: Role,
  folders: List<NodeId> = [],
  files: List<NodeId> = [],
  comments: List<NodeId> = [],
}

pub type AccessLists = Map<MemberId, List<RoleChange>>

pub fn by_reader(review: Review, sights: Sights) -> AccessLists {
  claim lists_what_is_due(result, review, sights)

  var lists = AccessLists()
  tallies = tallies_of(review, sights)
  for id, tally in tallies {
    invariant every reader_id: MemberId {
      every entry: AccessChange {
        (lists.get(reader_id) is some(groups) and are_listing(groups, entry))
          == (tallies.get(reader_id) is some(done) and not _rest.has(reader_id) and done.has(entry))
      }
    }

    lists[id] = tally.role_changes()
  }

  lists
}

// Each reader's list has just the changes in access that are for them.
pub spec fn lists_what_is_due(lists: AccessLists, review: Review, sights: Sights) -> Bool {
  every id: MemberId {
    every entry: AccessChange {
      (lists.get(id) is some(groups) and are_listing(groups, entry))
        == (review.access_changes.has(entry)
          and is_for(id, entry.node_id, review.change.before, sights))
    }
  }
}

pub spec fn are_listing(groups: [RoleChange], entry: AccessChange) -> Bool {
  opaque
  any group in groups {
    group.is_of(entry.holder, entry.before, entry.after) and group.names(entry.node_id)
  }
}

spec fn RoleChange.names(self, id: NodeId) -> Bool {
  @folders.has(id) or @files.has(id) or @comments.has(id)
}

spec fn RoleChange.is_of(self, holder: Holder, before: Role, after: Role) -> Bool {
  @before == before and @after == after and match holder {
    :member(id) => @member_id == id and @link_id is none
    :link(id) => @link_id == id and @member_id is none
  }
}

fn tallies_of(review: Review, sights: Sights) -> Map<MemberId, Tally> {
  claim has_tallied(result, review.access_changes, review.change.before, sights)
  claim has_nothing_else(result, review, sights)

  before = review.change.before
  var tallies = Map<MemberId, Tally>()
  for at, entry in review.access_changes {
    invariant has_tallied(tallies, review.access_changes[..at], before, sights)
    invariant has_nothing_else(tallies, review, sights)

    node = before.node(entry.node_id)
    if not sights.has(node.owner_id) {
      tallies.get_or_insert(node.owner_id, Tally {}).add(entry, node.kind)
    }

    for id, sight in sights {
      invariant has_tallied(tallies, review.access_changes[..at], before, sights)
      invariant has_nothing_else(tallies, review, sights)
      invariant every reader_id: MemberId {
        if is_for(reader_id, entry.node_id, before, sights) and not _rest.has(reader_id) {
          tallies.get(reader_id) is some(tally) and tally.has(entry)
        }
      }

      if sight.has(entry.node_id) { tallies.get_or_insert(id, Tally {}).add(entry, node.kind) }
    }
  }

  tallies
}

spec fn has_tallied(
  tallies: Map<MemberId, Tally>,
  entries: [AccessChange],
  before: Catalog,
  sights: Sights,
) -> Bool {
  every entry in entries {
    every id: MemberId {
      if is_for(id, entry.node_id, before, sights) {
        tallies.get(id) is some(tally) and tally.has(entry)
      }
    }
  }
}

spec fn has_nothing_else(tallies: Map<MemberId, Tally>, review: Review, sights: Sights) -> Bool {
  every id, tally in tallies {
    every entry: AccessChange {
      if tally.has(entry) {
        review.access_changes.has(entry) and is_for(id, entry.node_id, review.change.before, sights)
      }
    }
  }
}

type Tally { groups: Map<(Holder, Role, Role), RoleChange> = Map() }
  claim every key, group in @groups { group.is_of(key.0, key.1, key.2) }

spec fn Tally.has(self, entry: AccessChange) -> Bool {
  @groups.get((entry.holder, entry.before, entry.after)) is some(group)
    and group.names(entry.node_id)
}

fn Tally.role_changes(self) -> List<RoleChange> {
  claim every entry: AccessChange { are_listing(result, entry) == @has(entry) }

  @groups.values()
}

fn Tally.add(edit self, entry: AccessChange, kind: Kind) {
  claim every other: AccessChange { @has(other) == (other == entry or (old self).has(other)) }

  edit group = @groups.get_or_insert_by(
    (entry.holder, entry.before, entry.after),
    () => RoleChange {
      member_id: if entry.holder is :member(id) { id } else { none },
      link_id: if entry.holder is :link(id) { id } else { none },
      before: entry.before,
      after: entry.after,
    },
  )

  match kind {
    :folder(_) => group.folders.push(entry.node_id)
    :file(_, _) => group.files.push(entry.node_id)
    :comment => group.comments.push(entry.node_id)
  }
}
