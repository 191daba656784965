// What a proposal's deciders can see. They're the owners of a merge's two folders, or the member
// who asks for a share.
import ./access { Access, Roles }
import ./catalog { Catalog }
import ./ids { MemberId, NodeId }

// What each decider can see now.
pub type Sights = Map<MemberId, Roles>

pub fn sights_of(before: Catalog, deciders: Set<MemberId>) -> Sights {
  claim every id: MemberId { result.has(id) == deciders.has(id) }
  claim every id, sight in result { access.follow_the_rule(sight, before, :member(id)) }

  found = Access(before)
  var sights = Sights()
  for id in deciders { sights[id] = found.roles_of(:member(id)) }
  sights
}

// A decider is told about all that they can see. Anyone else is only told about what they own, so
// no other change undoes their confirmation.
pub spec fn is_for(id: MemberId, node_id: NodeId, before: Catalog, sights: Sights) -> Bool {
  if sights.get(id) is some(sight) {
    sight.has(node_id)
  } else {
    before.nodes.get(node_id)?.owner_id == id
  }
}
