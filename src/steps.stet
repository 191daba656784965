// What a merge does with each item, as a preview tells it.
import json { Json }
import ./access { Roles }
import ./catalog { Catalog }
import ./changes { Change }
import ./ids { MemberId, NodeId }
import ./sights { Sights }

// A folder pairs and a file folds into the item `into_id`. Anything else moves into that folder
// with all that's in it, and is renamed if it has to be, unless it's left where it is.
pub type Action = pair | fold | move | rename | leave

pub data Step is Json {
  action: Action,
  id: NodeId,
  name: Text,
  into_id: NodeId?,  // none if it's left
  new_name: Text? = none,
  stays: Bool? = none,  // only on the pair of a folder that has something left in it
}

pub type StepLists = Map<MemberId, List<Step>>

// Only the deciders get any.
pub fn by_reader(change: Change, sights: Sights) -> StepLists {
  claim have_seen_ends(result, sights)

  in_order = ids.oldest_first(change.before.nodes.keys()).filter_map(id => step_of(change, id))
  var lists = StepLists()
  for id, sight in sights {
    lists[id] = in_order.filter_map(step => step.as_seen(change.before, sight))
  }

  lists
}

pub spec fn have_seen_ends(lists: StepLists, sights: Sights) -> Bool {
  every id, listed in lists {
    every step in listed { sights.get(id) is some(sight) and step.has_ends_in(sight) }
  }
}

pub spec fn Step.has_ends_in(self, sight: Roles) -> Bool {
  sight.has(@id) and if @into_id is some(into_id) { sight.has(into_id) }
}

fn step_of(change: Change, id: NodeId) -> Step? {
  was = change.before.node(id)
  name = try was.name()
  if change.left_ids.has(id) { return Step { action: :leave, id, name, into_id: none } }
  if change.pairs.get(id) is some(into_id) {
    stays = if change.after.nodes.has(id) { some(true) } else { none }
    return Step { action: :pair, id, name, into_id, stays }
  }

  if change.heirs.by_item.get(id) is some(into_id) {
    return Step { action: :fold, id, name, into_id }
  }

  now = change.after.node(id)
  if now.parent_id == was.parent_id { return none }
  (into_id, new_name) = (try now.parent_id, try now.name())
  if new_name == name { return Step { action: :move, id, name, into_id } }

  Step { action: :rename, id, name, into_id, new_name }
}

// A step tells what the target holds, so it's only shown to someone who sees each of its ends. A
// new name's number skips those of the item's siblings, so that takes seeing its present folder
// too.
fn Step.as_seen(self, before: Catalog, sight: Roles) -> Step? {
  if not sight.has(@id) or (@into_id is some(into_id) and not sight.has(into_id)) { return none }
  sees_siblings = before.node(@id).parent_id is some(parent_id) and sight.has(parent_id)
  if sees_siblings { self } else { Step { ..self, new_name: none } }
}
