// Checks that a member's replies don't depend on what's hidden from them, in any history.
import server/scenarios { Reply }
import ./actions { Action }
import ./audit { sees }
import ./catalog { Catalog }
import ./clients { Person }
import ./histories { History, Step }
import ./ids { MemberId, NodeId }
import ./samples { Someone, is_within, model_role }

// After some history, the others do things that are hidden from the watcher. None of the watcher's
// replies may change.
pub fn check_hidden(start: [Action], watcher: Someone, later: [Action]) {
  me = MemberId(watcher)
  var history = History()
  actions.play(edit history, start)
  leave_traces(edit history, me)

  // The ids include those that are hidden, deleted or not yet given out.
  last_id = (history.stored.nodes.keys().map(id => Int(id)).max() else 0) + 3
  before = all_reads(history.person(me), last_id)
  for action in later {
    step = actions.step_for(history, action) else continue
    if is_hidden_from(me, history.stored, step) { history.play(step) }
  }

  for path, reply in all_reads(history.person(me), last_id) {
    expect (path, reply) == (path, before[path])
  }
}

// They star all that they see, and then leave one share, so their stars and feed name hidden
// things.
fn leave_traces(edit history: History, me: MemberId) {
  item_ids = samples.item_ids(history.stored)
  for id in item_ids {
    if sees(history.stored, me, id) { history.play(:write(me, id, :star)) }
  }

  if item_ids.first_where(id => history.stored.shares.has((id, me))) is some(id) {
    history.play(:write(me, id, :end_share(me)))
  }
}

fn is_hidden_from(me: MemberId, stored: Catalog, step: Step) -> Bool {
  match step {
    :read_preview(_, _) | :confirm(_, _) | :finish(_, _) => false
    :propose(_, :share(id, member_id, _), _) => member_id != me and sees_nothing_in(stored, me, id)
    :propose(_, :merge(source_id, target_id, _, _), _) =>
      [source_id, target_id].all(id => sees_nothing_in(stored, me, id))
    :move(_, id, parent_id) => sees_nothing_in(stored, me, id) and not sees(stored, me, parent_id)
    :write(actor_id, id, write) => actor_id != me and match write {
      :star | :unstar => true
      :link => not model_role(stored, id, :member(me)).includes(:editor)
      :delete | :end_share(_) => sees_nothing_in(stored, me, id)
      else => not sees(stored, me, id)
    }
  }
}

fn sees_nothing_in(stored: Catalog, me: MemberId, top_id: NodeId) -> Bool {
  not stored.nodes.any((id, _) => is_within(stored, id, top_id) and sees(stored, me, id))
}

// Each route that reads, apart from a preview, which may count what's hidden.
fn all_reads(reader: Person, last_id: Int) -> Map<Text, Text> {
  var paths: List<Text> = ["/changes"]
  var lists: List<Text> = ["/folders", "/shared", "/starred", "/proposals"]
  for id in 1..=last_id {
    paths += [
      "/items/{id}",
      "/items/{id}/members",
      "/items/{id}/links",
      "/comments/{id}",
      "/proposals/{id}",
    ]
    lists += ["/items/{id}/children", "/items/{id}/comments"]
  }

  var replies = Map.of(paths, path => (copy path, shown(reader.get(path))))
  for path in lists {
    replies[path] = reader.pages(path, limit: 1).map(page => shown(page)).join("\n")
  }

  replies
}

fn shown(reply: Reply) -> Text { "{reply.status()} {reply.body}" }
