// The route by which a member's client keeps its copy of the catalog up to date.
import error
import json { Json }
import server/db { Tx }
import server/http
import server/verbs { Verbs }
import ./accounts { Member }
import ./comments
import ./feed
import ./ids { NodeId }
import ./items
import ./notices { Notice }
import ./proposals { ShownProposal }
import ./storage
import ./views { ShownComment, ShownItem }

pub fn add_routes(edit router: http.Router<Text>) { router.query("GET /changes", list_changes) }

data Since { after: Size = 0, limit: feed.Limit? }
Since is http.Query { null_is_none = false }  // An empty limit gets 400, as in the other lists.

// A node that was deleted looks the same as one that the member may no longer see.
data Removed { id: NodeId, merged_into: NodeId? }

type Entry = item(ShownItem) | comment(ShownComment) | removed(Removed) | proposal(ShownProposal)
Entry is Json { tag = :member("type") }

data Changes is Json { changes: List<Entry>, next: Int, has_more: Bool }

// Each node is shown as it is now, so an old notice can't show what has since been hidden.
fn list_changes(me: Member, edit tx: Tx, since: Since) -> Changes {
  var unread = feed.read_after(edit tx, me.id, since.after, since.limit) else fail error.conflict(
    "The feed hasn't got that far. Start again from 0.",
    code: "bad_position",
  )
  while not storage.can_load(edit tx, nodes_in(unread.notices)) {
    unread.notices.truncate(unread.notices.size / 2)
  }

  node_ids = nodes_in(unread.notices)
  seen = items.view_of(edit tx, me, node_ids)
  listed = Map.of(items.show_all(edit tx, seen, node_ids), shown => (shown.id, copy shown))
  remarks = Map.of(comments.show_all(edit tx, seen, node_ids), shown => (shown.id, copy shown))
  proposal_ids =
    unread.notices.filter_map(notice => if notice is :proposal(id) { id } else { none })
  proposed = Map.of(proposals.show_all(edit tx, me, proposal_ids), shown => (shown.id, copy shown))

  changes = unread.notices.map(notice => match notice {
    :merged(id, heir_id) => Entry.removed(Removed { id, merged_into: heir_id })
    :proposal(id) => :proposal(proposed.get(id) else panic("only its parties are told of it"))
    :node(id) if listed.get(id) is some(shown) => :item(shown)
    :node(id) if remarks.get(id) is some(shown) => :comment(shown)
    :node(id) => :removed(Removed { id, merged_into: none })
  })

  next = since.after + changes.size
  Changes { changes, next, has_more: next < unread.end }
}

fn nodes_in(unread: [Notice]) -> List<NodeId> {
  unread.filter_map(notice => if notice is :node(id) { id } else { none })
}
