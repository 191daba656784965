// Histories, in which every rule is checked after each step. src/histories.tests lists the folders
// and files that they start with.
import keys
import server/scenarios
import ../actions { Action, KeptPicks, LeftPicks, Lists }
import ../catalog { Role }
import ../histories { History, Request, oldest }
import ../ids { LinkId, MemberId, NodeId }
import ../samples { Someone, ann, bo, cy, di }
import ../watchers
import ./setup { with_server }

with scenarios
with Keys, keys.KeyChecks = setup.fake_keys()

// After the scene, it finishes the proposals that are open, and ends with a merge.
fn with_history(scene: fn(edit History)) {
  with_server(() => {
    var history = History()
    scene(edit history)
    actions.play_ending(edit history)
  })
}

// ## Drawn from start to end

type SomeActions = List<Action> where it.size <= 10

test "the rules hold after every step of any history that ends in a merge" (drawn: SomeActions) {
  set_time_limit(5m)
  with_history(history => actions.play(edit history, drawn))
}

type Seed = u8 where it < 32  // A run takes a second or two.

test "the rules hold after every step of a long history" (seed: Seed) {
  set_time_limit(5m)
  with_history(history => actions.play(edit history, actions.drawn(seed, 96)))
}

test "no reply changes when others do what's hidden from its reader" (seed: Seed) {
  set_time_limit(5m)
  drawn = actions.drawn(seed, 120)
  with_server(
    () => watchers.check_hidden(drawn[..24], watcher: Int(seed) % 4 + 1, later: drawn[24..])
  )
}

// ## Around a merge

type FewActions = List<Action> where it.size <= 3

fn draft_into_final(history: History, keep: [MemberId] = [], leave: [NodeId] = []) -> Request {
  :merge(history.at("Draft"), history.at("Final"), copy keep, copy leave)
}

test "the rules hold whatever happens between a merge's confirmations" (
  between: [FewActions; 3],
  is_bo_first: Bool,
  kept: KeptPicks,
  left: LeftPicks,
) {
  set_time_limit(5m)
  (second, third) = if is_bo_first { (bo, cy) } else { (cy, bo) }
  with_history(history => {
    merge = Lists { kept, left }.request(history.stored, history.at("Draft"), history.at("Final"))
    history.play(:propose(ann, merge, :nobody))
    actions.play(edit history, between[0])
    history.play(:confirm(second, oldest))
    history.play(:read_preview(third, oldest))
    actions.play(edit history, between[1])
    history.play(:confirm(third, oldest))
    actions.play(edit history, between[2])
  })
}

test "the rules hold whoever gets a share of a folder that a waiting merge hands over" (
  shares: [(Bool, Bool, Someone); 3],
) {
  set_time_limit(5m)
  with_history(history => {
    history.play(:write(ann, history.at("Draft"), :add_folder("Outer")))
    outer = history.at("Draft/Outer")
    history.play(:write(ann, outer, :add_folder("Inner")))
    inner = history.at("Draft/Outer/Inner")
    given = shares.map(((is_inner, may_edit, who)) => {
      role: Role = if may_edit { :editor } else { :viewer }
      Request.share(if is_inner { inner } else { outer }, MemberId(who), role)
    })

    for share in given[..2] { history.play(:propose(ann, share, :everyone)) }
    history.play(:propose(ann, draft_into_final(history), :all_but(cy)))
    history.play(:propose(ann, given[2], :everyone))
    history.play(:confirm(cy, oldest))
  })
}

test "the rules hold for a merge that keeps members and leaves items, whoever asks for it" {
  set_time_limit(5m)
  lefts: List<List<Text>> = [[], ["Draft/A"], ["Draft/A/b.txt"], ["Draft/A/b.txt", "Draft/b.txt"]]
  (left, requester) = (lefts[each(0..4)], each(ann, bo))
  with_history(history => {
    (draft, folder) = (history.at("Draft"), history.at("Draft/A"))
    if requester == bo {
      history.play(:propose(ann, :share(draft, bo, :editor), :everyone))
    }

    history.play(:write(cy, folder, :comment))
    history.play(:write(cy, folder, :star))
    history.play(:propose(ann, :share(folder, di, :editor), :everyone))
    merge =
      draft_into_final(history, keep: [ann, cy, di], leave: left.map(path => history.at(path)))
    history.play(:propose(requester, merge, :everyone))
  })
}

test "the rules hold whoever moves what, while a merge waits for its last confirmation" {
  set_time_limit(5m)
  (item, into) = each(
    ("Draft/A", "Draft/New"),
    ("Draft/A/b.txt", "Draft"),
    ("Draft/A/b.txt", "Draft/New"),
    ("Draft/b (2).txt", "Draft/A"),
    ("Draft/New", "Draft/A"),
  )
  mover = each(ann, cy)
  with_history(history => {
    history.play(:write(cy, history.at("Draft"), :add_folder("New")))
    history.play(:write(ann, history.at("Draft/b.txt"), :rename("b (2).txt")))
    history.play(:propose(ann, :share(history.at("Draft/A"), di, :viewer), :everyone))
    history.play(:propose(ann, draft_into_final(history), :all_but(cy)))
    history.play(:read_preview(cy, oldest))
    history.play(:move(mover, history.at(item), history.at(into)))
    history.play(:confirm(cy, oldest))
  })
}

// ## Around a share that ends

// Giving Di a share of Draft needs the word of Cy, who has a file there.
test "the rules hold however a share is taken back while another request for it is open" {
  set_time_limit(5m)
  (is_viewer_at_first, waiting_role) = (each(false, true), each(Role.viewer, Role.editor))
  ender = each<MemberId?>(ann, di, none)  // With none, Ann lowers it instead.
  with_history(history => {
    draft = history.at("Draft")
    if is_viewer_at_first {
      history.play(:propose(ann, :share(draft, di, :viewer), :everyone))
    }

    history.play(:propose(ann, :share(draft, di, waiting_role), :nobody))
    history.play(:propose(ann, :share(draft, di, :editor), :everyone))
    history.play(match ender {
      some(member_id) => :write(member_id, draft, :end_share(di))
      none => :propose(ann, :share(draft, di, :viewer), :everyone)
    })

    history.play(:confirm(cy, oldest))
  })
}

// The merge would give Cy a share of Bo's file, which her own folds into.
test "the rules hold however a share is taken back while a merge would make it" {
  set_time_limit(5m)
  (role, ender) = (each(Role.viewer, Role.editor), each(bo, cy, ann))
  with_history(history => {
    file = history.at("Final/a/a")
    history.play(:propose(ann, draft_into_final(history), :all_but(cy)))
    history.play(:propose(bo, :share(file, cy, role), :everyone))
    history.play(:write(ender, file, :end_share(cy)))
    history.play(:confirm(cy, oldest))
  })
}

// Each waits for Cy alone. The merge would give her shares of Bo's folder and of his file.
test "no waiting proposal makes a share that its item's owner ends, whatever else happens" (
  is_merge: Bool,
  share: u8,
  between: [FewActions; 2],
) {
  set_time_limit(5m)
  role: Role = if share % 2 == 0 { :editor } else { :viewer }
  with_history(history => {
    if is_merge {
      history.play(:propose(ann, draft_into_final(history, keep: [cy]), :all_but(cy)))
    } else {
      history.play(:propose(ann, :share(history.at("Draft"), di, role), :nobody))
    }

    actions.play(edit history, between[0] + [Action.take_back(u8(oldest), share)] + between[1])
    history.play(:confirm(cy, oldest))
  })
}

// Cy's linked file folds into Bo's, which then leaves the folder that she's given. Draft stays, as
// another tree.
test "the rules hold whichever share ends once a link's file is out of its creator's sight" (
  between: FewActions,
  item: u8,
  is_given: Bool,
  by: Someone?,
) {
  set_time_limit(5m)
  with_history(history => {
    (folder, file) = (history.at("Final/a"), history.at("Final/a/a"))
    merge = draft_into_final(history, leave: [history.at("Draft/b.txt")])
    history.play(:propose(ann, merge, :everyone))
    history.play(:propose(bo, :share(folder, cy, :viewer), :everyone))
    history.play(:write(bo, file, :end_share(cy)))
    history.play(:write(bo, file, :rename("a (2)")))
    history.play(:move(bo, file, history.at("Final")))
    actions.play(edit history, between)

    id = actions.pick(samples.item_ids(history.stored), item) else return
    owner_id = history.stored.node(id).owner_id
    if is_given {
      history.play(:propose(owner_id, :share(id, cy, :viewer), :everyone))
    }

    history.play(:write(by.map(who => MemberId(who)) else owner_id, id, :end_share(cy)))
  })
}

// ## Every kind of step

test "the rules hold through a history with every kind of step" {
  with_history(history => {
    (draft, folder, pair) = (history.at("Draft"), history.at("Draft/A"), history.at("Final/a"))
    (folded, kept) = (history.at("Draft/A/b.txt"), history.at("Final/a/a"))
    anns_comment = history.stored.children().of(folded)[0]
    history.play(:propose(ann, :share(draft, di, :viewer), :everyone))
    history.play(:propose(ann, :share(draft, di, :editor), :everyone))
    history.play(:write(di, folded, :comment))
    history.play(:write(di, kept, :star))
    history.play(:write(ann, folder, :add_folder("New")))
    new_folder = history.at("Draft/A/New")
    history.play(:write(cy, new_folder, :add_file("a", "content 1")))
    history.play(:propose(bo, :share(kept, ann, :viewer), :everyone))
    history.play(:write(bo, kept, :link))
    bos_link = LinkId(history.stored.links.size)
    history.play(:write(cy, history.at("Draft/b.txt"), :rename("b (2).txt")))
    history.play(:move(ann, kept, new_folder))

    // This merge stays open, since Bo ends the share of his file that it would give Cy.
    history.play(:propose(ann, draft_into_final(history), :all_but(cy)))
    history.play(:read_preview(cy, oldest))
    actions.play(edit history, [:take_back(u8(oldest), 0)])
    history.play(:write(ann, draft, :end_share(cy)))
    history.play(:confirm(cy, oldest))

    history.play(:propose(ann, :merge(folder, pair, [], []), :everyone))
    history.play(:write(bo, kept, :end_share(cy)))
    history.play(:write(ann, history.at("Final/B.TXT"), :delete))
    history.play(:write(ann, draft, :end_share(di)))
    history.play(:write(ann, kept, :replace("content 2")))
    history.play(:write(di, new_folder, :unstar))
    history.play(:write(bo, anns_comment, :delete_comment))
    history.play(:write(bo, kept, :end_link(bos_link)))
    history.play(:finish(oldest, :all_but(bo)))
  })
}
