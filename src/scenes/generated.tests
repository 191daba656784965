// Histories, in which every rule is checked after each step.
import keys
import server/scenarios
import ../actions { Action, Lists }
import ../histories { History }
import ../samples { Someone }
import ../watchers
import ./setup { with_server }

with scenarios
with Keys, keys.KeyChecks = setup.fake_keys()

type Actions = List<Action> where it.size <= 10

fn check_history(all: [Action]) {
  with_server(() => {
    var history = History()
    actions.play(edit history, all)
    actions.play_ending(edit history)
  })
}

test "the rules hold after every step of any history that ends in a merge" (all: Actions) {
  set_time_limit(5m)
  check_history(all)
}

type Seed = u8 where it < 32  // A run takes a second or two.

test "the rules hold after every step of a long history" (seed: Seed) {
  set_time_limit(5m)
  check_history(actions.drawn(seed, 96))
}

test "no reply changes when others do what's hidden from its reader" (seed: Seed) {
  set_time_limit(5m)
  all = actions.drawn(seed, 120)
  with_server(() => watchers.check_hidden(all[..24], watcher: Int(seed) % 4 + 1, later: all[24..]))
}

type FewActions = List<Action> where it.size <= 3

test "the rules hold whatever happens between a merge's confirmations" (
  between: [FewActions; 3],
  is_bo_first: Bool,
  kept: actions.KeptPicks,
  left: actions.LeftPicks,
) {
  set_time_limit(5m)
  (second, third) = if is_bo_first { (2, 3) } else { (3, 2) }
  start: List<Action> = [:merge(0, 1, false, Lists { kept, left }, :nobody)]
  check_history(
    start
      + between[0]
      + [Action.confirm(0, second), :read_preview(0, third)]
      + between[1]
      + [Action.confirm(0, third)]
      + between[2]
  )
}

// Each is about Di's share of Draft. Giving it needs the word of Cy, who has a file there.
test "the rules hold however a share is taken back while another request for it is open" {
  set_time_limit(5m)
  start: List<Action> = if each(false, true) { [:share(0, false, 4, :everyone)] } else { [] }
  given: List<Action> = [:share(0, each(false, true), 4, :nobody), :share(0, true, 4, :everyone)]
  ways: List<Action> = [:end_share(0, 4, none), :end_share(0, 4, 4), :share(0, false, 4, :everyone)]
  check_history(start + given + [ways[each(0..3)], Action.confirm(0, 3)])
}

// The merge would give Cy a share of Bo's file, which her own folds into.
test "the rules hold however a share is taken back while a merge would make it" {
  set_time_limit(5m)
  start: List<Action> = [
    :merge(0, 1, false, Lists {}, :all_but(3)),
    :share(5, each(false, true), 3, :everyone),
  ]
  check_history(start + [Action.end_share(5, 3, each<Someone?>(none, 3, 1)), :confirm(0, 3)])
}

// Each waits for Cy alone. The merge would give her shares of Bo's folder and of his file.
test "no waiting proposal makes a share that its item's owner ends, whatever else happens" (
  is_merge: Bool,
  share: u8,
  between: [FewActions; 2],
) {
  set_time_limit(5m)
  proposal: Action = if is_merge {
    :merge(0, 1, false, Lists { kept: [3] }, :all_but(3))
  } else {
    :share(0, share % 2 == 0, 4, :nobody)
  }

  check_history(
    [proposal] + between[0] + [Action.take_back(0, share)] + between[1] + [Action.confirm(0, 3)]
  )
}

// Ann adds a folder (8, or 4 among folders) to Draft, and another (9) inside that. Both pass to Bo.
test "the rules hold whoever gets a share of a folder that a waiting merge hands over" (
  shares: [(Bool, Bool, Someone); 3],
) {
  set_time_limit(5m)
  given = shares.map(((is_inner, may_edit, who)) => {
    Action.share(if is_inner { 9 } else { 8 }, may_edit, who, :everyone)
  })

  start: List<Action> = [:add_folder(0, 4, 1), :add_folder(4, 0, 1)]
  check_history(
    start
      + given[..2]
      + [Action.merge(0, 1, false, Lists {}, :all_but(3)), given[2], :confirm(0, 3)]
  )
}

// Draft holds the folder A (1), Cy's file in that (2), and a file of Ann's (3).
test "the rules hold for a merge that keeps members and leaves items, whoever asks for it" {
  set_time_limit(5m)
  lefts: List<List<u8>> = [[], [1], [2], [2, 3]]
  (left, by_bo) = (lefts[each(0..4)], each(false, true))
  start: List<Action> = if by_bo { [:share(0, true, 2, :everyone)] } else { [] }
  check_history(
    start + [
      Action.comment(2, 3),
      :star(2, 3),
      :share(2, true, 4, :everyone),
      :merge(0, 1, by_bo, Lists { kept: [1, 3, 4], left }, :everyone),
    ]
  )
}

// Draft holds a file of Ann's (6), a new folder (8, or 4 among folders), and the folder A (2),
// which Di sees and which has Cy's file (4).
test "the rules hold whoever moves what, while a merge waits for its last confirmation" {
  set_time_limit(5m)
  (item, into) = [(u8(2), u8(4)), (4, 0), (4, 4), (6, 2), (8, 2)][each(0..5)]
  check_history([
    :add_folder(0, 4, 3),
    :rename(6, 5, 1),
    :share(2, false, 4, :everyone),
    :merge(0, 1, false, Lists {}, :all_but(3)),
    :read_preview(0, 3),
    :move(item, into, each<Someone?>(1, 3)),
    :confirm(0, 3),
  ])
}

// Cy's linked file folds into Bo's (3), which then leaves the folder that she's given (2). Draft
// (0) stays, as another tree.
test "the rules hold whichever share ends once a link's file is out of its creator's sight" (
  between: FewActions,
  item: u8,
  is_given: Bool,
  by: Someone?,
) {
  set_time_limit(5m)
  start: List<Action> = [
    :merge(0, 1, false, Lists { left: [3] }, :everyone),
    :share(2, false, 3, :everyone),
    :end_share(3, 3, none),
    :rename(3, 4, 2),
    :move(3, 1, none),
  ]
  given: List<Action> = if is_given { [:share(item, false, 3, :everyone)] } else { [] }
  check_history(start + between + given + [Action.end_share(item, 3, by)])
}

test "the rules hold through a history with every kind of step" {
  check_history([
    :share(0, false, 4, :everyone),
    :share(0, true, 4, :everyone),
    :comment(4, 4),
    :star(5, 4),
    :add_folder(2, 4, 1),
    :add_file(4, 0, 1, 3),
    :share(5, false, 1, :everyone),
    :link(5),
    :rename(6, 5, 3),
    :move(5, 4, none),
    :merge(0, 1, false, Lists {}, :all_but(3)),
    :read_preview(0, 3),
    :take_back(0, 0),
    :end_share(0, 3, none),
    :confirm(0, 3),
    :merge(2, 3, false, Lists {}, :everyone),
    :end_share(3, 3, none),
    :delete(5, 1),
    :end_share(0, 4, none),
    :replace(0, 2, 1),
    :unstar(5, 4),
    :delete_comment(0, 2),
    :end_link(0, 2),
    :finish(0, :all_but(2)),
  ])
}
