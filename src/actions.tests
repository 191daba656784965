// Actions are the steps of a history that can be generated, since they pick by number from whatever
// is there. This is the only place that turns those numbers into items and members.
import random
import ./catalog { Catalog, ContentId, Role }
import ./histories { History, Pace, Request, Step }
import ./ids { MemberId, NodeId }
import ./samples {
  ContentIndex, NameIndex, Someone, is_within, pick_folder, pick_item, sample_names, share_a_tree,
}
import ./writes { Write }

// Each acts on a folder, an item, a link or an open proposal that's picked by its `u8`.
pub type Action =
  | add_folder(u8, NameIndex, Someone)
  | add_file(u8, NameIndex, ContentIndex, Someone)
  | rename(u8, NameIndex, Someone)
  | move(u8, into: u8, Someone?)  // by the destination's owner, unless it names another
  | replace(u8, ContentIndex, Someone)
  | comment(u8, Someone)
  | delete_comment(u8, Someone)
  | star(u8, Someone)
  | unstar(u8, Someone)
  | link(u8)
  | end_link(u8, Someone)
  | delete(u8, Someone)
  | end_share(u8, of: Someone, by: Someone?)  // by its item's owner, unless it names another
  | share(u8, may_edit: Bool, to: Someone, PickedPace)
  | merge(u8, into: u8, by_target_owner: Bool, Lists, PickedPace)
  | read_preview(u8, Someone)
  | confirm(u8, Someone)  // the preview that they last read, however old, or else a new one
  | finish(u8, PickedPace)
  | take_back(u8, share: u8)  // A share that it would make is ended by its item's owner.

// Whom a merge keeps and what it leaves. `left` only picks what fits, and `stray` picks any item.
pub data Lists { kept: KeptPicks = [], left: LeftPicks = [], stray: u8? = none }

// A history has few members and items. Other tests try the longest lists, and longer ones.
pub type KeptPicks = List<Someone> where it.size <= 8
pub type LeftPicks = List<u8> where it.size <= 8

pub type PickedPace = everyone | all_but(Someone) | nobody

// Generated lists are short, and often delete all there is. These keep adding more than they
// remove.
pub fn drawn(seed: u64, count: Int) -> List<Action> {
  var rng = random.new(seed)
  List.filled_by(count, _ => {
    (at, who, other) = (u8(rng.below(256)), rng.below(4) + 1, rng.below(4) + 1)
    (name, content) = (rng.below(6), rng.below(3))
    pace = [PickedPace.everyone, :all_but(other), :nobody][rng.below(3)]
    match rng.below(48) {
      0..=4 => :add_folder(at, name, who)
      5..=11 => :add_file(at, name, content, who)
      12 => :rename(at, name, who)
      13..=14 => :replace(at, content, who)
      15..=16 => :comment(at, who)
      17 => :delete_comment(at, who)
      18..=19 => :star(at, who)
      20 => :unstar(at, who)
      21 => :link(at)
      22 => :end_link(at, who)
      23 => :delete(at, who)
      24..=25 => :end_share(at, other, if at % 2 == 0 { who } else { none })
      26..=29 => :share(at, rng.below(3) > 0, who, pace)
      30..=33 => :merge(at, u8(rng.below(256)), rng.below(3) == 0, drawn_lists(edit rng), pace)
      34..=35 => :read_preview(at, who)
      36..=38 => :confirm(at, who)
      39..=46 => :move(at, u8(rng.below(256)), if rng.below(2) == 0 { who } else { none })
      else => :finish(at, pace)
    }
  })
}

fn drawn_lists(edit rng: random.Rng) -> Lists {
  (kept_count, left_count) = (rng.below(4), rng.below(4))
  Lists {
    kept: List.filled_by(kept_count, _ => rng.below(4) + 1),
    left: List.filled_by(left_count, _ => u8(rng.below(256))),
    stray: if rng.below(8) == 0 { u8(rng.below(256)) } else { none },
  }
}

// ## Playing them

pub fn play(edit history: History, actions: [Action]) {
  for action in actions {
    if step_for(history, action) is some(step) { history.play(step) }
  }
}

// Finishes each proposal that can still be applied, and then merges the two oldest folders.
pub fn play_ending(edit history: History) {
  for at in reverse 0..history.open_count() { play(edit history, [:finish(u8(at), :everyone)]) }
  play(edit history, [:merge(0, 1, false, Lists {}, :everyone)])
}

// It's none if there's nothing for the action to pick.
pub fn step_for(history: History, action: Action) -> Step? {
  stored = history.stored
  if stored.nodes.is_empty() { return none }
  open = List.filled_by(history.open_count(), at => at)
  match action {
    :add_folder(at, name, who) =>
      Step.write(MemberId(who), pick_folder(stored, at), :add_folder(sample_names[name]))
    :add_file(at, name, content, who) => {
      write = Write.add_file(sample_names[name], content_of(content))
      :write(MemberId(who), pick_folder(stored, at), write)
    }
    :rename(at, name, who) => on_item(stored, at, who, :rename(sample_names[name]))
    :comment(at, who) => on_item(stored, at, who, :comment)
    :star(at, who) => on_item(stored, at, who, :star)
    :unstar(at, who) => on_item(stored, at, who, :unstar)
    :link(at) => on_item(stored, at, none, :link)
    :delete(at, who) => on_item(stored, at, who, :delete)
    :end_share(at, other, who) => on_item(stored, at, who, :end_share(MemberId(other)))
    :replace(at, content, who) => {
      file_ids = stored.nodes.keys().filter(id => stored.node(id).kind is :file(_, _))
      :write(MemberId(who), try pick(file_ids, at), :replace(content_of(content)))
    }
    :delete_comment(at, who) => {
      comment_ids = stored.nodes.keys().filter(id => stored.node(id).kind is :comment)
      :write(MemberId(who), try pick(comment_ids, at), :delete_comment)
    }
    :end_link(at, who) => {
      link_id = try pick(stored.links.keys().sorted_by(id => Int(id)), at)
      :write(MemberId(who), stored.links[link_id].file_id, :end_link(link_id))
    }
    :move(at, into, who) => {
      (id, parent_id) = pick_move(stored, at, into)
      :move(named_or_owner(stored, who, parent_id), id, parent_id)
    }
    :share(at, may_edit, other, pace) => {
      id = pick_item(stored, at)
      role: Role = if may_edit { :editor } else { :viewer }
      :propose(stored.node(id).owner_id, :share(id, MemberId(other), role), pace.resolved())
    }
    :merge(from, into, by_target_owner, lists, pace) => {
      (source_id, target_id) = (pick_folder(stored, from), pick_folder(stored, into))
      requester_id = stored.node(if by_target_owner { target_id } else { source_id }).owner_id
      :propose(requester_id, lists.request(stored, source_id, target_id), pace.resolved())
    }
    :read_preview(at, who) => :read_preview(MemberId(who), try pick(open, at))
    :confirm(at, who) => :confirm(MemberId(who), try pick(open, at))
    :finish(at, pace) => :finish(try pick(open, at), pace.resolved())
    :take_back(at, share) => {
      (id, member_id) = try pick(history.shares_due(try pick(open, at)), share)
      :write(stored.node(id).owner_id, id, :end_share(member_id))
    }
  }
}

fn on_item(stored: Catalog, at: u8, who: Someone?, take write: Write) -> Step {
  id = pick_item(stored, at)
  :write(named_or_owner(stored, who, id), id, write)
}

fn named_or_owner(stored: Catalog, who: Someone?, id: NodeId) -> MemberId {
  if who is some(number) { MemberId(number) } else { stored.node(id).owner_id }
}

fn content_of(index: ContentIndex) -> ContentId { "content {index}" }

fn PickedPace.resolved(self) -> Pace {
  match self {
    :everyone => :everyone
    :all_but(who) => :all_but(MemberId(who))
    :nobody => :nobody
  }
}

pub fn Lists.request(self, stored: Catalog, source_id: NodeId, target_id: NodeId) -> Request {
  var left_ids = samples.pick_left(stored, source_id, target_id, @left)
  if @stray is some(at) { left_ids.push(pick_item(stored, at)) }
  :merge(source_id, target_id, @kept.map(who => MemberId(who)), left_ids)
}

pub fn pick<T: Copy>(choices: [T], at: u8) -> T? {
  if choices.is_empty() { none } else { copy choices[Int(at) % choices.size] }
}

// An item and a folder. Few such pairs fit, so most picks are from those that do.
fn pick_move(stored: Catalog, at: u8, into: u8) -> (NodeId, NodeId) {
  any_pair = (pick_item(stored, at), pick_folder(stored, into))
  if into < 96 { return any_pair }
  var fitting = List<(NodeId, NodeId)>()
  for id, node in stored.nodes {
    for into_id, folder in stored.nodes {
      if node.kind is :comment or folder.kind is not :folder(_) { continue }
      if node.parent_id == into_id or is_within(stored, into_id, id) { continue }
      if share_a_tree(stored, id, into_id) { fitting.push((id, into_id)) }
    }
  }

  pick(fitting, at) else any_pair
}
