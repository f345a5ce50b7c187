// Which links a handle may leave behind. Resolution already holds the handle itself in its folder.
// This protects a wider handle, such as the host's, from being led out of that folder by a link
// that it finds there.
//
// Where links have to stay inside, their targets are tested. No such test is enough, since a name
// in a target may later become a link that a wider handle made. So under either policy, the folder
// of the handle that made, moved or copied a link is that link's fence.
part copied_link_lemmas, copied_links

import ./error { Error }
import ./nodes {
  Copies, Descendant, Height, Link, NodeId, Nodes, Place, are_copies, copies_keep_places,
  copy_is_whole, copy_of, is_whole_copy, paths_lead_to_copies, still_copies, is_below,
  is_under_by_parent, is_under_is_transitive, has_one_level, is_subtree, on_one_line, parent_in,
  parent_is_outside, passes,
}
import ./paths
import ./resolve { LinkPolicy }

// Whether a target is absolute, or has a `..` after a name.
spec fn is_unsafe(target: Str) -> Bool {
  segments = paths.segments(target)
  target.starts_with("/") or any i in 0..segments.size {
    segments[i] is :up and any j in 0..i { segments[j] is :name(_) }
  }
}

pub spec fn climb_of(target: Str) -> Int { paths.segments(target).count(segment => segment is :up) }

// Whether a target alone could take a link out of `root`, from `levels` below `folder`.
pub spec fn may_leave(
  nodes: Nodes,
  root: NodeId,
  folder: NodeId,
  target: Str,
  levels: Int,
) -> Bool {
  is_unsafe(target) or passes(nodes.by_id, root, folder, climb_of(target) - levels)
}

// The same, of any link at or under a node, if that were moved to `folder`.
pub spec fn any_may_leave(nodes: Nodes, root: NodeId, folder: NodeId, moved: NodeId) -> Bool {
  any id: NodeId {
    any height: Height { would_leave(nodes, root, folder, moved, id, height) }
  }
}

// Whether `id` is such a link, and is that far below `moved`.
pub spec fn would_leave(
  nodes: Nodes,
  root: NodeId,
  folder: NodeId,
  moved: NodeId,
  id: NodeId,
  height: Height,
) -> Bool {
  is_below(nodes.by_id, moved, id, height.levels)
    and nodes.link(id) is some(link)
    and may_leave(nodes, root, folder, link.target, height.levels)
}

// Whether a link with this target stays inside, from a folder that's `depth` levels below the root.
//
// A `..` after a name is never safe. That name may be, or may later become, a link to the root.
pub fn stays_inside(target: Str, depth: Int) -> Bool {
  claim result == (not is_unsafe(target) and climb_of(target) <= depth)

  if paths.is_absolute(target) { return false }

  moves = paths.segments(target).filter(segment => segment is not :stay)
  climb = moves.find_where(segment => segment is not :up) else moves.size
  prove moves[..climb].count(segment => segment is :up) == climb
  prove climb_of(target) == climb + moves[climb..].count(segment => segment is :up)
  climb <= depth and moves[climb..].all(segment => segment is not :up)
}

// A link that's this many levels below the node where a search began.
data Found { id: NodeId, target: Text, levels: Size }

spec fn Found.is_right(self, nodes: Nodes, start: NodeId) -> Bool {
  is_below(nodes.by_id, start, @id, @levels) and nodes.link(@id)?.target == @target
}

// Returns every link at or under a node.
fn links_in(nodes: Nodes, start: NodeId, subtree: [Descendant]) -> List<Found> {
  proved require nodes.has(start) and is_subtree(nodes, start, subtree)
  claim every link in result { nodes.has(link.id) and nodes.is_inside(start, link.id) }
  claim every link in result { link.is_right(nodes, start) }
  claim every id: NodeId {
    if nodes.is_inside(start, id) and nodes.link(id) is not none {
      result.any(link => link.id == id)
    }
  }

  claim every id: NodeId {
    every height: Height {
      if is_below(nodes.by_id, start, id, height.levels) and nodes.link(id) is not none {
        result.any(link => link.id == id and link.levels == height.levels)
      }
    }
  }

  prove every next in subtree {
    every height: Height {
      if is_below(nodes.by_id, start, next.id, height.levels) { height.levels == next.levels }
    }
  } by {
    has_one_level(nodes, start, next.id, next.levels, height.levels)
  }

  subtree.filter_map(next => nodes.link(next.id)
    .map(link => Found { id: next.id, target: link.target, levels: next.levels }))
}

// Whether these links would stay inside, if the node that they were found under were in `folder`.
fn all_stay_inside(nodes: Nodes, root: NodeId, folder: NodeId, found: [Found]) -> Bool {
  proved require nodes.has(folder) and nodes.is_inside(root, folder)
  claim result
    == every link in found { not may_leave(nodes, root, folder, link.target, link.levels) }

  if found.is_empty() { return true }
  depth = nodes.depth(root, folder)
  found.all(link => stays_inside(link.target, depth + link.levels))
}

// Whether every link is under its fence.
pub spec fn are_fenced(nodes: Nodes) -> Bool {
  every id: NodeId {
    if nodes.link(id) is some(link) { link.fence != id and nodes.is_inside(link.fence, id) }
  }
}

// Whether each link still has the fence that it had, or has a folder that was under it.
pub spec fn no_fence_widens(before: Nodes, after: Nodes) -> Bool {
  every id: NodeId {
    if before.link(id)?.fence is some(was) and after.link(id) is some(link) {
      link.fence == was or before.is_inside(was, link.fence)
    }
  }
}

// Whether this is a link that's under its fence, which is `root` or a folder under it.
pub spec fn is_held_in(nodes: Nodes, root: NodeId, id: NodeId) -> Bool {
  nodes.link(id)?.fence is some(fence)
    and nodes.is_inside(root, fence)
    and nodes.is_inside(fence, id)
}

// Whether this is a link that would leave its fence, if `root`'s handle moved it to `folder`. With
// no folder going along, there would be nothing to hold it in.
pub spec fn leaves_fence(nodes: Nodes, root: NodeId, id: NodeId, folder: NodeId) -> Bool {
  nodes.link(id)?.fence is some(fence)
    and nodes.is_inside(root, fence)
    and not nodes.is_inside(fence, folder)
}

// Whether a link has a fence inside `root` that it stays under, when `moved` goes to `folder`.
pub spec fn is_ready(
  nodes: Nodes,
  root: NodeId,
  moved: NodeId,
  folder: NodeId,
  id: NodeId,
) -> Bool {
  nodes.link(id)?.fence is some(fence)
    and nodes.is_inside(root, fence)
    and nodes.is_kept_by_move(fence, moved, folder)
}

// Gets the links at or under `moved` ready for `root`'s handle to move it to `folder`, or refuses.
pub fn prepare_move(
  edit nodes: Nodes,
  policy: LinkPolicy,
  root: NodeId,
  moved: NodeId,
  folder: NodeId,
) {
  proved require nodes.is_folder(root) and nodes.has(moved) and nodes.has(folder)
  proved require nodes.is_inside(root, moved) and nodes.is_inside(root, folder)
  proved require are_fenced(nodes)
  claim fails
    == (leaves_fence(old nodes, root, moved, folder)
      or (policy is :stay_inside and any_may_leave(old nodes, root, folder, moved)))
  claim if fails e { e == Error.link_outside and identical(nodes, old nodes) }
  claim are_fenced(nodes) and no_fence_widens(old nodes, nodes)
  claim nodes.keeps_places_of(old nodes)
  claim Nodes.contains.calls.size + Nodes.names_down_to.calls.size <= 2
  claim Nodes.ancestors.calls.size <= 3
  claim if succeeds {
    every id: NodeId {
      if (old nodes).link(id) is not none and (old nodes).is_inside(moved, id) {
        is_ready(nodes, root, moved, folder, id)
          and parent_in(nodes.by_id, id) == parent_in((old nodes).by_id, id)
      } else {
        identical(nodes.by_id.get(id), (old nodes).by_id.get(id))
      }
    }
  }

  found = carried(nodes, policy, root, moved, nodes.subtree(moved), folder)
  fence_in(edit nodes, root, moved, folder, found)
}

// Returns the links at or under `moved`, or refuses if `root`'s handle can't take them to `folder`.
fn carried(
  nodes: Nodes,
  policy: LinkPolicy,
  root: NodeId,
  moved: NodeId,
  subtree: [Descendant],
  folder: NodeId,
) -> List<Found> {
  proved require is_subtree(nodes, moved, subtree)
  proved require nodes.is_folder(root) and nodes.has(moved) and nodes.has(folder)
  proved require nodes.is_inside(root, moved) and nodes.is_inside(root, folder)
  proved require are_fenced(nodes)
  claim fails
    == (leaves_fence(nodes, root, moved, folder)
      or (policy is :stay_inside and any_may_leave(nodes, root, folder, moved)))
  claim if fails e { e == Error.link_outside }
  claim Nodes.contains.calls.size + Nodes.names_down_to.calls.size <= 2
  claim Nodes.ancestors.calls.size == 0
  claim if succeeds and nodes.link(moved)?.fence is some(fence) { nodes.is_inside(fence, folder) }
  claim if succeeds {
    every id: NodeId {
      result.any(link => link.id == id)
        == (nodes.link(id) is not none and nodes.is_inside(moved, id))
    }
  }

  if nodes.link(moved)?.fence is some(fence) {
    proof on_one_line(nodes.by_id, fence, root, moved)
    proof if nodes.is_inside(fence, root) { is_under_is_transitive(nodes.by_id, fence, root) }
    if not nodes.contains(fence, folder) { fail Error.link_outside }
  }

  // The depth needn't change, since a wider handle may have left a link here that already leads
  // out.
  found = links_in(nodes, moved, subtree)
  if policy is :stay_inside and not all_stay_inside(nodes, root, folder, found) {
    fail Error.link_outside
  }

  found
}

// A trip that `root`'s handle takes `moved` on, to another folder. The folders above each of the
// three are found once, and not for each link.
type Trip {
  root: NodeId,
  moved: NodeId,
  above_root: Set<NodeId>,
  above_moved: Set<NodeId>,
  above_folder: Set<NodeId>,
}

fn Trip.new(nodes: Nodes, root: NodeId, moved: NodeId, folder: NodeId) -> Trip {
  proved require nodes.has(root) and nodes.has(moved) and nodes.has(folder)

  Trip {
    root,
    moved,
    above_root: nodes.ancestors(root),
    above_moved: nodes.ancestors(moved),
    above_folder: nodes.ancestors(folder),
  }
}

// A fence that's wider than `root` becomes `root`, and one that's left behind becomes `moved`.
fn Trip.narrowed(self, fence: NodeId) -> NodeId {
  is_left_behind = @above_moved.has(fence) and not @above_folder.has(fence)
  if @above_root.has(fence) { @root } else if is_left_behind { @moved } else { fence }
}

// Narrows the fences of the links under `moved`, before `root`'s handle moves it to `folder`.
fn fence_in(edit nodes: Nodes, root: NodeId, moved: NodeId, folder: NodeId, found: [Found]) {
  proved require nodes.is_folder(root) and nodes.has(moved) and nodes.has(folder)
  proved require nodes.is_inside(root, moved) and nodes.is_inside(root, folder)
  proved require are_fenced(nodes)
  proved require if nodes.link(moved)?.fence is some(fence) { nodes.is_inside(fence, folder) }
  proved require every link in found {
    nodes.link(link.id) is not none and nodes.is_inside(moved, link.id)
  }

  claim every link in found { is_ready(nodes, root, moved, folder, link.id) }
  claim are_fenced(nodes) and no_fence_widens(old nodes, nodes)
  claim changes_only(old nodes, nodes, found)

  if found.is_empty() { return }

  trip = Trip.new(nodes, root, moved, folder)
  for done, next in found {
    invariant every i in 0..done { is_ready(nodes, root, moved, folder, found[i].id) }
    invariant are_fenced(nodes) and no_fence_widens(old nodes, nodes)
    invariant changes_only(old nodes, nodes, found)
    invariant if nodes.link(moved)?.fence is some(fence) { nodes.is_inside(fence, folder) }

    link = nodes.link(next.id) else panic("only links are found")
    was = link.fence
    proof is_under_is_transitive(nodes.by_id, root, moved)
    proof on_one_line(nodes.by_id, was, root, next.id)
    proof if (old nodes).link(next.id)?.fence is some(first) and first != was {
      is_under_is_transitive((old nodes).by_id, first, was)
    }

    nodes.overwrite(next.id, :link(Link { ..link, fence: trip.narrowed(was) }))
  }
}

// Whether these links are still links, and nothing else is different.
spec fn changes_only(before: Nodes, after: Nodes, found: [Found]) -> Bool {
  after.keeps_places_of(before) and every id: NodeId {
    if found.any(link => link.id == id) {
      after.link(id) is not none and parent_in(after.by_id, id) == parent_in(before.by_id, id)
    } else {
      identical(after.by_id.get(id), before.by_id.get(id))
    }
  }
}
