// Which links a handle may leave behind. Resolution already holds the handle itself in its folder.
// This protects a wider handle, such as the host's, from being led out of that folder by a link
// that it finds there.
//
// Where links have to stay inside, their targets are tested. No such test is enough, since a name
// in a target may later become a link that a wider handle made. So under either policy, the folder
// of the handle that made, moved or copied a link is that link's fence.
part carrying, carrying_lemmas, fences

import ./error { Error }
import ./nodes {
  Copies, Descendant, Height, Link, NodeId, Nodes, Place, are_copies, copies_keep_places,
  copy_is_whole, copy_of, is_whole_copy, paths_lead_to_copies, still_copies, is_below,
  is_under_by_parent, is_under_is_transitive, has_one_level, is_subtree, on_one_line, parent_in,
  parent_is_outside, passes,
}
import ./paths
import ./resolve { Scope }

// Whether a target is absolute, or has a `..` after a name.
spec fn is_unsafe(target: Str) -> Bool {
  segments = paths.segments(target)
  target.starts_with("/") or any i in 0..segments.size {
    segments[i] is :up and any j in 0..i { segments[j] is :name(_) }
  }
}

pub spec fn climb_of(target: Str) -> Int { paths.segments(target).count(segment => segment is :up) }

// Whether a target alone could take a link out of `root`, from `levels` below `folder`.
pub spec fn may_leave(
  nodes: Nodes,
  root: NodeId,
  folder: NodeId,
  target: Str,
  levels: Int,
) -> Bool {
  is_unsafe(target) or passes(nodes.by_id, root, folder, climb_of(target) - levels)
}

// The same, of any link at or under a node, if that were moved to `folder`.
pub spec fn any_may_leave(nodes: Nodes, root: NodeId, folder: NodeId, source: NodeId) -> Bool {
  any id: NodeId {
    any height: Height { would_leave(nodes, root, folder, source, id, height) }
  }
}

// Whether `id` is such a link, and is that far below `source`.
pub spec fn would_leave(
  nodes: Nodes,
  root: NodeId,
  folder: NodeId,
  source: NodeId,
  id: NodeId,
  height: Height,
) -> Bool {
  is_below(nodes.by_id, source, id, height.levels)
    and nodes.link(id) is some(link)
    and may_leave(nodes, root, folder, link.target, height.levels)
}

// Whether a link with this target stays inside, from a folder that's `depth` levels below the root.
//
// A `..` after a name is never safe. That name may be, or may later become, a link to the root.
pub fn stays_inside(target: Str, depth: Int) -> Bool {
  claim result == (not is_unsafe(target) and climb_of(target) <= depth)

  if paths.is_absolute(target) { return false }

  moves = paths.segments(target).filter(segment => segment is not :stay)
  climb = moves.find_where(segment => segment is not :up) else moves.size
  prove moves[..climb].count(segment => segment is :up) == climb
  prove climb_of(target) == climb + moves[climb..].count(segment => segment is :up)
  climb <= depth and moves[climb..].all(segment => segment is not :up)
}
