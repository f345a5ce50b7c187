// Which links a handle may leave behind when links have to stay inside. Resolution already holds
// the handle itself in its folder. This protects a wider handle, such as the host's, from being led
// out of that folder by a link that it finds there.
//
// No test of a target is enough for that, since a name in it may later become a link that a wider
// handle made. So the folder of the handle that made or moved a link is also that link's fence.
import ./nodes {
  Height, Link, NodeId, Nodes, is_below, is_under_by_parent, nothing_is_deeper, passes,
}
import ./paths
import ./resolve { LinkPolicy }

// Whether a target is absolute, or has a `..` after a name.
spec fn is_unsafe(target: Str) -> Bool {
  segments = paths.segments(target)
  target.starts_with("/") or any i in 0..segments.size {
    segments[i] is :up and any j in 0..i { segments[j] is :name(_) }
  }
}

pub spec fn climb_of(target: Str) -> Int { paths.segments(target).count(segment => segment is :up) }

// Whether a target alone could take a link out of `root`, from `levels` below `folder`.
pub spec fn may_leave(
  nodes: Nodes,
  root: NodeId,
  folder: NodeId,
  target: Str,
  levels: Int,
) -> Bool {
  is_unsafe(target) or passes(nodes.by_id, root, folder, climb_of(target) - levels)
}

// The same, of any link at or under a node, if that were moved to `folder`.
pub spec fn any_may_leave(nodes: Nodes, root: NodeId, folder: NodeId, moved: NodeId) -> Bool {
  any id: NodeId {
    any height: Height { would_leave(nodes, root, folder, moved, id, height) }
  }
}

// Whether `id` is such a link, and is that far below `moved`.
pub spec fn would_leave(
  nodes: Nodes,
  root: NodeId,
  folder: NodeId,
  moved: NodeId,
  id: NodeId,
  height: Height,
) -> Bool {
  is_below(nodes.by_id, moved, id, height.levels)
    and nodes.link(id) is some(link)
    and may_leave(nodes, root, folder, link.target, height.levels)
}

// Whether a link with this target stays inside, from a folder that's `depth` levels below the root.
//
// A `..` after a name is never safe. That name may be, or may later become, a link to the root.
pub fn stays_inside(target: Str, depth: Int) -> Bool {
  claim result == (not is_unsafe(target) and climb_of(target) <= depth)

  if paths.is_absolute(target) { return false }

  moves = paths.segments(target).filter(segment => segment is not :stay)
  climb = moves.find_where(segment => segment is not :up) else moves.size
  prove moves[..climb].count(segment => segment is :up) == climb
  prove climb_of(target) == climb + moves[climb..].count(segment => segment is :up)
  climb <= depth and moves[climb..].all(segment => segment is not :up)
}

// A link that's this many levels below the node where a search began.
pub data Found { id: NodeId, target: Text, levels: Size }

spec fn Found.is_right(self, nodes: Nodes, start: NodeId) -> Bool {
  is_below(nodes.by_id, start, @id, @levels) and nodes.link(@id)?.target == @target
}

// Returns every link at or under a node.
pub fn under(nodes: Nodes, start: NodeId) -> List<Found> {
  proved require nodes.has(start)
  claim every link in result { nodes.has(link.id) and nodes.is_inside(start, link.id) }
  claim every link in result { link.is_right(nodes, start) }
  claim every id: NodeId {
    if nodes.is_inside(start, id) and nodes.link(id) is not none {
      result.any(link => link.id == id)
    }
  }

  claim every id: NodeId {
    every height: Height {
      if is_below(nodes.by_id, start, id, height.levels) and nodes.link(id) is not none {
        result.any(link => link.id == id and link.levels == height.levels)
      }
    }
  }

  var found = List<Found>(), level: List<NodeId> = [start], levels: Size = 0
  while not level.is_empty() {
    invariant every id: NodeId { level.has(id) == is_below(nodes.by_id, start, id, levels) }
    invariant every id: NodeId {
      every height: Height {
        if height.levels < levels
            and is_below(nodes.by_id, start, id, height.levels)
            and nodes.link(id) is not none {
          found.any(link => link.id == id and link.levels == height.levels)
        }
      }
    }

    found.append(among(nodes, level, levels))
    level = nodes.children_of(level)
    prove every id in level { nodes.is_inside(start, id) } by {
      is_under_by_parent(nodes.by_id, start, id)
    }

    levels += 1
  }

  prove every id: NodeId {
    every height: Height {
      if is_below(nodes.by_id, start, id, height.levels) { height.levels < levels }
    }
  } by {
    nothing_is_deeper(nodes.by_id, start, levels, id, height.levels)
  }

  found
}

// Returns the links among one level's nodes.
fn among(nodes: Nodes, level: [NodeId], levels: Size) -> List<Found> {
  claim every link in result {
    level.has(link.id) and link.levels == levels and nodes.link(link.id)?.target == link.target
  }

  claim every id in level {
    if nodes.link(id) is not none { result.any(link => link.id == id) }
  }

  level.filter_map(id => nodes.link(id).map(link => Found { id, target: link.target, levels }))
}

// Whether these links would stay inside, if the node that they were found under were in `folder`.
pub fn all_stay_inside(nodes: Nodes, root: NodeId, folder: NodeId, found: [Found]) -> Bool {
  proved require nodes.has(folder) and nodes.is_inside(root, folder)
  claim result
    == every link in found { not may_leave(nodes, root, folder, link.target, link.levels) }

  if found.is_empty() { return true }
  depth = nodes.depth(root, folder)
  found.all(link => stays_inside(link.target, depth + link.levels))
}

// Whether every link is under a fence, if links have to stay inside, and otherwise none has one.
pub spec fn are_fenced(nodes: Nodes, policy: LinkPolicy) -> Bool {
  every id: NodeId {
    if nodes.link(id) is some(link) {
      match link.fence {
        some(fence) => policy is :stay_inside and nodes.is_inside(fence, id)
        none => policy is :may_point_outside
      }
    }
  }
}

// Whether each link that had a fence still has it, or has a folder that was under it.
pub spec fn no_fence_widens(before: Nodes, after: Nodes) -> Bool {
  every id: NodeId {
    if before.link(id)?.fence is some(was) and after.link(id) is some(link) {
      link.fence is some(fence) and before.is_inside(was, fence)
    }
  }
}

// Whether this is a link that's under its fence, which is `root` or a folder under it.
pub spec fn is_held_in(nodes: Nodes, root: NodeId, id: NodeId) -> Bool {
  nodes.link(id)?.fence is some(fence)
    and nodes.is_inside(root, fence)
    and nodes.is_inside(fence, id)
}

// Makes `root` the fence of the links that its handle has moved. A narrower fence is kept if its
// link is still under it, so that moving a plugin's folder doesn't set its links free.
pub fn fence_in(edit nodes: Nodes, root: NodeId, moved: [Found]) {
  proved require every found in moved {
    nodes.link(found.id) is not none and nodes.is_inside(root, found.id)
  }

  claim every found in moved { is_held_in(nodes, root, found.id) }
  claim nodes.keeps_places_of(old nodes)
  claim every id: NodeId {
    moved.any(link => link.id == id) or identical(nodes.by_id.get(id), (old nodes).by_id.get(id))
  }

  proof is_under_by_parent(nodes.by_id, root, root)
  for done, found in moved {
    invariant every other in moved {
      nodes.link(other.id) is not none and nodes.is_inside(root, other.id)
    }

    invariant every i in 0..done { is_held_in(nodes, root, moved[i].id) }

    if nodes.link(found.id) is some(link) and not has_fence_in(nodes, root, found.id) {
      nodes.overwrite(found.id, :link(Link { ..link, fence: root }))
    }
  }
}

fn has_fence_in(nodes: Nodes, root: NodeId, id: NodeId) -> Bool {
  proved require nodes.is_inside(root, id)
  claim if result { is_held_in(nodes, root, id) }

  proof is_under_by_parent(nodes.by_id, root, root)
  fence = nodes.link(id)?.fence else return false
  fence == root or (nodes.has(fence) and nodes.contains(root, fence) and nodes.contains(fence, id))
}
