// Which links a handle may leave behind when links have to stay inside. Resolution already holds
// the handle itself in its folder. This protects a wider handle, such as the host's, from being led
// out of that folder by a link that it finds there.
//
// No test of a target is enough for that, since a name in it may later become a link that a wider
// handle made. So the folder of the handle that made or moved a link is also that link's fence.
import ./nodes { Link, NodeId, Nodes, is_under_by_parent }
import ./paths

// Whether a link with this target stays inside, from a folder that's `depth` levels below the root.
//
// A `..` after a name is never safe. That name may be, or may later become, a link to the root.
pub fn stays_inside(target: Str, depth: Int) -> Bool {
  if paths.is_absolute(target) { return false }

  moves = paths.segments(target).filter(segment => segment is not :stay)
  climb = moves.find_where(segment => segment is not :up) else moves.size
  climb <= depth and moves[climb..].all(segment => segment is not :up)
}

// A link that's this many levels below the node where a search began.
pub data Found { id: NodeId, target: Text, levels: Size }

// Returns every link at or under a node.
pub fn under(nodes: Nodes, start: NodeId) -> List<Found> {
  proved require nodes.has(start)
  claim every link in result { nodes.has(link.id) and nodes.is_inside(start, link.id) }

  var found = List<Found>(), level: List<NodeId> = [start], levels: Size = 0
  proof is_under_by_parent(nodes.by_id, start, start)
  while not level.is_empty() {
    invariant every id in level { nodes.has(id) and nodes.is_inside(start, id) }
    invariant every link in found { nodes.has(link.id) and nodes.is_inside(start, link.id) }

    for id in level {
      if nodes.at(id).content is :link(link) {
        found.push(Found { id, target: link.target, levels })
      }
    }

    level = nodes.children_of(level)
    prove every id in level { nodes.is_inside(start, id) } by {
      is_under_by_parent(nodes.by_id, start, id)
    }

    levels += 1
  }

  found
}

// Whether these links would stay inside, if the node that they were found under were in a folder
// that's `depth` levels below the root.
pub fn all_stay_inside(found: [Found], depth: Size) -> Bool {
  found.all(link => stays_inside(link.target, depth + link.levels))
}

// Makes `root` the fence of the links that its handle has moved. A narrower fence is kept if its
// link is still under it, so that moving a plugin's folder doesn't set its links free.
pub fn fence_in(edit nodes: Nodes, root: NodeId, moved: [Found]) {
  claim every id: NodeId {
    moved.any(link => link.id == id) or identical(nodes.by_id.get(id), (old nodes).by_id.get(id))
  }

  for found in moved {
    if nodes.link(found.id) is some(link) and not is_fenced_in(nodes, root, found.id) {
      nodes.overwrite(found.id, :link(Link { ..link, fence: root }))
    }
  }
}

// Whether this is a link whose fence is `root`, or a folder between the two.
fn is_fenced_in(nodes: Nodes, root: NodeId, id: NodeId) -> Bool {
  fence = nodes.link(id)?.fence else return false
  fence == root or (nodes.has(fence) and nodes.contains(root, fence) and nodes.contains(fence, id))
}
