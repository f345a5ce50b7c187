// Which links a handle may leave behind when links have to stay inside. Resolution already holds
// the handle itself in its folder. This protects a wider handle, such as the host's, from being led
// out of that folder by a link that it finds there.
import ./nodes { NodeId, Nodes }
import ./paths

// Whether a link with this target stays inside, from a folder that's `depth` levels below the root.
//
// A `..` after a name is never safe. That name may be, or may later become, a link to the root.
pub fn stays_inside(target: Str, depth: Int) -> Bool {
  if paths.is_absolute(target) { return false }

  moves = paths.segments(target).filter(segment => segment is not :stay)
  climb = moves.find_where(segment => segment is not :up) else moves.size
  climb <= depth and moves[climb..].all(segment => segment is not :up)
}

// Whether every link at or under a node would stay inside, if the node were in a folder that's
// `depth` levels below the root.
pub fn all_stay_inside(nodes: Nodes, moved: NodeId, depth: Int) -> Bool {
  proved require nodes.has(moved)

  var level: List<NodeId> = [moved], level_depth = depth
  while not level.is_empty() {
    invariant every id in level { nodes.has(id) }

    if level.any(
      id => nodes.at(id).content is :link(target) and not stays_inside(target, level_depth)
    ) {
      return false
    }

    level = level.flat_map(id => nodes.at(id).entries.values())
    level_depth += 1
  }

  true
}
