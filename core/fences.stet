// What has to be true of links' fences, and of how a call changes them.
part of links

// Whether every link is under its fence.
pub spec fn are_fenced(nodes: Nodes) -> Bool {
  every id: NodeId {
    if nodes.link(id) is some(link) { link.fence != id and nodes.is_inside(link.fence, id) }
  }
}

// Whether each link still has the fence that it had, or has a folder that was under it.
pub spec fn no_fence_widens(before: Nodes, after: Nodes) -> Bool {
  every id: NodeId {
    if before.link(id)?.fence is some(was) and after.link(id) is some(link) {
      link.fence == was or before.is_inside(was, link.fence)
    }
  }
}

// Whether this is a link that's under its fence, which is `root` or a folder under it.
pub spec fn is_held_in(nodes: Nodes, root: NodeId, id: NodeId) -> Bool {
  nodes.link(id)?.fence is some(fence)
    and nodes.is_inside(root, fence)
    and nodes.is_inside(fence, id)
}

// Whether this is a link that would leave its fence, if `root`'s handle moved it to `folder`. With
// no folder going along, there would be nothing to hold it in.
pub spec fn leaves_fence(nodes: Nodes, root: NodeId, id: NodeId, folder: NodeId) -> Bool {
  nodes.link(id)?.fence is some(fence)
    and nodes.is_inside(root, fence)
    and not nodes.is_inside(fence, folder)
}

// Whether `root`'s handle could move or copy `source` to `folder`, if no link were in the way.
pub spec fn is_trip(nodes: Nodes, root: NodeId, source: NodeId, folder: NodeId) -> Bool {
  nodes.is_folder(root)
    and nodes.has(source)
    and nodes.is_folder(folder)
    and nodes.is_inside(root, source)
    and nodes.is_inside(root, folder)
    and not nodes.is_inside(source, folder)
}

// Whether a link at or under `source` keeps a handle from moving or copying it to `folder`.
pub spec fn stops_trip(nodes: Nodes, scope: Scope, source: NodeId, folder: NodeId) -> Bool {
  leaves_fence(nodes, scope.root, source, folder)
    or (scope.policy is :stay_inside and any_may_leave(nodes, scope.root, folder, source))
}

// Whether `fence` could hold the link `id` inside `root`.
spec fn fits(nodes: Nodes, root: NodeId, id: NodeId, fence: NodeId) -> Bool {
  fence != id and nodes.is_inside(fence, id) and nodes.is_inside(root, fence)
}

// Whether `fence` fits the link `id`, and is no wider than the one that it has. It also either goes
// along with `source`, or is above `folder` too.
spec fn is_narrowed(
  nodes: Nodes,
  root: NodeId,
  source: NodeId,
  folder: NodeId,
  id: NodeId,
  fence: NodeId,
) -> Bool {
  was = nodes.link(id)?.fence else return false
  fits(nodes, root, id, fence)
    and nodes.is_inside(was, fence)
    and if nodes.is_inside(source, was) {
      fence == was
    } else {
      fence == source or (not nodes.is_inside(source, fence) and nodes.is_inside(fence, folder))
    }
}

// Whether every link that was at or under `source` is now held inside `root`.
pub spec fn holds_moved_links(before: Nodes, after: Nodes, root: NodeId, source: NodeId) -> Bool {
  every id: NodeId {
    if before.link(id) is not none and before.is_inside(source, id) { is_held_in(after, root, id) }
  }
}

// Whether each link in `copy_id`, which is a copy of `source`, is held inside `root`, and reaches
// no further than its original.
pub spec fn holds_copied_links(
  before: Nodes,
  after: Nodes,
  root: NodeId,
  source: NodeId,
  copy_id: NodeId,
) -> Bool {
  every place: Place {
    if before.find(source, place.names) is some(original) and before.link(original) is some(was) {
      after.find(copy_id, place.names) is some(id)
        and is_held_in(after, root, id)
        and after.link(id) is some(link)
        and is_no_wider(before, after, source, copy_id, was.fence, link.fence)
    }
  }
}

// A fence that was copied has the same path in the copy. Any other becomes the copy itself, or a
// folder that was inside it.
pub spec fn is_no_wider(
  before: Nodes,
  after: Nodes,
  source: NodeId,
  copy_id: NodeId,
  was: NodeId,
  fence: NodeId,
) -> Bool {
  if not before.is_inside(source, was) { return fence == copy_id or before.is_inside(was, fence) }
  after.is_inside(copy_id, fence) and every place: Place {
    if before.find(source, place.names) == was { after.find(copy_id, place.names) == fence }
  }
}
