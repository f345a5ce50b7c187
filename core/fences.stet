// What has to be true of links' fences, and of how a call changes them.
part of links

// Whether every link is under its fence.
pub spec fn are_fenced(nodes: Nodes) -> Bool {
  every id: NodeId {
    if nodes.link(id) is some(link) { link.fence != id and nodes.is_inside(link.fence, id) }
  }
}

// Whether each link still has the fence that it had, or has a folder that was under it.
pub spec fn no_fence_widens(before: Nodes, after: Nodes) -> Bool {
  every id: NodeId {
    if before.link(id)?.fence is some(was) and after.link(id) is some(link) {
      link.fence == was or before.is_inside(was, link.fence)
    }
  }
}

// Whether this is a link that's under its fence, which is `root` or a folder under it.
pub spec fn is_held_in(nodes: Nodes, root: NodeId, id: NodeId) -> Bool {
  nodes.link(id)?.fence is some(fence)
    and nodes.is_inside(root, fence)
    and nodes.is_inside(fence, id)
}

// Whether this is a link that would leave its fence, if `root`'s handle moved it to `folder`. With
// no folder going along, there would be nothing to hold it in.
pub spec fn leaves_fence(nodes: Nodes, root: NodeId, id: NodeId, folder: NodeId) -> Bool {
  nodes.link(id)?.fence is some(fence)
    and nodes.is_inside(root, fence)
    and not nodes.is_inside(fence, folder)
}

// Whether a link has a fence inside `root` that it stays under, when `moved` goes to `folder`.
pub spec fn is_ready(
  nodes: Nodes,
  root: NodeId,
  moved: NodeId,
  folder: NodeId,
  id: NodeId,
) -> Bool {
  nodes.link(id)?.fence is some(fence)
    and nodes.is_inside(root, fence)
    and nodes.is_kept_by_move(fence, moved, folder)
}

// Whether `link` is the link `id`, with a fence inside `root` that's no wider. That fence either
// goes along with `moved`, or is above `folder` too.
spec fn is_narrowed(
  nodes: Nodes,
  root: NodeId,
  moved: NodeId,
  folder: NodeId,
  id: NodeId,
  link: Link,
) -> Bool {
  was = nodes.link(id) else return false
  link.target == was.target
    and link.fence != id
    and nodes.is_inside(link.fence, id)
    and nodes.is_inside(root, link.fence)
    and nodes.is_inside(was.fence, link.fence)
    and if nodes.is_inside(moved, was.fence) {
      link.fence == was.fence
    } else {
      link.fence == moved
        or (not nodes.is_inside(moved, link.fence) and nodes.is_inside(link.fence, folder))
    }
}

// Whether each link in `copy_id`, which is a copy of `source`, is held inside `root`, and reaches
// no further than its original.
pub spec fn holds_copied_links(
  before: Nodes,
  after: Nodes,
  root: NodeId,
  source: NodeId,
  copy_id: NodeId,
) -> Bool {
  every place: Place {
    if before.find(source, place.names) is some(original) and before.link(original) is some(was) {
      after.find(copy_id, place.names) is some(id)
        and is_held_in(after, root, id)
        and after.link(id) is some(link)
        and is_no_wider(before, after, source, copy_id, was.fence, link.fence)
    }
  }
}

// A fence that was copied has the same path in the copy. Any other becomes the copy itself, or a
// folder that was inside it.
pub spec fn is_no_wider(
  before: Nodes,
  after: Nodes,
  source: NodeId,
  copy_id: NodeId,
  was: NodeId,
  fence: NodeId,
) -> Bool {
  if not before.is_inside(source, was) { return fence == copy_id or before.is_inside(was, fence) }
  after.is_inside(copy_id, fence) and every place: Place {
    if before.find(source, place.names) == was { after.find(copy_id, place.names) == fence }
  }
}
