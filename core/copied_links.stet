// The fences of a copy's links. They're those that a rename would give, since a copy could
// otherwise take a link out of its fence, or give a plugin one with the host's.
part of links

// Has `root`'s handle copy `source` to `folder`, or refuses as it would refuse to move it there.
pub fn copy_fenced(
  edit nodes: Nodes,
  policy: LinkPolicy,
  root: NodeId,
  source: NodeId,
  folder: NodeId,
  name: Str,
) {
  proved require nodes.is_folder(root) and nodes.has(source) and nodes.is_folder(folder)
  proved require nodes.is_inside(root, source) and nodes.is_inside(root, folder)
  proved require not nodes.is_inside(source, folder) and nodes.child(folder, name) is none
  proved require are_fenced(nodes)
  spec before = old nodes
  claim fails
    == (leaves_fence(before, root, source, folder)
      or (policy is :stay_inside and any_may_leave(before, root, folder, source)))
  claim if fails e { e == Error.link_outside and identical(nodes, before) }
  claim are_fenced(nodes)
  claim if succeeds { nodes.only_adds_to(before, folder, name) }
  claim if succeeds {
    nodes.child(folder, name) is some(copy_id)
      and nodes.has_copy(before, source, copy_id)
      and holds_copied_links(before, nodes, root, source, copy_id)
  }

  claim Nodes.contains.calls.size + Nodes.names_down_to.calls.size <= 2
  claim Nodes.ancestors.calls.size <= 3

  subtree = nodes.subtree(source)
  found = carried(nodes, policy, root, source, subtree, folder)
  narrowed = all_narrowed(nodes, root, source, folder, found)
  copies = nodes.add_copy(source, subtree, folder, name)
  for id, link in narrowed {
    invariant are_copies(copies, before, nodes) and nodes.child(folder, name) == copies[source]
    invariant nodes.only_adds_to(before, folder, name) and nodes.keeps_places_of(before)
    invariant every done: NodeId {
      if narrowed.get(done) is some(moved) and not _rest.has(done) {
        nodes.link(copies[done])?.fence == (copies.get(moved.fence) else moved.fence)
      }
    }

    spec was = nodes
    fence = copies.get(link.fence) else link.fence
    nodes.overwrite(copies[id], :link(Link { ..link, fence }))
    proof still_copies(copies, before, was, nodes, copies[id])
  }

  proof copy_is_whole(copies, before, nodes, source)
  proof copy_is_fenced(copies, narrowed, before, nodes, root, source, folder, name)
}

// Returns each of these links as it would be, if `root`'s handle moved `moved` to `folder`.
fn all_narrowed(
  nodes: Nodes,
  root: NodeId,
  moved: NodeId,
  folder: NodeId,
  found: [Found],
) -> Map<NodeId, Link> {
  proved require nodes.has(root) and nodes.has(moved) and nodes.has(folder)
  proved require nodes.is_inside(root, moved) and nodes.is_inside(root, folder)
  proved require not nodes.is_inside(moved, folder) and are_fenced(nodes)
  proved require if nodes.link(moved)?.fence is some(fence) { nodes.is_inside(fence, folder) }
  proved require every link in found {
    nodes.link(link.id) is not none and nodes.is_inside(moved, link.id)
  }

  claim every id: NodeId { result.has(id) == found.any(link => link.id == id) }
  claim every id, link in result { is_narrowed(nodes, root, moved, folder, id, link) }
  claim Nodes.contains.calls.size + Nodes.names_down_to.calls.size == 0
  claim Nodes.ancestors.calls.size <= 3

  var narrowed = Map<NodeId, Link>()
  if found.is_empty() { return narrowed }

  trip = Trip.new(nodes, root, moved, folder)
  for done, next in found {
    invariant every id: NodeId { narrowed.has(id) == found[..done].any(link => link.id == id) }

    link = nodes.link(next.id) else panic("only links are found")
    proof trip_narrows(nodes, trip, folder, next.id, link)
    narrowed[next.id] = Link { ..link, fence: trip.narrowed(link.fence) }
  }

  narrowed
}

// Whether `link` is the link `id`, with a fence inside `root` that's no wider. That fence either
// goes along with `moved`, or is above `folder` too.
spec fn is_narrowed(
  nodes: Nodes,
  root: NodeId,
  moved: NodeId,
  folder: NodeId,
  id: NodeId,
  link: Link,
) -> Bool {
  was = nodes.link(id) else return false
  link.target == was.target
    and link.fence != id
    and nodes.is_inside(link.fence, id)
    and nodes.is_inside(root, link.fence)
    and nodes.is_inside(was.fence, link.fence)
    and if nodes.is_inside(moved, was.fence) {
      link.fence == was.fence
    } else {
      link.fence == moved
        or (not nodes.is_inside(moved, link.fence) and nodes.is_inside(link.fence, folder))
    }
}

// Whether each link in `copy_id`, which is a copy of `source`, is held inside `root`, and reaches
// no further than its original.
pub spec fn holds_copied_links(
  before: Nodes,
  after: Nodes,
  root: NodeId,
  source: NodeId,
  copy_id: NodeId,
) -> Bool {
  every place: Place {
    if before.find(source, place.names) is some(original) and before.link(original) is some(was) {
      after.find(copy_id, place.names) is some(id)
        and is_held_in(after, root, id)
        and after.link(id) is some(link)
        and is_no_wider(before, after, source, copy_id, was.fence, link.fence)
    }
  }
}

// A fence that was copied has the same path in the copy. Any other becomes the copy itself, or a
// folder that was inside it.
pub spec fn is_no_wider(
  before: Nodes,
  after: Nodes,
  source: NodeId,
  copy_id: NodeId,
  was: NodeId,
  fence: NodeId,
) -> Bool {
  if not before.is_inside(source, was) { return fence == copy_id or before.is_inside(was, fence) }
  after.is_inside(copy_id, fence) and every place: Place {
    if before.find(source, place.names) == was { after.find(copy_id, place.names) == fence }
  }
}
