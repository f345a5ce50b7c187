// How a rename and a copy carry links to another folder.
part of links

// Gets the links at or under `moved` ready for `root`'s handle to move it to `folder`, or refuses.
pub fn prepare_move(
  edit nodes: Nodes,
  policy: LinkPolicy,
  root: NodeId,
  moved: NodeId,
  folder: NodeId,
) {
  proved require nodes.is_folder(root) and nodes.has(moved) and nodes.has(folder)
  proved require nodes.is_inside(root, moved) and nodes.is_inside(root, folder)
  proved require are_fenced(nodes)
  claim fails
    == (leaves_fence(old nodes, root, moved, folder)
      or (policy is :stay_inside and any_may_leave(old nodes, root, folder, moved)))
  claim if fails e { e == Error.link_outside and identical(nodes, old nodes) }
  claim are_fenced(nodes) and no_fence_widens(old nodes, nodes)
  claim nodes.keeps_places_of(old nodes)
  claim Nodes.contains.calls.size + Nodes.names_down_to.calls.size <= 2
  claim Nodes.ancestors.calls.size <= 3
  claim if succeeds {
    every id: NodeId {
      if (old nodes).link(id) is not none and (old nodes).is_inside(moved, id) {
        is_ready(nodes, root, moved, folder, id)
          and parent_in(nodes.by_id, id) == parent_in((old nodes).by_id, id)
      } else {
        identical(nodes.by_id.get(id), (old nodes).by_id.get(id))
      }
    }
  }

  found = carried(nodes, policy, root, moved, nodes.subtree(moved), folder)
  fence_in(edit nodes, root, moved, folder, found)
}

// Has `root`'s handle copy `source` to `folder`, or refuses as it would refuse to move it there.
pub fn copy_fenced(
  edit nodes: Nodes,
  policy: LinkPolicy,
  root: NodeId,
  source: NodeId,
  folder: NodeId,
  name: Str,
) {
  proved require nodes.is_folder(root) and nodes.has(source) and nodes.is_folder(folder)
  proved require nodes.is_inside(root, source) and nodes.is_inside(root, folder)
  proved require not nodes.is_inside(source, folder) and nodes.child(folder, name) is none
  proved require are_fenced(nodes)
  spec before = old nodes
  claim fails
    == (leaves_fence(before, root, source, folder)
      or (policy is :stay_inside and any_may_leave(before, root, folder, source)))
  claim if fails e { e == Error.link_outside and identical(nodes, before) }
  claim are_fenced(nodes)
  claim if succeeds { nodes.only_adds_to(before, folder, name) }
  claim if succeeds {
    nodes.child(folder, name) is some(copy_id)
      and nodes.has_copy(before, source, copy_id)
      and holds_copied_links(before, nodes, root, source, copy_id)
  }

  claim Nodes.contains.calls.size + Nodes.names_down_to.calls.size <= 2
  claim Nodes.ancestors.calls.size <= 3

  subtree = nodes.subtree(source)
  found = carried(nodes, policy, root, source, subtree, folder)
  narrowed = all_narrowed(nodes, root, source, folder, found)
  copies = nodes.add_copy(source, subtree, folder, name)
  for id, link in narrowed {
    invariant are_copies(copies, before, nodes) and nodes.child(folder, name) == copies[source]
    invariant nodes.only_adds_to(before, folder, name) and nodes.keeps_places_of(before)
    invariant every done: NodeId {
      if narrowed.get(done) is some(moved) and not _rest.has(done) {
        nodes.link(copies[done])?.fence == (copies.get(moved.fence) else moved.fence)
      }
    }

    spec was = nodes
    fence = copies.get(link.fence) else link.fence
    nodes.overwrite(copies[id], :link(Link { ..link, fence }))
    proof still_copies(copies, before, was, nodes, copies[id])
  }

  proof copy_is_whole(copies, before, nodes, source)
  proof copy_is_fenced(copies, narrowed, before, nodes, root, source, folder, name)
}

// Returns the links at or under `moved`, or refuses if `root`'s handle can't take them to `folder`.
fn carried(
  nodes: Nodes,
  policy: LinkPolicy,
  root: NodeId,
  moved: NodeId,
  subtree: [Descendant],
  folder: NodeId,
) -> List<Found> {
  proved require is_subtree(nodes, moved, subtree)
  proved require nodes.is_folder(root) and nodes.has(moved) and nodes.has(folder)
  proved require nodes.is_inside(root, moved) and nodes.is_inside(root, folder)
  proved require are_fenced(nodes)
  claim fails
    == (leaves_fence(nodes, root, moved, folder)
      or (policy is :stay_inside and any_may_leave(nodes, root, folder, moved)))
  claim if fails e { e == Error.link_outside }
  claim Nodes.contains.calls.size + Nodes.names_down_to.calls.size <= 2
  claim Nodes.ancestors.calls.size == 0
  claim if succeeds and nodes.link(moved)?.fence is some(fence) { nodes.is_inside(fence, folder) }
  claim if succeeds {
    every id: NodeId {
      result.any(link => link.id == id)
        == (nodes.link(id) is not none and nodes.is_inside(moved, id))
    }
  }

  if nodes.link(moved)?.fence is some(fence) {
    proof on_one_line(nodes.by_id, fence, root, moved)
    proof if nodes.is_inside(fence, root) { is_under_is_transitive(nodes.by_id, fence, root) }
    if not nodes.contains(fence, folder) { fail Error.link_outside }
  }

  // The depth needn't change, since a wider handle may have left a link here that already leads
  // out.
  found = links_in(nodes, moved, subtree)
  if policy is :stay_inside and not all_stay_inside(nodes, root, folder, found) {
    fail Error.link_outside
  }

  found
}

// A link that's this many levels below the node where a search began.
data Found { id: NodeId, target: Text, levels: Size }

spec fn Found.is_right(self, nodes: Nodes, start: NodeId) -> Bool {
  is_below(nodes.by_id, start, @id, @levels) and nodes.link(@id)?.target == @target
}

// Returns every link at or under a node.
fn links_in(nodes: Nodes, start: NodeId, subtree: [Descendant]) -> List<Found> {
  proved require nodes.has(start) and is_subtree(nodes, start, subtree)
  claim every link in result { nodes.has(link.id) and nodes.is_inside(start, link.id) }
  claim every link in result { link.is_right(nodes, start) }
  claim every id: NodeId {
    if nodes.is_inside(start, id) and nodes.link(id) is not none {
      result.any(link => link.id == id)
    }
  }

  claim every id: NodeId {
    every height: Height {
      if is_below(nodes.by_id, start, id, height.levels) and nodes.link(id) is not none {
        result.any(link => link.id == id and link.levels == height.levels)
      }
    }
  }

  prove every next in subtree {
    every height: Height {
      if is_below(nodes.by_id, start, next.id, height.levels) { height.levels == next.levels }
    }
  } by {
    has_one_level(nodes, start, next.id, next.levels, height.levels)
  }

  subtree.filter_map(next => nodes.link(next.id)
    .map(link => Found { id: next.id, target: link.target, levels: next.levels }))
}

// Whether these links would stay inside, if the node that they were found under were in `folder`.
fn all_stay_inside(nodes: Nodes, root: NodeId, folder: NodeId, found: [Found]) -> Bool {
  proved require nodes.has(folder) and nodes.is_inside(root, folder)
  claim result
    == every link in found { not may_leave(nodes, root, folder, link.target, link.levels) }

  if found.is_empty() { return true }
  depth = nodes.depth(root, folder)
  found.all(link => stays_inside(link.target, depth + link.levels))
}

// Returns each of these links as it would be, if `root`'s handle moved `moved` to `folder`.
fn all_narrowed(
  nodes: Nodes,
  root: NodeId,
  moved: NodeId,
  folder: NodeId,
  found: [Found],
) -> Map<NodeId, Link> {
  proved require nodes.has(root) and nodes.has(moved) and nodes.has(folder)
  proved require nodes.is_inside(root, moved) and nodes.is_inside(root, folder)
  proved require not nodes.is_inside(moved, folder) and are_fenced(nodes)
  proved require if nodes.link(moved)?.fence is some(fence) { nodes.is_inside(fence, folder) }
  proved require every link in found {
    nodes.link(link.id) is not none and nodes.is_inside(moved, link.id)
  }

  claim every id: NodeId { result.has(id) == found.any(link => link.id == id) }
  claim every id, link in result { is_narrowed(nodes, root, moved, folder, id, link) }
  claim Nodes.contains.calls.size + Nodes.names_down_to.calls.size == 0
  claim Nodes.ancestors.calls.size <= 3

  var narrowed = Map<NodeId, Link>()
  if found.is_empty() { return narrowed }

  trip = Trip.new(nodes, root, moved, folder)
  for done, next in found {
    invariant every id: NodeId { narrowed.has(id) == found[..done].any(link => link.id == id) }

    link = nodes.link(next.id) else panic("only links are found")
    proof trip_narrows(nodes, trip, folder, next.id, link)
    narrowed[next.id] = Link { ..link, fence: trip.narrowed(link.fence) }
  }

  narrowed
}

// A trip that `root`'s handle takes `moved` on, to another folder. The folders above each of the
// three are found once, and not for each link.
type Trip {
  root: NodeId,
  moved: NodeId,
  above_root: Set<NodeId>,
  above_moved: Set<NodeId>,
  above_folder: Set<NodeId>,
}

fn Trip.new(nodes: Nodes, root: NodeId, moved: NodeId, folder: NodeId) -> Trip {
  proved require nodes.has(root) and nodes.has(moved) and nodes.has(folder)

  Trip {
    root,
    moved,
    above_root: nodes.ancestors(root),
    above_moved: nodes.ancestors(moved),
    above_folder: nodes.ancestors(folder),
  }
}

// A fence that's wider than `root` becomes `root`, and one that's left behind becomes `moved`.
fn Trip.narrowed(self, fence: NodeId) -> NodeId {
  is_left_behind = @above_moved.has(fence) and not @above_folder.has(fence)
  if @above_root.has(fence) { @root } else if is_left_behind { @moved } else { fence }
}

// Narrows the fences of the links under `moved`, before `root`'s handle moves it to `folder`.
fn fence_in(edit nodes: Nodes, root: NodeId, moved: NodeId, folder: NodeId, found: [Found]) {
  proved require nodes.is_folder(root) and nodes.has(moved) and nodes.has(folder)
  proved require nodes.is_inside(root, moved) and nodes.is_inside(root, folder)
  proved require are_fenced(nodes)
  proved require if nodes.link(moved)?.fence is some(fence) { nodes.is_inside(fence, folder) }
  proved require every link in found {
    nodes.link(link.id) is not none and nodes.is_inside(moved, link.id)
  }

  claim every link in found { is_ready(nodes, root, moved, folder, link.id) }
  claim are_fenced(nodes) and no_fence_widens(old nodes, nodes)
  claim changes_only(old nodes, nodes, found)

  if found.is_empty() { return }

  trip = Trip.new(nodes, root, moved, folder)
  for done, next in found {
    invariant every i in 0..done { is_ready(nodes, root, moved, folder, found[i].id) }
    invariant are_fenced(nodes) and no_fence_widens(old nodes, nodes)
    invariant changes_only(old nodes, nodes, found)
    invariant if nodes.link(moved)?.fence is some(fence) { nodes.is_inside(fence, folder) }

    link = nodes.link(next.id) else panic("only links are found")
    was = link.fence
    proof is_under_is_transitive(nodes.by_id, root, moved)
    proof on_one_line(nodes.by_id, was, root, next.id)
    proof if (old nodes).link(next.id)?.fence is some(first) and first != was {
      is_under_is_transitive((old nodes).by_id, first, was)
    }

    nodes.overwrite(next.id, :link(Link { ..link, fence: trip.narrowed(was) }))
  }
}

// Whether these links are still links, and nothing else is different.
spec fn changes_only(before: Nodes, after: Nodes, found: [Found]) -> Bool {
  after.keeps_places_of(before) and every id: NodeId {
    if found.any(link => link.id == id) {
      after.link(id) is not none and parent_in(after.by_id, id) == parent_in(before.by_id, id)
    } else {
      identical(after.by_id.get(id), before.by_id.get(id))
    }
  }
}
