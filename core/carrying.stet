// How a rename and a copy carry links to another folder.
//
// Both start with `carried_links`, which refuses the trip or gives each link's new fence. They then
// change the tree, and set those fences on the links that moved, or on the new ones. A copy that
// was treated more lightly could take a link out of its fence, or give a plugin the host's.
part of links

// A link that goes along, and the fence that it's to have when it gets there.
data Carried { id: NodeId, fence: NodeId }

// Has a handle move `source` to a name in `folder`, in place of `replaced`, if that has the name.
pub fn move_fenced(
  edit nodes: Nodes,
  scope: Scope,
  source: NodeId,
  folder: NodeId,
  name: Str,
  replaced: NodeId?,
) {
  proved require is_trip(nodes, scope.root, source, folder) and are_fenced(nodes)
  proved require replaced == nodes.child(folder, name) and replaced != source
  proved require if replaced is some(entry) { nodes.at(entry).entries.is_empty() }
  spec before = old nodes
  claim fails == stops_trip(before, scope, source, folder)
  claim if fails e { e == Error.link_outside and identical(nodes, before) }
  claim are_fenced(nodes) and no_fence_widens(before, nodes)
  claim nodes.keeps_outside_of(before, scope.root)
  claim keeps_bystanders(before, nodes, source, folder, name)
  claim if succeeds {
    nodes.child(folder, name) == source and holds_moved_links(before, nodes, scope.root, source)
  }

  claim Nodes.contains.calls.size + Nodes.names_down_to.calls.size <= 2
  claim Nodes.ancestors.calls.size <= 3

  carried = carried_links(nodes, scope, source, nodes.subtree(source), folder)
  proof is_under_by_parent(nodes.by_id, nodes.top, source)
  proof is_under_is_transitive(nodes.by_id, scope.root, source)
  proof is_under_by_parent(nodes.by_id, scope.root, source)
  if replaced is some(entry) {
    proof is_under_by_parent(nodes.by_id, source, entry)
    proof is_under_by_parent(nodes.by_id, scope.root, entry)
    nodes.remove(entry)
  }

  // Each link will still be under its new fence once it has moved.
  prove every link in carried {
    nodes.has(link.id)
      and nodes.link(link.id) is not none
      and nodes.is_kept_by_move(link.fence, source, folder)
      and fits(nodes, scope.root, link.id, link.fence)
  }

  nodes.move(source, folder, name)
  for done, link in carried {
    invariant nodes.child(folder, name) == source and nodes.keeps_outside_of(before, scope.root)
    invariant keeps_bystanders(before, nodes, source, folder, name)
    invariant every other in carried {
      nodes.link(other.id) is not none and fits(nodes, scope.root, other.id, other.fence)
    }

    invariant every at in 0..done { nodes.link(carried[at].id)?.fence == carried[at].fence }
    invariant every id: NodeId {
      if nodes.link(id) is some(other) {
        before.link(id) is some(was)
          and (before.is_inside(source, id) or (other == was and nodes.is_inside(was.fence, id)))
      }
    }

    nodes.set_fence(link.id, link.fence)
  }
}

// Whether a move has left every node as it was, but for those that it took, the entry that it
// replaced and the two folders. Those under `source` still have their parents.
spec fn keeps_bystanders(
  before: Nodes,
  after: Nodes,
  source: NodeId,
  folder: NodeId,
  name: Str,
) -> Bool {
  every id: NodeId {
    if before.is_inside(source, id) {
      id == source or parent_in(after.by_id, id) == parent_in(before.by_id, id)
    } else {
      id == folder
        or id == parent_in(before.by_id, source)
        or id == before.child(folder, name)
        or identical(after.by_id.get(id), before.by_id.get(id))
    }
  }
}

// Has a handle copy `source` to a free name in `folder`. If a link's fence is copied too, the new
// link gets the copy.
pub fn copy_fenced(edit nodes: Nodes, scope: Scope, source: NodeId, folder: NodeId, name: Str) {
  proved require is_trip(nodes, scope.root, source, folder) and are_fenced(nodes)
  proved require nodes.child(folder, name) is none
  spec before = old nodes
  claim fails == stops_trip(before, scope, source, folder)
  claim if fails e { e == Error.link_outside and identical(nodes, before) }
  claim are_fenced(nodes)
  claim if succeeds { nodes.only_adds_to(before, folder, name) }
  claim if succeeds {
    nodes.child(folder, name) is some(copy_id)
      and nodes.has_copy(before, source, copy_id)
      and holds_copied_links(before, nodes, scope.root, source, copy_id)
  }

  claim Nodes.contains.calls.size + Nodes.names_down_to.calls.size <= 2
  claim Nodes.ancestors.calls.size <= 3

  subtree = nodes.subtree(source)
  carried = carried_links(nodes, scope, source, subtree, folder)
  copies = nodes.add_copy(source, subtree, folder, name)
  for done, link in carried {
    invariant are_copies(copies, before, nodes) and nodes.child(folder, name) == copies[source]
    invariant nodes.only_adds_to(before, folder, name) and nodes.keeps_places_of(before)
    invariant every at in 0..done {
      nodes.link(copies[carried[at].id])?.fence
        == (copies.get(carried[at].fence) else carried[at].fence)
    }

    spec was = nodes
    nodes.set_fence(copies[link.id], copies.get(link.fence) else link.fence)
    proof still_copies(copies, before, was, nodes, copies[link.id])
  }

  proof copy_is_whole(copies, before, nodes, source)
  proof copy_is_fenced(copies, carried, before, nodes, scope.root, source, folder, name)
}

// Returns the links in the subtree of `source`, or refuses if the handle can't take them to
// `folder`.
fn carried_links(
  nodes: Nodes,
  scope: Scope,
  source: NodeId,
  subtree: [Descendant],
  folder: NodeId,
) -> List<Carried> {
  proved require is_trip(nodes, scope.root, source, folder) and are_fenced(nodes)
  proved require is_subtree(nodes, source, subtree)
  claim fails == stops_trip(nodes, scope, source, folder)
  claim if fails e { e == Error.link_outside }
  claim if succeeds { are_carried(result, nodes, scope.root, source, folder) }
  claim Nodes.contains.calls.size + Nodes.names_down_to.calls.size <= 2
  claim Nodes.ancestors.calls.size <= 3

  root = scope.root
  if nodes.link(source)?.fence is some(fence) {
    proof on_one_line(nodes.by_id, fence, root, source)
    proof if nodes.is_inside(fence, root) { is_under_is_transitive(nodes.by_id, fence, root) }
    if not nodes.contains(fence, folder) { fail Error.link_outside }
  }

  // The rest walks up the tree, which is only worth doing for a link.
  found = links_in(nodes, source, subtree)
  if found.is_empty() { return [] }

  // The depth needn't change, since a wider handle may have left a link here that already leads
  // out.
  if scope.policy is :stay_inside and not all_stay_inside(nodes, root, folder, found) {
    fail Error.link_outside
  }

  all_narrowed(nodes, root, source, folder, found)
}

// Whether these are just the links at or under `source`, each with one fence that's right for it.
spec fn are_carried(
  carried: [Carried],
  nodes: Nodes,
  root: NodeId,
  source: NodeId,
  folder: NodeId,
) -> Bool {
  (every link in carried {
    nodes.is_inside(source, link.id)
      and is_narrowed(nodes, root, source, folder, link.id, link.fence)
  })
    and (every a in carried {
      every b in carried {
        if a.id == b.id { a.fence == b.fence }
      }
    })
    and every id: NodeId {
      if nodes.link(id) is not none and nodes.is_inside(source, id) {
        carried.any(link => link.id == id)
      }
    }
}

// A link that's this many levels below the node where a search began.
data Found { id: NodeId, link: read Link, levels: Size }

// Whether these are just the links at or under `source`, each with its level.
spec fn are_found(found: [Found], nodes: Nodes, source: NodeId) -> Bool {
  (every next in found {
    nodes.link(next.id) == next.link
      and nodes.is_inside(source, next.id)
      and is_below(nodes.by_id, source, next.id, next.levels)
  })
    and every id: NodeId {
      if nodes.link(id) is not none and nodes.is_inside(source, id) {
        found.any(next => next.id == id)
      }
    }
}

fn links_in(nodes: Nodes, source: NodeId, subtree: [Descendant]) -> List<Found> {
  proved require nodes.has(source) and is_subtree(nodes, source, subtree)
  claim are_found(result, nodes, source)
  claim every id: NodeId {
    every height: Height {
      if is_below(nodes.by_id, source, id, height.levels) and nodes.link(id) is not none {
        result.any(next => next.id == id and next.levels == height.levels)
      }
    }
  }

  prove every next in subtree {
    every height: Height {
      if is_below(nodes.by_id, source, next.id, height.levels) { height.levels == next.levels }
    }
  } by {
    has_one_level(nodes, source, next.id, next.levels, height.levels)
  }

  subtree.filter_map(next => Found {
    id: next.id,
    link: try nodes.link(next.id),
    levels: next.levels,
  })
}

// Whether these links would stay inside, if the node that they were found under were in `folder`.
fn all_stay_inside(nodes: Nodes, root: NodeId, folder: NodeId, found: [Found]) -> Bool {
  proved require nodes.has(folder) and nodes.is_inside(root, folder)
  claim result == every next in found {
    not may_leave(nodes, root, folder, next.link.target, next.levels)
  }

  depth = nodes.depth(root, folder)
  found.all(next => stays_inside(next.link.target, depth + next.levels))
}

// Gives each of these links the fence that it needs, for `root`'s handle to take it to `folder`.
fn all_narrowed(
  nodes: Nodes,
  root: NodeId,
  source: NodeId,
  folder: NodeId,
  found: [Found],
) -> List<Carried> {
  proved require is_trip(nodes, root, source, folder) and are_fenced(nodes)
  proved require if nodes.link(source)?.fence is some(fence) { nodes.is_inside(fence, folder) }
  proved require are_found(found, nodes, source)
  claim are_carried(result, nodes, root, source, folder)
  claim Nodes.contains.calls.size + Nodes.names_down_to.calls.size == 0
  claim Nodes.ancestors.calls.size <= 3

  trip = Trip.new(nodes, root, source, folder)
  prove every next in found {
    is_narrowed(nodes, root, source, folder, next.id, trip.narrowed(next.link.fence))
  } by {
    trip_narrows(nodes, trip, folder, next.id, next.link)
  }

  found.map(next => Carried { id: next.id, fence: trip.narrowed(next.link.fence) })
}

// A trip that `root`'s handle takes `source` on, to another folder. The folders above each of the
// three are found once, and not for each link.
type Trip {
  root: NodeId,
  source: NodeId,
  above_root: Set<NodeId>,
  above_source: Set<NodeId>,
  above_folder: Set<NodeId>,
}

fn Trip.new(nodes: Nodes, root: NodeId, source: NodeId, folder: NodeId) -> Trip {
  proved require nodes.has(root) and nodes.has(source) and nodes.has(folder)

  Trip {
    root,
    source,
    above_root: nodes.ancestors(root),
    above_source: nodes.ancestors(source),
    above_folder: nodes.ancestors(folder),
  }
}

// A fence that's wider than `root` becomes `root`, and one that's left behind becomes `source`.
fn Trip.narrowed(self, fence: NodeId) -> NodeId {
  is_left_behind = @above_source.has(fence) and not @above_folder.has(fence)
  if @above_root.has(fence) { @root } else if is_left_behind { @source } else { fence }
}
