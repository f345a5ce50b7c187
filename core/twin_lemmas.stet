// Lemmas on why every twin is found, and why comparing twins finds just the paths that differ.
part of changes

proof fn share_a_path_by(nodes: Nodes, other: Nodes, root: NodeId, place: Place) {
  claim if nodes.find(root, place.names) is some(id) {
    share_a_path(nodes, other, root, id, other.find(root, place.names))
  }
}

proof fn children_share_a_path(
  nodes: Nodes,
  other: Nodes,
  root: NodeId,
  folder: NodeId,
  twin: NodeId?,
  name: Str,
) {
  require share_a_path(nodes, other, root, folder, twin)

  spec twin_child = if twin is some(there) { child_in(other.by_id, there, name) } else { none }
  claim if child_in(nodes.by_id, folder, name) is some(id) {
    share_a_path(nodes, other, root, id, twin_child)
  }

  id = child_in(nodes.by_id, folder, name) else return
  prove every place: Place {
    if nodes.find(root, place.names) == folder and other.find(root, place.names) == twin {
      share_a_path(nodes, other, root, id, twin_child)
    }
  } by {
    share_a_path_by(nodes, other, root, Place { names: place.names + [name] })
  }
}

proof fn all_are_found(twins: Twins, nodes: Nodes, other: Nodes, root: NodeId) {
  require nodes.has(root), twins.has(root), has_only_twins(twins, nodes, other, root)
  require every id: NodeId {
    if twins.has(id) { has_entries_of(twins, nodes, id) }
  }

  claim are_twins(twins, nodes, other, root)

  prove every place: Place {
    if nodes.find(root, place.names) is some(id) {
      twins.has(id) and twins[id] == other.find(root, place.names)
    }
  } by {
    is_found(twins, nodes, root, place.names)
    prove every another: Place {
      if nodes.find(root, place.names) is some(id) and nodes.find(root, another.names) == id {
        another.names == place.names
      }
    } by {
      has_one_path(nodes, root, place.names, another.names)
    }
  }
}

proof fn is_found(twins: Twins, nodes: Nodes, root: NodeId, names: [Str]) {
  require twins.has(root),
    every id: NodeId {
      if twins.has(id) { has_entries_of(twins, nodes, id) }
    }

  claim if nodes.find(root, names) is some(id) { twins.has(id) }
  decreases names.size

  if names.size > 0 { is_found(twins, nodes, root, names[..names.size - 1]) }
}

proof fn twins_are_inside(twins: Twins, nodes: Nodes, other: Nodes, root: NodeId, id: NodeId) {
  require nodes.has(root), other.has(root), are_twins(twins, nodes, other, root), twins.has(id)
  claim nodes.has(id)
    and nodes.is_inside(root, id)
    and (if twins[id] is some(twin) { other.has(twin) })

  prove every place: Place {
    if nodes.find(root, place.names) == id {
      nodes.has(id)
        and nodes.is_inside(root, id)
        and (if twins[id] is some(twin) { other.has(twin) })
    }
  } by {
    found_is_below(nodes, root, place.names)
  }
}

proof fn same_fence_is_right(
  before: Nodes,
  after: Nodes,
  root: NodeId,
  later: Twins,
  earlier: Twins,
  was: NodeId,
  now: NodeId,
) {
  require are_twins(later, before, after, root), are_twins(earlier, after, before, root)
  claim is_same_fence(later, earlier, was, now) == not has_moved(before, after, root, was, now)
}

proof fn same_is_right(
  before: Nodes,
  after: Nodes,
  root: NodeId,
  later: Twins,
  earlier: Twins,
  place: Place,
) {
  require before.has(root), after.has(root)
  require are_twins(later, before, after, root), are_twins(earlier, after, before, root)
  claim if before.find(root, place.names) is some(id)
      and after.find(root, place.names) is some(twin) {
    before.has(id)
      and after.has(twin)
      and is_same(before, after, later, earlier, id, twin)
        == not differs(before, after, root, place)
  }

  if fence_at(before, root, place) is some(was) and fence_at(after, root, place) is some(now) {
    same_fence_is_right(before, after, root, later, earlier, was, now)
  }
}
