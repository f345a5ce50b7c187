// What it means for a path to differ, in the plainest terms. `between` is proved to agree.
part of changes

// Whether each of these is a real difference under `root`, and no difference is left out.
pub spec fn are_exact(changes: [Change], before: Nodes, after: Nodes, root: NodeId) -> Bool {
  (every change in changes { change.is_real(before, after, root) }) and every place: Place {
    if differs(before, after, root, place) { is_listed(changes, before, after, root, place) }
  }
}

// Whether these list the old path of each folder under `root` that's now elsewhere or gone. A
// handle holds its folder's id, so these are the folders whose handles have moved or ended.
pub spec fn list_moved_folders(
  changes: [Change],
  before: Nodes,
  after: Nodes,
  root: NodeId,
) -> Bool {
  every place: Place {
    if before.find(root, place.names) is some(id)
        and before.is_folder(id)
        and after.find(root, place.names) != id {
      any change in changes {
        change.path == place.names.join("/") and change.before is :folder
      }
    }
  }
}

spec fn Change.is_real(self, before: Nodes, after: Nodes, root: NodeId) -> Bool {
  any place: Place {
    differs(before, after, root, place) and @describes(before, after, root, place)
  }
}

spec fn is_listed(
  changes: [Change],
  before: Nodes,
  after: Nodes,
  root: NodeId,
  place: Place,
) -> Bool {
  any change in changes { change.describes(before, after, root, place) }
}

spec fn Change.describes(self, before: Nodes, after: Nodes, root: NodeId, place: Place) -> Bool {
  @path == place.names.join("/")
    and @before == item_at(before, root, place)
    and @after == item_at(after, root, place)
}

spec fn differs(before: Nodes, after: Nodes, root: NodeId, place: Place) -> Bool {
  item_at(before, root, place) != item_at(after, root, place)
    or (item_at(before, root, place) is :folder
      and before.find(root, place.names) != after.find(root, place.names))
    or (fence_at(before, root, place) is some(was)
      and fence_at(after, root, place) is some(now)
      and has_moved(before, after, root, was, now))
}

spec fn item_at(nodes: Nodes, root: NodeId, place: Place) -> Item {
  id = nodes.find(root, place.names) else return :nothing
  match nodes.by_id.get(id)?.content {
    some(:folder) => :folder
    some(:file(bytes)) => :file(bytes)
    some(:link(link)) => :link(link.target)
    none => :nothing
  }
}

spec fn fence_at(nodes: Nodes, root: NodeId, place: Place) -> NodeId? {
  nodes.link(try nodes.find(root, place.names))?.fence
}

// Whether some path leads to a link's fence in only one of the trees.
spec fn has_moved(before: Nodes, after: Nodes, root: NodeId, was: NodeId, now: NodeId) -> Bool {
  any place: Place {
    (before.find(root, place.names) == was) != (after.find(root, place.names) == now)
  }
}

// Whether these have every node under `root` and no other, each with what's at its path in `other`.
spec fn are_twins(twins: Twins, nodes: Nodes, other: Nodes, root: NodeId) -> Bool {
  has_only_twins(twins, nodes, other, root) and every place: Place {
    if nodes.find(root, place.names) is some(id) {
      twins.has(id) and twins[id] == other.find(root, place.names)
    }
  }
}

spec fn has_only_twins(twins: Twins, nodes: Nodes, other: Nodes, root: NodeId) -> Bool {
  every id, twin in twins { share_a_path(nodes, other, root, id, twin) }
}

spec fn share_a_path(nodes: Nodes, other: Nodes, root: NodeId, id: NodeId, twin: NodeId?) -> Bool {
  any place: Place {
    nodes.find(root, place.names) == id and other.find(root, place.names) == twin
  }
}

spec fn has_entries_of(twins: Twins, nodes: Nodes, folder: NodeId) -> Bool {
  every name: Text {
    if child_in(nodes.by_id, folder, name) is some(id) { twins.has(id) }
  }
}

proof fn share_a_path_by(nodes: Nodes, other: Nodes, root: NodeId, place: Place) {
  claim if nodes.find(root, place.names) is some(id) {
    share_a_path(nodes, other, root, id, other.find(root, place.names))
  }
}

proof fn children_share_a_path(
  nodes: Nodes,
  other: Nodes,
  root: NodeId,
  folder: NodeId,
  twin: NodeId?,
  name: Str,
) {
  require share_a_path(nodes, other, root, folder, twin)

  spec twin_child = if twin is some(there) { child_in(other.by_id, there, name) } else { none }
  claim if child_in(nodes.by_id, folder, name) is some(id) {
    share_a_path(nodes, other, root, id, twin_child)
  }

  id = child_in(nodes.by_id, folder, name) else return
  prove every place: Place {
    if nodes.find(root, place.names) == folder and other.find(root, place.names) == twin {
      share_a_path(nodes, other, root, id, twin_child)
    }
  } by {
    share_a_path_by(nodes, other, root, Place { names: place.names + [name] })
  }
}

proof fn all_are_found(twins: Twins, nodes: Nodes, other: Nodes, root: NodeId) {
  require nodes.has(root), twins.has(root), has_only_twins(twins, nodes, other, root)
  require every id: NodeId {
    if twins.has(id) { has_entries_of(twins, nodes, id) }
  }

  claim are_twins(twins, nodes, other, root)

  prove every place: Place {
    if nodes.find(root, place.names) is some(id) {
      twins.has(id) and twins[id] == other.find(root, place.names)
    }
  } by {
    is_found(twins, nodes, root, place.names)
    prove every another: Place {
      if nodes.find(root, place.names) is some(id) and nodes.find(root, another.names) == id {
        another.names == place.names
      }
    } by {
      has_one_path(nodes, root, place.names, another.names)
    }
  }
}

proof fn is_found(twins: Twins, nodes: Nodes, root: NodeId, names: [Str]) {
  require twins.has(root),
    every id: NodeId {
      if twins.has(id) { has_entries_of(twins, nodes, id) }
    }

  claim if nodes.find(root, names) is some(id) { twins.has(id) }
  decreases names.size

  if names.size > 0 { is_found(twins, nodes, root, names[..names.size - 1]) }
}

proof fn twins_are_inside(twins: Twins, nodes: Nodes, other: Nodes, root: NodeId, id: NodeId) {
  require nodes.has(root), other.has(root), are_twins(twins, nodes, other, root), twins.has(id)
  claim nodes.has(id)
    and nodes.is_inside(root, id)
    and (if twins[id] is some(twin) { other.has(twin) })

  prove every place: Place {
    if nodes.find(root, place.names) == id {
      nodes.has(id)
        and nodes.is_inside(root, id)
        and (if twins[id] is some(twin) { other.has(twin) })
    }
  } by {
    found_is_below(nodes, root, place.names)
  }
}

proof fn same_fence_is_right(
  before: Nodes,
  after: Nodes,
  root: NodeId,
  later: Twins,
  earlier: Twins,
  was: NodeId,
  now: NodeId,
) {
  require are_twins(later, before, after, root), are_twins(earlier, after, before, root)
  claim is_same_fence(later, earlier, was, now) == not has_moved(before, after, root, was, now)
}

proof fn same_is_right(
  before: Nodes,
  after: Nodes,
  root: NodeId,
  later: Twins,
  earlier: Twins,
  place: Place,
) {
  require before.has(root), after.has(root)
  require are_twins(later, before, after, root), are_twins(earlier, after, before, root)
  claim if before.find(root, place.names) is some(id)
      and after.find(root, place.names) is some(twin) {
    before.has(id)
      and after.has(twin)
      and is_same(before, after, later, earlier, id, twin)
        == not differs(before, after, root, place)
  }

  if fence_at(before, root, place) is some(was) and fence_at(after, root, place) is some(now) {
    same_fence_is_right(before, after, root, later, earlier, was, now)
  }
}
