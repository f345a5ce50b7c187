// What it means for a path to differ, in the plainest terms. `between` is proved to agree.
part of changes

// Whether each of these is a real difference under `root`, and no difference is left out.
pub spec fn are_exact(changes: [Change], before: Nodes, after: Nodes, root: NodeId) -> Bool {
  (every change in changes { change.is_real(before, after, root) }) and every place: Place {
    if differs(before, after, root, place) { is_listed(changes, before, after, root, place) }
  }
}

// Whether these list the old path of each folder under `root` that's now elsewhere or gone. A
// handle holds its folder's id, so these are the folders whose handles have moved or ended.
pub spec fn list_moved_folders(
  changes: [Change],
  before: Nodes,
  after: Nodes,
  root: NodeId,
) -> Bool {
  every place: Place {
    if before.find(root, place.names) is some(id)
        and before.is_folder(id)
        and after.find(root, place.names) != id {
      any change in changes {
        change.path == place.names.join("/") and change.before is :folder
      }
    }
  }
}

spec fn Change.is_real(self, before: Nodes, after: Nodes, root: NodeId) -> Bool {
  any place: Place {
    differs(before, after, root, place) and @describes(before, after, root, place)
  }
}

spec fn is_listed(
  changes: [Change],
  before: Nodes,
  after: Nodes,
  root: NodeId,
  place: Place,
) -> Bool {
  any change in changes { change.describes(before, after, root, place) }
}

spec fn Change.describes(self, before: Nodes, after: Nodes, root: NodeId, place: Place) -> Bool {
  @path == place.names.join("/")
    and @before == item_at(before, root, place)
    and @after == item_at(after, root, place)
}

spec fn differs(before: Nodes, after: Nodes, root: NodeId, place: Place) -> Bool {
  item_at(before, root, place) != item_at(after, root, place)
    or (item_at(before, root, place) is :folder
      and before.find(root, place.names) != after.find(root, place.names))
    or (fence_at(before, root, place) is some(was)
      and fence_at(after, root, place) is some(now)
      and has_moved(before, after, root, was, now))
}

spec fn item_at(nodes: Nodes, root: NodeId, place: Place) -> Item {
  id = nodes.find(root, place.names) else return :nothing
  match nodes.by_id.get(id)?.content {
    some(:folder) => :folder
    some(:file(bytes)) => :file(bytes)
    some(:link(link)) => :link(link.target)
    none => :nothing
  }
}

spec fn fence_at(nodes: Nodes, root: NodeId, place: Place) -> NodeId? {
  nodes.link(try nodes.find(root, place.names))?.fence
}

// Whether some path leads to a link's fence in only one of the trees.
spec fn has_moved(before: Nodes, after: Nodes, root: NodeId, was: NodeId, now: NodeId) -> Bool {
  any place: Place {
    (before.find(root, place.names) == was) != (after.find(root, place.names) == now)
  }
}
