// Pairs each node in a folder with its twin, which is the node at the same path in another tree.
part of changes

// For each node in a folder, its twin, if it has one.
type Twins = Map<NodeId, NodeId?>

fn twins_of(nodes: Nodes, other: Nodes, root: NodeId) -> Twins {
  proved require nodes.has(root)
  claim are_twins(result, nodes, other, root)

  var twins = Twins(), pending: List<NodeId> = [root]
  twins[root] = root
  proof share_a_path_by(nodes, other, root, Place { names: [] })
  while pending.pop() is some(folder) {
    invariant twins.has(root) and has_only_twins(twins, nodes, other, root)
    invariant every id in pending { nodes.has(id) and twins.has(id) }
    invariant every id: NodeId {
      if twins.has(id) { pending.has(id) or has_entries_of(twins, nodes, id) }
    }

    twin = twins[folder]
    entries = nodes.at(folder).entries
    for name, id in entries {
      invariant twins.has(root) and has_only_twins(twins, nodes, other, root)
      invariant every found in pending { nodes.has(found) and twins.has(found) }
      invariant every found: NodeId {
        if twins.has(found) {
          found == folder or pending.has(found) or has_entries_of(twins, nodes, found)
        }
      }

      invariant every entry: Text {
        if child_in(nodes.by_id, folder, entry) is some(child) {
          _rest.has(entry) or twins.has(child)
        }
      }

      proof children_share_a_path(nodes, other, root, folder, twin, name)
      twins[id] = if twin is some(there) { other.child(there, name) } else { none }
      pending.push(id)
    }
  }

  proof all_are_found(twins, nodes, other, root)
  twins
}

// Whether these have every node under `root` and no other, each with what's at its path in `other`.
spec fn are_twins(twins: Twins, nodes: Nodes, other: Nodes, root: NodeId) -> Bool {
  has_only_twins(twins, nodes, other, root) and every place: Place {
    if nodes.find(root, place.names) is some(id) {
      twins.has(id) and twins[id] == other.find(root, place.names)
    }
  }
}

spec fn has_only_twins(twins: Twins, nodes: Nodes, other: Nodes, root: NodeId) -> Bool {
  every id, twin in twins { share_a_path(nodes, other, root, id, twin) }
}

spec fn share_a_path(nodes: Nodes, other: Nodes, root: NodeId, id: NodeId, twin: NodeId?) -> Bool {
  any place: Place {
    nodes.find(root, place.names) == id and other.find(root, place.names) == twin
  }
}

spec fn has_entries_of(twins: Twins, nodes: Nodes, folder: NodeId) -> Bool {
  every name: Text {
    if child_in(nodes.by_id, folder, name) is some(id) { twins.has(id) }
  }
}
