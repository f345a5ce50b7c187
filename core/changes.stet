// How a folder differs between two versions of a tree, path by path.
import ./nodes { NodeId, Nodes }

// What's at a path. A file has its bytes, and a link has its target.
pub type Item = nothing | folder | file(List<u8>) | link(Text)

// `before` and `after` are equal only for a link whose fence has moved.
pub data Change { path: Text, before: Item, after: Item }

// For each node in a folder, the node that has the same path in the other tree, if there is one.
type Twins = Map<NodeId, NodeId?>

// Returns a change for each path under `root` that differs, sorted by path. Only those paths are
// spelled out, since all the paths of a deep folder would take the square of its size.
pub fn between(before: Nodes, after: Nodes, root: NodeId) -> List<Change> {
  proved require before.has(root) and after.has(root)

  later = twins_of(before, after, root)
  earlier = twins_of(after, before, root)
  var changes = List<Change>()
  for id, twin in later {
    if twin is some(other) and is_same(before, after, later, earlier, id, other) { continue }
    path = path_of(before, root, id)
    changes.push(Change { path, before: item_of(before, id), after: item_of(after, twin) })
  }

  for id, twin in earlier {
    if twin is not none { continue }
    path = path_of(after, root, id)
    changes.push(Change { path, before: :nothing, after: item_of(after, id) })
  }

  changes.sort_by(change => change.path[..])
  changes
}

fn twins_of(nodes: Nodes, other: Nodes, root: NodeId) -> Twins {
  proved require nodes.has(root)

  var twins = Twins(), pending: List<NodeId> = [root]
  twins[root] = root
  while pending.pop() is some(folder) {
    twin = twins[folder]
    for name, id in nodes.at(folder).entries {
      twins[id] = if twin is some(there) { other.child(there, name) } else { none }
      pending.push(id)
    }
  }

  twins
}

// Compares two nodes that have the same path. A fence that's outside the folder has no path there,
// so all such fences are alike.
fn is_same(
  before: Nodes,
  after: Nodes,
  later: Twins,
  earlier: Twins,
  id: NodeId,
  twin: NodeId,
) -> Bool {
  match (before.at(id).content, after.at(twin).content) {
    (:folder, :folder) => true
    (:file(was), :file(now)) => was.value == now.value
    (:link(was), :link(now)) => was.target == now.target and match later.get(was.fence) {
      some(fence) => fence == now.fence
      none => not earlier.has(now.fence)
    }
    else => false
  }
}

fn item_of(nodes: Nodes, found: NodeId?) -> Item {
  id = found else return :nothing
  match nodes.at(id).content {
    :folder => :folder
    :file(bytes) => :file(bytes)
    :link(link) => :link(link.target)
  }
}

fn path_of(nodes: Nodes, root: NodeId, id: NodeId) -> Text {
  nodes.names_down_to(root, id).join("/")
}
