// Which node is at a path, when no link is followed, and lemmas on that.
part of nodes

// The names that lead down from a folder.
pub spec data Place { names: List<Str> }

pub spec fn Nodes.find(self, root: NodeId, names: [Str]) -> NodeId? {
  decreases names.size

  if names.size == 0 { return root }
  child_in(@by_id, try @find(root, names[..names.size - 1]), names[names.size - 1])
}

// What's found is as many levels down as there are names.
pub proof fn found_is_below(nodes: Nodes, root: NodeId, names: [Str]) {
  require nodes.has(root)
  claim if nodes.find(root, names) is some(id) {
    nodes.has(id) and nodes.is_inside(root, id) and ancestor(nodes.by_id, id, names.size) == root
  }

  decreases names.size

  if names.size > 0 { found_is_below(nodes, root, names[..names.size - 1]) }
}

// No names lead from a folder back to itself.
pub proof fn root_has_no_names(nodes: Nodes, root: NodeId, names: [Str]) {
  require nodes.has(root)
  claim (nodes.find(root, names) == root) == (names.size == 0)

  if names.size == 0 { return }
  found_is_below(nodes, root, names)
  prove every height: Height {
    if ancestor(nodes.by_id, root, height.levels) == nodes.top {
      ancestor(nodes.by_id, root, names.size) != root
    }
  } by {
    has_no_cycle(nodes, root, height.levels, names.size)
  }
}

// A node has only one path.
pub proof fn has_one_path(nodes: Nodes, root: NodeId, a: [Str], b: [Str]) {
  require nodes.has(root)
  claim if nodes.find(root, a) is some(id) and nodes.find(root, b) == id { a == b }
  decreases a.size

  root_has_no_names(nodes, root, a)
  if a.size > 0 and b.size > 0 { has_one_path(nodes, root, a[..a.size - 1], b[..b.size - 1]) }
}
