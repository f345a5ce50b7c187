// Which node is at a path, when no link is followed, and lemmas on that.
part of nodes

// The names that lead down from a folder.
pub spec data Place { names: List<Str> }

pub spec fn Nodes.find(self, root: NodeId, names: [Str]) -> NodeId? {
  decreases names.size

  if names.size == 0 { return root }
  child_in(@by_id, try @find(root, names[..names.size - 1]), names[names.size - 1])
}

// What's found is as many levels down as there are names.
pub proof fn found_is_below(nodes: Nodes, root: NodeId, names: [Str]) {
  require nodes.has(root)
  claim if nodes.find(root, names) is some(id) {
    nodes.has(id) and nodes.is_inside(root, id) and ancestor(nodes.by_id, id, names.size) == root
  }

  decreases names.size

  if names.size > 0 { found_is_below(nodes, root, names[..names.size - 1]) }
}

proof fn ancestor_by_last_step(by_id: IdMap<Node>, id: NodeId, levels: Int) {
  require levels >= 0
  claim ancestor(by_id, id, levels + 1)
    == if ancestor(by_id, id, levels) is some(above) { parent_in(by_id, above) } else { none }
  decreases levels

  if levels > 0 and parent_in(by_id, id) is some(parent) {
    ancestor_by_last_step(by_id, parent, levels - 1)
  }
}

// A node that's `depth` levels below the top isn't its own ancestor.
proof fn has_no_cycle(nodes: Nodes, id: NodeId, depth: Int, levels: Int) {
  require levels > 0
  claim if ancestor(nodes.by_id, id, depth) == nodes.top { ancestor(nodes.by_id, id, levels) != id }
  decreases max(depth, 0)

  if depth > 0 and parent_in(nodes.by_id, id) is some(parent) {
    has_no_cycle(nodes, parent, depth - 1, levels)
    ancestor_by_last_step(nodes.by_id, parent, levels - 1)
  }
}

// No names lead from a folder back to itself.
pub proof fn root_has_no_names(nodes: Nodes, root: NodeId, names: [Str]) {
  require nodes.has(root)
  claim (nodes.find(root, names) == root) == (names.size == 0)

  if names.size == 0 { return }
  found_is_below(nodes, root, names)
  prove every height: Height {
    if ancestor(nodes.by_id, root, height.levels) == nodes.top {
      ancestor(nodes.by_id, root, names.size) != root
    }
  } by {
    has_no_cycle(nodes, root, height.levels, names.size)
  }
}

// A node has only one path.
pub proof fn has_one_path(nodes: Nodes, root: NodeId, a: [Str], b: [Str]) {
  require nodes.has(root)
  claim if nodes.find(root, a) is some(id) and nodes.find(root, b) == id { a == b }
  decreases a.size

  root_has_no_names(nodes, root, a)
  if a.size > 0 and b.size > 0 { has_one_path(nodes, root, a[..a.size - 1], b[..b.size - 1]) }
}
