// What it means for one node to be under another, and lemmas on how edits affect that.
part of nodes

pub spec data Height { levels: Int }

pub spec fn parent_in(by_id: IdMap<Node>, id: NodeId) -> NodeId? { (try by_id.get(id)).parent }

// The node that's reached by following this many parent links.
pub spec fn ancestor(by_id: IdMap<Node>, id: NodeId, levels: Int) -> NodeId? {
  decreases max(levels, 0)

  if levels <= 0 { id } else { ancestor(by_id, try parent_in(by_id, id), levels - 1) }
}

pub spec fn is_under(by_id: IdMap<Node>, root: NodeId, id: NodeId) -> Bool {
  opaque

  any height: Height { ancestor(by_id, id, height.levels) == root }
}

// Whether a node is exactly this many levels below `root`.
pub spec fn is_below(by_id: IdMap<Node>, root: NodeId, id: NodeId, levels: Int) -> Bool {
  levels >= 0 and ancestor(by_id, id, levels) == root
}

// Whether this many steps up from a node include one that's taken from `root`.
pub spec fn passes(by_id: IdMap<Node>, root: NodeId, id: NodeId, steps: Int) -> Bool {
  decreases max(steps, 0)

  steps > 0
    and (id == root
      or (parent_in(by_id, id) is some(parent) and passes(by_id, root, parent, steps - 1)))
}

spec fn is_connected(by_id: IdMap<Node>, top: NodeId) -> Bool {
  every id: NodeId {
    if by_id.has(id) { is_under(by_id, top, id) }
  }
}

proof fn ancestor_is_above(by_id: IdMap<Node>, root: NodeId, id: NodeId, height: Height) {
  claim if ancestor(by_id, id, height.levels) == root { is_under(by_id, root, id) }
}

proof fn is_under_itself(by_id: IdMap<Node>, id: NodeId) { claim is_under(by_id, id, id) }

// A node is under another exactly if it's that node, or its parent is under it.
pub proof fn is_under_by_parent(by_id: IdMap<Node>, root: NodeId, id: NodeId) {
  claim is_under(by_id, root, id)
    == (id == root or (parent_in(by_id, id) is some(parent) and is_under(by_id, root, parent)))

  is_under_itself(by_id, root)
  parent = parent_in(by_id, id) else return
  prove every height: Height {
    if ancestor(by_id, parent, height.levels) == root { is_under(by_id, root, id) }
  } by {
    ancestor_is_above(by_id, root, id, Height { levels: max(height.levels, 0) + 1 })
  }

  prove every height: Height {
    if id != root and ancestor(by_id, id, height.levels) == root { is_under(by_id, root, parent) }
  } by {
    ancestor_is_above(by_id, root, parent, Height { levels: height.levels - 1 })
  }
}

pub proof fn is_under_is_transitive(by_id: IdMap<Node>, root: NodeId, middle: NodeId) {
  require is_under(by_id, root, middle)
  claim every id: NodeId {
    if is_under(by_id, middle, id) { is_under(by_id, root, id) }
  }

  prove every id: NodeId {
    every height: Height {
      if ancestor(by_id, id, height.levels) == middle { is_under(by_id, root, id) }
    }
  } by {
    is_under_by_ancestor(by_id, root, id, height.levels)
  }
}

proof fn is_under_by_ancestor(by_id: IdMap<Node>, root: NodeId, id: NodeId, levels: Int) {
  claim if ancestor(by_id, id, levels) is some(above) and is_under(by_id, root, above) {
    is_under(by_id, root, id)
  }

  decreases max(levels, 0)

  is_under_by_parent(by_id, root, id)
  if levels > 0 and parent_in(by_id, id) is some(parent) {
    is_under_by_ancestor(by_id, root, parent, levels - 1)
  }
}

// Of two nodes that are both above a third, one is under the other.
pub proof fn on_one_line(by_id: IdMap<Node>, a: NodeId, b: NodeId, id: NodeId) {
  require is_under(by_id, a, id), is_under(by_id, b, id)
  claim is_under(by_id, a, b) or is_under(by_id, b, a)

  prove every height: Height {
    if ancestor(by_id, id, height.levels) == a { is_under(by_id, a, b) or is_under(by_id, b, a) }
  } by {
    meets_on_way_up(by_id, a, b, id, height.levels)
  }
}

proof fn meets_on_way_up(by_id: IdMap<Node>, a: NodeId, b: NodeId, id: NodeId, levels: Int) {
  claim if ancestor(by_id, id, levels) == a and is_under(by_id, b, id) {
    is_under(by_id, a, b) or is_under(by_id, b, a)
  }

  decreases max(levels, 0)

  if levels > 0 and parent_in(by_id, id) is some(parent) {
    meets_on_way_up(by_id, a, b, parent, levels - 1)
  }
}

proof fn ancestor_by_last_step(by_id: IdMap<Node>, id: NodeId, levels: Int) {
  require levels >= 0
  claim ancestor(by_id, id, levels + 1)
    == if ancestor(by_id, id, levels) is some(above) { parent_in(by_id, above) } else { none }
  decreases levels

  if levels > 0 and parent_in(by_id, id) is some(parent) {
    ancestor_by_last_step(by_id, parent, levels - 1)
  }
}

// A node that's `depth` levels below the top isn't its own ancestor.
proof fn has_no_cycle(nodes: Nodes, id: NodeId, depth: Int, levels: Int) {
  require levels > 0
  claim if ancestor(nodes.by_id, id, depth) == nodes.top { ancestor(nodes.by_id, id, levels) != id }
  decreases max(depth, 0)

  if depth > 0 and parent_in(nodes.by_id, id) is some(parent) {
    has_no_cycle(nodes, parent, depth - 1, levels)
    ancestor_by_last_step(nodes.by_id, parent, levels - 1)
  }
}

// A node's parent is never under it.
pub proof fn parent_is_outside(nodes: Nodes, id: NodeId) {
  require nodes.has(id)
  claim if parent_in(nodes.by_id, id) is some(parent) { not nodes.is_inside(id, parent) }

  parent = parent_in(nodes.by_id, id) else return
  prove every depth: Height {
    every height: Height {
      if ancestor(nodes.by_id, id, depth.levels) == nodes.top {
        ancestor(nodes.by_id, parent, height.levels) != id
      }
    }
  } by {
    has_no_cycle(nodes, id, depth.levels, max(height.levels, 0) + 1)
  }
}

// A node is only one number of levels below another.
pub proof fn has_one_level(nodes: Nodes, root: NodeId, id: NodeId, a: Int, b: Int) {
  require nodes.has(root)
  claim if is_below(nodes.by_id, root, id, a) and is_below(nodes.by_id, root, id, b) { a == b }
  decreases max(a, 0)

  parent = parent_in(nodes.by_id, id) else return
  parent_is_outside(nodes, root)
  if a > 0 and b > 0 { has_one_level(nodes, root, parent, a - 1, b - 1) }
}

// Every node but `changed` has the parent that it had.
pub spec fn keeps_other_parents(before: IdMap<Node>, after: IdMap<Node>, changed: NodeId) -> Bool {
  every id: NodeId {
    id == changed or parent_in(after, id) == parent_in(before, id)
  }
}

// Changing one node's parent only affects the ancestors of the nodes under it.
proof fn keeps_ancestors(
  before: IdMap<Node>,
  after: IdMap<Node>,
  changed: NodeId,
  id: NodeId,
  levels: Int,
) {
  require keeps_other_parents(before, after, changed), not is_under(before, changed, id)
  claim ancestor(after, id, levels) == ancestor(before, id, levels)
  decreases max(levels, 0)

  is_under_by_parent(before, changed, id)
  if levels > 0 and parent_in(before, id) is some(parent) {
    keeps_ancestors(before, after, changed, parent, levels - 1)
  }
}

proof fn stays_under(
  before: IdMap<Node>,
  after: IdMap<Node>,
  changed: NodeId,
  root: NodeId,
  id: NodeId,
) {
  require keeps_other_parents(before, after, changed), not is_under(before, changed, id)
  claim is_under(after, root, id) == is_under(before, root, id)

  prove every height: Height {
    ancestor(after, id, height.levels) == ancestor(before, id, height.levels)
  } by {
    keeps_ancestors(before, after, changed, id, height.levels)
  }
}

// Nothing else is under a node that is nobody's parent.
proof fn leaf_is_no_ancestor(by_id: IdMap<Node>, leaf: NodeId, id: NodeId, levels: Int) {
  require id != leaf, every other: NodeId { parent_in(by_id, other) != leaf }
  claim ancestor(by_id, id, levels) != leaf
  decreases max(levels, 0)

  if levels > 0 and parent_in(by_id, id) is some(parent) {
    leaf_is_no_ancestor(by_id, leaf, parent, levels - 1)
  }
}

// Adding, editing or removing a leaf doesn't change what any other node is under.
proof fn leaf_changes_no_other(
  before: IdMap<Node>,
  after: IdMap<Node>,
  leaf: NodeId,
  root: NodeId,
) {
  require keeps_other_parents(before, after, leaf)
  require every other: NodeId { parent_in(before, other) != leaf }
  claim every id: NodeId {
    if id != leaf { is_under(after, root, id) == is_under(before, root, id) }
  }

  prove every id: NodeId {
    if id != leaf { is_under(after, root, id) == is_under(before, root, id) }
  } by {
    prove every height: Height { ancestor(before, id, height.levels) != leaf } by {
      leaf_is_no_ancestor(before, leaf, id, height.levels)
    }

    stays_under(before, after, leaf, root, id)
  }
}

// Moving a node cuts nothing off, so long as its new folder isn't under it.
proof fn stays_connected_after_move(
  before: IdMap<Node>,
  after: IdMap<Node>,
  top: NodeId,
  moved: NodeId,
  folder: NodeId,
) {
  require keeps_other_parents(before, after, moved), parent_in(after, moved) == folder
  require is_under(before, top, folder), not is_under(before, moved, folder)
  claim every id: NodeId {
    if is_under(before, top, id) { is_under(after, top, id) }
  }

  stays_under(before, after, moved, top, folder)
  is_under_by_parent(after, top, moved)
  prove every id: NodeId {
    every height: Height {
      if ancestor(before, id, height.levels) == top { is_under(after, top, id) }
    }
  } by {
    still_reaches_top(before, after, top, moved, id, height.levels)
  }
}

// What's under a moved node, or under one that wasn't above it, is still there afterward.
proof fn goes_along(
  before: IdMap<Node>,
  after: IdMap<Node>,
  moved: NodeId,
  root: NodeId,
  id: NodeId,
  levels: Int,
) {
  require keeps_other_parents(before, after, moved)
  require root == moved or not is_under(before, root, moved)
  claim if ancestor(before, id, levels) == root { is_under(after, root, id) }
  decreases max(levels, 0)

  is_under_by_parent(after, root, id)
  if levels > 0 and parent_in(before, id) is some(parent) {
    goes_along(before, after, moved, root, parent, levels - 1)
  }
}

proof fn stays_under_after_move(
  before: IdMap<Node>,
  after: IdMap<Node>,
  root: NodeId,
  moved: NodeId,
  folder: NodeId,
) {
  require keeps_other_parents(before, after, moved), parent_in(after, moved) == folder
  require not is_under(before, moved, folder)
  require root == moved or not is_under(before, root, moved) or is_under(before, root, folder)
  claim every id: NodeId {
    if is_under(before, root, id) { is_under(after, root, id) }
  }

  if is_under(before, root, folder) {
    stays_connected_after_move(before, after, root, moved, folder)
    return
  }

  prove every id: NodeId {
    every height: Height {
      if ancestor(before, id, height.levels) == root { is_under(after, root, id) }
    }
  } by {
    goes_along(before, after, moved, root, id, height.levels)
  }
}

// The old way up from a node either is unchanged, or meets the moved node and goes on from there.
proof fn still_reaches_top(
  before: IdMap<Node>,
  after: IdMap<Node>,
  top: NodeId,
  moved: NodeId,
  id: NodeId,
  levels: Int,
) {
  require keeps_other_parents(before, after, moved), is_under(after, top, moved)
  claim if ancestor(before, id, levels) == top { is_under(after, top, id) }
  decreases max(levels, 0)

  is_under_by_parent(after, top, id)
  if levels > 0 and parent_in(before, id) is some(parent) {
    still_reaches_top(before, after, top, moved, parent, levels - 1)
  }
}

// While the nodes outside `root` are left alone, none of them is under `root`, or under any folder
// that was inside it or has been made since. This carries one call's claims over a whole sequence.
pub proof fn outside_stays_outside(before: Nodes, after: Nodes, root: NodeId, folder: NodeId) {
  require after.keeps_outside_of(before, root)
  require folder == root or not before.is_outside(root, folder)
  claim every id: NodeId {
    if before.is_outside(root, id) { after.is_outside(folder, id) }
  }

  is_under_itself(before.by_id, root)
  prove every id: NodeId {
    every height: Height {
      if before.is_outside(root, id) { ancestor(after.by_id, id, height.levels) != folder }
    }
  } by {
    ancestors_stay_outside(before, after, root, id, height.levels)
  }
}

proof fn ancestors_stay_outside(
  before: Nodes,
  after: Nodes,
  root: NodeId,
  id: NodeId,
  levels: Int,
) {
  require after.keeps_outside_of(before, root), before.is_outside(root, id)
  claim if ancestor(after.by_id, id, levels) is some(above) { before.is_outside(root, above) }
  decreases max(levels, 0)

  is_under_by_parent(before.by_id, root, id)
  if levels > 0 and parent_in(before.by_id, id) is some(parent) {
    ancestors_stay_outside(before, after, root, parent, levels - 1)
  }
}
