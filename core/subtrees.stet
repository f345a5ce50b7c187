// The walk over all that a rename or a copy takes along.
part of nodes

// A node that's this many levels below the one where a walk began.
pub data Descendant { id: NodeId, levels: Size }

// Returns a node and all that's under it, with each folder before its entries. It's a loop, since a
// tree can be deeper than the stack.
pub fn Nodes.subtree(self, root: NodeId) -> List<Descendant> {
  proved require @has(root)
  claim is_subtree(self, root, result)

  var found: List<Descendant> = [Descendant { id: root, levels: 0 }], done: Size = 0
  while done < found.size {
    invariant done <= found.size and is_top_down(self, root, ids_of(found))
    invariant every at, next in found {
      next.levels <= at and is_below(@by_id, root, next.id, next.levels)
    }

    invariant every id in ids_of(found) { @has(id) and @is_inside(root, id) }
    invariant every id: NodeId {
      ids_of(found).has(id)
        == (id == root or (parent_in(@by_id, id) is some(up) and ids_of(found)[..done].has(up)))
    }

    proof parent_is_outside(self, root)
    spec ids = ids_of(found)
    prove ids[done] == found[done].id
    spec children = @at(ids[done]).entries.values()
    proof entries_are_children(self, ids[done])
    prove every id in children { @is_inside(root, id) } by { is_under_by_parent(@by_id, root, id) }
    prove every id in children { not ids.has(id) }
    @add_children(edit found, found[done])
    done += 1
  }

  prove every id: NodeId {
    every height: Height {
      if ancestor(@by_id, id, height.levels) == root { ids_of(found).has(id) }
    }
  } by {
    descendants_are_found(self, ids_of(found), root, id, height.levels)
  }

  found
}

fn Nodes.add_children(self, edit found: List<Descendant>, parent: Descendant) {
  proved require @has(parent.id) and parent.levels < found.size
  spec children = @at(parent.id).entries.values()
  claim ids_of(found) == ids_of(old found) + children
  claim every at, next in found {
    if at < (old found).size {
      next == (old found)[at]
    } else {
      next.levels == parent.levels + 1 and parent_in(@by_id, next.id) == parent.id
    }
  }

  entries = @at(parent.id).entries
  found.reserve(entries.size)
  for _, id in entries { found.push(Descendant { id, levels: parent.levels + 1 }) }
}

// Whether these are just the nodes at or under `root`, from the top down, each with its level.
pub spec fn is_subtree(nodes: Nodes, root: NodeId, found: [Descendant]) -> Bool {
  is_top_down(nodes, root, ids_of(found))
    and (every id: NodeId { ids_of(found).has(id) == nodes.is_inside(root, id) })
    and every next in found { is_below(nodes.by_id, root, next.id, next.levels) }
}

pub spec fn ids_of(found: [Descendant]) -> [NodeId] { found.map(next => next.id) }

// Whether these start with `root`, and have each other node once, after its parent.
spec fn is_top_down(nodes: Nodes, root: NodeId, ids: [NodeId]) -> Bool {
  ids.first() == root and are_distinct(ids) and every i in 1..ids.size {
    parent_in(nodes.by_id, ids[i]) is some(parent) and ids[..i].has(parent)
  }
}

spec fn are_distinct(ids: [NodeId]) -> Bool {
  every i in 0..ids.size {
    every j in 0..i { ids[i] != ids[j] }
  }
}

proof fn entries_are_children(nodes: Nodes, folder: NodeId) {
  require nodes.has(folder)

  spec children = nodes.at(folder).entries.values()
  claim every id: NodeId { children.has(id) == (parent_in(nodes.by_id, id) == folder) }
  claim are_distinct(children)
}

proof fn descendants_are_found(
  nodes: Nodes,
  found: [NodeId],
  root: NodeId,
  id: NodeId,
  levels: Int,
) {
  require found.has(root)
  require every next: NodeId {
    if parent_in(nodes.by_id, next) is some(up) and found.has(up) { found.has(next) }
  }

  claim if ancestor(nodes.by_id, id, levels) == root { found.has(id) }
  decreases max(levels, 0)

  if levels > 0 and parent_in(nodes.by_id, id) is some(parent) {
    descendants_are_found(nodes, found, root, parent, levels - 1)
  }
}

proof fn comes_after_parent(nodes: Nodes, root: NodeId, ids: [NodeId], at: Int, child: NodeId) {
  require is_top_down(nodes, root, ids), 0 <= at < ids.size, nodes.is_inside(root, ids[at])
  claim if parent_in(nodes.by_id, child) == ids[at] { not ids[..at].has(child) }

  if nodes.has(root) { parent_is_outside(nodes, root) }
}
