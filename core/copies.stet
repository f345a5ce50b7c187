// Copying a node along with all that's under it.
part of nodes

// For each node that was copied, its copy.
pub type Copies = Map<NodeId, NodeId>

// Adds a copy of `source` and all that's under it to `folder`. Files share their bytes, and links
// still have their originals' fences.
pub fn Nodes.add_copy(edit self, source: NodeId, folder: NodeId, name: Str) -> Copies {
  proved require @has(source) and not @is_inside(source, folder)
  proved require @is_folder(folder) and @child(folder, name) is none
  spec before = old self
  claim is_whole_copy(result, before, self, source) and @child(folder, name) == result.get(source)
  claim @only_adds_to(before, folder, name) and @keeps_places_of(before)

  originals = @subtree(source)
  var copies = Copies()
  for done, id in originals {
    invariant every other: NodeId { copies.has(other) == originals[..done].has(other) }
    invariant are_copies(copies, before, self)
    invariant @child(folder, name) == copies.get(source)
    invariant @only_adds_to(before, folder, name)
    invariant @keeps_places_of(before)

    prove not copies.has(id) and before.is_inside(source, id) and before.has(id) and id != folder
    prove id == source or (parent_in(before.by_id, id) is some(up) and copies.has(up))
    prove every child: NodeId {
      if parent_in(before.by_id, child) == id { not copies.has(child) }
    } by {
      comes_after_parent(before, source, originals, done, child)
    }

    prove if id == source { done == 0 }
    proof parent_is_outside(before, id)
    spec was = self
    spec copied = copies
    node = @at(id)
    (into, new_name) = if id == source {
      (folder, Text(name))
    } else {
      (copies[node.parent else panic("a node below the source has a parent")], node.name)
    }

    prove is_place_for_copy(copied, before, id, into, new_name)
    proof place_is_free(copied, before, was, id, into, new_name)
    copies[id] = @add(into, new_name, node.content)
    proof one_more_copy(copied, copies, before, was, self, id, into, new_name)
  }

  copies
}

// Returns a node and all that's under it, with each folder before its entries. It's a loop, since a
// tree can be deeper than the stack.
fn Nodes.subtree(self, root: NodeId) -> List<NodeId> {
  proved require @has(root)
  claim every id: NodeId { result.has(id) == @is_inside(root, id) }
  claim is_top_down(self, root, result)

  var found: List<NodeId> = [root], done: Size = 0
  while done < found.size {
    invariant done <= found.size and is_top_down(self, root, found)
    invariant every id: NodeId {
      found.has(id) == (id == root or (parent_in(@by_id, id) is some(up) and found[..done].has(up)))
    }

    proof parent_is_outside(self, root)
    entries = @entries_of(found[done])
    prove every id in entries { @is_inside(root, id) } by { is_under_by_parent(@by_id, root, id) }
    prove every id in entries { not found.has(id) }
    found.append(entries)
    done += 1
  }

  prove every id: NodeId {
    every height: Height {
      if ancestor(@by_id, id, height.levels) == root { found.has(id) }
    }
  } by {
    descendants_are_found(self, found, root, id, height.levels)
  }

  found
}

fn Nodes.entries_of(self, folder: NodeId) -> List<NodeId> {
  proved require @has(folder)
  claim every id: NodeId { result.has(id) == (parent_in(@by_id, id) == folder) }
  claim are_distinct(result)

  @at(folder).entries.values()
}

spec fn are_distinct(ids: [NodeId]) -> Bool {
  every i in 0..ids.size {
    every j in 0..i { ids[i] != ids[j] }
  }
}

// Whether these start with `root`, and have each other node once, after its parent.
spec fn is_top_down(nodes: Nodes, root: NodeId, ids: [NodeId]) -> Bool {
  ids.first() == root and are_distinct(ids) and every i in 1..ids.size {
    parent_in(nodes.by_id, ids[i]) is some(parent) and ids[..i].has(parent)
  }
}

// Whether every node is still there as it was, but for one more name in `folder`.
pub spec fn Nodes.only_adds_to(self, before: Nodes, folder: NodeId, name: Str) -> Bool {
  @is_folder(folder)
    and parent_in(@by_id, folder) == parent_in(before.by_id, folder)
    and (every other: Text {
      other == name or child_in(@by_id, folder, other) == child_in(before.by_id, folder, other)
    })
    and every id: NodeId {
      if before.has(id) and id != folder { identical(@by_id.get(id), before.by_id.get(id)) }
    }
}

// Whether these are the same, but for a link's fence.
pub spec fn are_alike(a: Content?, b: Content?) -> Bool {
  match a {
    some(:link(link)) => b is some(:link(other)) and other.target == link.target
    else => a == b
  }
}

// Whether the new nodes are just these copies. Each holds what its original does, and its entries
// are the copies of that one's.
pub spec fn are_copies(copies: Copies, before: Nodes, after: Nodes) -> Bool {
  (every id: NodeId {
    if copies.get(id) is some(copy_id) {
      before.has(id)
        and after.has(copy_id)
        and not before.has(copy_id)
        and are_alike(before.by_id.get(id)?.content, after.by_id.get(copy_id)?.content)
    }
  })
    and (every id: NodeId {
      every name: Text {
        if copies.get(id) is some(copy_id) {
          child_in(after.by_id, copy_id, name) == copy_of(copies, child_in(before.by_id, id, name))
        }
      }
    })
    and (every a: NodeId {
      every b: NodeId {
        if copies.has(a) and copies.get(a) == copies.get(b) { a == b }
      }
    })
    and every copy_id: NodeId {
      if after.has(copy_id) and not before.has(copy_id) {
        any id: NodeId { copies.get(id) == copy_id }
      }
    }
}

pub spec fn copy_of(copies: Copies, id: NodeId?) -> NodeId? { copies.get(try id) }

// Whether every path leads to something under `copy_id` just if it did under `source`, and to a new
// node that holds the same.
pub spec fn Nodes.has_copy(self, before: Nodes, source: NodeId, copy_id: NodeId) -> Bool {
  every place: Place {
    match (before.find(source, place.names), @find(copy_id, place.names)) {
      (some(original), some(id)) => not before.has(id)
        and are_alike(before.by_id.get(original)?.content, @by_id.get(id)?.content)
      (none, none) => true
      else => false
    }
  }
}

// Whether these are the copies of just what's at or under `source`.
pub spec fn is_whole_copy(copies: Copies, before: Nodes, after: Nodes, source: NodeId) -> Bool {
  are_copies(copies, before, after)
    and copies.has(source)
    and every id: NodeId { copies.has(id) == before.is_inside(source, id) }
}
