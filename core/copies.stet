// Copying a node along with all that's under it.
part of nodes

// For each node that was copied, its copy.
pub type Copies = Map<NodeId, NodeId>

// Adds a copy of `source` and the rest of its subtree to `folder`. Files share their bytes, and
// links still have their originals' fences.
pub fn Nodes.add_copy(
  edit self,
  source: NodeId,
  subtree: [Descendant],
  folder: NodeId,
  name: Str,
) -> Copies {
  proved require @has(source)
    and is_subtree(self, source, subtree)
    and not @is_inside(source, folder)
  proved require @is_folder(folder) and @child(folder, name) is none
  spec before = old self
  claim is_whole_copy(result, before, self, source) and @child(folder, name) == result.get(source)
  claim @only_adds_to(before, folder, name) and @keeps_places_of(before)

  spec originals = ids_of(subtree)
  var copies = Copies()
  for done, original in subtree {
    invariant every other: NodeId { copies.has(other) == originals[..done].has(other) }
    invariant are_copies(copies, before, self)
    invariant @child(folder, name) == copies.get(source)
    invariant @only_adds_to(before, folder, name)
    invariant @keeps_places_of(before)

    id = original.id
    prove id == originals[done]
    prove not copies.has(id) and before.is_inside(source, id) and before.has(id) and id != folder
    prove id == source or (parent_in(before.by_id, id) is some(up) and copies.has(up))
    prove every child: NodeId {
      if parent_in(before.by_id, child) == id { not copies.has(child) }
    } by {
      comes_after_parent(before, source, originals, done, child)
    }

    prove if id == source { done == 0 }
    proof parent_is_outside(before, id)
    spec was = self
    spec copied = copies
    node = @at(id)
    (into, new_name) = if id == source {
      (folder, Text(name))
    } else {
      (copies[node.parent else panic("a node below the source has a parent")], node.name)
    }

    prove is_place_for_copy(copied, before, id, into, new_name)
    proof place_is_free(copied, before, was, id, into, new_name)
    copies[id] = @add(into, new_name, node.content)
    proof one_more_copy(copied, copies, before, was, self, id, into, new_name)
  }

  copies
}

// Whether every node is still there as it was, but for one more name in `folder`.
pub spec fn Nodes.only_adds_to(self, before: Nodes, folder: NodeId, name: Str) -> Bool {
  @is_folder(folder)
    and parent_in(@by_id, folder) == parent_in(before.by_id, folder)
    and (every other: Text {
      other == name or child_in(@by_id, folder, other) == child_in(before.by_id, folder, other)
    })
    and every id: NodeId {
      if before.has(id) and id != folder { identical(@by_id.get(id), before.by_id.get(id)) }
    }
}

// Whether these are the same, but for a link's fence.
pub spec fn are_alike(a: Content?, b: Content?) -> Bool {
  match a {
    some(:link(link)) => b is some(:link(other)) and other.target == link.target
    else => a == b
  }
}

// Whether the new nodes are just these copies. Each holds what its original does, and its entries
// are the copies of that one's.
pub spec fn are_copies(copies: Copies, before: Nodes, after: Nodes) -> Bool {
  (every id: NodeId {
    if copies.get(id) is some(copy_id) {
      before.has(id)
        and after.has(copy_id)
        and not before.has(copy_id)
        and are_alike(before.by_id.get(id)?.content, after.by_id.get(copy_id)?.content)
    }
  })
    and (every id: NodeId {
      every name: Text {
        if copies.get(id) is some(copy_id) {
          child_in(after.by_id, copy_id, name) == copy_of(copies, child_in(before.by_id, id, name))
        }
      }
    })
    and (every a: NodeId {
      every b: NodeId {
        if copies.has(a) and copies.get(a) == copies.get(b) { a == b }
      }
    })
    and every copy_id: NodeId {
      if after.has(copy_id) and not before.has(copy_id) {
        any id: NodeId { copies.get(id) == copy_id }
      }
    }
}

pub spec fn copy_of(copies: Copies, id: NodeId?) -> NodeId? { copies.get(try id) }

// Whether every path leads to something under `copy_id` just if it did under `source`, and to a new
// node that holds the same.
pub spec fn Nodes.has_copy(self, before: Nodes, source: NodeId, copy_id: NodeId) -> Bool {
  every place: Place {
    match (before.find(source, place.names), @find(copy_id, place.names)) {
      (some(original), some(id)) => not before.has(id)
        and are_alike(before.by_id.get(original)?.content, @by_id.get(id)?.content)
      (none, none) => true
      else => false
    }
  }
}

// Whether these are the copies of just what's at or under `source`.
pub spec fn is_whole_copy(copies: Copies, before: Nodes, after: Nodes, source: NodeId) -> Bool {
  are_copies(copies, before, after)
    and copies.has(source)
    and every id: NodeId { copies.has(id) == before.is_inside(source, id) }
}
