// The tree itself: folders, files and links that are found by id. It knows nothing of paths or
// handles. An id survives a rename, and never finds anything again once its node is removed.
part ancestry, copies, copy_lemmas, places, subtrees

import idmap { Id, IdMap }

pub type NodeId = Id<Node>

// Copies of a tree share the bytes of its files.
pub type Content = folder | file(Frozen<List<u8>>) | link(Link)

// A path holds the segments of all the links that it's following, so this limits the memory that a
// link can cost whoever follows it. It's the number that Linux uses.
pub const max_target_size = 4095

pub type Target = Text where it.size <= max_target_size

// A path that has followed a link never climbs above its `fence`, which is a folder that the link
// is under.
pub data Link { target: Target, fence: NodeId }

// Only the top folder has no parent, and its name is empty. Only a folder has entries.
pub data Node { parent: NodeId?, name: Text, content: Content, entries: Map<Text, NodeId> = Map() }

pub type Nodes { pub readonly by_id: IdMap<Node>, pub readonly top: NodeId }
  claim @by_id.get(@top) is some(node) and node.parent is none and node.content is :folder
  // Going down by a name and going up by a parent link undo each other.
  claim every folder: NodeId {
    every name: Text {
      if child_in(@by_id, folder, name) is some(id) {
        @by_id.get(id) is some(node) and node.parent == folder and node.name == name
      }
    }
  }
  claim every id: NodeId {
    if @by_id.get(id) is some(node) and node.parent is some(folder) {
      child_in(@by_id, folder, node.name) == id and @by_id.get(folder)?.content is :folder
    }
  }
  // Nothing is cut off from the top, so the parent links have no cycle.
  claim is_connected(@by_id, @top)

pub spec fn child_in(by_id: IdMap<Node>, folder: NodeId, name: Text) -> NodeId? {
  (try by_id.get(folder)).entries.get(name)
}

pub fn Nodes.new() -> Nodes {
  var by_id = IdMap<Node>.new()
  top = by_id.add(Node { parent: none, name: "", content: :folder })
  Nodes { by_id, top }
}

pub fn Nodes.has(self, id: NodeId) -> Bool { @by_id.has(id) }

pub fn Nodes.at(self, id: NodeId) -> read Node {
  require @has(id)

  @by_id.at(id)
}

pub fn Nodes.is_folder(self, id: NodeId) -> Bool { @has(id) and @at(id).content is :folder }

pub fn Nodes.link(self, id: NodeId) -> read Link? {
  :link(link) = (try @by_id.get(id)).content else return none
  link
}

// Whether a node is `root` itself, or anywhere below it. This is what "inside" means in every
// claim.
pub spec fn Nodes.is_inside(self, root: NodeId, id: NodeId) -> Bool { is_under(@by_id, root, id) }

pub spec fn Nodes.is_outside(self, root: NodeId, id: NodeId) -> Bool {
  @has(id) and not @is_inside(root, id)
}

// Whether every node that was outside `root` still has its name, its place and its contents.
pub spec fn Nodes.keeps_outside_of(self, before: Nodes, root: NodeId) -> Bool {
  every id: NodeId {
    if before.is_outside(root, id) { identical(@by_id.get(id), before.by_id.get(id)) }
  }
}

// Whether every node that's in both trees is under just the same folders in each.
pub spec fn Nodes.keeps_places_of(self, before: Nodes) -> Bool {
  every id: NodeId {
    every root: NodeId {
      if @has(id) and before.has(id) { @is_inside(root, id) == before.is_inside(root, id) }
    }
  }
}

pub fn Nodes.child(self, folder: NodeId, name: Str) -> NodeId? {
  claim if result is some(id) {
    @has(id) and @at(id).parent == folder and @at(id).name == name
  }

  (try @by_id.get(folder)).entries.get(name)
}

pub fn Nodes.contains(self, root: NodeId, id: NodeId) -> Bool {
  proved require @has(id)
  claim result == @is_inside(root, id)

  var at = id
  loop {
    proof is_under_by_parent(@by_id, root, at)
    if at == root { return true }
    at = @at(at).parent else return false
  }
}

// Returns a node and all the folders above it.
pub fn Nodes.ancestors(self, id: NodeId) -> Set<NodeId> {
  proved require @has(id)
  claim every root: NodeId { result.has(root) == @is_inside(root, id) }

  var found = Set<NodeId>(), at = id
  loop {
    invariant @has(at)
    invariant every root: NodeId {
      @is_inside(root, id) == (found.has(root) or @is_inside(root, at))
    }

    prove every root: NodeId {
      @is_inside(root, at)
        == (at == root or (@at(at).parent is some(parent) and @is_inside(root, parent)))
    } by {
      is_under_by_parent(@by_id, root, at)
    }

    found.add(at)
    at = @at(at).parent else return found
  }
}

// Returns the names that lead from `root` down to a node.
pub fn Nodes.names_down_to(self, root: NodeId, id: NodeId) -> List<Str> {
  proved require @has(id) and @is_inside(root, id)
  claim every height: Height {
    passes(@by_id, root, id, height.levels) == (height.levels > result.size)
  }

  claim every place: Place {
    if @find(root, place.names) == id { result == place.names }
  } by {
    root_has_no_names(self, root, place.names[..max(place.names.size - result.size, 0)])
  }

  var names = List<Str>(), at = id
  while at != root {
    invariant every height: Height {
      passes(@by_id, root, id, height.levels)
        == passes(@by_id, root, at, height.levels - names.size)
    }

    invariant every place: Place {
      if @find(root, place.names) == id {
        left = place.names.size - names.size
        left >= 0
          and @find(root, place.names[..left]) == at
          and names.reversed() == place.names[left..]
      }
    }

    names.push(@at(at).name)
    at = @at(at).parent else panic("a node below the root has a parent")
  }

  names.reverse()
  names
}

pub fn Nodes.depth(self, root: NodeId, id: NodeId) -> Size {
  proved require @has(id) and @is_inside(root, id)

  @names_down_to(root, id).size
}

pub fn Nodes.add(edit self, folder: NodeId, name: Str, take content: Content) -> NodeId {
  proved require @is_folder(folder) and @child(folder, name) is none
  claim not (old self).has(result) and @child(folder, name) == result
  claim @at(result).content == old content and @at(result).entries.is_empty()
  claim @only_adds_to(old self, folder, name)
  claim every other: NodeId {
    other == folder or other == result or identical(@by_id.get(other), (old @by_id).get(other))
  }

  claim every root: NodeId {
    if (old self).is_inside(root, folder) { @is_inside(root, result) }
  }

  claim @keeps_places_of(old self)

  id = @by_id.add(Node { parent: folder, name, content })
  @by_id.at(folder).entries[name] = id
  proof leaf_changes_no_other(old @by_id, @by_id, id, @top)
  proof is_under_by_parent(@by_id, @top, id)
  prove every root: NodeId {
    if (old self).is_inside(root, folder) { @is_inside(root, id) }
  } by {
    leaf_changes_no_other(old @by_id, @by_id, id, root)
    is_under_by_parent(@by_id, root, id)
  }

  prove every root: NodeId {
    every other: NodeId {
      other == id or @is_inside(root, other) == (old self).is_inside(root, other)
    }
  } by {
    leaf_changes_no_other(old @by_id, @by_id, id, root)
  }

  id
}

// Replaces what a file or a link holds.
pub fn Nodes.overwrite(edit self, id: NodeId, take content: Content) {
  proved require @has(id) and @at(id).content is not :folder
  claim @at(id).content == old content
  claim every other: NodeId {
    other == id or identical(@by_id.get(other), (old @by_id).get(other))
  }

  claim every root: NodeId {
    every other: NodeId { @is_inside(root, other) == (old self).is_inside(root, other) }
  }

  @by_id.at(id).content = content
  prove every root: NodeId {
    every other: NodeId { @is_inside(root, other) == (old self).is_inside(root, other) }
  } by {
    leaf_changes_no_other(old @by_id, @by_id, id, root)
    is_under_by_parent(@by_id, root, id)
  }
}

pub fn Nodes.set_fence(edit self, id: NodeId, fence: NodeId) {
  proved require @link(id) is not none
  claim (old self).link(id) is some(was) and @link(id) == Link { ..was, fence }
  claim identical(@at(id).entries, (old self).at(id).entries)
  claim every other: NodeId {
    other == id or identical(@by_id.get(other), (old @by_id).get(other))
  }

  claim every root: NodeId {
    every other: NodeId { @is_inside(root, other) == (old self).is_inside(root, other) }
  }

  if edit @by_id.at(id).content is :link(link) { link.fence = fence }
  prove every root: NodeId {
    every other: NodeId { @is_inside(root, other) == (old self).is_inside(root, other) }
  } by {
    leaf_changes_no_other(old @by_id, @by_id, id, root)
    is_under_by_parent(@by_id, root, id)
  }
}

// Whether all that's under `root` is still there once `moved` has gone to `folder`.
pub spec fn Nodes.is_kept_by_move(self, root: NodeId, moved: NodeId, folder: NodeId) -> Bool {
  root == moved or not @is_inside(root, moved) or @is_inside(root, folder)
}

// Gives a node another name or folder. Whatever is under it goes along.
pub fn Nodes.move(edit self, id: NodeId, folder: NodeId, name: Str) {
  proved require @has(id) and @at(id).parent is not none and not @is_inside(id, folder)
  proved require @is_folder(folder) and @child(folder, name) is none
  claim @child(folder, name) == id and @at(id).content == (old self).at(id).content
  claim every other: NodeId {
    other == id
      or other == folder
      or other == parent_in(old @by_id, id)
      or identical(@by_id.get(other), (old @by_id).get(other))
  }

  claim every other: NodeId { @link(other) == (old self).link(other) }
  claim keeps_other_parents(old @by_id, @by_id, id)
  claim every root: NodeId {
    every other: NodeId {
      (old self).is_inside(id, other)
        or @is_inside(root, other) == (old self).is_inside(root, other)
    }
  } by {
    if not (old self).is_inside(id, other) { stays_under(old @by_id, @by_id, id, root, other) }
  }

  claim every root: NodeId {
    if (old self).is_kept_by_move(root, id, folder) {
      every other: NodeId {
        if (old self).is_inside(root, other) { @is_inside(root, other) }
      }
    }
  } by {
    if (old self).is_kept_by_move(root, id, folder) {
      stays_under_after_move(old @by_id, @by_id, root, id, folder)
    }
  }

  detach(edit @by_id, id)
  @by_id.at(folder).entries[name] = id
  @by_id.at(id).parent = folder
  @by_id.at(id).name = name
  proof stays_connected_after_move(old @by_id, @by_id, @top, id, folder)
}

// Removes a file, a link or an empty folder.
pub fn Nodes.remove(edit self, id: NodeId) {
  proved require @has(id) and @at(id).parent is not none and @at(id).entries.is_empty()
  claim not @has(id)
  claim (old self).at(id).parent is some(folder) and @child(folder, (old self).at(id).name) is none
  claim every other: NodeId { other == id or not (old self).is_inside(id, other) }
  claim every other: NodeId { other == id or @link(other) == (old self).link(other) }
  claim keeps_other_parents(old @by_id, @by_id, id)
  claim every root: NodeId {
    every other: NodeId {
      other == id or @is_inside(root, other) == (old self).is_inside(root, other)
    }
  }

  claim every other: NodeId { other == id or @has(other) == (old self).has(other) }
  claim every other: NodeId {
    if @has(other) { @at(other).name == (old self).at(other).name }
  }

  claim every other: NodeId {
    other == id
      or other == parent_in(old @by_id, id)
      or identical(@by_id.get(other), (old @by_id).get(other))
  }

  prove every other: NodeId {
    every height: Height { other == id or ancestor(@by_id, other, height.levels) != id }
  } by {
    if other != id { leaf_is_no_ancestor(@by_id, id, other, height.levels) }
  }

  detach(edit @by_id, id)
  _ = @by_id.remove(id)
  prove every root: NodeId {
    every other: NodeId {
      other == id or @is_inside(root, other) == (old self).is_inside(root, other)
    }
  } by {
    leaf_changes_no_other(old @by_id, @by_id, id, root)
  }
}

// Removes everything under a node, from the leaves up. It's a loop, since a tree can be deeper than
// the stack.
pub fn Nodes.empty(edit self, root: NodeId) {
  proved require @has(root)
  claim @has(root)
    and @at(root).entries.is_empty()
    and @at(root).parent == (old self).at(root).parent
    and @at(root).name == (old self).at(root).name
  claim @keeps_outside_of(old self, root) and @keeps_places_of(old self)
  claim every id: NodeId {
    if @has(id) { (old self).has(id) and @link(id) == (old self).link(id) }
  }

  var at = root
  loop {
    invariant @has(root) and @has(at) and (old self).is_inside(root, at)
    invariant every id: NodeId {
      if @has(id) { parent_in(@by_id, id) == parent_in(old @by_id, id) }
    }

    invariant every id: NodeId {
      if @has(id) { (old self).has(id) and @link(id) == (old self).link(id) }
    }

    if @any_child(at) is some(child) {
      at = child
    } else if at == root {
      return
    } else {
      proof is_under_by_parent(old @by_id, root, at)
      parent = @at(at).parent else panic("a node below the root has a parent")
      @remove(at)
      at = parent
    }
  }
}

fn Nodes.any_child(self, folder: NodeId) -> NodeId? {
  proved require @has(folder)
  claim (result is none) == @at(folder).entries.is_empty()
  claim if result is some(id) { @has(id) and @at(id).parent == folder }

  for _, id in @at(folder).entries { return id }

  none
}

// Takes a node's name out of its folder.
fn detach(edit by_id: IdMap<Node>, id: NodeId) {
  proved require by_id.get(id)?.parent is some(folder) and by_id.has(folder)

  node = by_id.at(id)
  folder = node.parent else panic("the top is never detached")
  _ = by_id.at(folder).entries.swap_remove(copy node.name)
}
