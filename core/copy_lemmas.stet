// Lemmas on why a copy is whole, and has the shape of its original.
part of nodes

// Whether a node's copy belongs here: under its parent's copy by the same name, if there is one.
spec fn is_place_for_copy(
  copies: Copies,
  before: Nodes,
  id: NodeId,
  into: NodeId,
  name: Str,
) -> Bool {
  if copy_of(copies, parent_in(before.by_id, id)) is some(copy_id) {
    into == copy_id and before.by_id.get(id)?.name == name
  } else {
    before.has(into)
  }
}

proof fn place_is_free(
  copies: Copies,
  before: Nodes,
  now: Nodes,
  id: NodeId,
  into: NodeId,
  name: Str,
) {
  require are_copies(copies, before, now), not copies.has(id)
  require is_place_for_copy(copies, before, id, into, name)
  claim if copy_of(copies, parent_in(before.by_id, id)) is not none {
    now.is_folder(into) and now.child(into, name) is none and not before.has(into)
  }
}

proof fn one_more_copy(
  copied: Copies,
  copies: Copies,
  before: Nodes,
  was: Nodes,
  now: Nodes,
  id: NodeId,
  into: NodeId,
  name: Str,
) {
  require are_copies(copied, before, was), before.has(id), not copied.has(id)
  require every other: NodeId {
    if before.has(other) { was.has(other) }
  }

  require every child: NodeId {
    if parent_in(before.by_id, child) == id { not copied.has(child) and child != id }
  }

  require is_place_for_copy(copied, before, id, into, name)
  require every other: NodeId { other == id or copies.get(other) == copied.get(other) }
  require was.is_folder(into), now.only_adds_to(was, into, name)
  require copies.get(id) is some(copy_id)
    and not was.has(copy_id)
    and now.child(into, name) == copy_id
    and now.at(copy_id).entries.is_empty()
    and now.at(copy_id).content == before.at(id).content
  require every other: NodeId {
    now.has(other) == (was.has(other) or copies.get(id) == other)
  }

  claim are_copies(copies, before, now)
}

// Giving a copied link another fence changes nothing else about a copy.
pub proof fn still_copies(copies: Copies, before: Nodes, was: Nodes, now: Nodes, id: NodeId) {
  require are_copies(copies, before, was)
  require was.link(id) is some(link) and now.link(id)?.target == link.target
  require identical(now.by_id.get(id)?.entries, was.by_id.get(id)?.entries)
  require every other: NodeId {
    other == id or identical(now.by_id.get(other), was.by_id.get(other))
  }

  claim are_copies(copies, before, now)
}

pub proof fn copy_is_whole(copies: Copies, before: Nodes, after: Nodes, source: NodeId) {
  require is_whole_copy(copies, before, after, source)
  claim after.has_copy(before, source, copies[source])

  prove every place: Place {
    after.find(copies[source], place.names) == copy_of(copies, before.find(source, place.names))
      and (if before.find(source, place.names) is some(id) { copies.has(id) })
  } by {
    paths_lead_to_copies(copies, before, after, source, place.names)
  }
}

pub proof fn paths_lead_to_copies(
  copies: Copies,
  before: Nodes,
  after: Nodes,
  source: NodeId,
  names: [Str],
) {
  require is_whole_copy(copies, before, after, source)
  claim after.find(copies[source], names) == copy_of(copies, before.find(source, names))
  claim if before.find(source, names) is some(id) { copies.has(id) }
  decreases names.size

  found_is_below(before, source, names)
  if names.size > 0 {
    paths_lead_to_copies(copies, before, after, source, names[..names.size - 1])
  }
}

// The copy of what's under a node is under that node's copy.
pub proof fn copies_keep_places(
  copies: Copies,
  before: Nodes,
  after: Nodes,
  source: NodeId,
  root: NodeId,
) {
  require is_whole_copy(copies, before, after, source), copies.has(root)
  claim every id: NodeId {
    if before.is_inside(root, id) {
      copies.get(id) is some(copy_id) and after.is_inside(copies[root], copy_id)
    }
  }

  prove every id: NodeId {
    every height: Height {
      if ancestor(before.by_id, id, height.levels) == root {
        copies.get(id) is some(copy_id) and after.is_inside(copies[root], copy_id)
      }
    }
  } by {
    copy_is_below(copies, before, after, source, root, id, height.levels)
  }
}

proof fn copy_is_below(
  copies: Copies,
  before: Nodes,
  after: Nodes,
  source: NodeId,
  root: NodeId,
  id: NodeId,
  levels: Int,
) {
  require is_whole_copy(copies, before, after, source), copies.has(root)
  claim if ancestor(before.by_id, id, levels) == root {
    copies.get(id) is some(copy_id) and after.is_inside(copies[root], copy_id)
  }

  decreases max(levels, 0)

  if copies.get(id) is some(copy_id) { is_under_by_parent(after.by_id, copies[root], copy_id) }
  if levels > 0 and before.by_id.get(id) is some(node) and node.parent is some(parent) {
    copy_is_below(copies, before, after, source, root, parent, levels - 1)
  }
}
