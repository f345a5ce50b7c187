// What each call has to leave behind, and where its reply may come from. `perform` is proved to
// agree.
part of operations

// Whether a call has left what it was asked to, where its path ended.
spec fn has_happened(before: Nodes, after: Nodes, call: Call, done: Done) -> Bool {
  left = found_at(after, done.spot)?.content
  match call {
    :read(_) | :read_link(_) | :list(_) | :open_folder(_) => true
    :write(_, bytes) => left is some(:file(stored)) and stored == bytes
    :make_folder(_) => left is some(:folder)
    :make_link(_, target) => left is some(:link(link)) and link.target == target
    :rename(_, _) => done.destination is some(to) and id_at(after, to) == id_at(before, done.spot)
    :remove(_) | :remove_all(_) => is_gone(before, after, done.spot)
    :copy(_, _) => done.destination is some(to) and is_copied(before, after, done.spot, to)
  }
}

// Whether `to` has a copy of what was at `from`, made of new nodes, and all else is as it was.
spec fn is_copied(before: Nodes, after: Nodes, from: Spot, to: Spot) -> Bool {
  source = id_at(before, from) else return false
  copy_id = id_at(after, to) else return false
  name = to.name else return false
  id_at(before, to) is none
    and not before.is_inside(source, to.folder)
    and after.has_copy(before, source, copy_id)
    and after.only_adds_to(before, to.folder, name)
}

// Whether the name is free, and the node that had it is nowhere else.
spec fn is_gone(before: Nodes, after: Nodes, spot: Spot) -> Bool {
  id_at(after, spot) is none and id_at(before, spot) is some(id) and not after.has(id)
}

// Whether every link that a rename carried is now held inside `root`.
spec fn holds_moved_links_at(
  before: Nodes,
  after: Nodes,
  root: NodeId,
  from: Spot,
  to: Spot,
) -> Bool {
  moved = id_at(before, from) else return false
  id_at(before, to) == moved or links.holds_moved_links(before, after, root, moved)
}

// The same, of the links that a copy made. None has a wider fence than its original, either.
spec fn holds_copied_links_at(
  before: Nodes,
  after: Nodes,
  root: NodeId,
  from: Spot,
  to: Spot,
) -> Bool {
  source = id_at(before, from) else return false
  copy_id = id_at(after, to) else return false
  links.holds_copied_links(before, after, root, source, copy_id)
}

// Whether all that a reply says comes from one node that's inside `root`.
pub spec fn is_from_inside(reply: Reply, nodes: Nodes, root: NodeId) -> Bool {
  reply is :done or any id: NodeId { nodes.is_inside(root, id) and is_about(reply, nodes, id) }
}

// Whether all that a reply says comes from this node.
spec fn is_about(reply: Reply, nodes: Nodes, id: NodeId) -> Bool {
  match reply {
    :done => true
    :contents(bytes) => nodes.by_id.get(id)?.content is :file(stored) and stored == bytes
    :target(target) => nodes.by_id.get(id)?.content is :link(link) and link.target == target
    :entries(entries) => every entry in entries { nodes.child(id, entry.name) is not none }
  }
}
