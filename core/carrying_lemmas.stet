// Lemmas on why a copy's links are under their fences, and why no fence is wider.
part of links

proof fn trip_narrows(nodes: Nodes, trip: Trip, folder: NodeId, id: NodeId, link: Link) {
  spec root = trip.root
  spec moved = trip.moved

  require nodes.has(moved), nodes.link(id) == link, nodes.is_inside(moved, id), are_fenced(nodes)
  require nodes.is_inside(root, moved), nodes.is_inside(root, folder)
  require not nodes.is_inside(moved, folder), id != moved or nodes.is_inside(link.fence, folder)
  require trip.above_root.has(link.fence) == nodes.is_inside(link.fence, root)
  require trip.above_moved.has(link.fence) == nodes.is_inside(link.fence, moved)
  require trip.above_folder.has(link.fence) == nodes.is_inside(link.fence, folder)

  claim is_narrowed(nodes, root, moved, folder, id, Link {
    ..link,
    fence: trip.narrowed(link.fence),
  })

  was = link.fence
  is_under_is_transitive(nodes.by_id, root, moved)
  on_one_line(nodes.by_id, was, moved, id)
  is_under_by_parent(nodes.by_id, root, root)
  parent_is_outside(nodes, moved)
  if nodes.is_inside(moved, was) { is_under_is_transitive(nodes.by_id, moved, was) }
  if nodes.is_inside(moved, root) { is_under_is_transitive(nodes.by_id, moved, root) }
}

proof fn copy_is_fenced(
  copies: Copies,
  narrowed: Map<NodeId, Link>,
  before: Nodes,
  after: Nodes,
  root: NodeId,
  source: NodeId,
  folder: NodeId,
  name: Str,
) {
  require is_whole_copy(copies, before, after, source), are_fenced(before)
  require before.is_folder(folder), before.is_inside(root, folder), before.has(root)
  require after.child(folder, name) == copies.get(source)
  require after.only_adds_to(before, folder, name), after.keeps_places_of(before)
  require every id: NodeId {
    if copies.has(id) and before.link(id) is not none {
      narrowed.get(id) is some(link)
        and is_narrowed(before, root, source, folder, id, link)
        and after.link(copies[id])?.fence == (copies.get(link.fence) else link.fence)
    }
  }

  claim are_fenced(after)
  claim copies.get(source) is some(copy_id)
    and holds_copied_links(before, after, root, source, copy_id)

  copy_id = copies.get(source) else return
  prove every id: NodeId {
    if copies.get(id) is some(new_link) and before.link(id) is some(was) {
      after.link(new_link) is some(link)
        and link.fence != new_link
        and is_held_in(after, root, new_link)
        and is_no_wider(before, after, source, copy_id, was.fence, link.fence)
    }
  } by {
    if narrowed.get(id) is some(link) {
      link_is_fenced(copies, before, after, root, source, folder, id, link)
    }
  }

  prove every place: Place {
    after.find(copy_id, place.names) == copy_of(copies, before.find(source, place.names))
  } by {
    paths_lead_to_copies(copies, before, after, source, place.names)
  }

  prove every place: Place {
    if before.find(source, place.names) is some(id) { copies.has(id) }
  } by {
    paths_lead_to_copies(copies, before, after, source, place.names)
  }
}

proof fn link_is_fenced(
  copies: Copies,
  before: Nodes,
  after: Nodes,
  root: NodeId,
  source: NodeId,
  folder: NodeId,
  id: NodeId,
  link: Link,
) {
  require is_whole_copy(copies, before, after, source), copies.has(id)
  require before.is_folder(folder), before.is_inside(root, folder), before.has(root)
  require parent_in(after.by_id, copies[source]) == folder, after.keeps_places_of(before)
  require is_narrowed(before, root, source, folder, id, link)
  require every other: NodeId {
    if before.has(other) { after.has(other) }
  }

  spec fence = copies.get(link.fence) else link.fence
  claim fence != copies[id] and after.is_inside(fence, copies[id]) and after.is_inside(root, fence)
  claim before.link(id) is some(was)
    and is_no_wider(before, after, source, copies[source], was.fence, fence)

  copy_id = copies[source]
  copies_keep_places(copies, before, after, source, source)
  is_under_is_transitive(after.by_id, root, copy_id)
  if copies.has(link.fence) {
    copies_keep_places(copies, before, after, source, link.fence)
    prove every place: Place {
      after.find(copy_id, place.names) == copy_of(copies, before.find(source, place.names))
    } by {
      paths_lead_to_copies(copies, before, after, source, place.names)
    }
  } else {
    is_under_by_parent(before.by_id, root, link.fence)
    is_under_is_transitive(after.by_id, link.fence, copy_id)
  }
}
