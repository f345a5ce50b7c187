// Lemmas on why carried links are under their fences, and why no fence is wider.
part of links

proof fn trip_narrows(nodes: Nodes, trip: Trip, folder: NodeId, id: NodeId, link: Link) {
  spec root = trip.root
  spec source = trip.source

  require nodes.has(source), nodes.link(id) == link, nodes.is_inside(source, id), are_fenced(nodes)
  require nodes.is_inside(root, source), nodes.is_inside(root, folder)
  require not nodes.is_inside(source, folder), id != source or nodes.is_inside(link.fence, folder)
  require trip.above_root.has(link.fence) == nodes.is_inside(link.fence, root)
  require trip.above_source.has(link.fence) == nodes.is_inside(link.fence, source)
  require trip.above_folder.has(link.fence) == nodes.is_inside(link.fence, folder)

  claim is_narrowed(nodes, root, source, folder, id, trip.narrowed(link.fence))

  was = link.fence
  is_under_is_transitive(nodes.by_id, root, source)
  on_one_line(nodes.by_id, was, source, id)
  is_under_by_parent(nodes.by_id, root, root)
  parent_is_outside(nodes, source)
  if nodes.is_inside(source, was) { is_under_is_transitive(nodes.by_id, source, was) }
  if nodes.is_inside(source, root) { is_under_is_transitive(nodes.by_id, source, root) }
}

proof fn copy_is_fenced(
  copies: Copies,
  carried: [Carried],
  before: Nodes,
  after: Nodes,
  root: NodeId,
  source: NodeId,
  folder: NodeId,
  name: Str,
) {
  require is_whole_copy(copies, before, after, source), are_fenced(before)
  require before.is_folder(folder), before.is_inside(root, folder), before.has(root)
  require after.child(folder, name) == copies.get(source)
  require after.only_adds_to(before, folder, name), after.keeps_places_of(before)
  require are_carried(carried, before, root, source, folder)
  require every link in carried {
    after.link(copies[link.id])?.fence == (copies.get(link.fence) else link.fence)
  }

  claim are_fenced(after)
  claim copies.get(source) is some(copy_id)
    and holds_copied_links(before, after, root, source, copy_id)

  copy_id = copies.get(source) else return
  prove every id: NodeId {
    if copies.get(id) is some(new_link) and before.link(id) is some(was) {
      after.link(new_link) is some(link)
        and link.fence != new_link
        and is_held_in(after, root, new_link)
        and is_no_wider(before, after, source, copy_id, was.fence, link.fence)
    }
  } by {
    if carried.first_where(next => next.id == id) is some(link) {
      link_is_fenced(copies, before, after, root, source, folder, id, link.fence)
    }
  }

  prove every place: Place {
    after.find(copy_id, place.names) == copy_of(copies, before.find(source, place.names))
  } by {
    paths_lead_to_copies(copies, before, after, source, place.names)
  }

  prove every place: Place {
    if before.find(source, place.names) is some(id) { copies.has(id) }
  } by {
    paths_lead_to_copies(copies, before, after, source, place.names)
  }
}

proof fn link_is_fenced(
  copies: Copies,
  before: Nodes,
  after: Nodes,
  root: NodeId,
  source: NodeId,
  folder: NodeId,
  id: NodeId,
  narrowed: NodeId,
) {
  require is_whole_copy(copies, before, after, source), copies.has(id)
  require before.is_folder(folder), before.is_inside(root, folder), before.has(root)
  require parent_in(after.by_id, copies[source]) == folder, after.keeps_places_of(before)
  require is_narrowed(before, root, source, folder, id, narrowed)
  require every other: NodeId {
    if before.has(other) { after.has(other) }
  }

  spec fence = copies.get(narrowed) else narrowed
  claim fence != copies[id] and after.is_inside(fence, copies[id]) and after.is_inside(root, fence)
  claim before.link(id) is some(was)
    and is_no_wider(before, after, source, copies[source], was.fence, fence)

  copy_id = copies[source]
  copies_keep_places(copies, before, after, source, source)
  is_under_is_transitive(after.by_id, root, copy_id)
  if copies.has(narrowed) {
    copies_keep_places(copies, before, after, source, narrowed)
    prove every place: Place {
      after.find(copy_id, place.names) == copy_of(copies, before.find(source, place.names))
    } by {
      paths_lead_to_copies(copies, before, after, source, place.names)
    }
  } else {
    is_under_by_parent(before.by_id, root, narrowed)
    is_under_is_transitive(after.by_id, narrowed, copy_id)
  }
}
