// A handle can't learn what's outside its folder, from a reply or from a refusal.
part of operations

// Whether two trees hold the same under `root`. They may differ anywhere else, and even in that
// folder's own name and place.
pub spec fn are_alike_inside(a: Nodes, b: Nodes, root: NodeId) -> Bool {
  every id: NodeId {
    if a.is_inside(root, id) {
      a.by_id.get(id)?.content == b.by_id.get(id)?.content
        and identical(a.by_id.get(id)?.entries, b.by_id.get(id)?.entries)
    }
  }
}

pub proof fn outside_is_hidden(a: Nodes, b: Nodes, scope: Scope, call: Call) {
  require are_alike_inside(a, b, scope.root)
  claim verdict(a, scope, call) == verdict(b, scope, call)

  is_under_by_parent(a.by_id, scope.root, scope.root)
  same_end(a, b, scope, call.path(), last_link_of(call))
  if end_of_path(a, scope, call.path(), last_link_of(call)) is :at(spot) {
    same_verdict_at(a, b, scope, call, spot)
  }
}

proof fn same_verdict_at(a: Nodes, b: Nodes, scope: Scope, call: Call, spot: Spot) {
  require are_alike_inside(a, b, scope.root), a.is_inside(scope.root, spot.folder)
  claim verdict_at(a, scope, call, spot) == verdict_at(b, scope, call, spot)

  if id_at(a, spot) is some(id) { same_listing(a, b, scope.root, id) }
  if call is :make_link(_, target) { same_link_verdict(a, b, scope, spot, target) }
  if call is :rename(_, new_path) | :copy(_, new_path) {
    same_end(a, b, scope, new_path, :keep)
    if end_of_path(a, scope, new_path, :keep) is :at(to) {
      same_two_path_verdicts(a, b, scope, spot, to)
    }
  }
}

proof fn same_link_verdict(a: Nodes, b: Nodes, scope: Scope, spot: Spot, target: Str) {
  require are_alike_inside(a, b, scope.root), a.is_inside(scope.root, spot.folder)
  claim link_verdict(a, scope, spot, target) == link_verdict(b, scope, spot, target)

  same_passes(a, b, scope.root, spot.folder, links.climb_of(target))
  vetting = Scope { root: scope.root, policy: :stay_inside, is_vetting: true }
  same_route(
    a,
    b,
    vetting,
    :follow,
    spot.folder,
    [],
    legs_of(paths.segments(target), true),
    promised_max_links,
  )
}

proof fn same_two_path_verdicts(a: Nodes, b: Nodes, scope: Scope, from: Spot, to: Spot) {
  require are_alike_inside(a, b, scope.root)
  require a.is_inside(scope.root, from.folder), a.is_inside(scope.root, to.folder)
  claim rename_verdict(a, scope, from, to) == rename_verdict(b, scope, from, to)
  claim copy_verdict(a, scope, from, to) == copy_verdict(b, scope, from, to)

  same_spot(a, b, scope.root, from)
  same_spot(a, b, scope.root, to)
  moved = id_at(a, from) else return
  same_under(a, b, scope.root, moved, to.folder)
  same_moved_links(a, b, scope.root, to.folder, moved)
  fence = a.link(moved)?.fence else return
  same_under(a, b, scope.root, scope.root, fence)
  if a.is_inside(scope.root, fence) { same_under(a, b, scope.root, fence, to.folder) }
}

proof fn same_moved_links(a: Nodes, b: Nodes, root: NodeId, folder: NodeId, moved: NodeId) {
  require are_alike_inside(a, b, root), a.is_inside(root, folder), a.is_inside(root, moved)
  claim links.any_may_leave(a, root, folder, moved) == links.any_may_leave(b, root, folder, moved)

  prove every id: NodeId {
    every height: Height {
      links.would_leave(a, root, folder, moved, id, height)
        == links.would_leave(b, root, folder, moved, id, height)
    }
  } by {
    same_below(a, b, root, moved, id, height.levels)
    if a.link(id) is some(link) {
      same_passes(a, b, root, folder, links.climb_of(link.target) - height.levels)
    }
  }
}

proof fn same_listing(a: Nodes, b: Nodes, root: NodeId, id: NodeId) {
  require are_alike_inside(a, b, root), a.is_inside(root, id)
  claim if a.by_id.get(id) is some(in_a) and b.by_id.get(id) is some(in_b) {
    listing(a, in_a) == listing(b, in_b)
  }

  folder = a.by_id.get(id) else return
  prove every entry in folder.entries.entry_list() { a.is_inside(root, entry.value) } by {
    same_child(a, b, root, id, entry.key)
  }
}

proof fn same_spot(a: Nodes, b: Nodes, root: NodeId, spot: Spot) {
  require are_alike_inside(a, b, root), a.is_inside(root, spot.folder)
  claim id_at(a, spot) == id_at(b, spot)
  claim if id_at(a, spot) is some(id) { a.is_inside(root, id) }

  if spot.name is some(name) { same_child(a, b, root, spot.folder, name) }
}

proof fn same_end(a: Nodes, b: Nodes, scope: Scope, path: Str, last_link: LastLink) {
  require are_alike_inside(a, b, scope.root)
  claim end_of_path(a, scope, path, last_link) == end_of_path(b, scope, path, last_link)
  claim if end_of_path(a, scope, path, last_link) is :at(spot) {
    a.is_inside(scope.root, spot.folder)
  }

  same_route(
    a,
    b,
    scope,
    last_link,
    scope.root,
    [],
    legs_of(paths.segments(path), false),
    promised_max_links,
  )
}

proof fn same_route(
  a: Nodes,
  b: Nodes,
  scope: Scope,
  last_link: LastLink,
  folder: NodeId,
  fences: [NodeId],
  legs: [Leg],
  links_left: Int,
) {
  require are_alike_inside(a, b, scope.root), a.is_inside(scope.root, folder)

  spec end = route(a, scope, last_link, folder, fences, legs, links_left)
  claim end == route(b, scope, last_link, folder, fences, legs, links_left)
  claim if end is :at(spot) { a.is_inside(scope.root, spot.folder) }

  decreases (max(links_left, 0), legs.size)

  if legs.size == 0 { return }
  rest = legs[1..]
  same_route(a, b, scope, last_link, folder, fences, rest, links_left)
  if folder != scope.root {
    same_parent(a, b, scope.root, folder)
    if parent_in(a.by_id, folder) is some(parent) {
      same_route(a, b, scope, last_link, parent, fences, rest, links_left)
    }
  }

  :name(name) = legs[0].segment else return
  same_child(a, b, scope.root, folder, name)
  id = child_in(a.by_id, folder, name) else return
  same_route(a, b, scope, last_link, id, fences, rest, links_left)
  if links_left > 0 and a.link(id) is some(link) {
    onward = legs_through(link) + rest
    same_route(a, b, scope, last_link, folder, fences_after(link, fences), onward, links_left - 1)
  }
}

proof fn same_under(a: Nodes, b: Nodes, root: NodeId, start: NodeId, id: NodeId) {
  require are_alike_inside(a, b, root), a.is_inside(root, start)
  claim a.is_inside(start, id) == b.is_inside(start, id)

  prove every height: Height {
    (ancestor(a.by_id, id, height.levels) == start)
      == (ancestor(b.by_id, id, height.levels) == start)
  } by {
    same_below(a, b, root, start, id, max(height.levels, 0))
  }
}

proof fn same_below(a: Nodes, b: Nodes, root: NodeId, start: NodeId, id: NodeId, levels: Int) {
  require are_alike_inside(a, b, root), a.is_inside(root, start)
  claim is_below(a.by_id, start, id, levels) == is_below(b.by_id, start, id, levels)
  claim if is_below(a.by_id, start, id, levels) { a.is_inside(root, id) }
  decreases max(levels, 0)

  if levels <= 0 { return }
  if a.by_id.get(id) is some(node) and node.parent is some(parent) {
    same_below(a, b, root, start, parent, levels - 1)
    if a.is_inside(root, parent) { same_child(a, b, root, parent, node.name) }
  }

  if b.by_id.get(id) is some(node) and node.parent is some(parent) {
    same_below(a, b, root, start, parent, levels - 1)
    if a.is_inside(root, parent) { same_child(a, b, root, parent, node.name) }
  }
}

proof fn same_passes(a: Nodes, b: Nodes, root: NodeId, id: NodeId, steps: Int) {
  require are_alike_inside(a, b, root), a.is_inside(root, id)
  claim passes(a.by_id, root, id, steps) == passes(b.by_id, root, id, steps)
  decreases max(steps, 0)

  if steps <= 0 or id == root { return }
  same_parent(a, b, root, id)
  if parent_in(a.by_id, id) is some(parent) { same_passes(a, b, root, parent, steps - 1) }
}

proof fn same_parent(a: Nodes, b: Nodes, root: NodeId, id: NodeId) {
  require are_alike_inside(a, b, root), a.is_inside(root, id), id != root
  claim parent_in(a.by_id, id) is some(parent)
    and parent_in(b.by_id, id) == parent
    and a.is_inside(root, parent)

  is_under_by_parent(a.by_id, root, id)
}

proof fn same_child(a: Nodes, b: Nodes, root: NodeId, folder: NodeId, name: Str) {
  require are_alike_inside(a, b, root), a.is_inside(root, folder)
  claim child_in(a.by_id, folder, name) == child_in(b.by_id, folder, name)
  claim if child_in(a.by_id, folder, name) is some(id) { a.is_inside(root, id) }

  if child_in(a.by_id, folder, name) is some(id) { is_under_by_parent(a.by_id, root, id) }
}
