// Where a path leads, in the plainest terms, and what follows from that. `walk` is proved to agree.
part of resolve

pub spec type End = at(Spot) | refused(Error)

// A segment that's ahead, with the fences of all the links that led to it.
pub spec data Leg { segment: Segment, is_from_link: Bool, fences: List<NodeId> }

pub spec fn legs_of(segments: [Segment], is_from_link: Bool, fences: [NodeId]) -> [Leg] {
  segments.map(segment => Leg { segment, is_from_link, fences })
}

// Where a handle's path ends.
pub spec fn end_of_path(nodes: Nodes, scope: Scope, path: Str, last_link: LastLink) -> End {
  if path.size == 0 or path.has(0) { return :refused(:invalid_path) }
  if path.starts_with("/") { return :refused(:absolute_path) }
  route(nodes, scope, last_link, scope.root, legs_of(paths.segments(path), false, []), 40)
}

// Whether following a link in `folder` with this relative target would climb above `root`.
pub spec fn leaves_by_route(nodes: Nodes, root: NodeId, folder: NodeId, target: Str) -> Bool {
  legs = legs_of(paths.segments(target), true, [])
  route(nodes, Scope { root, policy: :may_point_outside }, :follow, folder, legs, 40)
    == :refused(:link_outside)
}

// Where these legs lead from `folder`, if only so many more links may be followed.
pub spec fn route(
  nodes: Nodes,
  scope: Scope,
  last_link: LastLink,
  folder: NodeId,
  legs: [Leg],
  links_left: Int,
) -> End {
  decreases (max(links_left, 0), legs.size)

  if legs.size == 0 { return :at(Spot { folder }) }
  leg = legs[0]
  rest = legs[1..]
  match leg.segment {
    :stay => route(nodes, scope, last_link, folder, rest, links_left)
    :up => {
      is_held = leg.fences.has(folder) or folder == scope.root
      if not leg.fences.has(folder)
          and folder == scope.root
          and leg.is_from_link
          and scope.policy is :may_point_outside {
        return :refused(:link_outside)
      }

      above = if is_held { folder } else { parent_in(nodes.by_id, folder) else folder }
      route(nodes, scope, last_link, above, rest, links_left)
    }
    :name(name) => {
      is_last = rest.size == 0
      id = child_in(nodes.by_id, folder, name) else {
        return if is_last { :at(Spot { folder, name }) } else { :refused(:missing) }
      }

      content = nodes.by_id.get(id)?.content
      if content is some(:link(link)) and (not is_last or last_link is :follow) {
        if links_left <= 0 { return :refused(:link_loop) }
        if link.target.starts_with("/") { return :refused(:link_outside) }
        onward = legs_through(link, leg.fences) + rest
        return route(nodes, scope, last_link, folder, onward, links_left - 1)
      }

      if is_last { return :at(Spot { folder, name }) }
      if content is not some(:folder) { return :refused(:not_a_folder) }
      route(nodes, scope, last_link, id, rest, links_left)
    }
  }
}

// What takes the place of a link's name, if that name came with these fences.
pub spec fn legs_through(link: Link, outer: [NodeId]) -> [Leg] {
  fences = if link.fence is some(fence) { outer + [fence] } else { outer }
  legs_of(paths.segments(link.target), is_from_link: true, fences)
}

// Putting `../` before a path makes no difference to where it ends, or to why it's refused.
pub proof fn dot_dot_stays_at_root(
  nodes: Nodes,
  scope: Scope,
  path: Str,
  longer: Str,
  last_link: LastLink,
) {
  require longer == "../" + path, path.size > 0, not path.starts_with("/")
  claim end_of_path(nodes, scope, longer, last_link) == end_of_path(nodes, scope, path, last_link)

  prove paths.segments(longer) == [Segment.up] + paths.segments(path)
  prove legs_of(paths.segments(longer), false, [])[1..] == legs_of(paths.segments(path), false, [])
}

// Where links may point outside, a link is never bent to fit a handle. Unless it's refused as
// outside, a path with no `..` of its own ends just where it would for the handle of the whole
// tree.
pub proof fn links_are_never_bent(
  nodes: Nodes,
  root: NodeId,
  last_link: LastLink,
  folder: NodeId,
  legs: [Leg],
  links_left: Int,
) {
  require nodes.is_inside(root, folder)
  require every leg in legs { leg.is_from_link or leg.segment is not :up }

  spec end =
    route(nodes, Scope { root, policy: :may_point_outside }, last_link, folder, legs, links_left)
  claim end == :refused(:link_outside)
    or end == route(
      nodes,
      Scope { root: nodes.top, policy: :may_point_outside },
      last_link,
      folder,
      legs,
      links_left,
    )

  decreases (max(links_left, 0), legs.size)

  if legs.size == 0 { return }
  rest = legs[1..]
  is_under_by_parent(nodes.by_id, root, folder)
  links_are_never_bent(nodes, root, last_link, folder, rest, links_left)
  if folder != root and parent_in(nodes.by_id, folder) is some(parent) {
    links_are_never_bent(nodes, root, last_link, parent, rest, links_left)
  }

  if legs[0].segment is :name(name) and child_in(nodes.by_id, folder, name) is some(id) {
    links_are_never_bent(nodes, root, last_link, id, rest, links_left)
    if links_left > 0 and nodes.by_id.get(id)?.content is some(:link(link)) {
      links_are_never_bent(
        nodes,
        root,
        last_link,
        folder,
        legs_through(link, legs[0].fences) + rest,
        links_left - 1,
      )
    }
  }
}

// A path that follows a link ends inside that link's fence, whatever comes after the link.
pub proof fn path_ends_inside_fence(
  nodes: Nodes,
  scope: Scope,
  last_link: LastLink,
  folder: NodeId,
  legs: [Leg],
  links_left: Int,
  id: NodeId,
  fence: NodeId,
) {
  require legs.size > 0, legs.size > 1 or last_link is :follow
  require legs[0].segment is :name(name) and child_in(nodes.by_id, folder, name) == id
  require nodes.link(id)?.fence == fence, nodes.is_inside(fence, folder)
  claim if route(nodes, scope, last_link, folder, legs, links_left) is :at(spot) {
    nodes.is_inside(fence, spot.folder)
  }

  if nodes.link(id) is some(link) {
    onward = legs_through(link, legs[0].fences) + legs[1..]
    stays_inside_fence(nodes, scope, folder, onward, links_left - 1, fence)
  }
}

proof fn stays_inside_fence(
  nodes: Nodes,
  scope: Scope,
  folder: NodeId,
  legs: [Leg],
  links_left: Int,
  fence: NodeId,
) {
  require nodes.is_inside(fence, folder), every leg in legs { leg.fences.has(fence) }
  claim if route(nodes, scope, :follow, folder, legs, links_left) is :at(spot) {
    nodes.is_inside(fence, spot.folder)
  }

  decreases (max(links_left, 0), legs.size)

  if legs.size == 0 { return }
  rest = legs[1..]
  is_under_by_parent(nodes.by_id, fence, folder)
  stays_inside_fence(nodes, scope, folder, rest, links_left, fence)
  if folder != fence and parent_in(nodes.by_id, folder) is some(parent) {
    stays_inside_fence(nodes, scope, parent, rest, links_left, fence)
  }

  if legs[0].segment is :name(name) and child_in(nodes.by_id, folder, name) is some(id) {
    stays_inside_fence(nodes, scope, id, rest, links_left, fence)
    if links_left > 0 and nodes.by_id.get(id)?.content is some(:link(link)) {
      stays_inside_fence(
        nodes,
        scope,
        folder,
        legs_through(link, legs[0].fences) + rest,
        links_left - 1,
        fence,
      )
    }
  }
}

// The legs that `walk`'s two stacks stand for.
spec fn ahead(pending: [Pending], fences: [NodeId]) -> [Leg] {
  pending.reversed().map(next => leg_of(next, fences))
}

spec fn leg_of(next: Pending, fences: [NodeId]) -> Leg {
  Leg {
    segment: next.segment,
    is_from_link: next.is_from_link,
    fences: fences[..min(next.fence_count, fences.size)],
  }
}

// No segment needs a fence that's dropped before its turn.
spec fn is_nested(pending: [Pending], fence_count: Int) -> Bool {
  every i in 0..pending.size {
    pending[i].fence_count <= fence_count
      and every j in 0..i { pending[j].fence_count <= pending[i].fence_count }
  }
}

proof fn ahead_after_pop(pending: [Pending], fences: [NodeId]) {
  require pending.size > 0, is_nested(pending, fences.size)

  spec next = pending[pending.size - 1]
  spec rest = pending[..pending.size - 1]
  claim ahead(pending, fences).size > 0 and ahead(pending, fences)[0] == leg_of(next, fences)
  claim ahead(pending, fences)[1..] == ahead(rest, fences[..next.fence_count])
  claim is_nested(rest, next.fence_count)
}

proof fn ahead_after_push(
  pending: [Pending],
  outer: [NodeId],
  pushed: [Pending],
  fences: [NodeId],
) {
  require is_nested(pending, outer.size), outer.is_prefix_of(fences)
  require every next in pushed { next.fence_count == fences.size }
  claim ahead(pending + pushed, fences) == ahead(pushed, fences) + ahead(pending, outer)
  claim is_nested(pending + pushed, fences.size)
}

proof fn ahead_of_stacked(
  pending: [Pending],
  segments: [Segment],
  is_from_link: Bool,
  fences: [NodeId],
) {
  require is_stack_of(pending, segments, is_from_link, fences.size)
  claim ahead(pending, fences) == legs_of(segments, is_from_link, fences)
}

spec fn is_stack_of(
  pending: [Pending],
  segments: [Segment],
  is_from_link: Bool,
  fence_count: Int,
) -> Bool {
  pending.size == segments.size and every i, next in pending {
    next.segment == segments[segments.size - 1 - i]
      and next.is_from_link == is_from_link
      and next.fence_count == fence_count
  }
}
