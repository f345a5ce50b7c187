// Where a path leads, in the plainest terms, and what follows from that. `walk` is proved to agree.
part of resolve

// The limit that README.md gives. Specs and claims use this and not `max_links`, so that a wrong
// value there fails a proof.
pub const promised_max_links = 40

pub spec type End = at(Spot) | refused(Error)

pub spec fn legs_of(segments: [Segment], is_from_link: Bool) -> [Leg] {
  segments.map(segment => Leg { segment, is_from_link })
}

// Where a handle's path ends.
pub spec fn end_of_path(nodes: Nodes, scope: Scope, path: Str, last_link: LastLink) -> End {
  if path.size == 0 or path.has(0) { return :refused(:invalid_path) }
  if path.starts_with("/") { return :refused(:absolute_path) }
  route(
    nodes,
    scope,
    last_link,
    scope.root,
    [],
    legs_of(paths.segments(path), false),
    promised_max_links,
  )
}

// Whether following a link in `folder` with this relative target would climb above `root`.
pub spec fn leaves_by_route(nodes: Nodes, root: NodeId, folder: NodeId, target: Str) -> Bool {
  legs = legs_of(paths.segments(target), true)
  scope = Scope { root, policy: :stay_inside, is_vetting: true }
  route(nodes, scope, :follow, folder, [], legs, promised_max_links) == :refused(:link_outside)
}

// Where these legs lead from `folder`, within these fences, if only so many more links may be
// followed.
pub spec fn route(
  nodes: Nodes,
  scope: Scope,
  last_link: LastLink,
  folder: NodeId,
  fences: [NodeId],
  legs: [Leg],
  links_left: Int,
) -> End {
  decreases (max(links_left, 0), legs.size)

  if legs.size == 0 { return :at(Spot { folder }) }
  leg = legs[0]
  rest = legs[1..]
  match leg.segment {
    :stay => route(nodes, scope, last_link, folder, fences, rest, links_left)
    :up => {
      is_held = fences.has(folder) or folder == scope.root
      if is_held and leg.is_from_link {
        if scope.policy is :may_point_outside { return :refused(:link_outside) }
        if scope.is_vetting and not fences.has(folder) { return :refused(:link_outside) }
      }

      above = if is_held { folder } else { parent_in(nodes.by_id, folder) else folder }
      route(nodes, scope, last_link, above, fences, rest, links_left)
    }
    :name(name) => {
      is_last = rest.size == 0
      id = child_in(nodes.by_id, folder, name) else {
        return if is_last { :at(Spot { folder, name }) } else { :refused(:missing) }
      }

      content = nodes.by_id.get(id)?.content
      if content is some(:link(link)) and (not is_last or last_link is :follow) {
        if links_left <= 0 { return :refused(:link_loop) }
        if link.target.starts_with("/") { return :refused(:link_outside) }
        held = fences_after(link, fences)
        return route(
          nodes,
          scope,
          last_link,
          folder,
          held,
          legs_through(link) + rest,
          links_left - 1,
        )
      }

      if is_last { return :at(Spot { folder, name }) }
      if content is not some(:folder) { return :refused(:not_a_folder) }
      route(nodes, scope, last_link, id, fences, rest, links_left)
    }
  }
}

// What takes the place of a link's name.
pub spec fn legs_through(link: Link) -> [Leg] {
  legs_of(paths.segments(link.target), is_from_link: true)
}

// A link's fence holds all the rest of a path. Otherwise the link could bring that path to a `..`,
// or to a wider handle's link, that it would never have met.
pub spec fn fences_after(link: Link, fences: [NodeId]) -> [NodeId] { fences + [link.fence] }

// Putting `../` before a path makes no difference to where it ends, or to why it's refused.
pub proof fn dot_dot_stays_at_root(
  nodes: Nodes,
  scope: Scope,
  path: Str,
  longer: Str,
  last_link: LastLink,
) {
  require longer == "../" + path, path.size > 0, not path.starts_with("/")
  claim end_of_path(nodes, scope, longer, last_link) == end_of_path(nodes, scope, path, last_link)

  prove paths.segments(longer) == [Segment.up] + paths.segments(path)
}

// Where these legs would lead if there were no handles or fences, and every `..` went up.
spec fn as_written(
  nodes: Nodes,
  last_link: LastLink,
  folder: NodeId,
  legs: [Leg],
  links_left: Int,
) -> End {
  decreases (max(links_left, 0), legs.size)

  if legs.size == 0 { return :at(Spot { folder }) }
  rest = legs[1..]
  match legs[0].segment {
    :stay => as_written(nodes, last_link, folder, rest, links_left)
    :up => {
      parent = parent_in(nodes.by_id, folder) else return :refused(:link_outside)
      as_written(nodes, last_link, parent, rest, links_left)
    }
    :name(name) => {
      child = child_in(nodes.by_id, folder, name)
      if child is some(id)
          and nodes.link(id) is some(link)
          and (rest.size > 0 or last_link is :follow) {
        if links_left <= 0 { return :refused(:link_loop) }
        return as_written(nodes, last_link, folder, legs_through(link) + rest, links_left - 1)
      }

      if rest.size == 0 { return :at(Spot { folder, name }) }
      id = child else return :refused(:missing)
      if not nodes.is_folder(id) { return :refused(:not_a_folder) }
      as_written(nodes, last_link, id, rest, links_left)
    }
  }
}

// Where links may point outside, a link is never bent to fit a handle or a fence. Unless it's
// refused as outside, a path with no `..` of its own ends just where it would with neither, and
// where it would for the handle of the whole tree.
pub proof fn links_are_never_bent(
  nodes: Nodes,
  root: NodeId,
  last_link: LastLink,
  folder: NodeId,
  fences: [NodeId],
  legs: [Leg],
  links_left: Int,
) {
  require nodes.is_inside(root, folder)
  require every leg in legs { leg.is_from_link or leg.segment is not :up }

  spec narrow = Scope { root, policy: :may_point_outside }
  spec whole = Scope { root: nodes.top, policy: :may_point_outside }
  spec end = route(nodes, narrow, last_link, folder, fences, legs, links_left)
  claim end == :refused(:link_outside)
    or end == as_written(nodes, last_link, folder, legs, links_left)
  claim end == :refused(:link_outside)
    or end == route(nodes, whole, last_link, folder, fences, legs, links_left)

  decreases (max(links_left, 0), legs.size)

  if legs.size == 0 { return }
  rest = legs[1..]
  is_under_by_parent(nodes.by_id, root, folder)
  links_are_never_bent(nodes, root, last_link, folder, fences, rest, links_left)
  if folder != root and parent_in(nodes.by_id, folder) is some(parent) {
    links_are_never_bent(nodes, root, last_link, parent, fences, rest, links_left)
  }

  if legs[0].segment is :name(name) and child_in(nodes.by_id, folder, name) is some(id) {
    links_are_never_bent(nodes, root, last_link, id, fences, rest, links_left)
    if links_left > 0 and nodes.by_id.get(id)?.content is some(:link(link)) {
      held = fences_after(link, fences)
      onward = legs_through(link) + rest
      links_are_never_bent(nodes, root, last_link, folder, held, onward, links_left - 1)
    }
  }
}

// A path that follows a link ends inside that link's fence, whatever comes after the link.
pub proof fn path_ends_inside_fence(
  nodes: Nodes,
  scope: Scope,
  last_link: LastLink,
  folder: NodeId,
  fences: [NodeId],
  legs: [Leg],
  links_left: Int,
  id: NodeId,
  fence: NodeId,
) {
  require legs.size > 0, legs.size > 1 or last_link is :follow
  require legs[0].segment is :name(name) and child_in(nodes.by_id, folder, name) == id
  require nodes.link(id)?.fence == fence, links.are_fenced(nodes)
  claim if route(nodes, scope, last_link, folder, fences, legs, links_left) is :at(spot) {
    nodes.is_inside(fence, spot.folder)
  }

  if nodes.link(id) is some(link) {
    held = fences_after(link, fences)
    onward = legs_through(link) + legs[1..]
    stays_inside_fence(nodes, scope, last_link, folder, held, onward, links_left - 1, fence)
  }
}

proof fn stays_inside_fence(
  nodes: Nodes,
  scope: Scope,
  last_link: LastLink,
  folder: NodeId,
  fences: [NodeId],
  legs: [Leg],
  links_left: Int,
  fence: NodeId,
) {
  require nodes.is_inside(fence, folder), fences.has(fence)
  claim if route(nodes, scope, last_link, folder, fences, legs, links_left) is :at(spot) {
    nodes.is_inside(fence, spot.folder)
  }

  decreases (max(links_left, 0), legs.size)

  if legs.size == 0 { return }
  rest = legs[1..]
  is_under_by_parent(nodes.by_id, fence, folder)
  stays_inside_fence(nodes, scope, last_link, folder, fences, rest, links_left, fence)
  if folder != fence and parent_in(nodes.by_id, folder) is some(parent) {
    stays_inside_fence(nodes, scope, last_link, parent, fences, rest, links_left, fence)
  }

  if legs[0].segment is :name(name) and child_in(nodes.by_id, folder, name) is some(id) {
    stays_inside_fence(nodes, scope, last_link, id, fences, rest, links_left, fence)
    if links_left > 0 and nodes.by_id.get(id)?.content is some(:link(link)) {
      held = fences_after(link, fences)
      onward = legs_through(link) + rest
      stays_inside_fence(nodes, scope, last_link, folder, held, onward, links_left - 1, fence)
    }
  }
}

// `walk` keeps its legs in a stack, so they're the reverse of `route`'s.
proof fn reversed_after_pop(stack: [Leg]) {
  require stack.size > 0
  claim stack.reversed()[0] == stack[stack.size - 1]
  claim stack.reversed()[1..] == stack[..stack.size - 1].reversed()
}

proof fn reversed_after_append(stack: [Leg], pushed: [Leg]) {
  claim (stack + pushed).reversed() == pushed.reversed() + stack.reversed()
}
