// Path resolution. Every path that a handle is given goes through `resolve`, and only `walk` turns
// a path into a node.
part routes

import ./error { Error }
import ./links
import ./nodes { Link, NodeId, Nodes, child_in, is_under_by_parent, parent_in }
import ./paths { Segment }

// The most links that one path may go through. It's the number that Linux uses.
pub const max_links = 40

pub type LinkPolicy = may_point_outside | stay_inside

// What a handle may reach, and on what terms. `is_vetting` is for trying out the target of a new
// link that has to stay inside. A link's `..` that only `root` would hold is then refused.
pub data Scope { root: NodeId, policy: LinkPolicy, is_vetting: Bool = false }

// Whether a link that's the path's last segment stands for its target or for itself.
pub type LastLink = follow | keep

// Where a path ends: at a name in a folder, which may be unused, or with no name, at the folder
// itself.
pub data Spot { folder: NodeId, name: Text? = none }

pub fn Spot.node(self, nodes: Nodes) -> NodeId? {
  if @name is some(name) { nodes.child(@folder, name) } else { @folder }
}

pub spec fn Spot.is_inside(self, nodes: Nodes, root: NodeId) -> Bool {
  nodes.is_folder(@folder)
    and nodes.is_inside(root, @folder)
    and (if @node(nodes) is some(id) { nodes.has(id) and nodes.is_inside(root, id) })
}

// A segment that's still to be walked.
pub data Leg { segment: Segment, is_from_link: Bool }

pub fn resolve(nodes: Nodes, scope: Scope, path: Str, last_link: LastLink) -> Spot {
  proved require nodes.is_folder(scope.root)
  claim if succeeds { result.is_inside(nodes, scope.root) }
  claim if succeeds { end_of_path(nodes, scope, path, last_link) == :at(result) }
  claim if fails e { end_of_path(nodes, scope, path, last_link) == :refused(e) }
  claim link_segments.calls.size <= promised_max_links
  claim terminates

  pending = stacked(paths.parse(path), is_from_link: false)
  walk(nodes, scope, scope.root, pending, last_link)
}

// Whether a link in `folder` with this target would climb above `root`, as the tree is now. That
// may be by way of other links.
pub fn leads_out(nodes: Nodes, root: NodeId, folder: NodeId, target: Str) -> Bool {
  proved require nodes.is_folder(folder) and nodes.is_inside(root, folder)
  claim if succeeds { result == leaves_by_route(nodes, root, folder, target) }

  scope = Scope { root, policy: :stay_inside, is_vetting: true }
  pending = link_segments(target)
  _ = walk(nodes, scope, folder, pending, :follow) catch e { return e is :link_outside }

  false
}

// Takes the segments one at a time, from the end of their list, starting in the folder `start`.
fn walk(
  nodes: Nodes,
  scope: Scope,
  start: NodeId,
  take segments: List<Leg>,
  last_link: LastLink,
) -> Spot {
  proved require nodes.is_folder(start) and nodes.is_inside(scope.root, start)
  spec end =
    route(nodes, scope, last_link, start, [], (old segments).reversed(), promised_max_links)
  claim if succeeds { result.is_inside(nodes, scope.root) and end == :at(result) }
  claim if fails e { end == :refused(e) }
  claim link_segments.calls.size <= promised_max_links
  claim terminates

  var folder = start, pending = segments, links_followed = 0
  var fences = List<NodeId>()  // Those of the links that have been followed.
  loop {
    invariant nodes.is_folder(folder) and nodes.is_inside(scope.root, folder)
    invariant link_segments.calls.size == links_followed <= max_links
    invariant end == route(
      nodes,
      scope,
      last_link,
      folder,
      fences,
      pending.reversed(),
      promised_max_links - links_followed,
    )
    decreases (max_links - links_followed, pending.size)

    proof if pending.size > 0 { reversed_after_pop(pending) }
    next = pending.pop() else return Spot { folder }
    match next.segment {
      :stay => {}
      :up => folder = climb(nodes, scope, fences, folder, next.is_from_link)
      :name(name) => {
        is_last = pending.is_empty()
        child = nodes.child(folder, name) else {
          if is_last { return Spot { folder, name } }
          fail Error.missing
        }

        proof is_under_by_parent(nodes.by_id, scope.root, child)
        if nodes.at(child).content is :link(link) and (not is_last or last_link is :follow) {
          if links_followed == max_links { fail Error.link_loop }
          links_followed += 1
          fences.push(link.fence)
          onward = link_segments(link.target)
          proof reversed_after_append(pending, onward)
          pending.append(onward)
        } else if is_last {
          return Spot { folder, name }
        } else {
          if not nodes.is_folder(child) { fail Error.not_a_folder }
          folder = child
        }
      }
    }
  }
}

// Takes one `..`, which is the only way to move toward the outside.
fn climb(
  nodes: Nodes,
  scope: Scope,
  fences: [NodeId],
  folder: NodeId,
  is_from_link: Bool,
) -> NodeId {
  proved require nodes.is_folder(folder) and nodes.is_inside(scope.root, folder)
  spec is_edge = folder == scope.root or fences.has(folder)
  claim fails
    == (is_edge
      and is_from_link
      and (scope.policy is :may_point_outside or (scope.is_vetting and not fences.has(folder))))
  claim if succeeds and is_edge { result == folder }
  claim if succeeds {
    nodes.is_folder(result) and nodes.is_inside(scope.root, result)
  }

  is_fence = fences.has(folder)
  if is_fence or folder == scope.root {
    is_strict = scope.policy is :may_point_outside or (scope.is_vetting and not is_fence)
    if is_from_link and is_strict { fail Error.link_outside }
    return folder
  }

  nodes.at(folder).parent else panic("a folder below the root has a parent")
}

// A handle has no name for anything above its root, so an absolute target is always outside.
fn link_segments(target: Str) -> List<Leg> {
  if paths.is_absolute(target) { fail Error.link_outside }
  stacked(paths.segments(target), is_from_link: true)
}

// Puts the first segment last, where `pop` finds it.
fn stacked(segments: [Segment], is_from_link: Bool) -> List<Leg> {
  claim result.reversed() == legs_of(segments, is_from_link)

  segments.reversed().map(segment => Leg { segment, is_from_link })
}
