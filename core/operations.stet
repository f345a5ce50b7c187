// The code of every call. `perform` is the only way in.
part effects, privacy, verdicts

import ./calls { Call, Entry, Kind, Reply }
import ./error { Error }
import ./links
import ./nodes {
  Content, Height, Link, Node, NodeId, Nodes, ancestor, child_in, is_below, is_under_by_parent,
  is_under_is_transitive, max_target_size, parent_in, passes,
}
import ./paths
import ./resolve {
  LastLink, Leg, Scope, Spot, end_of_path, fences_after, leads_out, leaves_by_route, legs_of,
  legs_through, promised_max_links, resolve, route,
}

// A call that succeeded, and where its path led. Only a rename or a copy has a second path.
pub data Done { reply: Reply, spot: Spot, destination: Spot? = none }

pub fn perform(edit nodes: Nodes, scope: Scope, call: Call) -> Done {
  proved require links.are_fenced(nodes)
  claim links.are_fenced(nodes) by { cases call }
  claim links.no_fence_widens(old nodes, nodes) by { cases call }

  // Each of these walks up the tree, so one for each entry would take the square of its size.
  claim Nodes.contains.calls.size + Nodes.names_down_to.calls.size <= 3
  claim Nodes.ancestors.calls.size <= 3

  claim if succeeds { verdict(old nodes, scope, call) == :ok(result.reply) }
  claim if fails e { verdict(old nodes, scope, call) == :refused(e) }
  claim if not (old nodes).has(scope.root) { fails Error.root_removed }
  claim if fails or not call.is_change() { identical(nodes, old nodes) }
  claim nodes.keeps_outside_of(old nodes, scope.root) by { cases call }
  claim if succeeds { has_happened(old nodes, nodes, call, result) } by { cases call }
  claim if succeeds {
    end_of_path(old nodes, scope, call.path(), last_link_of(call)) == :at(result.spot)
  }

  claim if succeeds and call is :rename(_, new_path) | :copy(_, new_path) {
    result.destination is some(to) and end_of_path(old nodes, scope, new_path, :keep) == :at(to)
  }

  claim if succeeds { result.spot.is_inside(old nodes, scope.root) }
  claim if succeeds and result.destination is some(to) { to.is_inside(old nodes, scope.root) }
  claim if succeeds and result.reply is not :done {
    result.spot.node(old nodes) is some(id) and is_about(result.reply, old nodes, id)
  }

  claim if succeeds { is_from_inside(result.reply, old nodes, scope.root) }
  claim if succeeds and call is :open_folder(_) {
    result.spot.node(nodes) is some(id) and folder_opened(nodes, scope, call) == id
  }

  claim if succeeds and call is :make_link(_, _) {
    id_at(nodes, result.spot) is some(id) and links.is_held_in(nodes, scope.root, id)
  }

  claim if succeeds and call is :rename(_, _) {
    result.destination is some(to)
      and holds_moved_links_at(old nodes, nodes, scope.root, result.spot, to)
  }

  claim if succeeds and call is :copy(_, _) {
    result.destination is some(to)
      and holds_copied_links_at(old nodes, nodes, scope.root, result.spot, to)
  }

  if not nodes.is_folder(scope.root) { fail Error.root_removed }
  spot = resolve(nodes, scope, call.path(), last_link_of(call))
  var done = Done { reply: :done, spot }
  match call {
    :read(_) => done.reply = :contents(contents_of(nodes, spot))
    :read_link(_) => done.reply = :target(target_of(nodes, spot))
    :list(_) => done.reply = :entries(sorted_entries(nodes, folder_at(nodes, spot)))
    :open_folder(_) => _ = folder_at(nodes, spot)
    :write(_, bytes) => write(edit nodes, spot, bytes)
    :make_folder(_) => create(edit nodes, spot, :folder)
    :make_link(_, target) => make_link(edit nodes, scope, spot, target)
    :rename(_, new_path) => {
      to = resolve(nodes, scope, new_path, :keep)
      rename(edit nodes, scope, spot, to)
      done.destination = to
    }
    :remove(_) => remove(edit nodes, spot)
    :remove_all(_) => remove_all(edit nodes, scope, spot)
    :copy(_, new_path) => {
      to = resolve(nodes, scope, new_path, :keep)
      copy_entry(edit nodes, scope, spot, to)
      done.destination = to
    }
  }

  done
}

fn last_link_of(call: Call) -> LastLink {
  match call {
    :read(_) | :list(_) | :open_folder(_) | :write(_, _) => :follow
    :read_link(_) | :make_folder(_) | :make_link(_, _) => :keep
    :rename(_, _) | :remove(_) | :remove_all(_) | :copy(_, _) => :keep
  }
}

fn node_at(nodes: Nodes, spot: Spot) -> NodeId { spot.node(nodes) else fail Error.missing }

// The node that a call would remove, move or copy. It has a name in a folder that's inside, so it's
// never the handle's own root.
fn entry_at(nodes: Nodes, spot: Spot) -> NodeId {
  if spot.name is none { fail Error.no_name }
  node_at(nodes, spot)
}

fn folder_at(nodes: Nodes, spot: Spot) -> NodeId {
  id = node_at(nodes, spot)
  if not nodes.is_folder(id) { fail Error.not_a_folder }
  id
}

fn contents_of(nodes: Nodes, spot: Spot) -> List<u8> {
  proved require nodes.is_folder(spot.folder)

  :file(bytes) = nodes.at(node_at(nodes, spot)).content else fail Error.not_a_file
  bytes
}

fn target_of(nodes: Nodes, spot: Spot) -> Text {
  proved require nodes.is_folder(spot.folder)

  :link(link) = nodes.at(node_at(nodes, spot)).content else fail Error.not_a_link
  link.target
}

fn sorted_entries(nodes: Nodes, folder: NodeId) -> List<Entry> {
  proved require nodes.has(folder)
  claim result == by_name(listing(nodes, nodes.at(folder)))

  entries =
    nodes.at(folder).entries.map((name, id) => Entry { name, kind: kind_of(nodes.at(id).content) })
  by_name(entries)
}

fn by_name(take unsorted: List<Entry>) -> List<Entry> {
  claim is_permutation(result, old unsorted)
  claim every i in 1..result.size { result[i - 1].name <= result[i].name }

  var entries = unsorted
  entries.sort_by(entry => entry.name[..])
  entries
}

table kind_of(content: Content) -> Kind {
  :folder  => :folder
  :file(_) => :file
  :link(_) => :link
}

fn write(edit nodes: Nodes, spot: Spot, bytes: [u8]) {
  proved require nodes.is_folder(spot.folder)

  id = spot.node(nodes) else return create(edit nodes, spot, :file(Frozen.of(copy bytes)))
  if nodes.at(id).content is not :file(_) { fail Error.not_a_file }
  nodes.overwrite(id, :file(Frozen.of(copy bytes)))
}

fn make_link(edit nodes: Nodes, scope: Scope, spot: Spot, target: Str) {
  proved require nodes.is_folder(scope.root) and spot.is_inside(nodes, scope.root)
  proved require links.are_fenced(nodes)
  claim links.are_fenced(nodes)
  claim if succeeds {
    found_at(nodes, spot)?.content is some(:link(link)) and link.target == target
  }

  claim links.no_fence_widens(old nodes, nodes)
  claim if succeeds { link_verdict(old nodes, scope, spot, target) == :ok(:done) }
  claim if fails e { link_verdict(old nodes, scope, spot, target) == :refused(e) }
  claim if fails { identical(nodes, old nodes) }
  claim nodes.keeps_outside_of(old nodes, scope.root)
  claim if succeeds {
    id_at(nodes, spot) is some(id) and links.is_held_in(nodes, scope.root, id)
  }

  if spot.node(nodes) is not none { fail Error.exists }
  if not paths.is_well_formed(target) or target.size > max_target_size { fail Error.invalid_path }
  if scope.policy is :stay_inside
      and (not links.stays_inside(target, nodes.depth(scope.root, spot.folder))
        or leads_out(nodes, scope.root, spot.folder, target)) {
    fail Error.link_outside
  }

  create(edit nodes, spot, :link(Link { target, fence: scope.root }))
  proof is_under_by_parent(nodes.by_id, scope.root, scope.root)
}

fn create(edit nodes: Nodes, spot: Spot, take content: Content) {
  proved require nodes.is_folder(spot.folder)

  name = spot.name else fail Error.exists
  if nodes.child(spot.folder, name) is not none { fail Error.exists }
  _ = nodes.add(spot.folder, name, content)
}

fn rename(edit nodes: Nodes, scope: Scope, from: Spot, to: Spot) {
  proved require nodes.is_folder(scope.root)
  proved require from.is_inside(nodes, scope.root) and to.is_inside(nodes, scope.root)
  proved require links.are_fenced(nodes)
  claim links.are_fenced(nodes)
  claim links.no_fence_widens(old nodes, nodes)
  claim Nodes.contains.calls.size + Nodes.names_down_to.calls.size <= 3
  claim Nodes.ancestors.calls.size <= 3
  claim if succeeds { id_at(nodes, to) == id_at(old nodes, from) }
  claim if succeeds { rename_verdict(old nodes, scope, from, to) == :ok(:done) }
  claim if fails e { rename_verdict(old nodes, scope, from, to) == :refused(e) }
  claim if fails { identical(nodes, old nodes) }
  claim nodes.keeps_outside_of(old nodes, scope.root)
  claim if succeeds { holds_moved_links_at(old nodes, nodes, scope.root, from, to) }

  id = entry_at(nodes, from)
  name = to.name else fail Error.no_name
  replaced = to.node(nodes)
  if replaced == id { return }
  if nodes.contains(id, to.folder) { fail Error.into_itself }
  if replaced is some(other) { check_replacement(nodes, id, other) }
  links.move_fenced(edit nodes, scope, id, to.folder, name, replaced)
}

// A folder may replace an empty folder, and a file or a link may replace a file or a link.
fn check_replacement(nodes: Nodes, moved: NodeId, replaced: NodeId) {
  proved require nodes.has(replaced)

  if nodes.is_folder(moved) and not nodes.is_folder(replaced) { fail Error.not_a_folder }
  if not nodes.is_folder(moved) and nodes.is_folder(replaced) { fail Error.not_a_file }
  if not nodes.at(replaced).entries.is_empty() { fail Error.not_empty }
}

fn copy_entry(edit nodes: Nodes, scope: Scope, from: Spot, to: Spot) {
  proved require nodes.is_folder(scope.root)
  proved require from.is_inside(nodes, scope.root) and to.is_inside(nodes, scope.root)
  proved require links.are_fenced(nodes)
  claim links.are_fenced(nodes)
  claim links.no_fence_widens(old nodes, nodes)
  claim Nodes.contains.calls.size + Nodes.names_down_to.calls.size <= 3
  claim Nodes.ancestors.calls.size <= 3
  claim if succeeds { is_copied(old nodes, nodes, from, to) }
  claim if succeeds { copy_verdict(old nodes, scope, from, to) == :ok(:done) }
  claim if fails e { copy_verdict(old nodes, scope, from, to) == :refused(e) }
  claim if fails { identical(nodes, old nodes) }
  claim nodes.keeps_outside_of(old nodes, scope.root)
  claim if succeeds {
    holds_copied_links_at(old nodes, nodes, scope.root, from, to)
  }

  id = entry_at(nodes, from)
  name = to.name else fail Error.no_name
  if nodes.contains(id, to.folder) { fail Error.into_itself }
  if to.node(nodes) is not none { fail Error.exists }
  links.copy_fenced(edit nodes, scope, id, to.folder, name)
}

fn remove(edit nodes: Nodes, spot: Spot) {
  id = entry_at(nodes, spot)
  if not nodes.at(id).entries.is_empty() { fail Error.not_empty }
  nodes.remove(id)
}

fn remove_all(edit nodes: Nodes, scope: Scope, spot: Spot) {
  proved require spot.is_inside(nodes, scope.root)
  proved require links.are_fenced(nodes)
  claim links.are_fenced(nodes)
  claim nodes.keeps_outside_of(old nodes, scope.root)
  claim links.no_fence_widens(old nodes, nodes)
  claim if succeeds { is_gone(old nodes, nodes, spot) }

  id = entry_at(nodes, spot)
  proof is_under_is_transitive(nodes.by_id, scope.root, id)
  nodes.empty(id)
  nodes.remove(id)
}
