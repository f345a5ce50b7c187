// What each call replies, or why it's refused. `perform` is proved to agree.
part of operations

// The limit that README.md gives. A verdict uses this and not `max_target_size`, so that a wrong
// value there fails a proof.
const promised_max_target_size = 4095

pub spec type Verdict = ok(Reply) | refused(Error)

pub spec fn verdict(nodes: Nodes, scope: Scope, call: Call) -> Verdict {
  if nodes.by_id.get(scope.root)?.content is not some(:folder) { return :refused(:root_removed) }

  end = match call {
    :read(path) | :list(path) | :open_folder(path) | :write(path, _) =>
      end_of_path(nodes, scope, path, :follow)
    :read_link(path)
      | :make_folder(path)
      | :make_link(path, _)
      | :rename(path, _)
      | :remove(path)
      | :remove_all(path)
      | :copy(path, _) => end_of_path(nodes, scope, path, :keep)
  }

  match end {
    :at(spot) => verdict_at(nodes, scope, call, spot)
    :refused(why) => :refused(why)
  }
}

// The folder that a call gives a handle for, if it succeeds.
pub spec fn folder_opened(nodes: Nodes, scope: Scope, call: Call) -> NodeId? {
  :open_folder(path) = call else return none
  :at(spot) = end_of_path(nodes, scope, path, :follow) else return none
  id_at(nodes, spot)
}

spec fn verdict_at(nodes: Nodes, scope: Scope, call: Call, spot: Spot) -> Verdict {
  node = found_at(nodes, spot)
  content = node?.content
  match call {
    :read(_) => match content {
      some(:file(bytes)) => :ok(:contents(bytes))
      some(_) => :refused(:not_a_file)
      none => :refused(:missing)
    }
    :read_link(_) => match content {
      some(:link(link)) => :ok(:target(link.target))
      some(_) => :refused(:not_a_link)
      none => :refused(:missing)
    }
    :list(_) | :open_folder(_) => {
      folder = node else return :refused(:missing)
      if folder.content is not :folder { return :refused(:not_a_folder) }
      :ok(if call is :list(_) { :entries(by_name(listing(nodes, folder))) } else { :done })
    }
    :write(_, _) => if content is some(:folder | :link(_)) {
      :refused(:not_a_file)
    } else {
      :ok(:done)
    }
    :make_folder(_) => if node is none { :ok(:done) } else { :refused(:exists) }
    :make_link(_, target) => link_verdict(nodes, scope, spot, target)
    :rename(_, new_path) => match end_of_path(nodes, scope, new_path, :keep) {
      :at(to) => rename_verdict(nodes, scope, spot, to)
      :refused(why) => :refused(why)
    }
    :copy(_, new_path) => match end_of_path(nodes, scope, new_path, :keep) {
      :at(to) => copy_verdict(nodes, scope, spot, to)
      :refused(why) => :refused(why)
    }
    :remove(_) | :remove_all(_) => {
      if spot.name is none { return :refused(:no_name) }
      entry = node else return :refused(:missing)
      if call is :remove(_) and entry.entries.size > 0 { :refused(:not_empty) } else { :ok(:done) }
    }
  }
}

spec fn link_verdict(nodes: Nodes, scope: Scope, spot: Spot, target: Str) -> Verdict {
  if found_at(nodes, spot) is not none { return :refused(:exists) }
  if target.size == 0 or target.size > promised_max_target_size or target.has(0) {
    return :refused(:invalid_path)
  }

  if scope.policy is :stay_inside
      and (links.may_leave(nodes, scope.root, spot.folder, target, 0)
        or leaves_by_route(nodes, scope.root, spot.folder, target)) {
    return :refused(:link_outside)
  }

  :ok(:done)
}

spec fn rename_verdict(nodes: Nodes, scope: Scope, from: Spot, to: Spot) -> Verdict {
  if from.name is none { return :refused(:no_name) }
  id = id_at(nodes, from) else return :refused(:missing)
  if to.name is none { return :refused(:no_name) }
  if id_at(nodes, to) == id { return :ok(:done) }
  if nodes.is_inside(id, to.folder) { return :refused(:into_itself) }
  if found_at(nodes, to) is some(replaced) {
    is_folder = found_at(nodes, from)?.content is some(:folder)
    if is_folder and replaced.content is not :folder { return :refused(:not_a_folder) }
    if not is_folder and replaced.content is :folder { return :refused(:not_a_file) }
    if replaced.entries.size > 0 { return :refused(:not_empty) }
  }

  carrying_verdict(nodes, scope, id, to.folder)
}

spec fn copy_verdict(nodes: Nodes, scope: Scope, from: Spot, to: Spot) -> Verdict {
  if from.name is none { return :refused(:no_name) }
  id = id_at(nodes, from) else return :refused(:missing)
  if to.name is none { return :refused(:no_name) }
  if nodes.is_inside(id, to.folder) { return :refused(:into_itself) }
  if id_at(nodes, to) is not none { return :refused(:exists) }
  carrying_verdict(nodes, scope, id, to.folder)
}

// Whether the links at or under a node may be moved or copied to `folder`.
spec fn carrying_verdict(nodes: Nodes, scope: Scope, id: NodeId, folder: NodeId) -> Verdict {
  if links.stops_trip(nodes, scope, id, folder) { :refused(:link_outside) } else { :ok(:done) }
}

spec fn id_at(nodes: Nodes, spot: Spot) -> NodeId? {
  if spot.name is some(name) { child_in(nodes.by_id, spot.folder, name) } else { spot.folder }
}

spec fn found_at(nodes: Nodes, spot: Spot) -> Node? { nodes.by_id.get(try id_at(nodes, spot)) }

// A folder's entries, in the order that they're stored.
spec fn listing(nodes: Nodes, folder: Node) -> [Entry] {
  folder.entries.entry_list().map(entry => Entry {
    name: entry.key,
    kind: match nodes.by_id.get(entry.value)?.content {
      some(:file(_)) => Kind.file
      some(:link(_)) => :link
      else => :folder
    },
  })
}
