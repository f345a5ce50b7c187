// The fences of a copy's links. They're those that a rename would give, since a copy could
// otherwise take a link out of its fence, or give a plugin one with the host's.
part of links

// Has `root`'s handle copy `source` to `folder`, or refuses as it would refuse to move it there.
pub fn copy_fenced(
  edit nodes: Nodes,
  policy: LinkPolicy,
  root: NodeId,
  source: NodeId,
  folder: NodeId,
  name: Str,
) {
  proved require nodes.is_folder(root) and nodes.has(source) and nodes.is_folder(folder)
  proved require nodes.is_inside(root, source) and nodes.is_inside(root, folder)
  proved require not nodes.is_inside(source, folder) and nodes.child(folder, name) is none
  proved require are_fenced(nodes)

  found = carried(nodes, policy, root, source, folder)
  copies = nodes.duplicate(source, folder, name)
  if found.is_empty() { return }

  trip = Trip.new(nodes, root, source, folder)
  for next in found {
    link = nodes.link(next.id) else panic("only links are found")
    fence = trip.narrowed(link.fence)
    nodes.overwrite(copies[next.id], :link(Link { ..link, fence: copies.get(fence) else fence }))
  }
}
