// Copying a node along with all that's under it.
part of nodes

// For each node that was copied, its copy.
pub type Copies = Map<NodeId, NodeId>

// Adds a copy of `source` and all that's under it to `folder`. Files share their bytes, and links
// still have their originals' fences. It's a loop, since a tree can be deeper than the stack.
pub fn Nodes.duplicate(edit self, source: NodeId, folder: NodeId, name: Str) -> Copies {
  proved require @has(source) and not @is_inside(source, folder)
  proved require @is_folder(folder) and @child(folder, name) is none

  var copies = Copies(), pending = @at(source).entries.values()
  copies[source] = @add(folder, name, @at(source).content)
  while pending.pop() is some(id) {
    node = @at(id)
    parent = node.parent else panic("a node below the source has a parent")
    pending.append(node.entries.values())
    copies[id] = @add(copies[parent], node.name, node.content)
  }

  copies
}
