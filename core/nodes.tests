test "a node is found by its folder and name, and knows both" {
  var nodes = Nodes.new()
  docs = nodes.add(nodes.top, "docs", :folder)
  file = nodes.add(docs, "a", :file(Frozen.of([1])))
  expect nodes.child(docs, "a") == file and nodes.child(nodes.top, "a") is none
  expect nodes.at(file).parent == docs and nodes.at(file).name == "a"

  nodes.overwrite(file, :file(Frozen.of([2, 3])))
  expect nodes.at(file).content == :file(Frozen.of([2, 3]))
}

test "a subtree has each folder before its entries, and how far down each one is" {
  var nodes = Nodes.new()
  docs = nodes.add(nodes.top, "docs", :folder)
  drafts = nodes.add(docs, "drafts", :folder)
  old_drafts = nodes.add(drafts, "old", :folder)
  notes = nodes.add(docs, "notes", :folder)
  expect nodes.subtree(docs).map(found => (found.id, Int(found.levels)))
    == [(docs, 0), (drafts, 1), (notes, 1), (old_drafts, 2)]
}

test "a copy has a new node for each of the original's" {
  var nodes = Nodes.new()
  docs = nodes.add(nodes.top, "docs", :folder)
  drafts = nodes.add(docs, "drafts", :folder)
  file = nodes.add(drafts, "a", :file(Frozen.of([1])))

  copies = nodes.add_copy(docs, nodes.subtree(docs), nodes.top, "backup")
  expect copies.size == 3 and nodes.by_id.size() == 7
  expect nodes.child(nodes.top, "backup") == copies[docs]
  expect nodes.names_down_to(nodes.top, copies[file]) == ["backup", "drafts", "a"]
  expect nodes.names_down_to(nodes.top, file) == ["docs", "drafts", "a"]
  expect nodes.at(copies[file]).content == :file(Frozen.of([1]))
}
