test "a node is found by its folder and name, and knows both" {
  var nodes = Nodes.new()
  docs = nodes.add(nodes.top, "docs", :folder)
  file = nodes.add(docs, "a", :file(Frozen.of([1])))
  expect nodes.child(docs, "a") == file and nodes.child(nodes.top, "a") is none
  expect nodes.at(file).parent == docs and nodes.at(file).name == "a"

  nodes.overwrite(file, :file(Frozen.of([2, 3])))
  expect nodes.at(file).content == :file(Frozen.of([2, 3]))
}
