fn run(edit nodes: Nodes, call: Call) -> Reply {
  perform(edit nodes, Scope { root: nodes.top, policy: :stay_inside }, call).reply
}

fn with_docs() -> Nodes {
  var nodes = Nodes.new()
  _ = run(edit nodes, :make_folder("docs"))
  _ = run(edit nodes, :write("docs/a", [1]))
  nodes
}

test "a write creates a file, or replaces its contents" {
  var nodes = with_docs()
  expect run(edit nodes, :read("docs/a")) == :contents([1])
  expect run(edit nodes, :write("docs/a", [])) == :done
  expect run(edit nodes, :read("docs/a")) == :contents([])
}

test "a folder is listed in the order of its names" {
  var nodes = with_docs()
  _ = run(edit nodes, :make_folder("docs/B/"))
  expect run(edit nodes, :list("docs"))
    == :entries([Entry { name: "B", kind: :folder }, Entry { name: "a", kind: :file }])
}

test "a call on the wrong kind of entry is refused" {
  var nodes = with_docs()
  expect run(
    edit nodes,
    each(Call.read("docs"), :write("docs", []), :write("..", [])),
  ) fails :not_a_file
  expect run(edit nodes, each(Call.list("docs/a"), :open_folder("docs/a"))) fails :not_a_folder
  expect run(edit nodes, :make_folder(each("docs", "docs/a", "."))) fails :exists
  expect run(edit nodes, each(Call.read("b"), :list("b"), :write("b/c", []))) fails :missing
}
