// secret, and jail/ with file and sub/ in it. Each link is made in jail/, with its name and target.
fn jail_with(links: [(Str, Str)]) -> (Nodes, NodeId) {
  var nodes = Nodes.new()
  _ = nodes.add(nodes.top, "secret", :file(Frozen.of([])))
  jail = nodes.add(nodes.top, "jail", :folder)
  _ = nodes.add(jail, "file", :file(Frozen.of([])))
  _ = nodes.add(jail, "sub", :folder)
  for (name, target) in links {
    _ = nodes.add(jail, name, :link(Link { target, fence: nodes.top }))
  }

  (nodes, jail)
}

// Where a path that starts in jail/ ends, as "folder:name".
fn end_of(
  path: Str,
  links: [(Str, Str)],
  policy: LinkPolicy,
  last_link: LastLink = :follow,
) -> Text {
  (nodes, root) = jail_with(links)
  spot = resolve(nodes, Scope { root, policy }, path, last_link)
  "{nodes.at(spot.folder).name}:{spot.name else ""}"
}

test "a dot-dot at the root stays at the root" {
  policy = each(LinkPolicy.all)
  expect end_of(each("..", "../..", "sub/../..", "."), [], policy) == "jail:"
  expect end_of("../secret", [], policy) == "jail:secret"
  expect end_of("sub/../../../sub/new", [], policy) == "sub:new"
  expect end_of("../jail/file", [], policy) fails :missing
}

test "every segment but the last has to be a folder" {
  expect end_of(each("file/x", "file/..", "file/."), [], :stay_inside) fails :not_a_folder
  expect end_of("nothing/..", [], :stay_inside) fails :missing
}

test "links are followed, and the last one only on request" {
  policy = each(LinkPolicy.all)
  links = [("a", "b"), ("b", "sub/../sub")]
  expect end_of("a/x", links, policy, each(LastLink.all)) == "sub:x"
  expect end_of("a", links, policy) == "jail:sub"
  expect end_of("a", links, policy, :keep) == "jail:a"
  expect end_of("a/../..", links, policy) == "jail:"
}

test "where links may point outside, following one is refused, even if it comes back" {
  target = each("../secret", "..", "sub/../../secret", "../jail/file", "/secret", "/")
  expect end_of("out", [("out", target)], :may_point_outside) fails :link_outside
  expect end_of("out/x", [("out", target)], :may_point_outside, :keep) fails :link_outside
}

test "where links stay inside, one that climbs too far is held at the root" {
  expect end_of("out", [("out", "../../secret")], :stay_inside) == "jail:secret"
}

test "a loop is reported" {
  links = [("a", "b"), ("b", "a"), ("grows", "grows/grows")]
  expect end_of(each("a", "b/x", "grows"), links, each(LinkPolicy.all)) fails :link_loop
}

test "a path may go through 40 links, and not 41" {
  expect end_of("{"here/".repeat(40)}file", [("here", ".")], :stay_inside) == "jail:file"
  expect end_of("{"here/".repeat(41)}file", [("here", ".")], :stay_inside) fails :link_loop
}
