import capdir { Entry, Folders, LinkPolicy, Tree }
import ./helpers { jailed, names_in, plan_of, text_at, with_site, write }

test "a handle sees its own folder, and nothing above it" {
  var (tree, host, jail) = jailed()
  with Folders = edit tree {
    expect names_in(jail, each(".", "..", "sub/../..")) == ["file", "sub"]
    expect jail.read("../secret") fails :missing
    expect jail.read("/secret") fails :absolute_path

    jail.write("../secret", "mine")
    expect text_at(host, "secret") == "keep out" and text_at(host, "jail/secret") == "mine"
  }
}

test "a derived handle is narrower, and never wider" {
  var (tree, _, jail) = jailed()
  with Folders = edit tree {
    sub = jail.open_folder("sub")
    expect sub.read("../file") fails :missing
    expect names_in(sub.open_folder("../.."), ".") == []
    expect jail.open_folder("file") fails :not_a_folder
  }
}

test "a handle for a tree of one's own doesn't open the host's" {
  var (tree, _, _) = jailed()
  forged = Tree.new(:stay_inside).root()
  with Folders = edit tree {
    expect forged.read("secret") fails :unknown_handle
    expect forged.open_folder(".") fails :unknown_handle
  }
}

test "doubled and trailing slashes mean nothing, but a dot has to follow a folder" {
  var (tree, _, site) = with_site(each(LinkPolicy.all))
  with Folders = edit tree {
    expect text_at(site, "conf//key/") == "secret"
    expect site.read("conf/key/.") fails :not_a_folder
    site.remove("conf/key/")
    expect names_in(site, "conf") == []
  }
}

test "a backslash is part of a name, and is escaped when it's printed" {
  var (tree, _, site) = with_site(each(LinkPolicy.all))
  plan = plan_of(tree, site, [write(`out/..\..\x`, "X")])
  expect plan.changes.map(change => "{change}")
    == [`Change { path: "out/..\x5c..\x5cx", before: nothing, after: file("X") }`]
  expect tree.apply(site, plan) == :applied
  with Folders = edit tree {
    expect site.list("out") == [Entry { name: `..\..\x`, kind: :file }]
    expect names_in(site, ".") == ["conf", "out"]
  }
}
