import capdir { Call, Folders, LinkPolicy }
import ./helpers { change, file, plan_of, sources, with_site, write }

test "a plan has just the net changes, and later calls don't alter it" {
  (tree, _, site) = with_site(more: sources)
  var trial = tree.trial(site)
  dir = trial.dir()
  with Folders = edit trial {
    dir.write("tmp", "T")
    dir.rename("tmp", "out/a")
    dir.write("src/x", "1")
    dir.write("src/y", "3")
    expect dir.remove("lock") fails :missing
  }

  plan = trial.plan()
  expect plan.steps == trial.steps() and plan.outcomes == trial.outcomes()
  with Folders = edit trial { dir.write("late", "L") }
  expect plan.steps.size == 5 and trial.steps().size == 6
  expect plan.changes
    == [change("out/a", :nothing, file("T")), change("src/y", file("2"), file("3"))]
  expect trial.plan().changes == [change("late", :nothing, file("L"))] + plan.changes
}

test "a move is a removal and a creation, of all that's under the folder" {
  (tree, _, site) = with_site(more: sources)
  expect plan_of(tree, site, [:rename("src", "lib"), write("src", "F")]).changes == [
    change("lib", :nothing, :folder),
    change("lib/x", :nothing, file("1")),
    change("lib/y", :nothing, file("2")),
    change("src", :folder, file("F")),
    change("src/x", file("1"), :nothing),
    change("src/y", file("2"), :nothing),
  ]
}

test "a file that's made again as it was isn't listed, nor is a folder that's moved back" {
  (tree, _, site) = with_site(more: sources)
  calls: List<Call> = [:remove_all("src"), :make_folder("src"), write("src/x", "1")]
  expect plan_of(tree, site, calls).changes
    == [change("src", :folder, :folder), change("src/y", file("2"), :nothing)]
  expect plan_of(tree, site, [:rename("src", "lib"), :rename("lib", "src")]).changes == []
}

test "a plan lists a folder that a rename replaces" {
  (tree, _, site) = with_site(each(LinkPolicy.all))
  expect plan_of(tree, site, [:make_folder("t"), :rename("t", "out")]).changes
    == [change("out", :folder, :folder)]
}

test "under a folder that's replaced by its copy, a plan lists the folders and no file" {
  (tree, host, _) = with_site(each(LinkPolicy.all))
  calls: List<Call> = [:copy("site", "t"), :remove_all("site"), :rename("t", "site")]
  expect plan_of(tree, host, calls).changes
    == ["site", "site/conf", "site/out"].map(path => change(path, :folder, :folder))
}

test "a folder that ends where it began isn't listed, even if the one above it is new" {
  (tree, host, _) = with_site(each(LinkPolicy.all))
  expect plan_of(tree, host, [
    :rename("site", "t"),
    :make_folder("site"),
    :rename("t/conf", "site/conf"),
    :rename("t/out", "site/out"),
    :remove("t"),
  ]).changes == [change("site", :folder, :folder)]
}

test "links aren't followed, and an empty file isn't nothing" {
  (tree, _, site) = with_site(more: sources)
  expect plan_of(tree, site, [
    :remove("out"),
    :make_link("out", "conf"),
    write("out/b", ""),
  ]).changes == [change("conf/b", :nothing, file("")), change("out", :folder, :link("conf"))]
}

test "whole paths are sorted byte for byte, and not folder by folder" {
  (tree, _, site) = with_site(more: sources)
  paths = ["Z", "out-", "out.b", "out/a", "out0", "z", "é"]
  plan = plan_of(tree, site, paths.reversed().map(path => write(path, "")))
  expect plan.changes.map(listed => listed.path) == paths.map(path => "{path}")
}

test "a link differs if its fence has moved in from outside" {
  var (tree, host, site) = with_site(:may_point_outside, sources)
  with Folders = edit tree { host.make_link("site/key", "../secret") }
  expect plan_of(tree, site, [:read_link("key")]).changes == []
  expect plan_of(tree, site, [:rename("key", "k"), :rename("k", "key")]).changes
    == [change("key", :link("../secret"), :link("../secret"))]
}

test "a fence is compared by its path, and not by which folder it is" {
  var (tree, _, site) = with_site(each(LinkPolicy.all), sources)
  with Folders = edit tree { site.open_folder("out").make_link("l", "x") }

  // Another folder at the same path is the fence.
  var trial = tree.trial(site)
  dir = trial.dir()
  with Folders = edit trial {
    dir.remove_all("out")
    dir.make_folder("out")
    dir.open_folder("out").make_link("l", "x")
  }

  expect trial.plan().changes == [change("out", :folder, :folder)]

  // The same folder is the fence, a level further up.
  with Folders = edit tree {
    site.make_folder("up")
    site.rename("out", "up/out")
  }

  lifted = plan_of(tree, site, [
    :rename("up/out", "fence"),
    :rename("fence", "up"),
    :make_folder("up/out"),
    :rename("up/l", "up/out/l"),
  ])

  expect lifted.changes == [
    change("up", :folder, :folder),
    change("up/out", :folder, :folder),
    change("up/out/l", :link("x"), :link("x")),
  ]
}
