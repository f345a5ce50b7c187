import capdir { Folders, LinkPolicy, Step, Touched }
import ./helpers { change, file, jailed, names_in, text_at, with_site }

test "a trial tells where calls really led, and leaves the tree alone" {
  var (tree, host, jail) = jailed()
  with Folders = edit tree { host.make_link("jail/shortcut", "sub") }
  var trial = tree.trial(jail)
  dir = trial.dir()
  with Folders = edit trial {
    _ = dir.list("..")
    dir.open_folder("shortcut").write("../out", dir.read("../file"))
    dir.rename("file", "shortcut/old")
    dir.write("sub/out", "again")
    expect dir.remove("../secret") fails :missing
  }

  expect trial.touched()
    == Touched { read: [".", "file", "sub"], changed: ["file", "sub/old", "sub/out"] }
  expect trial.steps().last() == Step { call: :remove("../secret") }
  expect trial.outcomes().last() == :refused(:missing)
  with Folders = edit tree { expect names_in(jail, "sub") == [] }
}

test "a file that's read under another name has its old folder among the paths read" {
  var (tree, _, site) = with_site(each(LinkPolicy.all)), trial = tree.trial(site)
  dir = trial.dir()
  with Folders = edit trial {
    dir.rename("conf", "t")
    expect text_at(dir, "t/key") == "secret"
    dir.rename("t", "conf")
  }

  expect trial.touched() == Touched { read: ["conf", "t", "t/key"], changed: ["conf", "t"] }
  plan = trial.plan()
  expect plan.changes == [] and tree.apply(site, plan) == :applied
}

test "a rename reads its source only if it succeeds" {
  var (tree, _, site) = with_site(each(LinkPolicy.all)), trial = tree.trial(site)
  dir = trial.dir()
  with Folders = edit trial {
    dir.rename("conf/key", "k")
    expect dir.rename("nope", "x") fails :missing
    expect dir.rename("out", "k") fails :not_a_folder
  }

  expect trial.touched() == Touched { read: ["conf/key"], changed: ["conf/key", "k"] }
}

test "a trial tells where a copy's paths really led, and a refused one touches nothing" {
  var (tree, host, _) = with_site(each(LinkPolicy.all), [:make_link("site/latest", "conf")])
  var trial = tree.trial(host)
  dir = trial.dir()
  with Folders = edit trial {
    dir.copy("site/latest/key", "site/latest/old")
    expect dir.copy("site/out", "site") fails :exists
  }

  expect trial.touched() == Touched { read: ["site/conf/key"], changed: ["site/conf/old"] }
  expect tree.replay(host, trial.steps()) == [:ok(:done), :refused(:exists)]
}

test "a folder that was touched stands for what's under it, which a plan spells out" {
  var (tree, _, site) = with_site(each(LinkPolicy.all)), trial = tree.trial(site)
  dir = trial.dir()
  with Folders = edit trial {
    dir.rename("conf", "conf")
    dir.remove_all("conf")
  }

  expect trial.touched() == Touched { read: ["conf"], changed: ["conf"] }
  expect trial.plan().changes
    == [change("conf", :folder, :nothing), change("conf/key", file("secret"), :nothing)]
}

test "a link that's made again the same is no change, and a write through it changes its target" {
  var (tree, _, site) = with_site(each(LinkPolicy.all))
  with Folders = edit tree { site.make_link("out/log", "../conf/key") }
  var trial = tree.trial(site)
  dir = trial.dir()
  with Folders = edit trial {
    dir.remove("out/log")
    dir.make_link("out/log", "../conf/key")
  }

  expect trial.plan().changes == []
  with Folders = edit trial { dir.write("out/log", "done") }
  expect trial.plan().changes == [change("conf/key", file("secret"), file("done"))]
  expect trial.touched() == Touched { read: [], changed: ["conf/key", "out/log"] }
}

test "a trial and its tree refuse each other's handles, and such a call isn't recorded" {
  var (tree, host, jail) = jailed()
  var trial = tree.trial(jail)
  dir = trial.dir()
  with Folders = edit trial { expect host.remove("file") fails :unknown_handle }
  with Folders = edit tree { expect dir.remove("file") fails :unknown_handle }
  expect trial.steps() == [] and trial.outcomes() == []
  expect tree.trial(dir) fails :unknown_handle
}

test "a handle whose folder was removed can't start a trial" {
  var (tree, host, jail) = jailed()
  with Folders = edit tree { host.remove_all("jail") }
  expect tree.trial(jail) fails :root_removed
}
