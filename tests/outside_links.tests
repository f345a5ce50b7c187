// Under :may_point_outside, a plugin can make a link to anywhere, but no handle follows it out of
// the plugin's folder.
import capdir { Folders }
import ./helpers { jailed, text_at }

test "a plugin's link can't widen the next handle, but can still be read and removed" {
  var (tree, host, jail) = jailed(:may_point_outside)
  with Folders = edit tree { jail.make_link("work", "..") }
  expect tree.open_folder("jail/work") fails :link_outside
  with Folders = edit tree {
    expect host.list("jail/work") fails :link_outside
    expect host.read_link("jail/work") == ".."
    expect host.remove("jail/work") succeeds
  }
}

test "the host can't read or write outside through a plugin's link, even on a snapshot" {
  var (tree, host, jail) = jailed(:may_point_outside)
  with Folders = edit tree {
    jail.make_link("log", "../secret")
    expect host.read("jail/log") fails :link_outside
    expect host.write("jail/log", "output") fails :link_outside
    expect text_at(host, "secret") == "keep out"
  }

  var snapshot = tree.snapshot()
  top = snapshot.root()
  with Folders = edit snapshot { expect top.read("jail/log") fails :link_outside }
}

test "a plugin's link is refused if it climbs out of a folder that the host has collected" {
  var (tree, host, jail) = jailed(:may_point_outside)
  with Folders = edit tree {
    jail.write("secret", "mine")
    jail.make_folder("out")
    jail.make_link("out/page", "../secret")
    expect text_at(host, "jail/out/page") == "mine"
    host.rename("jail/out", "site")
    expect host.read("site/page") fails :link_outside
  }
}

test "a plugin's link can be renamed in its folder, but not taken out alone" {
  var (tree, host, jail) = jailed(:may_point_outside)
  with Folders = edit tree {
    jail.make_link("a", "b")
    expect host.rename("jail/a", "a") fails :link_outside
    expect host.rename("jail/a", "jail/c") succeeds
  }
}

test "a link of the host's leads out, unless a plugin has linked to it or moved it" {
  var (tree, host, jail) = jailed(:may_point_outside)
  with Folders = edit tree {
    host.make_folder("shared")
    host.write("shared/f", "F")
    host.make_link("jail/lib", "../shared")
    expect text_at(host, "jail/lib/f") == "F"
    expect jail.read("lib/f") fails :link_outside

    jail.make_link("x", "lib")
    expect host.read("jail/x/f") fails :link_outside

    jail.rename("lib", "lib2")
    expect host.read("jail/lib2/f") fails :link_outside
  }
}

test "the host's own dot-dot stays at the fence of a link that it has followed" {
  var (tree, host, jail) = jailed(:may_point_outside)
  with Folders = edit tree {
    jail.write("secret", "mine")
    jail.make_link("e", ".")
    expect text_at(host, "jail/e/../secret") == "mine"
    expect text_at(host, "jail/../secret") == "keep out"
  }
}

test "a link that a replay makes is fenced too" {
  var (tree, host, jail) = jailed(:may_point_outside)
  var trial = tree.trial(jail)
  dir = trial.dir()
  with Folders = edit trial { dir.make_link("work", "..") }
  expect tree.replay(jail, trial.steps()) == [:ok(:done)]
  with Folders = edit tree { expect host.list("jail/work") fails :link_outside }
}

test "a link that climbs above its fence is refused, even if it would come back in" {
  var (tree, host, jail) = jailed(:may_point_outside)
  with Folders = edit tree {
    jail.write("file", "mine")
    jail.make_link("back", "../jail/file")
    expect host.read("jail/back") fails :link_outside
  }
}

test "a trial has the tree's fences, and fences the links that are made on it" {
  var (tree, host, jail) = jailed(:may_point_outside)
  with Folders = edit tree { jail.make_link("before", "../secret") }
  var trial = tree.trial(host)
  top = trial.dir()
  with Folders = edit trial {
    top.open_folder("jail").make_link("during", "../secret")
    expect top.read(each("jail/before", "jail/during")) fails :link_outside
  }
}
