// Under :stay_inside, no link that a plugin makes or moves leads the host out of its folder, even
// where that couldn't be known at the time.
import capdir { Dir, Folders }
import ./helpers { jailed, text_at }

// The host writes to a path in the plugin's folder, which would be `secret` if nothing held it.
fn expect_held(host: Dir, jail: Dir, path: Str) {
  host.write(path, "output")
  expect text_at(host, "secret") == "keep out" and text_at(jail, "secret") == "output"
}

test "a dangling link can't be finished later so that it leads out" {
  var (tree, host, jail) = jailed(:stay_inside)
  with Folders = edit tree {
    host.make_link("jail/up", "..")
    jail.make_link("out.txt", "here/up/secret")
    jail.make_link("here", ".")
    expect_held(host, jail, "jail/out.txt")
  }
}

test "a link can't lie in wait for one that the host makes later" {
  var (tree, host, jail) = jailed(:stay_inside)
  with Folders = edit tree {
    jail.make_link("out.txt", "up/secret")
    host.make_link("jail/up", "..")
    expect_held(host, jail, "jail/out.txt")

    // The host's own link still leads where the host pointed it, unless a plugin's comes first.
    jail.make_link("here", ".")
    expect text_at(host, "jail/up/secret") == "keep out"
    expect text_at(host, "jail/here/up/secret") == "output"
  }
}

test "a link of the host's is held once a plugin has moved it, or its folder" {
  var (tree, host, jail) = jailed(:stay_inside)
  with Folders = edit tree {
    host.make_link("jail/up", "..")
    host.make_link("jail/sub/log", "../up/secret")
    (path, new_path, written) = each(("sub/log", "sub/out", "sub/out"), ("sub", "out", "out/log"))
    jail.rename(path, new_path)
    expect_held(host, jail, "jail/{written}")
  }
}

test "a plugin's link is still held after the host has renamed it, or the plugin's folder" {
  var (tree, host, jail) = jailed(:stay_inside)
  with Folders = edit tree {
    jail.make_link("draft", "up/secret")
    host.make_link("jail/up", "..")
    host.rename("jail/draft", "jail/out.txt")
    host.rename("jail", "cell")
    expect_held(host, jail, "cell/out.txt")
  }
}

test "a plugin can't free a link by making it in a subfolder, and moving it out" {
  var (tree, host, jail) = jailed(:stay_inside)
  with Folders = edit tree {
    host.make_link("jail/up", "..")
    jail.open_folder("sub").make_link("out.txt", "up/secret")
    expect jail.rename("sub/out.txt", "out.txt") fails :link_outside

    // It can move a link of its own anywhere in its folder.
    jail.make_link("sub/draft", "up/secret")
    jail.rename("sub/draft", "out.txt")
    expect_held(host, jail, "jail/out.txt")
  }
}

test "a plugin can't give a link of the host's a new path, by linking to its folder" {
  var (tree, host, jail) = jailed(:stay_inside)
  with Folders = edit tree {
    host.make_link("jail/sub/index.html", "../../secret")
    jail.make_link("out", "sub")
    expect_held(host, jail, "jail/out/index.html")
  }
}

test "a plugin's link can't make a dot-dot of the host's climb out" {
  var (tree, host, jail) = jailed(:stay_inside)
  with Folders = edit tree {
    jail.make_link("out", ".")
    expect_held(host, jail, "jail/out/../secret")
  }
}

test "a plugin's links are held in a folder that the host has taken out of the plugin's" {
  var (tree, host, jail) = jailed(:stay_inside)
  with Folders = edit tree {
    jail.write("sub/v1", "page")
    jail.make_link("sub/latest", "v1")
    jail.make_link("sub/key", "../secret")
    host.rename("jail/sub", "site")
    expect text_at(host, "site/latest") == "page"
    expect host.read("site/key") fails :missing
    expect_held(host, host.open_folder("site"), "site/key")
  }
}

test "a plugin's link can't be taken out of its folder alone" {
  var (tree, host, jail) = jailed(:stay_inside)
  with Folders = edit tree {
    jail.make_link("result", "secret")
    expect host.rename("jail/result", "result") fails :link_outside
    expect host.read("result") fails :missing
  }
}
