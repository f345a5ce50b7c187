// A copy can't free a link from its fence, or make one that its handle couldn't have moved there.
import capdir { Dir, Folders, LinkPolicy }
import ./helpers { jailed, names_in, text_at, with_site }

// This link climbs above its fence on the way to `secret`, so it's refused, or held and dangling.
fn expect_stopped(host: Dir, path: Str, policy: LinkPolicy) {
  why = if policy is :stay_inside { capdir.Error.missing } else { :link_outside }
  expect host.read(path) fails why
}

test "a plugin's links stay in the copy of its output that the host publishes" {
  policy = each(LinkPolicy.all)
  var (tree, host, jail) = jailed(policy)
  with Folders = edit tree {
    jail.write("secret", "mine")
    jail.write("sub/v1", "page")
    jail.make_link("sub/latest", "v1")
    jail.make_link("sub/key", "../secret")
    host.copy("jail/sub", "site")
    expect text_at(host, "site/latest") == "page" and host.read_link("site/key") == "../secret"
    expect_stopped(host, "site/key", policy)

    // The original still has the plugin's whole folder as its fence.
    expect text_at(host, "jail/sub/key") == "mine"
  }
}

test "a link that climbs out of a copy reads another file if it's held, and is otherwise refused" {
  policy = each(LinkPolicy.all)
  var (tree, host, site) = with_site(policy)
  with Folders = edit tree {
    site.write("data", "far")
    site.write("out/data", "near")
    site.make_link("out/up", "../data")
    host.copy("site/out", "pub")
    expect text_at(host, "site/out/up") == "far"
    if policy is :stay_inside {
      expect text_at(host, "pub/up") == "near"
    } else {
      expect host.read("pub/up") fails :link_outside
    }
  }
}

test "a fence that's copied holds the copy's links, even once the original has gone" {
  policy = each(LinkPolicy.all)
  var (tree, host, jail) = jailed(policy)
  with Folders = edit tree {
    jail.make_link("sub/key", "../up/secret")
    jail.make_link("sub/page", "../file")
    host.make_link("jail/up", "..")
    host.make_folder("cells")
    host.rename("jail", "cells/jail")
    host.write("cells/secret", "beside")

    host.copy("cells", "backup")
    host.remove_all("cells")
    expect text_at(host, "backup/jail/sub/page") == "hello"
    expect text_at(host, "backup/jail/up/secret") == "beside"
    expect_stopped(host, "backup/jail/sub/key", policy)
  }
}

test "a plugin's link can be copied within its folder, but not out of it alone" {
  policy = each(LinkPolicy.all)
  var (tree, host, jail) = jailed(policy)
  with Folders = edit tree {
    jail.make_link("result", "up/secret")
    host.make_link("jail/up", "..")
    expect host.copy("jail/result", "result") fails :link_outside
    expect host.copy("jail/result", "secret") fails :exists
    expect names_in(host, ".") == ["jail", "secret"]

    host.copy("jail/result", "jail/again")
    expect_stopped(host, "jail/again", policy)
  }
}

test "a plugin's copy of a link of the host's is fenced, and the original isn't" {
  policy = each(LinkPolicy.all)
  var (tree, host, jail) = jailed(policy)
  with Folders = edit tree {
    host.make_link("jail/up", "..")
    host.make_link("jail/sub/log", "../up/secret")
    (path, new_path, link) = each(("sub/log", "sub/out", "sub/out"), ("sub", "out", "out/log"))
    jail.copy(path, new_path)
    expect_stopped(host, "jail/{link}", policy)
    expect text_at(host, "jail/sub/log") == "keep out"
  }
}

test "the host's copy of its own link leads where it's written" {
  var (tree, host, _) = jailed(each(LinkPolicy.all))
  with Folders = edit tree {
    host.make_link("jail/settings", "../secret")
    host.copy("jail", "cell")
    expect text_at(host, "cell/settings") == "keep out"
  }
}

test "where links stay inside, nothing is copied if a link's copy would point outside" {
  var (tree, host, jail) = jailed(:stay_inside)
  with Folders = edit tree {
    jail.make_folder("sub/deep")
    jail.make_link("sub/deep/out", "../../secret")
    host.make_link("jail/settings", "../secret")
    expect jail.copy(each("sub/deep", "sub/deep/out", "settings"), "lifted") fails :link_outside
    expect names_in(jail, ".") == ["file", "settings", "sub"]
    jail.copy("sub/deep", "sub/beside")
  }
}

test "where links may point outside, such a link is copied, and refused when it's followed" {
  var (tree, host, jail) = jailed(:may_point_outside)
  target = each("../secret", "/secret")
  with Folders = edit tree {
    jail.make_link("sub/out", target)
    jail.copy("sub/out", "out")
    expect jail.read_link("out") == target
    expect host.read("jail/out") fails :link_outside
  }
}
