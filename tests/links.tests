import capdir { Folders, LinkPolicy }
import ./helpers { jailed, names_in, text_at, with_site }

test "a link that stays inside is followed under either policy" {
  var (tree, _, jail) = jailed(each(LinkPolicy.all))
  with Folders = edit tree {
    jail.make_link("sub/up", "..")
    expect text_at(jail, "sub/up/file") == "hello"
    expect names_in(jail.open_folder("sub/up"), ".") == ["file", "sub"]
    expect jail.read_link("sub/up") == ".."
    expect jail.read_link("file") fails :not_a_link
  }
}

test "a write goes through a dangling link, but nothing is made in its place" {
  var (tree, _, jail) = jailed()
  with Folders = edit tree {
    jail.make_link("later", "sub/new")
    expect jail.read("later") fails :missing
    expect jail.make_folder("later") fails :exists
    expect jail.make_link("later", "file") fails :exists

    jail.write("later", "now")
    expect text_at(jail, "sub/new") == "now"
  }
}

test "a link to the outside can be made where that's allowed, but no handle follows it" {
  var (tree, host, jail) = jailed(:may_point_outside)
  with Folders = edit tree {
    jail.make_link("out", "../secret")
    expect jail.read("out") fails :link_outside
    expect jail.write("out", "mine") fails :link_outside
    expect host.read("jail/out") fails :link_outside
  }
}

test "where links stay inside, one to the outside can't be made" {
  var (tree, _, jail) = jailed(:stay_inside)
  with Folders = edit tree {
    jail.make_link("sub/up", "..")
    expect jail.make_link(
      "out",
      each("../secret", "/secret", "sub/up/../secret"),
    ) fails :link_outside
    expect jail.make_link("sub/up/out", "../secret") fails :link_outside
    expect names_in(jail, ".") == ["file", "sub"]
  }
}

test "where links stay inside, one can't be made that leaves by way of a wider handle's link" {
  var (tree, host, jail) = jailed(:stay_inside)
  with Folders = edit tree {
    host.make_link("jail/up", "..")
    host.make_link("jail/alias", "up")
    host.make_link("jail/latest", "file")
    expect jail.make_link("out.txt", each("up/secret", "up", "alias/secret")) fails :link_outside
    expect jail.make_link("sub/out.txt", "../up/secret") fails :link_outside

    host.write("jail/out.txt", "output")
    expect text_at(host, "secret") == "keep out"

    jail.make_link("fine", "latest")
    expect text_at(host, "jail/fine") == "hello"
  }
}

test "where links stay inside, one can be made that a fence on its way will hold" {
  var (tree, host, jail) = jailed(:stay_inside)
  with Folders = edit tree {
    // This fence is the handle's own root.
    host.make_link("jail/up", "..")
    jail.make_link("here", ".")
    jail.make_link("out", "here/up/file")
    expect text_at(host, "jail/out") == "hello"

    // This one is below the handle's root.
    jail.write("sub/file", "page")
    jail.make_link("sub/key", "../file")
    host.rename("jail/sub", "site")
    host.make_link("alias", "site/key")
    expect text_at(host, "alias") == "page"
  }
}

test "where links stay inside, a wider handle's link resolves inside a narrower one" {
  var (tree, host, jail) = jailed(:stay_inside)
  with Folders = edit tree {
    host.make_link("jail/out", "../secret")
    expect jail.read("out") fails :missing
    jail.write("out", "mine")
    expect text_at(host, "secret") == "keep out" and text_at(host, "jail/secret") == "mine"
  }
}

test "a link's target has to be well formed" {
  var (tree, _, jail) = jailed(each(LinkPolicy.all))
  with Folders = edit tree {
    expect jail.make_link("bad", each("", "..\0")) fails :invalid_path
  }
}

test "a link's target may have 4,095 bytes, and no more" {
  var (tree, _, site) = with_site(each(LinkPolicy.all))
  too_long = each("a".repeat(4096), "é".repeat(2048), "/{"a".repeat(4095)}")
  with Folders = edit tree {
    site.make_link("l", "l{"/.".repeat(2047)}")
    expect site.read_link("l").size == 4095
    expect site.read("l") fails :link_loop

    expect site.make_link("m", too_long) fails :invalid_path
    expect site.make_link("conf", too_long) fails :exists
    expect site.make_link("nope/m", too_long) fails :missing
    expect names_in(site, ".") == ["conf", "l", "out"]
  }
}

test "the paths that calls are given have no such limit" {
  var (tree, _, site) = with_site(each(LinkPolicy.all))
  long = "a".repeat(5000)
  with Folders = edit tree {
    site.make_link(long, "conf")
    site.rename(long, "{long}b")
    expect text_at(site, "{"./".repeat(5000)}{long}b/key") == "secret"
  }
}
