import capdir { Folders, LinkPolicy }
import ./helpers { jailed, names_in, text_at, with_site }

test "a handle goes along with its folder, and sees nothing of the new surroundings" {
  var (tree, host, jail) = jailed()
  with Folders = edit tree {
    host.make_folder("vault")
    host.write("vault/gold", "1")
    host.rename("jail", "vault/cell")
    expect text_at(jail, "../file") == "hello"
    expect jail.read("../gold") fails :missing
  }
}

test "a folder that's moved out is lost to its old parent's handle" {
  var (tree, host, jail) = jailed()
  with Folders = edit tree {
    sub = jail.open_folder("sub")
    host.rename("jail/sub", "free")
    expect jail.list("sub") fails :missing
    expect sub.read(each("../secret", "../file")) fails :missing
  }
}

test "a rename can't carry anything out, or bring anything in" {
  var (tree, host, jail) = jailed()
  with Folders = edit tree {
    expect jail.rename("../secret", "loot") fails :missing
    jail.rename("file", "../../smuggled")
    expect names_in(host, ".") == ["jail", "secret"]
    expect names_in(jail, ".") == ["smuggled", "sub"]
  }
}

test "a folder can't be moved into itself, even by way of a link" {
  var (tree, host, _) = jailed()
  with Folders = edit tree {
    host.make_link("door", "jail/sub")
    expect host.rename(
      "jail",
      each("jail/x", "jail/sub", "jail/sub/x", "door/x"),
    ) fails :into_itself
    expect host.rename(".", "x") fails :no_name
    expect host.rename("secret", "jail/..") fails :no_name
  }
}

test "a rename replaces only an entry of a like kind, and nothing under it" {
  var (tree, host, jail) = jailed()
  with Folders = edit tree {
    sub = jail.open_folder("sub")
    host.make_folder("spare")
    expect host.rename("spare", "secret") fails :not_a_folder
    expect host.rename("secret", "spare") fails :not_a_file
    expect host.rename(each("spare", "jail/sub"), "jail") fails :not_empty

    host.rename("jail", "./jail")
    host.rename("secret", "jail/file")
    host.rename("spare", "jail/sub")
    expect names_in(host, ".") == ["jail"] and text_at(jail, "file") == "keep out"
    expect sub.list(".") fails :root_removed
  }
}

test "where links stay inside, a rename can't lift one until it points outside" {
  var (tree, _, jail) = jailed(:stay_inside)
  with Folders = edit tree {
    jail.make_folder("sub/deep")
    jail.make_link("sub/deep/out", "../../secret")
    expect jail.rename(each("sub/deep", "sub/deep/out"), "lifted") fails :link_outside
    jail.rename("sub/deep", "sub/beside")
  }
}

test "where links stay inside, a wider handle's link to the outside can't be given a new path" {
  var (tree, host, jail) = jailed(:stay_inside)
  with Folders = edit tree {
    host.make_link("jail/settings", "../secret")
    host.make_link("jail/sub/settings", "../../secret")
    expect jail.rename(each("settings", "sub"), "out") fails :link_outside

    // One level down, the same target is inside.
    jail.rename("settings", "sub/out")
  }
}

test "where links may point outside, one that a rename has lifted is refused" {
  var (tree, _, jail) = jailed(:may_point_outside)
  with Folders = edit tree {
    jail.make_link("sub/out", "../secret")
    jail.rename("sub/out", "out")
    expect jail.read("out") fails :link_outside
  }
}

test "a plugin can still change a folder that the host renamed out, but not one that it copied" {
  var (tree, host, site) = with_site(each(LinkPolicy.all))
  with Folders = edit tree {
    out = site.open_folder("out")
    out.write("page", "good")
    host.copy("site/out", "kept")
    host.rename("site/out", "pub")
    host.remove_all("site")

    expect site.list(".") fails :root_removed
    out.write("page", "evil")
    expect text_at(host, "pub/page") == "evil" and text_at(host, "kept/page") == "good"
  }
}
