import capdir { Call, Folders }
import ./helpers { jailed, names_in, text_at }

test "remove takes a file, a link or an empty folder" {
  var (tree, host, jail) = jailed()
  with Folders = edit tree {
    expect host.remove("jail") fails :not_empty
    jail.make_link("link", "file")
    jail.remove("link")
    expect text_at(jail, "file") == "hello"

    jail.remove("file")
    jail.remove("sub")
    expect names_in(jail, ".") == []
    expect jail.remove("sub") fails :missing
  }
}

test "a handle can't remove its own folder" {
  var (tree, _, jail) = jailed()
  with Folders = edit tree {
    path = each(".", "..", "sub/..")
    expect jail.remove(path) fails :no_name
    expect jail.remove_all(path) fails :no_name
    expect jail.remove_all("../jail") fails :missing
  }
}

test "remove_all doesn't follow links" {
  var (tree, host, jail) = jailed(:may_point_outside)
  with Folders = edit tree {
    jail.make_link("sub/top", "../..")
    host.remove_all(each("jail", "jail/sub/top"))
    expect text_at(host, "secret") == "keep out"
  }
}

test "a handle whose folder was removed fails every call, even once the name is used again" {
  var (tree, host, jail) = jailed()
  with Folders = edit tree {
    sub = jail.open_folder("sub")
    host.remove_all("jail")
    for path in ["jail", "jail/sub", "jail/file"] { host.make_folder(path) }

    path = each(".", "..", "file", "")
    call = each(
      Call.read(path),
      :read_link(path),
      :list(path),
      :open_folder(path),
      :write(path, []),
      :make_folder(path),
      :make_link(path, "a"),
      :rename(path, "a"),
      :copy(path, "a"),
      :remove(path),
      :remove_all(path),
    )
    expect Folders.call(jail, call) fails :root_removed
    expect Folders.call(sub, call) fails :root_removed
  }
}
