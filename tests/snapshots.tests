import capdir { Folders }
import ./helpers { jailed, text_at }

test "a snapshot and its tree change separately" {
  var (tree, _, jail) = jailed()
  var snapshot = tree.snapshot()
  snapshot_jail = snapshot.open_folder("jail")
  with Folders = edit tree { jail.write("file", "changed") }
  with Folders = edit snapshot {
    expect text_at(snapshot_jail, "file") == "hello"
    snapshot_jail.remove("file")
  }

  with Folders = edit tree { expect text_at(jail, "file") == "changed" }
}

test "a handle from a snapshot doesn't open the folder that has the same id in the tree" {
  var (tree, host, jail) = jailed()
  var snapshot = tree.snapshot()
  snapshot_jail = snapshot.open_folder("jail")
  kept = with Folders = edit snapshot {
    expect jail.list(".") fails :unknown_handle
    snapshot_jail.make_folder("mine")
    snapshot_jail.open_folder("mine")
  }

  with Folders = edit tree {
    host.make_folder("vault")
    expect kept.list(".") fails :unknown_handle
  }
}
