import bytes { Bytes }
import capdir { Call, Dir, Entry, Folders, LinkPolicy, Outcome, Plan, Step, Touched, Tree }
import json { Json }
import ./helpers { change, file, names_in, text_at }

// Returns a tree with `site/v1/page`, an empty `site/empty` and the link `site/latest` to `v1`,
// under each policy. With it comes the handle for the top.
fn published() -> (Tree, Dir) {
  var tree = Tree.new(each(LinkPolicy.all))
  host = tree.root()
  with Folders = edit tree {
    for folder in ["site", "site/v1", "site/empty"] { host.make_folder(folder) }
    host.write("site/v1/page", "hi")
    host.make_link("site/latest", "v1")
  }

  (tree, host)
}

fn expect_as_published(host: Dir, site: Str) {
  expect host.list(site) == [
    Entry { name: "empty", kind: :folder },
    Entry { name: "latest", kind: :link },
    Entry { name: "v1", kind: :folder },
  ]

  expect host.read_link("{site}/latest") == "v1" and names_in(host, "{site}/empty") == []
  expect names_in(host, "{site}/v1") == ["page"] and text_at(host, "{site}/v1/page") == "hi"
}

test "a file's copy has its bytes, and is written separately" {
  var (tree, host) = published()
  with Folders = edit tree {
    host.copy("site/v1/page", "note")
    expect text_at(host, "note") == "hi"
    host.write("note", "bye")
    expect text_at(host, "site/v1/page") == "hi"
  }
}

test "a folder is copied with all that's under it, and its links lead into the copy" {
  var (tree, host) = published()
  with Folders = edit tree {
    host.copy("site", "backup")
    for folder in ["site", "backup"] { expect_as_published(host, folder) }
    host.write("site/v1/page", "new")
    expect text_at(host, "backup/latest/page") == "hi"
  }
}

test "a link at the end of a path is copied as a link, and one on the way is followed" {
  var (tree, host) = published()
  with Folders = edit tree {
    host.copy("site/latest", "site/stable")
    expect host.read_link("site/stable") == "v1"
    host.copy("site/latest/page", "p")
    expect host.list(".")[0] == Entry { name: "p", kind: :file } and text_at(host, "p") == "hi"
  }
}

test "a handle stays with the original, and the copy outlives it" {
  var (tree, host) = published()
  with Folders = edit tree {
    v1 = host.open_folder("site/v1")
    host.copy("site", "backup")
    v1.write("page", "new")
    expect text_at(host, "site/v1/page") == "new" and text_at(host, "backup/v1/page") == "hi"

    host.remove_all("site")
    expect v1.list(".") fails :root_removed
    expect v1.copy("page", "again") fails :root_removed
    expect_as_published(host, "backup")
  }
}

test "removing a copy leaves the original" {
  var (tree, host) = published()
  with Folders = edit tree {
    host.copy("site", "backup")
    host.remove_all("backup")
    expect_as_published(host, "site")
  }
}

test "a copy is refused as a rename is, or if its path is taken, and then changes nothing" {
  var (tree, host) = published()
  with Folders = edit tree {
    expect host.copy("nope", "x") fails :missing
    expect host.copy("site", "nope/x") fails :missing
    expect host.copy(".", "x") fails :no_name
    expect host.copy("site", "site/latest/x") fails :into_itself
    expect host.copy("site", "site/empty") fails :into_itself
    expect host.copy("site", "site") fails :exists
    expect host.copy("site/v1", "site/empty") fails :exists
    expect host.copy("site/v1/page", "site/latest") fails :exists

    expect names_in(host, ".") == ["site"]
    expect_as_published(host, "site")
  }
}

test "a copy with two faults is refused for the one that a rename is" {
  var (tree, host) = published()
  (path, new_path, why) = each(
    ("", "/x", capdir.Error.invalid_path),
    ("nope", "/x", :absolute_path),
    (".", "site/v1/page/x", :not_a_folder),
    (".", "nope/x", :missing),
    ("nope", ".", :missing),
    ("nope", "site", :missing),
    ("site", "site/.", :no_name),
  )

  with Folders = edit tree {
    expect host.copy(path, new_path) fails why
    expect host.rename(path, new_path) fails why
  }
}

test "a copy can't bring anything in to a handle's folder, or take anything out" {
  var (tree, host) = published()
  with Folders = edit tree {
    v1 = host.open_folder("site/v1")
    expect v1.copy("../latest", "loot") fails :missing
    expect v1.copy("..", "loot") fails :no_name
    v1.copy("page", "../../smuggled")
    expect names_in(host, ".") == ["site"] and names_in(v1, ".") == ["page", "smuggled"]
  }
}

test "the refusal to put a folder in itself speaks of both moving and copying" {
  var (tree, host) = published()
  call = each(Call.copy("site", "site/x"), :rename("site", "site/x"))
  with Folders = edit tree {
    _ = Folders.call(host, call) catch e {
      expect "{e}" == "a folder can't be moved or copied into itself"
      expect "{Outcome.refused(e)}" == "refused(into_itself)"
      return
    }
  }

  panic("a folder can't go into itself")
}

data Saved { plan: Plan }
Saved is Json, Bytes

test "a copy is one step of a plan, which applies only while it would copy the same" {
  var (tree, host) = published()
  site = tree.open_folder("site")
  var trial = tree.trial(site)
  dir = trial.dir()
  with Folders = edit trial { dir.copy("v1", "v2") }
  expect trial.touched() == Touched { read: ["v1"], changed: ["v2"] }

  plan = trial.plan()
  expect plan.steps == [Step { call: :copy("v1", "v2") }]
  expect "{plan.steps[0]}" == `copy("v1", "v2")`
  expect plan.changes == [change("v2", :nothing, :folder), change("v2/page", :nothing, file("hi"))]

  opened = json.decode<Saved>(json.encode(Saved { plan })).plan
  expect bytes.try_decode<Saved>(bytes.encode(Saved { plan }))?.plan == opened
  with Folders = edit tree { host.write("site/v1/page", "new") }
  expect tree.apply(site, opened) == :changes_differ(["v2/page"])
  with Folders = edit tree {
    expect host.list("site/v2") fails :missing
    host.write("site/v1/page", "hi")
  }

  expect tree.apply(site, opened) == :applied
  with Folders = edit tree { expect text_at(host, "site/v2/page") == "hi" }
}

test "a trial tells where a copy's paths really led, and a refused one touches nothing" {
  var (tree, host) = published(), trial = tree.trial(host)
  dir = trial.dir()
  with Folders = edit trial {
    dir.copy("site/latest/page", "site/latest/old")
    expect dir.copy("site/empty", "site") fails :exists
  }

  expect trial.touched() == Touched { read: ["site/v1/page"], changed: ["site/v1/old"] }
  expect tree.replay(host, trial.steps()) == [:ok(:done), :refused(:exists)]
}
