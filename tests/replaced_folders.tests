import capdir { Call, Folders, LinkPolicy, Plan }
import json { Json }
import ./helpers { change, names_in, plan_of, text_at, with_guest }

test "a plan lists two folders that were swapped, and is refused without them" {
  var (tree, _, site, guest) = with_guest(each(LinkPolicy.all))
  plan = plan_of(tree, site, [
    :rename("conf/key", "uploads/key"),
    :rename("conf", "t"),
    :rename("uploads", "conf"),
    :rename("t", "uploads"),
  ])

  expect plan.changes == [change("conf", :folder, :folder), change("uploads", :folder, :folder)]
  expect tree.apply(site, Plan { ..plan, changes: [] }) == :changes_differ(["conf", "uploads"])
  with Folders = edit tree { expect names_in(guest, ".") == [] }

  expect tree.apply(site, plan) == :applied
  with Folders = edit tree { expect text_at(guest, "key") == "secret" }
}

test "a plan lists a folder that's removed and made again, and ends its handles" {
  var (tree, _, site, guest) = with_guest(each(LinkPolicy.all))
  plan = plan_of(tree, site, [:remove("uploads"), :make_folder("uploads")])
  expect plan.changes == [change("uploads", :folder, :folder)]
  expect tree.apply(site, plan) == :applied
  with Folders = edit tree { expect guest.list(".") fails :root_removed }
}

test "a plan lists a folder that a rename replaces" {
  (tree, _, site, _) = with_guest(each(LinkPolicy.all))
  expect plan_of(tree, site, [:make_folder("t"), :rename("t", "uploads")]).changes
    == [change("uploads", :folder, :folder)]
}

test "under a folder that's replaced by its copy, a plan lists the folders and no file" {
  (tree, host, _, _) = with_guest(each(LinkPolicy.all))
  calls: List<Call> = [:copy("site", "t"), :remove_all("site"), :rename("t", "site")]
  expect plan_of(tree, host, calls).changes
    == ["site", "site/conf", "site/uploads"].map(path => change(path, :folder, :folder))
}

test "a folder that ends where it began isn't listed, even if the one above it is new" {
  (tree, host, _, _) = with_guest(each(LinkPolicy.all))
  expect plan_of(tree, host, [
    :rename("site", "t"),
    :make_folder("site"),
    :rename("t/conf", "site/conf"),
    :rename("t/uploads", "site/uploads"),
    :remove("t"),
  ]).changes == [change("site", :folder, :folder)]
}

data Saved { plan: Plan }
Saved is Json

// This is as it was saved when plans didn't list such folders.
const old_plan = [
  `{"plan":{"steps":[{"call":{"remove":"uploads"}},{"call":{"make_folder":"uploads"}}],`,
  `"outcomes":[{"ok":"done"},{"ok":"done"}],"changes":[]}}`,
].join("")

test "an old plan that leaves out a replaced folder still opens, and is refused" {
  var (tree, _, site, guest) = with_guest(each(LinkPolicy.all))
  expect tree.apply(site, json.decode<Saved>(old_plan).plan) == :changes_differ(["uploads"])
  with Folders = edit tree { expect names_in(guest, ".") == [] }
}
