import capdir { Call, Folders, LinkPolicy, Plan }
import ./helpers { change, names_in, plan_of, text_at, with_site }

test "a plan lists two folders that were swapped, and is refused without them" {
  var (tree, _, site) = with_site(each(LinkPolicy.all))
  guest = tree.open_folder("site/out")
  plan = plan_of(tree, site, [
    :rename("conf/key", "out/key"),
    :rename("conf", "t"),
    :rename("out", "conf"),
    :rename("t", "out"),
  ])

  expect plan.changes == [change("conf", :folder, :folder), change("out", :folder, :folder)]
  expect tree.apply(site, Plan { ..plan, changes: [] }) == :changes_differ(["conf", "out"])
  with Folders = edit tree { expect names_in(guest, ".") == [] }

  expect tree.apply(site, plan) == :applied
  with Folders = edit tree { expect text_at(guest, "key") == "secret" }
}

test "a plan lists a folder that's removed and made again, and ends its handles" {
  var (tree, _, site) = with_site(each(LinkPolicy.all))
  guest = tree.open_folder("site/out")
  plan = plan_of(tree, site, [:remove("out"), :make_folder("out")])
  expect plan.changes == [change("out", :folder, :folder)]
  expect tree.apply(site, plan) == :applied
  with Folders = edit tree { expect guest.list(".") fails :root_removed }
}

test "a plan lists a folder that a rename replaces" {
  (tree, _, site) = with_site(each(LinkPolicy.all))
  expect plan_of(tree, site, [:make_folder("t"), :rename("t", "out")]).changes
    == [change("out", :folder, :folder)]
}

test "under a folder that's replaced by its copy, a plan lists the folders and no file" {
  (tree, host, _) = with_site(each(LinkPolicy.all))
  calls: List<Call> = [:copy("site", "t"), :remove_all("site"), :rename("t", "site")]
  expect plan_of(tree, host, calls).changes
    == ["site", "site/conf", "site/out"].map(path => change(path, :folder, :folder))
}

test "a folder that ends where it began isn't listed, even if the one above it is new" {
  (tree, host, _) = with_site(each(LinkPolicy.all))
  expect plan_of(tree, host, [
    :rename("site", "t"),
    :make_folder("site"),
    :rename("t/conf", "site/conf"),
    :rename("t/out", "site/out"),
    :remove("t"),
  ]).changes == [change("site", :folder, :folder)]
}
