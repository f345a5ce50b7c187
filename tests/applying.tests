import capdir { Folders, LinkPolicy, Plan, Step, Touched }
import ./helpers { change, file, names_in, plan_of, sources, text_at, with_site, write }

test "a plan applies despite other work, but only once" {
  var (tree, host, site) = with_site(more: sources), trial = tree.trial(site)
  dir = trial.dir()
  with Folders = edit trial {
    dir.write("tmp", "T")
    dir.rename("tmp", "out/a")
    dir.write("src/x", "1")
    dir.write("src/y", "3")
  }

  plan = trial.plan()
  with Folders = edit trial { dir.write("late", "L") }
  with Folders = edit tree {
    site.write("notes", "N")
    host.rename("site", "www")
  }

  expect tree.apply(site, plan) == :applied
  with Folders = edit tree {
    expect text_at(host, "www/out/a") == "T" and text_at(site, "src/y") == "3"
    expect names_in(site, ".") == ["conf", "notes", "out", "src"]
  }

  expect tree.apply(site, plan) == :changes_differ(["out/a", "src/y"])
}

test "a handle goes along with a folder that a plan moves" {
  var (tree, _, site) = with_site(more: sources)
  src = tree.open_folder("site/src")
  plan = plan_of(tree, site, [:rename("src", "lib"), write("src", "F")])
  expect tree.apply(site, plan) == :applied
  with Folders = edit tree {
    expect text_at(src, "x") == "1" and text_at(site, "src") == "F"
  }
}

test "an approved write can't be led elsewhere by a new link" {
  var (tree, _, site) = with_site(more: sources)
  plan = plan_of(tree, site, [write("out/key", "new")])
  with Folders = edit tree {
    site.remove("out")
    site.make_link("out", "conf")
  }

  expect tree.apply(site, plan) == :changes_differ(["conf/key", "out/key"])
  with Folders = edit tree { expect text_at(site, "conf/key") == "secret" }
}

test "a step that was refused has to be refused again, and a plan can be tried later" {
  var (tree, _, site) = with_site(more: sources)
  plan = plan_of(tree, site, [write("out/a", "A"), :remove("lock")])
  expect plan.outcomes[1] == :refused(:missing)
  with Folders = edit tree { site.write("lock", "") }
  expect tree.apply(site, plan) == :step_differs(1)
  with Folders = edit tree {
    expect names_in(site, "out") == [] and names_in(site, ".").has("lock")
    site.remove("lock")
  }

  expect tree.apply(site, plan) == :applied
}

test "a removal takes nothing that wasn't listed, and ends handles only once it's applied" {
  var (tree, _, site) = with_site(more: sources)
  src = tree.open_folder("site/src")
  plan = plan_of(tree, site, [:remove_all("src")])
  with Folders = edit tree { site.write("src/z", "Z") }
  expect tree.apply(site, plan) == :changes_differ(["src/z"])
  with Folders = edit tree {
    expect names_in(src, ".") == ["x", "y", "z"]
    site.remove("src/z")
  }

  expect tree.apply(site, plan) == :applied
  with Folders = edit tree { expect src.list(".") fails :root_removed }
}

test "a plan lists two folders that were swapped, and is refused without them" {
  var (tree, _, site) = with_site(each(LinkPolicy.all))
  guest = tree.open_folder("site/out")
  plan = plan_of(tree, site, [
    :rename("conf/key", "out/key"),
    :rename("conf", "t"),
    :rename("out", "conf"),
    :rename("t", "out"),
  ])

  expect plan.changes == [change("conf", :folder, :folder), change("out", :folder, :folder)]
  expect tree.apply(site, Plan { ..plan, changes: [] }) == :changes_differ(["conf", "out"])
  with Folders = edit tree { expect names_in(guest, ".") == [] }

  expect tree.apply(site, plan) == :applied
  with Folders = edit tree { expect text_at(guest, "key") == "secret" }
}

test "a plan lists a folder that's removed and made again, and ends its handles" {
  var (tree, _, site) = with_site(each(LinkPolicy.all))
  guest = tree.open_folder("site/out")
  plan = plan_of(tree, site, [:remove("out"), :make_folder("out")])
  expect plan.changes == [change("out", :folder, :folder)]
  expect tree.apply(site, plan) == :applied
  with Folders = edit tree { expect guest.list(".") fails :root_removed }
}

test "a copy is one step of a plan, which applies only while it would copy the same" {
  var (tree, host, site) = with_site(each(LinkPolicy.all))
  var trial = tree.trial(site)
  dir = trial.dir()
  with Folders = edit trial { dir.copy("conf", "spare") }
  expect trial.touched() == Touched { read: ["conf"], changed: ["spare"] }

  plan = trial.plan()
  expect plan.steps == [Step { call: :copy("conf", "spare") }]
  expect plan.changes
    == [change("spare", :nothing, :folder), change("spare/key", :nothing, file("secret"))]

  with Folders = edit tree { host.write("site/conf/key", "new") }
  expect tree.apply(site, plan) == :changes_differ(["spare/key"])
  with Folders = edit tree {
    expect host.list("site/spare") fails :missing
    host.write("site/conf/key", "secret")
  }

  expect tree.apply(site, plan) == :applied
  with Folders = edit tree { expect text_at(host, "site/spare/key") == "secret" }
}

test "a plan is refused once another has changed what it read" {
  var (tree, _, site) = with_site(more: sources)
  a = plan_of(tree, site, [:read("src/x"), write("out/a", "A")])
  b = plan_of(tree, site, [write("src/x", "9")])
  if each(true, false) {
    expect tree.apply(site, a) == :applied and tree.apply(site, b) == :applied
  } else {
    expect tree.apply(site, b) == :applied and tree.apply(site, a) == :step_differs(0)
  }
}

test "a fence moves only if the plan lists its link" {
  var (tree, host, site) = with_site(:may_point_outside, sources)
  with Folders = edit tree { host.make_link("site/key", "../secret") }
  plan = plan_of(tree, site, [:rename("key", "k"), :rename("k", "key")])
  expect tree.apply(site, Plan { ..plan, changes: [] }) == :changes_differ(["key"])
  with Folders = edit tree { expect text_at(host, "site/key") == "keep out" }

  expect tree.apply(site, plan) == :applied
  with Folders = edit tree { expect host.read("site/key") fails :link_outside }
}

test "even an empty plan needs a live handle for the same tree" {
  var (tree, host, site) = with_site(more: sources)
  trial = tree.trial(site)
  plan = trial.plan()
  expect plan == Plan { steps: [], outcomes: [], changes: [] }
  expect tree.apply(site, plan) == :applied
  expect tree.apply(trial.dir(), plan) fails :unknown_handle
  with Folders = edit tree { host.remove_all("site") }
  expect tree.apply(site, plan) fails :root_removed
}

test "a plan is refused if what it would overwrite has changed" {
  var (tree, _, site) = with_site(more: sources)
  plan = plan_of(tree, site, [write("src/x", "9")])
  with Folders = edit tree { site.write("src/x", "edited") }
  expect tree.apply(site, plan) == :changes_differ(["src/x"])
}

test "a plan that's written by hand reaches no further than its handle" {
  var (tree, host, site) = with_site(more: sources)
  peek = Plan {
    steps: [Step { call: :read("../secret") }],
    outcomes: [:ok(:contents(copy each("keep out", "a wrong guess").bytes))],
    changes: [],
  }

  expect tree.apply(site, peek) == :step_differs(0)

  var plan = plan_of(tree, site, [write("../secret", "mine")])
  plan.changes = [change("../secret", file("keep out"), file("mine"))]
  expect tree.apply(site, plan) == :changes_differ(["../secret", "secret"])
  with Folders = edit tree { expect text_at(host, "secret") == "keep out" }
}

test "a plan needs one outcome for each step" {
  var (tree, _, site) = with_site(more: sources)
  plan = plan_of(tree, site, [write("a", "A"), :read("a")])
  expect tree.apply(site, Plan { ..plan, outcomes: plan.outcomes[..1] }) == :step_differs(1)
  expect tree.apply(site, Plan { ..plan, outcomes: plan.outcomes + [:ok(:done)] })
    == :step_differs(2)
}

test "changes may be in any order, but none may be repeated or made up" {
  var (tree, _, site) = with_site(more: sources)
  plan = plan_of(tree, site, [write("a", "A"), write("b", "B")])
  extra = each(
    change("a", :nothing, file("A")),
    change("a", :nothing, file("harmless")),
    change("src/x", file("1"), file("1")),
    change("", :folder, :folder),
  )

  changes = each(plan.changes + [extra], [extra] + plan.changes)
  expect tree.apply(site, Plan { ..plan, changes }) == :changes_differ([extra.path])
  expect tree.apply(site, Plan { ..plan, changes: plan.changes.reversed() }) == :applied
}
