import capdir { Applying, Dir, Folders, Planning, Tree }
import tasks
import ./helpers { jailed, names_in, plan_of, sources, text_at, with_site, write }

// Moves one folder into another, and then tries to write above it. Other tasks run in between.
fn nest(dir: Dir, inner: Str, outer: Str) -> Bool {
  {
    handle = dir.open_folder(inner)
    _ = tasks.yield_now()
    dir.rename(inner, "{outer}/{inner}")
    _ = tasks.yield_now()
    handle.write("../../../secret", "mine")
  } catch :missing {
    return false
  }

  true
}

fn race(dir: Dir) {
  dir.make_folder("a")
  dir.make_folder("b")
  (a_moved, b_moved) = tasks.all(() => nest(dir, "a", "b"), () => nest(dir, "b", "a"))
  expect a_moved != b_moved
  expect text_at(dir, if a_moved { "b/a/secret" } else { "a/b/secret" }) == "mine"
}

test "of two tasks that each move a folder into the other, just one succeeds" {
  var (tree, host, jail) = jailed()
  with Folders = edit tree {
    simulate(only: [], () => race(jail))
    expect names_in(host, ".") == ["jail", "secret"] and text_at(host, "secret") == "keep out"
  }
}

test "a trial records the calls of several tasks in the order that they happened" {
  var (tree, _, jail) = jailed()
  var trial = tree.trial(jail)
  dir = trial.dir()
  with Folders = edit trial { simulate(only: [], () => race(dir)) }
  expect tree.replay(jail, trial.steps()) == trial.outcomes()
}

fn write_slowly(dir: Dir, paths: [Str]) {
  for path in paths {
    dir.write(path, path)
    _ = tasks.yield_now()
  }
}

test "a plan that's taken while tasks use the trial is of one moment" {
  var (tree, _, site) = with_site(more: sources), trial = tree.trial(site)
  dir = trial.dir()
  owner = trial.owner()
  (_, _, plan) = with Folders, Planning = edit trial {
    simulate(
      only: [],
      () => tasks.all(
        () => write_slowly(dir, ["a", "b", "c"]),
        () => write_slowly(dir, ["d", "e", "f"]),
        () => {
          _ = tasks.yield_now()
          owner.plan()
        },
      ),
    )
  }

  expect plan.changes.map(change => change.path)
    == plan.steps.map(step => "{step.call.path()}").sorted()
  expect tree.apply(site, plan) == :applied
}

test "of two plans that clash just one applies, and no task sees any part of one alone" {
  var (tree, _, site) = with_site(more: sources)
  first = plan_of(tree, site, [write("out/a", "1"), write("out/b", "1"), write("src/x", "a")])
  second = plan_of(tree, site, [write("out/c", "2"), write("out/d", "2"), write("src/x", "c")])
  owner = tree.owner()
  with Folders, Applying = edit tree {
    (one, other, _) = simulate(
      only: [],
      () => tasks.all(
        () => owner.apply(site, first),
        () => owner.apply(site, second),
        () => {
          for _ in 0..4 {
            expect ["", "a b", "c d"].has(names_in(site, "out").join(" "))
            _ = tasks.yield_now()
          }
        },
      ),
    )

    expect (if one is :applied { other } else { one }) == :changes_differ(["src/x"])
    expect (if one is :applied { one } else { other }) == :applied
    expect names_in(site, "out") == if one is :applied { ["a", "b"] } else { ["c", "d"] }
  }
}

// Returns whether this task's copy was the one that was made.
fn publishes(dir: Dir, path: Str) -> Bool {
  _ = tasks.yield_now()
  dir.copy(path, "out/live") catch :exists { return false }
  true
}

test "of two copies to one path just one is made, and no task sees any part of one alone" {
  var (tree, _, site) = with_site(more: sources)
  with Folders = edit tree {
    (src_won, conf_won, _) = simulate(
      only: [],
      () => tasks.all(
        () => publishes(site, "src"),
        () => publishes(site, "conf"),
        () => {
          for _ in 0..4 {
            if names_in(site, "out") != [] {
              expect ["x y", "key"].has(names_in(site, "out/live").join(" "))
            }

            _ = tasks.yield_now()
          }
        },
      ),
    )

    expect src_won != conf_won
    expect names_in(site, "out/live") == names_in(site, if src_won { "src" } else { "conf" })
  }
}

test "a plugin can't take or apply a plan as the owner of a tree of its own" {
  var (tree, _, site) = with_site(more: sources), trial = tree.trial(site)
  plan = plan_of(tree, site, [write("a", "A")])
  own = Tree.new(:stay_inside)
  stranger = each(own.owner(), own.trial(own.root()).owner())
  with Planning = edit trial { expect stranger.plan() fails :unknown_handle }
  with Folders, Applying = edit tree {
    expect stranger.apply(site, plan) fails :unknown_handle
    expect site.read("a") fails :missing
  }
}
