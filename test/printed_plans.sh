#!/bin/sh
# Prints what trials recorded, and the answers to their plans, from a program that has added the
# package.
set -u
. test/support/host.sh

cat >src/main.stet <<'END'
import local/capdir { Folders, Tree, Trial }

fn trial_of_writes(paths: [Str], bytes: [u8]) -> Trial {
  tree = Tree.new(:stay_inside)
  var trial = tree.trial(tree.root())
  dir = trial.dir()
  with Folders = edit trial {
    for path in paths { dir.write(path, bytes) }
  }

  trial
}

fn main() {
  var tree = Tree.new(:stay_inside)
  root = tree.root()
  var trial = tree.trial(root)
  dir = trial.dir()
  with Folders = edit trial {
    dir.write("a", "hi")
    _ = dir.read("nope") catch _ {}
    Console.print("{dir.list(".")}")
  }

  plan = trial.plan()
  Console.print("{plan}")
  for step in plan.steps { Console.print("{step}") }
  for outcome in plan.outcomes { Console.print("{outcome}") }
  for change in plan.changes { Console.print("{change}: {change.before}, {change.after}") }
  Console.print("{trial.touched()}")

  Console.print("{tree.apply(root, plan)}")
  Console.print("{tree.apply(root, plan)}")
  with Folders = edit tree { root.write("nope", "") }
  Console.print("{tree.apply(root, plan)}")

  Console.print("{trial_of_writes(["a, b"], "").touched()}")
  Console.print("{trial_of_writes(["a", "b"], "").touched()}")
  Console.print("{trial_of_writes(["a"], [255]).plan()}")
  Console.print("{trial_of_writes(["a"], [254]).plan()}")
  Console.print("{trial_of_writes(["a\n\"b"], "").plan().changes[0]}")

  with Folders = edit trial { dir.copy("a", "b\n") }
  Console.print("{trial.steps()[3]}")
}
END

expect_printed "The host" '[Entry { name: "a", kind: file }]
Plan {
  step 0: write("a", "hi") -> ok(done)
  step 1: read("nope") -> refused(missing)
  step 2: list(".") -> ok(entries([Entry { name: "a", kind: file }]))
  Change { path: "a", before: nothing, after: file("hi") }
}
write("a", "hi")
read("nope")
list(".")
ok(done)
refused(missing)
ok(entries([Entry { name: "a", kind: file }]))
Change { path: "a", before: nothing, after: file("hi") }: nothing, file("hi")
Touched { read: ["."], changed: ["a"] }
applied
changes_differ(["a"])
step_differs(1)
Touched { read: [], changed: ["a, b"] }
Touched { read: [], changed: ["a", "b"] }
Plan {
  step 0: write("a", "\xff") -> ok(done)
  Change { path: "a", before: nothing, after: file("\xff") }
}
Plan {
  step 0: write("a", "\xfe") -> ok(done)
  Change { path: "a", before: nothing, after: file("\xfe") }
}
Change { path: "a\x0a\x22b", before: nothing, after: file("") }
copy("a", "b\x0a")'

exit $status
