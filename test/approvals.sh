#!/bin/sh
# Hosts copy the approvals in README.md's first example and in the demo. This gives each of them the
# plan of every run of three calls, out of some that make, move and copy each kind of entry. Once a
# plan that it approves is applied, the host's write to a path in `out` has to go to that very path.
set -u
. test/support/host.sh

# $2 is the lines that take a trial's plan and return if they decline it, and $3 is what they call.
check_approval() {
  cat >src/main.stet <<END
import local/capdir { Call, Folders, LinkPolicy, Plan, Tree }

${3:-}

fn new_site(policy: LinkPolicy) -> Tree {
  var tree = Tree.new(policy)
  root = tree.root()
  with Folders = edit tree {
    for folder in ["conf", "logs"] { root.make_folder(folder) }
    root.write("conf/key", "secret")
    root.make_link("logs/log", "../conf/key")
  }

  tree
}

fn apply_if_approved(edit tree: Tree, calls: [Call]) {
  root = tree.root()
  var trial = tree.trial(root)
  dir = trial.dir()
  with Folders = edit trial {
    for call in calls { _ = Folders.call(dir, call) catch _ { continue } }
  }

$2
  if tree.apply(root, plan) is not :applied { panic("a trial's plan applies") }
}

// Returns where a write to this path would go, unless it would be refused.
fn end_of_write(tree: Tree, path: Str) -> Text? {
  var trial = tree.trial(tree.root())
  dir = trial.dir()
  with Folders = edit trial { dir.write(path, "done") catch _ {} }
  trial.touched().changed.first()
}

fn all_runs() -> List<[Call; 3]> {
  var calls = List<Call>(), runs = List<[Call; 3]>()
  for path in ["out", "out/log", "t"] {
    calls.extend([Call.make_folder(path), :write(path, [])])
    for target in ["conf", "../conf/key"] { calls.push(:make_link(path, target)) }
    for from in ["logs", "logs/log", "t"] {
      calls.extend([Call.rename(from, path), :copy(from, path)])
    }
  }

  for first in calls {
    for second in calls {
      for third in calls { runs.push([first, second, third]) }
    }
  }

  runs
}

// Whether a plan that makes \`out\`, and then puts \`out/log\` there by this call, is approved.
fn approves_log(policy: LinkPolicy, call: Call) -> Bool {
  var tree = new_site(policy)
  apply_if_approved(edit tree, [:make_folder("out"), call])
  root = tree.root()
  entries = with Folders = edit tree { root.list("out") catch :missing { return false } }
  if entries.map(entry => entry.name) != ["log"] { panic("both calls succeed") }
  true
}

fn main() {
  var written = Set<Text>()
  for policy in LinkPolicy.all {
    if not approves_log(policy, :write("out/log", [])) { Console.print("A file is declined") }
    if approves_log(policy, :make_link("out/log", "../conf/key")) {
      Console.print("A link to the key is approved")
    }

    for calls in all_runs() {
      var tree = new_site(policy)
      apply_if_approved(edit tree, calls)
      for path in ["out", "out/key", "out/log", "out/log/key"] {
        end = end_of_write(tree, path) else continue
        if end != path { return Console.print("After {calls}, a write to {path} goes to {end}") }
        written.add(path)
      }
    }
  }

  // An approval that declined every plan would leave only \`out\` to write to.
  Console.print("{written.keys().sorted()}")
}
END
  expect_printed "$1" '["out", "out/key", "out/log", "out/log/key"]'
}

check_approval "README.md's approval" \
  "$(sed -n '/^  plan = trial.plan()$/,/^$/p' "$project/README.md")"

check_approval "The demo's approval" '  plan = trial.plan()
  if not is_approved(plan) { return }' \
  "$(sed -n '/^fn is_approved/,/^}/p' "$project/demo/main.stet")"

exit $status
