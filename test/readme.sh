#!/bin/sh
# Runs every example in README.md, in a program that has added the package. approvals.sh tries the
# first one's approval on other plans.
set -u
. test/support/host.sh

# Prints the block of code in the language $1 that's at position $2, counting from 1.
block() {
  awk -v fence="\`\`\`$1" -v wanted="$2" \
    '/^```/ { inside = $0 == fence && ++seen == wanted; next } inside' "$project/README.md"
}

output=$(block stet 3)
[ -z "$output" ] || complain "README.md has an example that this script doesn't run:"

block stet 1 >src/main.stet
expect_printed "The first example" hello

# The plugin writes what's there already, so the changes are the same whichever task runs first.
cat >src/main.stet <<END
import local/capdir { Dir, Folders, Planning, Tree }
import tasks

fn plugin(dir: Dir) { dir.write("a", "hi") }

fn main() {
  tree = Tree.new(:stay_inside)
  var trial = tree.trial(tree.root())
  trial_dir = trial.dir()
  with Folders = edit trial { plugin(trial_dir) }

$(block stet 2 | sed 's/^/  /')
}
END
expect_printed "The example for tasks" '[Change { path: "a", before: nothing, after: file("hi") }]'

cat >src/main.stet <<'END'
import local/capdir { Folders, Tree }

fn main() {
  tree = Tree.new(:stay_inside)
  var trial = tree.trial(tree.root())
  dir = trial.dir()
  with Folders = edit trial {
    dir.write("a", "hi")
    _ = dir.read("nope") catch _ {}
    _ = dir.list(".")
  }

  plan = trial.plan()
  Console.print("{plan}")
}
END
expect_printed "The sample of a plan" "$(block text 1)"

exit $status
