// Times a plan of 1,000 small writes in folders that are very wide or very deep, and the printing
// of a large plan.
import capdir { Folders, LinkPolicy, Tree }
import /test/support/large_trees { ensure, nest_with_links }

fn time_plan(edit tree: Tree, what: Str) {
  root = tree.root()
  start = Clock.monotonic()
  var trial = tree.trial(root)
  dir = trial.dir()
  with Folders = edit trial {
    for n in 0..1000 { dir.write("new {n}", "{n}") }
  }

  plan = trial.plan()
  applied = tree.apply(root, plan)
  taken = Clock.monotonic() - start
  Console.print("{what}: {taken}")

  ensure(plan.changes.size == 1000 and applied is :applied, "the plan applies among {what}")
  with Folders = edit tree {
    ensure(root.read("new 7") == "7".bytes, "its writes are there")
  }

  ensure(taken < 2s, "a plan among {what} is quick")
}

fn wide() {
  var tree = Tree.new(:stay_inside)
  root = tree.root()
  contents = "x".repeat(200)
  with Folders = edit tree {
    for n in 0..500_000 { root.write("file {n}", contents) }
  }

  time_plan(edit tree, "500,000 files")
}

fn deep(policy: LinkPolicy) {
  var tree = Tree.new(policy)
  root = tree.root()
  with Folders = edit tree { _ = nest_with_links(root) }

  time_plan(edit tree, "40,000 nested folders and links, {policy}")
}

// Every byte of the large file has to be escaped, in its step and in its change.
fn printing() {
  tree = Tree.new(:stay_inside)
  var trial = tree.trial(tree.root())
  dir = trial.dir()
  size = 10_000_000
  with Folders = edit trial {
    for n in 0..100_000 { dir.write("file {n}", "{n}") }
    dir.write("large", List.filled(size, u8(255)))
  }

  plan = trial.plan()
  start = Clock.monotonic()
  text = "{plan}"
  taken = Clock.monotonic() - start
  Console.print("printing 100,000 writes and 10 MB: {taken}")

  ensure(text.count("\n") == 2 * 100_001 + 1, "each step and change has a line")
  ensure(text.count(`\xff`) == 2 * size, "no byte is left out")
  ensure(taken < 10s, "printing a large plan is quick")
}

fn main() {
  printing()
  wide()
  for policy in LinkPolicy.all { deep(policy) }
}
