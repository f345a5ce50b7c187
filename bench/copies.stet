// Times the copying of folders that are very wide or very deep.
import capdir { Dir, Folders, LinkPolicy, Tree }
import /test/support/large_trees { add_folder_of_links, count, ensure, nest_with_links }

fn time_copy(dir: Dir, path: Str, new_path: Str, what: Str) {
  start = Clock.monotonic()
  dir.copy(path, new_path)
  taken = Clock.monotonic() - start
  Console.print("{what}: {taken}")
  ensure(taken < 10s, "copying {what} is quick")
}

// This is on a trial, so that it covers recording the copy and applying its plan too.
fn wide(policy: LinkPolicy) {
  file_count = 100_000
  var tree = Tree.new(policy)
  root = tree.root()
  with Folders = edit tree {
    root.make_folder("wide")
    for n in 0..file_count { root.write("wide/{n}", "file {n}") }
  }

  var trial = tree.trial(root)
  dir = trial.dir()
  with Folders = edit trial { time_copy(dir, "wide", "again", "100,000 files, {policy}") }
  plan = trial.plan()
  ensure(plan.changes.size == file_count + 1, "the plan lists every entry")
  ensure(tree.apply(root, plan) is :applied, "the plan applies")
  with Folders = edit tree {
    ensure(root.list("again") == root.list("wide"), "every name is copied")
    for n in 0..file_count {
      ensure(root.read("again/{n}") == "file {n}".bytes, "so are its bytes")
    }
  }
}

// Each level has a link with a fence of its own, and there are as many again at the bottom. A copy
// that walked up the tree for each one would take the square of their number.
fn deep(policy: LinkPolicy) {
  var tree = Tree.new(policy)
  root = tree.root()
  with Folders = edit tree {
    bottom = nest_with_links(root)
    add_folder_of_links(bottom)

    time_copy(root, "d", "e", "40,000 nested folders and links, {policy}")
    time_copy(bottom, "links", "again", "40,000 links under those, {policy}")
    ensure(bottom.list("again").size == count, "every link is copied")

    down = "e/{"d/".repeat(count - 1)}"
    ensure(root.list("{down}links").size == count, "every level is copied")
    ensure(root.list("{down}here/..") == root.list(down), "a copied link has its own fence")
  }
}

fn main() {
  for policy in LinkPolicy.all {
    wide(policy)
    deep(policy)
  }
}
