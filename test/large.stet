// Runs calls on a tree that's very deep, and on one that's very wide.
import capdir { Dir, Folders, LinkPolicy, Tree }
import /test/support/large_trees { add_folder_of_links, count, ensure, nest_with_links }

// The levels that each long link climbs.
const climb = 1_250

fn deep(edit tree: Tree) {
  root = tree.root()
  down = "d/".repeat(count)
  with Folders = edit tree {
    var bottom = root
    for _ in 0..count {
      bottom.make_folder("d")
      bottom = bottom.open_folder("d")
    }

    // One target is too short to climb all the way, so each leads to the next link up.
    root.write("top", "top")
    for depth in climb..=count by climb {
      next = if depth == climb { "top" } else { "up" }
      root.make_link("{"d/".repeat(depth)}up", "{"../".repeat(climb)}{next}")
    }

    ensure(root.read("{down}up") == "top".bytes, "long links lead back to the top")
    ensure(
      root.read("{down}{"../".repeat(2 * count)}top") == "top".bytes,
      "dot-dots stop at the root",
    )
    root.make_folder("e")
    root.rename("d", "e/d")
    root.rename("e/d", "d")
  }

  var trial = tree.trial(root)
  dir = trial.dir()
  with Folders = edit trial { dir.write("{down}file", "x") }
  ensure(trial.touched().changed == ["{down}file"], "a trial reports a long path")

  with Folders = edit tree {
    root.remove_all("d")
    ensure(root.list(".").size == 2, "a deep folder is removed")
  }
}

// Each of these takes some milliseconds, and would take many seconds if it walked up the tree for
// each link.
fn ensure_quick_rename(dir: Dir, path: Str, new_path: Str) {
  start = Clock.monotonic()
  dir.rename(path, new_path)
  taken = Clock.monotonic() - start
  ensure(taken < 3s, "renaming {path} is quick, and doesn't take {taken}")
}

// A plugin leaves a link at every level, and as many again at the bottom.
fn deep_links(edit tree: Tree) {
  root = tree.root()
  with Folders = edit tree {
    bottom = nest_with_links(root)
    add_folder_of_links(bottom)

    ensure_quick_rename(bottom, "links", "renamed")
    ensure_quick_rename(root, "d", "e")
    ensure(root.list("e/d/here/../..").size == 2, "a moved link keeps its fence")
  }
}

fn wide(edit tree: Tree) {
  root = tree.root()
  var trial = tree.trial(root)
  dir = trial.dir()
  with Folders = edit trial {
    dir.make_folder("wide")
    for n in 0..count { dir.write("wide/{n}", "{n}") }
    for n in 0..count { dir.rename("wide/{n}", "wide/file {n}") }
  }

  ensure(tree.replay(root, trial.steps()) == trial.outcomes(), "a long recording is replayed")
  with Folders = edit tree {
    ensure(root.list("wide").size == count, "a wide folder is listed")
    root.make_folder("links")
    for n in 0..count { root.make_link("links/{n}", "../wide/file {n}") }
    root.rename("links", "renamed")
    ensure(root.read("renamed/7") == "7".bytes, "a wide folder of links is renamed")
    root.remove_all("renamed")
    root.remove_all("wide")
    ensure(root.list(".").is_empty(), "a wide folder is removed")
  }
}

fn main() {
  var deep_tree = Tree.new(:stay_inside), wide_tree = Tree.new(:stay_inside)
  deep(edit deep_tree)
  wide(edit wide_tree)

  for policy in LinkPolicy.all {
    var linked_tree = Tree.new(policy)
    deep_links(edit linked_tree)
  }
}
