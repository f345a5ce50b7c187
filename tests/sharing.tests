import capdir { Dir, Folders }
import tasks
import ./helpers { jailed, names_in, text_at }

// Moves one folder into another, and then tries to write above it. Other tasks run in between.
fn nest(dir: Dir, inner: Str, outer: Str) -> Bool {
  {
    handle = dir.open_folder(inner)
    _ = tasks.yield_now()
    dir.rename(inner, "{outer}/{inner}")
    _ = tasks.yield_now()
    handle.write("../../../secret", "mine")
  } catch :missing {
    return false
  }

  true
}

fn race(dir: Dir) {
  dir.make_folder("a")
  dir.make_folder("b")
  (a_moved, b_moved) = tasks.all(() => nest(dir, "a", "b"), () => nest(dir, "b", "a"))
  expect a_moved != b_moved
  expect text_at(dir, if a_moved { "b/a/secret" } else { "a/b/secret" }) == "mine"
}

test "of two tasks that each move a folder into the other, just one succeeds" {
  var (tree, host, jail) = jailed()
  with Folders = edit tree {
    simulate(only: [], () => race(jail))
    expect names_in(host, ".") == ["jail", "secret"] and text_at(host, "secret") == "keep out"
  }
}

test "a trial records the calls of several tasks in the order that they happened" {
  var (tree, _, jail) = jailed()
  var trial = tree.trial(jail)
  dir = trial.dir()
  with Folders = edit trial { simulate(only: [], () => race(dir)) }
  expect tree.replay(jail, trial.steps()) == trial.outcomes()
}
