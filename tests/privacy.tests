// The proof that the outside is hidden is about one call, on two trees with the same ids inside.
// These run whole sequences, on trees whose ids differ too.
import capdir { Dir, Folders, LinkPolicy, Tree }
import random
import ./helpers { names_in, random_plan, run_plugin, text_at }

// Returns a tree of these nested folders, with handles for the top and the innermost. That one
// holds a link of the host's that leads out.
fn world(policy: LinkPolicy, folders: [Str]) -> (Tree, Dir, Dir) {
  var tree = Tree.new(policy)
  host = tree.root()
  path = folders.join("/")
  jail = with Folders = edit tree {
    for count in 1..=folders.size { host.make_folder(folders[..count].join("/")) }
    host.make_link("{path}/c", "../b")
    host.open_folder(path)
  }

  (tree, host, jail)
}

test "a plugin can't tell a bare tree from a busy one" (seed: u64, policy: LinkPolicy) {
  var (bare, _, bare_jail) = world(policy, ["jail"])
  expected = with Folders = edit bare { run_plugin(bare_jail, seed) }

  // Random calls never name `cell`, so the host's calls beside it can't reach into it.
  var (busy, host, jail) = world(policy, ["deep", "down", "cell"])
  beside = with Folders = edit busy {
    host.write("deep/down/b", "keep out")
    host.open_folder("deep/down")
  }

  var trial = busy.trial(jail), snapshot = busy.snapshot()
  start = trial.dir()
  expect expected == with Folders = edit trial { run_plugin(start, seed) }
  expect expected == snapshot.replay(snapshot.open_folder("deep/down/cell"), trial.steps())
  expect expected == with Folders = edit busy { run_plugin(jail, seed, [beside]) }
}

test "a plugin can't tell whether its folder is the top" (seed: u64, policy: LinkPolicy) {
  var whole = Tree.new(policy), (part, _, jail) = world(policy, ["jail"])
  top = whole.root()
  expected = with Folders = edit whole { run_plugin(top, seed) }
  with Folders = edit part {
    jail.remove("c")
    expect run_plugin(jail, seed) == expected
  }
}

test "a plan can't tell a bare tree from a busy one, or change what's outside" (
  seed: u64,
  policy: LinkPolicy,
) {
  var (bare, _, bare_jail) = world(policy, ["jail"])
  var (busy, host, jail) = world(policy, ["deep", "down", "cell"])
  with Folders = edit busy { host.write("deep/down/b", "keep out") }

  // Each plan is taken a turn early, so that some are refused.
  var rng = random.new(seed), waiting = random_plan(bare, bare_jail, edit rng)
  for _ in 0..20 {
    var same_rng = copy rng
    plan = random_plan(bare, bare_jail, edit rng)
    expect random_plan(busy, jail, edit same_rng) == plan
    expect busy.apply(jail, waiting) == bare.apply(bare_jail, waiting)
    waiting = plan
  }

  with Folders = edit busy {
    expect names_in(host, "deep/down") == ["b", "cell"]
    expect text_at(host, "deep/down/b") == "keep out"
  }
}
