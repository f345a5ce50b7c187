import capdir { Call, Dir, Error, Folders, LinkPolicy, Outcome, Tree }
import random
import ./helpers {
  jailed, names_in, outcome_of, random_call, random_path, random_plan, run_plugin, text_at,
}
import ./model { Model }

fn expect_same(edit model: Model, edit dirs: List<Dir>, handle: Int, call: Call) {
  expected = Outcome.ok(model.call(handle, call)) catch e { Outcome.refused(e) }
  expect (call, outcome_of(edit dirs, handle, call)) == (call, expected)
}

// Every entry's path from a handle, found without following links.
fn paths_under(dir: Dir, folder: Str) -> List<Text> fails Error {
  var paths = List<Text>()
  for entry in dir.list(folder) {
    path = "{folder}/{entry.name}"
    paths.push(path)
    if entry.kind is :folder { paths.append(paths_under(dir, path)) }
  }

  paths
}

fn is_real_folder(dir: Dir, path: Str) -> Bool fails Error {
  (folder, name) = path.cut_last('/')
  dir.list(folder).any(entry => entry.name == name and entry.kind is :folder)
}

// The first handle is the host's, and the second is for `jail`.
fn expect_same_view(edit dirs: List<Dir>, path: Str) {
  seen = outcome_of(edit dirs, 0, :list("jail/{path}"))
  expect (path, seen) == (path, outcome_of(edit dirs, 1, :list(path)))
}

fn take_turns(
  edit tree: Tree,
  edit model: Model,
  edit dirs: List<Dir>,
  edit rng: random.Rng,
  count: Int,
) {
  with Folders = edit tree {
    for _ in 0..count {
      // Old handles are soon removed, so the top and the newest get most of the turns.
      handle = [0, dirs.size - 1, rng.below(dirs.size)][rng.below(3)]
      expect_same(edit model, edit dirs, handle, random_call(edit rng))
    }
  }
}

fn expect_same_tree(edit model: Model, edit dirs: List<Dir>) {
  for path in ["."] + paths_under(dirs[0], ".") {
    for call in [Call.list(path), :read(path), :read_link(path)] {
      expect_same(edit model, edit dirs, 0, call)
    }
  }
}

test "several handles that take turns agree with the model" (seed: u64, policy: LinkPolicy) {
  var rng = random.new(seed), tree = Tree.new(policy), model = Model.new(policy)
  var dirs: List<Dir> = [tree.root()]
  take_turns(edit tree, edit model, edit dirs, edit rng, 400)
  with Folders = edit tree { expect_same_tree(edit model, edit dirs) }
}

// Calls on the handles go on between plans, so a wrong fence or handle shows in a later answer.
test "plans agree with the model, whatever happens before they're applied" (
  seed: u64,
  policy: LinkPolicy,
) {
  var rng = random.new(seed), tree = Tree.new(policy), model = Model.new(policy)
  var dirs: List<Dir> = [tree.root()]
  for _ in 0..40 {
    take_turns(edit tree, edit model, edit dirs, edit rng, 15)
    handle = rng.below(dirs.size)
    var plan = random_plan(tree, dirs[handle], edit rng) catch :root_removed { continue }
    var tried = copy model
    expect tried.replay(handle, plan.steps) == plan.outcomes
    expect tried.changes_since(model, handle) == plan.changes

    match rng.below(5) {
      0 => {
        expect tree.apply(dirs[handle], plan) == :applied
        model = tried
        continue
      }
      1 => plan.changes.retain(_ => rng.below(3) > 0)
      2 => {
        // The outcomes are brought up to date, so that it's the changes that decide.
        take_turns(edit tree, edit model, edit dirs, edit rng, 15)
        tried = copy model
        plan.outcomes = tried.replay(handle, plan.steps)
      }
      else => take_turns(edit tree, edit model, edit dirs, edit rng, 8)
    }

    from = if rng.below(8) == 0 { rng.below(dirs.size) } else { handle }
    expected = model.apply(from, plan) catch _ {
      expect tree.apply(dirs[from], plan) fails :root_removed
      continue
    }

    expect tree.apply(dirs[from], plan) == expected
  }

  with Folders = edit tree { expect_same_tree(edit model, edit dirs) }
}

test "a handle is still at its folder's path, unless the plan that was applied lists it" (
  seed: u64,
) {
  var (tree, _, jail) = jailed(each(LinkPolicy.all)), rng = random.new(seed)
  for _ in 0..40 {
    guests = with Folders = edit tree {
      folders = paths_under(jail, ".").filter(path => is_real_folder(jail, path))
      folders.map(path => (copy path, jail.open_folder(path)))
    }

    plan = random_plan(tree, jail, edit rng)
    expect tree.apply(jail, plan) == :applied
    with Folders = edit tree {
      for (path, guest) in guests {
        if plan.changes.any(change => "./{change.path}" == path) { continue }
        guest.write("mark", "here")
        expect text_at(jail, "{path}/mark") == "here"
        guest.remove("mark")
      }
    }
  }
}

test "no plugin can touch the outside, or plant a link that leads the host there" (seed: u64) {
  var (tree, host, jail) = jailed(each(LinkPolicy.all))
  with Folders = edit tree {
    _ = run_plugin(jail, seed)
    expect names_in(host, ".") == ["jail", "secret"] and text_at(host, "secret") == "keep out"

    // If a link led out, the host would find something there that the plugin doesn't.
    var both: List<Dir> = [host, jail]
    for path in paths_under(jail, ".") {
      expect outcome_of(edit both, 0, :list("jail/{path}")) == outcome_of(edit both, 1, :list(path))
    }
  }
}

test "no plugin can lead the host out by way of the host's own links" (seed: u64) {
  var (tree, host, jail) = jailed(each(LinkPolicy.all))
  var rng = random.new(seed), dirs: List<Dir> = [host, jail], planted = Set<(Text, Outcome)>()
  with Folders = edit tree {
    for _ in 0..30 {
      // The host links a name to the top, if that name is free. Its path goes through no link, so
      // that it's the one that `paths_under` finds.
      folders = ["."] + paths_under(jail, ".").filter(path => is_real_folder(jail, path))
      name = "{folders[rng.below(folders.size)]}/{["a", "b", "c"][rng.below(3)]}"
      target = "../".repeat(name.count("/"))
      if outcome_of(edit dirs, 0, :make_link("jail/{name}", target)) is :ok(_) {
        planted.add((name, :ok(:target(target))))
      }

      for _ in 0..12 {
        handle = [1, 1 + rng.below(dirs.size - 1)][rng.below(2)]
        _ = outcome_of(edit dirs, handle, random_call(edit rng))
      }

      // Any other path in the folder has to show the host just what it shows the plugin.
      for path in paths_under(jail, ".") {
        if planted.has((path, outcome_of(edit dirs, 1, :read_link(path)))) { continue }
        expect_same_view(edit dirs, path)

        // So does any path that goes on from such a link.
        if outcome_of(edit dirs, 1, :read_link(path)) is :ok(_) {
          expect_same_view(edit dirs, "{path}/{random_path(edit rng)}")
        }
      }
    }
  }
}

test "a copy of whatever a plugin left is the same, and leads the host nowhere else" (seed: u64) {
  var (tree, host, jail) = jailed(each(LinkPolicy.all))
  with Folders = edit tree {
    _ = run_plugin(jail, seed)
    original = stored_in(jail)

    // A link that climbs out of the copy would find these.
    for name in ["a", "a/a", "a/b", "b", "c"] { host.make_folder(name) }
    for folder in ["."] + paths_under(jail, ".").filter(path => is_real_folder(jail, path)) {
      host.copy("jail/{folder}".trim_suffix("/."), "a/a/copy") catch :link_outside { continue }
      var dirs: List<Dir> = [host, host.open_folder("a/a/copy")]
      expect stored_in(dirs[1]) == stored_in(jail.open_folder(folder))
      for path in paths_under(dirs[1], ".") {
        expect outcome_of(edit dirs, 0, :list("a/a/copy/{path}"))
          == outcome_of(edit dirs, 1, :list(path))
      }

      if folder == "." { _ = run_plugin(dirs[1], ~seed) }
      host.remove_all("a/a/copy")
    }

    expect stored_in(jail) == original
  }
}

test "a trial says just what a run does, and so does its replay" (seed: u64) {
  var (tree, host, jail) = jailed(each(LinkPolicy.all))
  var trial = tree.trial(jail), snapshot = tree.snapshot()
  start = trial.dir()
  tried = with Folders = edit trial { run_plugin(start, seed) }
  ran = with Folders = edit tree { run_plugin(jail, seed) }
  expect tried == ran and trial.outcomes() == ran

  snapshot_jail = snapshot.open_folder("jail")
  top = snapshot.root()
  expect snapshot.replay(snapshot_jail, trial.steps()) == ran
  after_run = with Folders = edit tree { dump(host) }
  expect after_run == with Folders = edit snapshot { dump(top) }
}

test "a trial names all that a plugin changed, and leaves the real tree alone" (seed: u64) {
  var (tree, host, jail) = jailed(each(LinkPolicy.all)), rng = random.new(seed)

  // Short trials are used, since a long one touches every name.
  for _ in 0..20 {
    (whole, before) = with Folders = edit tree { (stored_in(host), stored_in(jail)) }
    var trial = tree.trial(jail), dirs: List<Dir> = [trial.dir()]
    after = with Folders = edit trial {
      for _ in 0..10 {
        _ = outcome_of(edit dirs, rng.below(dirs.size), random_call(edit rng))
      }

      stored_in(dirs[0])
    }

    changed = trial.touched().changed
    for (path, _) in (before + after).filter(seen => before.has(seen) != after.has(seen)) {
      expect changed.any(named => "{path}/".starts_with("./{named}/"))
    }

    expect whole == with Folders = edit tree { stored_in(host) }
    _ = tree.replay(jail, trial.steps())
  }
}

// Each file says where it came from, in more bytes than a random call writes.
test "a file that a trial reads is among its paths read, or a folder above it is" (seed: u64) {
  var (tree, _, jail) = jailed(each(LinkPolicy.all)), rng = random.new(seed)
  first_paths = ["a/a/a", "a/a/b", "a/b", "b/a", "c"]
  with Folders = edit tree {
    for folder in ["a", "a/a", "b"] { jail.make_folder(folder) }
    for path in first_paths { jail.write(path, "from {path}") }
  }

  // Short trials are used, since a long one reads every name.
  for _ in 0..100 {
    var trial = tree.trial(jail), dirs: List<Dir> = [trial.dir()]
    with Folders = edit trial {
      for _ in 0..20 {
        _ = outcome_of(edit dirs, rng.below(dirs.size), random_call(edit rng))
      }
    }

    // The files are found in a snapshot, since listing the trial's folders would read them all.
    var snapshot = tree.snapshot()
    snapshot_jail = snapshot.open_folder("jail")
    _ = snapshot.replay(snapshot_jail, trial.steps())
    for path in with Folders = edit snapshot { paths_under(snapshot_jail, ".") } {
      outcome = with Folders = edit trial { outcome_of(edit dirs, 0, :read(path)) }
      :ok(:contents(bytes)) = outcome else continue
      first = first_paths.first_where(known => "from {known}".bytes == bytes) else continue
      expect trial.touched().read.any(named => "{first}/".starts_with("{named}/"))
    }
  }
}

fn dump(dir: Dir) -> List<(Text, Outcome)> {
  var dirs: List<Dir> = [dir], found = List<(Text, Outcome)>()
  for path in paths_under(dir, ".") {
    for call in [Call.read(path), :read_link(path)] {
      found.push((path, outcome_of(edit dirs, 0, call)))
    }
  }

  found
}

// What each entry itself holds. Unlike `dump`, this doesn't read through a link.
fn stored_in(dir: Dir) -> List<(Text, Outcome)> {
  var dirs: List<Dir> = [dir], found = List<(Text, Outcome)>()
  for path in paths_under(dir, ".") {
    target = outcome_of(edit dirs, 0, :read_link(path))
    found.push(
      (path, if target is :ok(_) { target } else { outcome_of(edit dirs, 0, :read(path)) })
    )
  }

  found
}
